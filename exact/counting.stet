// Facts about counting the items of a list.

// If the items that pass a test are all at the front, their count says where they stop.
pub proof fn come_first(numbers: [Size], passes: fn(Size) -> Bool) {
  require every later in 0..numbers.size {
    every earlier in 0..later { passes(numbers[earlier]) or not passes(numbers[later]) }
  }

  claim every at, number in numbers { (at < numbers.count(passes)) == passes(number) }

  if numbers.size > 0 { come_first(numbers[..numbers.size - 1], passes) }
}

// A list can be counted by going through the values that it may hold.
pub proof fn count_by_value(numbers: [Size], limit: Size, passes: fn(Int) -> Bool) {
  require every number in numbers { number < limit }
  claim numbers.count(number => passes(number)) == tally(numbers, limit, passes)

  tallies_the_smaller(numbers, limit, passes)
}

pub spec fn tally(numbers: [Size], limit: Size, passes: fn(Int) -> Bool) -> Int {
  range_list(0, limit).sum(value => if passes(value) { numbers.count_of(value) } else { 0 })
}

proof fn tallies_the_smaller(numbers: [Size], limit: Size, passes: fn(Int) -> Bool) {
  claim numbers.count(number => number < limit and passes(number)) == tally(numbers, limit, passes)

  if limit > 0 {
    tallies_the_smaller(numbers, limit - 1, passes)
    counts_one_more(numbers, limit - 1, passes)
  }
}

proof fn counts_one_more(numbers: [Size], value: Size, passes: fn(Int) -> Bool) {
  claim numbers.count(number => number < value + 1 and passes(number))
    == numbers.count(number => number < value and passes(number))
      + if passes(value) { numbers.count_of(value) } else { 0 }
}

pub proof fn tally_alike(
  a: [Size],
  b: [Size],
  limit: Size,
  a_passes: fn(Int) -> Bool,
  b_passes: fn(Int) -> Bool,
) {
  require every value in 0..limit {
    (if a_passes(value) { a.count_of(value) } else { 0 })
      == (if b_passes(value) { b.count_of(value) } else { 0 })
  }

  claim tally(a, limit, a_passes) == tally(b, limit, b_passes)

  if limit > 0 { tally_alike(a, b, limit - 1, a_passes, b_passes) }
}

// The first list has the items at these positions.
pub spec fn are_picked<T: Exact>(picked: [T], items: [T], positions: [Size]) -> Bool {
  picked.size == positions.size and every at, position in positions {
    position < items.size and identical(picked[at], items[position])
  }
}

// The items that pass a test can be counted through any list that picks each of them once.
pub proof fn count_through<T: Exact>(
  picked: [T],
  items: [T],
  positions: [Size],
  passes: fn(T) -> Bool,
) {
  require are_picked(picked, items, positions)
  require every at, item in items { not passes(item) or positions.count_of(at) == 1 }
  claim picked.count(passes) == items.count(passes)

  counts_positions(picked, items, positions, passes)
  count_by_value(positions, items.size, at => items.get(at) is some(item) and passes(item))
}

proof fn counts_positions<T: Exact>(
  picked: [T],
  items: [T],
  positions: [Size],
  passes: fn(T) -> Bool,
) {
  require are_picked(picked, items, positions)
  claim picked.count(passes) == positions.count(at => items.get(at) is some(item) and passes(item))

  if picked.size > 0 {
    counts_positions(picked[..picked.size - 1], items, positions[..picked.size - 1], passes)
  }
}
