// A queue of points, which gives the leftmost first.
//
// It doesn't use std's Heap, whose order is only proved for a comparison that's sure to return.
// Comparing big numbers allocates, so to a proof, it might not.

import ../../exact/plane { Point, is_before, precedes }

// A binary heap, which may hold a point more than once.
pub type Stops { heap: List<Point> }
  claim every at in 1..@heap.size { not precedes(@heap[at], @heap[(at - 1) / 2]) }

pub spec fn Stops.has(self, point: Point) -> Bool {
  opaque

  @heap.count_of(point) > 0
}

pub fn Stops.new() -> Stops {
  claim every point: Point { not result.has(point) }

  Stops { heap: [] }
}

pub fn Stops.first(self) -> read Point? {
  claim if result is some(first) { @has(first) }
  claim every point: Point {
    if @has(point) { result is some(first) and not precedes(point, first) }
  }

  prove every at in 0..@heap.size { not precedes(@heap[at], @heap[0]) }

  @heap.first()
}

pub fn Stops.add(edit self, take stop: Point) {
  claim every point: Point { @has(point) == (point == old stop or (old self).has(point)) }

  @heap.push(stop)
  raise_last(edit @heap)
}

// Removes a point that no other comes before, if it's there.
pub fn Stops.pass(edit self, stop: Point) {
  proved require every point: Point {
    if @has(point) { not precedes(point, stop) }
  }

  claim every point: Point { @has(point) == (point != stop and (old self).has(point)) }

  while @first() is some(first) and first == stop {
    invariant every point: Point { point == stop or @has(point) == (old self).has(point) }
    decreases @heap.size

    @remove_first()
  }
}

fn Stops.remove_first(edit self) {
  proved require @heap.size > 0
  claim @heap.size < old @heap.size
  claim every point: Point {
    point == (old @heap)[0] or @has(point) == (old self).has(point)
  }

  @heap.swap_remove(0)
  lower_first(edit @heap)
}

fn raise_last(edit heap: [Point]) {
  proved require every at in 1..heap.size - 1 { not precedes(heap[at], heap[(at - 1) / 2]) }
  claim every at in 1..heap.size { not precedes(heap[at], heap[(at - 1) / 2]) }
  claim is_permutation(heap, old heap)

  var child = heap.size - 1
  while child > 0 and is_before(heap[child], heap[(child - 1) / 2]) {
    invariant every at in 1..heap.size { at == child or not precedes(heap[at], heap[(at - 1) / 2]) }
    invariant could_be_skipped(heap, child)

    heap.swap(child, (child - 1) / 2)
    child = (child - 1) / 2
  }
}

fn lower_first(edit heap: [Point]) {
  proved require every at in 3..heap.size { not precedes(heap[at], heap[(at - 1) / 2]) }
  claim every at in 1..heap.size { not precedes(heap[at], heap[(at - 1) / 2]) }
  claim is_permutation(heap, old heap)

  var parent = 0
  while parent < heap.size / 2 {
    invariant every at in 1..heap.size {
      (at - 1) / 2 == parent or not precedes(heap[at], heap[(at - 1) / 2])
    }

    invariant could_be_skipped(heap, parent)

    (left, right) = (2 * parent + 1, 2 * parent + 2)
    child = if right < heap.size and is_before(heap[right], heap[left]) { right } else { left }
    if not is_before(heap[child], heap[parent]) { return }
    heap.swap(parent, child)
    parent = child
  }
}

// The children of this item don't come before its parent.
spec fn could_be_skipped(heap: [Point], item: Int) -> Bool {
  every at in 3..heap.size {
    (at - 1) / 2 != item or not precedes(heap[at], heap[(item - 1) / 2])
  }
}
