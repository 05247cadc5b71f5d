// The two directions of each link, and their order around each vertex.

// A link taken in one direction, also known as a half-edge. A rightward dart has the space above
// the link on its left.
pub data Dart { number: DartNumber }

pub type DartNumber = Int where 0 <= it <= (2 << 56) + 1

pub fn Dart.rightward(link: Size) -> Dart { Dart { number: 2 * link } }
pub fn Dart.leftward(link: Size) -> Dart { Dart { number: 2 * link + 1 } }
pub fn Dart.link(self) -> Size { @number / 2 }
pub fn Dart.is_rightward(self) -> Bool { @number % 2 == 0 }

pub fn Dart.reversed(self) -> Dart {
  if @is_rightward() { Dart.leftward(@link()) } else { Dart.rightward(@link()) }
}

// Returns the same path in the other direction.
pub fn backward(path: [Dart]) -> List<Dart> {
  claim are_backward(result, path)

  List.filled_by(path.size, at => path[path.size - 1 - at].reversed())
}

pub spec fn are_backward(darts: [Dart], path: [Dart]) -> Bool {
  darts.size == path.size
    and every at, dart in darts { dart == path[path.size - 1 - at].reversed() }
}

// Where a dart starts, and the next dart clockwise among those that start there.
pub data Spoke { vertex: Size, clockwise: Dart }

// Going clockwise stays at one vertex, and never leads from two darts to the same one.
pub spec fn form_wheels(spokes: [Spoke]) -> Bool {
  opaque

  (every spoke in spokes {
    spoke.clockwise.number < spokes.size and spokes[spoke.clockwise.number].vertex == spoke.vertex
  })
    and every later in 0..spokes.size {
      every earlier in 0..later { spokes[earlier].clockwise != spokes[later].clockwise }
    }
}

// Adds darts that are each a wheel by themselves.
pub fn add_loose(edit spokes: List<Spoke>, count: Size, vertex: Size) {
  proved require form_wheels(spokes)
  claim form_wheels(spokes)
  claim spokes.size == old spokes.size + count
  claim every number, spoke in spokes {
    if number < old spokes.size {
      spoke == (old spokes)[number]
    } else {
      spoke.vertex == vertex and spoke.clockwise.number == number
    }
  }

  for added in 0..count {
    invariant form_wheels(spokes) and spokes.size == old spokes.size + added

    spokes.push(Spoke { vertex, clockwise: Dart { number: spokes.size } })
  }
}

// Moves loose darts to a vertex, and makes them one wheel, in this order.
pub fn join_wheel(edit spokes: [Spoke], darts: [Dart], vertex: Size) {
  proved require form_wheels(spokes)
  proved require every dart in darts {
    dart.number < spokes.size and spokes[dart.number].clockwise == dart
  }

  proved require every later in 0..darts.size {
    every earlier in 0..later { darts[earlier] != darts[later] }
  }

  claim form_wheels(spokes) and is_wheel(spokes, darts, vertex)
  claim every number, spoke in spokes {
    spoke == (old spokes)[number] or any dart in darts { dart.number == number }
  }

  for at, dart in darts {
    spokes[dart.number] = Spoke { vertex, clockwise: darts.get(at + 1) else darts[0] }
  }

  proof wheel_fits_in(old spokes, spokes, darts, vertex)
}

pub spec fn is_wheel(spokes: [Spoke], darts: [Dart], vertex: Int) -> Bool {
  every at in 0..darts.size { has_spoke(spokes, darts, at, vertex) }
}

spec fn has_spoke(spokes: [Spoke], darts: [Dart], at: Int, vertex: Int) -> Bool {
  darts[at].number < spokes.size
    and spokes[darts[at].number].vertex == vertex
    and spokes[darts[at].number].clockwise == darts[if at + 1 < darts.size { at + 1 } else { 0 }]
}

proof fn wheel_fits_in(before: [Spoke], after: [Spoke], darts: [Dart], vertex: Size) {
  require form_wheels(before), before.size == after.size, is_wheel(after, darts, vertex)
  require every dart in darts { before[dart.number].clockwise == dart }
  require every later in 0..darts.size {
    every earlier in 0..later { darts[earlier] != darts[later] }
  }

  require every number, spoke in after {
    spoke == before[number] or any dart in darts { dart.number == number }
  }

  claim form_wheels(after)
}
