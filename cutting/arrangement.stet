// Splits segments wherever they meet, and joins the parts into a plane graph.
//
// This is Bentley and Ottmann's sweep, which stops at each vertex in the order of `is_before`. That
// order acts as if the sweep line were tilted very slightly, so a vertical segment needs no special
// case: its "left" end is its lower one, and "above" it means toward smaller x.

import ../exact/plane { Point }
import ./agenda { Agenda }
import ./track { Segment, Track }

// An edge of the graph. Links meet only at their ends.
pub data Link {
  segments: List<Size>,  // The segments that run along it, in ascending order.
  beneath: Size?,  // The nearest link below it, just after its left end. It has a lower number.
}

// A link taken in one direction, also known as a half-edge. A rightward dart has the space above
// the link on its left.
pub data Dart { number: Size }

pub fn Dart.rightward(link: Size) -> Dart { Dart { number: 2 * link } }
pub fn Dart.leftward(link: Size) -> Dart { Dart { number: 2 * link + 1 } }
pub fn Dart.link(self) -> Size { @number / 2 }
pub fn Dart.is_rightward(self) -> Bool { @number % 2 == 0 }
pub fn Dart.reversed(self) -> Dart { Dart { number: @number ^ 1 } }

// Where a dart starts, and the next dart clockwise among those that start there.
data Spoke { vertex: Size, clockwise: Dart }

// Vertices are numbered from left to right. Links are numbered by their left vertices, and those
// that share one from bottom to top.
pub type Arrangement {
  pub readonly vertices: List<Point> = [],
  pub readonly links: List<Link> = [],
  spokes: List<Spoke?> = [],  // One for each dart, which is none until the sweep gets to its start.
}

// Segments that have no length are left out.
pub fn Arrangement.of(segments: [Segment]) -> Arrangement {
  var sweep = Sweep(segments)
  while sweep.advance() {}
  take sweep.arrangement
}

pub fn Arrangement.start_of(self, dart: Dart) -> Size { @spoke(dart).vertex }
pub fn Arrangement.end_of(self, dart: Dart) -> Size { @start_of(dart.reversed()) }

// Returns the dart that starts where this one ends, and turns furthest to the left.
pub fn Arrangement.next(self, dart: Dart) -> Dart { @spoke(dart.reversed()).clockwise }

fn Arrangement.spoke(self, dart: Dart) -> Spoke {
  @spokes[dart.number] else panic("the sweep has passed both ends of the link")
}

// An arrangement that's being built, for a caller that may want to stop early.
pub type Sweep {
  pub readonly arrangement: Arrangement = Arrangement {},
  agenda: Agenda,
  active: List<Size> = [],  // The links that the sweep line crosses, from bottom to top.
}

pub fn Sweep.new(segments: [Segment]) -> Sweep { Sweep { agenda: Agenda(segments.map(Track.of)) } }

// Adds the next vertex and the links that leave it to the right. Returns false if there's none
// left.
pub fn Sweep.advance(edit self) -> Bool {
  point = @agenda.next_stop() else return false

  low = @active.partition_point(link => @track(link).line.side(point) > 0)
  var high = low
  while high < @active.size and @track(@active[high]).line.side(point) == 0 { high += 1 }

  arriving = copy @active[low..high]
  beneath = if low > 0 { some(@active[low - 1]) } else { none }
  segments = @take_leaving_segments(point, arriving)
  leaving = @add_links(segments, beneath)
  @add_vertex(point, arriving, leaving)

  count = leaving.size
  @active.replace_range(low, high, leaving)
  @watch_for_crossing(low)
  if count > 0 { @watch_for_crossing(low + count) }
  true
}

// Any of a link's segments can stand for it, since the link ends no later than they do.
fn Sweep.track(self, link: Size) -> read Track {
  @agenda.tracks[@arrangement.links[link].segments[0]]
}

// Returns the segments that pass through the point or begin there, from bottom to top.
fn Sweep.take_leaving_segments(edit self, point: Point, arriving: [Size]) -> List<Size> {
  var segments = @agenda.move_to(point)
  for link in arriving {
    for segment in @arrangement.links[link].segments {
      if @agenda.tracks[segment].right != point { segments.push(segment) }
    }
  }

  segments.sort_with((a, b) => {
    turn = @agenda.tracks[a].line.turn(@agenda.tracks[b].line)
    turn > 0 or (turn == 0 and a < b)
  })

  segments
}

// Adds a link for each direction that these sorted segments take, and returns the links' numbers.
fn Sweep.add_links(edit self, segments: [Size], beneath: Size?) -> List<Size> {
  var links = List<Size>()
  for segment in segments {
    if links.last() is some(link) and @track(link).line.turn(@agenda.tracks[segment].line) == 0 {
      @arrangement.links[link].segments.push(segment)
    } else {
      @arrangement.links.push(Link { segments: [segment], beneath: links.last() else beneath })
      @arrangement.spokes.grow_by(2, none)
      links.push(@arrangement.links.size - 1)
    }
  }

  links
}

// Both lists of links run from bottom to top.
fn Sweep.add_vertex(edit self, take point: Point, arriving: [Size], leaving: [Size]) {
  vertex = @arrangement.vertices.size
  @arrangement.vertices.push(point)

  var darts = arriving.map(Dart.leftward)
  for link in reverse leaving { darts.push(Dart.rightward(link)) }
  for at, dart in darts {
    @arrangement.spokes[dart.number] = Spoke { vertex, clockwise: darts[(at + 1) % darts.size] }
  }
}

// Adds a stop if the active link at this position is going to cross the one below it. If one only
// ends on the other, there's a stop there already.
fn Sweep.watch_for_crossing(edit self, position: Size) {
  if position == 0 or position == @active.size { return }

  @agenda.watch(
    @arrangement.links[@active[position - 1]].segments[0],
    @arrangement.links[@active[position]].segments[0],
  )
}
