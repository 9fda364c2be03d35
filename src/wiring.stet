// Finds what's connected among the lines of one sheet, from their geometry alone.

import ./geometry { Point, PointIndex, Segment }
import ./links { Link }

// A point where something could connect: a line's end, a dot, a label, or a terminal such as a pin.
// It has the straight runs that end there and those that pass through, by their numbers.
type Spot {
  has_dot: Bool = false,
  has_terminal: Bool = false,
  has_label: Bool = false,
  ending: List<Size> = [],
  passing: List<Size> = [],
}

fn Spot.is_bare_crossing(self) -> Bool { not @has_dot and @passing.size >= 2 }

fn Spot.is_free_end(self) -> Bool {
  @ending.size == 1 and @joined_runs().size == 1 and not @has_terminal
}

// The runs that are connected to this spot, and so to each other.
fn Spot.joined_runs(self) -> List<Size> {
  // Crossing wires join only at a dot, whatever else is on the crossing.
  claim @has_dot or result.count(run => not @ending.has(run)) <= 1

  // Anywhere else, all that touches is joined.
  claim if @has_dot or @passing.size <= 1 {
    every run in @ending + @passing { result.has(run) }
  }

  if @is_bare_crossing() { @ending } else { @ending + @passing }
}

// A piece is a set of connected lines, terminals and labels. `pieces` numbers each spot's piece.
pub type Wiring { spots: Map<Point, Spot>, pieces: List<Size> }

pub fn trace(
  segments: [Segment],
  dots: [Point],
  terminals: [Point],
  labels: [Point] = [],
) -> Wiring {
  var spots = Map<Point, Spot>()
  for segment in segments {
    spots[segment.start] = Spot {}
    spots[segment.end] = Spot {}
  }

  for dot in dots { spots.get_or_insert(dot, Spot {}).has_dot = true }
  for terminal in terminals { spots.get_or_insert(terminal, Spot {}).has_terminal = true }
  for label in labels { spots.get_or_insert(label, Spot {}).has_label = true }

  runs = geometry.merge_straight_runs(segments)
  index = PointIndex(spots.keys())
  for number, run in runs {
    for point in index.points_on(run) {
      edit spot = spots[point]
      if point == run.start or point == run.end {
        spot.ending.push(number)
      } else {
        spot.passing.push(number)
      }
    }
  }

  // The spots are the first nodes, and the runs come after them.
  var joints = List<Link>()
  for node in 0..spots.size {
    for run in spots.value_at(node).joined_runs() {
      joints.push(Link { a: node, b: spots.size + run })
    }
  }

  pieces = links.roots(spots.size + runs.size, joints)
  Wiring { spots, pieces }
}

// Every piece's number is below this.
pub fn Wiring.piece_limit(self) -> Size { @pieces.size }

// Returns the piece that a terminal, a label or a line's end is part of.
pub fn Wiring.piece_at(self, point: Point) -> Size {
  @pieces[@spots.position(point) else panic("the point was given to trace")]
}

// Whether any line is connected to the terminal or the label at this point.
pub fn Wiring.has_line_at(self, point: Point) -> Bool { not @spots[point].joined_runs().is_empty() }

// The places where a line ends and meets no other line and no terminal. A label may be there.
pub fn Wiring.free_ends(self) -> List<Point> { @points_where(spot => spot.is_free_end()) }

// The free ends that have no label either.
pub fn Wiring.loose_ends(self) -> List<Point> {
  @points_where(spot => spot.is_free_end() and not spot.has_label)
}

// The crossings that have no dot, but do have a terminal, a label or the end of a segment. Whoever
// drew one may have meant it to connect.
pub fn Wiring.doubtful_crossings(self) -> List<Point> {
  @points_where(spot => spot.is_bare_crossing())
}

fn Wiring.points_where(self, is_wanted: fn(Spot) -> Bool) -> List<Point> {
  @spots.filter_map((point, spot) => if is_wanted(spot) { point } else { none }).sorted()
}
