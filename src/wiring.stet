// Finds what's connected among the lines of one sheet, from their geometry alone.

part proofs/wiring

import ./geometry {
  Point, PointIndex, Segment, Side, are_runs_of, is_beside, is_in_line, is_within, lies_on,
  share_a_line,
}
import ./links { Link }

// A point where something could connect: a line's end, a dot, a label, or a terminal such as a pin.
// It has the straight runs that end there and those that pass through, by their numbers.
type Spot {
  has_dot: Bool = false,
  has_terminal: Bool = false,
  has_label: Bool = false,
  ending: List<Size> = [],
  passing: List<Size> = [],
  is_straddled: Bool = false,  // One run passes, and others end here from both its sides.
}

fn Spot.is_bare_crossing(self) -> Bool { not @has_dot and (@passing.size >= 2 or @is_straddled) }

// How many ways the lines that are joined here lead.
fn Spot.arms(self) -> Int {
  straight_arms = if @is_bare_crossing() { 0 } else { 2 * @passing.size }
  @ending.size + straight_arms
}

// Four arms are enough for two lines that cross, if both bend.
fn Spot.is_bare_junction(self) -> Bool { not @has_dot and @arms() >= 4 }

fn Spot.is_free_end(self) -> Bool {
  @ending.size == 1 and @joined_runs().size == 1 and not @has_terminal
}

// The runs that are connected to this spot, and so to each other.
fn Spot.joined_runs(self) -> List<Size> {
  // Crossing wires join only at a dot, whatever else is on the crossing.
  claim @has_dot or result.count(run => not @ending.has(run)) <= 1

  // Anywhere else, all that touches is joined.
  claim if @has_dot or (@passing.size <= 1 and not @is_straddled) {
    every run in @ending + @passing { result.has(run) }
  }

  if @is_bare_crossing() { @ending } else { @ending + @passing }
}

// A piece is a set of connected lines, terminals and labels. `pieces` numbers each spot's piece.
pub type Wiring { spots: Map<Point, Spot>, pieces: List<Size> }

spec fn ends_at(run: Segment, point: Point) -> Bool { point == run.start or point == run.end }

spec fn passes_through(run: Segment, point: Point) -> Bool {
  lies_on(point, run) and not ends_at(run, point)
}

// Some run leads from this point of `run` to that side of it.
spec fn has_branch(run: Segment, point: Point, side: Side, runs: [Segment]) -> Bool {
  any each in runs {
    ends_at(each, point) and (is_beside(each.start, side, run) or is_beside(each.end, side, run))
  }
}

// Another line crosses the run at this point, and either goes straight on or bends there.
spec fn is_crossed_at(run: Segment, point: Point, runs: [Segment]) -> Bool {
  runs.count(each => passes_through(each, point)) >= 2
    or (has_branch(run, point, :left, runs) and has_branch(run, point, :right, runs))
}

// The dot rule. A run is connected to each of its points, except where it's crossed with no dot.
spec fn is_connected_at(run: Segment, point: Point, runs: [Segment], dots: [Point]) -> Bool {
  ends_at(run, point)
    or (passes_through(run, point) and (dots.has(point) or not is_crossed_at(run, point, runs)))
}

pub fn trace(
  segments: [Segment],
  dots: [Point],
  terminals: [Point],
  labels: [Point] = [],
) -> Wiring {
  spec drawn = geometry.merge_straight_runs(segments)

  // Every point that was given has a piece, and so has the start of each run.
  claim result.spots.size <= result.pieces.size
    and every run in drawn { result.spots.has(run.start) }
  claim every point in dots + terminals + labels { result.spots.has(point) }
  claim every segment in segments {
    result.spots.has(segment.start) and result.spots.has(segment.end)
  }

  // No connection is lost: a run is in one piece with all that it's connected to.
  claim every run in drawn {
    every point, _ in result.spots {
      if is_connected_at(run, point, drawn, dots) {
        result.piece_at(point) == result.piece_at(run.start)
      }
    }
  }

  // None is made up: if no run connects some points to the rest, then no piece has points of both.
  claim every side: SpecSet<Point> {
    if every run in drawn {
      every point, _ in result.spots {
        if is_connected_at(run, point, drawn, dots) { side.has(point) == side.has(run.start) }
      }
    } {
      every a, _ in result.spots {
        every b, _ in result.spots {
          if result.piece_at(a) == result.piece_at(b) { side.has(a) == side.has(b) }
        }
      }
    }
  }

  runs = geometry.merge_straight_runs(segments)
  var spots = empty_spots(segments, dots, terminals, labels)
  add_runs(edit spots, runs)
  find_straddled(edit spots, runs)
  prove every point, spot in spots {
    every number: Size {
      is_joined(spot, number)
        == (number < runs.size and is_connected_at(runs[number], point, runs, dots))
    }
  }

  joints = joints_of(spots)
  pieces = links.roots(spots.size + runs.size, joints)

  prove every number, run in runs {
    every node in 0..spots.size {
      if is_connected_at(run, spots.key_at(node), runs, dots) {
        pieces[node] == pieces[spots.size + number]
      }
    }
  }

  prove every side: SpecSet<Point> {
    if every run in runs {
      every point, _ in spots {
        if is_connected_at(run, point, runs, dots) { side.has(point) == side.has(run.start) }
      }
    } {
      every a in 0..spots.size {
        every b in 0..spots.size {
          if pieces[a] == pieces[b] { side.has(spots.key_at(a)) == side.has(spots.key_at(b)) }
        }
      }
    }
  } by {
    links.islands_stay_apart(spots.size + runs.size, joints, node => {
      0 <= node < spots.size + runs.size
        and side.has(
          if node < spots.size { spots.key_at(node) } else { runs[node - spots.size].start }
        )
    })
  }

  Wiring { spots, pieces }
}

// The segments are in two sets, which meet only where one of each crosses the other with no dot.
spec fn only_cross(segments: [Segment], ours: SpecSet<Segment>, dots: [Point]) -> Bool {
  every a in segments {
    every b in segments {
      every point: Point {
        if ours.has(a) != ours.has(b) and lies_on(point, a) and lies_on(point, b) {
          not dots.has(point) and not share_a_line(a, b) and not ends_at(a, point)
        }
      }
    }
  }
}

spec fn is_on_ours_alone(point: Point, segments: [Segment], ours: SpecSet<Segment>) -> Bool {
  (any segment in segments { lies_on(point, segment) })
    and every segment in segments { ours.has(segment) or not lies_on(point, segment) }
}

// The harm that the dot rule is there to prevent, stated of the segments as they're drawn. Two
// circuits that only cross are never shorted, whatever pins and labels are on the crossings.
pub proof fn crossing_never_shorts(
  segments: [Segment],
  ours: SpecSet<Segment>,
  dots: [Point],
  terminals: [Point],
  labels: [Point],
) {
  require only_cross(segments, ours, dots)
  claim if trace(segments, dots, terminals, labels) returns wiring {
    every a, _ in wiring.spots {
      every b, _ in wiring.spots {
        if is_on_ours_alone(a, segments, ours) and not is_on_ours_alone(b, segments, ours) {
          wiring.piece_at(a) != wiring.piece_at(b)
        }
      }
    }
  }

  if trace(segments, dots, terminals, labels) returns wiring {
    runs = geometry.merge_straight_runs(segments)
    side = SpecSet.of(wiring.spots.keys().filter(point => is_on_ours_alone(point, segments, ours)))
    prove every point, _ in wiring.spots {
      side.has(point) == is_on_ours_alone(point, segments, ours)
    }

    prove every run in runs {
      every point, _ in wiring.spots {
        if is_connected_at(run, point, runs, dots) { side.has(point) == side.has(run.start) }
      }
    } by {
      run_keeps_to_one_side(segments, ours, dots, runs, run, point)
    }
  }
}

// Returns the spots, with no runs in them yet.
fn empty_spots(
  segments: [Segment],
  dots: [Point],
  terminals: [Point],
  labels: [Point],
) -> Map<Point, Spot> {
  claim every point in dots + terminals + labels { result.has(point) }
  claim every segment in segments { result.has(segment.start) and result.has(segment.end) }
  claim every point, spot in result {
    spot.has_dot == dots.has(point) and has_runs(spot, point, [])
  }

  var spots = Map<Point, Spot>()
  for segment in segments {
    spots[segment.start] = Spot {}
    spots[segment.end] = Spot {}
  }

  for dot in dots { spots.get_or_insert(dot, Spot {}).has_dot = true }
  for terminal in terminals { spots.get_or_insert(terminal, Spot {}).has_terminal = true }
  for label in labels { spots.get_or_insert(label, Spot {}).has_label = true }

  spots
}

// The spot lists just the runs that end on its point, and just those that pass through it.
spec fn has_runs(spot: Spot, point: Point, runs: [Segment]) -> Bool {
  spot.passing.size == runs.count(run => passes_through(run, point)) and every number: Size {
    spot.ending.has(number) == (number < runs.size and ends_at(runs[number], point))
      and spot.passing.has(number) == (number < runs.size and passes_through(runs[number], point))
  }
}

fn add_runs(edit spots: Map<Point, Spot>, runs: [Segment]) {
  proved require every point, spot in spots { has_runs(spot, point, []) }
  claim spots.keys() == (old spots).keys()
  claim every point, spot in spots {
    has_runs(spot, point, runs) and spot.has_dot == (old spots)[point].has_dot
  }

  index = PointIndex(spots.keys())
  for number, run in runs {
    invariant spots.keys() == (old spots).keys()
    invariant every point, spot in spots {
      has_runs(spot, point, runs[..number]) and spot.has_dot == (old spots)[point].has_dot
    }

    points = index.points_on(run)

    prove every point: Point {
      spots.keys().count_of(point) == if spots.has(point) { 1 } else { 0 }
    } by {
      keys_come_once(spots, point)
    }

    prove every point: Point { points.count_of(point) <= 1 }
    prove every point, _ in spots { points.has(point) == lies_on(point, run) }
    spec before = spots
    add_run(edit spots, number, run, points)
    prove every point, spot in spots { has_runs(spot, point, runs[..number + 1]) } by {
      one_more_run(before[point], spot, point, runs, number)
    }
  }
}

spec fn gains(after: Spot, before: Spot, number: Size, is_on: Bool, is_end: Bool) -> Bool {
  after.has_dot == before.has_dot
    and after.ending == (if is_on and is_end { before.ending + [number] } else { before.ending })
    and after.passing
      == (if is_on and not is_end { before.passing + [number] } else { before.passing })
}

fn add_run(edit spots: Map<Point, Spot>, number: Size, run: Segment, points: [Point]) {
  proved require every point: Point { points.count_of(point) <= 1 }
  claim spots.keys() == (old spots).keys()
  claim every point, spot in spots {
    gains(spot, (old spots)[point], number, points.has(point), ends_at(run, point))
  }

  for done, point in points {
    invariant spots.keys() == (old spots).keys()
    invariant every each, spot in spots {
      gains(spot, (old spots)[each], number, points[..done].has(each), ends_at(run, each))
    }

    prove points[..done + 1].count_of(point) <= 1
    prove not points[..done].has(point)
    edit spot = spots[point]
    if point == run.start or point == run.end {
      spot.ending.push(number)
    } else {
      spot.passing.push(number)
    }
  }
}

// Finds where a line bends just as it crosses a straight one.
fn find_straddled(edit spots: Map<Point, Spot>, runs: [Segment]) {
  proved require every point, spot in spots { has_runs(spot, point, runs) }
  claim spots.keys() == (old spots).keys()
  claim every point, spot in spots {
    has_runs(spot, point, runs)
      and spot.has_dot == (old spots)[point].has_dot
      and shows_crossing(spot, point, runs)
  }

  for _, edit spot in spots { spot.is_straddled = is_straddled(spot, runs) }
}

// The spot tells whether the runs that pass through it are crossed there.
spec fn shows_crossing(spot: Spot, point: Point, runs: [Segment]) -> Bool {
  every number, run in runs {
    if spot.passing.has(number) {
      (spot.passing.size >= 2 or spot.is_straddled) == is_crossed_at(run, point, runs)
    }
  }
}

fn is_straddled(spot: Spot, runs: [Segment]) -> Bool {
  claim every point: Point {
    if has_runs(spot, point, runs) {
      shows_crossing(Spot { ..spot, is_straddled: result }, point, runs)
    }
  }

  [number] = spot.passing else return false
  leads_to(:left, runs[number], spot, runs) and leads_to(:right, runs[number], spot, runs)
}

// Whether a run that ends on the spot leads to this side of `straight`.
fn leads_to(side: Side, straight: Segment, spot: Spot, runs: [Segment]) -> Bool {
  claim every point: Point {
    if has_runs(spot, point, runs) { result == has_branch(straight, point, side, runs) }
  }

  spot.ending.any(number => {
    straight.side_of(runs[number].start) == side or straight.side_of(runs[number].end) == side
  })
}

spec fn is_joined(spot: Spot, run: Size) -> Bool {
  spot.ending.has(run)
    or (spot.passing.has(run)
      and (spot.has_dot or (spot.passing.size == 1 and not spot.is_straddled)))
}

// The spots are the first nodes, and the runs come after them.
fn joints_of(spots: Map<Point, Spot>) -> List<Link> {
  claim every link in result {
    link.a < spots.size <= link.b and is_joined(spots.value_at(link.a), link.b - spots.size)
  }

  claim every node in 0..spots.size {
    every run: Size {
      if is_joined(spots.value_at(node), run) {
        any link in result { link.a == node and link.b == spots.size + run }
      }
    }
  }

  var joints = List<Link>()
  for node in 0..spots.size {
    for run in spots.value_at(node).joined_runs() {
      joints.push(Link { a: node, b: spots.size + run })
    }
  }

  joints
}

// Every piece's number is below this.
pub fn Wiring.piece_limit(self) -> Size { @pieces.size }

// Returns the piece that a terminal, a label or a line's end is part of.
pub fn Wiring.piece_at(self, point: Point) -> Size {
  @pieces[@spots.position(point) else panic("the point was given to trace")]
}

// Whether any line is connected to the terminal or the label at this point.
pub fn Wiring.has_line_at(self, point: Point) -> Bool { not @spots[point].joined_runs().is_empty() }

// Whether two lines meet or cross at this dot. Those in one straight line count as one.
pub fn Wiring.has_angle_at(self, dot: Point) -> Bool { @spots[dot].joined_runs().size >= 2 }

// How many ways the lines that are joined at a segment's end lead from it.
pub fn Wiring.arms_at(self, end: Point) -> Int { @spots[end].arms() }

// The places where a line ends and meets no other line and no terminal. A label may be there.
pub fn Wiring.free_ends(self) -> List<Point> { @points_where(spot => spot.is_free_end()) }

// The free ends that have no label either.
pub fn Wiring.loose_ends(self) -> List<Point> {
  @points_where(spot => spot.is_free_end() and not spot.has_label)
}

// The crossings that have no dot, but do have a terminal, a label or the end of a segment. Whoever
// drew one may have meant it to connect.
pub fn Wiring.doubtful_crossings(self) -> List<Point> {
  @points_where(spot => spot.is_bare_crossing())
}

// The places with no dot where lines were joined that may only cross.
pub fn Wiring.doubtful_junctions(self) -> List<Point> {
  @points_where(spot => spot.is_bare_junction())
}

fn Wiring.points_where(self, is_wanted: fn(Spot) -> Bool) -> List<Point> {
  @spots.filter_map((point, spot) => if is_wanted(spot) { point } else { none }).sorted()
}
