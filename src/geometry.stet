// Points and straight lines on a sheet. All arithmetic is exact, so there is no tolerance to tune.

part proofs/geometry

import json { Json }

// x grows to the right, and y grows upward.
pub data Point { x: i32, y: i32 }
pub Point is Ordered

// In JSON, a point is [x, y].
pub Point is StandIn {
  fn stand_in(self) -> (i32, i32) { (@x, @y) }
  fn from_stand_in(take pair: (i32, i32)) -> Point? { Point { x: pair.0, y: pair.1 } }
}

pub Point is Shown {
  fn text(self) -> LogLine { "[{@x}, {@y}]" }
}

// In degrees, counterclockwise.
pub type Rotation = Int where it is 0 | 90 | 180 | 270, "must be 0, 90, 180 or 270"

// Where a point of a symbol lands when the symbol is mirrored left to right, then rotated, and then
// moved to `origin`. Returns none if that's beyond the range of coordinates.
pub fn place(offset: Point, origin: Point, rotation: Rotation, is_mirrored: Bool) -> Point? {
  x = if is_mirrored { -Int(offset.x) } else { Int(offset.x) }
  y = Int(offset.y)
  (right, up) = match rotation {
    0 => (x, y)
    90 => (-y, x)
    180 => (-x, -y)
    else => (y, -x)
  }

  Point { x: try i32.of(origin.x + right), y: try i32.of(origin.y + up) }
}

// Placing a symbol never puts two of its pins on one spot.
pub proof fn pins_stay_apart(
  a: Point,
  b: Point,
  origin: Point,
  rotation: Rotation,
  is_mirrored: Bool,
) {
  claim if a != b and place(a, origin, rotation, is_mirrored) is some(placed) {
    place(b, origin, rotation, is_mirrored) != placed
  }
}

// A straight line of some length. `start` is its left end, or its lower end if it's vertical, so
// the points along it are in ascending order.
pub data Segment { start: Point, end: Point } where start < end

// Returns none if the two points are the same.
pub fn Segment.between(a: Point, b: Point) -> Segment? {
  if a == b { none } else { Segment { start: min(a, b), end: max(a, b) } }
}

// The point is on the endless line through the segment.
pub spec fn is_in_line(point: Point, segment: Segment) -> Bool {
  (segment.end.x - segment.start.x) * (point.y - segment.start.y)
    == (segment.end.y - segment.start.y) * (point.x - segment.start.x)
}

// The point is in line with the segment, and inside the box that its ends span.
pub spec fn lies_on(point: Point, segment: Segment) -> Bool {
  is_in_line(point, segment)
    and min(segment.start.x, segment.end.x) <= point.x <= max(segment.start.x, segment.end.x)
    and min(segment.start.y, segment.end.y) <= point.y <= max(segment.start.y, segment.end.y)
}

pub fn Segment.has(self, point: Point) -> Bool {
  claim result == lies_on(point, self)

  (run, rise) = @span()
  @start <= point <= @end
    and i128(run) * (Int(point.y) - @start.y) == i128(rise) * (Int(point.x) - @start.x)
}

fn Segment.span(self) -> (Int, Int) { (Int(@end.x) - @start.x, Int(@end.y) - @start.y) }

// Of a segment's endless line, looking from its start to its end.
pub type Side = left | right

pub spec fn is_beside(point: Point, side: Side, segment: Segment) -> Bool {
  across = (segment.end.x - segment.start.x) * (point.y - segment.start.y)
  along = (segment.end.y - segment.start.y) * (point.x - segment.start.x)
  if side == :left { across > along } else { across < along }
}

// Returns none for a point that's in line with the segment.
pub fn Segment.side_of(self, point: Point) -> Side? {
  claim every side: Side { (result == side) == is_beside(point, side, self) }

  (run, rise) = @span()
  across = i128(run) * (Int(point.y) - @start.y)
  along = i128(rise) * (Int(point.x) - @start.x)
  if across > along { :left } else if across < along { :right } else { none }
}

// A key that's the same for all the segments of one endless line.
fn Segment.line(self) -> (Int, Int, i128) {
  (run, rise) = @span()
  divisor = run.gcd(rise)
  (step_x, step_y) = (run / divisor, rise / divisor)
  (step_x, step_y, i128(step_x) * @start.y - i128(step_y) * @start.x)
}

pub spec fn share_a_line(a: Segment, b: Segment) -> Bool {
  is_in_line(b.start, a) and is_in_line(b.end, a)
}

pub spec fn is_within(segment: Segment, run: Segment) -> Bool {
  run.start <= segment.start and segment.end <= run.end
}

// The runs are the straight lines that a reader would see where these segments are drawn.
pub spec fn are_runs_of(runs: [Segment], segments: [Segment]) -> Bool {
  // Nothing that's drawn is lost.
  (every segment in segments {
    any run in runs { share_a_line(run, segment) and is_within(segment, run) }
  })
    // No gap is bridged and no end is stretched: segments lead to each point of a run, and on.
    and (every run in runs {
      every point: Point {
        (if run.start < point <= run.end {
          any segment in segments {
            share_a_line(run, segment) and segment.start < point <= segment.end
          }
        })
          and if run.start <= point < run.end {
            any segment in segments {
              share_a_line(run, segment) and segment.start <= point < segment.end
            }
          }
      }
    })
    // No line is left in sections, whose ends would be joined to a line that crosses there.
    and (every j, run in runs {
      every i in 0..j {
        if share_a_line(runs[i], run) { runs[i].end < run.start or run.end < runs[i].start }
      }
    })
}

// Merges the segments that overlap or continue each other into the lines that a reader would see.
// After that, it doesn't matter where an export happened to cut a line.
pub fn merge_straight_runs(segments: [Segment]) -> List<Segment> {
  claim are_runs_of(result, segments)
  claim every run in result {
    any segment in segments { segment.start == run.start }
  }

  lines = segments.group_by(segment => segment.line())
  var runs = List<Segment>()
  for done in 0..lines.size {
    invariant every run in runs { lines.position(run.line()) is some(at) and at < done }
    invariant every segment in segments {
      if lines.position(segment.line()) is some(at) and at < done {
        any run in runs { run.line() == segment.line() and is_within(segment, run) }
      }
    }

    invariant every run in runs { is_covered(run, lines[run.line()]) }
    invariant every j, run in runs {
      every i in 0..j {
        if runs[i].line() == run.line() { runs[i].end < run.start }
      }
    }

    on_line = lines.value_at(done)
    prove every segment in segments {
      if lines.position(segment.line()) == done { on_line.has(segment) }
    }

    prove every segment in on_line { segment.line() == lines.key_at(done) }
    merged = merge_on_one_line(on_line)
    prove every run in merged { run.line() == lines.key_at(done) } by {
      stays_on_its_line(run, on_line)
    }

    prove every segment in segments {
      if lines.position(segment.line()) == done {
        any run in merged { run.line() == segment.line() and is_within(segment, run) }
      }
    }

    runs.append(merged)
  }

  prove every a: Segment {
    every b: Segment { share_a_line(a, b) == (a.line() == b.line()) }
  } by {
    keys_tell_lines_apart(a, b)
  }

  prove every run in runs {
    every segment in lines[run.line()] { segments.has(segment) and share_a_line(run, segment) }
  }

  runs
}

fn merge_on_one_line(segments: [Segment]) -> List<Segment> {
  claim every segment in segments {
    any run in result { is_within(segment, run) }
  }

  claim every run in result { is_covered(run, segments) }
  claim every j, run in result {
    every i in 0..j { result[i].end < run.start }
  }

  in_order = segments.sorted_by(segment => segment.start)
  var runs = List<Segment>(), run = in_order[0]
  for done, segment in in_order {
    invariant every earlier in in_order[..done] {
      is_within(earlier, run) or any each in runs { is_within(earlier, each) }
    }

    invariant every later in in_order[done..] { run.start <= later.start }

    if segment.start <= run.end {
      run = Segment { start: run.start, end: max(run.end, segment.end) }
    } else {
      runs.push(run)
      run = segment
    }
  }

  runs.push(run)
  runs
}

spec fn is_covered(run: Segment, segments: [Segment]) -> Bool {
  (any segment in segments { segment.start == run.start })
    and (any segment in segments { segment.end == run.end })
    and (every point: Point {
      if run.start < point <= run.end {
        any segment in segments { segment.start < point <= segment.end }
      }
    })
    and every point: Point {
      if run.start <= point < run.end {
        any segment in segments { segment.start <= point < segment.end }
      }
    }
}

// Finds the points that lie on a segment, without trying them all.
pub type PointIndex { by_column: List<Point>, by_row: List<Point> }
  claim is_permutation(@by_row, @by_column)
  claim every j, point in @by_column {
    every i in 0..j { @by_column[i] <= point }
  }
  claim every j, point in @by_row {
    every i in 0..j { (@by_row[i].y, @by_row[i].x) <= (point.y, point.x) }
  }

pub spec fn PointIndex.points(self) -> [Point] { @by_column }

pub fn PointIndex.new(points: [Point]) -> PointIndex {
  claim is_permutation(result.points(), points)

  PointIndex { by_column: points.sorted(), by_row: points.sorted_by(point => row_order(point)) }
}

pub fn PointIndex.points_on(self, segment: Segment) -> List<Point> {
  // It finds each point that's on the segment, as often as it was given, and no other.
  claim every point: Point {
    result.count_of(point) == if lies_on(point, segment) { @points().count_of(point) } else { 0 }
  }

  // In either order, a segment's points come between its ends. For a vertical segment nothing else
  // does by column, and for a horizontal one nothing else does by row.
  columns = between_ends(@by_column, segment, point => (point.x, point.y))
  rows = between_ends(@by_row, segment, point => row_order(point))
  candidates = if columns.size <= rows.size { columns } else { rows }
  candidates.filter(point => segment.has(point))
}

fn row_order(point: Point) -> (i32, i32) { (point.y, point.x) }

fn between_ends(sorted: [Point], segment: Segment, key: fn(Point) -> (i32, i32)) -> [Point] {
  low = min(key(segment.start), key(segment.end))
  high = max(key(segment.start), key(segment.end))
  from = sorted.partition_point(point => key(point) < low)
  to = sorted.partition_point(point => key(point) <= high)
  sorted[from..to]
}
