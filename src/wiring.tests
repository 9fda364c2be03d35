fn at(x: i32, y: i32) -> Point { Point { x, y } }

fn line(x1: i32, y1: i32, x2: i32, y2: i32) -> Segment {
  Segment.between(at(x1, y1), at(x2, y2)) else panic("a line has a length")
}

fn Wiring.joins(self, a: Point, b: Point) -> Bool { @piece_at(a) == @piece_at(b) }

test "crossing wires join at a dot, and not without one" {
  cross = [line(-2, 0, 2, 0), line(0, -2, 0, 2)]
  expect trace(cross, [at(0, 0)], []).joins(at(-2, 0), at(0, 2))
  expect not trace(cross, [], []).joins(at(-2, 0), at(0, 2))
  expect not trace(cross, [at(1, 0)], []).joins(at(-2, 0), at(0, 2))
  expect trace(cross, [], []).doubtful_crossings().is_empty()
}

test "a crossing that the export cut into four is still a crossing" {
  wiring = trace([line(-2, 0, 0, 0), line(0, 0, 2, 0), line(0, -2, 0, 0), line(0, 0, 0, 2)], [], [])
  expect wiring.joins(at(-2, 0), at(2, 0)) and wiring.joins(at(0, -2), at(0, 2))
  expect not wiring.joins(at(-2, 0), at(0, 2))
  expect wiring.doubtful_crossings() == [at(0, 0)]
}

test "so is one whose slanted line was cut at the nearest whole point" {
  // The slanted line would cross at x = 428.57.
  level = [line(-500, 300, 429, 300), line(429, 300, 1500, 300)]
  wiring = trace(level + [line(0, 0, 429, 300), line(429, 300, 1000, 700)], [], [])
  expect wiring.joins(at(-500, 300), at(1500, 300)) and wiring.joins(at(0, 0), at(1000, 700))
  expect not wiring.joins(at(-500, 300), at(0, 0))
  expect wiring.doubtful_crossings() == [at(429, 300)]
}

type Along = i32 where -1000 <= it <= 1000
type Away = i32 where 1 <= it <= 1000

// The harm, built from its answer: one wire is straight, and the other comes from one side of it
// and leaves on the other.
test "a wire that crosses a straight one joins it only at a dot, whatever its angles" (
  heading: (Along, Along),
  arrival: (Along, Away),
  departure: (Along, Away),
  has_dot: Bool,
) {
  (x, y) = if heading.0 == 0 and heading.1 == 0 { (0, 1) } else { heading }
  from = at(arrival.0 * x - arrival.1 * y, arrival.0 * y + arrival.1 * x)
  to = at(departure.0 * x + departure.1 * y, departure.0 * y - departure.1 * x)
  lines = [line(-x, -y, x, y), line(from.x, from.y, 0, 0), line(0, 0, to.x, to.y)]
  crossing: List<Point> = [at(0, 0)]
  wiring = trace(lines, crossing.filter(_ => has_dot), [])
  expect wiring.joins(at(-x, -y), at(x, y)) and wiring.joins(from, to)
  expect wiring.joins(at(x, y), to) == has_dot
  expect wiring.doubtful_crossings() == crossing.filter(_ => not has_dot)
}

test "a pin or a third wire on a crossing is no substitute for a dot" {
  wiring = trace([line(-2, 0, 2, 0), line(0, -2, 0, 2), line(0, 0, 3, 3)], [], [at(0, 0)])
  expect not wiring.joins(at(-2, 0), at(0, 2))
  expect not wiring.joins(at(0, 0), at(0, 2)) and not wiring.joins(at(0, 0), at(2, 0))
  expect wiring.joins(at(0, 0), at(3, 3))
  expect wiring.doubtful_crossings() == [at(0, 0)]
}

test "corners, T shapes and terminals on a wire need no dot" {
  wiring = trace([line(0, 0, 4, 0), line(4, 0, 8, 2), line(2, 0, 2, 5)], [], [at(6, 1), at(5, 1)])
  expect wiring.joins(at(0, 0), at(8, 2)) and wiring.joins(at(0, 0), at(2, 5))
  expect wiring.joins(at(0, 0), at(6, 1)) and wiring.has_line_at(at(6, 1))
  expect not wiring.joins(at(0, 0), at(5, 1)) and not wiring.has_line_at(at(5, 1))
  expect wiring.loose_ends() == [at(0, 0), at(2, 5), at(8, 2)]
}

test "an end is loose even if it has a dot or is drawn twice" {
  expect trace([line(0, 0, 4, 0), line(1, 0, 4, 0)], [at(4, 0)], [at(0, 0)]).loose_ends()
    == [at(4, 0)]
}

test "a labeled end is free but not loose, and one with a terminal is neither" {
  wiring = trace([line(0, 0, 4, 0), line(0, 2, 4, 2)], [], [at(0, 0)], [at(0, 0), at(0, 2)])
  expect wiring.free_ends() == [at(0, 2), at(4, 0), at(4, 2)]
  expect wiring.loose_ends() == [at(4, 0), at(4, 2)]
}
