fn at(x: i32, y: i32) -> Point { Point { x, y } }

fn line(a: Point, b: Point) -> Segment { Segment.between(a, b) else panic("a line has a length") }

test "a symbol is mirrored, then turned counterclockwise, then moved" {
  (pin, origin) = (at(2, 1), at(10, 20))
  expect place(pin, origin, 0, false) == at(12, 21)
  expect place(pin, origin, 90, false) == at(9, 22)
  expect place(pin, origin, 180, false) == at(8, 19)
  expect place(pin, origin, 270, false) == at(11, 18)
  expect place(pin, origin, 0, true) == at(8, 21)
  expect place(pin, origin, 90, true) == at(9, 18)
  expect place(pin, at(i32.max_value(), 0), 0, false) is none
}

test "the longest diagonal has its own points, and not their neighbors" {
  (low, high) = (i32.min_value(), i32.max_value())
  diagonal = line(at(high, high), at(low, low))
  expect diagonal.has(at(high - 1, high - 1))
  expect not diagonal.has(at(high - 1, high))
  expect merge_straight_runs([diagonal, line(at(0, 0), at(1, 1))]) == [diagonal]
}

test "segments merge if they touch on one line" {
  touching = [line(at(2, 4), at(4, 0)), line(at(0, 8), at(2, 4)), line(at(1, 6), at(3, 2))]
  expect merge_straight_runs(touching) == [line(at(0, 8), at(4, 0))]

  apart = [line(at(0, 0), at(1, 0)), line(at(2, 0), at(3, 0)), line(at(1, 0), at(1, 1))]
  expect merge_straight_runs(apart) == apart
}

type Small = i32 where -3 <= it <= 3

test "the index finds the same points as trying them all" (
  spots: List<(Small, Small)>,
  a: (Small, Small),
  b: (Small, Small),
) {
  segment = Segment.between(at(a.0, a.1), at(b.0, b.1)) else return
  points = spots.map(((x, y)) => at(x, y))
  expect PointIndex(points).points_on(segment).sorted()
    == points.filter(point => segment.has(point)).sorted()
}

test "a point is a pair in JSON" {
  expect json.encode(at(1, -2)) == "[1,-2]"
  expect json.decode<Point>("[1, -2]") == at(1, -2)
}
