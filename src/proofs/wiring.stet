// Lemmas for the claims of `trace`.

part of wiring

proof fn keys_come_once(spots: Map<Point, Spot>, point: Point) {
  claim spots.keys().count_of(point) == if spots.has(point) { 1 } else { 0 }

  count_of_distinct(spots.keys(), point)
}

proof fn count_of_distinct(points: [Point], point: Point) {
  require every j, each in points {
    every i in 0..j { points[i] != each }
  }

  claim points.count_of(point) == if points.has(point) { 1 } else { 0 }

  if points.size > 0 { count_of_distinct(points[..points.size - 1], point) }
}

proof fn one_more_run(before: Spot, after: Spot, point: Point, runs: [Segment], number: Size) {
  require number < runs.size, has_runs(before, point, runs[..number])
  require gains(
    after,
    before,
    number,
    geometry.lies_on(point, runs[number]),
    ends_at(runs[number], point),
  )
  claim has_runs(after, point, runs[..number + 1])
}

proof fn joins_by_the_dot_rule(spot: Spot, point: Point, runs: [Segment], dots: [Point]) {
  require has_runs(spot, point, runs), spot.has_dot == dots.has(point)
  claim every number: Size {
    is_joined(spot, number)
      == (number < runs.size and is_connected_at(runs[number], point, runs, dots))
  }
}
