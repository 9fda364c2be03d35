// Lemmas for the claims of `trace`.

part of wiring

proof fn keys_come_once(spots: Map<Point, Spot>, point: Point) {
  claim spots.keys().count_of(point) == if spots.has(point) { 1 } else { 0 }
}

proof fn one_more_run(before: Spot, after: Spot, point: Point, runs: [Segment], number: Size) {
  require number < runs.size, has_runs(before, point, runs[..number])
  require gains(
    after,
    before,
    number,
    geometry.lies_on(point, runs[number]),
    ends_at(runs[number], point),
  )
  claim has_runs(after, point, runs[..number + 1])
}

proof fn run_keeps_to_one_side(
  segments: [Segment],
  ours: SpecSet<Segment>,
  dots: [Point],
  runs: [Segment],
  run: Segment,
  point: Point,
) {
  require only_cross(segments, ours, dots), are_runs_of(runs, segments), runs.has(run)
  require any segment in segments { segment.start == run.start }
  require is_connected_at(run, point, runs, dots)
  claim is_on_ours_alone(point, segments, ours) == is_on_ours_alone(run.start, segments, ours)

  prove lies_on(point, run)

  if segments.first_where(segment => segment.start == run.start) is some(first) {
    prove is_on_ours_alone(run.start, segments, ours) == ours.has(first)
    if point != run.start {
      drawn_from_one_side(segments, ours, dots, runs, run, first, point)
      if segments.first_where(
        each => ours.has(each) == ours.has(first)
          and share_a_line(run, each)
          and lies_on(point, each)
      ) is some(here) {
        prove every other in segments {
          if ours.has(other) != ours.has(here) { not lies_on(point, other) }
        } by {
          if lies_on(point, other) { crossing_is_bare(segments, runs, run, here, other, point) }
        }
      }
    }
  }
}

// Each segment of a run starts on an earlier one, and where one ends is no crossing.
proof fn drawn_from_one_side(
  segments: [Segment],
  ours: SpecSet<Segment>,
  dots: [Point],
  runs: [Segment],
  run: Segment,
  first: Segment,
  point: Point,
) {
  require only_cross(segments, ours, dots), are_runs_of(runs, segments), runs.has(run)
  require segments.has(first), first.start == run.start
  require is_in_line(point, run), run.start < point <= run.end
  claim any each in segments {
    ours.has(each) == ours.has(first) and share_a_line(run, each) and lies_on(point, each)
  }

  decreases (point.x + (1 << 31), point.y + (1 << 31))

  if segments.first_where(each => share_a_line(run, each) and each.start < point <= each.end)
      is some(here) {
    geometry.lines_share_their_points(run, here, point)
    geometry.lies_between_the_ends(point, here)
    if here.start <= run.start {
      prove lies_on(run.start, here) and lies_on(run.start, first)
    } else {
      drawn_from_one_side(segments, ours, dots, runs, run, first, here.start)
    }

    prove ours.has(here) == ours.has(first)
  }
}

// Where two segments cross, so do their runs.
proof fn crossing_is_bare(
  segments: [Segment],
  runs: [Segment],
  run: Segment,
  here: Segment,
  other: Segment,
  point: Point,
) {
  require are_runs_of(runs, segments), runs.has(run), segments.has(here), segments.has(other)
  require share_a_line(run, here), not share_a_line(here, other), run.start <= point <= run.end
  require passes_through(here, point), passes_through(other, point)
  claim not ends_at(run, point) and runs.count(each => passes_through(each, point)) >= 2

  if runs.find_where(each => share_a_line(each, here) and is_within(here, each)) is some(i)
      and runs.find_where(each => share_a_line(each, other) and is_within(other, each)) is some(j)
      and runs.find(run) is some(k) {
    run_passes_too(runs[i], here, point)
    run_passes_too(runs[j], other, point)
    geometry.lines_are_shared_alike(runs[i], here, other)
    geometry.lines_are_shared_alike(runs[i], here, run)
    prove i != j and i == k
    two_pass(runs, min(i, j), max(i, j), point)
  }
}

proof fn two_pass(runs: [Segment], i: Int, j: Int, point: Point) {
  require 0 <= i < j < runs.size, passes_through(runs[i], point), passes_through(runs[j], point)
  claim runs.count(each => passes_through(each, point)) >= 2
}

proof fn run_passes_too(run: Segment, segment: Segment, point: Point) {
  require share_a_line(run, segment), is_within(segment, run), passes_through(segment, point)
  claim passes_through(run, point) and run.start < point < run.end

  geometry.lines_share_their_points(run, segment, point)
}
