import ./fixtures { span }

// The seconds and millimeters of each lap, at 3 millimeters a second and with a mark every second.
fn laps_of(kept: [(Int, Int)], length: Int) -> List<(Int, Int)> {
  spans = kept.map(((from, to)) => span(from, to))
  timeline = Timeline(spans, List.filled_by(300, i => i), step => 3 * step.seconds())
  divide(timeline, length).map(lap => (lap.seconds, lap.millimeters))
}

test "overshoot doesn't build up, and the rest is a short last lap" {
  expect laps_of([(0, 110)], 100) == [(34, 102), (33, 99), (33, 99), (10, 30)]
}

test "a workout that ends on the line has no empty lap" {
  expect laps_of([(0, 20)], 30) == [(10, 30), (10, 30)]
}

test "a gap isn't part of a lap's time, and doesn't begin a lap" {
  expect laps_of([(0, 5), (50, 65)], 30) == [(10, 30), (10, 30)]
  timeline = Timeline([span(0, 10), span(50, 60)], [], step => 3 * step.seconds())
  expect divide(timeline, 30).map(lap => timeline.marks[lap.first].at) == [0, 50]
}

test "a workout with no distance is one lap" {
  expect divide(Timeline([span(0, 100)], [50], _ => 0), 1)
    == [Lap { first: 0, last: 2, seconds: 100, millimeters: 0 }]
}

test "every lap takes time, and all but the last are the right length" (more: List<(u8, u8)>) {
  laps = laps_of(more.map(((from, to)) => (Int(from), Int(to))) + [(0, 1)], 20)
  for i, (seconds, millimeters) in laps {
    expect seconds > 0 and millimeters < 23 and (millimeters > 17 or i == laps.size - 1)
  }
}
