import ./fixtures { alter, in_tracks, north, point_at, record }
import ./xml_file { Activity, Point }

fn load(points: [Point]) -> Recording {
  from_activity("a", Activity { points }) else panic("no recording")
}

fn leg_times(points: [Point]) -> List<(Int, Int)> {
  load(points).legs.map(leg => (leg.span.from, leg.span.to))
}

test "a silence of more than ten seconds ends a leg" {
  expect leg_times([0, 1, 2, 12, 13, 24, 25].map(point_at)) == [(0, 13), (24, 25)]
}

test "a device that logs slowly has no dropouts" {
  expect leg_times([0, 30, 60, 90, 151, 181].map(point_at)) == [(0, 90), (151, 181)]
}

test "a pause ends a leg, however short, and even if its first point has no time" {
  expect leg_times([
    point_at(0),
    point_at(1),
    Point { ..point_at(3), follows_pause: true },
    point_at(4),
  ]) == [(0, 1), (3, 4)]
  expect leg_times([
    point_at(0),
    point_at(1),
    Point { follows_pause: true },
    point_at(3),
    point_at(4),
  ]) == [(0, 1), (3, 4)]
}

test "a track that begins before the last one is over takes no time from it" {
  expect leg_times(in_tracks([[0, 5, 10], [10, 15, 20]])) == [(0, 20)]
  expect leg_times(in_tracks([[0, 5, 10], [8, 13, 18]])) == [(0, 18)]
}

test "a pause isn't bridged when the tracks or their points are out of order" {
  points = in_tracks(each([[20, 25, 30], [5, 10, 15]], [[5, 10, 15], [25, 20, 30]]))
  expect leg_times(points) == [(5, 15), (20, 30)] and load(points).resumes_at(20)
}

test "a silence inside a track isn't a pause" {
  found = load(in_tracks([[0, 1, 2, 50, 51], [99, 100]]))
  expect found.legs[1..].map(leg => found.resumes_at(leg.span.from)) == [false, true]
}

fn pause_times(tracks: [List<Int>]) -> List<(Int, Int)> {
  load(in_tracks(tracks)).pauses().map(pause => (pause.from, pause.to))
}

test "a pause is the time between two tracks, in any order, and never a silence inside one" {
  expect pause_times([[99, 100], [0, 1, 2, 50, 51], [101, 102]]) == [(51, 99), (100, 101)]
  expect pause_times([[0, 1, 2], [2, 3, 4]]) == []
  expect pause_times([[0, 1, 2, 100, 101], [50, 51]]) == []
}

test "a lone point parts a dropout from a pause, but makes no pause outside the recording" {
  expect pause_times([[0, 1, 2, 50], [60, 61]]) == [(50, 60)]
  expect pause_times([[0, 1, 2], [10, 60, 61]]) == [(2, 10)]
  expect pause_times([[0], [100, 101, 102, 103], [200]]) == []
}

test "a second is paused if some track is over, another is to come, and none is under way" (
  drawn: List<List<u8>>,
) {
  tracks = drawn.map(track => track.map(second => Int(second)))
  found = from_activity("a", Activity { points: in_tracks(tracks) }) else return
  for second in 0..256 {
    is_in_track = tracks.any(
      track => track.any(stamp => stamp <= second) and track.any(stamp => stamp > second)
    )
    expect found.pauses().any(pause => pause.has(second))
      == (found.span().has(second) and not is_in_track)
  }
}

test "the legs cover just the seconds between close points of one track" (drawn: List<List<u8>>) {
  tracks = drawn.map(track => track.map(second => Int(second)))
  all = Set.of(tracks.flatten()).keys().sorted()
  steps = List.filled_by(max(all.size - 1, 0), i => all[i + 1] - all[i]).sorted()
  usual = steps.get((steps.size - 1) / 2) else 0
  longest = min(max(3 * usual, 10), 60)
  legs = from_activity("a", Activity { points: in_tracks(tracks) })?.legs else []
  for second in 0..256 {
    is_between_points = tracks.any(track => {
      before = track.filter(stamp => stamp <= second).max() else return false
      after = track.filter(stamp => stamp > second).min() else return false
      times = Set.of(track).keys().sorted()
      sides = [
        times.filter(stamp => stamp <= before).last_items(6).list(),
        times.filter(stamp => stamp >= after).first_items(6).list(),
      ]

      near = sides.flat_map(side => List.filled_by(side.size - 1, i => side[i + 1] - side[i]))
      wait = after - before
      wait <= longest or (wait <= 60 and near.count(step => wait <= 3 * step <= 180) >= 2)
    })

    expect legs.any(leg => leg.span.has(second)) == is_between_points
  }
}

test "a shifted recording is what a clock that was right would have given" (
  drawn: List<(u8, Point)>,
  is_earlier: Bool,
  seconds: u16,
) {
  stamped = drawn.map(((second, point)) => Point { ..point, time: point_at(second).time })
  found = from_activity("a", Activity { points: stamped }) else return
  corrected = drawn.map(((second, point)) => Point {
    ..point,
    time: point_at(if is_earlier { Int(second) - seconds } else { Int(second) + seconds }).time,
  })

  shift = Shift { is_earlier, seconds }
  expect found.shifted(shift) == Recording { ..load(corrected), shift }
}

test "points are sorted, and those in one second are merged" {
  samples = load([
    Point { time: "1970-01-01T01:00:02+01:00" },
    Point { time: "1970-01-01T00:00:01.2Z", heart_rate: "100" },
    Point { time: " 1970-01-01T00:00:01.9 ", heart_rate: "101", distance: " 1.5\n" },
  ]).legs[0].samples

  expect samples.map(sample => sample.at) == [1, 2]
  expect samples[0].amount(:heart_rate) == 100_000 and samples[0].amount(:distance) == 1500
}

test "impossible values, and points that are alone or have no time, are counted and ignored" {
  recording = load([
    Point { ..point_at(0), heart_rate: "0", distance: "-1", altitude: "NaN", power: "1e300" },
    Point { ..point_at(1), latitude: "0", longitude: "0.0", cadence: "255" },
    Point { ..point_at(2), latitude: "91", longitude: "5" },
    Point { ..point_at(3), latitude: "50" },
    Point { time: "noon" },
    point_at(1000),
  ])

  expect recording.ignored == 10 and recording.seconds() == 3
  expect not Measure.all.any(measure => recording.legs[0].measures(measure))
}

expect from_activity("a", Activity { points: [] }) is none
expect from_activity("a", Activity { points: [point_at(0), point_at(3600)] }) is none

test "any points give legs that are in order, and hold their samples" (points: List<(u8, Point)>) {
  timed = points.map(((second, point)) => Point { ..point, time: point_at(second).time })
  recording = from_activity("a", Activity { points: timed }) else return
  for i, leg in recording.legs {
    times = leg.samples.map(sample => sample.at)
    expect i == 0 or recording.legs[i - 1].span.to < leg.span.from
    expect times.first() == leg.span.from and times.last() == leg.span.to and times.size > 1
    for j in 1..times.size { expect 1 <= times[j] - times[j - 1] <= 60 }
  }
}

test "a device is known by its file's name, or else its own, or else what it measures" {
  beat = Point { ..point_at(0), heart_rate: "120" }
  activity = Activity { device: "Android", points: [beat, point_at(1)] }
  expect from_activity("my-watch.tcx", activity)?.device == :watch
  expect from_activity("watch-tickets/a.tcx", activity)?.device == :phone
  expect load([beat, point_at(1)]).device == :strap
  expect load([beat, Point { ..point_at(1), distance: "3" }]).device == :watch
  expect load([point_at(0), Point { ..point_at(1), distance: "3" }]).device == :phone
}

test "staff can correct a device's kind by adding a word to a name that has a brand in it" {
  activity = Activity { points: [point_at(0), point_at(1)] }
  expect from_activity("coros-phone.tcx", activity)?.device == :phone
  expect from_activity("hrm-watch.tcx", activity)?.device == :watch
}

test "a recording travels if it has a counter, or a fix over 100 m from its first" {
  (farthest, travels) = each((100, false), (101, true))
  var phone = record(:phone, [], [(0, 10), (50, 60)])
  alter(
    edit phone,
    :position,
    5,
    60,
    at => north(if at == 55 { farthest } else if at == 50 { -50 } else { 0 }),
  )
  expect phone.travels() == travels
  expect load([point_at(0), Point { ..point_at(1), distance: "0" }]).travels()
  expect not load([point_at(0), point_at(1)]).travels()
}
