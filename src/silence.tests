import ./fixtures { in_tracks, span }
import ./recording { Recording }
import ./series
import ./span as spans { Span }
import ./xml_file { Activity }

fn load(tracks: [List<Int>], beats_at: [Int] = []) -> Recording? {
  recording.from_activity("a", Activity { points: in_tracks(tracks, beats_at) })
}

fn recorded(tracks: [List<Int>]) -> List<Span> { load(tracks)?.legs.map(leg => leg.span) else [] }

// The heart rate of a device that takes a point each second of these tracks, and has a reading at
// just the times that they list.
fn measured(tracks: [List<Int>]) -> series.Series {
  filled = tracks.map(track => seconds_from(track[0], track[track.size - 1]))
  beats_of(load(filled, tracks.flatten()))
}

fn beats_of(source: Recording?) -> series.Series {
  found = source else panic("no recording")
  series.from_recording(found, :heart_rate, :running) else panic("no readings")
}

fn seconds_from(first: Int, last: Int) -> List<Int> {
  List.filled_by(last - first + 1, i => first + i)
}

fn times_after(start: Int, steps: [Int]) -> List<Int> {
  List.filled_by(steps.size + 1, i => start + steps[..i].sum())
}

type Seconds = Int where 1 <= it <= 70
type UpToAMinute = Int where 1 <= it <= 60

// Each burst is followed by a longer step. There are enough short ones for the usual interval to
// be a second.
data Burst { short_steps: u8, then: Seconds }

fn steps_of(bursts: [Burst]) -> List<Int> {
  bursts.first_items(8).flat_map(burst => List.filled(burst.short_steps % 6, 1) + [Int(burst.then)])
}

fn lead_in() -> List<Int> { seconds_from(-200, -100) }

test "three or more equal steps of up to a minute are never a dropout" (
  before: List<Burst>,
  interval: UpToAMinute,
  more: u8,
  after: List<Burst>,
) {
  count = 3 + Int(more) % 4
  times = times_after(0, steps_of(before) + List.filled(count, Int(interval)) + steps_of(after))
  from = steps_of(before).sum()
  even = span(from, from + count * interval)
  tracks = [lead_in(), times]
  expect spans.without([even], recorded(tracks)) == []
  expect spans.without([even], measured(tracks).sound()) == []
  expect spans.without([even], beats_of(load(tracks, tracks.flatten())).sound()) == []
}

// The time in one track that's no dropout, if the usual interval is a second.
fn model_bridged(times: [Int]) -> List<Span> {
  steps = List.filled_by(times.size - 1, i => span(times[i], times[i + 1]))
  var bridged = List<Span>()
  for i, step in steps {
    near = seconds_from(i - 5, i + 5).filter(j => j != i).filter_map(j => steps.get(j))
    alike = near.count(other => F64(step.seconds()) / 3.0 <= F64(other.seconds()) <= 60.0)
    if step.seconds() <= 10 or (step.seconds() <= 60 and alike >= 2) { bridged.push(step) }
  }

  bridged
}

test "the dropouts among points, and among readings, are those that a plain model finds" (
  first: List<Burst>,
  second: List<Burst>,
) {
  earlier = times_after(0, [1] + steps_of(first))
  later = times_after(earlier[earlier.size - 1] + 20, steps_of(second) + [1])
  tracks = [lead_in(), earlier, later]
  expected = spans.union(tracks.flat_map(track => model_bridged(track)))
  expect recorded(tracks) == expected
  expect measured(tracks).sound() == expected

  // Neither the order of the points nor a second point in one second makes any difference.
  expect recorded(tracks.map(track => track.reversed() + track)) == expected
}

test "two of the ten steps around a silence have to last from a third as long to a minute" {
  (around, silence, is_bridged): (List<Int>, Int, Bool) = each(
    ([10, 10], 30, true),
    ([10, 10], 31, false),
    ([60, 60], 60, true),
    ([60, 60], 61, false),
    ([60, 61], 30, false),
    ([10, 1, 1, 1, 10], 30, true),
    ([10, 1, 1, 1, 1, 10], 30, false),
  )

  (steps, from) = each(([silence] + around, 0), (around + [silence], around.sum()))
  tracks = [lead_in(), times_after(0, steps)]
  expect recorded(tracks).any(part => part.has(from)) == is_bridged
  expect measured(tracks).sound().any(part => part.has(from)) == is_bridged
}

test "a slow measurement's wait at each end of a track is judged as any other silence" {
  // The device is paused from 400 to 500, and its readings come every 20 s near each end.
  (wait, dropouts): (Int, List<Span>) =
    each((19, []), (61, [span(0, 61), span(339, 561), span(839, 900)]))
  steps = [20, 20, 20] + List.filled(280 - 2 * wait, 1) + [20, 20, 20]
  times = times_after(wait, steps) + times_after(500 + wait, steps)
  beats = beats_of(load([seconds_from(0, 400), seconds_from(500, 900)], times))
  expect beats.faults.map(fault => fault.span) == dropouts
}
