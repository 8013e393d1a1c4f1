// Builds recordings for tests. The runner heads north at 3 meters a second from time 0.
import time
import ./device { Device }
import ./measure { Measure, Position, Sample, Value }
import ./recording { Leg, Recording }
import ./span { Span }
import ./workout { Workout }
import ./xml_file { Point }

pub fn span(from: Int, to: Int) -> Span { Span { from, to } }

pub fn amount(units: Int) -> Value { :amount(units * 1000) }

pub fn north(meters: Int) -> Value {
  :place(Position { latitude: 50.0 + F64(meters) / 111_195.08, longitude: 8.0 })
}

// The place that is so many millimeters north and east of the start.
pub fn spot(northward: Int, eastward: Int) -> Value {
  :place(Position {
    latitude: 50.0 + F64(northward) / 111_195_080.0,
    longitude: 8.0 + F64(eastward) / 71_474_820.0,
  })
}

// What a position or a counter reads after so many meters.
pub fn ground(measure: Measure, meters: Int) -> Value {
  if measure == :position { north(meters) } else { amount(meters) }
}

pub fn true_value(measure: Measure, at: Int) -> Value {
  match measure {
    :position => north(3 * at)
    :altitude => amount(100 + at / 4)
    :distance => amount(3 * at)
    :heart_rate => amount(140 + at % 7)
    :cadence => amount(85 + at % 3)
    :power => amount(250 + at % 11)
  }
}

// A recording with a sample each second, for each (from, to) of `legs`. The breaks between them are
// dropouts, unless it `is_paused`.
pub fn record(
  device: Device,
  measures: [Measure],
  legs: [(Int, Int)],
  is_paused: Bool = false,
) -> Recording {
  spans = legs.map(((from, to)) => span(from, to))
  Recording {
    name: device.name,
    device,
    sport: :running,
    legs: legs.map(
      ((from, to)) => Leg(List.filled_by(to - from + 1, i => true_sample(measures, from + i)))
    ),
    tracks: if is_paused { spans } else { [span(legs[0].0, legs[legs.size - 1].1)] },
  }
}

fn true_sample(measures: [Measure], at: Int) -> Sample {
  var sample = Sample { at }
  for measure in measures { sample.set(measure, true_value(measure, at)) }
  sample
}

// A recording of one measure. It has a sample each second, and asks `value` for a reading at its
// start and every `interval` seconds after.
pub fn measuring(
  device: Device,
  measure: Measure,
  during: Span,
  value: fn(Int) -> Value?,
  interval: Int = 1,
) -> Recording {
  var source = record(device, [], [(during.from, during.to)])
  alter(edit source, measure, during.from, during.to, at => {
    if (at - during.from) % interval == 0 { value(at) } else { none }
  })

  source
}

// The seconds that a runner who stands still during `halt` has been moving for by this time.
pub fn time_moving(at: Int, halt: Span) -> Int { min(at, halt.from) + max(at - halt.to, 0) }

// A recording of one measure that stands still during `halt`, and then goes on from where it was.
pub fn halting(
  device: Device,
  measure: Measure,
  during: Span,
  halt: Span,
  interval: Int = 1,
) -> Recording {
  measuring(device, measure, during, at => true_value(measure, time_moving(at, halt)), interval)
}

// Replaces the readings of a measure at the times from..=to.
pub fn alter(
  edit source: Recording,
  measure: Measure,
  from: Int,
  to: Int,
  value: fn(Int) -> Value?,
) {
  source.legs = source.legs.map(leg => {
    var samples = copy leg.samples
    for edit sample in samples {
      if from <= sample.at <= to { sample.set(measure, value(sample.at)) }
    }

    Leg(samples)
  })
}

// A point as the XML reader gives it, with only a time.
pub fn point_at(second: Int) -> Point { Point { time: time.format(Moment.from_seconds(second)) } }

// The points of a file that marks a pause between each two of these tracks. Those whose times
// are in `beats_at` have a heart rate.
pub fn in_tracks(tracks: [List<Int>], beats_at: [Int] = []) -> List<Point> {
  has_beats = Set.of(beats_at)
  tracks.flat_map(track => List.filled_by(track.size, i => Point {
    ..point_at(track[i]),
    heart_rate: if has_beats.has(track[i]) { "140" } else { "" },
    follows_pause: i == 0,
  }))
}

// The millimeters between two times, in a workout that has a mark each second from 0.
pub fn added(spliced: Workout, from: Int, to: Int) -> Int {
  spliced.timeline.marks[to].millimeters - spliced.timeline.marks[from].millimeters
}
