// Turns the text that Go found into checked samples, in legs of unbroken recording.
import time
import ./device { Device }
import ./measure { Measure, Position, Sample, Value, thousandths }
import ./span { Span, longest_silence }
import ./sport { Sport }
import ./xml_file

// A time that the device recorded without a break. Its samples are in order, one a second at most.
pub data Leg { span: Span, samples: List<Sample>, follows_pause: Bool = false }

pub data Recording {
  name: Text,
  device: Device,
  sport: Sport,
  legs: List<Leg>,   // in order
  ignored: Int = 0,  // values that were impossible, and points that couldn't be placed in a leg
} where legs.size > 0

// `track` counts the pauses that the file marks before this point.
data TimedPoint { sample: Sample, track: Size }

pub fn Recording.span(self) -> Span {
  Span { from: @legs[0].span.from, to: @legs[@legs.size - 1].span.to }
}

pub fn Recording.seconds(self) -> Int { @legs.sum(leg => leg.span.seconds()) }

pub fn Leg.measures(self, measure: Measure) -> Bool {
  @samples.any(sample => sample.get(measure) is not none)
}

// Returns none if the activity doesn't cover a single second.
pub fn from_activity(name: Str, activity: xml_file.Activity) -> Recording? {
  var points = List<TimedPoint>(), track = 0, ignored = 0
  for point in activity.points {
    if point.follows_pause { track += 1 }
    at = parse_time(point.time.trim()) else {
      ignored += 1
      continue
    }

    points.push(TimedPoint { sample: parse_sample(at, point, edit ignored), track })
  }

  legs = split_into_legs(points, edit ignored)
  if legs.is_empty() { return none }
  kind = identify(name, activity.device, legs)
  Recording { name, device: kind, sport: sport.parse(activity.sport), legs, ignored }
}

// The file's name comes first, so that staff can correct a wrong guess by renaming the file.
fn identify(path: Str, device_name: Str, legs: [Leg]) -> Device {
  file_name = path.cut_last('/').1 else path
  device.named_in(file_name)
    else device.named_in(device_name)
    else device.guess(
      legs.any(leg => leg.measures(:heart_rate)),
      legs.any(leg => leg.measures(:position) or leg.measures(:distance)),
    )
}

// A time with no zone is in UTC, as both formats say. A fraction of a second is dropped.
fn parse_time(text: Str) -> Int? {
  moment = try (time.parse(text) else time.parse("{text}Z"))
  moment.micros().floor_div(1_000_000)
}

fn parse_sample(at: Int, point: xml_file.Point, edit ignored: Int) -> Sample {
  var sample = Sample { at }
  sample.set(:position, parse_place(point, edit ignored))
  sample.set(:altitude, parse_amount(point.altitude, -1000.0, 10_000.0, edit ignored))
  sample.set(:distance, parse_amount(point.distance, 0.0, 40_000_000.0, edit ignored))
  sample.set(:heart_rate, parse_amount(point.heart_rate, 20.0, 250.0, edit ignored))
  sample.set(:cadence, parse_amount(point.cadence, 0.0, 254.0, edit ignored))
  sample.set(:power, parse_amount(point.power, 0.0, 5000.0, edit ignored))
  sample
}

fn parse_number(text: Str, low: F64, high: F64) -> F64? {
  number = try text.trim().to_float()
  if low <= number <= high { number } else { none }
}

fn parse_amount(text: Str, low: F64, high: F64, edit ignored: Int) -> Value? {
  if parse_number(text, low, high) is some(number) { return :amount(thousandths(number)) }
  if not text.is_blank() { ignored += 1 }
  none
}

fn parse_place(point: xml_file.Point, edit ignored: Int) -> Value? {
  // A receiver that has no fix often writes 0, 0.
  if parse_number(point.latitude, -90.0, 90.0) is some(latitude)
      and parse_number(point.longitude, -180.0, 180.0) is some(longitude)
      and (latitude != 0.0 or longitude != 0.0) {
    return :place(Position { latitude, longitude })
  }

  if not (point.latitude.is_blank() and point.longitude.is_blank()) { ignored += 1 }
  none
}

// Where several points share a second, each measurement comes from the first that has it.
fn one_per_second(take samples: List<Sample>) -> List<Sample> {
  samples.sort_by_int(sample => sample.at)
  var merged = List<Sample>()
  for sample in samples {
    if edit merged.last() is some(last) and last.at == sample.at {
      for measure in Measure.all {
        last.set(measure, last.get(measure) else sample.get(measure))
      }
    } else {
      merged.push(sample)
    }
  }

  merged
}

fn split_into_legs(points: [TimedPoint], edit ignored: Int) -> List<Leg> {
  samples = one_per_second(points.map(point => point.sample))
  silence = longest_silence(samples.map(sample => sample.at))
  starts = track_starts(points)
  var legs = List<Leg>()
  for span in recorded_spans(points, silence) {
    first = samples.partition_point(sample => sample.at < span.from)
    last = samples.partition_point(sample => sample.at < span.to)
    legs.push(Leg {
      span,
      samples: copy samples[first..=last],
      follows_pause: starts.has(span.from),
    })
  }

  // A sample that stands alone covers no time.
  ignored += samples.size - legs.sum(leg => leg.samples.size)
  legs
}

// The time between points of one track that are at most `silence` apart. Each track is taken by
// itself, since a file's tracks may overlap or be out of order.
fn recorded_spans(points: [TimedPoint], silence: Int) -> List<Span> {
  stamps = points.map(point => (point.track, point.sample.at)).sorted()
  var steps = List<Span>()
  for i in 1..stamps.size {
    (track, from) = stamps[i - 1]
    (next_track, to) = stamps[i]
    if track == next_track and to - from <= silence { steps.push(Span { from, to }) }
  }

  span.union(steps)
}

// The earliest time of each track.
fn track_starts(points: [TimedPoint]) -> Set<Int> {
  var starts = Map<Size, Int>()
  for point in points {
    edit start = starts.get_or_insert(point.track, point.sample.at)
    start = min(start, point.sample.at)
  }

  Set.of(starts.values())
}
