// Turns the text that Go found into checked samples, in legs of unbroken recording.
import ./device { Device }
import ./format
import ./measure { Measure, Position, Sample, Value, difference, per_unit, thousandths }
import ./silence { Logging, Stamp, are_even }
import ./span { Span, are_separate, covers }
import ./sport { Sport }
import ./xml_file

// A receiver that lies still wanders by no more than this many meters.
const wandering_meters = 100

// A time that the device recorded without a break.
pub type Leg { pub readonly span: Span, pub readonly samples: List<Sample> }
  claim is_unbroken(@samples)
  claim @span.from == @samples[0].at and @span.to == @samples[@samples.size - 1].at

// The samples are in order, one a second at most, and never over a minute apart.
spec fn is_unbroken(samples: [Sample]) -> Bool {
  samples.size >= 2
    and (every j in 0..samples.size {
      every i in 0..j { samples[i].at < samples[j].at }
    })
    and every i in 1..samples.size { samples[i].at - samples[i - 1].at <= 60 }
}

pub fn Leg.new(take samples: List<Sample>) -> Leg {
  proved require is_unbroken(samples)

  span = Span { from: samples[0].at, to: samples[samples.size - 1].at }
  Leg { span, samples }
}

// A device begins a new track when it's resumed, so `tracks` is all that is kept of its pauses.
// Each runs from a track's earliest point to its latest, whatever silences it has. They may
// overlap, and may reach past the legs, since a point that stands alone is in no leg.
pub data Recording {
  name: Text,
  device: Device,
  sport: Sport,
  legs: List<Leg>,
  tracks: List<Span>,
  ignored: Int = 0,      // values that were impossible, and points that couldn't be placed in a leg
  shift: Shift? = none,  // what its times have been moved by
}
  where legs.size > 0
    and (every i in 1..legs.size { legs[i - 1].span.to < legs[i].span.from })
    and every i in 1..tracks.size { tracks[i - 1].from <= tracks[i].from }

// A correction to a device's clock. The sign is kept apart, so that even zero is shown as given.
pub data Shift { is_earlier: Bool, seconds: Size }

pub Shift is Shown {
  fn text(self) -> Text {
    "{if @is_earlier { "-" } else { "+" }}{format.clock(@seconds)}"
  }
}

pub fn Shift.offset(self) -> Int {
  if @is_earlier { -@seconds } else { @seconds }
}

// `track` numbers the file's tracks, in the order in which they're written.
data TimedPoint { sample: Sample, track: Size }

pub fn Recording.span(self) -> Span {
  Span { from: @legs[0].span.from, to: @legs[@legs.size - 1].span.to }
}

pub fn Recording.seconds(self) -> Int { @legs.sum(leg => leg.span.seconds()) }

// Whether it has a counter, or a fix that's far from its first.
pub fn Recording.travels(self) -> Bool {
  if @legs.any(leg => leg.measures(:distance)) { return true }
  places = @legs.flat_map(leg => leg.samples.filter_map(sample => sample.get(:position)))
  places.any(place => difference(places[0], place) > wandering_meters * per_unit)
}

// The times between its start and its end that are in none of its tracks.
pub fn Recording.pauses(self) -> List<Span> {
  claim every second: Int { covers(result, second) == @is_paused(second) }

  claim are_separate(result)

  span.without([@span()], @tracks)
}

spec fn Recording.is_paused(self, second: Int) -> Bool {
  @legs[0].span.from <= second < @legs[@legs.size - 1].span.to and not covers(@tracks, second)
}

// Whether one of its tracks has its earliest point at this time.
pub fn Recording.resumes_at(self, at: Int) -> Bool {
  @tracks.get(@tracks.partition_point(track => track.from < at))?.from == at
}

// Every time in it has been moved by the shift, and it's otherwise as it was.
pub spec fn Recording.is_shifted(self, before: Recording, shift: Shift) -> Bool {
  offset = if shift.is_earlier { -shift.seconds } else { shift.seconds }
  @shift == shift
    and (@name, @device, @sport, @ignored)
      == (before.name, before.device, before.sport, before.ignored)
    and @legs.size == before.legs.size
    and (every i, leg in @legs { leg.is_moved(before.legs[i], offset) })
    and @tracks.size == before.tracks.size
    and (every i, track in @tracks {
      track.from == before.tracks[i].from + offset and track.to == before.tracks[i].to + offset
    })
    and every second: Int { @is_paused(second + offset) == before.is_paused(second) }
}

spec fn Leg.is_moved(self, before: Leg, offset: Int) -> Bool {
  @samples.size == before.samples.size and every i, sample in @samples {
    sample.at == before.samples[i].at + offset
      and identical(sample.values, before.samples[i].values)
  }
}

pub fn Recording.shifted(self, shift: Shift) -> Recording {
  claim result.is_shifted(self, shift)

  offset = shift.offset()
  tracks = @tracks.map(track => Span { from: track.from + offset, to: track.to + offset })
  prove every second: Int { covers(tracks, second + offset) == covers(@tracks, second) }
  Recording { ..self, legs: @legs.map(leg => leg.moved(offset)), tracks, shift }
}

fn Leg.moved(self, offset: Int) -> Leg {
  claim result.is_moved(self, offset)

  Leg(@samples.map(sample => Sample { ..sample, at: sample.at + offset }))
}

pub fn Leg.measures(self, measure: Measure) -> Bool {
  @samples.any(sample => sample.get(measure) is not none)
}

// Returns none if the activity doesn't cover a single second.
pub fn from_activity(name: Str, activity: xml_file.Activity) -> Recording? {
  var points = List<TimedPoint>(), track = 0, ignored = 0
  for point in activity.points {
    if point.follows_pause { track += 1 }
    at = format.parse_timestamp(point.time.trim()) else {
      ignored += 1
      continue
    }

    points.push(TimedPoint { sample: parse_sample(at, point, edit ignored), track })
  }

  legs = split_into_legs(points, edit ignored)
  if legs.is_empty() { return none }
  kind = identify(name, activity.device, legs)
  tracks = track_spans(points)
  Recording { name, device: kind, sport: sport.parse(activity.sport), legs, tracks, ignored }
}

// The file's name comes first, so that staff can correct a wrong guess by renaming the file.
fn identify(path: Str, device_name: Str, legs: [Leg]) -> Device {
  file_name = path.cut_last('/').1 else path
  device.named_in(file_name)
    else device.named_in(device_name)
    else device.guess(
      legs.any(leg => leg.measures(:heart_rate)),
      legs.any(leg => leg.measures(:position) or leg.measures(:distance)),
    )
}

fn parse_sample(at: Int, point: xml_file.Point, edit ignored: Int) -> Sample {
  var sample = Sample { at }
  sample.set(:position, parse_place(point, edit ignored))
  sample.set(:altitude, parse_amount(point.altitude, -1000.0, 10_000.0, edit ignored))
  sample.set(:distance, parse_amount(point.distance, 0.0, 40_000_000.0, edit ignored))
  sample.set(:heart_rate, parse_amount(point.heart_rate, 20.0, 250.0, edit ignored))
  sample.set(:cadence, parse_amount(point.cadence, 0.0, 254.0, edit ignored))
  sample.set(:power, parse_amount(point.power, 0.0, 5000.0, edit ignored))
  sample
}

fn parse_number(text: Str, low: F64, high: F64) -> F64? {
  number = try text.trim().to_float()
  if low <= number <= high { number } else { none }
}

fn parse_amount(text: Str, low: F64, high: F64, edit ignored: Int) -> Value? {
  if parse_number(text, low, high) is some(number) { return :amount(thousandths(number)) }
  if not text.is_blank() { ignored += 1 }
  none
}

fn parse_place(point: xml_file.Point, edit ignored: Int) -> Value? {
  // A receiver that has no fix often writes 0, 0.
  if parse_number(point.latitude, -90.0, 90.0) is some(latitude)
      and parse_number(point.longitude, -180.0, 180.0) is some(longitude)
      and (latitude != 0.0 or longitude != 0.0) {
    return :place(Position { latitude, longitude })
  }

  if not (point.latitude.is_blank() and point.longitude.is_blank()) { ignored += 1 }
  none
}

// Where several points share a second, each measurement comes from the first that has it.
fn one_per_second(take samples: List<Sample>) -> List<Sample> {
  claim every j in 0..result.size {
    every i in 0..j { result[i].at < result[j].at }
  }

  claim every at: Int { has_time(result, at) == has_time(old samples, at) }

  samples.sort_by_int(sample => sample.at)
  var merged = List<Sample>()
  for index, sample in samples {
    invariant every at: Int { has_time(merged, at) == has_time(samples[..index], at) }
    invariant every i in index..samples.size {
      every done in merged { done.at <= samples[i].at }
    }

    if edit merged.last() is some(last) and last.at == sample.at {
      for measure in Measure.all {
        last.set(measure, last.get(measure) else sample.get(measure))
      }
    } else {
      merged.push(sample)
    }
  }

  merged
}

spec fn has_time(samples: [Sample], at: Int) -> Bool {
  any sample in samples { sample.at == at }
}

spec fn has_point(points: [TimedPoint], at: Int) -> Bool {
  any point in points { point.sample.at == at }
}

// One track has a point on each side of this second, and they're at most `longest` seconds apart.
spec fn is_recorded(points: [TimedPoint], second: Int, longest: Int) -> Bool {
  any a in points {
    any b in points {
      a.track == b.track
        and a.sample.at <= second < b.sample.at
        and b.sample.at - a.sample.at <= longest
    }
  }
}

// This second is in one of three equal steps in a row.
spec fn is_logged_evenly(stamps: [Stamp], second: Int) -> Bool {
  any first in 0..stamps.size {
    are_even(stamps, first)
      and any i in first..first + 3 { stamps[i].at <= second < stamps[i + 1].at }
  }
}

fn split_into_legs(points: [TimedPoint], edit ignored: Int) -> List<Leg> {
  // No second is lost between points that are close together, and no leg spans a pause or a
  // silence of over a minute.
  claim every second: Int {
    if is_recorded(points, second, 10) {
      any leg in result { leg.span.has(second) }
    }
  }

  claim every leg in result {
    every second in leg.span.from..leg.span.to { is_recorded(points, second, 60) }
  }

  // Three equal steps in a row, of up to a minute each, are never a dropout.
  claim every second: Int {
    if is_logged_evenly(logging_of(points).stamps, second) {
      any leg in result { leg.span.has(second) }
    }
  }

  claim every i in 1..result.size { result[i - 1].span.to < result[i].span.from }

  samples = one_per_second(points.map(point => point.sample))
  var legs = List<Leg>()
  prove every point in points { has_time(samples, point.sample.at) }
  spans = recorded_spans(points)
  for index, span in spans {
    invariant legs.size == index and every i in 0..index { legs[i].span == spans[i] }

    prove every second in span.from..span.to {
      any sample in samples { second < sample.at <= second + 60 }
    } by {
      prove covers(spans, second)
    }

    legs.push(Leg(copy samples_in(samples, span)))
  }

  // A sample that stands alone covers no time.
  ignored += samples.size - legs.sum(leg => leg.samples.size)
  legs
}

fn samples_in(samples: [Sample], span: Span) -> [Sample] {
  proved require every j in 0..samples.size {
    every i in 0..j { samples[i].at < samples[j].at }
  }

  proved require span.from < span.to and has_time(samples, span.from) and has_time(samples, span.to)
  proved require every second in span.from..span.to {
    any sample in samples { second < sample.at <= second + 60 }
  }

  claim is_unbroken(result) and result[0].at == span.from and result[result.size - 1].at == span.to

  first = samples.partition_point(sample => sample.at < span.from)
  last = samples.partition_point(sample => sample.at < span.to)
  prove every i in first..last { samples[i + 1].at - samples[i].at <= 60 } by {
    prove any sample in samples { samples[i].at < sample.at <= samples[i].at + 60 }
  }

  samples[first..=last]
}

// The time between points of one track that have no dropout between them. Each track is taken by
// itself, since a file's tracks may overlap or be out of order.
fn recorded_spans(points: [TimedPoint]) -> List<Span> {
  claim every second: Int {
    if is_recorded(points, second, 10) { covers(result, second) }
  }

  claim every second: Int {
    if covers(result, second) { is_recorded(points, second, 60) }
  }

  claim every second: Int {
    if is_logged_evenly(logging_of(points).stamps, second) { covers(result, second) }
  }

  claim every span in result { has_point(points, span.from) and has_point(points, span.to) }
  claim are_separate(result)

  logging = logging_of(points)
  stamps = logging.stamps
  var steps = List<Span>()
  for i in 1..stamps.size {
    invariant every step in steps {
      has_point(points, step.from)
        and has_point(points, step.to)
        and every second in step.from..step.to { is_recorded(points, second, 60) }
    }

    invariant every b in 0..min(i, stamps.size) {
      every a in 0..b {
        if stamps[a].session == stamps[b].session and stamps[b].at - stamps[a].at <= 10 {
          every second in stamps[a].at..stamps[b].at { covers(steps, second) }
        }
      }
    }

    invariant every first in 0..stamps.size {
      every j in first..min(first + 3, i - 1) {
        if are_even(stamps, first) {
          any step in steps { step.from == stamps[j].at and step.to == stamps[j + 1].at }
        }
      }
    }

    step = Span { from: stamps[i - 1].at, to: stamps[i].at }
    track = stamps[i].session
    if stamps[i - 1].session == track and not logging.is_dropout(track, step) { steps.push(step) }
  }

  span.union(steps)
}

fn logging_of(points: [TimedPoint]) -> Logging {
  Logging(points.map(point => Stamp { session: point.track, at: point.sample.at }))
}

// From each track's earliest time to its latest, in the order in which they begin.
fn track_spans(points: [TimedPoint]) -> List<Span> {
  var tracks = Map<Size, Span>()
  for point in points {
    at = point.sample.at
    edit track = tracks.get_or_insert(point.track, Span { from: at, to: at })
    track = Span { from: min(track.from, at), to: max(track.to, at) }
  }

  tracks.values().sorted_by(track => track.from)
}
