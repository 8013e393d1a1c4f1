// One measurement of one recording, divided into the times that can be trusted and those that
// can't.
import ./measure { Measure, Value, blend, difference, per_unit }
import ./recording { Recording }
import ./span { Span, longest_silence }
import ./sport { Sport }

pub table FaultKind | title: Str {
  dropout           | "dropout"
  frozen            | "frozen"
  restart           | "counter restarted"
  jump              | "impossible jump"
}

pub data Fault { kind: FaultKind, span: Span }

// The time between two consecutive readings that are both sound.
pub data Link { span: Span, first: Value, last: Value } where span.from < span.to

pub data Series {
  measure: Measure,
  links: List<Link>,  // in order
  faults: List<Fault>,
}

data Reading { at: Int, value: Value, leg: Size }

// A counter that is back at its old value within this many seconds only had a glitch.
const longest_dip = 10

// Some devices repeat a value for up to this many seconds, and then make up the ground at once.
pub const longest_repeat = 15

pub fn Link.value_at(self, at: Int) -> Value {
  blend(@first, @last, at - @span.from, @span.seconds())
}

pub fn Link.change(self) -> Size { difference(@first, @last) }

// The part of the change that falls in `step`, at an even pace. The rounding is from the link's
// start, so that its steps add up to exactly the whole change.
pub fn Link.change_in(self, step: Span) -> Int {
  require @span.from <= step.from <= step.to <= @span.to
  claim result >= 0

  whole = @change()
  whole * (step.to - @span.from) / @span.seconds()
    - whole * (step.from - @span.from) / @span.seconds()
}

pub fn Series.sound(self) -> List<Span> { span.union(@links.map(link => link.span)) }

// The links that share a second with `during`.
pub fn Series.links_in(self, during: Span) -> [Link] {
  rest = @links[@links.partition_point(link => link.span.to <= during.from)..]
  rest[..rest.partition_point(link => link.span.from < during.to)]
}

// Returns none if the recording has no reading of this measure.
pub fn from_recording(source: Recording, measure: Measure, sport: Sport) -> Series? {
  var readings = readings_of(source, measure)
  if measure == :distance { readings = without_dips(readings) }
  if readings.is_empty() { return none }

  silence = longest_silence(readings.map(reading => reading.at))
  var series = Series { measure, links: [], faults: [] }, changed_at = readings[0].at
  series.note_silence(Span { from: source.span().from, to: readings[0].at }, silence)
  for i in 1..readings.size {
    before = readings[i - 1]
    after = readings[i]
    link = Link {
      span: Span { from: before.at, to: after.at },
      first: before.value,
      last: after.value,
    }

    is_broken = before.leg != after.leg or link.span.seconds() > silence
    is_restart = measure == :distance and is_lower(after, before)

    if is_broken and not is_pause(source, before, after, silence) {
      series.note(:dropout, link.span)
    }

    if is_restart { series.note(:restart, link.span) }
    if not is_broken and not is_restart {
      if measure is :position | :distance and is_jump(link, before.at - changed_at, sport) {
        series.note(:jump, link.span)
      } else {
        series.links.push(link)
      }
    }

    if after.value != before.value { changed_at = after.at }
  }

  series.note_silence(Span { from: readings[readings.size - 1].at, to: source.span().to }, silence)
  series
}

fn Series.note(edit self, kind: FaultKind, span: Span) {
  if edit @faults.last() is some(last) and last.kind == kind and last.span.to == span.from {
    last.span.to = span.to
  } else {
    @faults.push(Fault { kind, span })
  }
}

fn Series.note_silence(edit self, span: Span, longest: Int) {
  if span.seconds() > longest { @note(:dropout, span) }
}

fn readings_of(source: Recording, measure: Measure) -> List<Reading> {
  var readings = List<Reading>()
  for index, leg in source.legs {
    for sample in leg.samples {
      if sample.get(measure) is some(value) {
        readings.push(Reading { at: sample.at, value, leg: index })
      }
    }
  }

  readings
}

// If a dip were taken for a restart, the climb back out of it would be counted a second time.
fn without_dips(readings: [Reading]) -> List<Reading> {
  var kept = List<Reading>()
  for i, reading in readings {
    if kept.last() is some(top) and is_lower(reading, top) and recovers(readings[i..], top) {
      continue
    }

    kept.push(reading)
  }

  kept
}

fn recovers(later: [Reading], top: Reading) -> Bool {
  soon = later[..later.partition_point(reading => reading.at - top.at <= longest_dip)]
  soon.any(reading => not is_lower(reading, top))
}

fn is_lower(a: Reading, b: Reading) -> Bool {
  a.value is :amount(x) and b.value is :amount(y) and x < y
}

// Whether a pause that the file marks accounts for the silence between two readings.
fn is_pause(source: Recording, before: Reading, after: Reading, silence: Int) -> Bool {
  resumed = source.legs[after.leg]
  after.leg == before.leg + 1
    and resumed.follows_pause
    and source.legs[before.leg].span.to - before.at <= silence
    and after.at - resumed.span.from <= silence
}

// `repeated` is how many seconds the link's first value had already stood.
fn is_jump(link: Link, repeated: Int, sport: Sport) -> Bool {
  link.change() > sport.top_speed * per_unit * (link.span.seconds() + min(repeated, longest_repeat))
}
