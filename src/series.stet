// One measurement of one recording, divided into the times that can be trusted and those that
// can't.
import ./measure { Measure, Sample, Value, blend, difference, is_ground, per_unit }
import ./odometer { line }
import ./recording { Leg, Recording }
import ./silence { ReadingTimes }
import ./span { Span, are_separate, covers }
import ./sport { Sport }
import ./undone

// What a user is told of a fault.
pub table Label | title: Str {
  dropout       | "dropout"
  frozen        | "frozen"
  restart       | "counter restarted"
  jump          | "impossible jump"
}

// A position's jump or a counter's fall that is undone lasts until the step that undid it is over.
pub table FaultKind | label: Label {
  dropout           | :dropout
  frozen            | :frozen
  restart           | :restart
  jump              | :jump
  undone_jump       | :jump
  undone_fall       | :jump
}

pub data Fault { kind: FaultKind, span: Span } where span.from < span.to

pub data ReportedFault { label: Label, span: Span }

// The time between two consecutive readings that are both sound.
pub data Link { span: Span, first: Value, last: Value } where span.from < span.to

pub type Series {
  pub readonly measure: Measure,
  pub readonly links: List<Link>,
  pub readonly faults: List<Fault>,
  pub readonly steady_breaks: List<Span>,  // the pauses and dropouts that left the value unchanged
}
  claim is_in_order(@links) and are_apart(@links, @faults)
  claim @measure != :distance or every link in @links { not goes_down(link) }

pub spec fn goes_down(link: Link) -> Bool {
  link.first is :amount(before) and link.last is :amount(after) and after < before
}

pub spec fn is_in_order(links: [Link]) -> Bool {
  every j in 0..links.size {
    every i in 0..j { links[i].span.to <= links[j].span.from }
  }
}

// No second is both sound and faulty.
pub spec fn are_apart(links: [Link], faults: [Fault]) -> Bool {
  every link in links {
    every fault in faults {
      link.span.to <= fault.span.from or fault.span.to <= link.span.from
    }
  }
}

pub spec fn is_sound(links: [Link], second: Int) -> Bool {
  any link in links { link.span.from <= second < link.span.to }
}

pub spec fn is_faulty(faults: [Fault], second: Int) -> Bool {
  any fault in faults { fault.span.from <= second < fault.span.to }
}

// The readings on each side of this second are the same, with or without a break between them.
pub spec fn Series.repeats_in(self, second: Int) -> Bool {
  covers(@steady_breaks, second) or any link in @links {
    link.span.from <= second < link.span.to and link.first == link.last
  }
}

// Both of the link's ends are readings that the device took, in one leg and within a minute.
pub spec fn Link.is_read_from(self, source: Recording, measure: Measure) -> Bool {
  @span.to - @span.from <= 60 and any leg in source.legs {
    reads(leg, measure, @span.from, @first) and reads(leg, measure, @span.to, @last)
  }
}

spec fn reads(leg: Leg, measure: Measure, at: Int, value: Value) -> Bool {
  any sample in leg.samples {
    sample.at == at and sample.get(measure) is some(taken) and identical(taken, value)
  }
}

// One leg has a reading on each side of this second. A counter's reading doesn't count within ten
// seconds of when it went down, since it may be skipped as a dip.
pub spec fn was_measuring(source: Recording, measure: Measure, second: Int) -> Bool {
  any leg in source.legs {
    (any sample in leg.samples { sample.at <= second and is_usable(source, measure, sample) })
      and any sample in leg.samples { second < sample.at and is_usable(source, measure, sample) }
  }
}

spec fn is_usable(source: Recording, measure: Measure, sample: Sample) -> Bool {
  sample.get(measure) is some(value)
    and not (measure == :distance and has_just_fallen(source, sample.at, value))
}

// The counter was higher, and has had no reading since but in the last ten seconds.
spec fn has_just_fallen(source: Recording, at: Int, counter: Value) -> Bool {
  any leg in source.legs {
    any top in leg.samples {
      top.at < at
        and top.get(:distance) is some(:amount(before))
        and counter is :amount(now)
        and now < before
        and not has_counted_between(source, top.at, at - 10)
    }
  }
}

spec fn has_counted_between(source: Recording, after: Int, before: Int) -> Bool {
  any leg in source.legs {
    any sample in leg.samples {
      after < sample.at < before and sample.get(:distance) is not none
    }
  }
}

data Reading { at: Int, value: Value, leg: Size }

// The time from one reading to the next, judged by itself. A pause or a dropout breaks it, and only
// a counter falls.
pub data Step { link: Link, is_broken: Bool, is_fall: Bool, is_jump: Bool }

// A counter that is back this many seconds after its first low reading only had a glitch.
const longest_dip = 10

// Some devices repeat a value for up to this many seconds, and then make up the ground at once.
pub const longest_repeat = 15

pub fn Series.new(
  measure: Measure,
  take links: List<Link>,
  take faults: List<Fault>,
  take steady_breaks: List<Span> = [],
) -> Series {
  proved require is_in_order(links) and are_apart(links, faults)
  proved require measure != :distance or every link in links { not goes_down(link) }

  Series { measure, links, faults, steady_breaks }
}

pub fn Link.value_at(self, at: Int) -> Value {
  // An amount is the device's own at each end, and in between it's never outside those two.
  claim if @first is :amount(first) and @last is :amount(last) {
    result is :amount(amount)
      and min(first, last) <= amount <= max(first, last)
      and (at != @span.from or amount == first)
      and (at != @span.to or amount == last)
  }

  blend(@first, @last, at - @span.from, @span.seconds())
}

pub fn Link.change(self) -> Size { difference(@first, @last) }

// The millimeters that a counter goes forward over this link, or -1 if it isn't a counter's.
pub spec fn advance(link: Link) -> Int {
  if link.first is :amount(before) and link.last is :amount(after) { after - before } else { -1 }
}

// How far a counter has gone along its link by the time `at`, at an even pace. The rounding is from
// the link's start, so that its seconds add up to exactly its whole advance.
pub spec fn progress(link: Link, at: Int) -> Int {
  advance(link) * (at - link.span.from) / (link.span.to - link.span.from)
}

// The millimeters that a counter goes forward in one of this link's seconds.
pub fn Link.advance_in(self, second: Int) -> Int {
  require @span.has(second)
  proved require not goes_down(self)
  claim result >= 0
  claim result == progress(self, second + 1) - progress(self, second)

  (:amount(before), :amount(after)) = (@first, @last) else panic("a place was taken for a counter")
  elapsed = second - @span.from
  (after - before) * (elapsed + 1) / @span.seconds() - (after - before) * elapsed / @span.seconds()
}

pub fn Series.sound(self) -> List<Span> {
  claim every second: Int { covers(result, second) == is_sound(@links, second) }
  claim are_separate(result)

  span.union(@links.map(link => link.span))
}

pub fn Series.link_over(self, second: Int) -> Link? {
  claim (result is not none) == is_sound(@links, second)
  claim if result is some(found) {
    found.span.has(second) and any link in @links { identical(link, found) }
  }

  link = try @links.get(@links.partition_point(link => link.span.to <= second))
  if link.span.has(second) { link } else { none }
}

// The links that share a second with `during`.
pub fn Series.links_in(self, during: Span) -> [Link] {
  rest = @links[@links.partition_point(link => link.span.to <= during.from)..]
  rest[..rest.partition_point(link => link.span.from < during.to)]
}

// The faults as a user sees them, where all that touch and are labeled as jumps are one.
pub fn Series.reported(self) -> List<ReportedFault> {
  var shown = List<ReportedFault>()
  for fault in @faults {
    label = fault.kind.label
    if label == :jump
        and edit shown.last() is some(last)
        and last.label == :jump
        and last.span.to == fault.span.from {
      last.span.to = fault.span.to
    } else {
      shown.push(ReportedFault { label, span: fault.span })
    }
  }

  shown
}

// Returns none if the recording has no reading of this measure.
pub fn from_recording(source: Recording, measure: Measure, sport: Sport) -> Series? {
  claim if result is some(found) {
    found.measure == measure and every link in found.links { link.is_read_from(source, measure) }
  }

  // Nothing that was measured is dropped without a fault to show for it.
  claim every second: Int {
    if was_measuring(source, measure, second) {
      result is some(found) and (is_sound(found.links, second) or is_faulty(found.faults, second))
    }
  }

  var readings = readings_of(source, measure)
  times = readings.map(reading => reading.at)
  if measure == :distance { readings = without_dips(readings) }
  prove every index, leg in source.legs {
    every sample in leg.samples {
      if is_usable(source, measure, sample) { has_reading(readings, index, sample.at) }
    }
  }

  if readings.is_empty() { return none }
  link_up(readings, ReadingTimes(times, source.pauses()), source, measure, sport)
}

// The steps from each of a recording's fixes to the next.
pub fn position_steps(source: Recording, sport: Sport) -> List<Step> {
  fixes = readings_of(source, :position)
  if fixes.is_empty() { return [] }
  steps_between(fixes, ReadingTimes(fixes.map(fix => fix.at), source.pauses()), :position, sport)
}

// Makes each step from one reading to the next a link, a fault or a pause. `taken` also has the
// times of the dips that were skipped, since those aren't silences.
fn link_up(
  readings: [Reading],
  taken: ReadingTimes,
  source: Recording,
  measure: Measure,
  sport: Sport,
) -> Series {
  proved require readings.size > 0 and are_in_order(readings)
  claim result.measure == measure
  claim every link in result.links {
    any i in 1..readings.size { joins(link, readings[i - 1], readings[i]) }
  }

  claim every second: Int {
    if is_within_leg(readings, second) {
      is_sound(result.links, second) or is_faulty(result.faults, second)
    }
  }

  // No second of a time astray is sound.
  spec judged = steps_between(readings, taken, measure, sport)
  claim every i, step in judged {
    if undone.among(judged, measure)[i] {
      every second in step.link.span.from..step.link.span.to { not is_sound(result.links, second) }
    }
  }

  // Nor is any second in which a value that came back unchanged catches up above the top speed.
  claim every i, step in judged {
    if is_ground(measure) and follows_stale(judged, i) and outruns(step.link, sport) {
      every second in step.link.span.from..step.link.span.to { not is_sound(result.links, second) }
    }
  }

  // Any other measure repeats between each two readings that are the same, whatever parts them.
  claim every i in 1..readings.size {
    if not is_ground(measure) and readings[i - 1].value == readings[i].value {
      every second in readings[i - 1].at..readings[i].at { result.repeats_in(second) }
    }
  }

  steps = steps_between(readings, taken, measure, sport)
  is_astray = undone.among(steps, measure)
  astray_kind: FaultKind = if measure == :distance { :undone_fall } else { :undone_jump }
  var links = List<Link>(), faults = List<Fault>()
  lead = Span { from: source.span().from, to: readings[0].at }
  if taken.starts_late(lead) { note(edit faults, :dropout, lead) }
  for i, step in steps {
    invariant every link in links { link.span.to <= readings[i].at }
    invariant every fault in faults { fault.span.to <= readings[i].at }
    invariant every j in 0..i {
      is_ground(measure)
        or steps[j].is_broken
        or any link in links { identical(link, steps[j].link) }
    }

    if step.is_broken and not is_pause(source, readings[i], readings[i + 1], taken) {
      note(edit faults, :dropout, step.link.span)
    }

    if is_astray[i] {
      note(edit faults, astray_kind, step.link.span)
    } else if step.is_fall {
      note(edit faults, :restart, step.link.span)
    } else if step.is_jump {
      note(edit faults, :jump, step.link.span)
    } else if not step.is_broken {
      links.push(step.link)
    }
  }

  tail = Span { from: readings[readings.size - 1].at, to: source.span().to }
  if taken.stops_early(tail) { note(edit faults, :dropout, tail) }
  unchanged = steps.filter(step => step.is_broken and step.link.first == step.link.last)
  Series(measure, links, faults, unchanged.map(step => step.link.span))
}

fn steps_between(
  readings: [Reading],
  taken: ReadingTimes,
  measure: Measure,
  sport: Sport,
) -> List<Step> {
  proved require readings.size > 0 and are_in_order(readings)
  claim result.size == readings.size - 1
  claim every i, step in result {
    step.link.span.from == readings[i].at
      and step.link.span.to == readings[i + 1].at
      and (step.is_broken or joins(step.link, readings[i], readings[i + 1]))
      and identical(step.link.first, readings[i].value)
      and identical(step.link.last, readings[i + 1].value)
      and step.is_fall == (measure == :distance and goes_down(step.link))
      and (is_ground(measure) or not step.is_jump)
  }

  claim every i, step in result {
    if is_ground(measure) and follows_stale(result, i) and outruns(step.link, sport) {
      step.is_broken or step.is_fall or step.is_jump
    }
  }

  var steps = List<Step>(), changed_at = readings[0].at, is_stale = false
  for i in 1..readings.size {
    invariant steps.size == i - 1 and if follows_stale(steps, i - 1) { is_stale }

    before = readings[i - 1]
    after = readings[i]
    link = Link {
      span: Span { from: before.at, to: after.at },
      first: before.value,
      last: after.value,
    }

    is_broken = before.leg != after.leg or not taken.can_bridge(link.span)
    is_fall = measure == :distance and is_lower(after, before)
    can_jump = measure.shows_ground and not is_broken and not is_fall
    is_jump =
      can_jump and is_too_fast(link, if is_stale { 0 } else { before.at - changed_at }, sport)
    steps.push(Step { link, is_broken, is_fall, is_jump })

    // The ground of a break is never made up, so a value that comes back unchanged makes up none.
    if after.value != before.value {
      changed_at = after.at
      is_stale = false
    } else if is_broken {
      is_stale = true
    }
  }

  steps
}

// The value that steps[index] leaves came back unchanged from a break, and has repeated ever since.
spec fn follows_stale(steps: [Step], index: Int) -> Bool {
  index <= steps.size and any first in 0..index {
    steps[first].is_broken and every i in first..index { steps[i].link.first == steps[i].link.last }
  }
}

spec fn outruns(link: Link, sport: Sport) -> Bool {
  line(link.first, link.last) > sport.top_speed * 1000 * (link.span.to - link.span.from)
}

spec fn joins(link: Link, before: Reading, after: Reading) -> Bool {
  before.leg == after.leg
    and after.at - before.at <= 60
    and link.span.from == before.at
    and identical(link.first, before.value)
    and link.span.to == after.at
    and identical(link.last, after.value)
}

spec fn is_within_leg(readings: [Reading], second: Int) -> Bool {
  any a in readings {
    any b in readings { a.leg == b.leg and a.at <= second < b.at }
  }
}

spec fn has_reading(readings: [Reading], leg: Int, at: Int) -> Bool {
  any reading in readings { reading.leg == leg and reading.at == at }
}

spec fn are_in_order(readings: [Reading]) -> Bool {
  every j in 0..readings.size {
    every i in 0..j {
      readings[i].at < readings[j].at and readings[i].leg <= readings[j].leg
    }
  }
}

fn note(edit faults: List<Fault>, kind: FaultKind, span: Span) {
  if edit faults.last() is some(last) and last.kind == kind and last.span.to == span.from {
    last.span.to = span.to
  } else {
    faults.push(Fault { kind, span })
  }
}

fn readings_of(source: Recording, measure: Measure) -> List<Reading> {
  claim are_in_order(result)
  claim every reading in result {
    reading.leg < source.legs.size
      and reads(source.legs[reading.leg], measure, reading.at, reading.value)
  }

  claim every index, leg in source.legs {
    every sample in leg.samples {
      if sample.get(measure) is some(value) {
        any reading in result {
          reading.leg == index and reading.at == sample.at and identical(reading.value, value)
        }
      }
    }
  }

  var readings = List<Reading>()
  for index, leg in source.legs {
    for i, sample in leg.samples {
      invariant every reading in readings {
        reading.leg <= index
          and if i == 0 { reading.at < leg.span.from } else { reading.at <= leg.samples[i - 1].at }
      }

      if sample.get(measure) is some(value) {
        readings.push(Reading { at: sample.at, value, leg: index })
      }
    }
  }

  readings
}

// If a dip were taken for a restart, the climb back out of it would be counted a second time.
fn without_dips(readings: [Reading]) -> List<Reading> {
  proved require are_in_order(readings)
  claim are_in_order(result)
  claim every kept in result {
    any reading in readings { identical(kept, reading) }
  }

  claim every reading in readings {
    has_reading(result, reading.leg, reading.at) or any top in readings {
      top.at < reading.at
        and is_lower(reading, top)
        and every other in readings { not (top.at < other.at < reading.at - 10) }
    }
  }

  var kept = List<Reading>(), top = 0
  for i, reading in readings {
    if is_lower(reading, readings[top])
        and recovers(readings[i..], readings[top], readings[top + 1].at + longest_dip) {
      continue
    }

    kept.push(reading)
    top = i
  }

  kept
}

fn recovers(later: [Reading], top: Reading, deadline: Int) -> Bool {
  soon = later[..later.partition_point(reading => reading.at <= deadline)]
  soon.any(reading => not is_lower(reading, top))
}

fn is_lower(a: Reading, b: Reading) -> Bool {
  a.value is :amount(x) and b.value is :amount(y) and x < y
}

// Whether a pause accounts for the silence between two readings, so that it isn't listed as a
// dropout. All that's asked of the file is that a track begins with the later one's leg. So the
// silence can be longer than the pause in `Recording.pauses`, which is what gets cut: the track
// before may end with a lone point, or may go on beside the new one.
fn is_pause(source: Recording, before: Reading, after: Reading, taken: ReadingTimes) -> Bool {
  stopped = source.legs[before.leg].span.to
  resumed = source.legs[after.leg].span.from
  after.leg == before.leg + 1
    and source.resumes_at(resumed)
    and not taken.stops_early(Span { from: before.at, to: stopped })
    and not taken.starts_late(Span { from: resumed, to: after.at })
}

// `repeated` is how many seconds the link's first value had already stood.
fn is_too_fast(link: Link, repeated: Int, sport: Sport) -> Bool {
  link.change() > sport.top_speed * per_unit * (link.span.seconds() + min(repeated, longest_repeat))
}
