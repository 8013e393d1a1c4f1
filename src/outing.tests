// Makes up the recordings of one run from drawn values, and keeps what each device got right. The
// runner heads north at 3 meters a second. Each device reads a little differently from the others,
// so a value shows which one it came from.
import ./device { Device }
import ./fixtures { amount, span, spot }
import ./measure { Measure, Sample, Value }
import ./recording { Leg, Recording }
import ./span as spans { Span }

pub type Trouble = nothing | absent | goes_silent | freezes | spikes | restarts

pub table Pace | interval: Int {
  every_second | 1
  brisk        | 2
  sparing      | 5
}

pub table Stop | seconds: Int {
  short_pause  | 3
  long_pause   | 200
  silence      | 70
}

// `troubles` has one for each measure. They come in a first leg of three to six minutes, and a
// second leg follows the stop.
pub data Wearing {
  device: Device,
  start: u8,
  length: u8,
  pace: Pace,
  troubles: [Trouble; 6],
  trouble_at: u8,
  stop: Stop?,
}

// `sound` has the spans in which each measure was right.
pub data Worn {
  number: Int,
  interval: Int,
  recording: Recording,
  pause: Span?,
  sound: List<List<Span>>,
}

pub data Outing { worn: List<Worn>, unwanted: List<Span> = [] }

pub fn Outing.new(wearings: [Wearing]) -> Outing {
  var worn = List<Worn>()
  for wearing in wearings {
    worn.push(wear(wearing, worn.size))

    // These freezes can only be known by another device's readings.
    seen = [Measure.altitude, :cadence, :power].filter(kind => wearing.trouble(kind) == :freezes)
    if not seen.is_empty() {
      worn.push(witness(seen, wearing.trouble_time() + 30, worn.size))
    }
  }

  Outing { worn }
}

pub fn Outing.recordings(self) -> List<Recording> { @worn.map(each => each.recording) }

pub fn Outing.is_recorded(self, second: Int) -> Bool {
  @worn.any(each => each.recording.legs.any(leg => leg.span.from <= second < leg.span.to))
}

pub fn Outing.is_kept(self, second: Int) -> Bool {
  @is_recorded(second) and not @unwanted.any(part => part.from <= second < part.to)
}

// Each time at which some device took a sample or a cut ends, if it's beside a kept second. They're
// in order, and each comes once.
pub fn Outing.times(self) -> List<Int> {
  legs = @worn.flat_map(each => each.recording.legs)
  sampled = legs.flat_map(leg => leg.samples.map(sample => sample.at))
  edges =
    @unwanted.flat_map(part => [part.from, part.to]).filter(at => @is_kept(at - 1) != @is_kept(at))
  Set.of(sampled + edges).keys().filter(at => @is_kept(at - 1) or @is_kept(at)).sorted()
}

pub fn Outing.is_measured(self, kind: Measure, second: Int) -> Bool {
  @is_kept(second) and @worn.any(each => each.is_sound(kind, second))
}

pub fn Outing.has_distance(self, second: Int) -> Bool {
  @is_measured(:distance, second) or @is_measured(:position, second)
}

// The readings that the workout may have at this time: those of the devices that are sound from
// then on, or failing that, of those that were until then.
pub fn Outing.right_values(self, kind: Measure, at: Int) -> List<Value> {
  second = if @is_measured(kind, at) { at } else { at - 1 }
  if not @is_kept(second) { return [] }
  @worn.filter_map(each => if each.is_sound(kind, second) { each.value_at(kind, at) } else { none })
}

pub fn Worn.is_sound(self, kind: Measure, second: Int) -> Bool {
  @sound[Int(kind)].any(part => part.from <= second < part.to)
}

// An amount is on the straight line between the device's samples. So is the true position.
fn Worn.value_at(self, kind: Measure, at: Int) -> Value {
  leg = @recording.legs.last_where(each => each.span.from <= at) else panic("it wasn't recording")
  late = (at - leg.span.from) % @interval
  before = at - late
  match (reading(kind, before, @number), reading(kind, before + @interval, @number)) {
    (:amount(from), :amount(to)) => :amount(from + (to - from) * late / @interval)
    else => reading(kind, at, @number)
  }
}

// What the device with this number reads when nothing is wrong. No value repeats at any pace.
fn reading(kind: Measure, at: Int, number: Int) -> Value {
  match kind {
    :position => spot(3000 * at, 1000 * number)
    :altitude => :amount(100_000 + 250 * at + 1000 * number)
    :distance => amount(3 * at + 1000 * (number + 1))
    :heart_rate => amount(120 + at % 23 + 2 * number)
    :cadence => amount(60 + at % 23 + 2 * number)
    :power => amount(200 + 5 * (at % 23) + 2 * number)
  }
}

// Only a position or a counter can be seen to spike, and only a counter restarts.
fn Wearing.trouble(self, kind: Measure) -> Trouble {
  match @troubles[Int(kind)] {
    :spikes if kind is not :position | :distance => :nothing
    :restarts if kind != :distance => :nothing
    else => @troubles[Int(kind)]
  }
}

fn Wearing.trouble_time(self) -> Int { Int(@start) + 10 * (1 + @trouble_at % 4) }

fn Wearing.logs(self, kind: Measure, at: Int, number: Int) -> Value? {
  bad = @trouble_time()
  match @trouble(kind) {
    :absent => none
    :goes_silent if bad < at < bad + 40 => none
    :freezes if bad <= at < bad + 130 => reading(kind, bad, number)
    :spikes if at == bad => reading(kind, at + 300, number)
    :restarts if at >= bad => amount(3 * (at - bad))
    else => reading(kind, at, number)
  }
}

// The time that its trouble with this measure spoils.
fn Wearing.spoiled(self, kind: Measure) -> Span {
  bad = @trouble_time()
  match @trouble(kind) {
    :nothing | :absent => span(bad, bad)
    :goes_silent => span(bad, bad + 40)
    :freezes if kind is :position | :distance => span(bad, bad + 130)
    :freezes => span(bad - @pace.interval, bad + 130)
    :spikes => span(bad - @pace.interval, bad + @pace.interval)
    :restarts => span(bad - @pace.interval, bad)
  }
}

fn wear(wearing: Wearing, number: Int) -> Worn {
  interval = wearing.pace.interval
  first = span(wearing.start, Int(wearing.start) + 180 + 10 * Int(wearing.length % 21))
  later = match wearing.stop {
    some(stop) => List<Span>.filled(1, span(first.to + stop.seconds, first.to + stop.seconds + 40))
    none => List<Span>()
  }

  parts = [first] + later
  legs = parts.map(part => leg(part, interval, (kind, at) => wearing.logs(kind, at, number)))
  is_paused = wearing.stop is some(:short_pause | :long_pause)
  pause: Span? = if is_paused { span(first.to, later[0].from) } else { none }
  tracks: List<Span> = if is_paused { parts } else { [span(first.from, parts[parts.size - 1].to)] }
  sound = Measure.all.map(kind => {
    if wearing.trouble(kind) == :absent { return List<Span>() }
    spoiled = wearing.spoiled(kind)
    [span(first.from, spoiled.from), span(spoiled.to, first.to)] + later
  })

  Worn { number, interval, recording: named(wearing.device, number, legs, tracks), pause, sound }
}

fn witness(kinds: [Measure], from: Int, number: Int) -> Worn {
  part = span(from, from + 45)
  only = leg(part, 1, (kind, at) => if kinds.has(kind) { reading(kind, at, number) } else { none })
  Worn {
    number,
    interval: 1,
    recording: named(:strap, number, [only], [part]),
    pause: none,
    sound: Measure.all.map(kind => [part].filter(_ => kinds.has(kind))),
  }
}

fn leg(part: Span, interval: Int, value: fn(Measure, Int) -> Value?) -> Leg {
  Leg(List.filled_by(part.seconds() / interval + 1, i => {
    var sample = Sample { at: part.from + i * interval }
    for kind in Measure.all { sample.set(kind, value(kind, sample.at)) }
    sample
  }))
}

fn named(device: Device, number: Int, take legs: List<Leg>, take tracks: List<Span>) -> Recording {
  Recording { name: "{device.name}-{number}", device, sport: :running, legs, tracks }
}
