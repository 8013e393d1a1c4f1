import ./device { Device }
import ./fixtures {
  added, alter, amount, ground, halting, measuring, north, record, span, true_value,
}
import ./measure { difference }
import ./outing { Outing, Trouble, Wearing }
import ./series

fn Workout.meters(self) -> Int { (@timeline.last().millimeters + 500) / 1000 }

test "counters that disagree about the total are joined without a step" {
  var second = record(:watch, [:distance], [(80, 200)])
  offset = each(-240, 5000)
  alter(edit second, :distance, 80, 200, at => amount(3 * at + offset))
  marks = splice([record(:watch, [:distance], [(0, 100)]), second]).timeline.marks
  expect marks.size == 201 and marks.all(mark => mark.millimeters == 3000 * mark.at)
}

test "a counter that freezes and catches up doesn't count the phone's distance again" {
  var watch = record(:watch, [:distance], [(0, 400)])
  thawed = each(115, 118, 300)
  alter(edit watch, :distance, 100, thawed, _ => amount(300))
  expect splice([watch, record(:phone, [:position], [(0, 400)])]).meters() == 1200
}

test "a counter that ran on through a gap adds nothing for it" {
  workout = splice([record(:watch, [:distance], [(0, 100), (200, 300)])])
  expect workout.timeline.gaps() == [span(100, 200)]
  expect workout.timeline.last().seconds == 200 and workout.meters() == 600
}

test "a device that comes back with its old value doesn't add the ground of its dropout" {
  kind = each(Measure.position, Measure.distance)
  var watch = record(:watch, [kind], [(0, 100), (160, 400)])
  alter(edit watch, kind, 160, 160, _ => true_value(kind, 100))
  expect splice([watch, record(:phone, [:position], [(0, 400)])]).meters() == 1200
  expect splice([watch]).meters() == 3 * (100 + 239)
}

type Hitch = runs | repeats(seconds: u8) | leaps(meters: u8) | goes_silent(u8) | restarts

// A watch that takes a sample each second, and whose readings of one measure go through `hitches`.
fn watch_with(kind: Measure, hitches: [Hitch]) -> Recording {
  var meters = Map<Int, Int>(), at = 0, total = 0
  meters[0] = 0
  for hitch in [Hitch.runs] + hitches {
    match hitch {
      :runs => total += 3
      :repeats(seconds) => for _ in 0..seconds % 20 {
        at += 1
        meters[at] = total
      }
      :leaps(ground) => total += ground
      :goes_silent(seconds) => at += seconds % 70
      :restarts => total = 0
    }

    at += 1
    meters[at] = total
  }

  measuring(
    :watch,
    kind,
    span(0, at),
    second => meters.get(second).map(so_far => ground(kind, so_far)),
  )
}

test "no more ground is counted than can be run since the device's last break" (
  hitches: List<Hitch>,
) {
  workout = splice([watch_with(each(Measure.position, Measure.distance), hitches)])
  for stretch in workout.supply(:distance).stretches {
    for at in stretch.span.from..=stretch.span.to {
      expect added(workout, stretch.span.from, at) <= 15_000 * (at - stretch.span.from)
    }
  }
}

type Repeats = Int where 0 <= it <= 20

test "a value that comes back unchanged never catches up above the top speed" (
  is_paused: Bool,
  length: u8,
  repeats: Repeats,
  breaks_again: Bool,
  has_phone: Bool,
) {
  kind = each(Measure.position, Measure.distance)
  back = 111 + Int(length)
  legs: List<(Int, Int)> = if breaks_again {
    [(0, 80), (95, 100), (back, 500)]
  } else {
    [(0, 100), (back, 500)]
  }

  left = legs[0].1
  var watch = record(:watch, [kind], legs, is_paused)
  alter(edit watch, kind, left, back + repeats, _ => true_value(kind, left))
  workout = splice([watch] + [record(:phone, [:position], [(0, 500)])].filter(_ => has_phone))
  marks = workout.timeline.marks
  for i in 1..marks.size {
    expect marks[i].millimeters - marks[i - 1].millimeters <= 15_000
  }

  expect workout.meters() <= 3 * workout.timeline.last().seconds
}

test "after a break, only a value that has changed since may make up the ground of its repeats" {
  kind = each(Measure.position, Measure.distance)

  // It repeats one value from `from` to 150 s, and then gains so many meters in a second.
  (value, from, gain, is_jump) =
    each((300, 140, 15, false), (300, 140, 16, true), (301, 140, 16, false), (301, 142, 16, false))
  var watch = record(:watch, [kind], [(0, 100), (140, 200)])
  alter(edit watch, kind, 140, 200, at => {
    meters = if at < from { 300 } else if at <= 150 { value } else { value + gain + at - 151 }
    ground(kind, meters)
  })

  jumps = splice([watch]).faults_of(0).filter(fault => fault.kind.label == :jump)
  expect jumps.map(fault => fault.span) == [span(150, 151)].filter(_ => is_jump)
}

// A run of ten minutes, in which the runner really stops.
const ten_minutes = Span { from: 0, to: 600 }
const real_stop = Span { from: 200, to: 400 }

fn Workout.faults_of(self, index: Int) -> List<series.Fault> {
  @sources.filter(source => source.recording == index).flat_map(source => source.series.faults)
}

test "a phone that jumps, or thaws, during a stop doesn't make the watch frozen" {
  var phone = halting(:phone, :position, ten_minutes, real_stop)
  if each(true, false) {
    alter(edit phone, :position, 300, 301, _ => north(1500))
  } else {
    alter(edit phone, :position, 160, 299, _ => north(480))
  }

  workout = splice([halting(:watch, :position, ten_minutes, real_stop), phone])
  expect workout.faults_of(0) == []
  expect [250, 300].all(at => workout.value_at(:position, at) == north(600))
}

test "a phone that jumps during a stop, and stays off, doesn't make the watch frozen" {
  var phone = halting(:phone, :position, ten_minutes, real_stop)
  alter(
    edit phone,
    :position,
    201,
    600,
    at => north(600 + at % 2 + (if at > 300 { 900 } else { 0 })),
  )
  expect splice([halting(:watch, :position, ten_minutes, real_stop), phone]).faults_of(0) == []
}

type UpToAMinute = Int where 1 <= it <= 60

test "a stall loses no ground, however slowly the other device logs" (
  interval: UpToAMinute,
  start: u8,
  length: u8,
) {
  from = 60 + Int(start)
  to = from + 15 + length
  kind = each(Measure.position, Measure.distance)
  watch = halting(:watch, kind, span(0, 700), span(from, to))
  other = each(Measure.position, Measure.distance)
  phone = measuring(:phone, other, span(0, 700), at => true_value(other, at), interval)
  expect splice([watch, phone]).meters() == 2100
}

test "a real stop is no freeze, however slowly the other device logs, or whatever it missed" (
  interval: UpToAMinute,
  start: u8,
  length: u8,
  missed: (u8, u8),
) {
  from = 60 + Int(start)
  to = from + 15 + length
  kind = each(Measure.position, Measure.distance)

  // The watch may start late, and may drop out.
  begins = if missed.0 % 2 == 0 { 0 } else { Int(missed.0) }
  var watch = halting(:watch, kind, span(begins, 700), span(from, to))
  alter(edit watch, kind, to + missed.1 % 40, to + missed.1 % 40 + missed.1 / 4, _ => none)
  other = each(Measure.position, Measure.distance)
  phone = halting(:phone, other, span(0, 700), span(from, to), interval)
  workout = splice([watch, phone])
  expect not (workout.faults_of(0) + workout.faults_of(1)).any(fault => fault.kind == :frozen)
}

type Failing = sticks | strays | falls_silent

test "a device that reads right has no faults, whatever the other is found to get wrong" (
  failing: Failing,
  start: u8,
  length: u8,
) {
  kind = each(Measure.all.filter(kind => kind != :heart_rate))
  from = 2 * Int(start)
  var phone = halting(:phone, kind, ten_minutes, real_stop)
  match failing {
    // It sticks early enough, and for long enough, for the watch to show that it has.
    :sticks => {
      stuck_at = from % 130
      value = if kind is :cadence | :power { amount(0) } else { true_value(kind, stuck_at) }
      alter(edit phone, kind, stuck_at, 250 + Int(length), _ => value)
    }
    :strays => if kind is :position | :distance {
      alter(edit phone, kind, from, from + length % 40, at => true_value(kind, 2000 + at % 2))
    }
    :falls_silent => alter(edit phone, kind, from, from + length, _ => none)
  }

  workout = splice([halting(:watch, kind, ten_minutes, real_stop), phone])
  expect workout.faults_of(0) == []
}

type Interval = Int where 1 <= it <= 10
type Lead = is_sound | is_absent | drops_out | pauses | froze_too

test "a freeze leaves the same readings and laps as if the device had taken none meanwhile" (
  interval: Interval,
  lead: Lead,
  length: u8,
  is_high: Bool,
) {
  kind = each(Measure.altitude, Measure.heart_rate, Measure.cadence, Measure.power)
  wrong = amount(if not is_high { 20 } else if kind == :heart_rate { 220 } else { 900 })
  end = 340 + Int(length)
  legs: List<(Int, Int)> = match lead {
    :is_absent => [(200, 500)]
    :pauses => [(0, 195), (200, 500)]
    else => [(0, 500)]
  }

  // The phone only shows each freeze up, and is gone at both ends of it.
  phone = record(:phone, [kind], [(90, 140), (230, 280)])
  [stuck, silent] = [true, false].map(is_logged => {
    var watch = record(:watch, [:position], legs, is_paused: true)
    alter(edit watch, kind, 0, 500, at => {
      if at % interval != 0 or (lead == :drops_out and 130 < at < 200) { return none }
      is_first_freeze = lead == :froze_too and 50 <= at < 200
      if not is_first_freeze and not (200 <= at <= end) { return :amount(150_000 + at) }
      if not is_logged { none } else if is_first_freeze { amount(25) } else { wrong }
    })

    splice([watch, phone])
  }) else panic("there are two")

  for at in 0..=500 { expect stuck.value_at(kind, at) == silent.value_at(kind, at) }
  for lap in laps.divide(stuck.timeline, 200_000) {
    expect stuck.heart_rate(lap) == silent.heart_rate(lap)
  }
}

// A break, and then so many seconds of the stuck value. A side of 0 s is a single reading.
data Side { is_paused: Bool, wait: u8, seconds: u8 }

fn Side.length(self) -> Int {
  if @seconds % 3 == 0 { 0 } else { @seconds % 50 }
}

test "a frozen reading stays out until it changes, however many breaks it has" (
  drawn: List<Side>,
  first: Side,
  has_phone: Bool,
) {
  kind = each(Measure.altitude, Measure.heart_rate, Measure.cadence, Measure.power)

  // It sticks at 20 s. Three sides of 46 s make sure that it's frozen, though none is long enough.
  enough = List.filled(3, Side { is_paused: false, wait: 0, seconds: 46 })
  var sides: List<Span> = [span(20, 20 + first.length())], pauses = List<Span>()
  for side in enough + drawn.first_items(4) {
    last = sides[sides.size - 1].to

    // Several silences of up to a minute would be slow logging, and not dropouts.
    from = last + (if side.is_paused { 3 } else { 61 }) + side.wait
    if side.is_paused { pauses.push(span(last + 1, from - 1)) }
    sides.push(span(from, from + side.length()))
  }

  thaw = sides[sides.size - 1].to + 1
  end = thaw + 20
  legs = span.without([span(0, end)], pauses).map(leg => (leg.from, leg.to))
  var watch = record(:watch, [], legs, is_paused: true)
  alter(edit watch, kind, 0, end, at => {
    if at < 20 or at >= thaw { return true_value(kind, at) }
    if sides.any(side => side.from <= at <= side.to) { amount(20) } else { none }
  })

  phones = [record(:phone, [kind], [(0, end)])].filter(_ => has_phone or kind != :heart_rate)
  workout = splice([watch] + phones)
  for at in 0..=end {
    is_missing = phones.is_empty() and 20 <= at < thaw
    expect workout.value_at(kind, at) == if is_missing { none } else { true_value(kind, at) }
  }

  // Each side is listed, with the step into the first and the step out of the last.
  sides[0].from -= 1
  sides[sides.size - 1].to += 1
  expect workout.faults_of(0).filter(fault => fault.kind == :frozen).map(fault => fault.span)
    == sides.filter(side => side.seconds() > 0)
}

test "a lap's heart rate is weighted by time, and leaves out gaps" {
  var strap = record(:strap, [:heart_rate], [(0, 10), (100, 102)])
  alter(edit strap, :heart_rate, 0, 10, at => if at % 10 == 0 {
    amount(100 + 2 * at)
  } else {
    none
  })

  alter(edit strap, :heart_rate, 100, 102, _ => amount(170))
  workout = splice([strap])
  expect workout.heart_rate(laps.divide(workout.timeline, 1000)[0])
    == HeartRate { average: 120_000, highest: 170_000 }
}

test "a lap's highest heart rate may be its first or its last" {
  var strap = record(:strap, [:heart_rate], [(0, 10)])
  peak = each(0, 10)
  alter(edit strap, :heart_rate, peak, peak, _ => amount(180))
  workout = splice([strap])
  expect workout.heart_rate(laps.divide(workout.timeline, 1000)[0])?.highest == 180_000
}

// Every device sees the same run, so the right answer is known whichever of them is chosen.
test "faulty devices give the true run, over just the seconds that one of them got right" (
  wearings: [Wearing; 3],
) {
  // Each has only its counter, so that positions can't make up for what that loses.
  run = Outing(wearings.map(wearing => {
    var troubles = [Trouble.absent; 6]
    troubles[Int(Measure.distance)] = wearing.troubles[Int(Measure.distance)]
    Wearing { ..wearing, troubles }
  }))

  totals = splice(run.recordings()).timeline.last()
  seconds = List.filled_by(1000, second => second)
  expect totals.seconds == seconds.count(second => run.is_recorded(second))
  expect totals.millimeters == 3000 * seconds.count(second => run.has_distance(second))
}

test "every reading is from a device that had it right, and none is missing while one did" (
  wearings: [Wearing; 3],
) {
  run = Outing(wearings)
  workout = splice(run.recordings())
  for kind in Measure.all.filter(kind => kind != :distance) {
    for at in -1..=workout.timeline.last().at + 1 {
      right = run.right_values(kind, at)
      match workout.value_at(kind, at) {
        some(value) => expect right.any(each => difference(each, value) == 0)
        none => expect right.is_empty()
      }
    }
  }
}

test "each device is found sound for just the seconds that it had right, and the rest is reported" (
  wearings: [Wearing; 3],
) {
  run = Outing(wearings)
  for source in splice(run.recordings()).sources {
    worn = run.worn[source.recording]
    sound = source.series.sound()
    faults = source.series.faults
    for second in worn.recording.span().from..worn.recording.span().to {
      is_right = worn.is_sound(source.series.measure, second)
      expect sound.any(part => part.has(second)) == is_right

      // A pause is neither sound nor a fault.
      is_paused = worn.pause is some(pause) and pause.has(second)
      expect faults.any(fault => fault.span.has(second)) == not (is_right or is_paused)
    }
  }
}

test "a cut adds no time or distance, and only its recorded seconds are listed" {
  watch = record(:watch, [:distance], [(0, 100), (200, 300)])
  workout = splice([watch], [span(250, 260), span(-50, 10), span(90, 210), span(260, 270)])
  expect workout.cuts == [span(0, 10), span(90, 100), span(200, 210), span(250, 270)]
  expect workout.timeline.span() == span(10, 300)
  expect workout.timeline.last().seconds == 150 and workout.meters() == 450
}

test "each end of a cut has a point, which is blended from the kept side's source" {
  var strap = record(:strap, [:heart_rate], [(0, 200)])
  alter(edit strap, :heart_rate, 0, 200, at => if at % 10 == 0 and at <= 100 {
    amount(50 + at)
  } else {
    none
  })

  var watch = record(:watch, [:heart_rate], [(0, 200)])
  alter(edit watch, :heart_rate, 0, 200, at => amount(20 + at))
  workout = splice([strap, watch], [span(95, 100), span(150, 151)])
  expect [95, 96, 99, 100].map(at => workout.value_at(:heart_rate, at))
    == [amount(145), none, none, amount(120)]

  // With no source on the kept side, there's no reading, though the cut side had one.
  expect splice([strap], [span(95, 100)]).value_at(:heart_rate, 100) is none
}

test "the sources are chosen as if nobody had recorded during the cuts" (
  devices: [(Device, u8, u8); 3],
  drawn: List<(u8, u8)>,
) {
  // The last seconds are never cut.
  unwanted = drawn.map(((from, length)) => span(from, Int(from) + length % 60))
  worn = devices
      .map(((device, from, length)) => (device, span(from, Int(from) + 1 + length)))
      .list()
    + [(Device.phone, span(0, 400))]
  whole = worn.map(((device, part)) => record(device, [:heart_rate], [(part.from, part.to)]))
  var gapped = List<Recording>()
  for (device, part) in worn {
    legs = span.without([part], unwanted).map(leg => (leg.from, leg.to))
    if not legs.is_empty() { gapped.push(record(device, [:heart_rate], legs)) }
  }

  [cut, silent] = [splice(whole, unwanted), splice(gapped)].map(workout => {
    beats = workout.supply(:heart_rate)
    beats.stretches.map(
      stretch => (stretch.span, workout.source_name(beats.sources[stretch.source]))
    )
  }) else panic("there are two")

  expect cut == silent
}
