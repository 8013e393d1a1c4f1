import ./fixtures { alter, amount, halting, measuring, north, record, span, true_value }
import ./recording { Leg, Recording }

// The first recording's series for `measure`, judged with all the recordings as witnesses.
fn judged(measure: Measure, recordings: [Recording]) -> Series {
  examined = supply.examine(recordings, :running)
  examined.first_where(source => source.recording == 0 and source.series.measure == measure)?.series
    else panic("no readings")
}

fn stuck(measure: Measure, from: Int, to: Int) -> Recording {
  var watch = record(:watch, [measure], [(0, 400)])
  alter(edit watch, measure, from, to, _ => true_value(measure, from))
  watch
}

fn frozen(from: Int, to: Int) -> Fault { Fault { kind: :frozen, span: span(from, to) } }

test "a heart rate is frozen after a minute, with no witness" {
  expect judged(:heart_rate, [stuck(:heart_rate, 100, 159)]).faults.is_empty()
  beats = judged(:heart_rate, [stuck(:heart_rate, 100, 160)])
  expect beats.faults == [frozen(99, 161)]
  expect beats.links_in(span(99, 161)).is_empty() and beats.links.size == 400 - 62
}

test "a freeze may last to the end, and another may follow it at once" {
  var watch = stuck(:heart_rate, 100, 200)
  alter(edit watch, :heart_rate, 201, 400, _ => amount(99))
  beats = judged(:heart_rate, [watch])
  expect beats.faults == [frozen(99, 201), frozen(201, 400)] and beats.links.size == 99
}

test "a counter or a position is frozen while another device moves" {
  measure = each(Measure.position, Measure.distance)
  phone = record(:phone, [each(Measure.position, Measure.distance)], [(0, 400)])
  expect judged(measure, [stuck(measure, 100, 114), phone]).faults.is_empty()
  expect judged(measure, [stuck(measure, 100, 115), phone]).faults == [frozen(100, 116)]
}

test "a leap after a standstill gives a freeze away, with no witness" {
  expect judged(:distance, [stuck(:distance, 100, 300)]).faults == [frozen(100, 301)]
}

test "a runner who stands still isn't frozen, though the phone's fix wanders" {
  watch = halting(:watch, :distance, span(0, 400), span(100, 300))
  var phone = record(:phone, [:position], [(0, 400)])
  alter(edit phone, :position, 100, 300, at => north(300 + at % 5))
  expect judged(:distance, [watch, phone]).faults.is_empty()
}

test "a flat altitude is frozen only if another device climbs" {
  watch = stuck(:altitude, 100, 300)
  expect judged(:altitude, [watch, record(:phone, [:position], [(0, 400)])]).faults.is_empty()
  expect judged(:altitude, [watch, record(:phone, [:altitude], [(0, 400)])]).faults
    == [frozen(99, 301)]
}

test "steady cadence and power are frozen only if another device's change" {
  measure = each(Measure.cadence, Measure.power)
  var phone = record(:phone, [measure], [(0, 400)])
  expect judged(measure, [stuck(measure, 100, 299), phone]).faults.is_empty()
  alter(edit phone, measure, 200, 220, _ => amount(0))
  expect judged(measure, [stuck(measure, 100, 299), phone]).faults == [frozen(99, 300)]
}

test "a cadence that is stuck at zero is frozen, though the other device's is steady" {
  var watch = record(:watch, [:cadence], [(0, 400)])
  alter(edit watch, :cadence, 0, 400, _ => amount(0))
  expect judged(:cadence, [watch, record(:strap, [:cadence], [(0, 400)])]).faults
    == [frozen(0, 400)]
}

test "two steady cadences that contradict each other are both frozen" {
  var dead = record(:phone, [:cadence], [(0, 400)])
  alter(edit dead, :cadence, 0, 400, _ => amount(0))
  steady = stuck(:cadence, 0, 400)
  expect judged(:cadence, each([dead, steady], [steady, dead])).faults == [frozen(0, 400)]
}

test "the step into a witness's own freeze still shows that another reading is frozen" {
  var phone = record(:phone, [:altitude], [(0, 400)])
  alter(edit phone, :altitude, 100, 149, at => amount(125 + at % 2))
  alter(edit phone, :altitude, 150, 300, _ => amount(500))
  watch = stuck(:altitude, 100, 200)
  expect judged(:altitude, [phone, watch]).faults == [frozen(149, 301)]
  expect judged(:altitude, [watch, phone]).faults == [frozen(99, 201)]
}

test "a witness still shows a freeze on both sides of its own spike or dropout" {
  var phone = record(:phone, [:position], [(0, 400)])
  (from, to, value) = each((110, 110, some(north(900))), (102, 118, none))
  alter(edit phone, :position, from, to, _ => value)
  expect judged(:distance, [stuck(:distance, 100, 120), phone]).faults == [frozen(100, 121)]
}

test "a heart rate that is logged slowly may repeat a few times" {
  var strap = record(:strap, [:heart_rate], [(0, 120)])
  alter(edit strap, :heart_rate, 0, 120, at => if at % 30 == 0 { amount(140) } else { none })
  expect judged(:heart_rate, [strap]).faults.is_empty()
}

// In the tests of a stall, the watch's counter stands still for 20 s of the run.
const whole_run = Span { from: 0, to: 400 }
const stall = Span { from: 100, to: 120 }

// Each of the fixes is a time, and so many meters north.
fn fix_at(fixes: [(Int, Int)], at: Int) -> Value? {
  fixes.first_where(fix => fix.0 == at).map(fix => north(fix.1))
}

fn freezes_of(found: Series) -> List<Fault> { found.faults.filter(fault => fault.kind == :frozen) }

test "steps that cross the ends of a stall count by what they add to the stalled one's" {
  (fixes, is_found): (List<(Int, Int)>, Bool) = each(
    // One step spans it, in which the watch goes 120 m.
    ([(80, 0), (140, 149)], false),
    ([(80, 0), (140, 151)], true),
    // The watch goes 30 m in the first step and in the last, and the one between is inside.
    ([(90, 0), (105, 40), (115, 49), (130, 89)], false),
    ([(90, 0), (105, 40), (115, 51), (130, 91)], true),
    // A step that's shorter than the watch's takes nothing away.
    ([(90, 0), (105, 1), (115, 32)], true),
    // These only touch it.
    ([(80, 0), (100, 200), (120, 201), (140, 400)], false),
  )

  watch = halting(:watch, :distance, whole_run, stall)
  phone = measuring(:phone, :position, whole_run, at => fix_at(fixes, at))
  expect freezes_of(judged(:distance, [watch, phone])) == [frozen(100, 121)].filter(_ => is_found)
}

type Unsound = drops_out | pauses | jumps | restarts | stops

test "such a step doesn't count if the stalled one has a fault or a pause in it, or isn't on" {
  var watch = halting(:watch, :distance, whole_run, stall)
  match each(Unsound.all) {
    :drops_out => alter(edit watch, :distance, 85, 96, _ => none)
    :pauses => {
      samples = watch.legs[0].samples
      watch.legs = [Leg(copy samples[..=90]), Leg(copy samples[91..])]
      watch.tracks = [span(0, 90), span(91, 400)]
    }
    :jumps => alter(edit watch, :distance, 0, 90, at => amount(3 * at - 20))
    :restarts => alter(edit watch, :distance, 0, 90, at => amount(3 * at + 1000))
    :stops => watch.legs = [Leg(copy watch.legs[0].samples[..140])]
  }

  phone = measuring(:phone, :position, whole_run, at => fix_at([(80, 0), (140, 400)], at))
  expect freezes_of(judged(:distance, [watch, phone])) == []
}

test "such a step doesn't count if it's the same device's" {
  var watch = halting(:watch, :distance, whole_run, stall)
  alter(edit watch, :position, 0, 400, at => fix_at([(80, 0), (140, 400)], at))
  expect judged(:distance, [watch]).faults == []
}

test "a runner who turns back at a stop went the whole way there and back" {
  var watch = record(:watch, [:position], [(0, 400)])
  alter(edit watch, :position, 100, 400, at => north(300 - 3 * max(at - 120, 0)))
  var phone = record(:phone, [], [(0, 400)])
  alter(edit phone, :distance, 80, 140, at => if at % 60 == 20 { amount(2 * at) } else { none })
  expect judged(:position, [watch, phone]).faults == []
}

// A reading that's stuck from `from` to `to`, but for a dropout from 100 s to 200 s.
fn stuck_around_dropout(measure: Measure, from: Int, to: Int) -> Recording {
  var watch = stuck(measure, from, to)
  alter(edit watch, measure, 101, 199, _ => none)
  watch
}

test "the seconds on each side of a break add up, and its own don't count" {
  (last, expected): (Int, List<Fault>) = each((229, []), (230, [frozen(69, 100), frozen(200, 231)]))
  var strap = record(:strap, [:heart_rate], [(0, 100), (200, 400)])
  alter(edit strap, :heart_rate, 70, last, _ => amount(220))
  expect freezes_of(judged(:heart_rate, [strap])) == expected
}

test "the reading after a break is one of a heart rate's five repeats" {
  (last, expected): (Int, List<Fault>) = each((220, []), (240, [frozen(60, 100), frozen(200, 240)]))
  var strap = record(:strap, [], [(0, 400)])
  alter(edit strap, :heart_rate, 60, last, at => {
    if at % 20 == 0 and at is not 101..=199 { amount(140) } else { none }
  })

  expect freezes_of(judged(:heart_rate, [strap])) == expected
}

test "one different reading between two breaks ends the repeats" {
  var strap = stuck_around_dropout(:heart_rate, 30, 230)
  alter(edit strap, :heart_rate, 150, 150, _ => amount(99))
  expect freezes_of(judged(:heart_rate, [strap])) == [frozen(29, 100)]
}

test "what another device reads during a break doesn't show a freeze" {
  measure = each(Measure.altitude, Measure.cadence, Measure.power)
  (from, to, is_found) = each((101, 199, false), (100, 199, true), (101, 201, true))
  var phone = stuck(measure, 0, 400)
  alter(edit phone, measure, from, to, at => amount(at % 2))
  watch = stuck_around_dropout(measure, 0, 400)
  expect freezes_of(judged(measure, [watch, phone]))
    == [frozen(0, 100), frozen(200, 400)].filter(_ => is_found)
}

test "another altitude may change by over 10 m on one side of a break, or from side to side" {
  (first, second, third, is_found) =
    each((100, 105, 110, false), (100, 106, 111, true), (100, 94, 105, true))
  var phone = record(:phone, [], [(0, 400)])
  alter(edit phone, :altitude, 0, 400, at => {
    if at % 50 > 5 { return none }
    amount(if at < 150 { first } else if at < 300 { second } else { third })
  })

  expect freezes_of(judged(:altitude, [stuck_around_dropout(:altitude, 0, 400), phone])).size
    == if is_found { 2 } else { 0 }
}

test "a position or a counter doesn't carry its repeats across a break" {
  measure = each(Measure.position, Measure.distance)
  phone = record(:phone, [:position], [(0, 400)])
  expect freezes_of(judged(measure, [stuck_around_dropout(measure, 86, 214), phone])) == []
}
