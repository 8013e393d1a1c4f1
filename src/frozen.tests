import ./fixtures { alter, amount, north, record, span, true_value }
import ./recording { Recording }

// The first recording's series for `measure`, judged with all the recordings as witnesses.
fn judged(measure: Measure, recordings: [Recording]) -> Series {
  everything = recordings.flat_map(source => {
    Measure.all.filter_map(kind => series.from_recording(source, kind, :running))
  })

  judge(
    series.from_recording(recordings[0], measure, :running) else panic("no readings"),
    witnesses_among(everything),
  )
}

fn stuck(measure: Measure, from: Int, to: Int) -> Recording {
  var watch = record(:watch, [measure], [(0, 400)])
  alter(edit watch, measure, from, to, _ => true_value(measure, from))
  watch
}

fn frozen(from: Int, to: Int) -> Fault { Fault { kind: :frozen, span: span(from, to) } }

test "a heart rate is frozen after a minute, with no witness" {
  expect judged(:heart_rate, [stuck(:heart_rate, 100, 159)]).faults.is_empty()
  beats = judged(:heart_rate, [stuck(:heart_rate, 100, 160)])
  expect beats.faults == [frozen(99, 161)]
  expect beats.links_in(span(99, 161)).is_empty() and beats.links.size == 400 - 62
}

test "a freeze may last to the end, and another may follow it at once" {
  var watch = stuck(:heart_rate, 100, 200)
  alter(edit watch, :heart_rate, 201, 400, _ => amount(99))
  beats = judged(:heart_rate, [watch])
  expect beats.faults == [frozen(99, 201), frozen(201, 400)] and beats.links.size == 99
}

test "a counter or a position is frozen while another device moves" {
  measure = each(Measure.position, Measure.distance)
  phone = record(:phone, [each(Measure.position, Measure.distance)], [(0, 400)])
  expect judged(measure, [stuck(measure, 100, 114), phone]).faults.is_empty()
  expect judged(measure, [stuck(measure, 100, 115), phone]).faults == [frozen(100, 116)]
}

test "a leap after a standstill gives a freeze away, with no witness" {
  expect judged(:distance, [stuck(:distance, 100, 300)]).faults == [frozen(100, 301)]
}

test "a runner who stands still isn't frozen, though the phone's fix wanders" {
  var watch = record(:watch, [:distance], [(0, 400)])
  var phone = record(:phone, [:position], [(0, 400)])
  alter(edit watch, :distance, 100, 400, at => amount(300 + 3 * max(at - 300, 0)))
  alter(edit phone, :position, 100, 300, at => north(300 + at % 5))
  expect judged(:distance, [watch, phone]).faults.is_empty()
}

test "a flat altitude is frozen only if another device climbs" {
  watch = stuck(:altitude, 100, 300)
  expect judged(:altitude, [watch, record(:phone, [:position], [(0, 400)])]).faults.is_empty()
  expect judged(:altitude, [watch, record(:phone, [:altitude], [(0, 400)])]).faults
    == [frozen(99, 301)]
}

test "steady cadence and power are frozen only if another device's change" {
  measure = each(Measure.cadence, Measure.power)
  var phone = record(:phone, [measure], [(0, 400)])
  expect judged(measure, [stuck(measure, 100, 299), phone]).faults.is_empty()
  alter(edit phone, measure, 200, 220, _ => amount(0))
  expect judged(measure, [stuck(measure, 100, 299), phone]).faults == [frozen(99, 300)]
}

test "a cadence that is stuck at zero is frozen, though the other device's is steady" {
  var watch = record(:watch, [:cadence], [(0, 400)])
  alter(edit watch, :cadence, 0, 400, _ => amount(0))
  expect judged(:cadence, [watch, record(:strap, [:cadence], [(0, 400)])]).faults
    == [frozen(0, 400)]
}

test "two steady cadences that contradict each other are both frozen" {
  var dead = record(:phone, [:cadence], [(0, 400)])
  alter(edit dead, :cadence, 0, 400, _ => amount(0))
  steady = stuck(:cadence, 0, 400)
  expect judged(:cadence, each([dead, steady], [steady, dead])).faults == [frozen(0, 400)]
}

test "the step into a witness's own freeze still shows that another reading is frozen" {
  var phone = record(:phone, [:altitude], [(0, 400)])
  alter(edit phone, :altitude, 100, 149, at => amount(125 + at % 2))
  alter(edit phone, :altitude, 150, 300, _ => amount(500))
  watch = stuck(:altitude, 100, 200)
  expect judged(:altitude, [phone, watch]).faults == [frozen(149, 301)]
  expect judged(:altitude, [watch, phone]).faults == [frozen(99, 201)]
}

test "a witness still shows a freeze on both sides of its own spike or dropout" {
  var phone = record(:phone, [:position], [(0, 400)])
  (from, to, value) = each((110, 110, some(north(900))), (102, 118, none))
  alter(edit phone, :position, from, to, _ => value)
  expect judged(:distance, [stuck(:distance, 100, 120), phone]).faults == [frozen(100, 121)]
}

test "a heart rate that is logged slowly may repeat a few times" {
  var strap = record(:strap, [:heart_rate], [(0, 120)])
  alter(edit strap, :heart_rate, 0, 120, at => if at % 30 == 0 { amount(140) } else { none })
  expect judged(:heart_rate, [strap]).faults.is_empty()
}
