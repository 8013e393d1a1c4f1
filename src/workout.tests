import ./device { Device }
import ./fixtures { alter, amount, record, span, true_value }

fn Workout.meters(self) -> Int { (@timeline.last().millimeters + 500) / 1000 }

test "counters that disagree about the total are joined without a step" {
  var second = record(:watch, [:distance], [(80, 200)])
  offset = each(-240, 5000)
  alter(edit second, :distance, 80, 200, at => amount(3 * at + offset))
  marks = splice([record(:watch, [:distance], [(0, 100)]), second]).timeline.marks
  expect marks.size == 201 and marks.all(mark => mark.millimeters == 3000 * mark.at)
}

test "a counter that freezes and catches up doesn't count the phone's distance again" {
  var watch = record(:watch, [:distance], [(0, 400)])
  thawed = each(115, 118, 300)
  alter(edit watch, :distance, 100, thawed, _ => amount(300))
  expect splice([watch, record(:phone, [:position], [(0, 400)])]).meters() == 1200
}

test "a counter that ran on through a gap adds nothing for it" {
  workout = splice([record(:watch, [:distance], [(0, 100), (200, 300)])])
  expect workout.timeline.gaps() == [span(100, 200)]
  expect workout.timeline.last().seconds == 200 and workout.meters() == 600
}

test "a lap's heart rate is weighted by time, and leaves out gaps" {
  var strap = record(:strap, [:heart_rate], [(0, 10), (100, 102)])
  alter(edit strap, :heart_rate, 0, 10, at => if at % 10 == 0 {
    amount(100 + 2 * at)
  } else {
    none
  })

  alter(edit strap, :heart_rate, 100, 102, _ => amount(170))
  workout = splice([strap])
  expect workout.heart_rate(laps.divide(workout.timeline, 1000)[0])
    == HeartRate { average: 120_000, highest: 170_000 }
}

type Trouble = nothing | goes_silent | freezes | restarts
data Wearing { device: Device, start: u8, length: u8, trouble: Trouble, trouble_at: u8 }

// Every device sees the same run, so the right answer is known whichever of them is chosen.
test "faulty devices give the true run, over just the seconds that one of them got right" (
  wearings: [Wearing; 3],
) {
  var recordings = List<Recording>(), recorded = Set<Int>(), sound = Set<Int>()
  for wearing in wearings {
    from = Int(wearing.start)
    to = from + 130 + wearing.length
    bad = from + 20 + wearing.trouble_at % 10
    var source = record(wearing.device, [:distance], [(from, to)])
    faulty = match wearing.trouble {
      :nothing => span(0, 0)
      :goes_silent => {
        alter(edit source, :distance, bad + 1, bad + 39, _ => none)
        span(bad, bad + 40)
      }
      :freezes => {
        alter(edit source, :distance, bad, bad + 89, _ => true_value(:distance, bad))
        span(bad, bad + 90)
      }
      :restarts => {
        alter(edit source, :distance, bad, to, at => amount(3 * (at - bad)))
        span(bad - 1, bad)
      }
    }

    recordings.push(source)
    for second in from..to {
      recorded.add(second)
      if not faulty.has(second) { sound.add(second) }
    }
  }

  workout = splice(recordings)
  expect workout.timeline.last().seconds == recorded.size
  expect workout.meters() == 3 * sound.size
}
