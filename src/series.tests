import ./fixtures { alter, amount, north, record, span }

fn series_of(source: Recording, measure: Measure) -> Series {
  from_recording(source, measure, :running) else panic("no readings")
}

fn Series.meters(self) -> Int { (@links.sum(link => link.change()) + 500) / 1000 }

fn fault(kind: FaultKind, from: Int, to: Int) -> Fault { Fault { kind, span: span(from, to) } }

expect from_recording(record(:strap, [:heart_rate], [(0, 9)]), :position, :running) is none

test "a dropout is found at the start, in the middle and at the end, and a short one is bridged" {
  var strap = record(:strap, [:heart_rate], [(0, 200)])
  for (from, to) in [(0, 19), (51, 59), (101, 110), (181, 200)] {
    alter(edit strap, :heart_rate, from, to, _ => none)
  }

  beats = series_of(strap, :heart_rate)
  expect beats.faults
    == [fault(:dropout, 0, 20), fault(:dropout, 100, 111), fault(:dropout, 180, 200)]
  expect beats.links_in(span(52, 54)).map(link => link.span) == [span(50, 60)]
  expect beats.links_in(span(100, 111)).is_empty()
}

test "nothing links two legs, and a marked pause isn't a fault" {
  var watch = record(:watch, [:distance], [(0, 10), (15, 20), (25, 30)])
  watch.tracks = [span(0, 20), span(25, 30)]
  counter = series_of(watch, :distance)
  expect counter.faults == [fault(:dropout, 10, 15)] and counter.meters() == 60
}

test "a break isn't listed if a track begins as it ends, whether or not it's a pause" {
  (tracks, pauses, faults): (List<Span>, List<Span>, List<Fault>) = each(
    // A lone point at 50 ends the first track, or begins the second.
    ([span(0, 50), span(80, 90)], [span(50, 80)], []),
    ([span(0, 10), span(50, 90)], [span(10, 50)], [fault(:dropout, 10, 80)]),
    // The first track goes on beside the second.
    ([span(0, 90), span(80, 85)], [], []),
  )

  watch = Recording { ..record(:watch, [:distance], [(0, 10), (80, 90)]), tracks }
  expect watch.pauses() == pauses and series_of(watch, :distance).faults == faults
}

test "a counter that restarts loses only that second" {
  var watch = record(:watch, [:distance], [(0, 100)])
  alter(edit watch, :distance, 50, 100, at => amount(3 * (at - 50)))
  counter = series_of(watch, :distance)
  expect counter.faults == [fault(:restart, 49, 50)] and counter.meters() == 297
}

test "a restart during a dropout is found too" {
  var watch = record(:watch, [:distance], [(0, 50), (80, 100)])
  alter(edit watch, :distance, 80, 100, at => amount(3 * (at - 80)))
  expect series_of(watch, :distance).faults == [fault(:dropout, 50, 80), fault(:restart, 50, 80)]
}

test "a counter that dips and recovers counts nothing twice" {
  var watch = record(:watch, [:distance], [(0, 100)])
  low = each(0, 140)
  alter(edit watch, :distance, 50, 52, _ => amount(low))
  counter = series_of(watch, :distance)
  expect counter.faults.is_empty() and counter.meters() == 300
}

test "a dip is skipped when the counter is only logged every ten seconds" {
  var watch = record(:watch, [:distance], [(0, 400)])
  alter(edit watch, :distance, 0, 400, at => if at % 10 == 0 { amount(3 * at) } else { none })
  alter(edit watch, :distance, 200, 200, _ => amount(490))
  counter = series_of(watch, :distance)
  expect counter.meters() == 1200 and counter.faults.is_empty()
}

type Interval = Int where 1 <= it <= 10

// A counter that is logged every `interval` seconds. From 200 s on, its first readings are `lows`.
fn dipping(legs: [(Int, Int)], interval: Int, lows: [Int]) -> Series {
  var watch = record(:watch, [:distance], legs)
  alter(edit watch, :distance, 0, 400, at => {
    if (at - 200) % interval != 0 { return none }
    amount(lows.get((at - 200) / interval) else (3 * at))
  })

  series_of(watch, :distance)
}

test "a counter that's back within ten seconds of going down reads as if it never had" (
  interval: Interval,
  drawn: [u8; 11],
  count: u8,
) {
  lows = drawn.map(depth => 560 - 2 * Int(depth))
  longest = 10 / interval
  whole = dipping([(0, 400)], interval, [])
  dipped = dipping([(0, 400)], interval, lows[..1 + count % longest])
  expect dipped.faults.is_empty() and dipped.sound() == whole.sound()
  expect dipped.meters() == whole.meters()

  // Straight after a break, it only costs the time until it's back.
  legs = [(0, 150), (200, 400)]
  expect dipping(legs, interval, [400]).meters()
    == dipping(legs, interval, []).meters() - 3 * interval

  // Any later, it has fallen. It climbs back from its highest low reading, as the rest are dips.
  too_long = dipping([(0, 400)], interval, lows[..=longest])
  fell = 3 * (200 - interval) - lows[0]
  gain = 3 * (200 + (longest + 1) * interval) - (lows[..=longest].max() else panic("no lows"))
  expect too_long.faults.first() is some(first)
    and first.kind == (if gain >= fell { :undone_fall } else { :restart })
    and first.span.from == 200 - interval
}

test "a GPS spike is cut out" {
  var phone = record(:phone, [:position], [(0, 100)])
  alter(edit phone, :position, 50, 50, _ => north(900))
  route = series_of(phone, :position)
  expect route.reported() == [ReportedFault { label: :jump, span: span(49, 51) }]
    and route.meters() == 294
}

test "a fix that is only renewed every ten seconds doesn't jump" {
  var phone = record(:phone, [:position], [(0, 100)])
  alter(edit phone, :position, 0, 100, at => north(at / 10 * 30))
  route = series_of(phone, :position)
  expect route.faults.is_empty() and route.meters() == 300
}

test "no link of a counter runs backward" (counts: List<u8>) {
  var watch = record(:watch, [:distance], [(0, counts.size + 1)])
  alter(edit watch, :distance, 1, counts.size, at => amount(counts[at - 1]))
  for link in series_of(watch, :distance).links {
    expect link.first is :amount(a) and link.last is :amount(b) and a <= b
  }
}
