import ./fixtures { alter, amount, measuring, north, record, span, spot, true_value }
import ./measure { Measure, Value, difference }
import ./recording { Recording }
import ./series { FaultKind, Label }
import ./span as spans { Span }
import ./workout { Workout }

// The times for which the first recording has a fault with this label.
fn Workout.times_of(self, label: Label, kind: Measure) -> List<Span> {
  faults = @sources
    .filter(source => source.recording == 0 and source.series.measure == kind)
    .flat_map(source => source.series.reported())
  faults.filter(fault => fault.label == label).map(fault => fault.span)
}

const ten_minutes = Span { from: 0, to: 600 }

type Interval = Int where 1 <= it <= 6

// What a receiver does while it's off.
type Astray = keeps_pace | sticks | drifts_back | leaps_on

test "no fix is used from a time astray of up to 120 s, and every other one is" (
  interval: Interval,
  length: u8,
  astray: Astray,
  is_west: Bool,
  has_phone: Bool,
) {
  end = 180 + interval * (2 + length % (120 / interval - 1))
  watch = measuring(:watch, :position, ten_minutes, at => {
    if not (180 < at < end) { return north(3 * at) }
    (northward, off) = match astray {
      :keeps_pace => (3 * at, 900)
      :sticks => (540, 900)
      :drifts_back => (3 * at, 1100 - at)
      :leaps_on => (3 * at, 900 * (1 + (at - 180) / 20))
    }

    spot(1000 * northward, (if is_west { -1000 } else { 1000 }) * off)
  }, interval)

  phones = [record(:phone, [:position], [(0, 600)])].filter(_ => has_phone)
  spliced = workout.splice([watch] + phones)
  expect spliced.sources[0].series.faults.map(fault => (fault.kind, fault.span))
    == [(FaultKind.undone_jump, span(180, end))]
  for at in 0..=600 {
    place = spliced.value_at(:position, at)
    expect (place is none) == (180 < at < end and not has_phone)
    if place is some(written) { expect difference(written, true_value(:position, at)) == 0 }
  }

  meters = (spliced.timeline.last().millimeters + 500) / 1000
  expect meters == 3 * (if has_phone { 600 } else { 600 - (end - 180) })
}

test "a jump back may end 120 s after the origin, and no later" {
  (end, expected): (Int, List<Span>) =
    each((300, [span(180, 300)]), (301, [span(180, 181), span(300, 301)]))
  watch = measuring(
    :watch,
    :position,
    ten_minutes,
    at => spot(3000 * at, if 180 < at < end { 900_000 } else { 0 }),
  )
  expect workout.splice([watch]).times_of(:jump, :position) == expected
}

test "a freeze takes in the jump out of it, unless that's undone" {
  // The fix stands still from 100 s to 200 s, and then it's 900 m off until `end`.
  (end, thawed_at, jumps): (Int, Int, List<Span>) =
    each((240, 200, [span(200, 240)]), (400, 201, [span(399, 400)]))
  spliced = workout.splice([
    measuring(:watch, :position, ten_minutes, at => {
      spot(
        3000 * (if 100 <= at <= 200 { 100 } else { at }),
        if 200 < at < end { 900_000 } else { 0 },
      )
    }),
  ])

  expect spliced.times_of(:frozen, :position) == [span(100, thawed_at)]
  expect spliced.times_of(:jump, :position) == jumps
}

test "a time astray doesn't show that another device is frozen" {
  watch = measuring(:watch, :position, ten_minutes, _ => north(0))
  phone = measuring(
    :phone,
    :position,
    ten_minutes,
    at => north(if 180 < at < 280 { 3 * at + 900 } else { at % 2 }),
  )
  expect workout.splice([watch, phone]).sources[0].series.faults == []
}

// What a counter does while it's low.
type Low = keeps_counting | stands | falls_on

test "no ground is counted twice when a counter is low for up to 120 s" (
  interval: Interval,
  length: u8,
  depth: u8,
  low: Low,
  has_phone: Bool,
) {
  // It's low for too long to be a dip, and even if it counts on, it stays under its old total.
  shortest = 10 / interval + 2
  end = 180 + interval * (shortest + length % (120 / interval - shortest + 1))
  watch = measuring(:watch, :distance, ten_minutes, at => {
    if not (180 < at < end) { return amount(3 * at) }
    amount(match low {
      :keeps_counting => 3 * (at - 180) + depth / 2
      :stands => 539 - 2 * Int(depth)
      :falls_on => 539 - Int(depth) - (at - 180)
    })
  }, interval)

  phones = [record(:phone, [:distance], [(0, 600)])].filter(_ => has_phone)
  spliced = workout.splice([watch] + phones)
  expect spliced.timeline.last().millimeters
    == 3000 * (if has_phone { 600 } else { 600 - (end - 180) })
  expect spliced.sources[0].series.reported().map(fault => (fault.label, fault.span))
    == [(Label.jump, span(180, end))]
}

test "a climb back may end 120 s after the last reading before the fall, and no later" {
  (end, restarts): (Int, List<Span>) = each((300, []), (301, [span(180, 181)]))
  watch = measuring(
    :watch,
    :distance,
    ten_minutes,
    at => amount(3 * at - (if 180 < at < end { 500 } else { 0 })),
  )
  expect workout.splice([watch]).times_of(:restart, :distance) == restarts
}

test "the first step that's back has to gain as much as the counter fell, to the millimeter" {
  // It falls by 9 m, to 531 m. It's back at 540 m at 200 s, and leaps at 220 s.
  (last_low, jumps): (Int, List<Span>) =
    each((531_000, [span(180, 200), span(219, 220)]), (531_001, [span(219, 220)]))
  watch = measuring(:watch, :distance, ten_minutes, at => {
    if at <= 180 or at >= 220 { return amount(3 * at) }
    if at < 200 {
      :amount(if at < 190 { 531_000 } else { last_low })
    } else {
      amount(340 + at)
    }
  })

  expect workout.splice([watch]).times_of(:jump, :distance) == jumps
}

test "a fall that's undone doesn't show that a standing counter was frozen" {
  watch = measuring(
    :watch,
    :distance,
    ten_minutes,
    at => amount(if 200 < at < 230 { 0 } else { 3 * min(at, 100) }),
  )
  spliced = workout.splice([watch])
  expect spliced.times_of(:frozen, :distance) == []
  expect spliced.sources[0].series.sound() == [span(0, 200), span(230, 600)]
}

// A reading, and whether a pause or a dropout came just before it.
data Logged { at: Int, value: Value, follows_break: Bool = false }

// A device's readings come every 10 s. `shifts` puts them off by one of a few amounts, until the
// next time.
type Event = runs(u8) | shifts(u8) | breaks(is_marked: Bool)

// `value` gives the reading for a time and the latest shift.
fn after_events(
  kind: Measure,
  events: [Event],
  value: fn(Int, Int) -> Value,
) -> (Recording, List<Logged>) {
  var logged: List<Logged> = [Logged { at: 0, value: value(0, 0) }]
  var legs = List<(Int, Int)>(), leg_from = 0, at = 0, shift = 0
  for event in [Event.runs(0)] + events.first_items(20) {
    waits: List<Int> = match event {
      :runs(count) => List.filled(1 + count % 8, 10)
      :shifts(number) => {
        shift = number
        [10]
      }
      :breaks(is_marked) => if is_marked {
        legs.push((leg_from, at))
        leg_from = at + 10
        [10, 10]
      } else {
        [70, 10]
      }
    }

    for i, wait in waits {
      at += wait
      follows_break = event is :breaks(_) and i == 0
      logged.push(Logged { at, value: value(at, shift), follows_break })
    }
  }

  var watch = record(:watch, [], legs + [(leg_from, at)], is_paused: true)
  alter(edit watch, kind, 0, at, second => logged.first_where(each => each.at == second)?.value)
  (watch, logged)
}

// The step from logged[from] to logged[to] takes at most 120 s, and has no break.
fn is_soon(logged: [Logged], from: Int, to: Int) -> Bool {
  logged[to].at - logged[from].at <= 120
    and not logged[from + 1..=to].any(each => each.follows_break)
}

// What should be reported as jumps of position, worked out from the list of all the jumps.
fn model_jumps(logged: [Logged]) -> List<Span> {
  var left = List.filled_by(logged.size - 1, i => i).filter(i => {
    not logged[i + 1].follows_break and difference(logged[i].value, logged[i + 1].value) > 150_000
  })

  var reported = List<Span>()
  while left.first() is some(origin) {
    away = logged.map(each => difference(logged[origin].value, each.value))
    back = left[1..].first_where(i => away[i + 1] < away[i] and is_soon(logged, origin, i + 1))
    end = (back else origin) + 1
    reported.push(span(logged[origin].at, logged[end].at))
    left = left.filter(i => i >= end)
  }

  spans.union(reported)
}

// The time that's left between readings, once the breaks and `faulty` are taken out.
fn sound_times(logged: [Logged], faulty: [Span]) -> List<Span> {
  var steps = List<Span>()
  for i in 1..logged.size {
    step = span(logged[i - 1].at, logged[i].at)
    if not logged[i].follows_break and not faulty.any(each => each.has(step.from)) {
      steps.push(step)
    }
  }

  spans.union(steps)
}

test "any jumps, pauses and dropouts of position are judged as the model judges them" (
  events: List<Event>,
) {
  (watch, logged) = after_events(:position, events, (at, shift) => {
    spot(3000 * at, 900_000 * [0, 1, 2, -1][shift % 4])
  })

  spliced = workout.splice([watch])
  expect spliced.times_of(:jump, :position) == model_jumps(logged)
  expect spliced.sources[0].series.sound() == sound_times(logged, model_jumps(logged))
}

// What should be reported as jumps of distance, and as restarts, if no fall is a dip.
fn model_falls(logged: [Logged]) -> (List<Span>, List<Span>) {
  counts = logged.map(each => difference(amount(0), each.value))
  var jumps = List<Span>(), restarts = List<Span>(), undone_until = 0
  for i in 1..logged.size {
    step = span(logged[i - 1].at, logged[i].at)
    fell = counts[i - 1] - counts[i]
    if step.from < undone_until { continue }
    if fell <= 0 {
      if -fell > 150_000 and not logged[i].follows_break { jumps.push(step) }
    } else if counts[i..].find_where(count => count >= counts[i - 1]).map(n => i + n) is some(back)
        and counts[back] - counts[back - 1] >= fell
        and is_soon(logged, i - 1, back) {
      undone_until = logged[back].at
      jumps.push(span(step.from, undone_until))
    } else {
      restarts.push(step)
    }
  }

  (spans.union(jumps), spans.union(restarts))
}

test "any falls, pauses and dropouts of a counter are judged as the model judges them" (
  drawn: List<Event>,
) {
  // Each shift lasts for two readings at least, so that it isn't a dip.
  events = drawn.flat_map(event => [event] + [Event.runs(0)].filter(_ => event is :shifts(_)))
  (watch, logged) = after_events(:distance, events, (at, shift) => {
    amount(1000 + 3 * at - [0, 70, 170, 500, 1000][shift % 5])
  })

  spliced = workout.splice([watch])
  (jumps, restarts) = model_falls(logged)
  expect spliced.times_of(:jump, :distance) == jumps
  expect spliced.times_of(:restart, :distance) == restarts
  expect spliced.sources[0].series.sound() == sound_times(logged, jumps + restarts)
}
