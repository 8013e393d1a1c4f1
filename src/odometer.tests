import ./fixtures { added, measuring, record, span, spot }
import ./recording { Recording }
import ./span as spans { Span }
import ./workout { Workout }

data Fix { at: Int, place: Value }

// The workout of a phone that only has a position at these fixes, and of any `others`.
fn splice_fixes(fixes: [Fix], others: [Recording] = [], unwanted: [Span] = []) -> Workout {
  places = Map.of(fixes, fix => (fix.at, fix.place))
  phone = measuring(:phone, :position, span(0, fixes[fixes.size - 1].at), at => places.get(at))
  workout.splice([phone] + others, unwanted)
}

test "fixes that stay within 10 m of the first add less than 10 m, however long they go on" (
  first: (i8, i8),
  others: List<(i8, i8)>,
  rounds: u8,
) {
  // The corners of this square are 9.96 m from its middle.
  places = ([first] + others).map(((north, east)) => spot(55 * Int(north), 55 * Int(east)))
  count = places.size * (1 + rounds % 8)
  wandering = List.filled_by(count, i => Fix { at: 2 * i + 2, place: places[i % places.size] })
  spliced = splice_fixes([Fix { at: 0, place: spot(0, 0) }] + wandering)
  expect spliced.timeline.last().millimeters < 10_000
}

test "a straight walk keeps its distance at any pace, and no step adds more than its length" (
  pace: u16,
  heading: u8,
) {
  angle = F64(heading).to_radians()
  fixes = List.filled_by(61, at => {
    meters = F64(at) * F64(pace) / 10_000.0
    Fix {
      at,
      place: spot(
        measure.thousandths(meters * angle.cos()),
        measure.thousandths(meters * angle.sin()),
      ),
    }
  })

  spliced = splice_fixes(fixes)
  for at in 0..60 {
    expect 0 <= added(spliced, at, at + 1) <= difference(fixes[at].place, fixes[at + 1].place)
  }

  // Each step is rounded to a millimeter.
  expect (added(spliced, 0, 60) - difference(fixes[0].place, fixes[60].place)).abs() <= 60
}

type Mishap = drops_out | jumps | hangs

test "a dropout, a jump or a freeze ends a stretch, and the next is measured from its own start" {
  var fixes = List.filled_by(5, at => Fix { at, place: spot(8000 * (at % 2), 0) })
  var witnesses = List<Recording>()
  resumed = match each(Mishap.all) {
    :drops_out => 30
    :jumps => {
      fixes.push(Fix { at: 5, place: spot(900_000, 0) })
      6
    }
    :hangs => {
      for at in 5..30 { fixes.push(Fix { at, place: spot(0, 0) }) }
      witnesses.push(record(:watch, [:distance], [(5, 29)]))
      30
    }
  }

  for i in 0..5 {
    fixes.push(Fix { at: resumed + i, place: spot(1000 + 8000 * (i % 2), 0) })
  }

  spliced = splice_fixes(fixes, witnesses)
  expect added(spliced, 0, 4) == 8000 and added(spliced, resumed, resumed + 4) == 8000
}

test "the base follows the phone's fixes while the watch supplies the distance" {
  // The phone has already been 6 m from its base when the watch stops, and goes on to 8 m.
  fixes = List.filled_by(121, at => Fix {
    at,
    place: spot(if at % 2 == 0 { 0 } else if at < 100 { 6000 } else { 8000 }, 0),
  })

  spliced = splice_fixes(fixes, [record(:watch, [:distance], [(0, 100)])])
  expect added(spliced, 0, 100) == 300_000 and added(spliced, 100, 120) == 2000
}

test "the base fix still moves through a cut" {
  // The phone gets 6 m from its base during the cut, and goes on to 8 m after it.
  fixes = List.filled_by(41, at => Fix {
    at,
    place: spot(
      if at % 2 == 0 { 0 } else if at < 10 { 1000 } else if at < 20 { 6000 } else { 8000 },
      0,
    ),
  })

  expect splice_fixes(fixes, unwanted: [span(10, 20)]).timeline.last().millimeters == 1000 + 2000
}

// What each step of one unbroken stretch should add, worked out afresh from all the fixes since the
// base.
fn model_steps(stretch: [Fix]) -> List<Int> {
  var steps = List<Int>(), base = 0
  for i in 1..stretch.size {
    away = stretch[base..=i].map(fix => difference(stretch[base].place, fix.place))
    now = away[away.size - 1]
    yet = away[..away.size - 1].max() else 0
    line = difference(stretch[i - 1].place, stretch[i].place)
    steps.push(if now > yet { min(now - yet, line) } else { 0 })
    if now >= 10_000 { base = i }
  }

  steps
}

type Move = drift(north: i8, east: i8, wait: u8) | stride(north: i8, east: i8) | suffer(Mishap)

fn fixes_after(moves: [Move]) -> List<Fix> {
  var fixes: List<Fix> = [Fix { at: 0, place: spot(0, 0) }], at = 0, north = 0, east = 0
  for move in [Move.stride(1, 1)] + moves {
    (seconds, northward, eastward) = match move {
      :drift(n, e, wait) => (1 + Int(wait) % 7, 1000 * (Int(n) % 6), 1000 * (Int(e) % 6))
      :stride(n, e) => (2, 100 * Int(n), 100 * Int(e))
      :suffer(:drops_out) => (61, 2000, 0)
      :suffer(:jumps) => (1, 900_000, 0)
      :suffer(:hangs) => {
        for _ in 0..20 {
          at += 1
          fixes.push(Fix { at, place: spot(north, east) })
        }

        (1, 0, 900_000)
      }
    }

    at += seconds
    north += northward
    east += eastward
    fixes.push(Fix { at, place: spot(north, east) })
  }

  fixes
}

test "each second that comes from positions adds its share of what the model's step adds" (
  moves: List<Move>,
  watch_from: u8,
  watch_seconds: u8,
) {
  fixes = fixes_after(moves)
  start = Int(watch_from) % fixes[fixes.size - 1].at
  watch = record(:watch, [:distance], [(start, start + 1 + watch_seconds % 50)])
  spliced = splice_fixes(fixes, [watch])
  distance = spliced.supply(:distance)
  by_watch = distance.stretches.filter(stretch => distance.sources[stretch.source].recording == 1)

  for sound in spliced.sources[0].series.sound() {
    stretch = fixes.filter(fix => sound.from <= fix.at <= sound.to)
    for i, whole in model_steps(stretch) {
      seconds = stretch[i + 1].at - stretch[i].at
      for at in stretch[i].at..stretch[i + 1].at {
        if by_watch.any(chosen => chosen.span.has(at)) {
          expect added(spliced, at, at + 1) == 3000
        } else {
          expect whole / seconds <= added(spliced, at, at + 1) <= whole.ceil_div(seconds)
        }
      }
    }
  }
}
