import ./crowd { names, routed }
import ./fixtures { alter, north }
import ./grouping { into_workouts }

test "somebody else's run stays out, at the same time or too far to reach" {
  expect names([routed("a", 0, 100), routed("b", 0, 100, 500)]) == "a b"
  expect names([routed("a", 0, 100), routed("b", 160, 300, 5000)]) == "a b"
}

test "two people who set out together and then part are apart" {
  var friend = routed("b", 0, 1000)
  alter(edit friend, :position, 600, 1000, at => north(1800 - 3 * (at - 600)))
  expect names([routed("a", 0, 1000), friend]) == "a b"
}

test "200 m is still together, and 201 m is apart" {
  expect names([routed("a", 0, 100), routed("b", 0, 100, 200)]) == "a+b"
  expect names([routed("a", 0, 100), routed("b", 0, 100, 201)]) == "a b"
}

test "a quarter of the time is still together, and a second more is apart" {
  from = each(1, 400, 750)
  (seconds, expected) = each((250, "a+b"), (251, "a b"))
  var friend = routed("b", 0, 1000, 190)
  alter(edit friend, :position, from, from + seconds - 1, at => north(3 * at + 210))
  expect names([routed("a", 0, 1000), friend]) == expected
}

test "across a break, it's 200 m plus what the slower sport's top speed allows" {
  // The nearest fixes are at 100 and 161, and the runner's own pace accounts for 183 m.
  (first, second, top_speed) = each(
    (Sport.running, Sport.running, 15),
    (Sport.running, Sport.other, 15),
    (Sport.biking, Sport.other, 40),
  )

  (over, expected) = each((-1, "a+b"), (1, "a b"))
  meters_off = 200 + top_speed * 61 - 183 + over
  expect names([
    Recording { ..routed("a", 99, 100), sport: first },
    Recording { ..routed("b", 160, 161, meters_off), sport: second },
  ]) == expected
}

// A run from 0 to 1000, which has a position only at the times when `is_logged` says so.
fn logged(name: Str, sport: Sport, is_logged: fn(Int) -> Bool) -> Recording {
  var source = Recording { ..routed(name, 0, 1000), sport }
  alter(edit source, :position, 0, 1000, at => if is_logged(at) { north(3 * at) } else { none })
  source
}

test "logging less often while apart doesn't hide that it was half of the time" {
  var friend = routed("b", 0, 1000)
  alter(edit friend, :position, 501, 1000, at => north(3 * at + 5000))
  expect names([logged("a", :running, at => at <= 500 or at % 10 == 0), friend]) == "a b"
}

test "over a quarter of the fixes is apart, even if they stand for less of the time" {
  var friend = routed("b", 0, 1000)
  alter(edit friend, :position, 901, 1000, at => north(3 * at + 250))
  expect names([logged("a", :running, at => at > 900 or at % 10 == 0), friend]) == "a b"
}

test "where two only partly overlap, it's a quarter of the time that they share" {
  (seconds, expected) = each((25, "a+b"), (26, "a b"))
  var friend = routed("b", 100, 300, 190)
  alter(edit friend, :position, 130, 129 + seconds, at => north(3 * at + 210))
  expect names([routed("a", 0, 200), friend]) == expected
}

test "across a break, the fixes that count are those of the nearest ten seconds" {
  // Those are from 90 to 100, less the one that jumps back.
  (last_far, expected) = each((91, "a+b"), (92, "a b"))
  var first = routed("a", 0, 100)
  alter(edit first, :position, 80, last_far, at => north(3 * at + 5000))
  expect names([first, routed("b", 160, 300)]) == expected
}

test "a device that logs slowly is seen to be apart, whichever recording comes first" {
  name = each("a", "c")
  other = Recording { ..routed("b", 0, 1000, 250), sport: :other }
  expect into_workouts([logged(name, :other, at => at % 30 == 0), other]).size == 2
}

// Moves the fixes after `from` 50 km away.
fn leave(edit source: Recording, from: Int) {
  places = Set.of(
    source.legs[0].samples
      .filter(sample => sample.get(:position) is not none)
      .map(sample => sample.at)
  )
  alter(edit source, :position, from + 1, 1000, at => if places.has(at) {
    north(3 * at + 50_000)
  } else {
    none
  })
}

test "somebody far away stays out if their fixes are over a minute apart" {
  var stranger = logged("b", :running, at => at % 120 == 0)
  leave(edit stranger, -1)
  expect names([routed("a", 0, 1000), stranger]) == "a b"
}

test "somebody who leaves stays out if their fixes then fall halfway between mine" {
  var friend = logged("b", :running, at => at % 30 == if at <= 300 { 0 } else { 15 })
  leave(edit friend, 300)
  expect names([logged("a", :running, at => at % 30 == 0), friend]) == "a b"
}

table Pace     | interval: Int {
  every_second | 1
  brisk        | 2
  steady       | 5
  sparing      | 10
}

type Tens = Int where 26 <= it <= 100

test "over a quarter of the time beyond 200 m is apart, however often the fixes come" (
  together: Pace,
  parted: Pace,
  tens_apart: Tens,
  start: u8,
  margin: u8,
  sport: Sport,
  is_first: Bool,
) {
  from = 10 * (Int(start) % (101 - tens_apart))
  to = from + 10 * tens_apart
  mine = logged(if is_first { "a" } else { "c" }, sport, at => {
    at % (if from < at <= to { parted.interval } else { together.interval }) == 0
  })

  var friend = Recording { ..routed("b", 0, 1000, 200 - Int(margin)), sport }
  expect into_workouts([mine, friend]).size == 1
  alter(edit friend, :position, from + 1, to, at => north(3 * at + 201 + margin))
  expect into_workouts([mine, friend]).size == 2
}

type Interval = Int where 1 <= it <= 120

test "somebody who is far away for most of the time stays out, whenever the fixes come" (
  mine: Interval,
  theirs: Interval,
  shift: u8,
  sport: Sport,
) {
  me = logged(each("a", "c"), sport, at => at % mine == 0)
  var friend = logged("b", sport, at => (if at <= 300 { at } else { at + shift }) % theirs == 0)
  expect into_workouts([me, friend]).size == 1
  leave(edit friend, 300)
  expect into_workouts([me, friend]).size == 2
}

test "a frozen position isn't taken for being somewhere else" {
  var watch = routed("a", 0, 1000)
  alter(edit watch, :position, 50, 1000, _ => north(150))
  expect names([watch, routed("b", 0, 1000)]) == "a+b"
}

test "fixes between a jump and the jump back are apart for all of their seconds" {
  var friend = routed("b", 0, 300)
  alter(edit friend, :position, 101, 209, at => if at % 10 == 0 {
    north(3 * at + 900)
  } else {
    none
  })

  // Mine come after dropouts meanwhile, so only the friend's can make up a quarter of the time.
  var mine = routed("a", 0, 300)
  alter(edit mine, :position, 101, 209, at => if at % 20 == 0 { north(3 * at) } else { none })
  expect names([mine, friend]) == "a b"
}
