import ./fixtures { alter, north, record }
import ./recording { Shift }

fn routed(name: Str, from: Int, to: Int, meters_off: Int = 0) -> Recording {
  var source = Recording { ..record(:watch, [:position], [(from, to)]), name }
  alter(edit source, :position, from, to, at => north(3 * at + meters_off))
  source
}

fn strap(from: Int, to: Int) -> Recording { record(:strap, [:heart_rate], [(from, to)]) }

// A strap that travels, though it has no position.
fn counting_strap(from: Int, to: Int) -> Recording { record(:strap, [:distance], [(from, to)]) }

fn names(recordings: [Recording]) -> Text {
  into_workouts(copy recordings).map(group => group.map(source => source.name).join("+")).join(" ")
}

test "recordings that overlap on one route belong together, in any order" {
  expect names([routed("b", 50, 300, 40), strap(20, 90), routed("a", 0, 100)]) == "a+strap+b"
  expect names([routed("b", 0, 100), routed("a", 0, 100)]) == "a+b"
}

test "a break of up to a quarter of an hour is still one workout" {
  expect names([routed("a", 0, 100), routed("b", 1000, 1100)]) == "a+b"
  expect names([routed("a", 0, 100), routed("b", 1001, 1100)]) == "a b"
}

test "somebody else's run stays out, at the same time or too far to reach" {
  expect names([routed("a", 0, 100), routed("b", 0, 100, 500)]) == "a b"
  expect names([routed("a", 0, 100), routed("b", 160, 300, 5000)]) == "a b"
}

test "two people who set out together and then part are apart" {
  var friend = routed("b", 0, 1000)
  alter(edit friend, :position, 600, 1000, at => north(1800 - 3 * (at - 600)))
  expect names([routed("a", 0, 1000), friend]) == "a b"
}

test "200 m is still together, and 201 m is apart" {
  expect names([routed("a", 0, 100), routed("b", 0, 100, 200)]) == "a+b"
  expect names([routed("a", 0, 100), routed("b", 0, 100, 201)]) == "a b"
}

test "a quarter of the time is still together, and a second more is apart" {
  from = each(1, 400, 750)
  (seconds, expected) = each((250, "a+b"), (251, "a b"))
  var friend = routed("b", 0, 1000, 190)
  alter(edit friend, :position, from, from + seconds - 1, at => north(3 * at + 210))
  expect names([routed("a", 0, 1000), friend]) == expected
}

test "across a break, it's 200 m plus what the slower sport's top speed allows" {
  // The nearest fixes are at 100 and 161, and the runner's own pace accounts for 183 m.
  (first, second, top_speed) = each(
    (Sport.running, Sport.running, 15),
    (Sport.running, Sport.other, 15),
    (Sport.biking, Sport.other, 40),
  )

  (over, expected) = each((-1, "a+b"), (1, "a b"))
  meters_off = 200 + top_speed * 61 - 183 + over
  expect names([
    Recording { ..routed("a", 99, 100), sport: first },
    Recording { ..routed("b", 160, 161, meters_off), sport: second },
  ]) == expected
}

// A run from 0 to 1000, which has a position only at the times when `is_logged` says so.
fn logged(name: Str, sport: Sport, is_logged: fn(Int) -> Bool) -> Recording {
  var source = Recording { ..routed(name, 0, 1000), sport }
  alter(edit source, :position, 0, 1000, at => if is_logged(at) { north(3 * at) } else { none })
  source
}

test "logging less often while apart doesn't hide that it was half of the time" {
  var friend = routed("b", 0, 1000)
  alter(edit friend, :position, 501, 1000, at => north(3 * at + 5000))
  expect names([logged("a", :running, at => at <= 500 or at % 10 == 0), friend]) == "a b"
}

test "over a quarter of the fixes is apart, even if they stand for less of the time" {
  var friend = routed("b", 0, 1000)
  alter(edit friend, :position, 901, 1000, at => north(3 * at + 250))
  expect names([logged("a", :running, at => at > 900 or at % 10 == 0), friend]) == "a b"
}

test "where two only partly overlap, it's a quarter of the time that they share" {
  (seconds, expected) = each((25, "a+b"), (26, "a b"))
  var friend = routed("b", 100, 300, 190)
  alter(edit friend, :position, 130, 129 + seconds, at => north(3 * at + 210))
  expect names([routed("a", 0, 200), friend]) == expected
}

test "across a break, the fixes that count are those of the nearest ten seconds" {
  // Those are from 90 to 100, less the one that jumps back.
  (last_far, expected) = each((91, "a+b"), (92, "a b"))
  var first = routed("a", 0, 100)
  alter(edit first, :position, 80, last_far, at => north(3 * at + 5000))
  expect names([first, routed("b", 160, 300)]) == expected
}

test "a device that logs slowly is seen to be apart, whichever recording comes first" {
  name = each("a", "c")
  other = Recording { ..routed("b", 0, 1000, 250), sport: :other }
  expect into_workouts([logged(name, :other, at => at % 30 == 0), other]).size == 2
}

// Moves the fixes after `from` 50 km away.
fn leave(edit source: Recording, from: Int) {
  places = Set.of(
    source.legs[0].samples
      .filter(sample => sample.get(:position) is not none)
      .map(sample => sample.at)
  )
  alter(edit source, :position, from + 1, 1000, at => if places.has(at) {
    north(3 * at + 50_000)
  } else {
    none
  })
}

test "somebody far away stays out if their fixes are over a minute apart" {
  var stranger = logged("b", :running, at => at % 120 == 0)
  leave(edit stranger, -1)
  expect names([routed("a", 0, 1000), stranger]) == "a b"
}

test "somebody who leaves stays out if their fixes then fall halfway between mine" {
  var friend = logged("b", :running, at => at % 30 == if at <= 300 { 0 } else { 15 })
  leave(edit friend, 300)
  expect names([logged("a", :running, at => at % 30 == 0), friend]) == "a b"
}

table Pace     | interval: Int {
  every_second | 1
  brisk        | 2
  steady       | 5
  sparing      | 10
}

type Tens = Int where 26 <= it <= 100

test "over a quarter of the time beyond 200 m is apart, however often the fixes come" (
  together: Pace,
  parted: Pace,
  tens_apart: Tens,
  start: u8,
  margin: u8,
  sport: Sport,
  is_first: Bool,
) {
  from = 10 * (Int(start) % (101 - tens_apart))
  to = from + 10 * tens_apart
  mine = logged(if is_first { "a" } else { "c" }, sport, at => {
    at % (if from < at <= to { parted.interval } else { together.interval }) == 0
  })

  var friend = Recording { ..routed("b", 0, 1000, 200 - Int(margin)), sport }
  expect into_workouts([mine, friend]).size == 1
  alter(edit friend, :position, from + 1, to, at => north(3 * at + 201 + margin))
  expect into_workouts([mine, friend]).size == 2
}

type Interval = Int where 1 <= it <= 120

test "somebody who is far away for most of the time stays out, whenever the fixes come" (
  mine: Interval,
  theirs: Interval,
  shift: u8,
  sport: Sport,
) {
  me = logged(each("a", "c"), sport, at => at % mine == 0)
  var friend = logged("b", sport, at => (if at <= 300 { at } else { at + shift }) % theirs == 0)
  expect into_workouts([me, friend]).size == 1
  leave(edit friend, 300)
  expect into_workouts([me, friend]).size == 2
}

test "a strap joins the run that it overlaps most, and doesn't bridge two" {
  expect names([routed("a", 0, 100), routed("b", 5, 200, 900), strap(10, 200)]) == "a b+strap"
}

test "two people's straps don't go together because they overlap each other most" {
  expect names([
    routed("ann", 0, 900),
    Recording { ..strap(0, 1100), name: "hers" },
    routed("bob", 300, 1200, 9000),
    Recording { ..strap(100, 1200), name: "his" },
  ]) == "ann+hers his+bob"
}

test "each strap goes with the run that it overlaps most, whatever other straps there are" (
  drawn: List<(u8, u8)>,
) {
  runs = [routed("a", 20, 200), routed("b", 90, 300, 9000)]
  var straps = List<Recording>()
  for i, (from, length) in drawn.first_items(4) {
    straps.push(Recording { ..strap(from, Int(from) + 21 + length), name: "{i}" })
  }

  workouts = into_workouts(runs + straps)
  expect workouts.size == 2
  for worn in straps {
    shared = runs.map(run => run.span().overlap(worn.span()))
    owner = if shared[0] >= shared[1] { "a" } else { "b" }
    expect workouts.any(
      group => [owner, worn.name].all(name => group.any(each => each.name == name))
    )
  }
}

test "a frozen position isn't taken for being somewhere else" {
  var watch = routed("a", 0, 1000)
  alter(edit watch, :position, 50, 1000, _ => north(150))
  expect names([watch, routed("b", 0, 1000)]) == "a+b"
}

test "fixes between a jump and the jump back are apart for all of their seconds" {
  var friend = routed("b", 0, 300)
  alter(edit friend, :position, 101, 209, at => if at % 10 == 0 {
    north(3 * at + 900)
  } else {
    none
  })

  // Mine come after dropouts meanwhile, so only the friend's can make up a quarter of the time.
  var mine = routed("a", 0, 300)
  alter(edit mine, :position, 101, 209, at => if at % 20 == 0 { north(3 * at) } else { none })
  expect names([mine, friend]) == "a b"
}

test "another sport is another workout, unless the route shows that its label is wrong" {
  expect names([routed("a", 0, 100), Recording { ..routed("b", 110, 200), sport: :biking }])
    == "a b"
  expect names([routed("a", 0, 100), ridden(counting_strap(0, 100))]) == "a strap"
  expect names([routed("a", 0, 100), Recording { ..routed("b", 0, 100), sport: :biking }]) == "a+b"
}

test "a sport doesn't conflict if one of the two doesn't travel, and they share a second" {
  expect names([routed("a", 0, 100), ridden(strap(99, 200))]) == "a+strap"
  expect names([routed("a", 0, 100), ridden(strap(100, 200))]) == "a strap"
}

test "the sport is that of the longest recording that names one" {
  ride = Recording { ..strap(0, 50), sport: :biking }
  expect sport_of([strap(0, 20), ride, Recording { ..strap(0, 99), sport: :other }]) == :biking
}

test "a travelling recording's sport comes first, if it names one" {
  ride = ridden(strap(0, 500))
  expect sport_of([ride, routed("a", 0, 100), ridden(routed("b", 0, 50))]) == :running
  expect sport_of([ride, Recording { ..routed("a", 0, 100), sport: :other }]) == :biking
}

type Town = Int where 0 <= it <= 2

test "each recording is in one workout, and no workout has two towns" (runs: List<(u8, Town?)>) {
  var recordings = List<Recording>()
  for (start, town) in runs.first_items(8) {
    from = Int(start)
    recordings.push(match town {
      some(number) => routed("{number}", from, from + 60, 50_000 * number)
      none => strap(from, from + 60)
    })
  }

  workouts = into_workouts(recordings)
  expect workouts.flat_map(group => group.map(source => source.name)).sorted()
    == recordings.map(source => source.name).sorted()
  for group in workouts {
    expect Set.of(group.map(source => source.name).filter(name => name != "strap")).size <= 1
  }
}

fn shifted(source: Recording) -> Recording {
  source.shifted(Shift { is_earlier: false, seconds: 0 })
}

fn ridden(source: Recording) -> Recording { Recording { ..source, sport: :biking } }

test "a shifted recording joins the closest, whatever their sports and however long the break" {
  expect names([routed("a", 0, 100), shifted(ridden(counting_strap(0, 100)))]) == "a+strap"
  expect names([routed("a", 0, 100), shifted(ridden(routed("b", 110, 200)))]) == "a+b"
  expect names([shifted(routed("a", 0, 100)), strap(2_000_000_000, 2_000_000_100)]) == "a+strap"
  expect names([shifted(routed("a", 0, 100))]) == "a"
}

test "the closest shares the most seconds, or else has the shortest break, or else starts first" {
  (from, to, expected) = each((50, 200, "a strap+b"), (0, 150, "a+strap b"), (50, 150, "a+strap b"))

  runs = [routed("a", 0, 100), routed("b", 100, 200, 9000)]
  expect names(runs + [shifted(ridden(counting_strap(from, to)))]) == expected

  (start, nearest) = each((2000, "a+strap b"), (2001, "a strap+b"))
  expect names([routed("a", 0, 100), routed("b", 4000, 4100), shifted(strap(start, start + 100))])
    == nearest
}

test "a recording shares no seconds with another during its dropout" {
  broken = record(:watch, [:position], [(0, 100), (5000, 5100)])
  expect names([broken, routed("b", 2000, 2100), shifted(strap(3100, 3200))]) == "watch b+strap"
}

test "a shifted recording that's with another already goes no further" {
  expect names([routed("a", 0, 100), shifted(routed("b", 2000, 2100)), strap(2000, 2100)])
    == "a b+strap"
}

test "shifted recordings go in the order in which they start, and one that's been joined stays" {
  (a, b, c) = (routed("a", 0, 100), routed("b", 3000, 3100), routed("c", 5000, 5100))
  expect names([c, shifted(b), shifted(a)]) == "a+b c"
  expect names([shifted(c), shifted(b), a]) == "a b+c"
  expect names([shifted(c), b, shifted(a)]) == "a+b+c"
}

test "a shift doesn't bring in somebody else's run, at the same time or too far to reach" {
  mine = Recording { ..routed("a", 0, 100), sport: each(Sport.all) }
  expect names([mine, shifted(routed("b", 0, 100, 500))]) == "a b"
  expect names([shifted(mine), shifted(routed("b", 2000, 2100, 50_000))]) == "a b"
}

test "a strap doesn't let a shifted recording into a run that it was apart from" {
  stranger = shifted(routed("b", 50, 200, 9000))
  expect names([routed("a", 0, 400), strap(0, 400), stranger]) == "a+strap b"
  expect names([routed("a", 0, 100), strap(0, 900), shifted(routed("b", 2000, 2100, 50_000))])
    == "a+strap b"
  expect names([
    shifted(routed("a", 0, 100)),
    strap(2000, 2100),
    shifted(routed("b", 4000, 4100, 90_000)),
  ]) == "a+strap b"
}

test "one that was apart from the closest doesn't go on to another day's run" {
  monday = Recording { ..strap(-86_400, -86_300), name: "monday" }
  expect names([monday, routed("a", 0, 100), shifted(routed("b", 0, 100, 500))]) == "monday a b"
}

// It starts in one of a few half hours, so that overlaps, long breaks and ties are all common.
data Drawn { half_hour: u8, start: u8, town: Town?, sport: Sport, is_shifted: Bool }

fn Drawn.span(self) -> (Int, Int) {
  from = 1800 * Int(@half_hour % 5) + 10 * Int(@start % 8)
  (from, from + 40)
}

// The towns are too far apart to get between in these hours.
fn Drawn.recording(self, number: Int) -> Recording {
  (from, to) = @span()
  source = match @town {
    some(town) => routed("", from, to, 500_000 * town)
    none => strap(from, to)
  }

  Recording { ..source, name: "{number}", sport: @sport }
}

// The numbers in each workout's names.
fn numbers(recordings: [Recording]) -> List<List<Int>> {
  into_workouts(copy recordings)
    .map(group => group.map(source => source.name.to_int() else panic("it isn't a number")))
}

test "shifted recordings are joined as a plain model of the rule joins them" (all: List<Drawn>) {
  drawn = all.first_items(7).sorted_by(each => each.span())
  unshifted = List.filled_by(drawn.size, i => drawn[i].recording(i))
  var expected = numbers(unshifted)
  for i, lone in drawn {
    if not lone.is_shifted or not expected.any(group => group == [i]) { continue }
    (from, to) = lone.span()
    others = List.filled_by(drawn.size, j => j).filter(j => j != i)
    closest = others.min_by(j => {
      (start, end) = drawn[j].span()
      shared = List.filled_by(40, k => from + k).count(second => start <= second < end)
      is_straps_run = lone.town is none and drawn[j].town is not none and shared > 0
      (not is_straps_run, -shared, max(max(start - to, from - end), 0), j)
    }) else continue

    home = expected.find_where(group => group.has(closest)) else panic("it's in no workout")
    if Set.of((expected[home] + [i]).filter_map(j => drawn[j].town)).size > 1 { continue }
    expected[home] = (expected[home] + [i]).sorted()
    expected.retain(group => group != [i])
  }

  found = numbers(List.filled_by(drawn.size, i => {
    if drawn[i].is_shifted { shifted(unshifted[i]) } else { unshifted[i] }
  }))

  expect found == expected.sorted()
  for group in found {
    expect Set.of(group.filter_map(i => drawn[i].town)).size <= 1
  }
}

// A phone whose fixes wander by a meter, a kilometer south of where the runner starts.
fn lying(name: Str, from: Int, to: Int) -> Recording {
  var source = Recording { ..record(:phone, [:position], [(from, to)]), name }
  alter(edit source, :position, from, to, at => north(at % 2 - 1000))
  source
}

// A recording that has the second that begins at 350, and may be minutes longer on each side.
data Around { earlier: u8, later: u8, sport: Sport }

fn Around.of(self, make: fn(Int, Int) -> Recording) -> Recording {
  Recording { ..make(350 - Int(@earlier), 351 + Int(@later)), sport: @sport }
}

test "what doesn't travel never splits a run, takes its strap or changes its sport" (
  straps: List<Around>,
  has_phone: Bool,
  left_behind: List<Around>,
) {
  watch = routed("watch", 300, 400)
  phones = [Recording { ..routed("phone", 200, 500), sport: :other }].filter(_ => has_phone)
  mine = [watch] + phones + straps.first_items(3).map(each => each.of(strap))
  others = left_behind.first_items(2).map(each => each.of((from, to) => lying("lying", from, to)))
  run = into_workouts(mine + others).first_where(group => group.has(watch)) else panic("it's lost")
  expect run.size == mine.size and mine.all(source => run.has(source))
  expect sport_of(run) == :running
}

test "a strap goes with a run before a phone that lay still, and with that if there's no run" {
  phone = lying("phone", 0, 300)
  expect names([phone, strap(0, 200), routed("watch", 199, 300)]) == "phone strap+watch"
  expect names([phone, strap(0, 200), routed("watch", 200, 300)]) == "phone+strap watch"
}

test "a shifted strap that's by itself goes with a run that it overlaps, before the closest" {
  // Its sport conflicts with the run's, and with that of the other phone that lay still.
  still = [Recording { ..lying("a", 0, 500), sport: :other }, lying("b", 200, 500)]
  expect names(still + [routed("run", 150, 300), shifted(ridden(counting_strap(10, 190)))])
    == "a+b strap+run"
}
