import ./crowd { Town, counting_strap, lying, names, ridden, routed, strap }

test "recordings that overlap on one route belong together, in any order" {
  expect names([routed("b", 50, 300, 40), strap(20, 90), routed("a", 0, 100)]) == "a+strap+b"
  expect names([routed("b", 0, 100), routed("a", 0, 100)]) == "a+b"
}

test "a break of up to a quarter of an hour is still one workout" {
  expect names([routed("a", 0, 100), routed("b", 1000, 1100)]) == "a+b"
  expect names([routed("a", 0, 100), routed("b", 1001, 1100)]) == "a b"
}

test "a strap joins the run that it overlaps most, and doesn't bridge two" {
  expect names([routed("a", 0, 100), routed("b", 5, 200, 900), strap(10, 200)]) == "a b+strap"
}

test "two people's straps don't go together because they overlap each other most" {
  expect names([
    routed("ann", 0, 900),
    Recording { ..strap(0, 1100), name: "hers" },
    routed("bob", 300, 1200, 9000),
    Recording { ..strap(100, 1200), name: "his" },
  ]) == "ann+hers his+bob"
}

test "each strap goes with the run that it overlaps most, whatever other straps there are" (
  drawn: List<(u8, u8)>,
) {
  runs = [routed("a", 20, 200), routed("b", 90, 300, 9000)]
  var straps = List<Recording>()
  for i, (from, length) in drawn.first_items(4) {
    straps.push(Recording { ..strap(from, Int(from) + 21 + length), name: "{i}" })
  }

  workouts = into_workouts(runs + straps)
  expect workouts.size == 2
  for worn in straps {
    shared = runs.map(run => run.span().overlap(worn.span()))
    owner = if shared[0] >= shared[1] { "a" } else { "b" }
    expect workouts.any(
      group => [owner, worn.name].all(name => group.any(each => each.name == name))
    )
  }
}

test "another sport is another workout, unless the route shows that its label is wrong" {
  expect names([routed("a", 0, 100), Recording { ..routed("b", 110, 200), sport: :biking }])
    == "a b"
  expect names([routed("a", 0, 100), ridden(counting_strap(0, 100))]) == "a strap"
  expect names([routed("a", 0, 100), Recording { ..routed("b", 0, 100), sport: :biking }]) == "a+b"
}

test "a sport doesn't conflict if one of the two doesn't travel, and they share a second" {
  expect names([routed("a", 0, 100), ridden(strap(99, 200))]) == "a+strap"
  expect names([routed("a", 0, 100), ridden(strap(100, 200))]) == "a strap"
}

test "the sport is that of the longest recording that names one" {
  ride = Recording { ..strap(0, 50), sport: :biking }
  expect sport_of([strap(0, 20), ride, Recording { ..strap(0, 99), sport: :other }]) == :biking
}

test "a travelling recording's sport comes first, if it names one" {
  ride = ridden(strap(0, 500))
  expect sport_of([ride, routed("a", 0, 100), ridden(routed("b", 0, 50))]) == :running
  expect sport_of([ride, Recording { ..routed("a", 0, 100), sport: :other }]) == :biking
}

test "each recording is in one workout, and no workout has two towns" (runs: List<(u8, Town?)>) {
  var recordings = List<Recording>()
  for (start, town) in runs.first_items(8) {
    from = Int(start)
    recordings.push(match town {
      some(number) => routed("{number}", from, from + 60, 50_000 * number)
      none => strap(from, from + 60)
    })
  }

  workouts = into_workouts(recordings)
  expect workouts.flat_map(group => group.map(source => source.name)).sorted()
    == recordings.map(source => source.name).sorted()
  for group in workouts {
    expect Set.of(group.map(source => source.name).filter(name => name != "strap")).size <= 1
  }
}

// A recording that has the second that begins at 350, and may be minutes longer on each side.
data Around { earlier: u8, later: u8, sport: Sport }

fn Around.of(self, make: fn(Int, Int) -> Recording) -> Recording {
  Recording { ..make(350 - Int(@earlier), 351 + Int(@later)), sport: @sport }
}

test "what doesn't travel never splits a run, takes its strap or changes its sport" (
  straps: List<Around>,
  has_phone: Bool,
  left_behind: List<Around>,
) {
  watch = routed("watch", 300, 400)
  phones = [Recording { ..routed("phone", 200, 500), sport: :other }].filter(_ => has_phone)
  mine = [watch] + phones + straps.first_items(3).map(each => each.of(strap))
  others = left_behind.first_items(2).map(each => each.of((from, to) => lying("lying", from, to)))
  run = into_workouts(mine + others).first_where(group => group.has(watch)) else panic("it's lost")
  expect run.size == mine.size and mine.all(source => run.has(source))
  expect sport_of(run) == :running
}

test "a strap goes with a run before a phone that lay still, and with that if there's no run" {
  phone = lying("phone", 0, 300)
  expect names([phone, strap(0, 200), routed("watch", 199, 300)]) == "phone strap+watch"
  expect names([phone, strap(0, 200), routed("watch", 200, 300)]) == "phone+strap watch"
}
