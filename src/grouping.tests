import ./crowd { Town, counting_strap, lying, names, ridden, routed, strap }

test "recordings that overlap on one route belong together, in any order" {
  expect names([routed("b", 50, 300, 40), strap(20, 90), routed("a", 0, 100)]) == "a+strap+b"
  expect names([routed("b", 0, 100), routed("a", 0, 100)]) == "a+b"
}

test "a break of up to a quarter of an hour is still one workout" {
  expect names([routed("a", 0, 100), routed("b", 1000, 1100)]) == "a+b"
  expect names([routed("a", 0, 100), routed("b", 1001, 1100)]) == "a b"
}

test "another sport is another workout, unless the route shows that its label is wrong" {
  expect names([routed("a", 0, 100), Recording { ..routed("b", 110, 200), sport: :biking }])
    == "a b"
  expect names([routed("a", 0, 100), ridden(counting_strap(0, 100))]) == "a strap"
  expect names([routed("a", 0, 100), Recording { ..routed("b", 0, 100), sport: :biking }]) == "a+b"
}

test "a sport doesn't conflict if one of the two doesn't travel, and they share a second" {
  expect names([routed("a", 0, 100), ridden(strap(99, 200))]) == "a+strap"
  expect names([routed("a", 0, 100), ridden(strap(100, 200))]) == "a strap"
}

test "the sport is that of the longest recording that names one" {
  ride = Recording { ..strap(0, 50), sport: :biking }
  expect sport_of([strap(0, 20), ride, Recording { ..strap(0, 99), sport: :other }]) == :biking
}

test "a travelling recording's sport comes first, if it names one" {
  ride = ridden(strap(0, 500))
  expect sport_of([ride, routed("a", 0, 100), ridden(routed("b", 0, 50))]) == :running
  expect sport_of([ride, Recording { ..routed("a", 0, 100), sport: :other }]) == :biking
}

test "each recording is in one workout, and no workout has two towns" (runs: List<(u8, Town?)>) {
  var recordings = List<Recording>()
  for (start, town) in runs.first_items(8) {
    from = Int(start)
    recordings.push(match town {
      some(number) => routed("{number}", from, from + 60, 50_000 * number)
      none => strap(from, from + 60)
    })
  }

  workouts = into_workouts(recordings)
  expect workouts.flat_map(group => group.map(source => source.name)).sorted()
    == recordings.map(source => source.name).sorted()
  for group in workouts {
    expect Set.of(group.map(source => source.name).filter(name => name != "strap")).size <= 1
  }
}

// A recording that has the second that begins at 350, and may be minutes longer on each side.
data Around { earlier: u8, later: u8, sport: Sport }

fn Around.of(self, make: fn(Int, Int) -> Recording) -> Recording {
  Recording { ..make(350 - Int(@earlier), 351 + Int(@later)), sport: @sport }
}

test "what doesn't travel never splits a run, takes its strap or changes its sport" (
  straps: List<Around>,
  has_phone: Bool,
  left_behind: List<Around>,
) {
  watch = routed("watch", 300, 400)
  phones = [Recording { ..routed("phone", 200, 500), sport: :other }].filter(_ => has_phone)
  mine = [watch] + phones + straps.first_items(3).map(each => each.of(strap))
  others = left_behind.first_items(2).map(each => each.of((from, to) => lying("lying", from, to)))
  run = into_workouts(mine + others).first_where(group => group.has(watch)) else panic("it's lost")
  expect run.size == mine.size and mine.all(source => run.has(source))
  expect sport_of(run) == :running
}
