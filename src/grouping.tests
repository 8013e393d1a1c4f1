import ./fixtures { alter, north, record }

fn routed(name: Str, from: Int, to: Int, meters_off: Int = 0) -> Recording {
  var source = Recording { ..record(:watch, [:position], [(from, to)]), name }
  alter(edit source, :position, from, to, at => north(3 * at + meters_off))
  source
}

fn strap(from: Int, to: Int) -> Recording { record(:strap, [:heart_rate], [(from, to)]) }

fn names(recordings: [Recording]) -> Text {
  into_workouts(copy recordings).map(group => group.map(source => source.name).join("+")).join(" ")
}

test "recordings that overlap on one route belong together, in any order" {
  expect names([routed("b", 50, 300, 40), strap(20, 90), routed("a", 0, 100)]) == "a+strap+b"
  expect names([routed("b", 0, 100), routed("a", 0, 100)]) == "a+b"
}

test "a break of up to a quarter of an hour is still one workout" {
  expect names([routed("a", 0, 100), routed("b", 1000, 1100)]) == "a+b"
  expect names([routed("a", 0, 100), routed("b", 1001, 1100)]) == "a b"
}

test "somebody else's run stays out, at the same time or too far to reach" {
  expect names([routed("a", 0, 100), routed("b", 0, 100, 500)]) == "a b"
  expect names([routed("a", 0, 100), routed("b", 160, 300, 5000)]) == "a b"
}

test "two people who set out together and then part are apart" {
  var friend = routed("b", 0, 1000)
  alter(edit friend, :position, 600, 1000, at => north(1800 - 3 * (at - 600)))
  expect names([routed("a", 0, 1000), friend]) == "a b"
}

test "200 m is still together, and 201 m is apart" {
  expect names([routed("a", 0, 100), routed("b", 0, 100, 200)]) == "a+b"
  expect names([routed("a", 0, 100), routed("b", 0, 100, 201)]) == "a b"
}

test "a quarter of the time is still together, and a second more is apart" {
  from = each(1, 400, 750)
  (seconds, expected) = each((250, "a+b"), (251, "a b"))
  var friend = routed("b", 0, 1000, 190)
  alter(edit friend, :position, from, from + seconds - 1, at => north(3 * at + 210))
  expect names([routed("a", 0, 1000), friend]) == expected
}

test "across a break, it's 200 m plus what the slower sport's top speed allows" {
  // The nearest fixes are at 100 and 161, and the runner's own pace accounts for 183 m.
  (first, second, top_speed) = each(
    (Sport.running, Sport.running, 15),
    (Sport.running, Sport.other, 15),
    (Sport.biking, Sport.other, 40),
  )

  (over, expected) = each((-1, "a+b"), (1, "a b"))
  meters_off = 200 + top_speed * 61 - 183 + over
  expect names([
    Recording { ..routed("a", 99, 100), sport: first },
    Recording { ..routed("b", 160, 161, meters_off), sport: second },
  ]) == expected
}

test "a strap joins the run that it overlaps most, and doesn't bridge two" {
  expect names([routed("a", 0, 100), routed("b", 5, 200, 900), strap(10, 200)]) == "a b+strap"
}

test "a frozen position isn't taken for being somewhere else" {
  var watch = routed("a", 0, 1000)
  alter(edit watch, :position, 50, 1000, _ => north(150))
  expect names([watch, routed("b", 0, 1000)]) == "a+b"
}

test "another sport is another workout, unless the route shows that its label is wrong" {
  expect names([routed("a", 0, 100), Recording { ..routed("b", 110, 200), sport: :biking }])
    == "a b"
  expect names([routed("a", 0, 100), Recording { ..strap(0, 100), sport: :biking }]) == "a strap"
  expect names([routed("a", 0, 100), Recording { ..routed("b", 0, 100), sport: :biking }]) == "a+b"
}

test "the sport is that of the longest recording that names one" {
  ride = Recording { ..strap(0, 50), sport: :biking }
  expect sport_of([strap(0, 20), ride, Recording { ..strap(0, 99), sport: :other }]) == :biking
}

type Town = Int where 0 <= it <= 2

test "each recording is in one workout, and no workout has two towns" (runs: List<(u8, Town?)>) {
  var recordings = List<Recording>()
  for (start, town) in runs.first_items(8) {
    from = Int(start)
    recordings.push(match town {
      some(number) => routed("{number}", from, from + 60, 50_000 * number)
      none => strap(from, from + 60)
    })
  }

  workouts = into_workouts(recordings)
  expect workouts.flat_map(group => group.map(source => source.name)).sorted()
    == recordings.map(source => source.name).sorted()
  for group in workouts {
    expect Set.of(group.map(source => source.name).filter(name => name != "strap")).size <= 1
  }
}
