import ./crowd { lying, names, routed, strap }
import ./grouping { into_workouts }

test "a strap joins the run that it overlaps most, and doesn't bridge two" {
  expect names([routed("a", 0, 100), routed("b", 5, 200, 900), strap(10, 200)]) == "a b+strap"
}

test "two people's straps don't go together because they overlap each other most" {
  expect names([
    routed("ann", 0, 900),
    Recording { ..strap(0, 1100), name: "hers" },
    routed("bob", 300, 1200, 9000),
    Recording { ..strap(100, 1200), name: "his" },
  ]) == "ann+hers his+bob"
}

test "each strap goes with the run that it overlaps most, whatever other straps there are" (
  drawn: List<(u8, u8)>,
) {
  runs = [routed("a", 20, 200), routed("b", 90, 300, 9000)]
  var straps = List<Recording>()
  for i, (from, length) in drawn.first_items(4) {
    straps.push(Recording { ..strap(from, Int(from) + 21 + length), name: "{i}" })
  }

  workouts = into_workouts(runs + straps)
  expect workouts.size == 2
  for worn in straps {
    shared = runs.map(run => run.span().overlap(worn.span()))
    owner = if shared[0] >= shared[1] { "a" } else { "b" }
    expect workouts.any(
      group => [owner, worn.name].all(name => group.any(each => each.name == name))
    )
  }
}

test "a strap goes with a run before a phone that lay still, and with that if there's no run" {
  phone = lying("phone", 0, 300)
  expect names([phone, strap(0, 200), routed("watch", 199, 300)]) == "phone strap+watch"
  expect names([phone, strap(0, 200), routed("watch", 200, 300)]) == "phone+strap watch"
}
