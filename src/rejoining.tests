import ./crowd { Town, counting_strap, lying, names, ridden, routed, shifted, strap }
import ./fixtures { record }
import ./grouping { into_workouts }
import ./sport { Sport }

test "a shifted recording joins the closest, whatever their sports and however long the break" {
  expect names([routed("a", 0, 100), shifted(ridden(counting_strap(0, 100)))]) == "a+strap"
  expect names([routed("a", 0, 100), shifted(ridden(routed("b", 110, 200)))]) == "a+b"
  expect names([shifted(routed("a", 0, 100)), strap(2_000_000_000, 2_000_000_100)]) == "a+strap"
  expect names([shifted(routed("a", 0, 100))]) == "a"
}

test "the closest shares the most seconds, or else has the shortest break, or else starts first" {
  (from, to, expected) = each((50, 200, "a strap+b"), (0, 150, "a+strap b"), (50, 150, "a+strap b"))

  runs = [routed("a", 0, 100), routed("b", 100, 200, 9000)]
  expect names(runs + [shifted(ridden(counting_strap(from, to)))]) == expected

  (start, nearest) = each((2000, "a+strap b"), (2001, "a strap+b"))
  expect names([routed("a", 0, 100), routed("b", 4000, 4100), shifted(strap(start, start + 100))])
    == nearest
}

test "a recording shares no seconds with another during its dropout" {
  broken = record(:watch, [:position], [(0, 100), (5000, 5100)])
  expect names([broken, routed("b", 2000, 2100), shifted(strap(3100, 3200))]) == "watch b+strap"
}

test "a shifted recording that's with another already goes no further" {
  expect names([routed("a", 0, 100), shifted(routed("b", 2000, 2100)), strap(2000, 2100)])
    == "a b+strap"
}

test "shifted recordings go in the order in which they start, and one that's been joined stays" {
  (a, b, c) = (routed("a", 0, 100), routed("b", 3000, 3100), routed("c", 5000, 5100))
  expect names([c, shifted(b), shifted(a)]) == "a+b c"
  expect names([shifted(c), shifted(b), a]) == "a b+c"
  expect names([shifted(c), b, shifted(a)]) == "a+b+c"
}

test "a shift doesn't bring in somebody else's run, at the same time or too far to reach" {
  mine = Recording { ..routed("a", 0, 100), sport: each(Sport.all) }
  expect names([mine, shifted(routed("b", 0, 100, 500))]) == "a b"
  expect names([shifted(mine), shifted(routed("b", 2000, 2100, 50_000))]) == "a b"
}

test "a strap doesn't let a shifted recording into a run that it was apart from" {
  stranger = shifted(routed("b", 50, 200, 9000))
  expect names([routed("a", 0, 400), strap(0, 400), stranger]) == "a+strap b"
  expect names([routed("a", 0, 100), strap(0, 900), shifted(routed("b", 2000, 2100, 50_000))])
    == "a+strap b"
  expect names([
    shifted(routed("a", 0, 100)),
    strap(2000, 2100),
    shifted(routed("b", 4000, 4100, 90_000)),
  ]) == "a+strap b"
}

test "one that was apart from the closest doesn't go on to another day's run" {
  monday = Recording { ..strap(-86_400, -86_300), name: "monday" }
  expect names([monday, routed("a", 0, 100), shifted(routed("b", 0, 100, 500))]) == "monday a b"
}

test "a shifted strap that's by itself goes with a run that it overlaps, before the closest" {
  // Its sport conflicts with the run's, and with that of the other phone that lay still.
  still = [Recording { ..lying("a", 0, 500), sport: :other }, lying("b", 200, 500)]
  expect names(still + [routed("run", 150, 300), shifted(ridden(counting_strap(10, 190)))])
    == "a+b strap+run"
}

// It starts in one of a few half hours, so that overlaps, long breaks and ties are all common.
data Drawn { half_hour: u8, start: u8, town: Town?, sport: Sport, is_shifted: Bool }

fn Drawn.span(self) -> (Int, Int) {
  from = 1800 * Int(@half_hour % 5) + 10 * Int(@start % 8)
  (from, from + 40)
}

// The towns are too far apart to get between in these hours.
fn Drawn.recording(self, number: Int) -> Recording {
  (from, to) = @span()
  source = match @town {
    some(town) => routed("", from, to, 500_000 * town)
    none => strap(from, to)
  }

  Recording { ..source, name: "{number}", sport: @sport }
}

// The numbers in each workout's names.
fn numbers(recordings: [Recording]) -> List<List<Int>> {
  into_workouts(copy recordings)
    .map(group => group.map(source => source.name.to_int() else panic("it isn't a number")))
}

test "shifted recordings are joined as a plain model of the rule joins them" (all: List<Drawn>) {
  drawn = all.first_items(7).sorted_by(each => each.span())
  unshifted = List.filled_by(drawn.size, i => drawn[i].recording(i))
  var expected = numbers(unshifted)
  for i, lone in drawn {
    if not lone.is_shifted or not expected.any(group => group == [i]) { continue }
    (from, to) = lone.span()
    others = List.filled_by(drawn.size, j => j).filter(j => j != i)
    closest = others.min_by(j => {
      (start, end) = drawn[j].span()
      shared = List.filled_by(40, k => from + k).count(second => start <= second < end)
      is_straps_run = lone.town is none and drawn[j].town is not none and shared > 0
      (not is_straps_run, -shared, max(max(start - to, from - end), 0), j)
    }) else continue

    home = expected.find_where(group => group.has(closest)) else panic("it's in no workout")
    if Set.of((expected[home] + [i]).filter_map(j => drawn[j].town)).size > 1 { continue }
    expected[home] = (expected[home] + [i]).sorted()
    expected.retain(group => group != [i])
  }

  found = numbers(List.filled_by(drawn.size, i => {
    if drawn[i].is_shifted { shifted(unshifted[i]) } else { unshifted[i] }
  }))

  expect found == expected.sorted()
  for group in found {
    expect Set.of(group.filter_map(i => drawn[i].town)).size <= 1
  }
}
