// Works out distance from positions. A receiver that stands still wanders, so the steps between its
// fixes can't just be added up. Only getting further from a base fix counts.
import ./measure { difference, per_unit }
import ./series { Link, Series, advance }

// A fix that is this many millimeters from the base becomes the new base.
const base_radius = 10 * per_unit

// A distance counter that is sound at just the times when `route` is. The route's freezes have to
// be cut out already, so that each pause and fault shows as a break between its links.
pub fn from_positions(route: Series) -> Series {
  claim result.links.size == route.links.size
  claim every i in 0..route.links.size {
    result.links[i].span == route.links[i].span
      and 0 <= advance(result.links[i]) <= difference(route.links[i].first, route.links[i].last)
  }

  claim every to in 0..=route.links.size {
    every from in 0..to {
      if stands_still(route.links, from, to) {
        result.links[from..to].sum(link => advance(link)) < 10_000
      }
    }
  }

  steps = route.links

  // The base is the first fix of steps[base], and `farthest` is how far from it the device has
  // been.
  var counted = List<Link>(), total = 0, base = 0, farthest = 0
  for i, step in steps {
    invariant 0 <= base <= i and counted.size == i
    invariant counted[base..i].sum(link => advance(link)) <= farthest
    invariant every from in 0..i {
      if stands_still(steps, from, i) { base == from and farthest < base_radius }
    }

    if farthest >= base_radius or follows_break(steps, i) {
      base = i
      farthest = 0
    }

    // All three lengths are rounded, which can make the gain a millimeter longer than the step.
    reach = max(farthest, difference(steps[base].first, step.last))
    gain = min(reach - farthest, step.change())
    counted.push(Link { span: step.span, first: :amount(total), last: :amount(total + gain) })
    total += gain
    farthest = reach
  }

  Series(:distance, counted, route.faults)
}

fn follows_break(steps: [Link], index: Int) -> Bool {
  index > 0 and steps[index - 1].span.to != steps[index].span.from
}

// steps[from..to] begin a stretch and are unbroken, and every fix is under 10 m from the first.
spec fn stands_still(steps: [Link], from: Int, to: Int) -> Bool {
  0 <= from < to <= steps.size
    and (from == 0 or steps[from - 1].span.to != steps[from].span.from)
    and (every i in from + 1..to { steps[i - 1].span.to == steps[i].span.from })
    and (every i in from..to { difference(steps[from].first, steps[i].last) < 10_000 })
}
