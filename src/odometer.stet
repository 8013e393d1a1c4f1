// Works out distance from positions. A receiver that stands still wanders, so the steps between its
// fixes can't just be added up. Only getting further from a base fix counts.
import ./measure { Value, difference, per_unit }
import ./series { Link, Series, advance }

// A fix that is this many millimeters from the base becomes the new base.
const base_radius = 10 * per_unit

// A distance counter that is sound at just the times when `route` is. The route's freezes have to
// be cut out already, so that each pause and fault shows as a break between its links.
pub fn from_positions(route: Series) -> Series {
  claim result.measure == :distance and has_same_spans(result.links, route.links)
  claim follows_rule(result.links, route.links)
  claim keeps_bounds(result.links, route.links)

  steps = route.links

  // The base is the first fix of steps[base], and `farthest` is how far from it the device has
  // been.
  var counted = List<Link>(), total = 0, base = 0, farthest = 0
  for i, step in steps {
    invariant 0 <= base <= i and counted.size == i
    invariant every j in 0..i { advance(counted[j]) == due(steps, j) }
    invariant base == base_after(steps, i).step and farthest == base_after(steps, i).farthest
    invariant counted[base..i].sum(link => advance(link)) <= farthest
    invariant every from in 0..i {
      if stands_still(steps, from, i) { base == from and farthest < base_radius }
    }

    if farthest >= base_radius or follows_break(steps, i) {
      base = i
      farthest = 0
    }

    // All three lengths are rounded, which can make the gain a millimeter longer than the step.
    reach = max(farthest, difference(steps[base].first, step.last))
    gain = min(reach - farthest, step.change())
    counted.push(Link { span: step.span, first: :amount(total), last: :amount(total + gain) })
    total += gain
    farthest = reach
  }

  Series(:distance, counted, route.faults)
}

fn follows_break(steps: [Link], index: Int) -> Bool {
  index > 0 and steps[index - 1].span.to != steps[index].span.from
}

// All that is claimed of `from_positions`.
pub spec fn is_counter_for(counter: [Link], steps: [Link]) -> Bool {
  opaque

  has_same_spans(counter, steps) and follows_rule(counter, steps) and keeps_bounds(counter, steps)
}

pub spec fn has_same_spans(counter: [Link], steps: [Link]) -> Bool {
  counter.size == steps.size and every i in 0..steps.size { counter[i].span == steps[i].span }
}

// Each step adds just what the rule says, so real movement is counted.
spec fn follows_rule(counter: [Link], steps: [Link]) -> Bool {
  counter.size == steps.size and every i in 0..steps.size { advance(counter[i]) == due(steps, i) }
}

// Whatever the rule is, no step adds more than its straight line or less than nothing, and standing
// still adds under 10 m.
spec fn keeps_bounds(counter: [Link], steps: [Link]) -> Bool {
  counter.size == steps.size
    and (every i in 0..steps.size {
      0 <= advance(counter[i]) <= line(steps[i].first, steps[i].last)
    })
    and every to in 0..=steps.size {
      every from in 0..to {
        if stands_still(steps, from, to) { counter[from..to].sum(link => advance(link)) < 10_000 }
      }
    }
}

// The base is the first fix of steps[step], and the device has been `farthest` from it.
spec data Base { step: Int, farthest: Int }

// A step adds as much as it takes the device further from the base than it has yet been, but never
// more than its own length.
pub spec fn due(steps: [Link], index: Int) -> Int {
  if not (0 <= index < steps.size) { return 0 }
  base = renewed(base_after(steps, index), steps, index)
  further = line(steps[base.step].first, steps[index].last) - base.farthest
  min(max(further, 0), line(steps[index].first, steps[index].last))
}

spec fn base_after(steps: [Link], count: Int) -> Base {
  claim 0 <= result.step <= max(count, 0)
  decreases max(count, 0)

  if not (0 < count <= steps.size) { return Base { step: 0, farthest: 0 } }
  base = renewed(base_after(steps, count - 1), steps, count - 1)
  reach = line(steps[base.step].first, steps[count - 1].last)
  Base { step: base.step, farthest: max(base.farthest, reach) }
}

// A fix becomes the base if it's 10 m or more from the last one, or if it begins a stretch.
spec fn renewed(base: Base, steps: [Link], index: Int) -> Base {
  is_unbroken = 0 < index < steps.size and steps[index - 1].span.to == steps[index].span.from
  if is_unbroken and base.farthest < 10_000 { base } else { Base { step: index, farthest: 0 } }
}

// The straight line between two fixes, in millimeters.
pub spec fn line(a: Value, b: Value) -> Int { known_difference(a, b) else 0 }

// To a proof this is none if `difference` panics, so a claim can use it on any two values.
fn known_difference(a: Value, b: Value) -> Size? { difference(a, b) }

// steps[from..to] begin a stretch and are unbroken, and every fix is under 10 m from the first.
pub spec fn stands_still(steps: [Link], from: Int, to: Int) -> Bool {
  0 <= from < to <= steps.size
    and (from == 0 or steps[from - 1].span.to != steps[from].span.from)
    and (every i in from + 1..to { steps[i - 1].span.to == steps[i].span.from })
    and (every i in from..to { line(steps[from].first, steps[i].last) < 10_000 })
}
