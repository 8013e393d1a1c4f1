// Works out distance from positions. A receiver that stands still wanders, so the steps between its
// fixes can't just be added up. Only getting further from a base fix counts.
import ./measure { difference, per_unit }
import ./series { Link, Series }

// A fix that is this many millimeters from the base becomes the new base.
const base_radius = 10 * per_unit

// A distance counter that is sound at just the times when `route` is. The route's freezes have to
// be cut out already, so that each pause and fault shows as a break between its links.
pub fn from_positions(route: Series) -> Series {
  steps = route.links

  // The base is the first fix of steps[base], and `farthest` is how far from it the device has
  // been.
  var counted = List<Link>(), total = 0, base = 0, farthest = 0
  for i, step in steps {
    if farthest >= base_radius or follows_break(steps, i) {
      base = i
      farthest = 0
    }

    // All three lengths are rounded, which can make the gain a millimeter longer than the step.
    reach = max(farthest, difference(steps[base].first, step.last))
    gain = min(reach - farthest, step.change())
    counted.push(Link { span: step.span, first: :amount(total), last: :amount(total + gain) })
    total += gain
    farthest = reach
  }

  Series { measure: :distance, links: counted, faults: route.faults }
}

fn follows_break(steps: [Link], index: Int) -> Bool {
  index > 0 and steps[index - 1].span.to != steps[index].span.from
}
