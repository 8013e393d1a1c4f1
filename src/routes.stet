// Tells from two recordings' positions whether one person can have made both.
import ./measure { Value, difference, per_unit }
import ./recording { Recording }
import ./series
import ./sport { Sport }

// Two receivers on one runner agree to within this many meters.
const same_place_meters = 200

// Fixes are compared if they're within this many seconds of being the closest in time.
const comparable_seconds = 10

// A fix stands for the `seconds` since the one before it, or after a break, just for its own.
pub data Fix { at: Int, seconds: Int, place: Value }

// Only fixes that have moved, and not by a jump, are evidence. A frozen one would seem to be apart.
// Each step is judged by itself, so the fixes between a jump and what undoes it still count.
pub fn fixes(source: Recording) -> List<Fix> {
  series.position_steps(source, :other).filter_map(step => {
    link = step.link
    if link.first == link.last { return none }
    wait = link.span.seconds()
    is_sound = not step.is_broken and not step.is_jump
    if not is_sound and link.change() > Sport.other.top_speed * wait * per_unit { return none }
    Fix { at: link.span.to, seconds: if is_sound { wait } else { 1 }, place: link.last }
  })
}

// Either route may be the one that shows it, since the two can be logged at different rates.
pub fn were_apart(a: [Fix], b: [Fix], top_speed: Int) -> Bool {
  require not a.is_empty() and not b.is_empty()

  strays_from(a, b, top_speed) or strays_from(b, a, top_speed)
}

// Whether a's fixes are too far from b's for one person to have made both. Those that are closest
// in time show it best, but they may all be from one part of the time that the two routes share.
fn strays_from(a: [Fix], b: [Fix], top_speed: Int) -> Bool {
  pairs = a.map(fix => (fix, nearest_in_time(b, fix.at)))
  least_wait = pairs.map(((x, y)) => (x.at - y.at).abs()).min() else panic("a route has a fix")
  closest = pairs.filter(((x, y)) => (x.at - y.at).abs() <= least_wait + comparable_seconds)
  meanwhile = pairs.filter(((x, _)) => b[0].at <= x.at <= b[b.size - 1].at)
  are_often_far(closest, top_speed) or are_often_far(meanwhile, top_speed)
}

// Whether over a quarter of the pairs are too far apart, by number or by their first fixes' time.
fn are_often_far(pairs: [(Fix, Fix)], top_speed: Int) -> Bool {
  far = pairs.filter(((x, y)) => {
    difference(x.place, y.place) > (same_place_meters + top_speed * (x.at - y.at).abs()) * per_unit
  })

  4 * far.size > pairs.size or 4 * far.sum(((x, _)) => x.seconds) > pairs.sum(((x, _)) => x.seconds)
}

fn nearest_in_time(route: [Fix], at: Int) -> Fix {
  require not route.is_empty()

  next = route.partition_point(fix => fix.at < at)
  if next == 0 { return route[0] }
  if next == route.size or at - route[next - 1].at <= route[next].at - at {
    route[next - 1]
  } else {
    route[next]
  }
}
