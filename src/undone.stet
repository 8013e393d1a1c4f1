// Finds the times when a device went wrong in one step and came right in another: a jump of
// position and the jump back, or a counter's fall and its climb back. The steps between those two
// can look sound, since they're all off by the same amount.
import ./measure { Measure, difference }
import ./odometer { line }
import ./series { Step }

// What undoes a step ends at most this many seconds after that step began.
const longest_astray = 120

// steps[last] is the first to come back from steps[first], within 120 s and with no break. A
// counter has to gain as much there as it fell.
pub spec fn undoes(steps: [Step], measure: Measure, first: Int, last: Int) -> Bool {
  0 <= first <= last < steps.size
    and (steps[first].is_fall or (steps[first].is_jump and measure == :position))
    and (every i in first..=last {
      not steps[i].is_broken
        and steps[i].link.span.to - steps[first].link.span.from <= 120
        and comes_back(steps[first], steps[i]) == (i == last)
    })
    and (not steps[first].is_fall or length(steps[last]) >= length(steps[first]))
}

spec fn comes_back(away: Step, step: Step) -> Bool {
  if away.is_fall {
    away.link.first is :amount(top) and step.link.last is :amount(now) and top <= now
  } else {
    step.is_jump and line(away.link.first, step.link.last) < line(away.link.first, step.link.first)
  }
}

spec fn length(step: Step) -> Int { line(step.link.first, step.link.last) }

spec fn is_between_undone(steps: [Step], measure: Measure, index: Int) -> Bool {
  any first in 0..=index {
    any last in index..steps.size { undoes(steps, measure, first, last) }
  }
}

// For each step, whether it's one that is undone, what undoes it, or between those two.
pub fn among(steps: [Step], measure: Measure) -> List<Bool> {
  claim result.size == steps.size

  // Nothing is missed, unless it begins within an earlier time astray or just as that ends.
  claim every last in 0..steps.size {
    every first in 0..=last {
      if undoes(steps, measure, first, last) and (first == 0 or not result[first - 1]) {
        every i in first..=last { result[i] }
      }
    }
  }

  // No other step is distrusted.
  claim every i in 0..steps.size {
    if result[i] { is_between_undone(steps, measure, i) }
  }

  var is_astray = List<Bool>(), last = -1
  for i in 0..steps.size {
    invariant is_astray.size == i
      and if i == 0 { last < 0 } else { is_astray[i - 1] == (i - 1 <= last) }
    invariant last < steps.size and every j in i..=last { is_between_undone(steps, measure, j) }
    invariant every j in 0..i {
      if is_astray[j] { is_between_undone(steps, measure, j) }
    }

    invariant every end in 0..steps.size {
      every first in 0..i {
        if undoes(steps, measure, first, end) and (first == 0 or not is_astray[first - 1]) {
          end <= last and every j in first..min(i, end + 1) { is_astray[j] }
        }
      }
    }

    if i > last and undoing(steps, measure, i) is some(found) { last = found }
    is_astray.push(i <= last)
  }

  is_astray
}

// Which step undoes steps[first], if any does.
fn undoing(steps: [Step], measure: Measure, first: Int) -> Int? {
  claim if result is some(found) { undoes(steps, measure, first, found) }
  claim every last in 0..steps.size {
    if undoes(steps, measure, first, last) { result == last }
  }

  away = steps[first]
  if not (away.is_fall or (away.is_jump and measure == :position)) { return none }
  for i in first..steps.size {
    invariant every j in first..i {
      not steps[j].is_broken
        and steps[j].link.span.to - away.link.span.from <= 120
        and not comes_back(away, steps[j])
    }

    step = steps[i]
    if step.is_broken or step.link.span.to - away.link.span.from > longest_astray { return none }

    // A counter that really restarted passes its old total too, but only by an ordinary step.
    if is_back(away, step) {
      return if away.is_fall and step.link.change() < away.link.change() { none } else { i }
    }
  }

  none
}

// Whether `step` takes a counter back to where it fell from, or jumps toward a jump's origin.
fn is_back(away: Step, step: Step) -> Bool {
  origin = away.link.first
  if away.is_fall {
    return step.link.last is :amount(now) and origin is :amount(top) and now >= top
  }

  step.is_jump and difference(origin, step.link.last) < difference(origin, step.link.first)
}
