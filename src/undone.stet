// Finds the times when a device went wrong in one step and came right in another: a jump of
// position and the jump back, or a counter's fall and its climb back. The steps between those two
// can look sound, since they're all off by the same amount.
import ./measure { Measure, difference }
import ./series { Step }

// What undoes a step ends at most this many seconds after that step began.
const longest_astray = 120

// For each step, whether it's one that is undone, what undoes it, or between those two.
pub fn among(steps: [Step], measure: Measure) -> List<Bool> {
  claim result.size == steps.size

  var is_astray = List<Bool>(), last = -1
  for i, step in steps {
    can_be_undone = step.is_fall or (step.is_jump and measure == :position)
    if i > last and can_be_undone and undoing(steps, i) is some(found) { last = found }
    is_astray.push(i <= last)
  }

  is_astray
}

// Which step undoes steps[first], if any does.
fn undoing(steps: [Step], first: Int) -> Int? {
  away = steps[first]
  for i in first..steps.size {
    step = steps[i]
    if step.is_broken or step.link.span.to - away.link.span.from > longest_astray { return none }

    // A counter that really restarted passes its old total too, but only by an ordinary step.
    if is_back(away, step) {
      return if away.is_fall and step.link.change() < away.link.change() { none } else { i }
    }
  }

  none
}

// Whether `step` takes a counter back to where it fell from, or jumps toward a jump's origin.
fn is_back(away: Step, step: Step) -> Bool {
  origin = away.link.first
  if away.is_fall {
    return step.link.last is :amount(now) and origin is :amount(top) and now >= top
  }

  step.is_jump and difference(origin, step.link.last) < difference(origin, step.link.first)
}
