// Finds the times when a device went wrong in one step and came right in another. The steps between
// those two look sound, since they're all off by the same amount.
import ./measure { Measure, difference }
import ./series { Step }

// What undoes a step ends at most this many seconds after that step began.
const longest_astray = 120

// For each step, whether it's one that is undone, what undoes it, or between those two.
pub fn among(steps: [Step], measure: Measure) -> List<Bool> {
  claim result.size == steps.size

  var is_astray = List<Bool>(), last = -1
  for i, step in steps {
    if i > last and measure == :position and step.is_jump and undoing(steps, i) is some(found) {
      last = found
    }

    is_astray.push(i <= last)
  }

  is_astray
}

// Which step undoes steps[first], if any does.
fn undoing(steps: [Step], first: Int) -> Int? {
  away = steps[first]
  for i in first + 1..steps.size {
    step = steps[i]
    if step.is_broken or step.link.span.to - away.link.span.from > longest_astray { return none }
    if is_back(away, step) { return i }
  }

  none
}

fn is_back(away: Step, step: Step) -> Bool {
  origin = away.link.first
  step.is_jump and difference(origin, step.link.last) < difference(origin, step.link.first)
}
