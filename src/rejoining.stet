// Finds a workout for each shifted recording that the usual rules have left by itself.
import ./pairing { Pair, closeness }
import ./recording { Recording }
import ./straps { Role }

// Gives each shifted recording that's still by itself the label of the closest one, unless it was
// apart from any that has that label. The recordings are in the order in which they start.
pub fn join_shifted(
  edit labels: List<Int>,
  recordings: [Recording],
  roles: [Role],
  conflicts: [Pair],
) {
  proved require labels.size == recordings.size
  proved require every pair in conflicts {
    pair.a < pair.b < labels.size and labels[pair.a] != labels[pair.b]
  }

  claim labels.size == recordings.size

  // Only a recording that was shifted, and was by itself, is ever moved.
  claim every i, source in recordings {
    if source.shift is none or has_company(old labels, i) { labels[i] == (old labels)[i] }
  }

  // A shifted recording is only left by itself if it's the only one, or was apart from another.
  claim every i, source in recordings {
    source.shift is none
      or recordings.size == 1
      or has_company(labels, i)
      or was_apart(conflicts, i)
  }

  for i, source in recordings {
    invariant every pair in conflicts {
      if pair.verdict == :apart { labels[pair.a] != labels[pair.b] }
    }

    invariant every j in 0..recordings.size {
      if has_company(old labels, j) { has_company(labels, j) }
    }

    invariant every j in 0..recordings.size {
      if recordings[j].shift is none or has_company(old labels, j) { labels[j] == (old labels)[j] }
    }

    // One that has had its turn keeps any company that it found.
    invariant every j in 0..i {
      recordings[j].shift is none
        or recordings.size == 1
        or has_company(labels, j)
        or was_apart(conflicts, j)
    }

    own = labels[i]
    if source.shift is none or labels.count(number => number == own) > 1 { continue }
    closest = closest_to(i, recordings, roles) else continue
    var joined = copy labels
    joined[i] = labels[closest]
    if conflicts.all(clash => clash.verdict != :apart or joined[clash.a] != joined[clash.b]) {
      labels = joined
    }
  }
}

spec fn has_company(labels: [Int], index: Int) -> Bool {
  0 <= index < labels.size
    and any other in 0..labels.size { other != index and labels[other] == labels[index] }
}

spec fn was_apart(conflicts: [Pair], index: Int) -> Bool {
  any pair in conflicts {
    pair.verdict == :apart and (pair.a == index or pair.b == index)
  }
}

// The other recording that's closest in time, and the first of them in a tie. A strap's first
// choices come before the rest.
fn closest_to(index: Int, recordings: [Recording], roles: [Role]) -> Int? {
  proved require 0 <= index < recordings.size
  claim match result {
    some(found) => 0 <= found < recordings.size and found != index
    none => recordings.size == 1
  }

  var closest: Int? = none, best = (false, 0)
  for i, other in recordings {
    invariant match closest {
      some(found) => 0 <= found < i and found != index
      none => i == 0 or (i == 1 and index == 0)
    }

    if i == index { continue }
    close = closeness(recordings[index], other)
    rank = (straps.is_first_choice(roles[index], roles[i], close), close)
    if closest is none or rank > best {
      closest = i
      best = rank
    }
  }

  closest
}
