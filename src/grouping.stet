// Decides which recordings are of the same workout.
import ./pairing { Pair, can_share }
import ./recording { Recording }
import ./rejoining
import ./sport { Sport }
import ./straps

// Returns the workouts in the order in which they began, and the same for each one's recordings.
//
// The closest recordings are joined first, and never across a conflict. So a chest strap, which
// doesn't know where it was, can't tie together two people who ran at the same time.
pub fn into_workouts(take recordings: List<Recording>) -> List<List<Recording>> {
  // No two recordings of one workout conflict, except in their sports if one of them was shifted.
  claim every group in result {
    every b in 0..group.size {
      every a in 0..b { can_share(group[a], group[b]) }
    }
  }

  // Each recording is in a workout, and none is added.
  claim result.sum(group => group.size) == (old recordings).size
  claim every source in old recordings {
    any group in result {
      any member in group { identical(member, source) }
    }
  }

  recordings.sort_by(source => (source.span().from, source.name[..]))
  (neighbors, conflicts) = pairing.compare(recordings)
  roles = recordings.map(straps.role_of)
  var labels = label(recordings.size, straps.in_turn(neighbors, roles), conflicts)
  rejoining.join_shifted(edit labels, recordings, roles, conflicts)
  spec sorted = recordings
  prove every b in 0..sorted.size {
    every a in 0..b {
      if labels[a] == labels[b] { can_share(sorted[a], sorted[b]) }
    }
  }

  var workouts = Map<Int, List<Recording>>()
  for i, source in take recordings {
    invariant workouts.values().sum(group => group.size) == i
    invariant every j in 0..i {
      workouts.get(labels[j]) is some(group)
        and any member in group { identical(member, sorted[j]) }
    }

    invariant every number, group in workouts {
      every member in group {
        any j in 0..i { labels[j] == number and identical(member, sorted[j]) }
      }
    }

    invariant every _, group in workouts {
      every b in 0..group.size {
        every a in 0..b { can_share(group[a], group[b]) }
      }
    }

    workouts.get_or_insert(labels[i], []).push(source)
  }

  workouts.values()
}

// The sport of the longest travelling recording that names one, or else of the longest that does.
pub fn sport_of(recordings: [Recording]) -> Sport {
  recordings.max_by(source => (source.sport != :other, source.travels(), source.seconds()))?.sport
    else :other
}

// Gives each recording a number, which is the same for those of one workout.
fn label(count: Size, neighbors: [Pair], conflicts: [Pair]) -> List<Int> {
  proved require every pair in conflicts { pair.a < pair.b < count }
  claim result.size == count and every pair in conflicts { result[pair.a] != result[pair.b] }

  var labels: List<Int> = List.filled_by(count, i => i)
  for pair in neighbors {
    kept = labels[pair.a]
    dropped = labels[pair.b]
    joined = labels.map(number => if number == dropped { kept } else { number })
    if conflicts.all(clash => joined[clash.a] != joined[clash.b]) { labels = joined }
  }

  labels
}
