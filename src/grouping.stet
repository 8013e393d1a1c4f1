// Decides which recordings are of the same workout.
import ./measure { Value, difference, per_unit }
import ./recording { Recording }
import ./series
import ./sport { Sport }

// A recording may start this many seconds after another ends, as when a watch has been restarted.
const longest_break = 15 * 60

// Two receivers on one runner agree to within this many meters.
const same_place_meters = 200

// Fixes are compared if they're within this many seconds of being the closest in time.
const comparable_seconds = 10

// A fix stands for the `seconds` since the one before it, or after a break, just for its own.
data Fix { at: Int, seconds: Int, place: Value }
data Evidence { sport: Sport, travels: Bool, route: List<Fix> }
data Pair { a: Size, b: Size, closeness: Int, verdict: Verdict }

// Two recordings conflict unless they're compatible. A shift can overrule their sports, but not
// positions that show that they were apart.
type Verdict = compatible | sports_differ | apart

// Returns the workouts in the order in which they began, and the same for each one's recordings.
//
// The closest recordings are joined first, and never across a conflict. So a chest strap, which
// doesn't know where it was, can't tie together two people who ran at the same time.
pub fn into_workouts(take recordings: List<Recording>) -> List<List<Recording>> {
  // No two recordings of one workout conflict, except in their sports if one of them was shifted.
  claim every group in result {
    every b in 0..group.size {
      every a in 0..b { can_share(group[a], group[b]) }
    }
  }

  // Each recording is in a workout, and none is added.
  claim result.sum(group => group.size) == (old recordings).size
  claim every source in old recordings {
    any group in result {
      any member in group { identical(member, source) }
    }
  }

  recordings.sort_by(source => (source.span().from, source.name[..]))
  (neighbors, conflicts) = compare(recordings)
  var labels = label(recordings.size, in_turn(neighbors, recordings), conflicts)
  join_shifted(edit labels, recordings, conflicts)
  spec sorted = recordings
  prove every b in 0..sorted.size {
    every a in 0..b {
      if labels[a] == labels[b] { can_share(sorted[a], sorted[b]) }
    }
  }

  var workouts = Map<Int, List<Recording>>()
  for i, source in take recordings {
    invariant workouts.values().sum(group => group.size) == i
    invariant every j in 0..i {
      workouts.get(labels[j]) is some(group)
        and any member in group { identical(member, sorted[j]) }
    }

    invariant every number, group in workouts {
      every member in group {
        any j in 0..i { labels[j] == number and identical(member, sorted[j]) }
      }
    }

    invariant every _, group in workouts {
      every b in 0..group.size {
        every a in 0..b { can_share(group[a], group[b]) }
      }
    }

    workouts.get_or_insert(labels[i], []).push(source)
  }

  workouts.values()
}

// The order in which pairs are joined. A strap's other pairs wait until it has joined the runs that
// it overlaps. That two straps overlap says nothing of whose they are, so they wait longest.
fn in_turn(pairs: [Pair], recordings: [Recording]) -> List<Pair> {
  is_strap = recordings.map(source => source.device == :strap)
  is_run = recordings.map(is_a_run)
  var has_run = List.filled(recordings.size, false)
  for pair in pairs {
    if pair.closeness <= 0 { continue }
    if is_strap[pair.a] and is_run[pair.b] { has_run[pair.a] = true }
    if is_strap[pair.b] and is_run[pair.a] { has_run[pair.b] = true }
  }

  pairs.sorted_by(pair => {
    is_last = (is_strap[pair.a] and is_strap[pair.b]) or pair.closeness <= 0
    waits = (has_run[pair.a] and not is_run[pair.b]) or (has_run[pair.b] and not is_run[pair.a])
    (if is_last { 2 } else if waits { 1 } else { 0 }, -pair.closeness)
  })
}

// Whether it's the kind of recording that a strap goes with first.
fn is_a_run(source: Recording) -> Bool { source.device != :strap and source.travels() }

// What `compare` finds of two recordings. To a proof it's none if working that out panics.
fn verdict_on(a: Recording, b: Recording) -> Verdict? {
  judge(evidence(a), evidence(b), closeness(a, b))
}

spec fn can_share(a: Recording, b: Recording) -> Bool {
  verdict_on(a, b) == :compatible
    or (verdict_on(a, b) == :sports_differ and (a.shift is not none or b.shift is not none))
}

// The two recordings don't conflict, or else they're listed in `conflicts`.
spec fn is_judged(recordings: [Recording], conflicts: [Pair], a: Int, b: Int) -> Bool {
  0 <= a < b < recordings.size
    and (verdict_on(recordings[a], recordings[b]) == :compatible
      or any pair in conflicts { pair.a == a and pair.b == b })
}

// Returns the pairs that are close enough in time to be joined, and those that conflict.
fn compare(recordings: [Recording]) -> (List<Pair>, List<Pair>) {
  claim every pair in result.1 {
    pair.a < pair.b < recordings.size
      and verdict_on(recordings[pair.a], recordings[pair.b]) == pair.verdict
  }

  claim every b in 0..recordings.size {
    every a in 0..b { is_judged(recordings, result.1, a, b) }
  }

  known = recordings.map(evidence)
  var neighbors = List<Pair>(), conflicts = List<Pair>()
  for b in 0..recordings.size {
    for a in 0..b {
      invariant every j in 0..b {
        every i in 0..j { is_judged(recordings, conflicts, i, j) }
      }

      // Every earlier recording has been judged, and `b` has been against those before `a`.
      invariant every i in 0..a { is_judged(recordings, conflicts, i, b) }

      close = closeness(recordings[a], recordings[b])
      verdict = judge(known[a], known[b], close)
      pair = Pair { a, b, closeness: close, verdict }
      if verdict != :compatible {
        conflicts.push(pair)
      } else if pair.closeness >= -longest_break {
        neighbors.push(pair)
      }
    }
  }

  (neighbors, conflicts)
}

// The sport of the longest travelling recording that names one, or else of the longest that does.
pub fn sport_of(recordings: [Recording]) -> Sport {
  recordings.max_by(source => (source.sport != :other, source.travels(), source.seconds()))?.sport
    else :other
}

// Gives each recording a number, which is the same for those of one workout.
fn label(count: Size, neighbors: [Pair], conflicts: [Pair]) -> List<Int> {
  proved require every pair in conflicts { pair.a < pair.b < count }
  claim result.size == count and every pair in conflicts { result[pair.a] != result[pair.b] }

  var labels: List<Int> = List.filled_by(count, i => i)
  for pair in neighbors {
    kept = labels[pair.a]
    dropped = labels[pair.b]
    joined = labels.map(number => if number == dropped { kept } else { number })
    if conflicts.all(clash => joined[clash.a] != joined[clash.b]) { labels = joined }
  }

  labels
}

// Gives each shifted recording that's still by itself the label of the closest one, unless it was
// apart from any that has that label. The recordings are in the order in which they start.
fn join_shifted(edit labels: List<Int>, recordings: [Recording], conflicts: [Pair]) {
  proved require labels.size == recordings.size
  proved require every pair in conflicts {
    pair.a < pair.b < labels.size and labels[pair.a] != labels[pair.b]
  }

  claim labels.size == recordings.size

  // Only a recording that was shifted, and was by itself, is ever moved.
  claim every i, source in recordings {
    if source.shift is none or has_company(old labels, i) { labels[i] == (old labels)[i] }
  }

  // A shifted recording is only left by itself if it's the only one, or was apart from another.
  claim every i, source in recordings {
    source.shift is none
      or recordings.size == 1
      or has_company(labels, i)
      or was_apart(conflicts, i)
  }

  for i, source in recordings {
    invariant every pair in conflicts {
      if pair.verdict == :apart { labels[pair.a] != labels[pair.b] }
    }

    invariant every j in 0..recordings.size {
      if has_company(old labels, j) { has_company(labels, j) }
    }

    invariant every j in 0..recordings.size {
      if recordings[j].shift is none or has_company(old labels, j) { labels[j] == (old labels)[j] }
    }

    // One that has had its turn keeps any company that it found.
    invariant every j in 0..i {
      recordings[j].shift is none
        or recordings.size == 1
        or has_company(labels, j)
        or was_apart(conflicts, j)
    }

    own = labels[i]
    if source.shift is none or labels.count(number => number == own) > 1 { continue }
    closest = closest_to(i, recordings) else continue
    var joined = copy labels
    joined[i] = labels[closest]
    if conflicts.all(clash => clash.verdict != :apart or joined[clash.a] != joined[clash.b]) {
      labels = joined
    }
  }
}

spec fn has_company(labels: [Int], index: Int) -> Bool {
  0 <= index < labels.size
    and any other in 0..labels.size { other != index and labels[other] == labels[index] }
}

spec fn was_apart(conflicts: [Pair], index: Int) -> Bool {
  any pair in conflicts {
    pair.verdict == :apart and (pair.a == index or pair.b == index)
  }
}

// The other recording that's closest in time, and the first of them in a tie. For a strap, any run
// that it overlaps comes first.
fn closest_to(index: Int, recordings: [Recording]) -> Int? {
  proved require 0 <= index < recordings.size
  claim match result {
    some(found) => 0 <= found < recordings.size and found != index
    none => recordings.size == 1
  }

  var closest: Int? = none, best = (false, 0)
  for i, other in recordings {
    invariant match closest {
      some(found) => 0 <= found < i and found != index
      none => i == 0 or (i == 1 and index == 0)
    }

    if i == index { continue }
    close = closeness(recordings[index], other)
    rank = (recordings[index].device == :strap and close > 0 and is_a_run(other), close)
    if closest is none or rank > best {
      closest = i
      best = rank
    }
  }

  closest
}

// The seconds that both recorded, or if there are none, minus the shortest time between them.
fn closeness(a: Recording, b: Recording) -> Int {
  var shared = 0, nearest = Int.min_value()
  for first in a.legs {
    for second in b.legs {
      overlap = first.span.overlap(second.span)
      shared += max(overlap, 0)
      nearest = max(nearest, overlap)
    }
  }

  if shared > 0 { shared } else { nearest }
}

// Two sports are two workouts, unless a label is just wrong. That's so if they share some time, and
// either share a route too or don't both travel.
fn judge(a: Evidence, b: Evidence, closeness: Int) -> Verdict {
  has_routes = not a.route.is_empty() and not b.route.is_empty()

  // Either route may be the one that shows it, since the two can be logged at different rates.
  top_speed = min(a.sport.top_speed, b.sport.top_speed)
  if has_routes
      and (were_apart(a.route, b.route, top_speed) or were_apart(b.route, a.route, top_speed)) {
    return :apart
  }

  if closeness > 0 and (has_routes or not (a.travels and b.travels)) { return :compatible }
  if a.sport != b.sport and a.sport != :other and b.sport != :other {
    :sports_differ
  } else {
    :compatible
  }
}

fn evidence(source: Recording) -> Evidence {
  Evidence { sport: source.sport, travels: source.travels(), route: fixes(source) }
}

// Only fixes that have moved, and not by a jump, are evidence. A frozen one would seem to be apart.
// Each step is judged by itself, so the fixes between a jump and what undoes it still count.
fn fixes(source: Recording) -> List<Fix> {
  series.position_steps(source, :other).filter_map(step => {
    link = step.link
    if link.first == link.last { return none }
    wait = link.span.seconds()
    is_sound = not step.is_broken and not step.is_jump
    if not is_sound and link.change() > Sport.other.top_speed * wait * per_unit { return none }
    Fix { at: link.span.to, seconds: if is_sound { wait } else { 1 }, place: link.last }
  })
}

// Whether a's fixes are too far from b's for one person to have made both. Those that are closest
// in time show it best, but they may all be from one part of the time that the two routes share.
fn were_apart(a: [Fix], b: [Fix], top_speed: Int) -> Bool {
  pairs = a.map(fix => (fix, nearest_in_time(b, fix.at)))
  least_wait = pairs.map(((x, y)) => (x.at - y.at).abs()).min() else panic("a route has a fix")
  closest = pairs.filter(((x, y)) => (x.at - y.at).abs() <= least_wait + comparable_seconds)
  meanwhile = pairs.filter(((x, _)) => b[0].at <= x.at <= b[b.size - 1].at)
  are_often_far(closest, top_speed) or are_often_far(meanwhile, top_speed)
}

// Whether over a quarter of the pairs are too far apart, by number or by their first fixes' time.
fn are_often_far(pairs: [(Fix, Fix)], top_speed: Int) -> Bool {
  far = pairs.filter(((x, y)) => {
    difference(x.place, y.place) > (same_place_meters + top_speed * (x.at - y.at).abs()) * per_unit
  })

  4 * far.size > pairs.size or 4 * far.sum(((x, _)) => x.seconds) > pairs.sum(((x, _)) => x.seconds)
}

fn nearest_in_time(route: [Fix], at: Int) -> Fix {
  require not route.is_empty()

  next = route.partition_point(fix => fix.at < at)
  if next == 0 { return route[0] }
  if next == route.size or at - route[next - 1].at <= route[next].at - at {
    route[next - 1]
  } else {
    route[next]
  }
}
