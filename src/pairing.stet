// Compares recordings two at a time: how close they are in time, and whether they conflict.
import ./recording { Recording }
import ./routes { Fix }
import ./sport { Sport }

// A recording may start this many seconds after another ends, as when a watch has been restarted.
const longest_break = 15 * 60

pub data Pair { a: Size, b: Size, closeness: Int, verdict: Verdict }

// Two recordings conflict unless they're compatible. A shift can overrule their sports, but not
// positions that show that they were apart.
pub type Verdict = compatible | sports_differ | apart

data Evidence { sport: Sport, travels: Bool, route: List<Fix> }

// What `compare` finds of two recordings. To a proof it's none if working that out panics.
fn verdict_on(a: Recording, b: Recording) -> Verdict? {
  judge(evidence(a), evidence(b), closeness(a, b))
}

pub spec fn can_share(a: Recording, b: Recording) -> Bool {
  verdict_on(a, b) == :compatible
    or (verdict_on(a, b) == :sports_differ and (a.shift is not none or b.shift is not none))
}

// The two recordings don't conflict, or else they're listed in `conflicts`.
spec fn is_judged(recordings: [Recording], conflicts: [Pair], a: Int, b: Int) -> Bool {
  0 <= a < b < recordings.size
    and (verdict_on(recordings[a], recordings[b]) == :compatible
      or any pair in conflicts { pair.a == a and pair.b == b })
}

// Returns the pairs that are close enough in time to be joined, and those that conflict.
pub fn compare(recordings: [Recording]) -> (List<Pair>, List<Pair>) {
  claim every pair in result.1 {
    pair.a < pair.b < recordings.size
      and verdict_on(recordings[pair.a], recordings[pair.b]) == pair.verdict
  }

  claim every b in 0..recordings.size {
    every a in 0..b { is_judged(recordings, result.1, a, b) }
  }

  known = recordings.map(evidence)
  var neighbors = List<Pair>(), conflicts = List<Pair>()
  for b in 0..recordings.size {
    for a in 0..b {
      invariant every pair in conflicts {
        pair.a < pair.b < recordings.size
          and verdict_on(recordings[pair.a], recordings[pair.b]) == pair.verdict
      }

      invariant every j in 0..b {
        every i in 0..j { is_judged(recordings, conflicts, i, j) }
      }

      // Every earlier recording has been judged, and `b` has been against those before `a`.
      invariant every i in 0..a { is_judged(recordings, conflicts, i, b) }

      close = closeness(recordings[a], recordings[b])
      verdict = judge(known[a], known[b], close)
      pair = Pair { a, b, closeness: close, verdict }
      if verdict != :compatible {
        conflicts.push(pair)
      } else if pair.closeness >= -longest_break {
        neighbors.push(pair)
      }
    }
  }

  (neighbors, conflicts)
}

// The seconds that both recorded, or if there are none, minus the shortest time between them.
pub fn closeness(a: Recording, b: Recording) -> Int {
  var shared = 0, nearest = Int.min_value()
  for first in a.legs {
    for second in b.legs {
      overlap = first.span.overlap(second.span)
      shared += max(overlap, 0)
      nearest = max(nearest, overlap)
    }
  }

  if shared > 0 { shared } else { nearest }
}

// Two sports are two workouts, unless a label is just wrong. That's so if they share some time, and
// either share a route too or don't both travel.
fn judge(a: Evidence, b: Evidence, closeness: Int) -> Verdict {
  has_routes = not a.route.is_empty() and not b.route.is_empty()
  top_speed = min(a.sport.top_speed, b.sport.top_speed)
  if has_routes and routes.were_apart(a.route, b.route, top_speed) { return :apart }
  if closeness > 0 and (has_routes or not (a.travels and b.travels)) { return :compatible }
  if a.sport != b.sport and a.sport != :other and b.sport != :other {
    :sports_differ
  } else {
    :compatible
  }
}

fn evidence(source: Recording) -> Evidence {
  Evidence { sport: source.sport, travels: source.travels(), route: routes.fixes(source) }
}
