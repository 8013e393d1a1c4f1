// Tells a dropout from the wait for a device that logs slowly.
import ./span { Span }

// A silence is compared with this many steps on each side of it.
const steps_nearby = 5

pub data Stamp { track: Size, at: Int }

// When a recording took its points, or its readings of one measure.
pub type Logging {
  pub readonly stamps: List<Stamp>,
  pub readonly longest: Int,  // the longest silence that's no dropout, whatever is near it
}
  claim are_ordered(@stamps) and 10 <= @longest <= 60

spec fn are_ordered(stamps: [Stamp]) -> Bool {
  every j in 0..stamps.size {
    every i in 0..j {
      (stamps[i].track, stamps[i].at) < (stamps[j].track, stamps[j].at)
    }
  }
}

// The three steps from stamps[first] on are in one track, and are equal and at most a minute long.
pub spec fn are_even(stamps: [Stamp], first: Int) -> Bool {
  0 <= first < stamps.size - 3 and every i in first..first + 3 {
    stamps[i + 1].track == stamps[i].track
      and stamps[i + 1].at - stamps[i].at == stamps[first + 1].at - stamps[first].at <= 60
  }
}

// The stamps may be in any order, and may repeat.
pub fn Logging.new(taken: [Stamp]) -> Logging {
  claim every stamp in taken { result.stamps.has(stamp) }
  claim every stamp in result.stamps { taken.has(stamp) }

  var stamps = taken.sorted_by(stamp => (stamp.track, stamp.at))
  stamps.dedup()
  var times = stamps.map(stamp => stamp.at).sorted()
  times.dedup()
  Logging { stamps, longest: longest_silence(times) }
}

// Whether a silence in this track is too long for how often the device logs, both usually and just
// then.
pub fn Logging.is_dropout(self, track: Size, silence: Span) -> Bool {
  claim if silence.to - silence.from <= 10 { not result }
  claim if silence.to - silence.from > 60 { result }
  claim every first in 0..@stamps.size {
    every i in first..first + 3 {
      if are_even(@stamps, first)
          and @stamps[i] == Stamp { track, at: silence.from }
          and @stamps[i + 1].at == silence.to {
        not result
      }
    }
  }

  if silence.seconds() <= @longest { return false }
  if silence.seconds() > 60 { return true }
  start = @stamps.partition_point(stamp => (stamp.track, stamp.at) <= (track, silence.from))
  end = @stamps.partition_point(stamp => (stamp.track, stamp.at) < (track, silence.to))
  before = @stamps[..start].last_items(steps_nearby + 1)
  after = @stamps[end..].first_items(steps_nearby + 1)
  count_like(silence, track, before) + count_like(silence, track, after) < 2
}

// How many of the track's steps between these stamps last from a third of the silence to a minute.
fn count_like(silence: Span, track: Size, stamps: [Stamp]) -> Int {
  var count = 0
  for i in 1..stamps.size {
    if stamps[i - 1].track != track or stamps[i].track != track { continue }
    seconds = stamps[i].at - stamps[i - 1].at
    if 3 * seconds >= silence.seconds() and seconds <= 60 { count += 1 }
  }

  count
}

// This depends on how often the device usually logs, but is never so long that a real gap could
// pass for that.
fn longest_silence(times: [Int]) -> Int {
  claim 10 <= result <= 60

  var intervals = List<Int>()
  for i in 1..times.size { intervals.push(times[i] - times[i - 1]) }
  if intervals.is_empty() { return 10 }
  intervals.sort()
  (3 * intervals[(intervals.size - 1) / 2]).clamp(10, 60)
}

expect longest_silence([0, 1, 2, 3, 500]) == 10
expect longest_silence([0, 15, 30, 45, 500]) == 45
expect longest_silence([0, 3600]) == 60
