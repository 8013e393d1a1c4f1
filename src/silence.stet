// Tells a dropout from the wait for a device that logs slowly.
import ./span { Span }

// A silence of up to this many seconds is never a dropout.
const always_bridged = 10

// A silence of over this many seconds is a dropout, however slowly the device logs.
const longest_step = 60

// A silence is compared with this many steps on each side of it.
const steps_nearby = 5

// A session is a time in which a device was meant to be logging, and a silence is only compared
// with the steps of its own. A point's session is its track in the file. A reading's is the whole
// time between two pauses, for the reason that ReadingTimes gives.
pub data Stamp { session: Size, at: Int }

// When a recording took its points, or its readings of one measure.
pub type Logging {
  pub readonly stamps: List<Stamp>,
  longest: Int,  // the longest silence that's no dropout, whatever is near it
}
  claim are_ordered(@stamps) and 10 <= @longest <= 60

spec fn are_ordered(stamps: [Stamp]) -> Bool {
  every j in 0..stamps.size {
    every i in 0..j {
      (stamps[i].session, stamps[i].at) < (stamps[j].session, stamps[j].at)
    }
  }
}

// The three steps from stamps[first] on are in one session, and are equal and at most a minute
// long.
pub spec fn are_even(stamps: [Stamp], first: Int) -> Bool {
  0 <= first < stamps.size - 3 and every i in first..first + 3 {
    stamps[i + 1].session == stamps[i].session
      and stamps[i + 1].at - stamps[i].at == stamps[first + 1].at - stamps[first].at <= 60
  }
}

// The stamps may be in any order, and may repeat.
pub fn Logging.new(taken: [Stamp]) -> Logging {
  claim every stamp in taken { result.stamps.has(stamp) }
  claim every stamp in result.stamps { taken.has(stamp) }

  var stamps = taken.sorted_by(stamp => (stamp.session, stamp.at))
  stamps.dedup()
  var times = stamps.map(stamp => stamp.at).sorted()
  times.dedup()
  Logging { stamps, longest: longest_silence(times) }
}

// Whether a silence in this session is too long for how often the device logs, both usually and
// just then.
pub fn Logging.is_dropout(self, session: Size, silence: Span) -> Bool {
  claim if silence.to - silence.from <= 10 { not result }
  claim if silence.to - silence.from > 60 { result }
  claim every first in 0..@stamps.size {
    every i in first..first + 3 {
      if are_even(@stamps, first)
          and @stamps[i] == Stamp { session, at: silence.from }
          and @stamps[i + 1].at == silence.to {
        not result
      }
    }
  }

  if silence.seconds() <= @longest { return false }
  if silence.seconds() > longest_step { return true }
  start = @stamps.partition_point(stamp => (stamp.session, stamp.at) <= (session, silence.from))
  end = @stamps.partition_point(stamp => (stamp.session, stamp.at) < (session, silence.to))
  before = @stamps[..start].last_items(steps_nearby + 1)
  after = @stamps[end..].first_items(steps_nearby + 1)
  count_like(silence, session, before) + count_like(silence, session, after) < 2
}

// How many of the session's steps between these stamps last from a third of the silence to a
// minute.
fn count_like(silence: Span, session: Size, stamps: [Stamp]) -> Int {
  var count = 0
  for i in 1..stamps.size {
    if stamps[i - 1].session != session or stamps[i].session != session { continue }
    seconds = stamps[i].at - stamps[i - 1].at
    if 3 * seconds >= silence.seconds() and seconds <= longest_step { count += 1 }
  }

  count
}

// This depends on how often the device usually logs, but is never so long that a real gap could
// pass for that.
fn longest_silence(times: [Int]) -> Int {
  claim 10 <= result <= 60

  var intervals = List<Int>()
  for i in 1..times.size { intervals.push(times[i] - times[i - 1]) }
  if intervals.is_empty() { return always_bridged }
  intervals.sort()
  (3 * intervals[(intervals.size - 1) / 2]).clamp(always_bridged, longest_step)
}

expect longest_silence([0, 1, 2, 3, 500]) == 10
expect longest_silence([0, 15, 30, 45, 500]) == 45
expect longest_silence([0, 3600]) == 60

// When a recording took its readings of one measure. By then its points have been merged into one
// for each second, so a reading can't be traced to one of several tracks that overlap. Tracks that
// have no pause between them therefore make one session, and the stamps are in time order.
pub type ReadingTimes { logging: Logging, pauses: List<Span> }

pub fn ReadingTimes.new(times: [Int], take pauses: List<Span>) -> ReadingTimes {
  logging = Logging(times.map(at => Stamp { session: session_at(pauses, at), at }))
  ReadingTimes { logging, pauses }
}

fn session_at(pauses: [Span], at: Int) -> Size { pauses.partition_point(pause => pause.to <= at) }

// Whether the silence that ends with a reading is a dropout. It may begin in an earlier session.
pub fn ReadingTimes.starts_late(self, wait: Span) -> Bool {
  @logging.is_dropout(session_at(@pauses, wait.to), wait)
}

// Whether the silence that begins with a reading is a dropout. It may end in a later session.
pub fn ReadingTimes.stops_early(self, wait: Span) -> Bool {
  @logging.is_dropout(session_at(@pauses, wait.from), wait)
}

// Whether a straight line may join the readings at the ends of `step`. There can be others between
// them that were skipped, and then no wait among those may be a dropout.
pub fn ReadingTimes.can_bridge(self, step: Span) -> Bool {
  claim if result { step.to - step.from <= 60 }

  if step.seconds() > longest_step { return false }
  if step.seconds() <= @logging.longest { return true }
  stamps = @logging.stamps
  first = stamps.partition_point(stamp => stamp.at <= step.from)
  end = stamps.partition_point(stamp => stamp.at <= step.to)
  for i in first..end {
    wait = Span { from: stamps[i - 1].at, to: stamps[i].at }
    if @logging.is_dropout(stamps[i].session, wait) { return false }
  }

  true
}
