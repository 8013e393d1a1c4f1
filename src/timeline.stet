// The workout's clock and its distance counter.
import ./span { Span, covers }

// `seconds` and `millimeters` are the workout's totals up to the time `at`.
pub data Mark { at: Int, seconds: Int, millimeters: Int }

pub type Timeline { pub readonly marks: List<Mark> }
  claim @marks.size > 0 and @marks[0].seconds == 0 and @marks[0].millimeters == 0
  claim every i in 1..@marks.size { may_follow(@marks[i - 1], @marks[i]) }

// A step is either counted in full, and doesn't go backward, or is a gap that adds nothing at all.
pub spec fn may_follow(before: Mark, after: Mark) -> Bool {
  before.at < after.at
    and if after.seconds == before.seconds {
      after.millimeters == before.millimeters
    } else {
      after.seconds - before.seconds == after.at - before.at
        and after.millimeters >= before.millimeters
    }
}

// How many different seconds of from..to are kept.
pub spec fn seconds_covered(kept: [Span], from: Int, to: Int) -> Int {
  decreases max(to - from, 0)

  if to <= from { return 0 }
  seconds_covered(kept, from, to - 1) + (if covers(kept, to - 1) { 1 } else { 0 })
}

// Every mark's clock shows the seconds that have been kept by then, each counted once.
pub spec fn keeps_time(marks: [Mark], kept: [Span]) -> Bool {
  every mark in marks { mark.seconds == seconds_covered(kept, marks[0].at, mark.at) }
}

// No second is kept before the first mark or after the last.
pub spec fn takes_in(marks: [Mark], kept: [Span]) -> Bool {
  every second: Int {
    if covers(kept, second) {
      marks.size > 0 and marks[0].at <= second < marks[marks.size - 1].at
    }
  }
}

// A step that counts is kept throughout, and one that is a gap isn't kept at all.
pub spec fn is_all_or_nothing(before: Mark, after: Mark, kept: [Span]) -> Bool {
  every second in before.at..after.at { covers(kept, second) == (after.seconds != before.seconds) }
}

// This second is in a step that the clock counts.
pub spec fn counts(marks: [Mark], second: Int) -> Bool {
  any i in 1..marks.size {
    marks[i - 1].at <= second < marks[i].at and marks[i].seconds != marks[i - 1].seconds
  }
}

// Makes a mark at each edge of the `kept` time, and at each of the sorted `times` that
// is inside it. `travel` gives the millimeters between two marks, and is never asked about a gap.
pub fn Timeline.new(kept: [Span], times: [Int], travel: fn(Span) -> Size) -> Timeline {
  require kept.any(part => part.from < part.to)
  claim keeps_time(result.marks, kept) and takes_in(result.marks, kept)
  claim result.marks.size >= 2
  claim every second: Int { counts(result.marks, second) == covers(kept, second) }
  claim every mark in result.marks { covers(kept, mark.at - 1) or covers(kept, mark.at) }
  claim every i in 1..result.marks.size {
    is_all_or_nothing(result.marks[i - 1], result.marks[i], kept)
  }

  claim every i in 1..result.marks.size {
    result.follows_gap(i)
      or (answer(travel, Span { from: result.marks[i - 1].at, to: result.marks[i].at })
          is some(millimeters)
        and result.marks[i].millimeters == result.marks[i - 1].millimeters + millimeters)
  }

  parts = span.union(kept)
  start = parts[0].from
  var timeline = Timeline { marks: [Mark { at: start, seconds: 0, millimeters: 0 }] }
  for index, part in parts {
    invariant timeline.last().at == if index == 0 { start } else { parts[index - 1].to }

    if index > 0 {
      proof count_run(kept, start, timeline.last().at, part.from, false)
      timeline.skip_to(part.from)
    }

    edges = mark_times(part, times)
    for i in 1..edges.size {
      invariant timeline.last().at == edges[i - 1]

      proof count_run(kept, start, edges[i - 1], edges[i], true)
      timeline.run_to(edges[i], travel(Span { from: edges[i - 1], to: edges[i] }))
    }
  }

  prove every second: Int {
    if covers(kept, second) { counts(timeline.marks, second) }
  } by {
    finds_step(timeline.marks, second, timeline.marks.size - 1)
  }

  timeline
}

// To a proof this is none if `travel` panics, so a claim can say that the call returned.
fn answer(travel: fn(Span) -> Size, step: Span) -> Size? { travel(step) }

pub fn Timeline.last(self) -> Mark { @marks[@marks.size - 1] }

pub fn Timeline.span(self) -> Span { Span { from: @marks[0].at, to: @last().at } }

// Whether the time just before this mark doesn't count. To a timeline, a cut is a gap too.
pub fn Timeline.follows_gap(self, index: Int) -> Bool {
  index > 0 and @marks[index].seconds == @marks[index - 1].seconds
}

pub fn Timeline.gaps(self) -> List<Span> {
  var gaps = List<Span>()
  for i, mark in @marks {
    if @follows_gap(i) { gaps.push(Span { from: @marks[i - 1].at, to: mark.at }) }
  }

  gaps
}

fn Timeline.skip_to(edit self, at: Int) {
  proved require at > @last().at

  @marks.push(Mark { ..@last(), at })
}

fn Timeline.run_to(edit self, at: Int, millimeters: Size) {
  proved require at > @last().at

  last = @last()
  @marks.push(Mark {
    at,
    seconds: last.seconds + (at - last.at),
    millimeters: last.millimeters + millimeters,
  })
}

// The two ends of `part`, and between them each of the sorted `times` that is inside it, once.
fn mark_times(part: Span, times: [Int]) -> List<Int> {
  proved require part.from < part.to
  claim result.size >= 2 and result[0] == part.from and result[result.size - 1] == part.to
  claim every i in 1..result.size { part.from <= result[i - 1] < result[i] <= part.to }

  var edges: List<Int> = [part.from]
  for at in times[times.partition_point(at => at <= part.from)..] {
    if at >= part.to { break }
    if at > edges[edges.size - 1] { edges.push(at) }
  }

  edges.push(part.to)
  edges
}

// Neither the clock nor the distance is ever less at a later mark.
pub proof fn Timeline.never_goes_back(self, earlier: Int, later: Int) {
  require 0 <= earlier <= later < @marks.size
  claim @marks[earlier].seconds <= @marks[later].seconds
  claim @marks[earlier].millimeters <= @marks[later].millimeters
  decreases later

  if earlier < later { @never_goes_back(earlier, later - 1) }
}

// A run of seconds that are all covered adds its length, and one that has none adds nothing.
proof fn count_run(kept: [Span], start: Int, from: Int, to: Int, is_covered: Bool) {
  require start <= from <= to
  require every second in from..to { covers(kept, second) == is_covered }
  claim seconds_covered(kept, start, to)
    == seconds_covered(kept, start, from) + (if is_covered { to - from } else { 0 })
  decreases to - from

  if from < to { count_run(kept, start, from, to - 1, is_covered) }
}

// Each second between the first mark and the mark `last` is in some step.
proof fn finds_step(marks: [Mark], second: Int, last: Int) {
  require 0 <= last < marks.size
  claim if marks[0].at <= second < marks[last].at {
    any i in 1..=last { marks[i - 1].at <= second < marks[i].at }
  }

  decreases last

  if last > 0 { finds_step(marks, second, last - 1) }
}
