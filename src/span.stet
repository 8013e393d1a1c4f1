// Stretches of time.

// The seconds that start at `from` and end by `to`. Two spans that touch share no second.
pub data Span { from: Int, to: Int }

pub fn Span.seconds(self) -> Int { @to - @from }

pub fn Span.has(self, second: Int) -> Bool { @from <= second < @to }

pub fn Span.contains(self, other: Span) -> Bool { @from <= other.from and other.to <= @to }

// The number of seconds that are in both, or minus the number that lie between them.
pub fn Span.overlap(self, other: Span) -> Int { min(@to, other.to) - max(@from, other.from) }

pub spec fn covers(spans: [Span], second: Int) -> Bool {
  any span in spans { span.from <= second < span.to }
}

// No span is empty, and each is over at least a second before the next begins.
pub spec fn are_separate(spans: [Span]) -> Bool {
  (every span in spans { span.from < span.to }) and every j in 0..spans.size {
    every i in 0..j { spans[i].to < spans[j].from }
  }
}

// The same seconds, as spans that are in order and neither overlap nor touch.
pub fn union(spans: [Span]) -> List<Span> {
  claim every second: Int { covers(result, second) == covers(spans, second) }
  claim are_separate(result)

  var merged = List<Span>()
  by_start = spans.sorted_by(span => span.from)
  for at, span in by_start {
    invariant every second: Int { covers(merged, second) == covers(by_start[..at], second) }
    invariant every i in at..by_start.size {
      every done in merged { done.from <= by_start[i].from }
    }

    if span.to <= span.from { continue }
    if edit merged.last() is some(last) and span.from <= last.to {
      last.to = max(last.to, span.to)
    } else {
      merged.push(span)
    }
  }

  merged
}

// The seconds of `spans` that aren't in `holes`, in the same form as a union.
pub fn without(spans: [Span], holes: [Span]) -> List<Span> {
  claim every second: Int {
    covers(result, second) == (covers(spans, second) and not covers(holes, second))
  }

  claim are_separate(result)

  removed = union(holes)
  merged = union(spans)
  var left = List<Span>()
  for at, span in merged {
    invariant every second: Int {
      covers(left, second) == (covers(merged[..at], second) and not covers(removed, second))
    }

    left.append(span.pieces_between(removed))
  }

  union(left)
}

// The seconds that are in both, in the same form as a union.
pub fn common(spans: [Span], others: [Span]) -> List<Span> {
  claim every second: Int {
    covers(result, second) == (covers(spans, second) and covers(others, second))
  }

  claim are_separate(result)

  without(spans, without(spans, others))
}

// Some of the pieces may be empty.
fn Span.pieces_between(self, holes: [Span]) -> List<Span> {
  proved require are_separate(holes)
  claim every second: Int {
    covers(result, second) == (@has(second) and not covers(holes, second))
  }

  var pieces = List<Span>(), start = @from
  for i in holes.partition_point(hole => hole.to <= @from)..holes.size {
    if holes[i].from >= @to { break }
    pieces.push(Span { from: start, to: holes[i].from })
    start = holes[i].to
  }

  pieces.push(Span { from: start, to: @to })
  pieces
}

expect Span { from: 0, to: 5 }.overlap(Span { from: 3, to: 9 }) == 2
expect Span { from: 0, to: 5 }.overlap(Span { from: 8, to: 9 }) == -3
