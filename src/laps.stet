// Divides a workout into laps of equal distance.
import ./timeline { Mark, Timeline }

// A lap runs from the mark `first` to the mark `last`, where the next lap begins.
pub data Lap { first: Size, last: Size, seconds: Int, millimeters: Int }

// A lap ends at the first mark that reaches the next multiple of `length` millimeters, so what one
// overshoots is taken off the next. No lap begins with a gap: there the cut waits until recording
// resumes, and a reader of the file never has to find a pause between two laps.
pub fn divide(timeline: Timeline, length: Int) -> List<Lap> {
  require length > 0
  proved require timeline.marks.size >= 2
  claim result.sum(lap => lap.seconds) == timeline.last().seconds
  claim result.sum(lap => lap.millimeters) == timeline.last().millimeters
  claim every lap in result { lap.seconds >= 0 and lap.millimeters >= 0 }
  claim result.size > 0 and result[0].first == 0
  claim result[result.size - 1].last == timeline.marks.size - 1
  claim every i in 1..result.size { result[i].first == result[i - 1].last }
  claim every lap in result { matches_marks(lap, timeline.marks) }
  claim every lap in result {
    (lap.last == timeline.marks.size - 1 or may_end(timeline.marks, lap.first, lap.last, length))
      and every i in lap.first + 1..lap.last { not may_end(timeline.marks, lap.first, i, length) }
  }

  marks = timeline.marks
  var laps = List<Lap>(), first = 0
  for i in 1..marks.size - 1 {
    invariant first < i and laps.sum(lap => lap.seconds) == marks[first].seconds
    invariant laps.sum(lap => lap.millimeters) == marks[first].millimeters
    invariant every j in first + 1..i { not may_end(marks, first, j, length) }

    is_due = marks[i].millimeters / length > marks[first].millimeters / length
    if is_due and not timeline.follows_gap(i + 1) {
      laps.push(between(timeline, first, i))
      first = i
    }
  }

  laps.push(between(timeline, first, marks.size - 1))
  laps
}

// The lap's time and distance are what the workout gained from its first mark to its last.
spec fn matches_marks(lap: Lap, marks: [Mark]) -> Bool {
  lap.first < lap.last < marks.size
    and lap.seconds == marks[lap.last].seconds - marks[lap.first].seconds
    and lap.millimeters == marks[lap.last].millimeters - marks[lap.first].millimeters
}

// The mark `at` has reached the next multiple of `length` after the mark `first`, and no gap
// follows it.
spec fn may_end(marks: [Mark], first: Int, at: Int, length: Int) -> Bool {
  length > 0
    and 0 <= first < at < marks.size - 1
    and marks[at].millimeters / length > marks[first].millimeters / length
    and marks[at + 1].seconds != marks[at].seconds
}

fn between(timeline: Timeline, first: Size, last: Size) -> Lap {
  proved require first <= last < timeline.marks.size
  claim result.seconds >= 0 and result.millimeters >= 0

  proof timeline.never_goes_back(first, last)
  start = timeline.marks[first]
  end = timeline.marks[last]
  Lap {
    first,
    last,
    seconds: end.seconds - start.seconds,
    millimeters: end.millimeters - start.millimeters,
  }
}
