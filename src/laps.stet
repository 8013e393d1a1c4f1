// Divides a workout into laps of equal distance.
import ./timeline { Timeline }

// A lap runs from the mark `first` to the mark `last`, where the next lap begins.
pub data Lap { first: Size, last: Size, seconds: Int, millimeters: Int }

// A lap ends at the first mark that reaches the next multiple of `length` millimeters, so what one
// overshoots is taken off the next. No lap begins with a gap: there the cut waits until recording
// resumes, and a reader of the file never has to find a pause between two laps.
pub fn divide(timeline: Timeline, length: Int) -> List<Lap> {
  require length > 0
  claim result.sum(lap => lap.seconds) == timeline.last().seconds
  claim result.sum(lap => lap.millimeters) == timeline.last().millimeters
  claim every lap in result { lap.seconds >= 0 and lap.millimeters >= 0 }
  claim result.size > 0 and result[0].first == 0
  claim result[result.size - 1].last == timeline.marks.size - 1
  claim every i in 1..result.size { result[i].first == result[i - 1].last }

  marks = timeline.marks
  var laps = List<Lap>(), first = 0
  for i in 1..marks.size - 1 {
    invariant first < i and laps.sum(lap => lap.seconds) == marks[first].seconds
    invariant laps.sum(lap => lap.millimeters) == marks[first].millimeters

    is_due = marks[i].millimeters / length > marks[first].millimeters / length
    if is_due and not timeline.follows_gap(i + 1) {
      laps.push(between(timeline, first, i))
      first = i
    }
  }

  laps.push(between(timeline, first, marks.size - 1))
  laps
}

fn between(timeline: Timeline, first: Size, last: Size) -> Lap {
  proved require first <= last < timeline.marks.size
  claim result.seconds >= 0 and result.millimeters >= 0

  proof timeline.never_goes_back(first, last)
  start = timeline.marks[first]
  end = timeline.marks[last]
  Lap {
    first,
    last,
    seconds: end.seconds - start.seconds,
    millimeters: end.millimeters - start.millimeters,
  }
}
