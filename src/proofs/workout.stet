// Lemmas for the claims about a workout.
part of workout

// The distance at the mark `last` is the sum of the steps before it, in which a gap gains nothing.
proof fn add_steps(timeline: Timeline, distance: Supply, kept: [Span], last: Int) {
  require 0 <= last < timeline.marks.size
  require every second: Int {
    if is_supplied(distance.stretches, second) { covers(kept, second) }
  }

  require every i in 1..timeline.marks.size {
    is_all_or_nothing(timeline.marks[i - 1], timeline.marks[i], kept)
  }

  require every i in 1..timeline.marks.size {
    timeline.follows_gap(i)
      or timeline.marks[i].millimeters - timeline.marks[i - 1].millimeters
        == distance.gain_between(timeline.marks[i - 1].at, timeline.marks[i].at)
  }

  claim timeline.marks[0].at <= timeline.marks[last].at
  claim timeline.marks[last].millimeters
    == distance.gain_between(timeline.marks[0].at, timeline.marks[last].at)
  decreases last

  if last > 0 {
    marks = timeline.marks
    add_steps(timeline, distance, kept, last - 1)
    if timeline.follows_gap(last) { distance.gains_nothing(marks[last - 1].at, marks[last].at) }
    distance.gains_add_up(marks[0].at, marks[last - 1].at, marks[last].at)
  }
}

// A second that has a supplier was recorded, and isn't cut.
proof fn supplied_is_kept(chosen: Supply, sources: [Source], recordings: [Recording], second: Int) {
  require are_read_from(sources, recordings) and chosen.draws_on(sources)
  claim if is_supplied(chosen.stretches, second) {
    is_recorded(recordings, second) and not covers(chosen.cuts, second)
  }
}
