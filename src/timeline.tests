import ./fixtures { span }

test "overlapping spans count once, and a gap adds nothing" {
  timeline = Timeline(
    [span(20, 22), span(0, 6), span(4, 9), span(9, 10)],
    [0, 4, 4, 15, 21],
    step => 3 * step.seconds(),
  )
  expect timeline.marks.map(mark => (mark.at, mark.seconds, mark.millimeters))
    == [(0, 0, 0), (4, 4, 12), (10, 10, 30), (20, 10, 30), (21, 11, 33), (22, 12, 36)]
  expect timeline.gaps() == [span(10, 20)] and timeline.span() == span(0, 22)
}

test "the duration is the number of different seconds" (more: List<(u8, u8)>, times: List<u8>) {
  kept = more.map(((from, to)) => span(from, to)) + [span(100, 101)]
  timeline = Timeline(kept, times.map(at => Int(at)).sorted(), _ => 1)

  var seconds = Set<Int>()
  for part in kept {
    for second in part.from..part.to { seconds.add(second) }
  }

  expect timeline.last().seconds == seconds.size
  for at in times {
    expect not seconds.has(at) or timeline.marks.any(mark => mark.at == at)
  }
}
