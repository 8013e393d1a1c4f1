import ./fixtures { record, span }

test "a time is its first occurrence from the start on, and has to come by the end" {
  start = each(-86_400 - 50, -50, 5 * 86_400 - 50)
  expect moment_in(span(start, start + 100), 86_350) == start
  expect moment_in(span(start, start + 100), 50) == start + 100
  expect moment_in(span(start, start + 100), each(86_349, 51)) fails Refusal { .. }

  // In a longer workout, times reach only the first 24 hours.
  expect moment_in(span(start, start + 200_000), 86_350) == start
  expect moment_in(span(start, start + 200_000), 86_349) == start + 86_399
}

test "a name is its recording's start for --from, and its end for --to" {
  recordings = [record(:phone, [], [(0, 100)]), record(:watch, [], [(20, 30), (60, 70)])]
  expect Request { from: "watch", to: "watch" }.unwanted(recordings) == [span(0, 20), span(70, 100)]
}

test "what reads as a time isn't a name, and anything else is" {
  recordings = [
    Recording { ..record(:phone, [], [(0, 100)]), name: "00:00:10" },
    Recording { ..record(:watch, [], [(20, 30)]), name: "24:00:00" },
  ]

  expect Request { from: "00:00:10", to: "24:00:00" }.unwanted(recordings)
    == [span(0, 10), span(30, 100)]
}
