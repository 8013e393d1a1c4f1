import ./fixtures { alter, amount, record, span }

test "the summary has each fault, source, gap and lap" {
  var watch = record(:watch, [:position, :distance], [(0, 200), (300, 400)])
  alter(edit watch, :distance, 100, 400, at => amount(3 * (at - 100)))
  var strap = Recording { ..record(:strap, [:heart_rate], [(0, 250)]), ignored: 1 }
  alter(edit strap, :heart_rate, 150, 250, _ => amount(90))
  spliced = workout.splice([watch, strap])

  expect summary(spliced, laps.divide(spliced.timeline, 450_000)) == """
    Running, 1970-01-01 00:00:00-00:06:40 UTC: 0.900 km in 0:05:50

    Recordings
      watch (watch), 00:00:00-00:06:40
        00:01:39-00:01:40  counter restarted: distance
        00:03:20-00:05:00  dropout: position, distance
      strap (chest strap), 00:00:00-00:04:10
        00:02:29-00:04:10  frozen: heart rate
        1 unusable value ignored

    Sources
      position
        00:00:00-00:03:20  watch
        00:05:00-00:06:40  watch
      distance
        00:00:00-00:01:39  watch
        00:01:39-00:01:40  watch, from positions
        00:01:40-00:03:20  watch
        00:05:00-00:06:40  watch
      heart rate
        00:00:00-00:02:29  strap

    Gaps
      00:04:10-00:05:00

    Laps
        1  0:02:30  0.450 km  143 bpm
        2  0:03:20  0.450 km

    """
}

test "a cut has the distance of the source that the uncut workout would have used" {
  // Uncut, the watch's 90 s are worth switching to. What's kept of them isn't.
  var watch = record(:watch, [:distance], [(100, 190)])
  alter(edit watch, :distance, 100, 190, at => amount(5 * at))
  phone = record(:phone, [:distance], [(0, 300), (400, 500), (600, 700)])
  spliced = workout.splice([phone, watch], [span(110, 180), span(450, 650), span(650, 700)])

  expect summary(spliced, laps.divide(spliced.timeline, 1_000_000)) == """
    Running, 1970-01-01 00:00:00-00:07:30 UTC: 0.840 km in 0:04:40

    Recordings
      phone (phone), 00:00:00-00:11:40
        00:05:00-00:06:40  dropout: distance
        00:08:20-00:10:00  dropout: distance
      watch (watch), 00:01:40-00:03:10

    Sources
      distance
        00:00:00-00:01:50  phone
        00:03:00-00:05:00  phone
        00:06:40-00:07:30  phone

    Gaps
      00:05:00-00:06:40

    Cut
      00:01:50-00:03:00  0:01:10  0.350 km
      00:07:30-00:08:20  0:00:50  0.150 km
      00:10:00-00:11:40  0:01:40  0.300 km

    Laps
        1  0:04:40  0.840 km

    """
}

test "each recording's warning totals the seconds of its pauses that are recorded and kept" {
  watch = record(:watch, [], [(0, 10), (40, 50), (200, 210)], is_paused: true)
  phone = record(:phone, [], [(0, 45), (48, 100)], is_paused: true)
  expect pause_warnings(workout.splice([watch])) == []
  expect pause_warnings(workout.splice([watch, phone])) == [
    "watch was paused for 0:01:20 that still counts",
    "phone was paused for 0:00:03 that still counts",
  ]

  expect pause_warnings(workout.splice([watch, phone], [span(0, 15), span(45, 99)]))
    == ["watch was paused for 0:00:26 that still counts"]
}
