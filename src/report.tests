import ./fixtures { alter, amount, record }

test "the summary has each fault, source, gap and lap" {
  var watch = record(:watch, [:position, :distance], [(0, 200), (300, 400)])
  alter(edit watch, :distance, 100, 400, at => amount(3 * (at - 100)))
  var strap = Recording { ..record(:strap, [:heart_rate], [(0, 250)]), ignored: 1 }
  alter(edit strap, :heart_rate, 150, 250, _ => amount(90))
  spliced = workout.splice([watch, strap])

  expect summary(spliced, laps.divide(spliced.timeline, 450_000)) == """
    Running, 1970-01-01 00:00:00-00:06:40 UTC: 0.900 km in 0:05:50

    Recordings
      watch (watch), 00:00:00-00:06:40
        00:01:39-00:01:40  counter restarted: distance
        00:03:20-00:05:00  dropout: position, distance
      strap (chest strap), 00:00:00-00:04:10
        00:02:29-00:04:10  frozen: heart rate
        1 unusable value ignored

    Sources
      position
        00:00:00-00:03:20  watch
        00:05:00-00:06:40  watch
      distance
        00:00:00-00:01:39  watch
        00:01:39-00:01:40  watch, from positions
        00:01:40-00:03:20  watch
        00:05:00-00:06:40  watch
      heart rate
        00:00:00-00:02:29  strap

    Gaps
      00:04:10-00:05:00

    Laps
        1  0:02:30  0.450 km  143 bpm
        2  0:03:20  0.450 km

    """
}
