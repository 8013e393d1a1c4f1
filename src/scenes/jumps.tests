// Scenes of positions that jump, and of counters that jump or fall.
import server/scenarios { read_file, run_command }
import ./scene { by_phone, play, point, printed, pulse, times, write }

test "the phone supplies the time between a watch's jump and its jump back" with scenarios {
  play(() => {
    write("watch.tcx", [
      times(0, 420, 10).map(at => {
        point(at, north: 3 * at, east: if at is 100..=180 { 900 } else { 0 })
      }),
    ])

    write("phone.gpx", [times(0, 420, 10).map(by_phone)])
    expect run_command("watch.tcx phone.gpx --out out") == printed("""
      Running, 2027-01-05 07:00:00-07:07:00 UTC: 1.260 km in 0:07:00

      Recordings
        phone.gpx (phone), 07:00:00-07:07:00
        watch.tcx (watch), 07:00:00-07:07:00
          07:01:30-07:03:10  impossible jump: position

      Sources
        position
          07:00:00-07:01:30  watch.tcx
          07:01:30-07:03:10  phone.gpx
          07:03:10-07:07:00  watch.tcx
        distance
          07:00:00-07:01:30  watch.tcx, from positions
          07:01:30-07:03:10  phone.gpx, from positions
          07:03:10-07:07:00  watch.tcx, from positions

      Laps
          1  0:05:40  1.020 km
          2  0:01:20  0.240 km
      """)

    expect read_file("out/workout.tcx")?.count("<LongitudeDegrees>13.0000000<") == 43
  })
}

test "a jump is undone after 120 s but not after 130 s, and the counter is still used"
    with scenarios {
  play(() => {
    write("watch.tcx", [
      times(0, 320, 10).map(at => {
        east = if at is 30..=130 | 180..=290 { 900 } else { 0 }
        point(at, north: 3 * at, east: east, meters: 3 * at)
      }),
    ])

    expect run_command("watch.tcx --out out") == printed("""
      Running, 2027-01-05 07:00:00-07:05:20 UTC: 0.960 km in 0:05:20

      Recordings
        watch.tcx (watch), 07:00:00-07:05:20
          07:00:20-07:02:20  impossible jump: position
          07:02:50-07:03:00  impossible jump: position
          07:04:50-07:05:00  impossible jump: position

      Sources
        position
          07:00:00-07:00:20  watch.tcx
          07:02:20-07:02:50  watch.tcx
          07:03:00-07:04:50  watch.tcx
          07:05:00-07:05:20  watch.tcx
        distance
          07:00:00-07:05:20  watch.tcx

      Laps
          1  0:05:20  0.960 km
      """)
  })
}

test "a counter that reads 0 for 14 s doesn't have its climb back counted" with scenarios {
  play(() => {
    write("watch.tcx", [
      times(0, 80, 2).map(at => {
        point(at, north: 3 * at, meters: if at is 40..=52 { 0 } else { 3 * at })
      }),
    ])

    expect run_command("watch.tcx --out out") == printed("""
      Running, 2027-01-05 07:00:00-07:01:20 UTC: 0.240 km in 0:01:20

      Recordings
        watch.tcx (watch), 07:00:00-07:01:20
          07:00:38-07:00:54  impossible jump: distance

      Sources
        position
          07:00:00-07:01:20  watch.tcx
        distance
          07:00:00-07:00:38  watch.tcx
          07:00:38-07:00:54  watch.tcx, from positions
          07:00:54-07:01:20  watch.tcx

      Laps
          1  0:01:20  0.240 km
      """)
  })
}

test "a counter that passes its old total at a runner's pace has restarted" with scenarios {
  play(() => {
    write("watch.tcx", [
      times(0, 100, 5).map(at => point(at, meters: 3 * (if at < 40 { at } else { at - 40 }))),
    ])

    expect run_command("watch.tcx --out out") == printed("""
      Running, 2027-01-05 07:00:00-07:01:40 UTC: 0.285 km in 0:01:40

      Recordings
        watch.tcx (watch), 07:00:00-07:01:40
          07:00:35-07:00:40  counter restarted: distance

      Sources
        distance
          07:00:00-07:00:35  watch.tcx
          07:00:40-07:01:40  watch.tcx

      Laps
          1  0:01:40  0.285 km
      """)
  })
}

test "a watch that comes back with its old position and counter doesn't count the dropout's ground"
    with scenarios {
  play(() => {
    write("watch.tcx", [
      (times(0, 100) + times(140, 300)).map(at => {
        meters = if at is 140..=150 { 300 } else { 3 * at }
        point(at, north: meters, meters: meters, beats: pulse(at))
      }),
    ])

    write("phone.gpx", [times(0, 300).map(by_phone)], :other)
    expect run_command("watch.tcx phone.gpx --out out") == printed("""
      Running, 2027-01-05 07:00:00-07:05:00 UTC: 0.900 km in 0:05:00

      Recordings
        phone.gpx (phone), 07:00:00-07:05:00
        watch.tcx (watch), 07:00:00-07:05:00
          07:01:40-07:02:20  dropout: position, distance, heart rate
          07:02:30-07:02:31  impossible jump: position, distance

      Sources
        position
          07:00:00-07:01:40  watch.tcx
          07:01:40-07:02:31  phone.gpx
          07:02:31-07:05:00  watch.tcx
        distance
          07:00:00-07:01:40  watch.tcx
          07:01:40-07:02:31  phone.gpx, from positions
          07:02:31-07:05:00  watch.tcx
        heart rate
          07:00:00-07:01:40  watch.tcx
          07:02:20-07:05:00  watch.tcx

      Laps
          1  0:05:00  0.900 km  143 bpm
      """)
  })
}
