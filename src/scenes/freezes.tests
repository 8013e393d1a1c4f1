// Scenes of readings that stick, and of real stops that look like that.
import server/scenarios { run_command }
import ../fixtures { amount, span, time_moving }
import ./scene {
  by_phone, by_strap, by_watch, play, point, printed, pulse, saved_laps, saved_points, times, write,
}

test "a strap that sticks at 220 bpm has none of that written, or counted in its lap"
    with scenarios {
  play(() => {
    beats = [140, 142, 140, 220, 220, 220, 220, 220, 220, 220, 220, 142, 140, 142]
    write("strap.tcx", [List.filled_by(beats.size, i => point(10 * i, beats: beats[i]))])
    expect run_command("strap.tcx --out out") == printed("""
      Running, 2027-01-05 07:00:00-07:02:10 UTC: 0.000 km in 0:02:10

      Recordings
        strap.tcx (chest strap), 07:00:00-07:02:10
          07:00:20-07:01:50  frozen: heart rate

      Sources
        heart rate
          07:00:00-07:00:20  strap.tcx
          07:01:50-07:02:10  strap.tcx

      Laps
          1  0:02:10  0.000 km  141 bpm
      """)

    [lap] = saved_laps() else panic("there isn't one lap")
    expect lap.highest_beats == 142_000 and lap.average_beats == 141_000
    expect lap.points.filter_map(point => point.sample.amount(:heart_rate))
      == [140_000, 142_000, 140_000, 142_000, 140_000, 142_000]
  })
}

test "a heart rate that's stuck on both sides of a dropout is frozen on both" with scenarios {
  play(() => {
    write("watch.tcx", [times(0, 420).map(by_watch)])
    strap = (times(0, 110) + times(122, 300) + times(312, 420)).map(at => match at {
      40..=150 => point(at, beats: 220)
      260..=345 => point(at, beats: 200)
      else => by_strap(at)
    })

    write("strap.tcx", [strap], :other)
    expect run_command("watch.tcx strap.tcx --out out") == printed("""
      Running, 2027-01-05 07:00:00-07:07:00 UTC: 1.260 km in 0:07:00

      Recordings
        strap.tcx (chest strap), 07:00:00-07:07:00
          07:00:39-07:01:50  frozen: heart rate
          07:01:50-07:02:02  dropout: heart rate
          07:02:02-07:02:31  frozen: heart rate
          07:04:19-07:05:00  frozen: heart rate
          07:05:00-07:05:12  dropout: heart rate
          07:05:12-07:05:46  frozen: heart rate
        watch.tcx (watch), 07:00:00-07:07:00

      Sources
        position
          07:00:00-07:07:00  watch.tcx
        distance
          07:00:00-07:07:00  watch.tcx
        heart rate
          07:00:00-07:00:39  strap.tcx
          07:00:39-07:02:31  watch.tcx
          07:02:31-07:04:19  strap.tcx
          07:04:19-07:05:46  watch.tcx
          07:05:46-07:07:00  strap.tcx

      Laps
          1  0:05:34  1.002 km  145 bpm
          2  0:01:26  0.258 km  147 bpm
      """)

    expect saved_points().filter_map(point => point.sample.amount(:heart_rate)).max() == 151_000
    expect saved_laps().map(lap => lap.highest_beats) == [151_000, 151_000]
  })
}

test "a counter that stalls is frozen, though the phone only takes a fix each minute"
    with scenarios {
  play(() => {
    write("watch.tcx", [
      times(0, 300).map(at => match at {
        0..=61 => by_watch(at)
        62..=179 => point(at, north: 183, meters: 183, beats: pulse(at))
        else => point(at, north: 3 * at, meters: 3 * at - 354, beats: pulse(at))
      }),
    ])

    write("phone.gpx", [times(0, 300, 60).map(by_phone)], :other)
    expect run_command("watch.tcx phone.gpx --out out") == printed("""
      Running, 2027-01-05 07:00:00-07:05:00 UTC: 0.900 km in 0:05:00

      Recordings
        phone.gpx (phone), 07:00:00-07:05:00
        watch.tcx (watch), 07:00:00-07:05:00
          07:01:01-07:03:00  frozen: position, distance

      Sources
        position
          07:00:00-07:01:01  watch.tcx
          07:01:01-07:03:00  phone.gpx
          07:03:00-07:05:00  watch.tcx
        distance
          07:00:00-07:01:01  watch.tcx
          07:01:01-07:03:00  phone.gpx, from positions
          07:03:00-07:05:00  watch.tcx
        heart rate
          07:00:00-07:05:00  watch.tcx

      Laps
          1  0:05:00  0.900 km  143 bpm
      """)
  })
}

test "a real stop beside a slow phone stays a stop" with scenarios {
  play(() => {
    stop = span(75, 165)
    write("watch.tcx", [
      times(0, 300).map(at => {
        meters = 3 * time_moving(at, stop)
        point(at, north: meters, meters: meters, beats: pulse(at))
      }),
    ])

    phone = times(0, 300, 60).map(at => point(at, north: 3 * time_moving(at, stop)))
    write("phone.gpx", [phone], :other)
    expect run_command("watch.tcx phone.gpx --out out") == printed("""
      Running, 2027-01-05 07:00:00-07:05:00 UTC: 0.630 km in 0:05:00

      Recordings
        phone.gpx (phone), 07:00:00-07:05:00
        watch.tcx (watch), 07:00:00-07:05:00

      Sources
        position
          07:00:00-07:05:00  watch.tcx
        distance
          07:00:00-07:05:00  watch.tcx
        heart rate
          07:00:00-07:05:00  watch.tcx

      Laps
          1  0:05:00  0.630 km  143 bpm
      """)
  })
}

test "a phone that wanders between its spikes doesn't make a standing watch frozen" with scenarios {
  play(() => {
    write("watch.tcx", [
      times(0, 170, 10).map(at => {
        meters = 3 * time_moving(at, span(20, 150))
        point(at, north: meters, meters: meters)
      }),
    ])

    // Each wander is 13 m, so together they're over the 30 m that would show a freeze.
    north = [0, 30, 60, 56, 69, 60, 56, 69, 60, 56, 69, 60, 56, 69, 60, 60, 90, 120]
    write("phone.gpx", [
      times(0, 170, 10).map(at => {
        point(at, north: north[at / 10], east: if at is 50 | 80 | 110 { 900 } else { 0 })
      }),
    ])

    expect run_command("watch.tcx phone.gpx --out out") == printed("""
      Running, 2027-01-05 07:00:00-07:02:50 UTC: 0.120 km in 0:02:50

      Recordings
        phone.gpx (phone), 07:00:00-07:02:50
          07:00:40-07:01:00  impossible jump: position
          07:01:10-07:01:30  impossible jump: position
          07:01:40-07:02:00  impossible jump: position
        watch.tcx (watch), 07:00:00-07:02:50

      Sources
        position
          07:00:00-07:02:50  watch.tcx
        distance
          07:00:00-07:02:50  watch.tcx

      Laps
          1  0:02:50  0.120 km
      """)
  })
}

test "an altitude and a power that stick across a pause are each frozen by their own rule"
    with scenarios {
  play(() => {
    watch = [times(0, 130, 10), times(150, 300, 10)].map(track => track.map(at => {
      var sample = point(at, meters: 3 * at)
      sample.set(:altitude, amount(if at is 100..=180 { 125 } else { 100 + at / 4 }))
      sample.set(:power, amount(if at is 60..=220 { 0 } else { 250 + at % 3 }))
      sample
    }))

    phone = times(0, 300, 10).map(at => {
      var sample = by_phone(at)
      sample.set(:altitude, amount(103 + at / 4))
      sample.set(:power, amount(240 + at % 3))
      sample
    })

    write("watch.tcx", watch.list())
    write("phone.gpx", [phone], :other)
    expect run_command("watch.tcx phone.gpx --out out") == printed(
      """
        Running, 2027-01-05 07:00:00-07:05:00 UTC: 0.900 km in 0:05:00

        Recordings
          phone.gpx (phone), 07:00:00-07:05:00
          watch.tcx (watch), 07:00:00-07:05:00
            07:00:50-07:02:10  frozen: power
            07:01:30-07:02:10  frozen: altitude
            07:02:30-07:03:10  frozen: altitude
            07:02:30-07:03:50  frozen: power

        Sources
          position
            07:00:00-07:05:00  phone.gpx
          altitude
            07:00:00-07:01:30  watch.tcx
            07:01:30-07:03:10  phone.gpx
            07:03:10-07:05:00  watch.tcx
          distance
            07:00:00-07:02:10  watch.tcx
            07:02:10-07:02:30  phone.gpx, from positions
            07:02:30-07:05:00  watch.tcx
          power
            07:00:00-07:00:50  watch.tcx
            07:00:50-07:03:50  phone.gpx
            07:03:50-07:05:00  watch.tcx

        Laps
            1  0:05:00  0.900 km
        """,
      warnings: "splice: watch.tcx was paused for 0:00:20 that still counts\n",
    )
  })
}

test "after a stop, a jump that's undone shows a freeze, but a fall that's undone doesn't"
    with scenarios {
  play(() => {
    write("watch.tcx", [
      times(0, 180, 5).map(at => match at {
        60..=100 => point(at, north: 180, meters: 180)
        105..=120 =>
          point(at, north: 3 * (at - 40), east: if at == 105 { 900 } else { 0 }, meters: 0)
        121..=180 => point(at, north: 3 * (at - 40), meters: 3 * (at - 40))
        else => point(at, north: 3 * at, meters: 3 * at)
      }),
    ])

    expect run_command("watch.tcx --out out") == printed("""
      Running, 2027-01-05 07:00:00-07:03:00 UTC: 0.390 km in 0:03:00

      Recordings
        watch.tcx (watch), 07:00:00-07:03:00
          07:01:00-07:01:40  frozen: position
          07:01:40-07:01:50  impossible jump: position
          07:01:40-07:02:05  impossible jump: distance

      Sources
        position
          07:00:00-07:01:00  watch.tcx
          07:01:50-07:03:00  watch.tcx
        distance
          07:00:00-07:01:40  watch.tcx
          07:01:50-07:02:05  watch.tcx, from positions
          07:02:05-07:03:00  watch.tcx

      Laps
          1  0:03:00  0.390 km
      """)
  })
}
