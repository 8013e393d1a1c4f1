// Scenes of distance that comes from positions.
import server/scenarios { read_file, run_command }
import ../measure { Sample }
import ./scene { phone_summary, play, point, printed, times, write }

fn northward(meters: [Int]) -> List<(Int, Int)> { meters.map(north => (north, 0)) }

// Fixes that circle a spot at 3 meters. `turn` is how many quarter turns past north they begin.
fn circling(north: Int, turn: Int, count: Size) -> List<(Int, Int)> {
  around = [(north + 3, 0), (north, 3), (north - 3, 0), (north, -3)]
  List.filled_by(count, i => around[(turn + i) % 4])
}

// A point for each (north, east), five seconds apart.
fn visiting(start: Int, fixes: [(Int, Int)]) -> List<Sample> {
  List.filled_by(fixes.size, i => point(start + 5 * i, north: fixes[i].0, east: fixes[i].1))
}

test "a stop with the watch paused adds only as far as the phone's fixes stray" with scenarios {
  play(() => {
    write("watch.tcx", [
      times(0, 60, 10).map(at => point(at, north: 3 * at, meters: 3 * at)),
      times(360, 420, 10).map(at => point(at, north: 3 * at - 900, meters: 3 * at - 900)),
    ])

    there = northward(List.filled_by(13, i => 15 * i))
    onward = northward(List.filled_by(13, i => 180 + 15 * i))
    write("phone.gpx", [visiting(0, there + circling(180, 1, 59) + onward)])
    expect run_command("watch.tcx phone.gpx --out out") == printed(
      """
        Running, 2027-01-05 07:00:00-07:07:00 UTC: 0.363 km in 0:07:00

        Recordings
          phone.gpx (phone), 07:00:00-07:07:00
          watch.tcx (watch), 07:00:00-07:07:00

        Sources
          position
            07:00:00-07:01:00  watch.tcx
            07:01:00-07:06:00  phone.gpx
            07:06:00-07:07:00  watch.tcx
          distance
            07:00:00-07:01:00  watch.tcx
            07:01:00-07:06:00  phone.gpx, from positions
            07:06:00-07:07:00  watch.tcx

        Laps
            1  0:07:00  0.363 km
        """,
      warnings: "splice: watch.tcx was paused for 0:05:00 that still counts\n",
    )

    // The lap and its last point have the same distance, and the points still wander.
    saved = read_file("out/workout.tcx") else panic("nothing was written")
    expect saved.count("<DistanceMeters>363.002</DistanceMeters>") == 2
    expect saved.count("<LongitudeDegrees>13.0000438<") == 15
    chart = read_file("out/sources.svg") else panic("nothing was drawn")
    expect chart.contains("UTC: 0.363 km in") and chart.contains("lap 1, 0.363 km in")
  })
}

test "fixes that wander under 10 m count once, and those that go further count each time"
    with scenarios {
  play(() => {
    (fixes, end, kilometers) = each(
      (northward([0]) + circling(0, 0, 24), "02:00", "0.003"),
      (northward([0, 9, 0, 9, 0]), "00:20", "0.009"),
      (northward([0, 11, 0, 11, 0]), "00:20", "0.044"),
    )

    write("phone.gpx", [visiting(0, fixes)])
    expect run_command("phone.gpx --out out")
      == phone_summary(end, kilometers, "    1  0:{end}  {kilometers} km")
  })
}

test "a slow, straight walk keeps all of its distance" with scenarios {
  play(() => {
    write("phone.gpx", [visiting(0, northward(List.filled_by(22, i => 3 * i)))])
    expect run_command("phone.gpx --out out --lap 25") == phone_summary(
      "01:45",
      "0.063",
      "    1  0:00:45  0.027 km\n    2  0:00:40  0.024 km\n    3  0:00:20  0.012 km",
    )
  })
}

test "after a pause, distance is measured from the first fix" with scenarios {
  play(() => {
    write("phone.gpx", [
      visiting(0, northward([0, 4, 8, 4])),
      visiting(25, northward([100, 104, 100, 104, 108, 112, 116])),
    ])

    expect run_command("phone.gpx --out out") == printed("""
      Running, 2027-01-05 07:00:00-07:00:55 UTC: 0.024 km in 0:00:45

      Recordings
        phone.gpx (phone), 07:00:00-07:00:55

      Sources
        position
          07:00:00-07:00:15  phone.gpx
          07:00:25-07:00:55  phone.gpx
        distance
          07:00:00-07:00:15  phone.gpx, from positions
          07:00:25-07:00:55  phone.gpx, from positions

      Gaps
        07:00:15-07:00:25

      Laps
          1  0:00:45  0.024 km
      """)
  })
}

test "after a jump, distance is measured from the first sound fix" with scenarios {
  play(() => {
    write("phone.gpx", [visiting(0, northward([0, 4, 8, 900, 14, 18, 14, 18]))])
    expect run_command("phone.gpx --out out") == printed("""
      Running, 2027-01-05 07:00:00-07:00:35 UTC: 0.012 km in 0:00:35

      Recordings
        phone.gpx (phone), 07:00:00-07:00:35
          07:00:10-07:00:20  impossible jump: position

      Sources
        position
          07:00:00-07:00:10  phone.gpx
          07:00:20-07:00:35  phone.gpx
        distance
          07:00:00-07:00:10  phone.gpx, from positions
          07:00:20-07:00:35  phone.gpx, from positions

      Laps
          1  0:00:35  0.012 km
      """)
  })
}

test "a counter is believed, however little the fixes move" with scenarios {
  play(() => {
    fixes = northward([0]) + circling(0, 0, 12)
    write("watch.tcx", [
      List.filled_by(13, i => point(5 * i, north: fixes[i].0, east: fixes[i].1, meters: 2 * i)),
    ])

    expect run_command("watch.tcx --out out") == printed("""
      Running, 2027-01-05 07:00:00-07:01:00 UTC: 0.024 km in 0:01:00

      Recordings
        watch.tcx (watch), 07:00:00-07:01:00

      Sources
        position
          07:00:00-07:01:00  watch.tcx
        distance
          07:00:00-07:01:00  watch.tcx

      Laps
          1  0:01:00  0.024 km
      """)
  })
}
