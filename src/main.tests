import server/scenarios { CommandResult, read_file, run_command, write_file }
import ./files { Format, SavedLap, SavedPoint }
import ./fixtures { record }
import ./format
import ./measure { Measure, Sample, difference }
import ./outing { Outing, Wearing }
import ./scenes/scene {
  by_phone, by_strap, by_watch, gpx_of, lap_seconds, play, point, printed, pulse, refusal,
  saved_laps, saved_points, section_of, seven_o_clock, times, with_files, write,
}
import ./span { Span }

test "the workout with the most recordings is written, unless another is asked for" with scenarios {
  with_files(() => {
    expect run_command("watch.gpx phone.gpx --out a/b --lap 250").exit_code == 0
    expect lap_seconds("a/b/workout.tcx") == [85, 85, 30]
    expect read_file("a/b/sources.svg") is some(image)
      and image.contains("position from phone.gpx#1")
    expect run_command("watch.gpx phone.gpx --out a/b --workout 2").exit_code == 0
    expect lap_seconds("a/b/workout.tcx") == [335, 165]
    expect run_command("watch.gpx phone.gpx --out c --workout 3")
      == refusal("the files hold only 2 workouts")
  })
}

test "the summary lists the workouts that were left out" with scenarios {
  with_files(() => {
    summary = run_command("phone.gpx watch.gpx --out o").stdout
    expect summary.starts_with("Other, 2027-01-05 07:00:00-07:03:20 UTC: 0.600 km in 0:03:20\n")
    expect summary.ends_with("\nLeft out\n  workout 2, from 2027-01-05 09:30:00: phone.gpx#2\n")
    expect run_command("watch.gpx phone.gpx --out o").stdout == summary
  })
}

test "of workouts with as many recordings, the longest is written" with scenarios {
  with_files(() => {
    expect run_command("phone.gpx --out o").exit_code == 0
    expect lap_seconds("o/workout.tcx") == [335, 165]
  })
}

test "a workout's length is that of all its recordings together" with scenarios {
  with_files(() => {
    write_file("halves.gpx", gpx_of([(0, 100), (100, 200)]))
    write_file("twins.gpx", gpx_of([(9000, 9120), (9000, 9120)]))
    expect run_command("halves.gpx twins.gpx --out o").exit_code == 0
    expect lap_seconds("o/workout.tcx") == [200]
  })
}

test "no workout with as many recordings comes out longer than the one that's chosen" (
  drawn: [[(u8, u8); 2]; 3],
) {
  workouts = drawn.map(
    group => group.map(((from, length)) => record(:watch, [], [(from, Int(from) + 1 + length)]))
  )

  lengths = workouts.map(group => workout.splice(group).timeline.last().seconds)
  expect lengths[choose(workouts, none)] == lengths.max()
}

test "a workout that travels is chosen before any that doesn't, whatever their sizes" (
  drawn: [(Bool, u8, u8); 3],
) {
  workouts = drawn.map(((has_counter, others, length)) => {
    first = record(:watch, [if has_counter { Measure.distance } else { :cadence }], [(0, 10)])
    [first] + List.filled(others % 4, record(:strap, [:heart_rate], [(0, 10 + Int(length))]))
  })

  expect drawn[choose(workouts, none)].0 == drawn.any(each => each.0)
}

test "a file that is cut short or has no points gets a warning" with scenarios {
  with_files(() => {
    write_file("cut.gpx", gpx_of([(0, 100)]).trim_suffix("pt>\n</trkseg></trk></gpx>"))
    write_file("empty.gpx", "<gpx/>")
    result = run_command("cut.gpx empty.gpx --out o")
    expect result.exit_code == 0 and lap_seconds("o/workout.tcx") == [95]
    expect result.stderr
      == "splice: cut.gpx is cut short, and was read up to the cut\nsplice: empty.gpx has no recorded time\n"
  })
}

test "a file that is cut inside a letter, or before its first track, is only cut short"
    with scenarios {
  with_files(() => {
    whole = gpx_of([(0, 200)])
    write_file("letter.gpx", concat([
      whole.trim_suffix("</gpx>"),
      "<trk><name>Caf",
      "é".bytes[..1],
    ]))
    write_file("early.gpx", "<gpx><metadata><name>Morning")
    expect run_command("letter.gpx --out o").stderr
      == "splice: letter.gpx is cut short, and was read up to the cut\nsplice: letter.gpx#2 has no recorded time\n"
    expect lap_seconds("o/workout.tcx") == [200]
    expect run_command("watch.gpx early.gpx --out o").stderr
      == "splice: early.gpx is cut short, and was read up to the cut\nsplice: early.gpx has no recorded time\n"
    expect lap_seconds("o/workout.tcx") == [100]
  })
}

test "nothing is written if a file can't be read, or there is nothing in any" with scenarios {
  with_files(() => {
    write_file("page.xml", "<html/>")
    write_file("empty.gpx", "<gpx><trk/></gpx>")
    expect run_command("watch.gpx page.xml --out o")
      == refusal("page.xml: it holds <html>, which is neither TCX nor GPX")
    expect run_command("watch.gpx lost.gpx --out o")
      == refusal("\"lost.gpx\": no such file or folder")
    expect run_command("empty.gpx --out o")
      == refusal("empty.gpx has no recorded time\nsplice: there is nothing to splice")
    expect read_file("o/workout.tcx") is none
  })
}

test "an input is never overwritten" with scenarios {
  with_files(() => {
    name = each("workout.tcx", "sources.svg")
    write_file(name, gpx_of([(0, 100)]))
    expect run_command("watch.gpx {name} --out .")
      == refusal("{name} would be overwritten, so choose another --out")
    expect read_file(name) == gpx_of([(0, 100)])
  })
}

test "a wrong command line exits with 2" with scenarios {
  with_files(() => {
    for arguments in [
      "--out o",
      "watch.gpx",
      "watch.gpx --out o --lap 0",
      "watch.gpx --out o --workout 0",
      "watch.gpx --out o --cut 07:00:10",
      "watch.gpx --out o --cut 07:00:10-",
      "watch.gpx --out o --cut 07:00:10-24:00:00",
      "watch.gpx --out o --cut 07:00:10-watch.gpx",
      "watch.gpx --out o --cut 07:00:10-07:00:20-07:00:30",
    ] {
      expect run_command(arguments).exit_code == 2
    }
  })
}

fn northward(meters: [Int]) -> List<(Int, Int)> { meters.map(north => (north, 0)) }

// Fixes that circle a spot at 3 meters. `turn` is how many quarter turns past north they begin.
fn circling(north: Int, turn: Int, count: Size) -> List<(Int, Int)> {
  around = [(north + 3, 0), (north, 3), (north - 3, 0), (north, -3)]
  List.filled_by(count, i => around[(turn + i) % 4])
}

// A point for each (north, east), five seconds apart.
fn visiting(start: Int, fixes: [(Int, Int)]) -> List<Sample> {
  List.filled_by(fixes.size, i => point(start + 5 * i, north: fixes[i].0, east: fixes[i].1))
}

// The summary of an unbroken recording by the phone alone, which ends at `end` past seven.
fn phone_summary(end: Str, kilometers: Str, lap_lines: Str) -> CommandResult {
  printed("""
    Running, 2027-01-05 07:00:00-07:{end} UTC: {kilometers} km in 0:{end}

    Recordings
      phone.gpx (phone), 07:00:00-07:{end}

    Sources
      position
        07:00:00-07:{end}  phone.gpx
      distance
        07:00:00-07:{end}  phone.gpx, from positions

    Laps
    {lap_lines}
    """)
}

test "a stop with the watch paused adds only as far as the phone's fixes stray" with scenarios {
  play(() => {
    write("watch.tcx", [
      times(0, 60, 10).map(at => point(at, north: 3 * at, meters: 3 * at)),
      times(360, 420, 10).map(at => point(at, north: 3 * at - 900, meters: 3 * at - 900)),
    ])

    there = northward(List.filled_by(13, i => 15 * i))
    onward = northward(List.filled_by(13, i => 180 + 15 * i))
    write("phone.gpx", [visiting(0, there + circling(180, 1, 59) + onward)])
    expect run_command("watch.tcx phone.gpx --out out") == printed(
      """
        Running, 2027-01-05 07:00:00-07:07:00 UTC: 0.363 km in 0:07:00

        Recordings
          phone.gpx (phone), 07:00:00-07:07:00
          watch.tcx (watch), 07:00:00-07:07:00

        Sources
          position
            07:00:00-07:01:00  watch.tcx
            07:01:00-07:06:00  phone.gpx
            07:06:00-07:07:00  watch.tcx
          distance
            07:00:00-07:01:00  watch.tcx
            07:01:00-07:06:00  phone.gpx, from positions
            07:06:00-07:07:00  watch.tcx

        Laps
            1  0:07:00  0.363 km
        """,
      warnings: "splice: watch.tcx was paused for 0:05:00 that still counts\n",
    )

    // The lap and its last point have the same distance, and the points still wander.
    saved = read_file("out/workout.tcx") else panic("nothing was written")
    expect saved.count("<DistanceMeters>363.002</DistanceMeters>") == 2
    expect saved.count("<LongitudeDegrees>13.0000438<") == 15
    chart = read_file("out/sources.svg") else panic("nothing was drawn")
    expect chart.contains("UTC: 0.363 km in") and chart.contains("lap 1, 0.363 km in")
  })
}

test "fixes that wander under 10 m count once, and those that go further count each time"
    with scenarios {
  play(() => {
    (fixes, end, kilometers) = each(
      (northward([0]) + circling(0, 0, 24), "02:00", "0.003"),
      (northward([0, 9, 0, 9, 0]), "00:20", "0.009"),
      (northward([0, 11, 0, 11, 0]), "00:20", "0.044"),
    )

    write("phone.gpx", [visiting(0, fixes)])
    expect run_command("phone.gpx --out out")
      == phone_summary(end, kilometers, "    1  0:{end}  {kilometers} km")
  })
}

test "a slow, straight walk keeps all of its distance" with scenarios {
  play(() => {
    write("phone.gpx", [visiting(0, northward(List.filled_by(22, i => 3 * i)))])
    expect run_command("phone.gpx --out out --lap 25") == phone_summary(
      "01:45",
      "0.063",
      "    1  0:00:45  0.027 km\n    2  0:00:40  0.024 km\n    3  0:00:20  0.012 km",
    )
  })
}

test "after a pause, distance is measured from the first fix" with scenarios {
  play(() => {
    write("phone.gpx", [
      visiting(0, northward([0, 4, 8, 4])),
      visiting(25, northward([100, 104, 100, 104, 108, 112, 116])),
    ])

    expect run_command("phone.gpx --out out") == printed("""
      Running, 2027-01-05 07:00:00-07:00:55 UTC: 0.024 km in 0:00:45

      Recordings
        phone.gpx (phone), 07:00:00-07:00:55

      Sources
        position
          07:00:00-07:00:15  phone.gpx
          07:00:25-07:00:55  phone.gpx
        distance
          07:00:00-07:00:15  phone.gpx, from positions
          07:00:25-07:00:55  phone.gpx, from positions

      Gaps
        07:00:15-07:00:25

      Laps
          1  0:00:45  0.024 km
      """)
  })
}

test "after a jump, distance is measured from the first sound fix" with scenarios {
  play(() => {
    write("phone.gpx", [visiting(0, northward([0, 4, 8, 900, 14, 18, 14, 18]))])
    expect run_command("phone.gpx --out out") == printed("""
      Running, 2027-01-05 07:00:00-07:00:35 UTC: 0.012 km in 0:00:35

      Recordings
        phone.gpx (phone), 07:00:00-07:00:35
          07:00:10-07:00:20  impossible jump: position

      Sources
        position
          07:00:00-07:00:10  phone.gpx
          07:00:20-07:00:35  phone.gpx
        distance
          07:00:00-07:00:10  phone.gpx, from positions
          07:00:20-07:00:35  phone.gpx, from positions

      Laps
          1  0:00:35  0.012 km
      """)
  })
}

test "a counter is believed, however little the fixes move" with scenarios {
  play(() => {
    fixes = northward([0]) + circling(0, 0, 12)
    write("watch.tcx", [
      List.filled_by(13, i => point(5 * i, north: fixes[i].0, east: fixes[i].1, meters: 2 * i)),
    ])

    expect run_command("watch.tcx --out out") == printed("""
      Running, 2027-01-05 07:00:00-07:01:00 UTC: 0.024 km in 0:01:00

      Recordings
        watch.tcx (watch), 07:00:00-07:01:00

      Sources
        position
          07:00:00-07:01:00  watch.tcx
        distance
          07:00:00-07:01:00  watch.tcx

      Laps
          1  0:01:00  0.024 km
      """)
  })
}

test "the phone supplies the time between a watch's jump and its jump back" with scenarios {
  play(() => {
    write("watch.tcx", [
      times(0, 420, 10).map(at => {
        point(at, north: 3 * at, east: if at is 100..=180 { 900 } else { 0 })
      }),
    ])

    write("phone.gpx", [times(0, 420, 10).map(by_phone)])
    expect run_command("watch.tcx phone.gpx --out out") == printed("""
      Running, 2027-01-05 07:00:00-07:07:00 UTC: 1.260 km in 0:07:00

      Recordings
        phone.gpx (phone), 07:00:00-07:07:00
        watch.tcx (watch), 07:00:00-07:07:00
          07:01:30-07:03:10  impossible jump: position

      Sources
        position
          07:00:00-07:01:30  watch.tcx
          07:01:30-07:03:10  phone.gpx
          07:03:10-07:07:00  watch.tcx
        distance
          07:00:00-07:01:30  watch.tcx, from positions
          07:01:30-07:03:10  phone.gpx, from positions
          07:03:10-07:07:00  watch.tcx, from positions

      Laps
          1  0:05:40  1.020 km
          2  0:01:20  0.240 km
      """)

    expect read_file("out/workout.tcx")?.count("<LongitudeDegrees>13.0000000<") == 43
  })
}

test "a jump is undone after 120 s but not after 130 s, and the counter is still used"
    with scenarios {
  play(() => {
    write("watch.tcx", [
      times(0, 320, 10).map(at => {
        east = if at is 30..=130 | 180..=290 { 900 } else { 0 }
        point(at, north: 3 * at, east: east, meters: 3 * at)
      }),
    ])

    expect run_command("watch.tcx --out out") == printed("""
      Running, 2027-01-05 07:00:00-07:05:20 UTC: 0.960 km in 0:05:20

      Recordings
        watch.tcx (watch), 07:00:00-07:05:20
          07:00:20-07:02:20  impossible jump: position
          07:02:50-07:03:00  impossible jump: position
          07:04:50-07:05:00  impossible jump: position

      Sources
        position
          07:00:00-07:00:20  watch.tcx
          07:02:20-07:02:50  watch.tcx
          07:03:00-07:04:50  watch.tcx
          07:05:00-07:05:20  watch.tcx
        distance
          07:00:00-07:05:20  watch.tcx

      Laps
          1  0:05:20  0.960 km
      """)
  })
}

test "heart rate and cadence are read from gpxdata, unless a TrackPointExtension has them"
    with scenarios {
  play(() => {
    points = List.filled_by(5, i => {
      garmin = "<gpxtpx:TrackPointExtension><gpxtpx:hr>162</gpxtpx:hr></gpxtpx:TrackPointExtension>"
      time = format.timestamp(seven_o_clock + 5 * i)
      "<trkpt lat='{52.0 + F64(15 * i) / 111_195.08}' lon='13.0'><time>{time}</time><extensions>"
        + "<gpxdata:hr>{140 + i}</gpxdata:hr><gpxdata:cadence>85</gpxdata:cadence>"
        + "{if i == 2 { garmin } else { "" }}</extensions></trkpt>"
    })

    write_file(
      "run.gpx",
      """
        <gpx xmlns="http://www.topografix.com/GPX/1/1"
          xmlns:gpxdata="http://www.cluetrust.com/XML/GPXDATA/1/0"
          xmlns:gpxtpx="http://www.garmin.com/xmlschemas/TrackPointExtension/v1">
        <trk><type>running</type><trkseg>{points.join("")}</trkseg></trk></gpx>
        """,
    )

    expect run_command("run.gpx --out out") == printed("""
      Running, 2027-01-05 07:00:00-07:00:20 UTC: 0.060 km in 0:00:20

      Recordings
        run.gpx (watch), 07:00:00-07:00:20

      Sources
        position
          07:00:00-07:00:20  run.gpx
        distance
          07:00:00-07:00:20  run.gpx, from positions
        heart rate
          07:00:00-07:00:20  run.gpx
        cadence
          07:00:00-07:00:20  run.gpx

      Laps
          1  0:00:20  0.060 km  147 bpm
      """)
  })
}

test "a strap that sticks at 220 bpm has none of that written, or counted in its lap"
    with scenarios {
  play(() => {
    beats = [140, 142, 140, 220, 220, 220, 220, 220, 220, 220, 220, 142, 140, 142]
    write("strap.tcx", [List.filled_by(beats.size, i => point(10 * i, beats: beats[i]))])
    expect run_command("strap.tcx --out out") == printed("""
      Running, 2027-01-05 07:00:00-07:02:10 UTC: 0.000 km in 0:02:10

      Recordings
        strap.tcx (chest strap), 07:00:00-07:02:10
          07:00:20-07:01:50  frozen: heart rate

      Sources
        heart rate
          07:00:00-07:00:20  strap.tcx
          07:01:50-07:02:10  strap.tcx

      Laps
          1  0:02:10  0.000 km  141 bpm
      """)

    [lap] = saved_laps() else panic("there isn't one lap")
    expect lap.highest_beats == 142_000 and lap.average_beats == 141_000
    expect lap.points.filter_map(point => point.sample.amount(:heart_rate))
      == [140_000, 142_000, 140_000, 142_000, 140_000, 142_000]
  })
}

test "a counter that reads 0 for 14 s doesn't have its climb back counted" with scenarios {
  play(() => {
    write("watch.tcx", [
      times(0, 80, 2).map(at => {
        point(at, north: 3 * at, meters: if at is 40..=52 { 0 } else { 3 * at })
      }),
    ])

    expect run_command("watch.tcx --out out") == printed("""
      Running, 2027-01-05 07:00:00-07:01:20 UTC: 0.240 km in 0:01:20

      Recordings
        watch.tcx (watch), 07:00:00-07:01:20
          07:00:38-07:00:54  impossible jump: distance

      Sources
        position
          07:00:00-07:01:20  watch.tcx
        distance
          07:00:00-07:00:38  watch.tcx
          07:00:38-07:00:54  watch.tcx, from positions
          07:00:54-07:01:20  watch.tcx

      Laps
          1  0:01:20  0.240 km
      """)
  })
}

test "a counter that passes its old total at a runner's pace has restarted" with scenarios {
  play(() => {
    write("watch.tcx", [
      times(0, 100, 5).map(at => point(at, meters: 3 * (if at < 40 { at } else { at - 40 }))),
    ])

    expect run_command("watch.tcx --out out") == printed("""
      Running, 2027-01-05 07:00:00-07:01:40 UTC: 0.285 km in 0:01:40

      Recordings
        watch.tcx (watch), 07:00:00-07:01:40
          07:00:35-07:00:40  counter restarted: distance

      Sources
        distance
          07:00:00-07:00:35  watch.tcx
          07:00:40-07:01:40  watch.tcx

      Laps
          1  0:01:40  0.285 km
      """)
  })
}

test "a phone that wanders between its spikes doesn't make a standing watch frozen" with scenarios {
  play(() => {
    write("watch.tcx", [
      times(0, 170, 10).map(at => {
        meters = 3 * (min(at, 20) + max(at - 150, 0))
        point(at, north: meters, meters: meters)
      }),
    ])

    // Each wander is 13 m, so together they're over the 30 m that would show a freeze.
    north = [0, 30, 60, 56, 69, 60, 56, 69, 60, 56, 69, 60, 56, 69, 60, 60, 90, 120]
    write("phone.gpx", [
      times(0, 170, 10).map(at => {
        point(at, north: north[at / 10], east: if at is 50 | 80 | 110 { 900 } else { 0 })
      }),
    ])

    expect run_command("watch.tcx phone.gpx --out out") == printed("""
      Running, 2027-01-05 07:00:00-07:02:50 UTC: 0.120 km in 0:02:50

      Recordings
        phone.gpx (phone), 07:00:00-07:02:50
          07:00:40-07:01:00  impossible jump: position
          07:01:10-07:01:30  impossible jump: position
          07:01:40-07:02:00  impossible jump: position
        watch.tcx (watch), 07:00:00-07:02:50

      Sources
        position
          07:00:00-07:02:50  watch.tcx
        distance
          07:00:00-07:02:50  watch.tcx

      Laps
          1  0:02:50  0.120 km
      """)
  })
}

test "one bad fix after a long dropout doesn't get my own phone left out" with scenarios {
  play(() => {
    write("watch.tcx", [times(0, 300, 10).map(at => point(at, north: 3 * at, meters: 3 * at))])
    write("phone.gpx", [
      (times(0, 80, 10) + times(220, 300, 10)).map(at => {
        point(at, north: 3 * at, east: if at == 220 { 300 } else { 0 })
      }),
    ])

    expect run_command("watch.tcx phone.gpx --out out") == printed("""
      Running, 2027-01-05 07:00:00-07:05:00 UTC: 0.900 km in 0:05:00

      Recordings
        phone.gpx (phone), 07:00:00-07:05:00
          07:01:20-07:03:40  dropout: position
          07:03:40-07:03:50  impossible jump: position
        watch.tcx (watch), 07:00:00-07:05:00

      Sources
        position
          07:00:00-07:05:00  watch.tcx
        distance
          07:00:00-07:05:00  watch.tcx

      Laps
          1  0:05:00  0.900 km
      """)
  })
}

// The watch is paused for 40 s. The strap goes on a minute early, and stays on for 30 s after.
fn write_paused_run() {
  write("watch.tcx", [
    times(0, 80, 10).map(at => point(at, meters: 3 * at)),
    times(120, 200, 10).map(at => point(at, meters: 3 * (at - 40))),
  ])

  write("strap.tcx", [
    times(-60, 230, 10).map(at => {
      level = match at {
        -60..=-10 => 90
        0..=80 => 140
        90..=110 => 110
        120..=200 => 150
        else => 100
      }

      point(at, beats: level + flutter(at))
    }),
  ])
}

// Keeps a heart rate that's read every 10 s from looking frozen.
fn flutter(at: Int) -> Int {
  if at % 20 == 0 { 0 } else { 2 }
}

test "a workout can be cut to just what the watch recorded" with scenarios {
  play(() => {
    write_paused_run()
    cuts = "--from watch.tcx --to watch.tcx --pauses watch.tcx"
    expect run_command("watch.tcx strap.tcx --out out --lap 240 {cuts}") == printed("""
      Running, 2027-01-05 07:00:00-07:03:20 UTC: 0.480 km in 0:02:40

      Recordings
        strap.tcx (chest strap), 06:59:00-07:03:50
        watch.tcx (watch), 07:00:00-07:03:20

      Sources
        distance
          07:00:00-07:01:20  watch.tcx
          07:02:00-07:03:20  watch.tcx
        heart rate
          07:00:00-07:01:20  strap.tcx
          07:02:00-07:03:20  strap.tcx

      Cut
        06:59:00-07:00:00  0:01:00  0.000 km
        07:01:20-07:02:00  0:00:40  0.000 km
        07:03:20-07:03:50  0:00:30  0.000 km

      Laps
          1  0:01:20  0.240 km  141 bpm
          2  0:01:20  0.240 km  151 bpm
      """)
  })
}

test "without any cuts it all still counts, and the pause gets a warning" with scenarios {
  play(() => {
    write_paused_run()
    expect run_command("watch.tcx strap.tcx --out out --lap 240") == printed(
      """
        Running, 2027-01-05 06:59:00-07:03:50 UTC: 0.480 km in 0:04:50

        Recordings
          strap.tcx (chest strap), 06:59:00-07:03:50
          watch.tcx (watch), 07:00:00-07:03:20

        Sources
          distance
            07:00:00-07:01:20  watch.tcx
            07:02:00-07:03:20  watch.tcx
          heart rate
            06:59:00-07:03:50  strap.tcx

        Laps
            1  0:02:20  0.240 km  121 bpm
            2  0:02:00  0.240 km  141 bpm
            3  0:00:30  0.000 km  109 bpm
        """,
      warnings: "splice: watch.tcx was paused for 0:00:40 that still counts\n",
    )
  })
}

test "a dropout isn't cut with the pauses, and no switch is made to cover them" with scenarios {
  play(() => {
    // These are the seconds that the runner has been moving for.
    moved = times(0, 340).map(at => at - (at - 70).clamp(0, 30) - (at - 120).clamp(0, 30))
    tracks = [times(0, 70, 10), times(100, 120, 10), times(150, 220, 10) + times(270, 340, 10)]
    write("watch.tcx", tracks.map(track => track.map(at => point(at, meters: 3 * moved[at]))))
    write("phone.tcx", [times(0, 340, 10).map(at => point(at, meters: 33 * moved[at] / 10))])
    expect run_command("watch.tcx phone.tcx --out out --pauses watch.tcx") == printed("""
      Running, 2027-01-05 07:00:00-07:05:40 UTC: 0.855 km in 0:04:40

      Recordings
        phone.tcx (phone), 07:00:00-07:05:40
        watch.tcx (watch), 07:00:00-07:05:40
          07:03:40-07:04:30  dropout: distance

      Sources
        distance
          07:00:00-07:01:10  watch.tcx
          07:01:40-07:02:00  watch.tcx
          07:02:30-07:03:40  watch.tcx
          07:03:40-07:04:30  phone.tcx
          07:04:30-07:05:40  watch.tcx

      Cut
        07:01:10-07:01:40  0:00:30  0.000 km
        07:02:00-07:02:30  0:00:30  0.000 km

      Laps
          1  0:04:40  0.855 km
      """)
  })
}

test "a step that's partly cut adds its kept seconds, and each end has a point" with scenarios {
  play(() => {
    write("watch.tcx", [times(0, 60, 10).map(at => point(at, meters: 3 * at, beats: 120 + at / 2))])
    write("phone.gpx", [
      times(0, 180, 10).map(at => point(at, north: 3 * at + 9 * max(at - 120, 0))),
    ])
    expect run_command("watch.tcx phone.gpx --out out --from 07:00:04 --to 07:01:55 --lap 200")
      == printed("""
        Running, 2027-01-05 07:00:04-07:01:55 UTC: 0.333 km in 0:01:51

        Recordings
          phone.gpx (phone), 07:00:00-07:03:00
          watch.tcx (watch), 07:00:00-07:01:00

        Sources
          position
            07:00:04-07:01:55  phone.gpx
          distance
            07:00:04-07:01:00  watch.tcx
            07:01:00-07:01:55  phone.gpx, from positions
          heart rate
            07:00:04-07:01:00  watch.tcx

        Cut
          07:00:00-07:00:04  0:00:04  0.012 km
          07:01:55-07:03:00  0:01:05  0.735 km

        Laps
            1  0:01:16  0.228 km  136 bpm
            2  0:00:35  0.105 km
        """)

    [first, .., last] = saved_points().map(point => point.sample) else panic("there are two ends")
    expect first.at == seven_o_clock + 4 and last.at == seven_o_clock + 115
    expect first.amount(:distance) == 0 and first.amount(:heart_rate) == 122_000
    expect last.amount(:distance).map(format.rounded) == 333
  })
}

test "cuts that touch are one, and a gap divides one" with scenarios {
  play(() => {
    logged = times(0, 20, 10) + times(70, 130, 10) + times(180, 260, 10)
    write("watch.tcx", [logged.map(at => point(at, meters: 3 * at))])
    cuts = "--cut 07:03:10-07:03:20 --cut 07:01:50-07:03:10 --cut 07:01:40-07:02:00"
    expect run_command("watch.tcx --out out {cuts} --from 07:00:30 --cut 07:04:00-07:04:01")
      == printed("""
        Running, 2027-01-05 07:01:10-07:04:20 UTC: 0.267 km in 0:01:29

        Recordings
          watch.tcx (watch), 07:00:00-07:04:20
            07:00:20-07:01:10  dropout: distance
            07:02:10-07:03:00  dropout: distance

        Sources
          distance
            07:01:10-07:01:40  watch.tcx
            07:03:20-07:04:00  watch.tcx
            07:04:01-07:04:20  watch.tcx

        Gaps
          07:02:10-07:03:00

        Cut
          07:00:00-07:00:20  0:00:20  0.060 km
          07:01:40-07:02:10  0:00:30  0.090 km
          07:03:00-07:03:20  0:00:20  0.060 km
          07:04:00-07:04:01  0:00:01  0.003 km

        Laps
            1  0:01:29  0.267 km
        """)

    expect saved_points().filter(point => point.follows_gap).map(point => point.sample.at)
      == [seven_o_clock + 200, seven_o_clock + 241]
  })
}

test "what's left of a freeze is still frozen" with scenarios {
  play(() => {
    logged = times(0, 120, 10)
    write("watch.tcx", [logged.map(at => point(at, meters: 3 * at, beats: 140 + flutter(at)))])
    write("strap.tcx", [
      logged.map(at => point(at, beats: if at is 30..=100 { 220 } else { 150 + flutter(at) })),
    ])

    expect run_command("watch.tcx strap.tcx --out out --to 07:01:00") == printed("""
      Running, 2027-01-05 07:00:00-07:01:00 UTC: 0.180 km in 0:01:00

      Recordings
        strap.tcx (chest strap), 07:00:00-07:02:00
          07:00:20-07:01:50  frozen: heart rate
        watch.tcx (watch), 07:00:00-07:02:00

      Sources
        distance
          07:00:00-07:01:00  watch.tcx
        heart rate
          07:00:00-07:01:00  watch.tcx

      Cut
        07:01:00-07:02:00  0:01:00  0.180 km

      Laps
          1  0:01:00  0.180 km  141 bpm
      """)
  })
}

test "a cut can cross midnight" with scenarios {
  play(() => {
    start = 17 * 3600 - 60
    write("watch.tcx", [times(0, 120, 10).map(at => point(start + at, meters: 3 * at))])
    expect run_command("watch.tcx --out out --cut 23:59:45-00:00:15 --to 00:01:00") == printed("""
      Running, 2027-01-05 23:59:00-00:01:00 UTC: 0.270 km in 0:01:30

      Recordings
        watch.tcx (watch), 23:59:00-00:01:00

      Sources
        distance
          23:59:00-23:59:45  watch.tcx
          00:00:15-00:01:00  watch.tcx

      Cut
        23:59:45-00:00:15  0:00:30  0.090 km

      Laps
          1  0:01:30  0.270 km
      """)
  })
}

test "a cut that can't be made is refused, and nothing is written" with scenarios {
  play(() => {
    write("watch.tcx", [times(0, 60, 10).map(at => point(at, meters: 3 * at))])
    write("later.gpx", [[point(3000, north: 0), point(3005, north: 15)]])
    outside = "is outside the workout, 07:00:00-07:01:00 UTC"
    unknown = "isn't one of this workout's recordings: watch.tcx"
    for (options, message) in [
      ("--from 06:59:59", "06:59:59 {outside}"),
      ("--to 07:01:01", "07:01:01 {outside}"),
      ("--cut 06:59:00-07:00:10", "06:59:00 {outside}"),
      ("--cut 07:00:10-07:01:01", "07:01:01 {outside}"),
      ("--from later.gpx", "later.gpx {unknown}"),
      ("--pauses watch.tcx --pauses watch", "watch {unknown}"),
      ("--pauses 07:00:30", "07:00:30 {unknown}"),
      ("--to 7:00:30", "7:00:30 {unknown}"),
      ("--cut 07:00:20-07:00:10", "--cut 07:00:20-07:00:10 doesn't end after it begins"),
      ("--cut 07:00:20-07:00:20", "--cut 07:00:20-07:00:20 doesn't end after it begins"),
      ("--from 07:01:00", "the cuts leave no recorded second"),
      ("--from 07:00:40 --to 07:00:20", "the cuts leave no recorded second"),
      ("--to 07:00:20 --cut 07:00:00-07:00:20", "the cuts leave no recorded second"),
    ] {
      expect run_command("watch.tcx later.gpx --out out {options}") == refusal(message)
      expect read_file("out/workout.tcx") is none and read_file("out/sources.svg") is none
    }
  })
}

test "cuts that leave only a gap are refused" with scenarios {
  with_files(() => {
    write_file("two.gpx", gpx_of([(0, 100), (200, 300)]))
    expect run_command("two.gpx --out o --to two.gpx#1 --from two.gpx#2")
      == refusal("the cuts leave no recorded second")
    expect run_command("two.gpx --out o --from 07:01:40 --to 07:03:20")
      == refusal("the cuts leave no recorded second")
    expect run_command("two.gpx --out o --from 07:01:40 --to 07:03:21").exit_code == 0
    expect lap_seconds("o/workout.tcx") == [1]
  })
}

test "the last --from or --to is the one that counts, as with --lap" with scenarios {
  with_files(() => {
    twice = "--from 07:00:20 --from 07:00:10 --to 07:00:30 --to 07:00:40"
    expect run_command("watch.gpx --out o {twice}").exit_code == 0
    expect lap_seconds("o/workout.tcx") == [30]
  })
}

test "a phone that was 40 s fast adds no time or distance once it's shifted" with scenarios {
  play(() => {
    write("watch.tcx", [times(0, 120, 10).map(by_watch)])
    write("phone.gpx", [times(0, 180, 10).map(by_phone)], :other, fast_by: 40)
    expect run_command("watch.tcx phone.gpx --out out --shift phone.gpx=-00:00:40") == printed("""
      Running, 2027-01-05 07:00:00-07:03:00 UTC: 0.540 km in 0:03:00

      Recordings
        phone.gpx (phone), 07:00:00-07:03:00, shifted by -00:00:40
        watch.tcx (watch), 07:00:00-07:02:00

      Sources
        position
          07:00:00-07:02:00  watch.tcx
          07:02:00-07:03:00  phone.gpx
        distance
          07:00:00-07:02:00  watch.tcx
          07:02:00-07:03:00  phone.gpx, from positions
        heart rate
          07:00:00-07:02:00  watch.tcx

      Laps
          1  0:03:00  0.540 km  144 bpm
      """)
  })
}

test "a name runs up to the last =, and its last shift is the one that's used" with scenarios {
  play(() => {
    write("watch.tcx", [times(0, 120, 10).map(by_watch)])
    write("id=7_phone.gpx", [times(0, 180, 10).map(by_phone)], :other, fast_by: 3600)
    write("strap.tcx", [times(0, 180, 10).map(by_strap)], :other, fast_by: -20)
    shifts = "--shift id=7_phone.gpx=+01:00:00 --shift strap.tcx=+00:00:20"
      + " --shift id=7_phone.gpx=-01:00:00"
    expect run_command("watch.tcx id=7_phone.gpx strap.tcx --out out {shifts}") == printed("""
      Running, 2027-01-05 07:00:00-07:03:00 UTC: 0.540 km in 0:03:00

      Recordings
        id=7_phone.gpx (phone), 07:00:00-07:03:00, shifted by -01:00:00
        strap.tcx (chest strap), 07:00:00-07:03:00, shifted by +00:00:20
        watch.tcx (watch), 07:00:00-07:02:00

      Sources
        position
          07:00:00-07:02:00  watch.tcx
          07:02:00-07:03:00  id=7_phone.gpx
        distance
          07:00:00-07:02:00  watch.tcx
          07:02:00-07:03:00  id=7_phone.gpx, from positions
        heart rate
          07:00:00-07:03:00  strap.tcx

      Laps
          1  0:03:00  0.540 km  148 bpm
      """)
  })
}

test "the options that cut go by the corrected times" with scenarios {
  play(() => {
    resumed = times(100, 180, 10).map(at => {
      point(at, north: 3 * (at - 40), meters: 3 * (at - 40), beats: pulse(at))
    })

    write("watch.tcx", [times(0, 60, 10).map(by_watch), resumed], fast_by: 300)
    write("strap.tcx", [times(-30, 210, 10).map(by_strap)], :other)
    options = "--shift watch.tcx=-00:05:00 --from watch.tcx --to 07:02:50 --pauses watch.tcx"
    expect run_command("watch.tcx strap.tcx --out out {options}") == printed("""
      Running, 2027-01-05 07:00:00-07:02:50 UTC: 0.390 km in 0:02:10

      Recordings
        strap.tcx (chest strap), 06:59:30-07:03:30
        watch.tcx (watch), 07:00:00-07:03:00, shifted by -00:05:00

      Sources
        position
          07:00:00-07:01:00  watch.tcx
          07:01:40-07:02:50  watch.tcx
        distance
          07:00:00-07:01:00  watch.tcx
          07:01:40-07:02:50  watch.tcx
        heart rate
          07:00:00-07:01:00  strap.tcx
          07:01:40-07:02:50  strap.tcx

      Cut
        06:59:30-07:00:00  0:00:30  0.000 km
        07:01:00-07:01:40  0:00:40  0.000 km
        07:02:50-07:03:30  0:00:40  0.030 km

      Laps
          1  0:02:10  0.390 km  148 bpm
      """)
  })
}

test "a shift can cross midnight, and takes the faults with it" with scenarios {
  play(() => {
    write("watch.tcx", [(times(0, 100, 10) + times(140, 180, 10)).map(by_watch)])
    expect run_command("watch.tcx --out out --shift watch.tcx=-07:01:00") == printed("""
      Running, 2027-01-04 23:59:00-00:02:00 UTC: 0.420 km in 0:02:20

      Recordings
        watch.tcx (watch), 23:59:00-00:02:00, shifted by -07:01:00
          00:00:40-00:01:20  dropout: position, distance, heart rate

      Sources
        position
          23:59:00-00:00:40  watch.tcx
          00:01:20-00:02:00  watch.tcx
        distance
          23:59:00-00:00:40  watch.tcx
          00:01:20-00:02:00  watch.tcx
        heart rate
          23:59:00-00:00:40  watch.tcx
          00:01:20-00:02:00  watch.tcx

      Gaps
        00:00:40-00:01:20

      Laps
          1  0:02:20  0.420 km  143 bpm
      """)
  })
}

test "a shift with no sign or an unknown name is refused, and nothing is written" with scenarios {
  with_files(() => {
    result = run_command("watch.gpx --out o --shift watch.gpx=00:00:40")
    expect result.exit_code == 2 and result.stdout == ""
    expect run_command("watch.gpx --out o --shift phone.gpx=+00:00:40")
      == refusal("phone.gpx isn't one of the files' recordings: watch.gpx")
    expect run_command("watch.gpx phone.gpx --out o --shift phone.gpx=+00:00:40") == refusal(
      "phone.gpx isn't one of the files' recordings: watch.gpx, phone.gpx#1, phone.gpx#2"
    )
    expect read_file("o/workout.tcx") is none and read_file("o/sources.svg") is none
  })
}

test "one of a file's recordings can be shifted, even from a workout that was left out"
    with scenarios {
  with_files(() => {
    write_file("later.gpx", gpx_of([(9000, 9100)]))
    summary =
      run_command("watch.gpx phone.gpx later.gpx --out o --shift phone.gpx#2=-00:00:05").stdout
    expect section_of(summary, "Recordings") == [
      "phone.gpx#2 (phone), 09:29:55-09:38:15, shifted by -00:00:05",
      "later.gpx (phone), 09:30:00-09:31:40",
    ]
    expect section_of(summary, "Left out")
      == ["workout 1, from 2027-01-05 07:00:00: watch.gpx, phone.gpx#1"]
  })
}

test "a shift of zero joins two halves of a run, and the break stays a gap" with scenarios {
  play(() => {
    write("monday_watch.tcx", [times(0, 200, 10).map(by_watch)], fast_by: -86_400)
    write("first_watch.tcx", [times(0, 120, 10).map(by_watch)])
    write("second_watch.tcx", [
      times(0, 180, 10).map(at => {
        point(1920 + at, north: 360 + 3 * at, meters: 3 * at, beats: pulse(at))
      }),
    ])

    names = "monday_watch.tcx first_watch.tcx second_watch.tcx"
    expect run_command("{names} --out out --shift second_watch.tcx=+00:00:00") == printed("""
      Running, 2027-01-05 07:00:00-07:35:00 UTC: 0.900 km in 0:05:00

      Recordings
        first_watch.tcx (watch), 07:00:00-07:02:00
        second_watch.tcx (watch), 07:32:00-07:35:00, shifted by +00:00:00

      Sources
        position
          07:00:00-07:02:00  first_watch.tcx
          07:32:00-07:35:00  second_watch.tcx
        distance
          07:00:00-07:02:00  first_watch.tcx
          07:32:00-07:35:00  second_watch.tcx
        heart rate
          07:00:00-07:02:00  first_watch.tcx
          07:32:00-07:35:00  second_watch.tcx

      Gaps
        07:02:00-07:32:00

      Laps
          1  0:05:00  0.900 km  143 bpm

      Left out
        workout 1, from 2027-01-04 07:00:00: monday_watch.tcx
      """)
  })
}

test "a shifted strap joins the run, though it names another sport" with scenarios {
  play(() => {
    write("watch.tcx", [times(0, 120, 10).map(by_watch)])
    write("strap.tcx", [times(0, 100, 10).map(by_strap)], :biking, fast_by: 3600)
    expect run_command("watch.tcx strap.tcx --out out --shift strap.tcx=-01:00:00") == printed("""
      Running, 2027-01-05 07:00:00-07:02:00 UTC: 0.360 km in 0:02:00

      Recordings
        strap.tcx (chest strap), 07:00:00-07:01:40, shifted by -01:00:00
        watch.tcx (watch), 07:00:00-07:02:00

      Sources
        position
          07:00:00-07:02:00  watch.tcx
        distance
          07:00:00-07:02:00  watch.tcx
        heart rate
          07:00:00-07:01:40  strap.tcx
          07:01:40-07:02:00  watch.tcx

      Laps
          1  0:02:00  0.360 km  148 bpm
      """)
  })
}

test "a break of many years adds nothing to the workout" with scenarios {
  play(() => {
    write("watch.tcx", [times(0, 120, 10).map(by_watch)])
    write("phone.gpx", [times(0, 180, 10).map(by_phone)], :other, fast_by: -seven_o_clock)
    result = run_command("watch.tcx phone.gpx --out out --shift phone.gpx=-00:00:01")
    expect result.stdout.starts_with(
      "Running, 1969-12-31 23:59:59-07:02:00 UTC: 0.900 km in 0:05:00\n"
    )
    expect saved_points().size == 32
  })
}

test "somebody else's run is still left out if it's shifted, and a warning says why"
    with scenarios {
  play(() => {
    write("watch.tcx", [times(0, 200, 10).map(by_watch)])
    stranger = times(0, 180, 10).map(at => point(at, north: 3 * at, east: 5000))
    write("phone.gpx", [stranger], :other, fast_by: 3600)
    alone = run_command("watch.tcx --out alone")
    expect run_command("watch.tcx phone.gpx --out out --shift phone.gpx=-01:00:00") == printed(
      "{alone.stdout}\nLeft out\n  workout 1, from 2027-01-05 07:00:00: phone.gpx",
      warnings: "splice: phone.gpx wasn't joined to the closest workout, since their positions are too far apart\n",
    )

    for name in ["workout.tcx", "sources.svg"] {
      expect read_file("out/{name}") == read_file("alone/{name}")
    }
  })
}

test "a phone that slows to a fix every 15 s keeps all of its run" with scenarios {
  play(() => {
    write("phone.gpx", [(times(0, 60) + times(75, 300, 15)).map(by_phone)])
    expect run_command("phone.gpx --out out")
      == phone_summary("05:00", "0.900", "    1  0:05:00  0.900 km")
  })
}

test "a saved workout that ends with a slow phone's fixes can be spliced again" with scenarios {
  play(() => {
    write("watch.tcx", [times(0, 100).map(by_watch)])
    write("phone.gpx", [times(0, 300, 15).map(by_phone)])
    for arguments in ["watch.tcx phone.gpx --out out", "out/workout.tcx --out again"] {
      expect run_command(arguments).stdout
        .starts_with("Running, 2027-01-05 07:00:00-07:05:00 UTC: 0.900 km in 0:05:00\n")
    }
  })
}

test "uneven logging has no dropouts, but one or two long silences still are" with scenarios {
  play(() => {
    logged = times(0, 30)
      + [36, 37, 49, 50, 55, 57, 68, 70]
      + times(0, 200).filter(at => at is 77..=100 | 120..=140 | 160 | 180..=200)
    write("watch.tcx", [logged.map(by_watch)])
    expect run_command("watch.tcx --out out") == printed("""
      Running, 2027-01-05 07:00:00-07:03:20 UTC: 0.420 km in 0:02:20

      Recordings
        watch.tcx (watch), 07:00:00-07:03:20
          07:01:40-07:02:00  dropout: position, distance, heart rate
          07:02:20-07:03:00  dropout: position, distance, heart rate
          1 unusable value ignored

      Sources
        position
          07:00:00-07:01:40  watch.tcx
          07:02:00-07:02:20  watch.tcx
          07:03:00-07:03:20  watch.tcx
        distance
          07:00:00-07:01:40  watch.tcx
          07:02:00-07:02:20  watch.tcx
          07:03:00-07:03:20  watch.tcx
        heart rate
          07:00:00-07:01:40  watch.tcx
          07:02:00-07:02:20  watch.tcx
          07:03:00-07:03:20  watch.tcx

      Gaps
        07:01:40-07:02:00
        07:02:20-07:03:00

      Laps
          1  0:02:20  0.420 km  143 bpm
      """)
  })
}

test "a strap that says Biking doesn't get the watch left out, shifted or not" with scenarios {
  play(() => {
    write("watch.tcx", [
      times(10, 180).map(at => point(at, north: 3 * at, meters: 3 * (at - 10), beats: pulse(at))),
    ])

    write("phone.gpx", [times(0, 200).map(by_phone)], :other)
    write("strap.tcx", [times(0, 200).map(by_strap)], :biking)
    summary = """
      Running, 2027-01-05 07:00:00-07:03:20 UTC: 0.600 km in 0:03:20

      Recordings
        phone.gpx (phone), 07:00:00-07:03:20
        strap.tcx (chest strap), 07:00:00-07:03:20
        watch.tcx (watch), 07:00:10-07:03:00

      Sources
        position
          07:00:00-07:00:10  phone.gpx
          07:00:10-07:03:00  watch.tcx
          07:03:00-07:03:20  phone.gpx
        distance
          07:00:00-07:00:10  phone.gpx, from positions
          07:00:10-07:03:00  watch.tcx
          07:03:00-07:03:20  phone.gpx, from positions
        heart rate
          07:00:00-07:03:20  strap.tcx

      Laps
          1  0:03:20  0.600 km  148 bpm
      """

    expect run_command("watch.tcx phone.gpx strap.tcx --out out") == printed(summary)

    write("strap.tcx", [times(0, 200).map(by_strap)], :biking, fast_by: 2100)
    line = "(chest strap), 07:00:00-07:03:20"
    expect run_command("watch.tcx phone.gpx strap.tcx --out out --shift strap.tcx=-00:35:00")
      == printed(summary.replace(line, "{line}, shifted by -00:35:00"))
  })
}

test "a phone that lay at the start doesn't take the strap, and isn't what's saved" with scenarios {
  play(() => {
    write("watch.tcx", [
      times(20, 260).map(at => point(at, north: 3 * at, meters: 3 * (at - 20), beats: pulse(at))),
    ])

    write("phone.gpx", [times(0, 300).map(at => point(at, north: at % 2))], :other)
    write("strap.tcx", [times(10, 270).map(by_strap)], :other)
    expect run_command("watch.tcx phone.gpx strap.tcx --out out") == printed("""
      Running, 2027-01-05 07:00:10-07:04:30 UTC: 0.720 km in 0:04:20

      Recordings
        strap.tcx (chest strap), 07:00:10-07:04:30
        watch.tcx (watch), 07:00:20-07:04:20

      Sources
        position
          07:00:20-07:04:20  watch.tcx
        distance
          07:00:20-07:04:20  watch.tcx
        heart rate
          07:00:10-07:04:30  strap.tcx

      Laps
          1  0:04:20  0.720 km  148 bpm

      Left out
        workout 1, from 2027-01-05 07:00:00: phone.gpx
      """)

    expect run_command("watch.tcx phone.gpx --out out").stdout
      .starts_with("Running, 2027-01-05 07:00:20-07:04:20 UTC: 0.720 km in 0:04:00\n")
  })
}

test "a watch that comes back with its old position and counter doesn't count the dropout's ground"
    with scenarios {
  play(() => {
    write("watch.tcx", [
      (times(0, 100) + times(140, 300)).map(at => {
        meters = if at is 140..=150 { 300 } else { 3 * at }
        point(at, north: meters, meters: meters, beats: pulse(at))
      }),
    ])

    write("phone.gpx", [times(0, 300).map(by_phone)], :other)
    expect run_command("watch.tcx phone.gpx --out out") == printed("""
      Running, 2027-01-05 07:00:00-07:05:00 UTC: 0.900 km in 0:05:00

      Recordings
        phone.gpx (phone), 07:00:00-07:05:00
        watch.tcx (watch), 07:00:00-07:05:00
          07:01:40-07:02:20  dropout: position, distance, heart rate
          07:02:30-07:02:31  impossible jump: position, distance

      Sources
        position
          07:00:00-07:01:40  watch.tcx
          07:01:40-07:02:31  phone.gpx
          07:02:31-07:05:00  watch.tcx
        distance
          07:00:00-07:01:40  watch.tcx
          07:01:40-07:02:31  phone.gpx, from positions
          07:02:31-07:05:00  watch.tcx
        heart rate
          07:00:00-07:01:40  watch.tcx
          07:02:20-07:05:00  watch.tcx

      Laps
          1  0:05:00  0.900 km  143 bpm
      """)
  })
}

test "a counter that stalls is frozen, though the phone only takes a fix each minute"
    with scenarios {
  play(() => {
    write("watch.tcx", [
      times(0, 300).map(at => match at {
        0..=61 => by_watch(at)
        62..=179 => point(at, north: 183, meters: 183, beats: pulse(at))
        else => point(at, north: 3 * at, meters: 3 * at - 354, beats: pulse(at))
      }),
    ])

    write("phone.gpx", [times(0, 300, 60).map(by_phone)], :other)
    expect run_command("watch.tcx phone.gpx --out out") == printed("""
      Running, 2027-01-05 07:00:00-07:05:00 UTC: 0.900 km in 0:05:00

      Recordings
        phone.gpx (phone), 07:00:00-07:05:00
        watch.tcx (watch), 07:00:00-07:05:00
          07:01:01-07:03:00  frozen: position, distance

      Sources
        position
          07:00:00-07:01:01  watch.tcx
          07:01:01-07:03:00  phone.gpx
          07:03:00-07:05:00  watch.tcx
        distance
          07:00:00-07:01:01  watch.tcx
          07:01:01-07:03:00  phone.gpx, from positions
          07:03:00-07:05:00  watch.tcx
        heart rate
          07:00:00-07:05:00  watch.tcx

      Laps
          1  0:05:00  0.900 km  143 bpm
      """)
  })
}

// The runner stands still from 75 s to 165 s.
fn stopping(at: Int) -> Int { 3 * min(at, 75) + 3 * max(at - 165, 0) }

test "a real stop beside a slow phone stays a stop" with scenarios {
  play(() => {
    write("watch.tcx", [
      times(0, 300)
        .map(at => point(at, north: stopping(at), meters: stopping(at), beats: pulse(at))),
    ])

    write("phone.gpx", [times(0, 300, 60).map(at => point(at, north: stopping(at)))], :other)
    expect run_command("watch.tcx phone.gpx --out out") == printed("""
      Running, 2027-01-05 07:00:00-07:05:00 UTC: 0.630 km in 0:05:00

      Recordings
        phone.gpx (phone), 07:00:00-07:05:00
        watch.tcx (watch), 07:00:00-07:05:00

      Sources
        position
          07:00:00-07:05:00  watch.tcx
        distance
          07:00:00-07:05:00  watch.tcx
        heart rate
          07:00:00-07:05:00  watch.tcx

      Laps
          1  0:05:00  0.630 km  143 bpm
      """)
  })
}

test "a heart rate that's stuck on both sides of a dropout is frozen on both" with scenarios {
  play(() => {
    write("watch.tcx", [times(0, 420).map(by_watch)])
    strap = (times(0, 110) + times(122, 300) + times(312, 420)).map(at => match at {
      40..=150 => point(at, beats: 220)
      260..=345 => point(at, beats: 200)
      else => by_strap(at)
    })

    write("strap.tcx", [strap], :other)
    expect run_command("watch.tcx strap.tcx --out out") == printed("""
      Running, 2027-01-05 07:00:00-07:07:00 UTC: 1.260 km in 0:07:00

      Recordings
        strap.tcx (chest strap), 07:00:00-07:07:00
          07:00:39-07:01:50  frozen: heart rate
          07:01:50-07:02:02  dropout: heart rate
          07:02:02-07:02:31  frozen: heart rate
          07:04:19-07:05:00  frozen: heart rate
          07:05:00-07:05:12  dropout: heart rate
          07:05:12-07:05:46  frozen: heart rate
        watch.tcx (watch), 07:00:00-07:07:00

      Sources
        position
          07:00:00-07:07:00  watch.tcx
        distance
          07:00:00-07:07:00  watch.tcx
        heart rate
          07:00:00-07:00:39  strap.tcx
          07:00:39-07:02:31  watch.tcx
          07:02:31-07:04:19  strap.tcx
          07:04:19-07:05:46  watch.tcx
          07:05:46-07:07:00  strap.tcx

      Laps
          1  0:05:34  1.002 km  145 bpm
          2  0:01:26  0.258 km  147 bpm
      """)

    expect saved_points().filter_map(point => point.sample.amount(:heart_rate)).max() == 151_000
    expect saved_laps().map(lap => lap.highest_beats) == [151_000, 151_000]
  })
}

type LapLength = Int where 1 <= it <= 700

test "the saved workout keeps the rules, for any devices, faults and stops" (
  wearings: [Wearing; 3],
  formats: [Format; 3],
  lap: LapLength,
) with scenarios {
  play(() => {
    made_up = Outing(wearings)
    sent = files_of(made_up, formats)
    for (name, text) in sent { write_file(name, text) }
    names = sent.map(file => file.0)
    check_run(run_command("{names.join(" ")} --out . --lap {lap}"), made_up, names, lap)
    for (name, text) in sent { expect read_file(name) == text }
  })
}

type When = time(u16) | name(u8)
data Cuts { from: When?, to: When?, times: List<(u16, u8)>, pauses: List<u8> }

// The options that ask for these cuts, and the time that they should cut.
fn Cuts.asked_of(self, made_up: Outing, names: [Text]) -> (Text, List<Span>) {
  times = made_up.times()
  (start, end) = (times[0], times[times.size - 1])
  var options = "", unwanted = List<Span>()
  for (option, drawn) in [("--from", @from), ("--to", @to)] {
    (word, whole) = match (drawn else continue) {
      :time(offset) => {
        // Each is in its own half, so that something is usually left.
        inward = offset % ((end - start) / 2 + 2)
        at = if option == "--from" { start + inward } else { end - inward }
        (format.clock(at), Span { from: at, to: at })
      }
      :name(number) =>
        (names[number % names.size], made_up.worn[number % names.size].recording.span())
    }

    options.add(" {option} {word}")
    unwanted.push(
      if option == "--from" {
        Span { from: start, to: whole.from }
      } else {
        Span { from: whole.to, to: end }
      }
    )
  }

  for (offset, length) in @times {
    from = start + offset % (end - start)
    cut = Span { from, to: min(from + 1 + length % 70, end) }
    options.add(" --cut {format.times(cut)}")
    unwanted.push(cut)
  }

  for number in @pauses {
    options.add(" --pauses {names[number % names.size]}")
    if made_up.worn[number % names.size].pause() is some(pause) { unwanted.push(pause) }
  }

  (options, unwanted)
}

test "what's kept keeps the rules and the rest is listed, for any cuts" (
  wearings: [Wearing; 3],
  formats: [Format; 3],
  lap: LapLength,
  cuts: Cuts,
) with scenarios {
  play(() => {
    uncut = Outing(wearings)
    sent = files_of(uncut, formats)
    for (name, text) in sent { write_file(name, text) }
    names = sent.map(file => file.0)
    (options, unwanted) = cuts.asked_of(uncut, names)
    made_up = Outing { ..uncut, unwanted }
    result = run_command("{names.join(" ")} --out . --lap {lap}{options}")
    times = made_up.times()
    if times.is_empty() {
      expect result == refusal("the cuts leave no recorded second")
      return
    }

    check_run(result, made_up, names, lap)
    kept = Span { from: times[0], to: times[times.size - 1] }
    expect section_of(result.stdout, "Gaps")
      == stretches_in(kept, second => not uncut.is_recorded(second)).map(gap => format.times(gap))

    cut = stretches_in(
      Span { from: 0, to: 1000 },
      second => uncut.is_recorded(second) and not made_up.is_kept(second),
    )
    expect section_of(result.stdout, "Cut") == cut.map(part => {
      millimeters = 3000 * seconds_in(part).count(second => uncut.has_distance(second))
      "{format.times(part)}  {format.duration(part.seconds())}  {format.kilometers(millimeters)}"
    })

    plain = run_command("{names.join(" ")} --out plain --lap {lap}")
    expect section_of(result.stdout, "Recordings") == section_of(plain.stdout, "Recordings")
    if cut.is_empty() {
      expect result == plain
      for name in ["workout.tcx", "sources.svg"] {
        expect read_file(name) == read_file("plain/{name}")
      }
    }
  })
}

type ClockError = Int where -86_399 <= it <= 86_399

test "wrong clocks that are corrected give just what right ones do, for any faults and cuts" (
  wearings: [Wearing; 3],
  formats: [Format; 3],
  errors: [ClockError?; 3],
  cuts: Cuts,
) with scenarios {
  play(() => {
    made_up = Outing(wearings)
    sent = files_of(made_up, formats)
    for (name, text) in sent { write_file(name, text) }
    names = sent.map(file => file.0)
    command = "{names.join(" ")} --lap 300{cuts.asked_of(made_up, names).0}"
    var expected = run_command("{command} --out right"), shifts = ""
    for i, each in made_up.worn {
      fast_by = errors[i % 3] else continue
      write_file(
        names[i],
        files.text_of(formats[i % 3], [files.activity_of(each.recording)], fast_by),
      )
      shift = "{if fast_by > 0 { "-" } else { "+" }}{format.clock(fast_by.abs())}"
      shifts.add(" --shift {names[i]}={shift}")
      line = "{names[i]} ({each.recording.device.title}), {format.times(each.recording.span())}"
      expected.stdout = expected.stdout.replace(line, "{line}, shifted by {shift}")
    }

    expect run_command("{command} --out corrected{shifts}") == expected
    for name in ["workout.tcx", "sources.svg"] {
      expect read_file("corrected/{name}") == read_file("right/{name}")
    }
  })
}

test "options that cut no recorded second change nothing" with scenarios {
  with_files(() => {
    write("two.gpx", [times(0, 100, 5).map(by_phone), times(200, 300, 5).map(by_phone)], :other)
    plain = run_command("two.gpx --out plain")
    options = each(
      "--pauses two.gpx",
      "--cut 07:01:40-07:03:20",
      "--cut 07:02:00-07:02:01",
      "--from two.gpx --to 07:05:00",
    )
    expect plain.exit_code == 0 and run_command("two.gpx --out o {options}") == plain
    for name in ["workout.tcx", "sources.svg"] {
      expect read_file("o/{name}") == read_file("plain/{name}")
    }
  })
}

// Each file's name and text.
fn files_of(made_up: Outing, formats: [Format; 3]) -> List<(Text, Text)> {
  made_up.worn.map(each => {
    kind = formats[each.number % 3]
    ("{each.recording.name}.{kind.name}", files.text_of(kind, [files.activity_of(each.recording)]))
  })
}

// Each unbroken stretch of the seconds that pass the test.
fn stretches_in(during: Span, passes: fn(Int) -> Bool) -> List<Span> {
  var found = List<Span>()
  for second in during.from..during.to {
    if not passes(second) { continue }
    if edit found.last() is some(last) and last.to == second {
      last.to += 1
    } else {
      found.push(Span { from: second, to: second + 1 })
    }
  }

  found
}

fn check_run(result: CommandResult, made_up: Outing, names: [Text], lap: Int) {
  expect result.exit_code == 0 and result.stderr == pause_warnings(made_up, names)
  saved = saved_laps("workout.tcx")
  points = saved.flat_map(each => each.points)
  check_times(points, made_up)
  check_readings(points, made_up)
  check_laps(saved, check_distances(points, made_up), made_up, 1000 * lap)
}

fn pause_warnings(made_up: Outing, names: [Text]) -> Text {
  as_listed = made_up.worn.sorted_by(each => (each.recording.span().from, each.recording.name[..]))
  as_listed
    .filter_map(each => {
      counted = seconds_in(try each.pause()).count(second => made_up.is_kept(second))
      if counted == 0 { return none }
      "splice: {names[each.number]} was paused for {format.duration(counted)} that still counts\n"
    })
    .join("")
}

fn seconds_in(during: Span) -> List<Int> {
  List.filled_by(during.seconds(), passed => during.from + passed)
}

// There's one point for each kept time that was sampled or that ends a cut, and a new track for
// each gap or cut and nothing else.
fn check_times(points: [SavedPoint], made_up: Outing) {
  expect points.map(point => point.sample.at) == made_up.times()
  for i, point in points {
    expect point.follows_gap == (i > 0 and not made_up.is_kept(point.sample.at - 1))
  }
}

fn check_readings(points: [SavedPoint], made_up: Outing) {
  for point in points {
    for kind in Measure.all.filter(kind => kind != :distance) {
      right = made_up.right_values(kind, point.sample.at)
      match point.sample.get(kind) {
        some(value) => expect right.any(each => difference(each, value) <= rounding(kind))
        none => expect right.is_empty()
      }
    }
  }
}

// A position is written to seven places of a degree, and the last three are whole numbers.
table rounding(kind: Measure) -> Int {
  :position                         => 7
  :altitude or :distance            => 0
  :heart_rate or :cadence or :power => 500
}

// Each second adds 3 m if some device measured it, and otherwise nothing. Returns the millimeters
// so far at each point's time, including those that have no distance written.
fn check_distances(points: [SavedPoint], made_up: Outing) -> Map<Int, Int> {
  var totals = Map<Int, Int>(), total = 0, previous = points[0].sample.at
  for point in points {
    at = point.sample.at
    written = point.sample.amount(:distance)
    expect (written is not none) == (made_up.has_distance(at - 1) or made_up.has_distance(at))

    // Distance from positions is rounded to a millimeter.
    added = (written else total) - total
    if made_up.has_distance(at - 1) {
      expect (added - 3000 * (at - previous)).abs() <= 1
    } else {
      expect added == 0
    }

    total += added
    totals[at] = total
    previous = at
  }

  totals
}

// Each lap starts where the last one ended, and has the totals of its own points.
fn check_laps(saved: [SavedLap], totals: Map<Int, Int>, made_up: Outing, length: Int) {
  var start = made_up.times()[0]
  for i, lap in saved {
    end = lap.points[lap.points.size - 1].sample.at
    seconds = List.filled_by(end - start, passed => start + passed)
    expect lap.start == start and lap.seconds == seconds.count(second => made_up.is_kept(second))
    expect lap.millimeters == totals[end] - totals[start]
    expect i == saved.size - 1 or totals[end] / length > totals[start] / length

    has_beats = seconds.any(second => made_up.is_measured(:heart_rate, second))
    expect (lap.average_beats is not none) == has_beats
    expect (lap.highest_beats is not none) == has_beats
    start = end
  }
}
