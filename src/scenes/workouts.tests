// Scenes of which recordings go together, and of which workout is written.
import server/scenarios { read_file, run_command, write_file }
import ../files { Activity }
import ./scene {
  by_phone, by_strap, by_watch, gpx_of, lap_seconds, play, point, printed, pulse, refusal, times,
  with_files, write,
}

test "the workout with the most recordings is written, unless another is asked for" with scenarios {
  with_files(() => {
    expect run_command("watch.gpx phone.gpx --out a/b --lap 250").exit_code == 0
    expect lap_seconds("a/b/workout.tcx") == [85, 85, 30]
    expect read_file("a/b/sources.svg") is some(image)
      and image.contains("position from phone.gpx#1")
    expect run_command("watch.gpx phone.gpx --out a/b --workout 2").exit_code == 0
    expect lap_seconds("a/b/workout.tcx") == [335, 165]
    expect run_command("watch.gpx phone.gpx --out c --workout 3")
      == refusal("the files hold only 2 workouts")
  })
}

test "the summary lists the workouts that were left out" with scenarios {
  with_files(() => {
    summary = run_command("phone.gpx watch.gpx --out o").stdout
    expect summary.starts_with("Other, 2027-01-05 07:00:00-07:03:20 UTC: 0.600 km in 0:03:20\n")
    expect summary.ends_with("\nLeft out\n  workout 2, from 2027-01-05 09:30:00: phone.gpx#2\n")
    expect run_command("watch.gpx phone.gpx --out o").stdout == summary
  })
}

test "of workouts with as many recordings, the longest is written" with scenarios {
  with_files(() => {
    expect run_command("phone.gpx --out o").exit_code == 0
    expect lap_seconds("o/workout.tcx") == [335, 165]
  })
}

test "a workout's length is that of all its recordings together" with scenarios {
  with_files(() => {
    write_file("halves.gpx", gpx_of([(0, 100), (100, 200)]))
    write_file("twins.gpx", gpx_of([(9000, 9120), (9000, 9120)]))
    expect run_command("halves.gpx twins.gpx --out o").exit_code == 0
    expect lap_seconds("o/workout.tcx") == [200]
  })
}

test "one bad fix after a long dropout doesn't get my own phone left out" with scenarios {
  play(() => {
    write("watch.tcx", [times(0, 300, 10).map(at => point(at, north: 3 * at, meters: 3 * at))])
    write("phone.gpx", [
      (times(0, 80, 10) + times(220, 300, 10)).map(at => {
        point(at, north: 3 * at, east: if at == 220 { 300 } else { 0 })
      }),
    ])

    expect run_command("watch.tcx phone.gpx --out out") == printed("""
      Running, 2027-01-05 07:00:00-07:05:00 UTC: 0.900 km in 0:05:00

      Recordings
        phone.gpx (phone), 07:00:00-07:05:00
          07:01:20-07:03:40  dropout: position
          07:03:40-07:03:50  impossible jump: position
        watch.tcx (watch), 07:00:00-07:05:00

      Sources
        position
          07:00:00-07:05:00  watch.tcx
        distance
          07:00:00-07:05:00  watch.tcx

      Laps
          1  0:05:00  0.900 km
      """)
  })
}

test "a strap that says Biking doesn't get the watch left out, shifted or not" with scenarios {
  play(() => {
    write("watch.tcx", [
      times(10, 180).map(at => point(at, north: 3 * at, meters: 3 * (at - 10), beats: pulse(at))),
    ])

    write("phone.gpx", [times(0, 200).map(by_phone)], :other)
    write("strap.tcx", [times(0, 200).map(by_strap)], :biking)
    summary = """
      Running, 2027-01-05 07:00:00-07:03:20 UTC: 0.600 km in 0:03:20

      Recordings
        phone.gpx (phone), 07:00:00-07:03:20
        strap.tcx (chest strap), 07:00:00-07:03:20
        watch.tcx (watch), 07:00:10-07:03:00

      Sources
        position
          07:00:00-07:00:10  phone.gpx
          07:00:10-07:03:00  watch.tcx
          07:03:00-07:03:20  phone.gpx
        distance
          07:00:00-07:00:10  phone.gpx, from positions
          07:00:10-07:03:00  watch.tcx
          07:03:00-07:03:20  phone.gpx, from positions
        heart rate
          07:00:00-07:03:20  strap.tcx

      Laps
          1  0:03:20  0.600 km  148 bpm
      """

    expect run_command("watch.tcx phone.gpx strap.tcx --out out") == printed(summary)

    write("strap.tcx", [times(0, 200).map(by_strap)], :biking, fast_by: 2100)
    line = "(chest strap), 07:00:00-07:03:20"
    expect run_command("watch.tcx phone.gpx strap.tcx --out out --shift strap.tcx=-00:35:00")
      == printed(summary.replace(line, "{line}, shifted by -00:35:00"))
  })
}

test "a phone that lay at the start doesn't take the strap, and isn't what's saved" with scenarios {
  play(() => {
    write("watch.tcx", [
      times(20, 260).map(at => point(at, north: 3 * at, meters: 3 * (at - 20), beats: pulse(at))),
    ])

    write("phone.gpx", [times(0, 300).map(at => point(at, north: at % 2))], :other)
    write("strap.tcx", [times(10, 270).map(by_strap)], :other)
    expect run_command("watch.tcx phone.gpx strap.tcx --out out") == printed("""
      Running, 2027-01-05 07:00:10-07:04:30 UTC: 0.720 km in 0:04:20

      Recordings
        strap.tcx (chest strap), 07:00:10-07:04:30
        watch.tcx (watch), 07:00:20-07:04:20

      Sources
        position
          07:00:20-07:04:20  watch.tcx
        distance
          07:00:20-07:04:20  watch.tcx
        heart rate
          07:00:10-07:04:30  strap.tcx

      Laps
          1  0:04:20  0.720 km  148 bpm

      Left out
        workout 1, from 2027-01-05 07:00:00: phone.gpx
      """)

    expect run_command("watch.tcx phone.gpx --out out").stdout
      .starts_with("Running, 2027-01-05 07:00:20-07:04:20 UTC: 0.720 km in 0:04:00\n")
  })
}

test "a ride in the same file as a run can be asked for, and has its own sport" with scenarios {
  play(() => {
    write("watch.tcx", [times(0, 120, 10).map(by_watch)])
    run = Activity { tracks: [times(0, 120, 10).map(by_phone)] }
    ride = Activity {
      tracks: [times(0, 60, 10).map(at => point(7200 + at, north: 8 * at))],
      sport: :biking,
    }

    write_file("phone.gpx", files.text_of(:gpx, [run, ride]))
    expect run_command("watch.tcx phone.gpx --out out --workout 2") == printed("""
      Biking, 2027-01-05 09:00:00-09:01:00 UTC: 0.480 km in 0:01:00

      Recordings
        phone.gpx#2 (phone), 09:00:00-09:01:00

      Sources
        position
          09:00:00-09:01:00  phone.gpx#2
        distance
          09:00:00-09:01:00  phone.gpx#2, from positions

      Laps
          1  0:01:00  0.480 km

      Left out
        workout 1, from 2027-01-05 07:00:00: phone.gpx#1, watch.tcx
      """)
  })
}
