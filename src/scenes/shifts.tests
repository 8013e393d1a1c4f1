// Scenes of --shift.
import server/scenarios { read_file, run_command, write_file }
import ./scene {
  by_phone, by_strap, by_watch, gpx_of, play, point, printed, pulse, refusal, saved_points,
  section_of, seven_o_clock, times, with_files, write,
}

test "a phone that was 40 s fast adds no time or distance once it's shifted" with scenarios {
  play(() => {
    write("watch.tcx", [times(0, 120, 10).map(by_watch)])
    write("phone.gpx", [times(0, 180, 10).map(by_phone)], :other, fast_by: 40)
    expect run_command("watch.tcx phone.gpx --out out --shift phone.gpx=-00:00:40") == printed("""
      Running, 2027-01-05 07:00:00-07:03:00 UTC: 0.540 km in 0:03:00

      Recordings
        phone.gpx (phone), 07:00:00-07:03:00, shifted by -00:00:40
        watch.tcx (watch), 07:00:00-07:02:00

      Sources
        position
          07:00:00-07:02:00  watch.tcx
          07:02:00-07:03:00  phone.gpx
        distance
          07:00:00-07:02:00  watch.tcx
          07:02:00-07:03:00  phone.gpx, from positions
        heart rate
          07:00:00-07:02:00  watch.tcx

      Laps
          1  0:03:00  0.540 km  144 bpm
      """)
  })
}

test "a name runs up to the last =, and its last shift is the one that's used" with scenarios {
  play(() => {
    write("watch.tcx", [times(0, 120, 10).map(by_watch)])
    write("id=7_phone.gpx", [times(0, 180, 10).map(by_phone)], :other, fast_by: 3600)
    write("strap.tcx", [times(0, 180, 10).map(by_strap)], :other, fast_by: -20)
    shifts = "--shift id=7_phone.gpx=+01:00:00 --shift strap.tcx=+00:00:20"
      + " --shift id=7_phone.gpx=-01:00:00"
    expect run_command("watch.tcx id=7_phone.gpx strap.tcx --out out {shifts}") == printed("""
      Running, 2027-01-05 07:00:00-07:03:00 UTC: 0.540 km in 0:03:00

      Recordings
        id=7_phone.gpx (phone), 07:00:00-07:03:00, shifted by -01:00:00
        strap.tcx (chest strap), 07:00:00-07:03:00, shifted by +00:00:20
        watch.tcx (watch), 07:00:00-07:02:00

      Sources
        position
          07:00:00-07:02:00  watch.tcx
          07:02:00-07:03:00  id=7_phone.gpx
        distance
          07:00:00-07:02:00  watch.tcx
          07:02:00-07:03:00  id=7_phone.gpx, from positions
        heart rate
          07:00:00-07:03:00  strap.tcx

      Laps
          1  0:03:00  0.540 km  148 bpm
      """)
  })
}

test "the options that cut go by the corrected times" with scenarios {
  play(() => {
    resumed = times(100, 180, 10).map(at => {
      point(at, north: 3 * (at - 40), meters: 3 * (at - 40), beats: pulse(at))
    })

    write("watch.tcx", [times(0, 60, 10).map(by_watch), resumed], fast_by: 300)
    write("strap.tcx", [times(-30, 210, 10).map(by_strap)], :other)
    options = "--shift watch.tcx=-00:05:00 --from watch.tcx --to 07:02:50 --pauses watch.tcx"
    expect run_command("watch.tcx strap.tcx --out out {options}") == printed("""
      Running, 2027-01-05 07:00:00-07:02:50 UTC: 0.390 km in 0:02:10

      Recordings
        strap.tcx (chest strap), 06:59:30-07:03:30
        watch.tcx (watch), 07:00:00-07:03:00, shifted by -00:05:00

      Sources
        position
          07:00:00-07:01:00  watch.tcx
          07:01:40-07:02:50  watch.tcx
        distance
          07:00:00-07:01:00  watch.tcx
          07:01:40-07:02:50  watch.tcx
        heart rate
          07:00:00-07:01:00  strap.tcx
          07:01:40-07:02:50  strap.tcx

      Cut
        06:59:30-07:00:00  0:00:30  0.000 km
        07:01:00-07:01:40  0:00:40  0.000 km
        07:02:50-07:03:30  0:00:40  0.030 km

      Laps
          1  0:02:10  0.390 km  148 bpm
      """)
  })
}

test "a shift can cross midnight, and takes the faults with it" with scenarios {
  play(() => {
    write("watch.tcx", [(times(0, 100, 10) + times(140, 180, 10)).map(by_watch)])
    expect run_command("watch.tcx --out out --shift watch.tcx=-07:01:00") == printed("""
      Running, 2027-01-04 23:59:00-00:02:00 UTC: 0.420 km in 0:02:20

      Recordings
        watch.tcx (watch), 23:59:00-00:02:00, shifted by -07:01:00
          00:00:40-00:01:20  dropout: position, distance, heart rate

      Sources
        position
          23:59:00-00:00:40  watch.tcx
          00:01:20-00:02:00  watch.tcx
        distance
          23:59:00-00:00:40  watch.tcx
          00:01:20-00:02:00  watch.tcx
        heart rate
          23:59:00-00:00:40  watch.tcx
          00:01:20-00:02:00  watch.tcx

      Gaps
        00:00:40-00:01:20

      Laps
          1  0:02:20  0.420 km  143 bpm
      """)
  })
}

test "a shift with no sign or an unknown name is refused, and nothing is written" with scenarios {
  with_files(() => {
    result = run_command("watch.gpx --out o --shift watch.gpx=00:00:40")
    expect result.exit_code == 2 and result.stdout == ""
    expect run_command("watch.gpx --out o --shift phone.gpx=+00:00:40")
      == refusal("phone.gpx isn't one of the files' recordings: watch.gpx")
    expect run_command("watch.gpx phone.gpx --out o --shift phone.gpx=+00:00:40") == refusal(
      "phone.gpx isn't one of the files' recordings: watch.gpx, phone.gpx#1, phone.gpx#2"
    )
    expect read_file("o/workout.tcx") is none and read_file("o/sources.svg") is none
  })
}

test "one of a file's recordings can be shifted, even from a workout that was left out"
    with scenarios {
  with_files(() => {
    write_file("later.gpx", gpx_of([(9000, 9100)]))
    summary =
      run_command("watch.gpx phone.gpx later.gpx --out o --shift phone.gpx#2=-00:00:05").stdout
    expect section_of(summary, "Recordings") == [
      "phone.gpx#2 (phone), 09:29:55-09:38:15, shifted by -00:00:05",
      "later.gpx (phone), 09:30:00-09:31:40",
    ]
    expect section_of(summary, "Left out")
      == ["workout 1, from 2027-01-05 07:00:00: watch.gpx, phone.gpx#1"]
  })
}

test "a shift of zero joins two halves of a run, and the break stays a gap" with scenarios {
  play(() => {
    write("monday_watch.tcx", [times(0, 200, 10).map(by_watch)], fast_by: -86_400)
    write("first_watch.tcx", [times(0, 120, 10).map(by_watch)])
    write("second_watch.tcx", [
      times(0, 180, 10).map(at => {
        point(1920 + at, north: 360 + 3 * at, meters: 3 * at, beats: pulse(at))
      }),
    ])

    names = "monday_watch.tcx first_watch.tcx second_watch.tcx"
    expect run_command("{names} --out out --shift second_watch.tcx=+00:00:00") == printed("""
      Running, 2027-01-05 07:00:00-07:35:00 UTC: 0.900 km in 0:05:00

      Recordings
        first_watch.tcx (watch), 07:00:00-07:02:00
        second_watch.tcx (watch), 07:32:00-07:35:00, shifted by +00:00:00

      Sources
        position
          07:00:00-07:02:00  first_watch.tcx
          07:32:00-07:35:00  second_watch.tcx
        distance
          07:00:00-07:02:00  first_watch.tcx
          07:32:00-07:35:00  second_watch.tcx
        heart rate
          07:00:00-07:02:00  first_watch.tcx
          07:32:00-07:35:00  second_watch.tcx

      Gaps
        07:02:00-07:32:00

      Laps
          1  0:05:00  0.900 km  143 bpm

      Left out
        workout 1, from 2027-01-04 07:00:00: monday_watch.tcx
      """)
  })
}

test "a shifted strap joins the run, though it names another sport" with scenarios {
  play(() => {
    write("watch.tcx", [times(0, 120, 10).map(by_watch)])
    write("strap.tcx", [times(0, 100, 10).map(by_strap)], :biking, fast_by: 3600)
    expect run_command("watch.tcx strap.tcx --out out --shift strap.tcx=-01:00:00") == printed("""
      Running, 2027-01-05 07:00:00-07:02:00 UTC: 0.360 km in 0:02:00

      Recordings
        strap.tcx (chest strap), 07:00:00-07:01:40, shifted by -01:00:00
        watch.tcx (watch), 07:00:00-07:02:00

      Sources
        position
          07:00:00-07:02:00  watch.tcx
        distance
          07:00:00-07:02:00  watch.tcx
        heart rate
          07:00:00-07:01:40  strap.tcx
          07:01:40-07:02:00  watch.tcx

      Laps
          1  0:02:00  0.360 km  148 bpm
      """)
  })
}

test "a break of many years adds nothing to the workout" with scenarios {
  play(() => {
    write("watch.tcx", [times(0, 120, 10).map(by_watch)])
    write("phone.gpx", [times(0, 180, 10).map(by_phone)], :other, fast_by: -seven_o_clock)
    result = run_command("watch.tcx phone.gpx --out out --shift phone.gpx=-00:00:01")
    expect result.stdout.starts_with(
      "Running, 1969-12-31 23:59:59-07:02:00 UTC: 0.900 km in 0:05:00\n"
    )
    expect saved_points().size == 32
  })
}

test "somebody else's run is still left out if it's shifted, and a warning says why"
    with scenarios {
  play(() => {
    write("watch.tcx", [times(0, 200, 10).map(by_watch)])
    stranger = times(0, 180, 10).map(at => point(at, north: 3 * at, east: 5000))
    write("phone.gpx", [stranger], :other, fast_by: 3600)
    alone = run_command("watch.tcx --out alone")
    expect run_command("watch.tcx phone.gpx --out out --shift phone.gpx=-01:00:00") == printed(
      "{alone.stdout}\nLeft out\n  workout 1, from 2027-01-05 07:00:00: phone.gpx",
      warnings: "splice: phone.gpx wasn't joined to the closest workout, since their positions are too far apart\n",
    )

    for name in ["workout.tcx", "sources.svg"] {
      expect read_file("out/{name}") == read_file("alone/{name}")
    }
  })
}

test "a strap doesn't let somebody else's shifted phone into the run" with scenarios {
  play(() => {
    write("watch.tcx", [times(0, 120, 10).map(by_watch)])
    write("strap.tcx", [times(0, 120, 10).map(by_strap)], :other)
    stranger = times(0, 100, 10).map(at => point(at, north: 3 * at, east: 5000))
    write("phone.gpx", [stranger], :other, fast_by: 3600)
    expect run_command("watch.tcx strap.tcx phone.gpx --out out --shift phone.gpx=-01:00:00")
      == printed(
        """
          Running, 2027-01-05 07:00:00-07:02:00 UTC: 0.360 km in 0:02:00

          Recordings
            strap.tcx (chest strap), 07:00:00-07:02:00
            watch.tcx (watch), 07:00:00-07:02:00

          Sources
            position
              07:00:00-07:02:00  watch.tcx
            distance
              07:00:00-07:02:00  watch.tcx
            heart rate
              07:00:00-07:02:00  strap.tcx

          Laps
              1  0:02:00  0.360 km  149 bpm

          Left out
            workout 1, from 2027-01-05 07:00:00: phone.gpx
          """,
        warnings: "splice: phone.gpx wasn't joined to the closest workout, since their positions are too far apart\n",
      )
  })
}
