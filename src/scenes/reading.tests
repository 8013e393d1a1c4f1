// Scenes of what is read from a file, and of what counts as recorded time.
import server/scenarios { read_file, run_command, write_file }
import ../format
import ../files { Activity }
import ./scene {
  by_phone, by_watch, gpx_of, lap_seconds, phone_summary, play, printed, refusal, seven_o_clock,
  times, with_files, write,
}

test "a file that is cut short or has no points gets a warning" with scenarios {
  with_files(() => {
    write_file("cut.gpx", gpx_of([(0, 100)]).trim_suffix("pt>\n</trkseg></trk></gpx>"))
    write_file("empty.gpx", "<gpx/>")
    result = run_command("cut.gpx empty.gpx --out o")
    expect result.exit_code == 0 and lap_seconds("o/workout.tcx") == [95]
    expect result.stderr
      == "splice: cut.gpx is cut short, and was read up to the cut\nsplice: empty.gpx has no recorded time\n"
  })
}

test "a file that is cut inside a letter, or before its first track, is only cut short"
    with scenarios {
  with_files(() => {
    whole = gpx_of([(0, 200)])
    write_file("letter.gpx", concat([
      whole.trim_suffix("</gpx>"),
      "<trk><name>Caf",
      "é".bytes[..1],
    ]))
    write_file("early.gpx", "<gpx><metadata><name>Morning")
    expect run_command("letter.gpx --out o").stderr
      == "splice: letter.gpx is cut short, and was read up to the cut\nsplice: letter.gpx#2 has no recorded time\n"
    expect lap_seconds("o/workout.tcx") == [200]
    expect run_command("watch.gpx early.gpx --out o").stderr
      == "splice: early.gpx is cut short, and was read up to the cut\nsplice: early.gpx has no recorded time\n"
    expect lap_seconds("o/workout.tcx") == [100]
  })
}

test "nothing is written if a file can't be read, or there is nothing in any" with scenarios {
  with_files(() => {
    write_file("page.xml", "<html/>")
    write_file("empty.gpx", "<gpx><trk/></gpx>")
    expect run_command("watch.gpx page.xml --out o")
      == refusal("page.xml: it holds <html>, which is neither TCX nor GPX")
    expect run_command("watch.gpx lost.gpx --out o")
      == refusal("\"lost.gpx\": no such file or folder")
    expect run_command("empty.gpx --out o")
      == refusal("empty.gpx has no recorded time\nsplice: there is nothing to splice")
    expect read_file("o/workout.tcx") is none
  })
}

test "heart rate and cadence are read from gpxdata, unless a TrackPointExtension has them"
    with scenarios {
  play(() => {
    points = List.filled_by(5, i => {
      garmin = "<gpxtpx:TrackPointExtension><gpxtpx:hr>162</gpxtpx:hr></gpxtpx:TrackPointExtension>"
      time = format.timestamp(seven_o_clock + 5 * i)
      "<trkpt lat='{52.0 + F64(15 * i) / 111_195.08}' lon='13.0'><time>{time}</time><extensions>"
        + "<gpxdata:hr>{140 + i}</gpxdata:hr><gpxdata:cadence>85</gpxdata:cadence>"
        + "{if i == 2 { garmin } else { "" }}</extensions></trkpt>"
    })

    write_file(
      "run.gpx",
      """
        <gpx xmlns="http://www.topografix.com/GPX/1/1"
          xmlns:gpxdata="http://www.cluetrust.com/XML/GPXDATA/1/0"
          xmlns:gpxtpx="http://www.garmin.com/xmlschemas/TrackPointExtension/v1">
        <trk><type>running</type><trkseg>{points.join("")}</trkseg></trk></gpx>
        """,
    )

    expect run_command("run.gpx --out out") == printed("""
      Running, 2027-01-05 07:00:00-07:00:20 UTC: 0.060 km in 0:00:20

      Recordings
        run.gpx (watch), 07:00:00-07:00:20

      Sources
        position
          07:00:00-07:00:20  run.gpx
        distance
          07:00:00-07:00:20  run.gpx, from positions
        heart rate
          07:00:00-07:00:20  run.gpx
        cadence
          07:00:00-07:00:20  run.gpx

      Laps
          1  0:00:20  0.060 km  147 bpm
      """)
  })
}

test "a phone that slows to a fix every 15 s keeps all of its run" with scenarios {
  play(() => {
    write("phone.gpx", [(times(0, 60) + times(75, 300, 15)).map(by_phone)])
    expect run_command("phone.gpx --out out")
      == phone_summary("05:00", "0.900", "    1  0:05:00  0.900 km")
  })
}

test "a saved workout that ends with a slow phone's fixes can be spliced again" with scenarios {
  play(() => {
    write("watch.tcx", [times(0, 100).map(by_watch)])
    write("phone.gpx", [times(0, 300, 15).map(by_phone)])
    for arguments in ["watch.tcx phone.gpx --out out", "out/workout.tcx --out again"] {
      expect run_command(arguments).stdout
        .starts_with("Running, 2027-01-05 07:00:00-07:05:00 UTC: 0.900 km in 0:05:00\n")
    }
  })
}

test "uneven logging has no dropouts, but one or two long silences still are" with scenarios {
  play(() => {
    logged = times(0, 30)
      + [36, 37, 49, 50, 55, 57, 68, 70]
      + times(0, 200).filter(at => at is 77..=100 | 120..=140 | 160 | 180..=200)
    write("watch.tcx", [logged.map(by_watch)])
    expect run_command("watch.tcx --out out") == printed("""
      Running, 2027-01-05 07:00:00-07:03:20 UTC: 0.420 km in 0:02:20

      Recordings
        watch.tcx (watch), 07:00:00-07:03:20
          07:01:40-07:02:00  dropout: position, distance, heart rate
          07:02:20-07:03:00  dropout: position, distance, heart rate
          1 unusable value ignored

      Sources
        position
          07:00:00-07:01:40  watch.tcx
          07:02:00-07:02:20  watch.tcx
          07:03:00-07:03:20  watch.tcx
        distance
          07:00:00-07:01:40  watch.tcx
          07:02:00-07:02:20  watch.tcx
          07:03:00-07:03:20  watch.tcx
        heart rate
          07:00:00-07:01:40  watch.tcx
          07:02:00-07:02:20  watch.tcx
          07:03:00-07:03:20  watch.tcx

      Gaps
        07:01:40-07:02:00
        07:02:20-07:03:00

      Laps
          1  0:02:20  0.420 km  143 bpm
      """)
  })
}

test "tracks may be out of order, and those that overlap have no pause between them"
    with scenarios {
  play(() => {
    tracks = [times(140, 200, 5), times(0, 60, 5), times(50, 100, 5)]
    write("watch.tcx", tracks.map(track => track.map(by_watch)))
    expect run_command("watch.tcx --out out") == printed("""
      Running, 2027-01-05 07:00:00-07:03:20 UTC: 0.480 km in 0:02:40

      Recordings
        watch.tcx (watch), 07:00:00-07:03:20

      Sources
        position
          07:00:00-07:01:40  watch.tcx
          07:02:20-07:03:20  watch.tcx
        distance
          07:00:00-07:01:40  watch.tcx
          07:02:20-07:03:20  watch.tcx
        heart rate
          07:00:00-07:01:40  watch.tcx
          07:02:20-07:03:20  watch.tcx

      Gaps
        07:01:40-07:02:20

      Laps
          1  0:02:40  0.480 km  143 bpm
      """)
  })
}

test "a TCX file that's cut short inside a point is read up to the one before" with scenarios {
  play(() => {
    whole = files.text_of(:tcx, [Activity { tracks: [times(0, 120, 10).map(by_watch)] }])
    write_file(
      "watch.tcx",
      whole.cut_text("13</LongitudeDegrees></Position><DistanceMeters>300<").0,
    )
    expect run_command("watch.tcx --out out") == printed(
      """
        Running, 2027-01-05 07:00:00-07:01:30 UTC: 0.270 km in 0:01:30

        Recordings
          watch.tcx (watch), 07:00:00-07:01:30

        Sources
          position
            07:00:00-07:01:30  watch.tcx
          distance
            07:00:00-07:01:30  watch.tcx
          heart rate
            07:00:00-07:01:30  watch.tcx

        Laps
            1  0:01:30  0.270 km  144 bpm
        """,
      warnings: "splice: watch.tcx is cut short, and was read up to the cut\n",
    )
  })
}
