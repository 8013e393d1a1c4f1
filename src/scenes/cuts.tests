// Scenes of --from, --to, --cut and --pauses.
import server/scenarios { read_file, run_command, write_file }
import ../format
import ./scene {
  by_phone, by_strap, by_watch, gpx_of, lap_seconds, play, point, printed, refusal, saved_points,
  seven_o_clock, times, with_files, write,
}

// The watch is paused for 40 s. The strap goes on a minute early, and stays on for 30 s after.
fn write_paused_run() {
  write("watch.tcx", [
    times(0, 80, 10).map(at => point(at, meters: 3 * at)),
    times(120, 200, 10).map(at => point(at, meters: 3 * (at - 40))),
  ])

  write("strap.tcx", [
    times(-60, 230, 10).map(at => {
      level = match at {
        -60..=-10 => 90
        0..=80 => 140
        90..=110 => 110
        120..=200 => 150
        else => 100
      }

      point(at, beats: level + flutter(at))
    }),
  ])
}

// Keeps a heart rate that's read every 10 s from looking frozen.
fn flutter(at: Int) -> Int {
  if at % 20 == 0 { 0 } else { 2 }
}

test "a workout can be cut to just what the watch recorded" with scenarios {
  play(() => {
    write_paused_run()
    cuts = "--from watch.tcx --to watch.tcx --pauses watch.tcx"
    expect run_command("watch.tcx strap.tcx --out out --lap 240 {cuts}") == printed("""
      Running, 2027-01-05 07:00:00-07:03:20 UTC: 0.480 km in 0:02:40

      Recordings
        strap.tcx (chest strap), 06:59:00-07:03:50
        watch.tcx (watch), 07:00:00-07:03:20

      Sources
        distance
          07:00:00-07:01:20  watch.tcx
          07:02:00-07:03:20  watch.tcx
        heart rate
          07:00:00-07:01:20  strap.tcx
          07:02:00-07:03:20  strap.tcx

      Cut
        06:59:00-07:00:00  0:01:00  0.000 km
        07:01:20-07:02:00  0:00:40  0.000 km
        07:03:20-07:03:50  0:00:30  0.000 km

      Laps
          1  0:01:20  0.240 km  141 bpm
          2  0:01:20  0.240 km  151 bpm
      """)
  })
}

test "without any cuts it all still counts, and the pause gets a warning" with scenarios {
  play(() => {
    write_paused_run()
    expect run_command("watch.tcx strap.tcx --out out --lap 240") == printed(
      """
        Running, 2027-01-05 06:59:00-07:03:50 UTC: 0.480 km in 0:04:50

        Recordings
          strap.tcx (chest strap), 06:59:00-07:03:50
          watch.tcx (watch), 07:00:00-07:03:20

        Sources
          distance
            07:00:00-07:01:20  watch.tcx
            07:02:00-07:03:20  watch.tcx
          heart rate
            06:59:00-07:03:50  strap.tcx

        Laps
            1  0:02:20  0.240 km  121 bpm
            2  0:02:00  0.240 km  141 bpm
            3  0:00:30  0.000 km  109 bpm
        """,
      warnings: "splice: watch.tcx was paused for 0:00:40 that still counts\n",
    )
  })
}

test "a dropout isn't cut with the pauses, and no switch is made to cover them" with scenarios {
  play(() => {
    // These are the seconds that the runner has been moving for.
    moved = times(0, 340).map(at => at - (at - 70).clamp(0, 30) - (at - 120).clamp(0, 30))
    tracks = [times(0, 70, 10), times(100, 120, 10), times(150, 220, 10) + times(270, 340, 10)]
    write("watch.tcx", tracks.map(track => track.map(at => point(at, meters: 3 * moved[at]))))
    write("phone.tcx", [times(0, 340, 10).map(at => point(at, meters: 33 * moved[at] / 10))])
    expect run_command("watch.tcx phone.tcx --out out --pauses watch.tcx") == printed("""
      Running, 2027-01-05 07:00:00-07:05:40 UTC: 0.855 km in 0:04:40

      Recordings
        phone.tcx (phone), 07:00:00-07:05:40
        watch.tcx (watch), 07:00:00-07:05:40
          07:03:40-07:04:30  dropout: distance

      Sources
        distance
          07:00:00-07:01:10  watch.tcx
          07:01:40-07:02:00  watch.tcx
          07:02:30-07:03:40  watch.tcx
          07:03:40-07:04:30  phone.tcx
          07:04:30-07:05:40  watch.tcx

      Cut
        07:01:10-07:01:40  0:00:30  0.000 km
        07:02:00-07:02:30  0:00:30  0.000 km

      Laps
          1  0:04:40  0.855 km
      """)
  })
}

test "a step that's partly cut adds its kept seconds, and each end has a point" with scenarios {
  play(() => {
    write("watch.tcx", [times(0, 60, 10).map(at => point(at, meters: 3 * at, beats: 120 + at / 2))])
    write("phone.gpx", [
      times(0, 180, 10).map(at => point(at, north: 3 * at + 9 * max(at - 120, 0))),
    ])
    expect run_command("watch.tcx phone.gpx --out out --from 07:00:04 --to 07:01:55 --lap 200")
      == printed("""
        Running, 2027-01-05 07:00:04-07:01:55 UTC: 0.333 km in 0:01:51

        Recordings
          phone.gpx (phone), 07:00:00-07:03:00
          watch.tcx (watch), 07:00:00-07:01:00

        Sources
          position
            07:00:04-07:01:55  phone.gpx
          distance
            07:00:04-07:01:00  watch.tcx
            07:01:00-07:01:55  phone.gpx, from positions
          heart rate
            07:00:04-07:01:00  watch.tcx

        Cut
          07:00:00-07:00:04  0:00:04  0.012 km
          07:01:55-07:03:00  0:01:05  0.735 km

        Laps
            1  0:01:16  0.228 km  136 bpm
            2  0:00:35  0.105 km
        """)

    [first, .., last] = saved_points().map(point => point.sample) else panic("there are two ends")
    expect first.at == seven_o_clock + 4 and last.at == seven_o_clock + 115
    expect first.amount(:distance) == 0 and first.amount(:heart_rate) == 122_000
    expect last.amount(:distance).map(format.rounded) == 333
  })
}

test "cuts that touch are one, and a gap divides one" with scenarios {
  play(() => {
    logged = times(0, 20, 10) + times(70, 130, 10) + times(180, 260, 10)
    write("watch.tcx", [logged.map(at => point(at, meters: 3 * at))])
    cuts = "--cut 07:03:10-07:03:20 --cut 07:01:50-07:03:10 --cut 07:01:40-07:02:00"
    expect run_command("watch.tcx --out out {cuts} --from 07:00:30 --cut 07:04:00-07:04:01")
      == printed("""
        Running, 2027-01-05 07:01:10-07:04:20 UTC: 0.267 km in 0:01:29

        Recordings
          watch.tcx (watch), 07:00:00-07:04:20
            07:00:20-07:01:10  dropout: distance
            07:02:10-07:03:00  dropout: distance

        Sources
          distance
            07:01:10-07:01:40  watch.tcx
            07:03:20-07:04:00  watch.tcx
            07:04:01-07:04:20  watch.tcx

        Gaps
          07:02:10-07:03:00

        Cut
          07:00:00-07:00:20  0:00:20  0.060 km
          07:01:40-07:02:10  0:00:30  0.090 km
          07:03:00-07:03:20  0:00:20  0.060 km
          07:04:00-07:04:01  0:00:01  0.003 km

        Laps
            1  0:01:29  0.267 km
        """)

    expect saved_points().filter(point => point.follows_gap).map(point => point.sample.at)
      == [seven_o_clock + 200, seven_o_clock + 241]
  })
}

test "what's left of a freeze is still frozen" with scenarios {
  play(() => {
    logged = times(0, 120, 10)
    write("watch.tcx", [logged.map(at => point(at, meters: 3 * at, beats: 140 + flutter(at)))])
    write("strap.tcx", [
      logged.map(at => point(at, beats: if at is 30..=100 { 220 } else { 150 + flutter(at) })),
    ])

    expect run_command("watch.tcx strap.tcx --out out --to 07:01:00") == printed("""
      Running, 2027-01-05 07:00:00-07:01:00 UTC: 0.180 km in 0:01:00

      Recordings
        strap.tcx (chest strap), 07:00:00-07:02:00
          07:00:20-07:01:50  frozen: heart rate
        watch.tcx (watch), 07:00:00-07:02:00

      Sources
        distance
          07:00:00-07:01:00  watch.tcx
        heart rate
          07:00:00-07:01:00  watch.tcx

      Cut
        07:01:00-07:02:00  0:01:00  0.180 km

      Laps
          1  0:01:00  0.180 km  141 bpm
      """)
  })
}

test "a cut can cross midnight" with scenarios {
  play(() => {
    start = 17 * 3600 - 60
    write("watch.tcx", [times(0, 120, 10).map(at => point(start + at, meters: 3 * at))])
    expect run_command("watch.tcx --out out --cut 23:59:45-00:00:15 --to 00:01:00") == printed("""
      Running, 2027-01-05 23:59:00-00:01:00 UTC: 0.270 km in 0:01:30

      Recordings
        watch.tcx (watch), 23:59:00-00:01:00

      Sources
        distance
          23:59:00-23:59:45  watch.tcx
          00:00:15-00:01:00  watch.tcx

      Cut
        23:59:45-00:00:15  0:00:30  0.090 km

      Laps
          1  0:01:30  0.270 km
      """)
  })
}

test "a cut that can't be made is refused, and nothing is written" with scenarios {
  play(() => {
    write("watch.tcx", [times(0, 60, 10).map(at => point(at, meters: 3 * at))])
    write("later.gpx", [[point(3000, north: 0), point(3005, north: 15)]])
    outside = "is outside the workout, 07:00:00-07:01:00 UTC"
    unknown = "isn't one of this workout's recordings: watch.tcx"
    for (options, message) in [
      ("--from 06:59:59", "06:59:59 {outside}"),
      ("--to 07:01:01", "07:01:01 {outside}"),
      ("--cut 06:59:00-07:00:10", "06:59:00 {outside}"),
      ("--cut 07:00:10-07:01:01", "07:01:01 {outside}"),
      ("--from later.gpx", "later.gpx {unknown}"),
      ("--pauses watch.tcx --pauses watch", "watch {unknown}"),
      ("--pauses 07:00:30", "07:00:30 {unknown}"),
      ("--to 7:00:30", "7:00:30 {unknown}"),
      ("--cut 07:00:20-07:00:10", "--cut 07:00:20-07:00:10 doesn't end after it begins"),
      ("--cut 07:00:20-07:00:20", "--cut 07:00:20-07:00:20 doesn't end after it begins"),
      ("--from 07:01:00", "the cuts leave no recorded second"),
      ("--from 07:00:40 --to 07:00:20", "the cuts leave no recorded second"),
      ("--to 07:00:20 --cut 07:00:00-07:00:20", "the cuts leave no recorded second"),
    ] {
      expect run_command("watch.tcx later.gpx --out out {options}") == refusal(message)
      expect read_file("out/workout.tcx") is none and read_file("out/sources.svg") is none
    }
  })
}

test "cuts that leave only a gap are refused" with scenarios {
  with_files(() => {
    write_file("two.gpx", gpx_of([(0, 100), (200, 300)]))
    expect run_command("two.gpx --out o --to two.gpx#1 --from two.gpx#2")
      == refusal("the cuts leave no recorded second")
    expect run_command("two.gpx --out o --from 07:01:40 --to 07:03:20")
      == refusal("the cuts leave no recorded second")
    expect run_command("two.gpx --out o --from 07:01:40 --to 07:03:21").exit_code == 0
    expect lap_seconds("o/workout.tcx") == [1]
  })
}

test "the last --from or --to is the one that counts, as with --lap" with scenarios {
  with_files(() => {
    twice = "--from 07:00:20 --from 07:00:10 --to 07:00:30 --to 07:00:40"
    expect run_command("watch.gpx --out o {twice}").exit_code == 0
    expect lap_seconds("o/workout.tcx") == [30]
  })
}

test "options that cut no recorded second change nothing" with scenarios {
  with_files(() => {
    write("two.gpx", [times(0, 100, 5).map(by_phone), times(200, 300, 5).map(by_phone)], :other)
    plain = run_command("two.gpx --out plain")
    options = each(
      "--pauses two.gpx",
      "--cut 07:01:40-07:03:20",
      "--cut 07:02:00-07:02:01",
      "--from two.gpx --to 07:05:00",
    )
    expect plain.exit_code == 0 and run_command("two.gpx --out o {options}") == plain
    for name in ["workout.tcx", "sources.svg"] {
      expect read_file("o/{name}") == read_file("plain/{name}")
    }
  })
}

test "a dropout that only a lone point parts from a pause is neither cut nor listed"
    with scenarios {
  play(() => {
    tracks = [times(0, 60, 5) + [140], times(180, 240, 5)]
    write("watch.tcx", tracks.map(track => track.map(by_watch)))
    write("strap.tcx", [times(0, 240, 5).map(by_strap)], :other)
    expect run_command("watch.tcx strap.tcx --out out --pauses watch.tcx") == printed("""
      Running, 2027-01-05 07:00:00-07:04:00 UTC: 0.360 km in 0:03:20

      Recordings
        strap.tcx (chest strap), 07:00:00-07:04:00
        watch.tcx (watch), 07:00:00-07:04:00
          1 unusable value ignored

      Sources
        position
          07:00:00-07:01:00  watch.tcx
          07:03:00-07:04:00  watch.tcx
        distance
          07:00:00-07:01:00  watch.tcx
          07:03:00-07:04:00  watch.tcx
        heart rate
          07:00:00-07:02:20  strap.tcx
          07:03:00-07:04:00  strap.tcx

      Cut
        07:02:20-07:03:00  0:00:40  0.000 km

      Laps
          1  0:03:20  0.360 km  148 bpm
      """)
  })
}
