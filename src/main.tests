import server/scenarios { CommandResult, read_file, run_command, write_file }
import ./format

// A GPX track that heads north at 3 meters a second, with a fix every 5 seconds.
fn track(from: Int, to: Int) -> Text {
  var points = ""
  for at in from..=to by 5 {
    points.add(
      "<trkpt lat='{50.0 + F64(3 * at) / 111_195.08}' lon='8'><time>{format.timestamp(at)}</time></trkpt>"
    )
  }

  "<trk><trkseg>{points}</trkseg></trk>"
}

fn with_files(scene: fn()) {
  scenarios.run(main, autostart: false, () => {
    write_file("watch.gpx", "<gpx>{track(0, 100)}</gpx>")
    write_file("phone.gpx", "<gpx>{track(50, 200)}{track(9000, 9500)}</gpx>")
    scene()
  })
}

fn lap_seconds(path: Str) -> List<Int> {
  text = read_file(path) else panic("nothing was written")
  text.lines()
    .filter_map(line => (try line.trim().strip_prefix("<TotalTimeSeconds>")).cut('<').0.to_int())
}

fn refusal(message: Str) -> CommandResult {
  CommandResult { exit_code: 1, stderr: "splice: {message}\n" }
}

test "the workout with the most recordings is written, unless another is asked for" with scenarios {
  with_files(() => {
    expect run_command("watch.gpx phone.gpx --out a/b --lap 250").exit_code == 0
    expect lap_seconds("a/b/workout.tcx") == [85, 85, 30]
    expect read_file("a/b/sources.svg") is some(image)
      and image.contains("position from phone.gpx#1")
    expect run_command("watch.gpx phone.gpx --out a/b --workout 2").exit_code == 0
    expect lap_seconds("a/b/workout.tcx") == [335, 165]
    expect run_command("watch.gpx phone.gpx --out c --workout 3")
      == refusal("the files hold only 2 workouts")
  })
}

test "the summary lists the workouts that were left out" with scenarios {
  with_files(() => {
    summary = run_command("phone.gpx watch.gpx --out o").stdout
    expect summary.starts_with("Other, 1970-01-01 00:00:00-00:03:20 UTC: 0.600 km in 0:03:20\n")
    expect summary.ends_with("\nLeft out\n  workout 2, from 1970-01-01 02:30:00: phone.gpx#2\n")
    expect run_command("watch.gpx phone.gpx --out o").stdout == summary
  })
}

test "of workouts with as many recordings, the longest is written" with scenarios {
  with_files(() => {
    expect run_command("phone.gpx --out o").exit_code == 0
    expect lap_seconds("o/workout.tcx") == [335, 165]
  })
}

test "a file that is cut short or has no points gets a warning" with scenarios {
  with_files(() => {
    write_file("cut.gpx", "<gpx>{track(0, 100)}".trim_suffix("pt></trkseg></trk>"))
    write_file("empty.gpx", "<gpx/>")
    result = run_command("cut.gpx empty.gpx --out o")
    expect result.exit_code == 0 and lap_seconds("o/workout.tcx") == [95]
    expect result.stderr
      == "splice: cut.gpx is cut short, and was read up to the cut\nsplice: empty.gpx has no recorded time\n"
  })
}

test "nothing is written if a file can't be read, or there is nothing in any" with scenarios {
  with_files(() => {
    write_file("page.xml", "<html/>")
    write_file("empty.gpx", "<gpx><trk/></gpx>")
    expect run_command("watch.gpx page.xml --out o")
      == refusal("page.xml: it holds <html>, which is neither TCX nor GPX")
    expect run_command("watch.gpx lost.gpx --out o")
      == refusal("\"lost.gpx\": no such file or folder")
    expect run_command("empty.gpx --out o")
      == refusal("empty.gpx has no recorded time\nsplice: there is nothing to splice")
    expect read_file("o/workout.tcx") is none
  })
}

test "an input is never overwritten" with scenarios {
  with_files(() => {
    name = each("workout.tcx", "sources.svg")
    write_file(name, "<gpx>{track(0, 100)}</gpx>")
    expect run_command("watch.gpx {name} --out .")
      == refusal("{name} would be overwritten, so choose another --out")
    expect read_file(name) == "<gpx>{track(0, 100)}</gpx>"
  })
}

test "a wrong command line exits with 2" with scenarios {
  with_files(() => {
    for arguments in [
      "--out o",
      "watch.gpx",
      "watch.gpx --out o --lap 0",
      "watch.gpx --out o --workout 0",
    ] {
      expect run_command(arguments).exit_code == 2
    }
  })
}
