// The command line, and the choice of a workout. The other tests of the whole command are in
// scenes/.
import server/scenarios { read_file, run_command, write_file }
import ./fixtures { record }
import ./measure { Measure }
import ./scenes/scene { by_watch, gpx_of, play, refusal, times, with_files, write }

test "no workout with as many recordings comes out longer than the one that's chosen" (
  drawn: [[(u8, u8); 2]; 3],
) {
  workouts = drawn.map(
    group => group.map(((from, length)) => record(:watch, [], [(from, Int(from) + 1 + length)]))
  )

  lengths = workouts.map(group => workout.splice(group).timeline.last().seconds)
  expect lengths[choose(workouts, none)] == lengths.max()
}

test "a workout that travels is chosen before any that doesn't, whatever their sizes" (
  drawn: [(Bool, u8, u8); 3],
) {
  workouts = drawn.map(((has_counter, others, length)) => {
    first = record(:watch, [if has_counter { Measure.distance } else { :cadence }], [(0, 10)])
    [first] + List.filled(others % 4, record(:strap, [:heart_rate], [(0, 10 + Int(length))]))
  })

  expect drawn[choose(workouts, none)].0 == drawn.any(each => each.0)
}

test "an input is never overwritten" with scenarios {
  with_files(() => {
    name = each("workout.tcx", "sources.svg")
    write_file(name, gpx_of([(0, 100)]))
    expect run_command("watch.gpx {name} --out .")
      == refusal("{name} would be overwritten, so choose another --out")
    expect read_file(name) == gpx_of([(0, 100)])
  })
}

test "if the only input is where the workout would go, nothing is written" with scenarios {
  play(() => {
    write("workout.tcx", [times(0, 20, 10).map(by_watch)])
    sent = read_file("workout.tcx")
    expect run_command("workout.tcx --out .")
      == refusal("workout.tcx would be overwritten, so choose another --out")
    expect read_file("workout.tcx") == sent and read_file("sources.svg") is none
  })
}

test "a wrong command line exits with 2" with scenarios {
  with_files(() => {
    for arguments in [
      "--out o",
      "watch.gpx",
      "watch.gpx --out o --lap 0",
      "watch.gpx --out o --workout 0",
      "watch.gpx --out o --cut 07:00:10",
      "watch.gpx --out o --cut 07:00:10-",
      "watch.gpx --out o --cut 07:00:10-24:00:00",
      "watch.gpx --out o --cut 07:00:10-watch.gpx",
      "watch.gpx --out o --cut 07:00:10-07:00:20-07:00:30",
    ] {
      expect run_command(arguments).exit_code == 2
    }
  })
}
