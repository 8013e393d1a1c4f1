// splice FILE... --out FOLDER [--lap METERS] [--workout N] [--shift NAME=+HH:MM:SS]...
//   [--from WHEN] [--to WHEN] [--cut HH:MM:SS-HH:MM:SS]... [--pauses NAME]...
import cli
import io
import printf
import system
import ./chart
import ./cutting
import ./grouping
import ./inputs { Inputs }
import ./laps
import ./measure { per_unit }
import ./recording { Recording }
import ./refusal { Refusal }
import ./report
import ./shifting
import ./tcx
import ./workout

// Combines TCX and GPX recordings of one workout into one.
data Options {
  files: Files,
  out: cli.File,  // the folder to write to
  lap: LapMeters = 1000,  // the length of a lap
  workout: Ordinal?,  // which workout to write, if the files hold several
  shift: List<shifting.Correction>,  // move this recording's times later (+) or earlier (-)
  from: Text?,  // cut all before this time (HH:MM:SS in UTC), or this recording's start
  to: Text?,  // cut all after this time, or this recording's end
  cut: List<cutting.Times>,  // cut the time between these two
  pauses: List<Text>,  // cut the pauses that this recording marks
}

type Files = List<cli.File> where it.size > 0
type LapMeters = Int where 1 <= it <= 40_000_000
type Ordinal = Int where it >= 1

Options is cli.Cli {
  files as "FILE",
  out as "-o --out FOLDER",
  lap as "--lap METERS",
  workout as "--workout N",
  shift as "--shift NAME=+HH:MM:SS",
  from as "--from WHEN",
  to as "--to WHEN",
  cut as "--cut HH:MM:SS-HH:MM:SS",
  pauses as "--pauses NAME"
}

// The saves in `run`, and making their folder, are the only ways in which any file is changed.
claim never uses files except [files.read, io.make_folders, io.save]
claim never uses io.save except [run]

fn main() -> u8 {
  options = cli.read<Options>("splice") catch e { return cli.report(e) }
  run(options) catch e {
    return match e {
      Refusal(refusal) => io.report(1, "splice: {system.unquoted_line(refusal.message)}")
      io.Error(error) => io.report(1, "splice: {error}")
    }
  }

  0
}

fn run(options: Options) {
  // An output is only saved once it's been found to be none of the inputs.
  claim before io.save(saved, _, _) {
    every file in options.files { io.is_same_file(file.path(), saved) returned false }
  }

  workout_path: Path = "{options.out.path()}/workout.tcx"
  chart_path: Path = "{options.out.path()}/sources.svg"
  refuse_to_overwrite(options.files, workout_path)
  refuse_to_overwrite(options.files, chart_path)

  recordings = shifting.correct(read_recordings(options.files), options.shift)
  workouts = grouping.into_workouts(recordings)
  chosen = choose(workouts, options.workout)
  request = cutting.Request {
    from: options.from,
    to: options.to,
    cuts: options.cut,
    pauses: options.pauses,
  }

  unwanted = request.unwanted(workouts[chosen])
  spliced = workout.splice(workouts[chosen], unwanted)
  all_laps = laps.divide(spliced.timeline, options.lap * per_unit)
  for warning in report.shift_warnings(workouts) + report.pause_warnings(spliced) {
    io.print_error("splice: {warning}")
  }

  io.make_folders(options.out.path())
  io.save(workout_path, tcx.document(spliced, all_laps))
  io.save(chart_path, chart.draw(spliced, all_laps))
  io.write_stdout(report.summary(spliced, all_laps) + report.left_out(workouts, chosen))
}

fn refuse_to_overwrite(files: [cli.File], output: Path) {
  for file in files {
    if io.is_same_file(file.path(), output) {
      fail Refusal { message: "{file} would be overwritten, so choose another --out" }
    }
  }
}

fn read_recordings(files: [cli.File]) -> List<Recording> {
  var found = Inputs {}
  for file in files {
    name = printf.replace_control_chars("{file}")
    source = io.read(file.path())
    found.add(name, source) catch e { fail Refusal { message: "{name}: {e.message}" } }
  }

  for warning in found.warnings { io.print_error("splice: {warning}") }
  found.recordings
}

// Unless the user says, this is a workout that travels if any does, then the one with the most
// recordings, and then the longest one.
fn choose(workouts: [List<Recording>], asked: Ordinal?) -> Int {
  likeliest = workouts.find_max_by(group => {
    (group.any(source => source.travels()), group.size, workout.duration(group))
  }) else fail Refusal { message: "there is nothing to splice" }

  number = asked else return likeliest
  if number > workouts.size {
    fail Refusal { message: "the files hold only {workouts.size.with_noun("workout", "workouts")}" }
  }

  number - 1
}
