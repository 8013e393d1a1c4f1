// Runs the whole command on a simulated machine, and writes the files that it's given. Every time
// here is in seconds past 07:00:00 UTC on 2027-01-05, which is when the usual run sets out north at
// 3 meters a second.
import server/scenarios { CommandResult, read_file, write_file }
import ../files { Activity, Format, SavedLap, SavedPoint }
import ../fixtures { amount }
import ../main
import ../measure { Position, Sample, Value }
import ../sport { Sport }

pub const seven_o_clock = 1_799_132_400

pub fn play(scene: fn()) { scenarios.run(main.main, autostart: false, () => scene()) }

// From `first` to `last`, which is included.
pub fn times(first: Int, last: Int, interval: Int = 1) -> List<Int> {
  List.filled_by((last - first) / interval + 1, i => first + i * interval)
}

// `north` and `east` are in meters, and `meters` is what the counter reads.
pub fn point(
  at: Int,
  north: Int? = none,
  east: Int = 0,
  meters: Int? = none,
  beats: Int? = none,
) -> Sample {
  var sample = Sample { at: seven_o_clock + at }
  sample.set(:position, north.map(northward => place(northward, east)))
  sample.set(:distance, meters.map(amount))
  sample.set(:heart_rate, beats.map(amount))
  sample
}

// The run starts at 52° N, 13° E.
fn place(north: Int, east: Int) -> Value {
  :place(Position {
    latitude: to_seven_places(52.0 + F64(north) / 111_195.08),
    longitude: to_seven_places(13.0 + F64(east) / 111_195.08 / F64(52).to_radians().cos()),
  })
}

fn to_seven_places(degrees: F64) -> F64 { (degrees * 1e7).round() / 1e7 }

// What each device logs on the usual run. A watch's heart rate is 140 to 146, and a strap's is 145
// to 151.
pub fn by_phone(at: Int) -> Sample { point(at, north: 3 * at) }

pub fn by_watch(at: Int) -> Sample { point(at, north: 3 * at, meters: 3 * at, beats: pulse(at)) }

pub fn by_strap(at: Int) -> Sample { point(at, beats: pulse(at) + 5) }

pub fn pulse(at: Int) -> Int { 140 + at.floor_div(3).floor_mod(7) }

// Writes one activity, as TCX or GPX by the file's name.
pub fn write(
  name: Str,
  take tracks: List<List<Sample>>,
  sport: Sport = :running,
  fast_by: Int = 0,
) {
  kind = Format.from_name(name.last_bytes(3)) else panic("{name} is neither TCX nor GPX")
  write_file(name, files.text_of(kind, [Activity { tracks, sport }], fast_by))
}

// A GPX file with no sport, and a track of the usual run for each (from, to), with a fix every 5 s.
pub fn gpx_of(parts: [(Int, Int)]) -> Text {
  activities = parts.map(((from, to)) => Activity {
    tracks: [times(from, to, 5).map(by_phone)],
    sport: :other,
  })

  files.text_of(:gpx, activities)
}

// Plays a scene that starts with two files. The phone's second track is another workout.
pub fn with_files(scene: fn()) {
  play(() => {
    write_file("watch.gpx", gpx_of([(0, 100)]))
    write_file("phone.gpx", gpx_of([(50, 200), (9000, 9500)]))
    scene()
  })
}

pub fn printed(summary: Str, warnings: Str = "") -> CommandResult {
  CommandResult { exit_code: 0, stdout: "{summary}\n", stderr: warnings }
}

// The summary of an unbroken recording by the phone alone, which ends at `end` past seven.
pub fn phone_summary(end: Str, kilometers: Str, lap_lines: Str) -> CommandResult {
  printed("""
    Running, 2027-01-05 07:00:00-07:{end} UTC: {kilometers} km in 0:{end}

    Recordings
      phone.gpx (phone), 07:00:00-07:{end}

    Sources
      position
        07:00:00-07:{end}  phone.gpx
      distance
        07:00:00-07:{end}  phone.gpx, from positions

    Laps
    {lap_lines}
    """)
}

pub fn refusal(message: Str) -> CommandResult {
  CommandResult { exit_code: 1, stderr: "splice: {message}\n" }
}

pub fn section_of(summary: Str, title: Str) -> List<Text> {
  rest = summary.cut_text("\n{title}\n").1 else return []
  rest.cut_text("\n\n").0.lines().map(line => "{line.trim()}")
}

pub fn saved_laps(path: Str = "out/workout.tcx") -> List<SavedLap> {
  files.laps_in(read_file(path) else panic("nothing was written"))
}

pub fn saved_points() -> List<SavedPoint> { saved_laps().flat_map(lap => lap.points) }

pub fn lap_seconds(path: Str) -> List<Int> { saved_laps(path).map(lap => lap.seconds) }
