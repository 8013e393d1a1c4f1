// Writes a workout as TCX. Only numbers and fixed words go into it, so nothing needs escaping.
import ./format
import ./laps { Lap }
import ./measure { Measure }
import ./timeline { Mark }
import ./workout { Workout }

const header = """
  <?xml version="1.0" encoding="UTF-8"?>
  <TrainingCenterDatabase xmlns="http://www.garmin.com/xmlschemas/TrainingCenterDatabase/v2"
    xmlns:ext="http://www.garmin.com/xmlschemas/ActivityExtension/v2">
  <Activities>
  """

pub fn document(spliced: Workout, all_laps: [Lap]) -> Text {
  var out = "{header}\n<Activity Sport=\"{spliced.sport.title}\">\n"
  out.add("<Id>{format.timestamp(spliced.timeline.span().from)}</Id>\n")
  for lap in all_laps { add_lap(edit out, spliced, lap) }
  out.add("</Activity>\n</Activities>\n</TrainingCenterDatabase>\n")
  out
}

fn add_lap(edit out: Text, spliced: Workout, lap: Lap) {
  marks = spliced.timeline.marks
  out.add("<Lap StartTime=\"{format.timestamp(marks[lap.first].at)}\">\n")
  out.add("  <TotalTimeSeconds>{lap.seconds}</TotalTimeSeconds>\n")
  out.add("  <DistanceMeters>{format.exact(lap.millimeters)}</DistanceMeters>\n")
  out.add("  <Calories>0</Calories>\n")  // The schema requires it, and 0 is its "unknown".
  if spliced.heart_rate(lap) is some(beats) {
    out.add("  {heart_rate("AverageHeartRateBpm", beats.average)}\n")
    out.add("  {heart_rate("MaximumHeartRateBpm", beats.highest)}\n")
  }

  out.add("  <Intensity>Active</Intensity>\n  <TriggerMethod>Distance</TriggerMethod>\n  <Track>\n")

  // The mark that two laps share is written once, in the lap that it ends. A new track is how TCX
  // shows a gap.
  for i in (if lap.first == 0 { 0 } else { lap.first + 1 })..=lap.last {
    if spliced.timeline.follows_gap(i) { out.add("  </Track>\n  <Track>\n") }
    add_point(edit out, spliced, marks[i])
  }

  out.add("  </Track>\n</Lap>\n")
}

fn add_point(edit out: Text, spliced: Workout, mark: Mark) {
  out.add("    <Trackpoint><Time>{format.timestamp(mark.at)}</Time>")
  if spliced.value_at(:position, mark.at) is some(:place(place)) {
    out.add("<Position><LatitudeDegrees>{place.latitude.to_fixed(7)}</LatitudeDegrees>")
    out.add("<LongitudeDegrees>{place.longitude.to_fixed(7)}</LongitudeDegrees></Position>")
  }

  if amount(spliced, :altitude, mark) is some(altitude) {
    out.add("<AltitudeMeters>{format.exact(altitude)}</AltitudeMeters>")
  }

  if spliced.value_at(:distance, mark.at) is not none {
    out.add("<DistanceMeters>{format.exact(mark.millimeters)}</DistanceMeters>")
  }

  if amount(spliced, :heart_rate, mark) is some(beats) {
    out.add(heart_rate("HeartRateBpm", beats))
  }

  // TCX's own element for cadence is a cyclist's. A runner's is an extension, as is power.
  var extensions = ""
  if amount(spliced, :cadence, mark) is some(cadence) {
    if spliced.sport == :running {
      extensions.add("<ext:RunCadence>{format.rounded(cadence)}</ext:RunCadence>")
    } else {
      out.add("<Cadence>{format.rounded(cadence)}</Cadence>")
    }
  }

  if amount(spliced, :power, mark) is some(power) {
    extensions.add("<ext:Watts>{format.rounded(power)}</ext:Watts>")
  }

  if not extensions.is_empty() {
    out.add("<Extensions><ext:TPX>{extensions}</ext:TPX></Extensions>")
  }

  out.add("</Trackpoint>\n")
}

fn amount(spliced: Workout, kind: Measure, mark: Mark) -> Int? {
  if spliced.value_at(kind, mark.at) is some(:amount(number)) { number } else { none }
}

fn heart_rate(element: Str, beats: Int) -> Text {
  "<{element}><Value>{format.rounded(beats)}</Value></{element}>"
}
