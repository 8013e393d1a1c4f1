// Writes recordings as a device would, and reads a saved workout without the program's own reader.
import time
import ./format
import ./measure { Measure, Position, Sample, Value, thousandths }
import ./recording { Recording }
import ./sport { Sport }

pub table Format | pause: Str {
  tcx            | "</Track><Track>"
  gpx            | "</trkseg><trkseg>"
}

// A pause is marked between each two of the tracks.
pub data Activity { tracks: List<List<Sample>>, sport: Sport = :running }

// The recording's tracks mustn't overlap.
pub fn activity_of(source: Recording) -> Activity {
  samples = source.legs.flat_map(leg => leg.samples)
  tracks = source.tracks.map(track => samples.filter(each => track.from <= each.at <= track.to))
  Activity { tracks, sport: source.sport }
}

// The device's clock is `fast_by` seconds ahead.
pub fn text_of(kind: Format, activities: [Activity], fast_by: Int = 0) -> Text {
  written = activities.map(activity => activity_text(kind, activity, fast_by)).join("")
  match kind {
    :tcx => "<TrainingCenterDatabase><Activities>{written}</Activities></TrainingCenterDatabase>"
    :gpx => "<gpx>{written}</gpx>"
  }
}

fn activity_text(kind: Format, activity: Activity, fast_by: Int) -> Text {
  tracks = activity.tracks.map(track => {
    track.map(taken => point_text(kind, Sample { ..taken, at: taken.at + fast_by })).join("")
  })

  sport = sport_text(kind, activity.sport)
  points = tracks.join(kind.pause)
  match kind {
    :tcx => "<Activity {sport}><Lap><Track>{points}</Track></Lap></Activity>"
    :gpx => "<trk>{sport}<trkseg>{points}</trkseg></trk>"
  }
}

table sport_text(kind: Format, sport: Sport) -> Str {
  :tcx | :running => "Sport='Running'"
  :tcx | :biking  => "Sport='Biking'"
  :tcx | :other   => "Sport='Other'"
  :gpx | :running => "<type>running</type>"
  :gpx | :biking  => "<type>cycling</type>"
  :gpx | :other   => ""
}

fn point_text(kind: Format, sample: Sample) -> Text {
  match kind {
    :tcx => tcx_point(sample)
    :gpx => gpx_point(sample)
  }
}

fn tcx_point(sample: Sample) -> Text {
  position = place_of(sample).map(place => {
    "<Position><LatitudeDegrees>{place.latitude}</LatitudeDegrees>"
      + "<LongitudeDegrees>{place.longitude}</LongitudeDegrees></Position>"
  }) else ""

  "<Trackpoint><Time>{format.timestamp(sample.at)}</Time>{position}"
    + element("AltitudeMeters", sample, :altitude)
    + element("DistanceMeters", sample, :distance)
    + "<HeartRateBpm>{element("Value", sample, :heart_rate)}</HeartRateBpm>"
    + element("Cadence", sample, :cadence)
    + "<Extensions><TPX>{element("Watts", sample, :power)}</TPX></Extensions></Trackpoint>\n"
}

fn gpx_point(sample: Sample) -> Text {
  position =
    place_of(sample).map(place => " lat='{place.latitude}' lon='{place.longitude}'") else ""
  "<trkpt{position}><time>{format.timestamp(sample.at)}</time>{element("ele", sample, :altitude)}"
    + "<extensions>{element("distance", sample, :distance)}{element("power", sample, :power)}"
    + "<TrackPointExtension>{element("hr", sample, :heart_rate)}{element("cad", sample, :cadence)}"
    + "</TrackPointExtension></extensions></trkpt>\n"
}

fn place_of(sample: Sample) -> Position? {
  if sample.get(:position) is some(:place(place)) { place } else { none }
}

fn element(name: Str, sample: Sample, kind: Measure) -> Text {
  sample.amount(kind).map(amount => "<{name}>{F64(amount) / 1000.0}</{name}>") else ""
}

// `follows_gap` says that the point begins a track other than its lap's first.
pub data SavedPoint { sample: Sample, follows_gap: Bool }

// The heart rates are in thousandths.
pub data SavedLap {
  start: Int,
  seconds: Int,
  millimeters: Int,
  average_beats: Int?,
  highest_beats: Int?,
  points: List<SavedPoint>,
}

pub fn laps_in(document: Str) -> List<SavedLap> {
  document.split_text("<Lap StartTime=\"").list()[1..].map(lap => {
    parts = lap.split_text("<Track>").list()
    head = parts[0]
    var points = List<SavedPoint>()
    for number, track in parts[1..] {
      for i, point in track.split_text("<Trackpoint>").list()[1..] {
        points.push(SavedPoint { sample: sample_in(point), follows_gap: number > 0 and i == 0 })
      }
    }

    SavedLap {
      start: second_of(head.cut('"').0),
      seconds: inside(head, "<TotalTimeSeconds>")?.to_int() else panic("a lap has no time"),
      millimeters: amount_in(head, "<DistanceMeters>") else panic("a lap has no distance"),
      average_beats: amount_in(head, "<AverageHeartRateBpm><Value>"),
      highest_beats: amount_in(head, "<MaximumHeartRateBpm><Value>"),
      points,
    }
  })
}

table opening(kind: Measure) -> Str {
  :position   => "<LatitudeDegrees>"
  :altitude   => "<AltitudeMeters>"
  :distance   => "<DistanceMeters>"
  :heart_rate => "<HeartRateBpm><Value>"
  :cadence    => "<ext:RunCadence>"
  :power      => "<ext:Watts>"
}

fn sample_in(point: Str) -> Sample {
  var sample = Sample { at: second_of(inside(point, "<Time>") else panic("a point has no time")) }
  for kind in Measure.all { sample.set(kind, value_in(point, kind)) }
  sample
}

fn value_in(point: Str, kind: Measure) -> Value? {
  first = try number_in(point, opening(kind))
  if kind != :position { return :amount(thousandths(first)) }
  longitude = number_in(point, "<LongitudeDegrees>") else panic("a place has no longitude")
  :place(Position { latitude: first, longitude })
}

fn inside(text: Str, tag: Str) -> Str? { (try text.cut_text(tag).1).cut('<').0 }

fn number_in(text: Str, tag: Str) -> F64? {
  (try inside(text, tag)).to_float() else panic("{tag} doesn't hold a number")
}

fn amount_in(text: Str, tag: Str) -> Int? { number_in(text, tag).map(thousandths) }

fn second_of(text: Str) -> Int {
  (time.parse(text) else panic("a time can't be read")).micros() / 1_000_000
}
