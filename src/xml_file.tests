const tcx = """
  <?xml version="1.0" encoding="UTF-8"?>
  <TrainingCenterDatabase xmlns="urn:tcx" xmlns:x="urn:extension"><Activities>
  <Activity Sport="Running">
  <Lap><DistanceMeters>999</DistanceMeters>
  <Track><Trackpoint><Time>1</Time>
  <Position><LatitudeDegrees>2</LatitudeDegrees><LongitudeDegrees>3</LongitudeDegrees></Position>
  <AltitudeMeters>4</AltitudeMeters><DistanceMeters>5</DistanceMeters>
  <HeartRateBpm><Value>6</Value></HeartRateBpm>
  <Extensions><x:TPX><x:RunCadence>7</x:RunCadence><x:Watts>8</x:Watts></x:TPX></Extensions>
  </Trackpoint></Track>
  <Track><Trackpoint><Time>paused</Time></Trackpoint></Track></Lap>
  <Lap><Track><Trackpoint><Time>next lap</Time><Cadence>9</Cadence></Trackpoint></Track></Lap>
  <Creator><Name>Pace &amp; Co</Name></Creator>
  </Activity></Activities><Author><Name>Exporter</Name></Author></TrainingCenterDatabase>
  """

const gpx = """
  <gpx creator="Phone" xmlns:g="urn:extension">
  <rte><rtept lat="1" lon="1"><time>planned</time></rtept></rte>
  <trk><type>running</type>
  <trkseg><trkpt lat="2" lon="3"><ele>4</ele><time>1</time><extensions>
  <distance>5</distance><power>8</power>
  <g:TrackPointExtension><g:hr>6</g:hr><g:cad>7</g:cad></g:TrackPointExtension>
  </extensions></trkpt></trkseg>
  <trkseg><trkpt><time>paused</time></trkpt></trkseg></trk>
  <trk></trk></gpx>
  """

const full_point = Point {
  time: "1",
  latitude: "2",
  longitude: "3",
  altitude: "4",
  distance: "5",
  heart_rate: "6",
  cadence: "7",
  power: "8",
}

const paused_point = Point { time: "paused", follows_pause: true }

test "TCX gives every measurement, and a new lap isn't a pause" {
  points: List<Point> = [full_point, paused_point, Point { time: "next lap", cadence: "9" }]
  expect XmlFile.parse(tcx) == Document {
    activities: [Activity { device: "Pace & Co", sport: "Running", points }],
    is_cut_short: false,
  }
}

test "each part of a multisport session is an activity" {
  document = XmlFile.parse("""
    <TrainingCenterDatabase><Activities><MultiSportSession>
    <FirstSport><Activity Sport="Biking"/></FirstSport>
    <NextSport><Activity Sport="Running"/></NextSport>
    </MultiSportSession></Activities></TrainingCenterDatabase>
    """)

  expect document.activities.map(activity => activity.sport) == ["Biking", "Running"]
}

test "GPX gives each track, and no planned route" {
  expect XmlFile.parse(gpx).activities == [
    Activity { device: "Phone", sport: "running", points: [full_point, paused_point] },
    Activity { device: "Phone", points: [] },
  ]
}

// What an element holds, if it's there. Go passes on a value that's out of range like any other.
table Given    | text: Str? | is_value: Bool {
  absent       | none       | false
  empty        | ""         | false
  blank        | " "        | false
  usual        | "90"       | true
  out_of_range | "999"      | true
}

fn Given.element(self, name: Str) -> Text { @text.map(text => "<{name}>{text}</{name}>") else "" }

test "a GPX point's heart rate and cadence are each its TrackPointExtension's, or else its own" (
  nested_beats: Given,
  nested_cadence: Given,
  has_beats: Bool,
  has_cadence: Bool,
  is_nested_first: Bool,
) {
  prefix = each("", "gpxdata:", "undeclared:")
  own = (if has_beats { "<{prefix}hr>140</{prefix}hr>" } else { "" })
    + (if has_cadence { "<{prefix}cadence>85</{prefix}cadence>" } else { "" })
    + "<other><hr>1</hr><cadence>2</cadence></other>"
  nested = "<g:TrackPointExtension>{nested_beats.element("g:hr")}"
    + "{nested_cadence.element("g:cad")}</g:TrackPointExtension>"
  point = XmlFile.parse("""
    <gpx xmlns="urn:gpx" xmlns:g="urn:garmin" xmlns:gpxdata="urn:gpxdata"><trk><trkseg><trkpt>
    <extensions>{if is_nested_first { nested + own } else { own + nested }}</extensions>
    </trkpt></trkseg></trk></gpx>
    """).activities[0].points[0]

  for (found, given, has_own, own_text) in [
    (point.heart_rate, nested_beats, has_beats, "140"),
    (point.cadence, nested_cadence, has_cadence, "85"),
  ] {
    expect found.trim() == if given.is_value { given.text } else if has_own { own_text } else { "" }
  }
}

test "a file that is cut anywhere keeps its whole points" {
  first_end = (tcx.find_bytes("</Trackpoint>") else panic("no point")) + "</Trackpoint>".size
  for size in first_end..tcx.size {
    document = XmlFile.parse(concat([tcx[..size], List.filled(size % 3, u8(0))]))
    expect document.is_cut_short
    expect document.activities[0].points.size == tcx[..size].count("</Trackpoint>")
  }
}

const ornate = """
  <?xml version="1.0" encoding="UTF-8"?>
  <gpx creator="Café"><!-- 🏃 --><?note é?><metadata><name>朝 &amp; &#233;</name></metadata>
  <trk><name><![CDATA[é🏃]]></name><type>走る</type><trkseg>
  <trkpt lat="é"><time>🏃</time><é/></trkpt><trkpt><time>2</time></trkpt></trkseg></trk></gpx>
  """

test "once its root has begun, any file may be cut at any byte, whatever it has there" {
  (text, root_end, point_end) = each(
    (tcx, `"urn:extension">`, "</Trackpoint>"),
    (gpx, `"urn:extension">`, "</trkpt>"),
    (ornate, `"Café">`, "</trkpt>"),
  )

  for size in (text.find_bytes(root_end) else panic("no root")) + root_end.size..text.size {
    kept = text.bytes[..size]
    document = XmlFile.parse(concat([kept, List.filled(size % 3, u8(0))]))
    expect document.is_cut_short
    expect document.activities.sum(activity => activity.points.size)
      == kept.utf8_lossy().count(point_end)
  }
}

test "Latin-1 is read" {
  source =
    concat([`<?xml version="1.0" encoding="ISO-8859-1"?><gpx creator="`, [0xe9], `"><trk/></gpx>`])
  expect XmlFile.parse(source).activities[0].device == "é"
}

test "anything else is refused" {
  source =
    each("", "plain text", "<html></html>", "<gpx><trk></gpx>", "</gpx>", "<gpx", "<gpx>&x;</gpx>")
  expect XmlFile.parse(source) fails glue.LibraryError { .. }
}

test "a damaged byte never crashes the reader" (position: u16, byte: u8) {
  var source = concat([each(tcx, gpx)])
  source[Int(position) % source.size] = byte
  _ = XmlFile.parse(source) catch _ { return }
}
