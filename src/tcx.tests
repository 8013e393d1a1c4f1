import ./fixtures { record, span }
import ./recording { Recording }
import ./sport { Sport }
import ./xml_file { XmlFile }

fn written(recordings: [Recording], lap_millimeters: Int) -> Text {
  spliced = workout.splice(recordings)
  document(spliced, laps.divide(spliced.timeline, lap_millimeters))
}

test "a gap is a new track, and a measurement that nobody supplied is left out" {
  recordings = [record(:watch, [:distance], [(0, 2)]), record(:strap, [:heart_rate], [(7, 8)])]
  expect written(recordings, 3000) == header + "\n" + """
    <Activity Sport="Running">
    <Id>1970-01-01T00:00:00Z</Id>
    <Lap StartTime="1970-01-01T00:00:00Z">
      <TotalTimeSeconds>1</TotalTimeSeconds>
      <DistanceMeters>3</DistanceMeters>
      <Calories>0</Calories>
      <Intensity>Active</Intensity>
      <TriggerMethod>Distance</TriggerMethod>
      <Track>
        <Trackpoint><Time>1970-01-01T00:00:00Z</Time><DistanceMeters>0</DistanceMeters></Trackpoint>
        <Trackpoint><Time>1970-01-01T00:00:01Z</Time><DistanceMeters>3</DistanceMeters></Trackpoint>
      </Track>
    </Lap>
    <Lap StartTime="1970-01-01T00:00:01Z">
      <TotalTimeSeconds>1</TotalTimeSeconds>
      <DistanceMeters>3</DistanceMeters>
      <Calories>0</Calories>
      <Intensity>Active</Intensity>
      <TriggerMethod>Distance</TriggerMethod>
      <Track>
        <Trackpoint><Time>1970-01-01T00:00:02Z</Time><DistanceMeters>6</DistanceMeters></Trackpoint>
      </Track>
      <Track>
        <Trackpoint><Time>1970-01-01T00:00:07Z</Time><HeartRateBpm><Value>140</Value></HeartRateBpm></Trackpoint>
      </Track>
    </Lap>
    <Lap StartTime="1970-01-01T00:00:07Z">
      <TotalTimeSeconds>1</TotalTimeSeconds>
      <DistanceMeters>0</DistanceMeters>
      <Calories>0</Calories>
      <AverageHeartRateBpm><Value>141</Value></AverageHeartRateBpm>
      <MaximumHeartRateBpm><Value>141</Value></MaximumHeartRateBpm>
      <Intensity>Active</Intensity>
      <TriggerMethod>Distance</TriggerMethod>
      <Track>
        <Trackpoint><Time>1970-01-01T00:00:08Z</Time><HeartRateBpm><Value>141</Value></HeartRateBpm></Trackpoint>
      </Track>
    </Lap>
    </Activity>
    </Activities>
    </TrainingCenterDatabase>

    """
}

test "what is written reads back with the same legs and readings" {
  original = Recording {
    ..record(:watch, Measure.all, [(0, 40), (43, 90)]),
    sport: each(Sport.all),
  }

  parsed = XmlFile.parse(written([original], each(1, 50_000, 120_000, 1_000_000)))
  again = recording.from_activity("out", parsed.activities[0]) else panic("nothing was written")

  expect again.sport == original.sport and again.ignored == 0
  expect again.legs.map(leg => leg.span) == [span(0, 40), span(43, 90)]
  for sample in again.legs.flat_map(leg => leg.samples) {
    for kind in Measure.all {
      // The three seconds of the gap add no distance.
      at = if kind == :distance and sample.at >= 43 { sample.at - 3 } else { sample.at }
      value = sample.get(kind) else panic("a reading was lost")
      expect measure.difference(value, fixtures.true_value(kind, at))
        <= if kind == :position { 6 } else { 0 }
    }
  }
}
