// One workout, spliced from its recordings.
import ./format
import ./grouping
import ./laps { Lap }
import ./measure { Measure }
import ./recording { Recording }
import ./span { Span, covers }
import ./sport { Sport }
import ./supply { Source, Supply }
import ./timeline { Timeline, keeps_time, takes_in }

pub type Workout {
  pub readonly recordings: List<Recording>,
  pub readonly sport: Sport,
  pub readonly sources: List<Source>,
  pub readonly supplies: List<Supply>,  // one for each measure, in the order of Measure.all
  pub readonly timeline: Timeline,
}

// The timeline has a mark wherever some device took a sample, and nowhere else.
pub fn splice(recordings: [Recording]) -> Workout {
  claim keeps_time(result.timeline.marks, leg_spans(recordings))
  claim takes_in(result.timeline.marks, leg_spans(recordings))

  sport = grouping.sport_of(recordings)
  sources = supply.examine(recordings, sport)
  supplies = Measure.all.map(measure => supply.choose(measure, sources, recordings))
  distance = supplies[Int(Measure.distance)]
  timeline =
    Timeline(leg_spans(recordings), sample_times(recordings), step => distance.travel(step))
  Workout { recordings, sport, sources, supplies, timeline }
}

pub fn Workout.supply(self, measure: Measure) -> read Supply { @supplies[Int(measure)] }

pub fn Workout.headline(self) -> Text {
  whole = @timeline.span()
  totals = @timeline.last()
  "{@sport.title}, {format.date(whole.from)} {format.times(whole)} UTC: "
    + "{format.kilometers(totals.millimeters)} in {format.duration(totals.seconds)}"
}

pub fn Workout.source_name(self, source: Source) -> Text {
  name = @recordings[source.recording].name
  if source.is_derived { "{name}, from positions" } else { name }
}

// Both are in thousandths of a beat a minute.
pub data HeartRate { average: Int, highest: Int }

// The average is weighted by time, over the seconds of the lap that have a heart rate.
pub fn Workout.heart_rate(self, lap: Lap) -> HeartRate? {
  beats = @supply(:heart_rate)
  var doubled_total = 0, seconds = 0, highest = 0
  for i in lap.first..lap.last {
    step = Span { from: @timeline.marks[i].at, to: @timeline.marks[i + 1].at }
    if beats.has(step.from)
        and beats.value_at(step.from) is some(:amount(before))
        and beats.value_at(step.to) is some(:amount(after)) {
      doubled_total += (before + after) * step.seconds()
      seconds += step.seconds()
      highest = max(highest, max(before, after))
    }
  }

  if seconds == 0 {
    none
  } else {
    HeartRate { average: doubled_total / (2 * seconds), highest }
  }
}

fn leg_spans(recordings: [Recording]) -> List<Span> {
  claim every second: Int {
    covers(result, second) == any each in recordings {
      any leg in each.legs { leg.span.has(second) }
    }
  }

  recordings.flat_map(each => each.legs.map(leg => leg.span))
}

fn sample_times(recordings: [Recording]) -> List<Int> {
  recordings
    .flat_map(each => each.legs.flat_map(leg => leg.samples.map(sample => sample.at)))
    .sorted()
}
