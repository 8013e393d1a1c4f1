// One workout, spliced from its recordings.
import ./grouping
import ./measure { Measure }
import ./recording { Recording }
import ./span { Span, covers }
import ./sport { Sport }
import ./supply { Source, Supply }
import ./timeline { Timeline, keeps_time, takes_in }

pub type Workout {
  pub readonly recordings: List<Recording>,
  pub readonly sport: Sport,
  pub readonly sources: List<Source>,
  pub readonly supplies: List<Supply>,  // one for each measure, in the order of Measure.all
  pub readonly timeline: Timeline,
}

// The timeline has a mark wherever some device took a sample, and nowhere else.
pub fn splice(recordings: [Recording]) -> Workout {
  claim keeps_time(result.timeline.marks, leg_spans(recordings))
  claim takes_in(result.timeline.marks, leg_spans(recordings))

  sport = grouping.sport_of(recordings)
  sources = supply.examine(recordings, sport)
  supplies = Measure.all.map(measure => supply.choose(measure, sources, recordings))
  distance = supplies[Int(Measure.distance)]
  timeline =
    Timeline(leg_spans(recordings), sample_times(recordings), step => distance.travel(step))
  Workout { recordings, sport, sources, supplies, timeline }
}

pub fn Workout.supply(self, measure: Measure) -> read Supply { @supplies[Int(measure)] }

fn leg_spans(recordings: [Recording]) -> List<Span> {
  claim every second: Int {
    covers(result, second) == any each in recordings {
      any leg in each.legs { leg.span.has(second) }
    }
  }

  recordings.flat_map(each => each.legs.map(leg => leg.span))
}

fn sample_times(recordings: [Recording]) -> List<Int> {
  recordings
    .flat_map(each => each.legs.flat_map(leg => leg.samples.map(sample => sample.at)))
    .sorted()
}
