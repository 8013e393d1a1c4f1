// One workout, spliced from its recordings.
part proofs/workout

import ./format
import ./grouping
import ./laps { Lap }
import ./measure { Measure, Value }
import ./odometer
import ./recording { Recording }
import ./selection { is_supplied }
import ./series { is_faulty, was_measuring }
import ./span { Span, are_separate, covers }
import ./sport { Sport }
import ./supply { Source, Supply, account_for, are_read_from }
import ./timeline { Timeline, counts, is_all_or_nothing, keeps_time, takes_in }

pub type Workout {
  pub readonly recordings: List<Recording>,
  pub readonly sport: Sport,
  pub readonly sources: List<Source>,
  pub readonly supplies: List<Supply>,  // one for each measure, in the order of Measure.all
  pub readonly timeline: Timeline,
  pub readonly cuts: List<Span>,  // each unbroken stretch of recorded seconds that were cut
}
  claim are_read_from(@sources, @recordings) and account_for(@sources, @recordings)
  claim @supplies.size == 6
  claim every i, each in @supplies {
    Int(each.measure) == i and each.draws_on(@sources) and each.cuts == @cuts
  }
  // The distance is what each second's one supplier went in it, so no ground is counted twice.
  claim every mark in @timeline.marks {
    mark.millimeters
      == @supplies[Int(Measure.distance)].gain_between(@timeline.marks[0].at, mark.at)
  }
  // Each recorded second is either counted or cut, never both, and no other second is either.
  claim every second: Int {
    if is_recorded(@recordings, second) {
      counts(@timeline.marks, second) != covers(@cuts, second)
    } else {
      not counts(@timeline.marks, second) and not covers(@cuts, second)
    }
  }
  claim are_separate(@cuts)
  // A cut second adds no distance, and no point lies inside a cut.
  claim every second: Int {
    if covers(@cuts, second) { @supplies[Int(Measure.distance)].gain(second) == 0 }
  }
  claim every mark in @timeline.marks {
    not (covers(@cuts, mark.at - 1) and covers(@cuts, mark.at))
  }

// Some device was recording during this second.
spec fn is_recorded(recordings: [Recording], second: Int) -> Bool {
  any each in recordings {
    any leg in each.legs { leg.span.from <= second < leg.span.to }
  }
}

// The sport and the faults come from the whole recordings, and the rest from the seconds that
// aren't `unwanted`, of which there has to be one. The timeline has a mark at each end of a kept
// stretch, and in it wherever some device took a sample.
pub fn splice(recordings: [Recording], unwanted: [Span] = []) -> Workout {
  claim identical(result.recordings, recordings)
  claim keeps_time(result.timeline.marks, kept_spans(recordings, unwanted))
  claim takes_in(result.timeline.marks, kept_spans(recordings, unwanted))
  claim every second: Int {
    covers(result.cuts, second) == (is_recorded(recordings, second) and covers(unwanted, second))
  }

  sport = grouping.sport_of(recordings)
  sources = supply.examine(recordings, sport)
  kept = kept_spans(recordings, unwanted)
  cuts = span.common(leg_spans(recordings), unwanted)
  supplies = choose_supplies(sources, recordings, cuts)
  distance = supplies[Int(Measure.distance)]
  timeline = Timeline(kept, sample_times(recordings), step => distance.travel(step))

  prove every second: Int {
    if is_supplied(distance.stretches, second) { covers(kept, second) }
  } by {
    supplied_is_kept(distance, sources, recordings, second)
  }

  prove every i in 0..timeline.marks.size {
    timeline.marks[i].millimeters
      == distance.gain_between(timeline.marks[0].at, timeline.marks[i].at)
  } by {
    add_steps(timeline, distance, kept, i)
  }

  Workout { recordings, sport, sources, supplies, timeline, cuts }
}

// The recorded time that isn't `unwanted`.
pub fn kept_spans(recordings: [Recording], unwanted: [Span]) -> List<Span> {
  claim every second: Int {
    covers(result, second) == (is_recorded(recordings, second) and not covers(unwanted, second))
  }

  span.without(leg_spans(recordings), unwanted)
}

// The seconds that a workout of these recordings would have.
pub fn duration(recordings: [Recording]) -> Int {
  span.union(leg_spans(recordings)).sum(part => part.seconds())
}

// From the start of an uncut workout of these recordings to its end.
pub fn uncut_span(recordings: [Recording]) -> Span {
  recorded = span.union(leg_spans(recordings))
  Span { from: recorded[0].from, to: recorded[recorded.size - 1].to }
}

pub fn Workout.kept(self) -> List<Span> { span.without([@timeline.span()], @timeline.gaps()) }

// The time within `during` that nobody recorded, whether or not it was asked to be cut.
pub fn Workout.gaps_in(self, during: Span) -> List<Span> {
  span.without([during], leg_spans(@recordings))
}

// The millimeters that the uncut workout gained in each cut, from the sources that it would have
// chosen.
pub fn Workout.distances_cut(self) -> List<Size> {
  if @cuts.is_empty() { return [] }
  uncut = supply.choose(:distance, @sources, @recordings, [])
  @cuts.map(cut => uncut.travel(cut))
}

pub fn Workout.supply(self, measure: Measure) -> read Supply { @supplies[Int(measure)] }

// The reading that the workout has for this time. A distance is the chosen source's own total, so
// the workout's is on its timeline instead.
pub fn Workout.value_at(self, measure: Measure, at: Int) -> Value? {
  // A gap has no readings, and nor does a cut.
  claim if result is not none {
    any second in at - 1..=at {
      is_recorded(@recordings, second) and not covers(@cuts, second)
    }
  }

  // A reading is blended from two that one device took, and it had no fault between them.
  claim if measure != :distance and result is some(value) {
    any source in @sources {
      source.series.measure == measure and any link in source.series.links {
        link.span.from <= at <= link.span.to
          and identical(value, link.value_at(at))
          and link.is_read_from(@recordings[source.recording], measure)
          and every second in link.span.from..link.span.to {
            not is_faulty(source.series.faults, second)
          }
      }
    }
  }

  // Beside a kept second, a reading is only missing if each device that was measuring has a fault
  // to show for it.
  claim every index, each in @recordings {
    every second in at - 1..=at {
      if result is none and was_measuring(each, measure, second) and not covers(@cuts, second) {
        any source in @sources {
          source.recording == index
            and source.series.measure == measure
            and is_faulty(source.series.faults, second)
        }
      }
    }
  }

  @supply(measure).value_at(at)
}

// The rules for distance from positions hold of the workout's own distance, whichever seconds of a
// recording's route were chosen.
pub proof fn Workout.keeps_rules_for_positions(self, index: Int) {
  spec distance = @supplies[Int(Measure.distance)]

  require 0 <= index < distance.sources.size and distance.sources[index].is_derived

  claim any route in @sources {
    route.recording == distance.sources[index].recording
      and route.series.measure == :position
      and distance.follows_fixes(index, route.series.links)
  }

  prove every route in @sources {
    if odometer.is_counter_for(distance.sources[index].series.links, route.series.links) {
      distance.follows_fixes(index, route.series.links)
    }
  } by {
    distance.carries_counter(index, route.series.links)
  }
}

pub fn Workout.headline(self) -> Text {
  whole = @timeline.span()
  totals = @timeline.last()
  "{@sport.title}, {format.date(whole.from)} {format.times(whole)} UTC: "
    + "{format.kilometers(totals.millimeters)} in {format.duration(totals.seconds)}"
}

pub fn Workout.source_name(self, source: Source) -> Text {
  name = @recordings[source.recording].name
  if source.is_derived { "{name}, from positions" } else { name }
}

// Both are in thousandths of a beat a minute.
pub data HeartRate { average: Int, highest: Int }

// The average is weighted by time, over the seconds of the lap that have a heart rate.
pub fn Workout.heart_rate(self, lap: Lap) -> HeartRate? {
  beats = @supply(:heart_rate)
  var doubled_total = 0, seconds = 0, highest = 0
  for i in lap.first..lap.last {
    step = Span { from: @timeline.marks[i].at, to: @timeline.marks[i + 1].at }
    if beats.has(step.from)
        and beats.value_at(step.from) is some(:amount(before))
        and beats.value_at(step.to) is some(:amount(after)) {
      doubled_total += (before + after) * step.seconds()
      seconds += step.seconds()
      highest = max(highest, max(before, after))
    }
  }

  if seconds == 0 {
    none
  } else {
    HeartRate { average: doubled_total / (2 * seconds), highest }
  }
}

fn choose_supplies(examined: [Source], recordings: [Recording], cuts: [Span]) -> List<Supply> {
  claim result.size == 6
  claim every i, each in result {
    Int(each.measure) == i and each.draws_on(examined) and each.cuts == cuts
  }

  var supplies = List<Supply>()
  for measure in Measure.all {
    supplies.push(supply.choose(measure, examined, recordings, cuts))
  }

  supplies
}

fn leg_spans(recordings: [Recording]) -> List<Span> {
  claim every second: Int { covers(result, second) == is_recorded(recordings, second) }

  recordings.flat_map(each => each.legs.map(leg => leg.span))
}

fn sample_times(recordings: [Recording]) -> List<Int> {
  recordings
    .flat_map(each => each.legs.flat_map(leg => leg.samples.map(sample => sample.at)))
    .sorted()
}
