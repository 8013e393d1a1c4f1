// Puts the pieces together for one measurement: who could supply it, who does, and what they read.
part proofs/supply

import ./device
import ./frozen
import ./measure { Measure, Value }
import ./odometer
import ./recording { Recording }
import ./selection { Candidate, Stretch, follow_one_another, is_supplied }
import ./series { Link, Series, advance, is_faulty, is_sound, progress, was_measuring }
import ./span { Span, covers }
import ./sport { Sport }

// Distance that is worked out from positions is this many ranks worse than the device's counter.
const derived_penalty = 2

// `recording` is a position in the workout's list of recordings. A derived series is a distance
// that was worked out from that recording's positions.
pub data Source { recording: Size, series: Series, is_derived: Bool = false }

pub type Supply {
  pub readonly measure: Measure,
  pub readonly sources: List<Source>,
  pub readonly stretches: List<Stretch>,
  pub readonly cuts: List<Span>,
}
  claim every source in @sources { source.series.measure == @measure }
  // No second has two suppliers, and each is sound for as long as it supplies.
  claim follow_one_another(@stretches)
  claim every stretch in @stretches {
    stretch.source < @sources.size and every second in stretch.span.from..stretch.span.to {
      is_sound(@sources[stretch.source].series.links, second)
    }
  }
  // A second has a supplier if any source is sound, unless it's cut.
  claim every source in @sources {
    every second: Int {
      if is_sound(source.series.links, second) and not covers(@cuts, second) {
        is_supplied(@stretches, second)
      }
    }
  }
  claim every second: Int {
    if covers(@cuts, second) { not is_supplied(@stretches, second) }
  }

// Each source's links join readings that its own recording took.
pub spec fn are_read_from(examined: [Source], recordings: [Recording]) -> Bool {
  every source in examined {
    not source.is_derived
      and source.recording < recordings.size
      and every link in source.series.links {
        link.is_read_from(recordings[source.recording], source.series.measure)
      }
  }
}

// Each second that a recording measured is either sound or faulty in a source of that recording.
pub spec fn account_for(examined: [Source], recordings: [Recording]) -> Bool {
  every index, each in recordings {
    every measure: Measure {
      every second: Int {
        if was_measuring(each, measure, second) {
          any source in examined { source.judges(index, measure, second) }
        }
      }
    }
  }
}

spec fn Source.judges(self, recording: Int, measure: Measure, second: Int) -> Bool {
  @recording == recording
    and @series.measure == measure
    and (is_sound(@series.links, second) or is_faulty(@series.faults, second))
}

// Every measurement of every recording, with its faults found.
pub fn examine(recordings: [Recording], sport: Sport) -> List<Source> {
  claim are_read_from(result, recordings) and account_for(result, recordings)

  var sources = List<Source>()
  for index, each in recordings {
    invariant are_read_from(sources, recordings) and account_for(sources, recordings[..index])

    for done, measure in Measure.all {
      invariant every earlier: Measure {
        every second: Int {
          if Int(earlier) < done and was_measuring(each, earlier, second) {
            any source in sources { source.judges(index, earlier, second) }
          }
        }
      }

      found = series.from_recording(each, measure, sport) else continue
      sources.push(Source { recording: index, series: found })
    }
  }

  witnesses = frozen.witnesses_among(sources)
  sources.map(source => Source {
    recording: source.recording,
    series: frozen.judge(source, witnesses),
  })
}

// The supply's sources are all of the examined ones that can give its measure, and no others.
pub spec fn Supply.draws_on(self, examined: [Source]) -> Bool {
  opaque

  (every offer in @sources {
    any source in examined { source.offers(@measure, offer) }
  })
    and every source in examined {
      if source.series.measure == @measure or source.can_derive(@measure) {
        any offer in @sources { source.offers(@measure, offer) }
      }
    }
}

spec fn Source.offers(self, measure: Measure, offer: Source) -> Bool {
  if @series.measure == measure { return identical(offer, self) }
  @can_derive(measure)
    and offer.series.measure == :distance
    and offer.is_derived
    and offer.recording == @recording
    and odometer.has_same_spans(offer.series.links, @series.links)
    and odometer.is_counter_for(offer.series.links, @series.links)
}

spec fn Source.can_derive(self, measure: Measure) -> Bool {
  measure == :distance and @series.measure == :position
}

// The sources stay whole, but none is a candidate during the `cuts`, just as none is in a gap.
pub fn choose(
  measure: Measure,
  examined: [Source],
  recordings: [Recording],
  cuts: [Span],
) -> Supply {
  claim result.measure == measure and result.draws_on(examined) and result.cuts == cuts

  sources = examined.filter_map(source => source.offer(measure))
  candidates = sources.map(source => Candidate {
    rank: device.rank(measure, recordings[source.recording].device)
      + (if source.is_derived { derived_penalty } else { 0 }),
    sound: span.without(source.series.sound(), cuts),
  })

  stretches = selection.choose(candidates)

  // A candidate is sound at just the kept seconds when its source is.
  prove every i, source in sources {
    every second: Int {
      covers(candidates[i].sound, second)
        == (is_sound(source.series.links, second) and not covers(cuts, second))
    }
  }

  prove every i, source in sources {
    every second: Int {
      if is_sound(source.series.links, second) and not covers(cuts, second) {
        is_supplied(stretches, second)
      }
    }
  } by {
    prove covers(candidates[i].sound, second)
      == (is_sound(source.series.links, second) and not covers(cuts, second))
  }

  Supply { measure, sources, stretches, cuts }
}

// This source as a supplier of the measure, if it can be one. Distance is derived from all of its
// positions, so it doesn't depend on which stretches are chosen.
fn Source.offer(self, measure: Measure) -> Source? {
  claim (result is not none) == (@series.measure == measure or @can_derive(measure))
  claim if result is some(offer) { @offers(measure, offer) }

  if @series.measure == measure { return self }
  if measure != :distance or @series.measure != :position { return none }
  Source { recording: @recording, series: odometer.from_positions(@series), is_derived: true }
}

pub fn Supply.has(self, second: Int) -> Bool { @link_over(second) is not none }

// At a switch, the value is the new source's.
pub fn Supply.value_at(self, at: Int) -> Value? {
  claim (result is not none) == (is_supplied(@stretches, at) or is_supplied(@stretches, at - 1))
  claim if result is some(value) {
    any source in @sources {
      any link in source.series.links {
        link.span.from <= at <= link.span.to and identical(value, link.value_at(at))
      }
    }
  }

  link = try (@link_over(at) else @link_over(at - 1))
  link.value_at(at)
}

// Which of the sources supplies this second.
pub spec fn Supply.supplier(self, second: Int) -> Size? {
  @stretches.first_where(stretch => stretch.span.from <= second < stretch.span.to)?.source
}

// How far the one source that supplies this second went in it, or 0 if none does.
pub spec fn Supply.gain(self, second: Int) -> Int {
  source = @supplier(second) else return 0
  links = @sources[source].series.links
  link = links.first_where(each => each.span.from <= second < each.span.to) else return 0
  progress(link, second + 1) - progress(link, second)
}

pub spec fn Supply.gain_between(self, from: Int, to: Int) -> Int {
  decreases max(to - from, 0)

  if to <= from { 0 } else { @gain_between(from, to - 1) + @gain(to - 1) }
}

// The part of `gain_between` that comes from one of the sources.
pub spec fn Supply.taken_from(self, source: Int, from: Int, to: Int) -> Int {
  decreases max(to - from, 0)

  if to <= from { return 0 }
  @taken_from(source, from, to - 1) + (if @is_supplier(source, to - 1) { @gain(to - 1) } else { 0 })
}

pub spec fn Supply.is_supplier(self, source: Int, second: Int) -> Bool {
  @supplier(second) is some(chosen) and chosen == source
}

// What is taken from this source keeps the rules for distance from the positions in `steps`.
pub spec fn Supply.follows_fixes(self, source: Int, steps: [Link]) -> Bool {
  // No step adds more than its straight line, or less than nothing.
  is_bounded = every step in steps {
    0 <= @taken_from(source, step.span.from, step.span.to) <= odometer.line(step.first, step.last)
  }

  // Standing still adds under 10 m.
  stands = every to in 0..=steps.size {
    every from in 0..to {
      if odometer.stands_still(steps, from, to) {
        @taken_from(source, steps[from].span.from, steps[to - 1].span.to) < 10_000
      }
    }
  }

  // A step that this source supplies throughout adds all that it's due.
  is_counted = every i, step in steps {
    if (every second in step.span.from..step.span.to { @is_supplier(source, second) }) {
      @gain_between(step.span.from, step.span.to) == odometer.due(steps, i)
    }
  }

  is_bounded and stands and is_counted
}

// The millimeters covered in `step`. Only the chosen source's progress is used, and never its
// total, so the devices needn't agree on how far they've come.
pub fn Supply.travel(self, step: Span) -> Size {
  require @measure == :distance
  claim result == @gain_between(step.from, step.to)

  var total = 0
  for second in step.from..step.to {
    invariant total == @gain_between(step.from, second)

    if @link_over(second) is some(link) { total += link.advance_in(second) }
  }

  total
}

fn Supply.link_over(self, second: Int) -> Link? {
  claim (result is not none) == is_supplied(@stretches, second)
  claim if result is some(found) {
    found.span.has(second) and any stretch in @stretches {
      stretch.span.has(second)
        and any link in @sources[stretch.source].series.links { identical(link, found) }
    }
  }

  stretch = try @stretches.get(@stretches.partition_point(each => each.span.to <= second))
  if not stretch.span.has(second) { return none }
  @sources[stretch.source].series.link_over(second)
}
