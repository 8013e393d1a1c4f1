// Puts the pieces together for one measurement: who could supply it, who does, and what they read.
import ./device
import ./frozen
import ./measure { Measure, Value }
import ./odometer
import ./recording { Recording }
import ./selection { Candidate, Stretch }
import ./series { Link, Series }
import ./span { Span }
import ./sport { Sport }

// Distance that is worked out from positions is this many ranks worse than the device's counter.
const derived_penalty = 2

// `recording` is a position in the workout's list of recordings. A derived series is a distance
// that was worked out from that recording's positions.
pub data Source { recording: Size, series: Series, is_derived: Bool = false }

// Each stretch names one of `sources`.
pub data Supply { measure: Measure, sources: List<Source>, stretches: List<Stretch> }

// Every measurement of every recording, with its faults found.
pub fn examine(recordings: [Recording], sport: Sport) -> List<Source> {
  var sources = List<Source>()
  for index, each in recordings {
    for measure in Measure.all {
      found = series.from_recording(each, measure, sport) else continue
      sources.push(Source { recording: index, series: found })
    }
  }

  witnesses = sources.map(source => source.series)
  sources.map(source => Source {
    recording: source.recording,
    series: frozen.cut_out(source.series, witnesses),
  })
}

pub fn choose(measure: Measure, examined: [Source], recordings: [Recording]) -> Supply {
  sources = examined.filter_map(source => source.offer(measure))
  candidates = sources.map(source => Candidate {
    rank: device.rank(measure, recordings[source.recording].device)
      + (if source.is_derived { derived_penalty } else { 0 }),
    sound: source.series.sound(),
  })

  Supply { measure, sources, stretches: selection.choose(candidates) }
}

// This source as a supplier of the measure, if it can be one. Distance is derived from all of its
// positions, so it doesn't depend on which stretches are chosen.
fn Source.offer(self, measure: Measure) -> Source? {
  if @series.measure == measure { return self }
  if measure != :distance or @series.measure != :position { return none }
  Source { recording: @recording, series: odometer.from_positions(@series), is_derived: true }
}

pub fn Supply.has(self, second: Int) -> Bool { @link_over(second) is not none }

// At a switch, the value is the new source's.
pub fn Supply.value_at(self, at: Int) -> Value? {
  link = try (@link_over(at) else @link_over(at - 1))
  link.value_at(at)
}

// The millimeters covered in `step`, which has no device's sample inside it. Only the chosen
// source's progress is used, and never its total, so the devices needn't agree on how far they've
// come.
pub fn Supply.travel(self, step: Span) -> Size {
  link = @link_over(step.from) else return 0
  link.change_in(step)
}

fn Supply.link_over(self, second: Int) -> Link? {
  stretch = try @stretches.get(@stretches.partition_point(each => each.span.to <= second))
  if not stretch.span.has(second) { return none }
  @sources[stretch.source].series.links_in(Span { from: second, to: second + 1 })[0]
}
