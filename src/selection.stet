// Chooses which source supplies one measurement over each stretch of time.
//
// Each second costs the rank of the source that supplies it, and each change of source costs
// `switch_cost`. The plan with the least total wins. So a better source that returns only briefly
// isn't worth going back to, but any sound source is used where it's the only one.
import ./span { Span }

// Going to a source that is one rank better, and back, pays only for over twice this many seconds.
const switch_cost = 30

// `sound` is in order, and its spans don't overlap.
pub data Candidate { rank: Size, sound: List<Span> }

// `source` is a position in the list of candidates.
pub data Stretch { span: Span, source: Size }

// A time during which the same sources are sound. A switch inside one would never pay.
data Slot { span: Span, sources: List<Size> } where sources.size > 0

// The stretches are in order, and leave out the times when no source is sound.
pub fn choose(candidates: [Candidate]) -> List<Stretch> {
  slots = slots_of(candidates)
  var stretches = List<Stretch>()
  for i, source in cheapest(slots, candidates) {
    span = slots[i].span
    if edit stretches.last() is some(last) and last.source == source and last.span.to == span.from {
      last.span.to = span.to
    } else {
      stretches.push(Stretch { span, source })
    }
  }

  stretches
}

fn slots_of(candidates: [Candidate]) -> List<Slot> {
  var edges = List<Int>(), slots = List<Slot>()
  for candidate in candidates {
    for span in candidate.sound { edges.extend([span.from, span.to]) }
  }

  edges.sort()
  edges.dedup()
  for i in 1..edges.size {
    span = Span { from: edges[i - 1], to: edges[i] }
    var sources = List<Size>()
    for source, candidate in candidates {
      if candidate.is_sound_at(span.from) { sources.push(source) }
    }

    if sources.size > 0 { slots.push(Slot { span, sources }) }
  }

  slots
}

fn Candidate.is_sound_at(self, second: Int) -> Bool {
  @sound.get(@sound.partition_point(span => span.to <= second)) is some(next) and next.has(second)
}

// Returns a source for each slot. A tie keeps the source that is in use, or else takes the first.
fn cheapest(slots: [Slot], candidates: [Candidate]) -> List<Size> {
  claim result.size == slots.size
  claim every i in 0..slots.size { slots[i].sources.has(result[i]) }

  costs = costs_to_finish(slots, candidates)
  var plan = List<Size>()
  for i, slot in slots {
    current = plan.last()
    best = slot.sources.min_by(source => {
      is_switch = current is some(in_use) and in_use != source
      (costs[i][source] + (if is_switch { switch_cost } else { 0 }), is_switch)
    })

    plan.push(best else panic("a slot has a source"))
  }

  plan
}

// For each slot and each of its sources, the least that the rest can cost if it starts with that
// one.
fn costs_to_finish(slots: [Slot], candidates: [Candidate]) -> List<Map<Size, Int>> {
  var costs = List<Map<Size, Int>>()
  for slot in reverse slots {
    var here = Map<Size, Int>()
    after_switch = costs.last()
        .map(next => (next.values().min() else panic("a slot has a source")) + switch_cost)
      else 0
    for source in slot.sources {
      after_staying = costs.last()?.get(source) else after_switch
      here[source] =
        candidates[source].rank * slot.span.seconds() + min(after_staying, after_switch)
    }

    costs.push(here)
  }

  costs.reverse()
  costs
}
