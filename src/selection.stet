// Chooses which source supplies one measurement over each stretch of time.
//
// Each second costs the rank of the source that supplies it, and each change of source costs
// `switch_cost`. The plan with the least total wins. So a better source that returns only briefly
// isn't worth going back to, but any sound source is used where it's the only one.
import ./span { Span, covers }

// Going to a source that is one rank better, and back, pays only for over twice this many seconds.
const switch_cost = 30

pub data Candidate { rank: Size, sound: List<Span> }

// No span is empty, and each is over before the next begins.
pub spec fn Candidate.is_in_order(self) -> Bool {
  (every span in @sound { span.from < span.to }) and every j in 0..@sound.size {
    every i in 0..j { @sound[i].to <= @sound[j].from }
  }
}

// `source` is a position in the list of candidates.
pub data Stretch { span: Span, source: Size }

// A time during which the same sources are sound. A switch inside one would never pay.
data Slot { span: Span, sources: List<Size> } where sources.size > 0

// No second is in two stretches.
pub spec fn follow_one_another(stretches: [Stretch]) -> Bool {
  (every stretch in stretches { stretch.span.from < stretch.span.to })
    and every j in 0..stretches.size {
      every i in 0..j { stretches[i].span.to <= stretches[j].span.from }
    }
}

pub spec fn is_supplied(stretches: [Stretch], second: Int) -> Bool {
  any stretch in stretches { stretch.span.from <= second < stretch.span.to }
}

// Each second at which some source is sound gets one source, which is sound then.
pub fn choose(candidates: [Candidate]) -> List<Stretch> {
  proved require every candidate in candidates { candidate.is_in_order() }
  claim follow_one_another(result)
  claim every stretch in result {
    stretch.source < candidates.size and every second in stretch.span.from..stretch.span.to {
      covers(candidates[stretch.source].sound, second)
    }
  }

  claim every candidate in candidates {
    every second: Int {
      if covers(candidate.sound, second) { is_supplied(result, second) }
    }
  }

  slots = slots_of(candidates)
  var stretches = List<Stretch>()
  for i, source in cheapest(slots, candidates) {
    invariant follow_one_another(stretches)
    invariant every stretch in stretches { i > 0 and stretch.span.to <= slots[i - 1].span.to }
    invariant every slot in slots[..i] {
      every second in slot.span.from..slot.span.to { is_supplied(stretches, second) }
    }

    span = slots[i].span
    if edit stretches.last() is some(last) and last.source == source and last.span.to == span.from {
      last.span.to = span.to
    } else {
      stretches.push(Stretch { span, source })
    }
  }

  stretches
}

fn slots_of(candidates: [Candidate]) -> List<Slot> {
  proved require every candidate in candidates { candidate.is_in_order() }
  claim every slot in result { slot.span.from < slot.span.to }
  claim every j in 0..result.size {
    every i in 0..j { result[i].span.to <= result[j].span.from }
  }

  claim every slot in result {
    every source in slot.sources {
      source < candidates.size and every second in slot.span.from..slot.span.to {
        covers(candidates[source].sound, second)
      }
    }
  }

  claim every candidate in candidates {
    every second: Int {
      if covers(candidate.sound, second) {
        any slot in result { slot.span.has(second) }
      }
    }
  }

  edges = edges_of(candidates)
  var slots = List<Slot>()
  for i in 1..edges.size {
    invariant every slot in slots { slot.span.to <= edges[i - 1] }
    invariant every candidate in candidates {
      every second: Int {
        if covers(candidate.sound, second) and second < edges[i - 1] {
          any slot in slots { slot.span.has(second) }
        }
      }
    }

    span = Span { from: edges[i - 1], to: edges[i] }
    prove every candidate in candidates {
      every second in span.from..span.to {
        covers(candidate.sound, second) == covers(candidate.sound, span.from)
      }
    }

    var sources = List<Size>()
    for source, candidate in candidates {
      invariant every found in sources {
        found < source and covers(candidates[found].sound, span.from)
      }

      invariant sources.size > 0
        or every earlier in candidates[..source] { not covers(earlier.sound, span.from) }

      if candidate.is_sound_at(span.from) { sources.push(source) }
    }

    if sources.size > 0 { slots.push(Slot { span, sources }) }
  }

  slots
}

// Each time at which a source starts or stops being sound, once and in order.
fn edges_of(candidates: [Candidate]) -> List<Int> {
  claim every j in 0..result.size {
    every i in 0..j { result[i] < result[j] }
  }

  claim every candidate in candidates {
    every span in candidate.sound { result.has(span.from) and result.has(span.to) }
  }

  var edges = List<Int>()
  for candidate in candidates {
    for span in candidate.sound { edges.extend([span.from, span.to]) }
  }

  edges.sort()
  edges.dedup()
  edges
}

fn Candidate.is_sound_at(self, second: Int) -> Bool {
  proved require @is_in_order()
  claim result == covers(@sound, second)

  @sound.get(@sound.partition_point(span => span.to <= second)) is some(next) and next.has(second)
}

// Returns a source for each slot. A tie keeps the source that is in use, or else takes the first.
fn cheapest(slots: [Slot], candidates: [Candidate]) -> List<Size> {
  claim result.size == slots.size
  claim every i in 0..slots.size { slots[i].sources.has(result[i]) }

  costs = costs_to_finish(slots, candidates)
  var plan = List<Size>()
  for i, slot in slots {
    current = plan.last()
    best = slot.sources.min_by(source => {
      is_switch = current is some(in_use) and in_use != source
      (costs[i][source] + (if is_switch { switch_cost } else { 0 }), is_switch)
    })

    plan.push(best else panic("a slot has a source"))
  }

  plan
}

// For each slot and each of its sources, the least that the rest can cost if it starts with that
// one.
fn costs_to_finish(slots: [Slot], candidates: [Candidate]) -> List<Map<Size, Int>> {
  var costs = List<Map<Size, Int>>()
  for slot in reverse slots {
    var here = Map<Size, Int>()
    after_switch = costs.last()
        .map(next => (next.values().min() else panic("a slot has a source")) + switch_cost)
      else 0
    for source in slot.sources {
      after_staying = costs.last()?.get(source) else after_switch
      here[source] =
        candidates[source].rank * slot.span.seconds() + min(after_staying, after_switch)
    }

    costs.push(here)
  }

  costs.reverse()
  costs
}
