// Finds readings that froze. A runner who waits at a crossing has a steady reading too, so most
// measures only count as frozen when something else shows that they should have moved.
import ./measure { Measure, Value, difference, per_unit }
import ./series { Fault, Link, Series, is_faulty, are_apart, is_in_order }
import ./span { Span }
import ./supply { Source }

// With no witness, a value also has to repeat this often, which matters if a device logs slowly.
const fewest_repeats = 5

// How many seconds a reading has to stand still before it's suspected.
table suspect_after(measure: Measure) -> Int {
  :position or :distance   => series.longest_repeat
  :altitude or :heart_rate => 60
  :cadence or :power       => 120
}

// How far another sensor has to move meanwhile, in the measure's unit. A heart is never that
// steady, so it needs no witness.
table telling_change(measure: Measure) -> Int? {
  :position or :distance => 30
  :altitude              => 10
  :heart_rate            => none
  :cadence               => 10
  :power                 => 50
}

// All the sources of a workout, without the freezes that are shown by readings which nobody
// suspects. Those can't testify against another device. But where two steady readings only
// contradict each other, neither is cut out here, so both are found frozen in the end.
pub fn witnesses_among(everything: [Source]) -> List<Source> {
  unsuspected = everything.map(each => as_witness(each, everything))
  everything.map(each => as_witness(each, unsuspected))
}

fn as_witness(source: Source, others: [Source]) -> Source {
  Source {
    recording: source.recording,
    series: cut_out(source.series, frozen_runs(source, others)),
  }
}

// Cuts out the freezes of `suspect`, and the step into each. That step ends on the first stuck
// reading, which may be far from the truth. A position or a counter sticks where it really was.
//
// Witnesses keep those steps, so that they have no bearing on what counts as frozen.
pub fn judge(suspect: Source, witnesses: [Source]) -> Series {
  claim is_cut_from(result, suspect.series)

  // No link that's left has a frozen reading, at either end.
  claim if suspect.series.measure is not :position | :distance {
    every run in frozen_runs(suspect, witnesses) {
      every kept in result.links { kept.span.to < run.from or run.to < kept.span.from }
    }
  }

  cut = cut_out(suspect.series, frozen_runs(suspect, witnesses))
  if cut.measure is :position | :distance { cut } else { without_steps_in(cut) }
}

fn without_steps_in(cut: Series) -> Series {
  claim is_cut_from(result, cut)
  claim every fault in cut.faults {
    every kept in result.links { fault.kind != :frozen or kept.span.to != fault.span.from }
  }

  starts = Set.of(cut.faults.filter(fault => fault.kind == :frozen).map(fault => fault.span.from))
  links = cut.links.filter(link => not starts.has(link.span.to))
  faults = cut.faults.map(fault => with_step_in(fault, cut))
  Series(cut.measure, links, faults)
}

fn with_step_in(fault: Fault, cut: Series) -> Fault {
  step_in = cut.link_over(fault.span.from - 1) else return fault
  if fault.kind != :frozen { return fault }
  Fault { ..fault, span: Span { from: step_in.span.from, to: fault.span.to } }
}

// No link is added, what is cut out is reported, and no earlier fault is forgotten.
spec fn is_cut_from(cut: Series, suspect: Series) -> Bool {
  cut.measure == suspect.measure
    and (every kept in cut.links {
      any link in suspect.links { identical(kept, link) }
    })
    and (every link in suspect.links {
      (any kept in cut.links { identical(kept, link) })
        or every second in link.span.from..link.span.to { is_faulty(cut.faults, second) }
    })
    and every second: Int {
      if is_faulty(suspect.faults, second) { is_faulty(cut.faults, second) }
    }
}

// A freeze is reported from the start of `run`, and no link begins within it or at its end.
spec fn is_cut(run: Span, links: [Link], faults: [Fault]) -> Bool {
  (any fault in faults { fault.kind == :frozen and fault.span.from == run.from })
    and every link in links { link.span.to <= run.from or run.to < link.span.from }
}

// Moves the frozen `runs` of `suspect` from its links to its faults.
fn cut_out(suspect: Series, runs: [Span]) -> Series {
  proved require are_runs_of(runs, suspect.links)
  claim is_cut_from(result, suspect)
  claim every run in runs { is_cut(run, result.links, result.faults) }

  var faults = copy suspect.faults, links = List<Link>(), thawed_at = Int.min_value(), done = 0
  for i, link in suspect.links {
    invariant is_in_order(links) and are_apart(links, faults)
    invariant every kept in links {
      any j in 0..i { identical(kept, suspect.links[j]) }
    }

    invariant every fault in faults {
      fault.span.to <= thawed_at or any known in suspect.faults { known == fault }
    }

    invariant 0 <= done <= runs.size
    invariant every k in done..runs.size {
      any j in i..suspect.links.size { suspect.links[j].span.from == runs[k].from }
    }

    invariant every k in 0..done {
      is_cut(runs[k], links, faults) and every later in suspect.links {
        later.span.from < thawed_at or runs[k].to < later.span.from
      }
    }

    invariant is_between(suspect.links, thawed_at)
    invariant every j in i..suspect.links.size {
      every second in suspect.links[j].span.from..thawed_at { is_faulty(faults, second) }
    }

    invariant every j in 0..i {
      (any kept in links { identical(kept, suspect.links[j]) })
        or every second in suspect.links[j].span.from..suspect.links[j].span.to {
          is_faulty(faults, second)
        }
    }

    if runs.get(done) is some(run) and run.from == link.span.from {
      freeze = Span { from: run.from, to: thaw(suspect, run) }
      faults.retain(
        fault => not (fault.kind == :jump and fault.span == Span { from: run.to, to: freeze.to })
      )
      faults.push(Fault { kind: :frozen, span: freeze })
      thawed_at = max(thawed_at, freeze.to)
      done += 1
    }

    if link.span.from >= thawed_at { links.push(link) }
  }

  Series(suspect.measure, links, faults.sorted_by(fault => fault.span.from))
}

// This time isn't inside any of the links.
spec fn is_between(links: [Link], at: Int) -> Bool {
  every link in links { at <= link.span.from or link.span.to <= at }
}

// Each run begins with one of the links, and doesn't end inside one. They begin one after another.
spec fn are_runs_of(runs: [Span], links: [Link]) -> Bool {
  (every run in runs {
    is_between(links, run.to) and any link in links { link.span.from == run.from }
  })
    and every j in 0..runs.size {
      every i in 0..j { runs[i].from < runs[j].from }
    }
}

// The times from the first reading of each freeze to its last.
fn frozen_runs(suspect: Source, witnesses: [Source]) -> List<Span> {
  claim are_runs_of(result, suspect.series.links)

  steady_runs(suspect.series.links).filter(run => is_frozen(suspect, run, witnesses))
}

// The longest spans over which the value doesn't change.
fn steady_runs(links: [Link]) -> List<Span> {
  proved require is_in_order(links)
  claim are_runs_of(result, links)

  var runs = List<Span>()
  for link in links {
    if link.first != link.last { continue }
    if edit runs.last() is some(run) and run.to == link.span.from {
      run.to = link.span.to
    } else {
      runs.push(link.span)
    }
  }

  runs
}

fn is_frozen(source: Source, run: Span, witnesses: [Source]) -> Bool {
  suspect = source.series
  if run.seconds() < suspect_after(suspect.measure) { return false }
  steady = suspect.links_in(run)
  enough = telling_change(suspect.measure) else return steady.size >= fewest_repeats

  // Two devices should read the same effort, so a cadence that is stuck at 0 is given away by a
  // steady 85. Their altitudes and positions can differ all along.
  origin: Value? = if suspect.measure is :cadence | :power { steady[0].first } else { none }

  // A counter that falls isn't making up ground, even if that's undone and so reported as a jump.
  leaps =
    jump_after(suspect, run) is some(jump) and not (jump.is_undone and suspect.measure == :distance)
  leaps or witnesses.any(witness => {
    if not can_testify(witness.series.measure, suspect.measure) { return false }
    counts_ends = suspect.measure is :position | :distance and witness.recording != source.recording
    at_ends = if counts_ends { lead_at_ends(witness.series, suspect, run) } else { 0 }
    movement(witness.series, run, origin) + at_ends > enough * per_unit
  })
}

// When the reading can be trusted again. The step out of a freeze belongs to it: a counter makes
// up all the ground there, which another device has already supplied. A jump that was undone
// stays a fault of its own.
fn thaw(suspect: Series, run: Span) -> Int {
  claim if is_between(suspect.links, run.to) { is_between(suspect.links, result) }
  claim every link in suspect.links { link.span.from < result or run.to < link.span.from }

  next = suspect.links_in(Span { from: run.to, to: run.to + 1 }).first()
  if next is some(link) { return link.span.to }
  if jump_after(suspect, run) is some(jump) and not jump.is_undone { jump.span.to } else { run.to }
}

fn jump_after(suspect: Series, run: Span) -> Fault? {
  suspect.faults.first_where(fault => fault.kind == :jump and fault.span.from == run.to)
}

fn can_testify(witness: Measure, suspect: Measure) -> Bool {
  witness == suspect or (witness is :position | :distance and suspect is :position | :distance)
}

// How far a counter advanced within `run`, or how far any other reading got from `origin`, or else
// from where it began. The steps between positions aren't added up, since a receiver that stands
// still wanders.
fn movement(witness: Series, run: Span, origin: Value?) -> Int {
  inside = witness.links_in(run).filter(link => run.contains(link.span))
  if witness.measure == :distance { return inside.sum(link => link.change()) }
  if witness.measure != :position { return reach(inside, origin) }

  // The ground that a fault leaps over wasn't travelled, so the pieces between faults have to show
  // the movement too. A dropout is only a silence.
  leaps = witness.faults.filter(fault => fault.kind != :dropout)
  pieces = inside.chunks_by(link => leaps.partition_point(leap => leap.span.to <= link.span.from))
  min(reach(inside), pieces.sum(piece => reach(piece)))
}

// How much further the witness went than the suspect, in its steps that are only partly in `run`.
// The rest of such a step may have been real running, which the suspect saw too.
fn lead_at_ends(witness: Series, suspect: Series, run: Span) -> Int {
  witness.links_in(run).sum(step => {
    if run.contains(step.span) { return 0 }
    went = ground_in(suspect, step.span) else return 0
    max(step.change() - went, 0)
  })
}

// How far a position or a counter went, step by step, or none unless it's sound throughout.
fn ground_in(suspect: Series, during: Span) -> Int? {
  links = suspect.links_in(during)
  if links.sum(link => link.span.overlap(during)) < during.seconds() { return none }
  links.sum(
    link => difference(
      link.value_at(max(link.span.from, during.from)),
      link.value_at(min(link.span.to, during.to)),
    )
  )
}

fn reach(links: [Link], origin: Value? = none) -> Int {
  links.map(link => difference(origin else links[0].first, link.last)).max() else 0
}
