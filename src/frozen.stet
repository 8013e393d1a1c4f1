// Finds readings that froze. A runner who waits at a crossing has a steady reading too, so most
// measures only count as frozen when something else shows that they should have moved.
import ./measure { Measure, Value, difference, is_ground, per_unit }
import ./series { Fault, Link, Series, is_faulty, are_apart, is_in_order }
import ./span { Span, are_separate, covers }
import ./supply { Source }

// With no witness, a value also has to repeat this often, which matters if a device logs slowly.
const fewest_repeats = 5

// How many seconds a reading has to stand still before it's suspected.
table suspect_after(measure: Measure) -> Int {
  :position or :distance   => series.longest_repeat
  :altitude or :heart_rate => 60
  :cadence or :power       => 120
}

// How far another sensor has to move meanwhile, in the measure's unit. A heart is never that
// steady, so it needs no witness.
table telling_change(measure: Measure) -> Int? {
  :position or :distance => 30
  :altitude              => 10
  :heart_rate            => none
  :cadence               => 10
  :power                 => 50
}

// All the sources of a workout, without the freezes that are shown by readings which nobody
// suspects. Those can't testify against another device. But where two steady readings only
// contradict each other, neither is cut out here, so both are found frozen in the end.
pub fn witnesses_among(everything: [Source]) -> List<Source> {
  unsuspected = everything.map(each => as_witness(each, everything))
  everything.map(each => as_witness(each, unsuspected))
}

fn as_witness(source: Source, others: [Source]) -> Source {
  Source {
    recording: source.recording,
    series: cut_out(source.series, frozen_runs(source, others)),
  }
}

// Cuts out the freezes of `suspect`, and the step into each. That step ends on the first stuck
// reading, which may be far from the truth. A position or a counter sticks where it really was.
//
// Witnesses keep those steps, so that they have no bearing on what counts as frozen.
pub fn judge(suspect: Source, witnesses: [Source]) -> Series {
  claim is_cut_from(result, suspect.series)

  // No link that's left has a frozen reading, at either end.
  claim if not is_ground(suspect.series.measure) {
    every run in frozen_runs(suspect, witnesses) {
      every kept in result.links { kept.span.to < run.from or run.to < kept.span.from }
    }
  }

  // A freeze lasts for as long as its value does, whatever pauses and dropouts come meanwhile.
  claim if not is_ground(suspect.series.measure) {
    every run in frozen_runs(suspect, witnesses) {
      not suspect.series.repeats_in(run.from - 1) and not suspect.series.repeats_in(run.to)
    }
  }

  runs = frozen_runs(suspect, witnesses)
  cut_out(suspect.series, runs, with_steps_in: not suspect.series.measure.shows_ground)
}

// No link is added, what is cut out is reported, and no earlier fault is forgotten.
spec fn is_cut_from(cut: Series, suspect: Series) -> Bool {
  cut.measure == suspect.measure
    and (every kept in cut.links {
      any link in suspect.links { identical(kept, link) }
    })
    and (every link in suspect.links {
      (any kept in cut.links { identical(kept, link) })
        or every second in link.span.from..link.span.to { is_faulty(cut.faults, second) }
    })
    and every second: Int {
      if is_faulty(suspect.faults, second) { is_faulty(cut.faults, second) }
    }
}

// Moves the frozen `runs` of `suspect` from its links to its faults, each with the step out of it:
// a counter makes up all the ground there, which another device has already supplied.
fn cut_out(suspect: Series, runs: [Span], with_steps_in: Bool = false) -> Series {
  proved require are_separate(runs)
  claim is_cut_from(result, suspect)
  claim every run in runs {
    every kept in result.links {
      run.to < kept.span.from
        or if with_steps_in { kept.span.to < run.from } else { kept.span.from < run.from }
    }
  }

  // What's cut out is reported as a freeze.
  claim every link in suspect.links {
    (any kept in result.links { identical(kept, link) })
      or any fault in result.faults { fault.kind == :frozen and fault.span.contains(link.span) }
  }

  var links = List<Link>(), faults = copy suspect.faults, freezes = List<Span>()
  var last_run: Span? = none
  for i, link in suspect.links {
    invariant is_in_order(links) and every kept in links {
      any j in 0..i { identical(kept, suspect.links[j]) }
    }

    invariant every fault in faults {
      any known in suspect.faults { known == fault }
    }

    // No freeze overlaps a link that was kept, or one that's still to come.
    invariant every freeze in freezes {
      freeze.from < freeze.to
        and (every kept in links { kept.span.to <= freeze.from or freeze.to <= kept.span.from })
        and every j in i..suspect.links.size { freeze.to <= suspect.links[j].span.from }
    }

    invariant every j in 0..i {
      (any kept in links { identical(kept, suspect.links[j]) })
        or any freeze in freezes { freeze.contains(suspect.links[j].span) }
    }

    invariant every known in suspect.faults {
      (any fault in faults { fault == known })
        or any freeze in freezes { freeze.contains(known.span) }
    }

    run = run_touching(link, runs, with_steps_in) else {
      links.push(link)
      continue
    }

    // The step out may be a jump. One that was undone stays a fault of its own.
    var spoiled = link.span
    if spoiled.to == run.to and jump_after(suspect, run) is some(jump) {
      faults.retain(fault => fault != jump)
      spoiled.to = jump.span.to
    }

    if edit freezes.last() is some(last) and last_run == run and last.to == spoiled.from {
      last.to = spoiled.to
    } else {
      freezes.push(spoiled)
    }

    last_run = run
  }

  faults.append(freezes.map(freeze => Fault { kind: :frozen, span: freeze }))
  Series(suspect.measure, links, faults.sorted_by(fault => fault.span.from))
}

// The run that has the link's first reading, or else, `with_steps_in`, its last.
fn run_touching(link: Link, runs: [Span], with_steps_in: Bool) -> Span? {
  run = try runs.get(runs.partition_point(run => run.to < link.span.from))
  if run.from <= (if with_steps_in { link.span.to } else { link.span.from }) { run } else { none }
}

// The times from the first reading of each freeze to its last.
fn frozen_runs(suspect: Source, witnesses: [Source]) -> List<Span> {
  claim are_separate(result)

  steady_runs(suspect.series).filter(run => is_frozen(suspect, run, witnesses))
}

// The longest spans over which the value doesn't change. A break ends one for a position or a
// counter, since a runner who pauses often stands still.
fn steady_runs(suspect: Series) -> List<Span> {
  claim are_separate(result)
  claim if not is_ground(suspect.measure) {
    every second: Int { covers(result, second) == suspect.repeats_in(second) }
  }

  var steps = suspect.links.filter(link => link.first == link.last).map(link => link.span)
  if not suspect.measure.shows_ground { steps.extend(suspect.steady_breaks) }
  span.union(steps)
}

fn is_frozen(source: Source, run: Span, witnesses: [Source]) -> Bool {
  suspect = source.series
  least = suspect_after(suspect.measure)
  if run.seconds() < least { return false }  // Most runs are this short, and need no search.
  steady = suspect.links_in(run)
  if steady.sum(link => link.span.seconds()) < least { return false }
  enough = telling_change(suspect.measure) else {
    repeats = steady.size + suspect.steady_breaks.count(each => run.contains(each))
    return repeats >= fewest_repeats
  }

  // Two devices should read the same effort, so a cadence that is stuck at 0 is given away by a
  // steady 85. Their altitudes and positions can differ all along.
  origin: Value? = if suspect.measure is :cadence | :power { steady[0].first } else { none }

  leaps =
    suspect.faults.any(fault => fault.span.from == run.to and fault.kind is :jump | :undone_jump)
  sides = span.union(steady.map(link => link.span))
  leaps or witnesses.any(witness => {
    if not can_testify(witness.series.measure, suspect.measure) { return false }
    counts_ends = suspect.measure.shows_ground and witness.recording != source.recording
    at_ends = if counts_ends { lead_at_ends(witness.series, suspect, run) } else { 0 }
    movement(witness.series, sides, origin) + at_ends > enough * per_unit
  })
}

fn jump_after(suspect: Series, run: Span) -> Fault? {
  suspect.faults.first_where(fault => fault.kind == :jump and fault.span.from == run.to)
}

fn can_testify(witness: Measure, suspect: Measure) -> Bool {
  witness == suspect or (witness.shows_ground and suspect.shows_ground)
}

// How far a counter advanced within `sides`, or how far any other reading got from `origin`, or
// else from where it began, on the first side or its own. The steps between positions aren't added
// up, since a receiver that stands still wanders.
fn movement(witness: Series, sides: [Span], origin: Value?) -> Int {
  by_side = sides.map(side => witness.links_in(side).filter(link => side.contains(link.span)))
  inside = by_side.flatten()
  if witness.measure == :distance { return inside.sum(link => link.change()) }
  if witness.measure != :position {
    return max(reach(inside, origin), by_side.map(links => reach(links, origin)).max() else 0)
  }

  // The ground that a fault leaps over wasn't travelled, so the pieces between faults have to show
  // the movement too. A dropout is only a silence.
  leaps = witness.faults.filter(fault => fault.kind != :dropout)
  pieces = inside.chunks_by(link => leaps.partition_point(leap => leap.span.to <= link.span.from))
  min(reach(inside), pieces.sum(piece => reach(piece)))
}

// How much further the witness went than the suspect, in its steps that are only partly in `run`.
// The rest of such a step may have been real running, which the suspect saw too.
fn lead_at_ends(witness: Series, suspect: Series, run: Span) -> Int {
  witness.links_in(run).sum(step => {
    if run.contains(step.span) { return 0 }
    went = ground_in(suspect, step.span) else return 0
    max(step.change() - went, 0)
  })
}

// How far a position or a counter went, step by step, or none unless it's sound throughout.
fn ground_in(suspect: Series, during: Span) -> Int? {
  links = suspect.links_in(during)
  if links.sum(link => link.span.overlap(during)) < during.seconds() { return none }
  links.sum(
    link => difference(
      link.value_at(max(link.span.from, during.from)),
      link.value_at(min(link.span.to, during.to)),
    )
  )
}

fn reach(links: [Link], origin: Value? = none) -> Int {
  links.map(link => difference(origin else links[0].first, link.last)).max() else 0
}
