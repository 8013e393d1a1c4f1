// Finds readings that froze. A runner who waits at a crossing has a steady reading too, so most
// measures only count as frozen when something else shows that they should have moved.
//
// A `suspect` is the source that is being judged, and `readings` are its series.
import ./measure { Measure, Value, difference, is_ground, per_unit }
import ./series { Fault, Link, Series, is_faulty, are_apart, is_in_order }
import ./span { Span, are_separate, covers }
import ./supply { Source }

// With no witness, a value also has to repeat this often, which matters if a device logs slowly.
const fewest_repeats = 5

// How far another sensor has to move or differ, to show that a reading is frozen.
const telling_ground = 30 * per_unit
const telling_climb = 10 * per_unit
const telling_cadence = 10 * per_unit
const telling_power = 50 * per_unit

// How many seconds a reading has to stand still before it's suspected.
table suspect_after(measure: Measure) -> Int {
  :position or :distance   => series.longest_repeat
  :altitude or :heart_rate => 60
  :cadence or :power       => 120
}

// All the sources of a workout, without the freezes that are shown by readings which nobody
// suspects. Those can't testify against another device. But where two steady readings only
// contradict each other, neither is cut out here, so both are found frozen in the end.
pub fn witnesses_among(everything: [Source]) -> List<Source> {
  unsuspected = everything.map(each => as_witness(each, everything))
  everything.map(each => as_witness(each, unsuspected))
}

fn as_witness(suspect: Source, others: [Source]) -> Source {
  Source {
    recording: suspect.recording,
    series: cut_out(suspect.series, frozen_runs(suspect, others)),
  }
}

// Cuts out the freezes of `suspect`, and the step into each. That step ends on the first stuck
// reading, which may be far from the truth. A position or a counter sticks where it really was.
//
// Witnesses keep those steps, so that they have no bearing on what counts as frozen.
pub fn judge(suspect: Source, witnesses: [Source]) -> Series {
  claim is_cut_from(result, suspect.series)

  // No link that's left has a frozen reading, at either end.
  claim if not is_ground(suspect.series.measure) {
    every run in frozen_runs(suspect, witnesses) {
      every kept in result.links { kept.span.to < run.from or run.to < kept.span.from }
    }
  }

  // A freeze lasts for as long as its value does, whatever pauses and dropouts come meanwhile.
  claim if not is_ground(suspect.series.measure) {
    every run in frozen_runs(suspect, witnesses) {
      not suspect.series.repeats_in(run.from - 1) and not suspect.series.repeats_in(run.to)
    }
  }

  runs = frozen_runs(suspect, witnesses)
  cut_out(suspect.series, runs, with_steps_in: not suspect.series.measure.shows_ground)
}

// No link is added, what is cut out is reported, and no earlier fault is forgotten.
spec fn is_cut_from(cut: Series, readings: Series) -> Bool {
  cut.measure == readings.measure
    and (every kept in cut.links {
      any link in readings.links { identical(kept, link) }
    })
    and (every link in readings.links {
      (any kept in cut.links { identical(kept, link) })
        or every second in link.span.from..link.span.to { is_faulty(cut.faults, second) }
    })
    and every second: Int {
      if is_faulty(readings.faults, second) { is_faulty(cut.faults, second) }
    }
}

// Moves the frozen `runs` of `readings` from its links to its faults, each with the step out of it:
// a counter makes up all the ground there, which another device has already supplied.
fn cut_out(readings: Series, runs: [Span], with_steps_in: Bool = false) -> Series {
  proved require are_separate(runs)
  claim is_cut_from(result, readings)
  claim every run in runs {
    every kept in result.links {
      run.to < kept.span.from
        or if with_steps_in { kept.span.to < run.from } else { kept.span.from < run.from }
    }
  }

  // What's cut out is reported as a freeze.
  claim every link in readings.links {
    (any kept in result.links { identical(kept, link) })
      or any fault in result.faults { fault.kind == :frozen and fault.span.contains(link.span) }
  }

  var links = List<Link>(), faults = copy readings.faults, freezes = List<Span>()
  var last_run: Span? = none
  for i, link in readings.links {
    invariant is_in_order(links) and every kept in links {
      any j in 0..i { identical(kept, readings.links[j]) }
    }

    invariant every fault in faults {
      any known in readings.faults { known == fault }
    }

    // No freeze overlaps a link that was kept, or one that's still to come.
    invariant every freeze in freezes {
      freeze.from < freeze.to
        and (every kept in links { kept.span.to <= freeze.from or freeze.to <= kept.span.from })
        and every j in i..readings.links.size { freeze.to <= readings.links[j].span.from }
    }

    invariant every j in 0..i {
      (any kept in links { identical(kept, readings.links[j]) })
        or any freeze in freezes { freeze.contains(readings.links[j].span) }
    }

    invariant every known in readings.faults {
      (any fault in faults { fault == known })
        or any freeze in freezes { freeze.contains(known.span) }
    }

    run = run_touching(link, runs, with_steps_in) else {
      links.push(link)
      continue
    }

    // The step out may be a jump. One that was undone stays a fault of its own.
    var spoiled = link.span
    if spoiled.to == run.to and jump_after(readings, run) is some(jump) {
      faults.retain(fault => fault != jump)
      spoiled.to = jump.span.to
    }

    if edit freezes.last() is some(last) and last_run == run and last.to == spoiled.from {
      last.to = spoiled.to
    } else {
      freezes.push(spoiled)
    }

    last_run = run
  }

  faults.append(freezes.map(freeze => Fault { kind: :frozen, span: freeze }))
  Series(readings.measure, links, faults.sorted_by(fault => fault.span.from))
}

// The run that has the link's first reading, or else, `with_steps_in`, its last.
fn run_touching(link: Link, runs: [Span], with_steps_in: Bool) -> Span? {
  run = try runs.get(runs.partition_point(run => run.to < link.span.from))
  if run.from <= (if with_steps_in { link.span.to } else { link.span.from }) { run } else { none }
}

fn jump_after(readings: Series, run: Span) -> Fault? {
  readings.faults.first_where(fault => fault.kind == :jump and fault.span.from == run.to)
}

// The times from the first reading of each freeze to its last.
fn frozen_runs(suspect: Source, witnesses: [Source]) -> List<Span> {
  claim are_separate(result)

  steady_runs(suspect.series).filter(run => is_frozen(suspect, run, witnesses))
}

// The longest spans over which the value doesn't change. A break ends one for a position or a
// counter, since a runner who pauses often stands still.
fn steady_runs(readings: Series) -> List<Span> {
  claim are_separate(result)
  claim if not is_ground(readings.measure) {
    every second: Int { covers(result, second) == readings.repeats_in(second) }
  }

  var steps = readings.links.filter(link => link.first == link.last).map(link => link.span)
  if not readings.measure.shows_ground { steps.extend(readings.steady_breaks) }
  span.union(steps)
}

fn is_frozen(suspect: Source, run: Span, witnesses: [Source]) -> Bool {
  readings = suspect.series
  if not is_long_enough(readings, run) { return false }
  match readings.measure {
    :position | :distance => ends_in_leap(readings, run) or is_left_behind(suspect, run, witnesses)
    :altitude => misses_climb(readings, run, witnesses)
    :heart_rate => repeats_often(readings, run)
    :cadence => is_contradicted(readings, run, witnesses, telling_cadence)
    :power => is_contradicted(readings, run, witnesses, telling_power)
  }
}

// The seconds of a break don't count. Most runs are too short even with them, and need no search.
fn is_long_enough(readings: Series, run: Span) -> Bool {
  least = suspect_after(readings.measure)
  run.seconds() >= least and readings.links_in(run).sum(link => link.span.seconds()) >= least
}

// A heart is never that steady, so it needs no witness.
fn repeats_often(readings: Series, run: Span) -> Bool {
  breaks = readings.steady_breaks.count(each => run.contains(each))
  readings.links_in(run).size + breaks >= fewest_repeats
}

// Two devices should read the same effort, so a cadence that is stuck at 0 is given away by a
// steady 85.
fn is_contradicted(readings: Series, run: Span, witnesses: [Source], enough: Int) -> Bool {
  stuck = readings.links_in(run)[0].first
  sides = sides_of(readings, run)
  witnesses.any(witness => {
    witness.series.measure == readings.measure
      and sides.any(side => reach(links_within(witness.series, side), stuck) > enough)
  })
}

// Two altitudes can differ all along, so the other has to change, on one side or from the first.
fn misses_climb(readings: Series, run: Span, witnesses: [Source]) -> Bool {
  sides = sides_of(readings, run)
  witnesses.any(witness => {
    if witness.series.measure != :altitude { return false }
    by_side = sides.map(side => links_within(witness.series, side))
    reach(by_side.flatten()) > telling_climb or by_side.any(links => reach(links) > telling_climb)
  })
}

// A jump may be making up the ground of a freeze. A counter that falls isn't, even if that's
// undone.
fn ends_in_leap(readings: Series, run: Span) -> Bool {
  readings.faults.any(fault => fault.span.from == run.to and fault.kind is :jump | :undone_jump)
}

// Whether any position or counter moved on meanwhile, which may be the same device's.
fn is_left_behind(suspect: Source, run: Span, witnesses: [Source]) -> Bool {
  witnesses.any(witness => {
    if not witness.series.measure.shows_ground { return false }
    is_own = witness.recording == suspect.recording
    at_ends = if is_own { 0 } else { lead_at_ends(witness.series, suspect.series, run) }
    movement(witness.series, run) + at_ends > telling_ground
  })
}

// How far a counter advanced within `run`, or how far a position got from where it began. The steps
// between positions aren't added up, since a receiver that stands still wanders.
fn movement(witness: Series, run: Span) -> Int {
  inside = links_within(witness, run)
  if witness.measure == :distance { return inside.sum(link => link.change()) }

  // The ground that a fault leaps over wasn't travelled, so the pieces between faults have to show
  // the movement too. A dropout is only a silence.
  leaps = witness.faults.filter(fault => fault.kind != :dropout)
  pieces = inside.chunks_by(link => leaps.partition_point(leap => leap.span.to <= link.span.from))
  min(reach(inside), pieces.sum(piece => reach(piece)))
}

// How much further the witness went than `readings` did, in its steps that are only partly in
// `run`. The rest of such a step may have been real running, which both saw.
fn lead_at_ends(witness: Series, readings: Series, run: Span) -> Int {
  witness.links_in(run).sum(step => {
    if run.contains(step.span) { return 0 }
    went = ground_in(readings, step.span) else return 0
    max(step.change() - went, 0)
  })
}

// How far a position or a counter went, step by step, or none unless it's sound throughout.
fn ground_in(readings: Series, during: Span) -> Int? {
  links = readings.links_in(during)
  if links.sum(link => link.span.overlap(during)) < during.seconds() { return none }
  links.sum(
    link => difference(
      link.value_at(max(link.span.from, during.from)),
      link.value_at(min(link.span.to, during.to)),
    )
  )
}

// The parts of `run` that its breaks divide it into.
fn sides_of(readings: Series, run: Span) -> List<Span> {
  span.union(readings.links_in(run).map(link => link.span))
}

fn links_within(witness: Series, during: Span) -> List<Link> {
  witness.links_in(during).filter(link => during.contains(link.span))
}

// The furthest that the links get from `origin`, or else from where they begin.
fn reach(links: [Link], origin: Value? = none) -> Int {
  links.map(link => difference(origin else links[0].first, link.last)).max() else 0
}
