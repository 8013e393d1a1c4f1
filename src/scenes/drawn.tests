// Runs the command on drawn devices, faults, cuts and clocks, and compares what it saves with the
// true run.
import server/scenarios { CommandResult, read_file, run_command, write_file }
import ../files { Format, SavedLap, SavedPoint }
import ../format
import ../measure { Measure, difference }
import ../outing { Outing, Wearing }
import ./scene { play, refusal, saved_laps, section_of }
import ../span { Span }

type LapLength = Int where 1 <= it <= 700

test "the saved workout keeps the rules, for any devices, faults and stops" (
  wearings: [Wearing; 3],
  formats: [Format; 3],
  lap: LapLength,
) with scenarios {
  play(() => {
    made_up = Outing(wearings)
    sent = files_of(made_up, formats)
    for (name, text) in sent { write_file(name, text) }
    names = sent.map(file => file.0)
    check_run(run_command("{names.join(" ")} --out . --lap {lap}"), made_up, names, lap)
    for (name, text) in sent { expect read_file(name) == text }
  })
}

type When = time(u16) | name(u8)

data Cuts { from: When?, to: When?, times: List<(u16, u8)>, pauses: List<u8> }

// The options that ask for these cuts, and the time that they should cut.
fn Cuts.asked_of(self, made_up: Outing, names: [Text]) -> (Text, List<Span>) {
  times = made_up.times()
  (start, end) = (times[0], times[times.size - 1])
  var options = "", unwanted = List<Span>()
  for (option, drawn) in [("--from", @from), ("--to", @to)] {
    (word, whole) = match (drawn else continue) {
      :time(offset) => {
        // Each is in its own half, so that something is usually left.
        inward = offset % ((end - start) / 2 + 2)
        at = if option == "--from" { start + inward } else { end - inward }
        (format.clock(at), Span { from: at, to: at })
      }
      :name(number) =>
        (names[number % names.size], made_up.worn[number % names.size].recording.span())
    }

    options.add(" {option} {word}")
    unwanted.push(
      if option == "--from" {
        Span { from: start, to: whole.from }
      } else {
        Span { from: whole.to, to: end }
      }
    )
  }

  for (offset, length) in @times {
    from = start + offset % (end - start)
    cut = Span { from, to: min(from + 1 + length % 70, end) }
    options.add(" --cut {format.times(cut)}")
    unwanted.push(cut)
  }

  for number in @pauses {
    options.add(" --pauses {names[number % names.size]}")
    if made_up.worn[number % names.size].pause is some(pause) { unwanted.push(pause) }
  }

  (options, unwanted)
}

test "what's kept keeps the rules and the rest is listed, for any cuts" (
  wearings: [Wearing; 3],
  formats: [Format; 3],
  lap: LapLength,
  cuts: Cuts,
) with scenarios {
  play(() => {
    uncut = Outing(wearings)
    sent = files_of(uncut, formats)
    for (name, text) in sent { write_file(name, text) }
    names = sent.map(file => file.0)
    (options, unwanted) = cuts.asked_of(uncut, names)
    made_up = Outing { ..uncut, unwanted }
    result = run_command("{names.join(" ")} --out . --lap {lap}{options}")
    times = made_up.times()
    if times.is_empty() {
      expect result == refusal("the cuts leave no recorded second")
      return
    }

    check_run(result, made_up, names, lap)
    kept = Span { from: times[0], to: times[times.size - 1] }
    expect section_of(result.stdout, "Gaps")
      == stretches_in(kept, second => not uncut.is_recorded(second)).map(gap => format.times(gap))

    cut = stretches_in(
      Span { from: 0, to: 1000 },
      second => uncut.is_recorded(second) and not made_up.is_kept(second),
    )
    expect section_of(result.stdout, "Cut") == cut.map(part => {
      millimeters = 3000 * seconds_in(part).count(second => uncut.has_distance(second))
      "{format.times(part)}  {format.duration(part.seconds())}  {format.kilometers(millimeters)}"
    })

    plain = run_command("{names.join(" ")} --out plain --lap {lap}")
    expect section_of(result.stdout, "Recordings") == section_of(plain.stdout, "Recordings")
    if cut.is_empty() {
      expect result == plain
      for name in ["workout.tcx", "sources.svg"] {
        expect read_file(name) == read_file("plain/{name}")
      }
    }
  })
}

type ClockError = Int where -86_399 <= it <= 86_399

test "wrong clocks that are corrected give just what right ones do, for any faults and cuts" (
  wearings: [Wearing; 3],
  formats: [Format; 3],
  errors: [ClockError?; 3],
  cuts: Cuts,
) with scenarios {
  play(() => {
    made_up = Outing(wearings)
    sent = files_of(made_up, formats)
    for (name, text) in sent { write_file(name, text) }
    names = sent.map(file => file.0)
    command = "{names.join(" ")} --lap 300{cuts.asked_of(made_up, names).0}"
    var expected = run_command("{command} --out right"), shifts = ""
    for i, each in made_up.worn {
      fast_by = errors[i % 3] else continue
      write_file(
        names[i],
        files.text_of(formats[i % 3], [files.activity_of(each.recording)], fast_by),
      )
      shift = "{if fast_by > 0 { "-" } else { "+" }}{format.clock(fast_by.abs())}"
      shifts.add(" --shift {names[i]}={shift}")
      line = "{names[i]} ({each.recording.device.title}), {format.times(each.recording.span())}"
      expected.stdout = expected.stdout.replace(line, "{line}, shifted by {shift}")
    }

    expect run_command("{command} --out corrected{shifts}") == expected
    for name in ["workout.tcx", "sources.svg"] {
      expect read_file("corrected/{name}") == read_file("right/{name}")
    }
  })
}

// Each file's name and text.
fn files_of(made_up: Outing, formats: [Format; 3]) -> List<(Text, Text)> {
  made_up.worn.map(each => {
    kind = formats[each.number % 3]
    ("{each.recording.name}.{kind.name}", files.text_of(kind, [files.activity_of(each.recording)]))
  })
}

// Each unbroken stretch of the seconds that pass the test.
fn stretches_in(during: Span, passes: fn(Int) -> Bool) -> List<Span> {
  var found = List<Span>()
  for second in during.from..during.to {
    if not passes(second) { continue }
    if edit found.last() is some(last) and last.to == second {
      last.to += 1
    } else {
      found.push(Span { from: second, to: second + 1 })
    }
  }

  found
}

fn check_run(result: CommandResult, made_up: Outing, names: [Text], lap: Int) {
  expect result.exit_code == 0 and result.stderr == pause_warnings(made_up, names)
  saved = saved_laps("workout.tcx")
  points = saved.flat_map(each => each.points)
  check_times(points, made_up)
  check_readings(points, made_up)
  check_laps(saved, check_distances(points, made_up), made_up, 1000 * lap)
}

fn pause_warnings(made_up: Outing, names: [Text]) -> Text {
  as_listed = made_up.worn.sorted_by(each => (each.recording.span().from, each.recording.name[..]))
  as_listed
    .filter_map(each => {
      counted = seconds_in(try each.pause).count(second => made_up.is_kept(second))
      if counted == 0 { return none }
      "splice: {names[each.number]} was paused for {format.duration(counted)} that still counts\n"
    })
    .join("")
}

fn seconds_in(during: Span) -> List<Int> {
  List.filled_by(during.seconds(), passed => during.from + passed)
}

// There's one point for each kept time that was sampled or that ends a cut, and a new track for
// each gap or cut and nothing else.
fn check_times(points: [SavedPoint], made_up: Outing) {
  expect points.map(point => point.sample.at) == made_up.times()
  for i, point in points {
    expect point.follows_gap == (i > 0 and not made_up.is_kept(point.sample.at - 1))
  }
}

fn check_readings(points: [SavedPoint], made_up: Outing) {
  for point in points {
    for kind in Measure.all.filter(kind => kind != :distance) {
      right = made_up.right_values(kind, point.sample.at)
      match point.sample.get(kind) {
        some(value) => expect right.any(each => difference(each, value) <= rounding(kind))
        none => expect right.is_empty()
      }
    }
  }
}

// A position is written to seven places of a degree, and the last three are whole numbers.
table rounding(kind: Measure) -> Int {
  :position                         => 7
  :altitude or :distance            => 0
  :heart_rate or :cadence or :power => 500
}

// Each second adds 3 m if some device measured it, and otherwise nothing. Returns the millimeters
// so far at each point's time, including those that have no distance written.
fn check_distances(points: [SavedPoint], made_up: Outing) -> Map<Int, Int> {
  var totals = Map<Int, Int>(), total = 0, previous = points[0].sample.at
  for point in points {
    at = point.sample.at
    written = point.sample.amount(:distance)
    expect (written is not none) == (made_up.has_distance(at - 1) or made_up.has_distance(at))

    // Distance from positions is rounded to a millimeter.
    added = (written else total) - total
    if made_up.has_distance(at - 1) {
      expect (added - 3000 * (at - previous)).abs() <= 1
    } else {
      expect added == 0
    }

    total += added
    totals[at] = total
    previous = at
  }

  totals
}

// Each lap starts where the last one ended, and has the totals of its own points.
fn check_laps(saved: [SavedLap], totals: Map<Int, Int>, made_up: Outing, length: Int) {
  var start = made_up.times()[0]
  for i, lap in saved {
    end = lap.points[lap.points.size - 1].sample.at
    seconds = List.filled_by(end - start, passed => start + passed)
    expect lap.start == start and lap.seconds == seconds.count(second => made_up.is_kept(second))
    expect lap.millimeters == totals[end] - totals[start]
    expect i == saved.size - 1 or totals[end] / length > totals[start] / length

    has_beats = seconds.any(second => made_up.is_measured(:heart_rate, second))
    expect (lap.average_beats is not none) == has_beats
    expect (lap.highest_beats is not none) == has_beats
    start = end
  }
}
