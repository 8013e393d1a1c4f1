// The summary that support staff read: what was wrong with each recording, and what was done.
import ./format
import ./laps { Lap }
import ./recording { Recording }
import ./span { Span }
import ./workout { Workout }

pub fn summary(spliced: Workout, all_laps: [Lap]) -> Text {
  "{spliced.headline()}\n"
    + section("Recordings", recording_lines(spliced))
    + section("Sources", source_lines(spliced))
    + section("Gaps", spliced.gaps_in(spliced.timeline.span()).map(gap => format.times(gap)))
    + section("Cut", cut_lines(spliced))
    + section("Laps", lap_lines(spliced, all_laps))
}

// Lists the workouts that weren't written, by the numbers that --workout takes.
pub fn left_out(workouts: [List<Recording>], chosen: Int) -> Text {
  var lines = List<Text>()
  for i, group in workouts {
    if i == chosen { continue }
    start = group[0].span().from
    names = group.map(each => each.name).join(", ")
    lines.push("workout {i + 1}, from {format.date(start)} {format.clock(start)}: {names}")
  }

  section("Left out", lines)
}

// A warning for each shifted recording that's still a workout by itself. If there's any other to
// join, only their positions can have kept it out.
pub fn shift_warnings(workouts: [List<Recording>]) -> List<Text> {
  workouts.filter_map(group => {
    if workouts.size == 1 or group.size > 1 or group[0].shift is none { return none }
    "{group[0].name} wasn't joined to the closest workout, since their positions are too far apart"
  })
}

// A warning for each recording that was paused during seconds that the workout still counts.
pub fn pause_warnings(spliced: Workout) -> List<Text> {
  kept = spliced.kept()
  spliced.recordings.filter_map(each => {
    seconds = span.common(each.pauses(), kept).sum(part => part.seconds())
    if seconds == 0 { return none }
    "{each.name} was paused for {format.duration(seconds)} that still counts"
  })
}

fn section(title: Str, lines: [Text]) -> Text {
  if lines.is_empty() { "" } else { "\n{title}\n" + lines.map(line => "  {line}\n").join("") }
}

fn recording_lines(spliced: Workout) -> List<Text> {
  var lines = List<Text>()
  for index, each in spliced.recordings {
    shifted = each.shift.map(shift => ", shifted by {shift}") else ""
    lines.push("{each.name} ({each.device.title}), {format.times(each.span())}{shifted}")
    lines.append(fault_lines(spliced, index))
    if each.ignored > 0 {
      lines.push("  {each.ignored.with_noun("unusable value", "unusable values")} ignored")
    }
  }

  lines
}

// A fault that hit several measurements at once gets one line.
fn fault_lines(spliced: Workout, index: Int) -> List<Text> {
  var affected = Map<(Int, Int, Text), List<Text>>()
  for source in spliced.sources {
    if source.recording != index { continue }
    for fault in source.series.reported() {
      key = (fault.span.from, fault.span.to, "{fault.label.title}")
      affected.get_or_insert(key, []).push(source.series.measure.title)
    }
  }

  affected.keys().sorted().map(key => {
    (from, to, label) = key
    "  {format.times(Span { from, to })}  {label}: {affected[key].join(", ")}"
  })
}

fn source_lines(spliced: Workout) -> List<Text> {
  var lines = List<Text>()
  for supply in spliced.supplies {
    if not supply.stretches.is_empty() { lines.push(supply.measure.title) }
    for stretch in supply.stretches {
      name = spliced.source_name(supply.sources[stretch.source])
      lines.push("  {format.times(stretch.span)}  {name}")
    }
  }

  lines
}

fn cut_lines(spliced: Workout) -> List<Text> {
  var lines = List<Text>()
  for i, millimeters in spliced.distances_cut() {
    cut = spliced.cuts[i]
    lines.push(
      "{format.times(cut)}  {format.duration(cut.seconds())}  {format.kilometers(millimeters)}"
    )
  }

  lines
}

fn lap_lines(spliced: Workout, all_laps: [Lap]) -> List<Text> {
  var lines = List<Text>()
  for i, lap in all_laps {
    number = "{i + 1}".pad_start(3)
    beats = spliced.heart_rate(lap).map(rate => "  {format.rounded(rate.average)} bpm") else ""
    lines.push(
      "{number}  {format.duration(lap.seconds)}  {format.kilometers(lap.millimeters)}{beats}"
    )
  }

  lines
}
