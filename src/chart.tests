import ./fixtures { alter, amount, record, span }
import ./recording { Recording }

fn chart_of(recordings: [Recording], unwanted: [Span] = []) -> Text {
  spliced = workout.splice(recordings, unwanted)
  draw(spliced, laps.divide(spliced.timeline, 1_000_000))
}

fn has_box(chart: Str, tip: Str, parts: [Str]) -> Bool {
  chart.lines()
    .any(line => line.contains("<title>{tip}</title>") and parts.all(part => line.contains(part)))
}

test "each stretch, fault and gap is drawn where it happened, in its own color" {
  var strap = record(:strap, [:heart_rate], [(0, 300)])
  alter(edit strap, :heart_rate, 101, 199, _ => amount(90))
  chart = chart_of([record(:watch, [:heart_rate], [(0, 300), (800, 810)]), strap])

  expect has_box(chart, "00:00:00-00:01:40 heart rate from strap", [
    `x="250.0"`,
    `width="100.0"`,
    "#e69f00",
  ])
  expect has_box(chart, "00:01:40-00:03:20 heart rate from watch", [
    `x="350.0"`,
    `width="100.0"`,
    "#0072b2",
  ])
  expect has_box(chart, "00:01:40-00:03:20 frozen", [`x="350.0"`, fault_color(:frozen)])
  expect has_box(chart, "00:05:00-00:13:20 nobody recorded", [`x="550.0"`, `width="500.0"`])
  expect not chart.contains("altitude")
}

// Each box's hover text, in the order in which they're drawn.
fn tips_in(chart: Str) -> List<Text> {
  chart.lines().filter_map(line => "{(try line.cut_text("<title>").1).cut('<').0}")
}

test "cuts are shaded on the uncut workout's axis, and empty the thick bars but not the lanes" {
  watch = record(:watch, [:heart_rate], [(0, 100), (200, 810)])
  chart = chart_of([watch], [span(0, 250), span(400, 500), span(800, 900)])
  expect tips_in(chart) == [
    "00:01:40-00:03:20 nobody recorded",
    "00:00:00-00:01:40 cut",
    "00:03:20-00:04:10 cut",
    "00:06:40-00:08:20 cut",
    "00:13:20-00:13:30 cut",
    "00:04:10-00:13:20 lap 1, 0.000 km in 0:07:30",
    "00:08:20-00:13:20 heart rate from watch",
    "00:04:10-00:06:40 heart rate from watch",
    "00:00:00-00:01:40 sound",
    "00:03:20-00:13:30 sound",
    "00:01:40-00:03:20 dropout",
  ]

  expect has_box(chart, "00:06:40-00:08:20 cut", [`x="650.0"`, `width="100.0"`, cut_color])
  expect chart.lines().any(line => line.contains(cut_color) and line.ends_with(">cut</text>"))

  // An option that only covers a gap cuts nothing, so the legend doesn't change either.
  expect chart_of([watch], [span(100, 200)]) == chart_of([watch])
  expect not chart_of([watch]).contains(cut_color)
}

test "a file's name can't add markup" {
  chart = chart_of([Recording { ..record(:watch, [:distance], [(0, 1)]), name: "<script>&" }])
  expect chart.contains("&lt;script&gt;&amp;") and not chart.contains("<script>")
}

expect [1, 2700, 86_400, 30 * 86_400].map(tick_seconds) == [1, 300, 10_800, 3 * 86_400]
