import ./fixtures { alter, amount, record }
import ./recording { Recording }

fn chart_of(recordings: [Recording]) -> Text {
  spliced = workout.splice(recordings)
  draw(spliced, laps.divide(spliced.timeline, 1_000_000))
}

fn has_box(chart: Str, tip: Str, parts: [Str]) -> Bool {
  chart.lines()
    .any(line => line.contains("<title>{tip}</title>") and parts.all(part => line.contains(part)))
}

test "each stretch, fault and gap is drawn where it happened, in its own color" {
  var strap = record(:strap, [:heart_rate], [(0, 300)])
  alter(edit strap, :heart_rate, 101, 199, _ => amount(90))
  chart = chart_of([record(:watch, [:heart_rate], [(0, 300), (800, 810)]), strap])

  expect has_box(chart, "00:00:00-00:01:40 heart rate from strap", [
    `x="250.0"`,
    `width="100.0"`,
    "#e69f00",
  ])
  expect has_box(chart, "00:01:40-00:03:20 heart rate from watch", [
    `x="350.0"`,
    `width="100.0"`,
    "#0072b2",
  ])
  expect has_box(chart, "00:01:40-00:03:20 frozen", [`x="350.0"`, fault_color(:frozen)])
  expect has_box(chart, "00:05:00-00:13:20 nobody recorded", [`x="550.0"`, `width="500.0"`])
  expect not chart.contains("altitude")
}

test "a file's name can't add markup" {
  chart = chart_of([Recording { ..record(:watch, [:distance], [(0, 1)]), name: "<script>&" }])
  expect chart.contains("&lt;script&gt;&amp;") and not chart.contains("<script>")
}

expect [1, 2700, 86_400, 30 * 86_400].map(tick_seconds) == [1, 300, 10_800, 3 * 86_400]
