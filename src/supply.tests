import ./fixtures { alter, amount, record, span }

fn supply_of(measure: Measure, recordings: [Recording]) -> Supply {
  choose(measure, examine(recordings, :running), recordings, [])
}

fn plan_of(measure: Measure, recordings: [Recording]) -> Text {
  supply = supply_of(measure, recordings)
  supply.stretches
    .map(stretch => {
      source = supply.sources[stretch.source]
      read_from = if source.is_derived { Measure.position } else { source.series.measure }
      "{stretch.span.from}-{stretch.span.to} {recordings[source.recording].name} {read_from.name}"
    })
    .join(", ")
}

test "heart rate comes from the strap, and from the watch while the strap is frozen" {
  var strap = record(:strap, [:heart_rate], [(0, 400)])
  alter(edit strap, :heart_rate, 100, 200, _ => amount(90))
  recordings = [record(:watch, [:heart_rate], [(0, 400)]), strap]
  expect plan_of(:heart_rate, recordings)
    == "0-99 strap heart_rate, 99-201 watch heart_rate, 201-400 strap heart_rate"
  expect supply_of(:heart_rate, recordings).value_at(150) == amount(143)
}

test "distance comes from a counter, or else from the best positions" {
  var watch = record(:watch, [:position, :distance], [(0, 200)])
  alter(edit watch, :distance, 101, 200, _ => none)
  expect plan_of(:distance, [record(:phone, [:position], [(0, 300)]), watch])
    == "0-100 watch distance, 100-200 watch position, 200-300 phone position"
}

test "values are blended between two readings, and never past a source's ends" {
  var phone = record(:phone, [:distance], [(0, 3), (50, 60)])
  alter(edit phone, :distance, 1, 3, at => if at == 3 { amount(10) } else { none })
  supply = supply_of(:distance, [phone])
  expect [-1, 0, 1, 3, 4, 49].map(at => supply.value_at(at))
    == [none, amount(0), Value.amount(3333), amount(10), none, none]
  expect [0, 1, 2, 3].map(at => supply.travel(span(at, at + 1))) == [3333, 3333, 3334, 0]
}
