import ./fixtures { record, span }

fn corrections(texts: [Str]) -> List<Correction> {
  texts.map(text => Correction.read(text) else panic("{text} isn't a shift"))
}

test "a shift is a name, and a sign with exactly HH:MM:SS" {
  expect corrections(["a=+00:00:40", "a=b=-23:59:59", "==-00:00:00"])
      .map(each => (each.name, each.shift.offset()))
    == [("a", 40), ("a=b", -86_399), ("=", 0)]
  for text in [
    "", "a", "a=", "a=+", "+00:00:40", "=+00:00:40", "a=00:00:40", "a=+24:00:00", "a=-00:60:00",
    "a=+0:00:40", "a=+00:40", "a=+00:00:40.0", "a=+-00:00:40", "a= +00:00:40", "a=−00:00:40",
    "a=+00:00:40=",
  ] {
    expect Correction.read(text) is none
  }
}

test "a shift is shown as it was given" {
  text = each("a=+00:00:00", "a=-00:00:00", "a=-01:02:03", "a=+23:59:59")
  expect "{corrections([text])[0]}" == text
}

test "of two recordings with one name, only the first is shifted" {
  twins = [record(:watch, [], [(50, 60)]), record(:watch, [], [(0, 10)])]
  expect correct(copy twins[..], corrections(["watch=+00:00:05"])).map(each => each.span())
    == [span(55, 65), span(0, 10)]
}

test "a shift can't take a recording to a time that can't be written" {
  expect [earliest, latest].map(format.timestamp)
    == ["0000-01-01T00:00:00Z", "9999-12-31T23:59:59Z"]
  (from, sign) = each((earliest + 5, "-"), (latest - 15, "+"))
  watch = record(:watch, [], [(from, from + 10)])
  expect correct([watch], corrections(["watch={sign}00:00:05"])).size == 1
  expect correct([watch], corrections(["watch={sign}00:00:06"])) fails Refusal {
    message: "--shift would take watch outside the years 0 to 9999",
  }
}
