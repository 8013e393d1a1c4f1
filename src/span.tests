import ./fixtures { span }

test "a hole trims, divides or removes a span, and one that only touches it does nothing" {
  spans = [span(0, 10), span(20, 30), span(40, 50), span(60, 70)]
  holes = [span(70, 80), span(-5, 2), span(24, 25), span(35, 60)]
  expect without(spans, holes) == [span(2, 10), span(20, 24), span(25, 30), span(60, 70)]
  expect common(spans, holes) == [span(0, 2), span(24, 25), span(40, 50)]
}

test "each second is left or in common, whatever the spans' order or overlap" (
  first: List<(u8, u8)>,
  others: List<(u8, u8)>,
) {
  spans = first.map(((from, to)) => span(from, to))
  holes = others.map(((from, length)) => span(from, Int(from) + length % 20 - 2))
  left = without(spans, holes)
  shared = common(spans, holes)
  expect left == union(left) and shared == union(shared)
  for second in 0..256 {
    is_in = spans.any(each => each.has(second))
    is_hole = holes.any(each => each.has(second))
    expect left.any(each => each.has(second)) == (is_in and not is_hole)
    expect shared.any(each => each.has(second)) == (is_in and is_hole)
  }
}
