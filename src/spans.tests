fn span(start: Size, end: Size) -> Span { Span { start, end } }

test "strips are gathered in their own order, and put back around the other bytes" {
  strips = [span(6, 8), span(1, 4), span(4, 5)]
  var file = copy "abcdefghi".bytes
  expect gather(file, strips, 6) == "ghbcde".bytes
  scatter(edit file, strips, "123456")
  expect file == "a3456f12i".bytes
}

test "spans that only touch are apart, and so is an empty one inside a strip" {
  expect are_apart([span(4, 6), span(2, 4)], [span(0, 2), span(6, 9), span(3, 3), span(7, 8)])
  expect not are_apart([span(4, 6), span(2, 5)], [])
  expect not are_apart([span(4, 6), span(4, 6)], [])
  expect not are_apart([span(4, 6)], [each(span(0, 5), span(5, 9), span(0, 9))])
}

data Run { start: Int where 0 <= it <= 24, size: Int where 0 <= it <= 4 }

test "spans are apart if no byte of a strip is used twice" (runs: [Run; 3], other_runs: [Run; 2]) {
  strips = runs.map(run => span(run.start, run.start + run.size + 1))
  others = other_runs.map(run => span(run.start, run.start + run.size))
  var is_shared = false
  for at in 0..30 {
    in_strips = strips.count(strip => strip.start <= at < strip.end)
    in_others = others.count(other => other.start <= at < other.end)
    if in_strips > 0 and in_strips + in_others > 1 { is_shared = true }
  }

  expect are_apart(strips, others) == not is_shared
}
