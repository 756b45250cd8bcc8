import ../tests/plain/bands as plain

test best_span {
  [0, 3, -1, 4, 0, -9, 5] => (Span { start: 1, end: 4 }, 6)
  [2, -2, 3]              => (Span { start: 2, end: 3 }, 3)
  [0, -1]                 => none
  []                      => none
}

type Gain = Int where -3 <= it <= 3

test "ties between spans go as in the plain version" (gains: List<Gain>) {
  wide = gains.map(gain => Int(gain))
  expect best_span(wide).map(((span, total)) => (span.start, span.end, i128(total)))
    == plain.best_span(wide).map(((span, total)) => (span.start, span.end, total))
}
