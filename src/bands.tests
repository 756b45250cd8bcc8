test best_span {
  [0, 3, -1, 4, 0, -9, 5] => (Span { start: 1, end: 4 }, 6)
  [2, -2, 3]              => (Span { start: 2, end: 3 }, 3)
  [0, -1]                 => none
  []                      => none
}
