test "a span's parts follow each other from its start to its end" {
  span = Span { start: 3, end: 3 + each(1, 7, 8, 9, 63, 64, 65, max_extent - 3) }
  var end = span.start
  for part in span.parts(each(1, 8)) {
    expect part.start == end
    end = part.end
  }

  expect end == span.end
}
