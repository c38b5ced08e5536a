fn spans_of(pairs: [(Size, Size)]) -> List<Span> {
  pairs.map(((start, end)) => Span { start, end })
}

test "spans that only touch don't overlap" {
  expect Sheet { size: 4, spans: spans_of([(2, 4), (0, 2)]), may_overlap: false }.breach() is none
  expect Sheet { size: 4, spans: spans_of([(2, 4), (0, 3)]), may_overlap: false }.breach()
    == :overlaps(Span { start: 0, end: 3 })
  expect Sheet { size: 4, spans: spans_of([(1, 2), (1, 2)]), may_overlap: false }.breach()
    == :overlaps(Span { start: 1, end: 2 })
  expect Sheet { size: 4, spans: spans_of([(1, 2), (1, 2)]) }.breach() is none
}

test "a span has to be inside one container, and two that meet won't do" {
  containers = spans_of([(3, 6), (0, 3), (1, 2)])
  expect Sheet { size: 6, spans: spans_of([(0, 3), (2, 3), (5, 6)]), containers }.breach() is none
  expect Sheet { size: 6, spans: spans_of([(2, 4)]), containers }.breach()
    == :not_nested(Span { start: 2, end: 4 })
  expect Sheet { size: 6, spans: spans_of([(2, 4)]), containers: some([]) }.breach()
    == :not_nested(Span { start: 2, end: 4 })
}

test "only the characters that are asked for have to be covered" {
  spans = spans_of([(3, 5), (0, 2)])
  expect Sheet { size: 5, spans, to_cover: [0, 1, 3, 4] }.breach() is none
  expect Sheet { size: 5, spans, to_cover: [1, 2] }.breach()
    == :leaves_gap(Span { start: 2, end: 3 })
  expect Sheet { size: 9, spans, to_cover: [4, 5, 6, 8] }.breach()
    == :leaves_gap(Span { start: 5, end: 7 })
  expect Sheet { size: 4, spans }.breach() == :past_end
}
