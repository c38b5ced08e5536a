import unicode

// Describes what a span is offered by its kind, its start and its quote.
fn offer(before: Str, start: Size, end: Size, after: Str) -> Text {
  latest = Verse(after)
  found = for_spans([Span { start, end }], Verse(before), latest)[0] else return "nothing"
  "{found.kind.name} at {found.span.start}: " + unicode.nfc(latest.quote(found.span))
}

test "a span that a revision would keep is offered the same characters" {
  expect offer("the pale moon", 4, 8, "O the pale moon") == "same at 6: pale"
  expect offer("달이 뜬다", 3, 5, unicode.nfd("달이 뜬다")) == "same at 3: 뜬다"
}

const colors = "red sky\nblue sea\ngreen hill"

test "a span goes with its lines, if they moved together" {
  expect offer(colors, 4, 7, "blue sea\ngreen hill\nred sky") == "moved at 24: sky"
  expect offer(colors, 17, 27, "green hill\r\nred sky\nblue sea") == "moved at 0: green hill"
  expect offer("a\nb\nc\nd\ne", 0, 3, "c\nd\ne\na\nb") == "moved at 6: a\nb"
  expect offer("a\nb\nc\nd\ne", 0, 3, "c\nd\ne\na\r\nb") == "nothing"
  expect offer("달\n강\n별", 0, 1, unicode.nfd("강\n별\n달")) == "moved at 4: 달"
}

test "lines have moved only if they're whole, and occur once in each revision" {
  expect offer(colors, 4, 7, "blue sea\ngreen hill\na red sky") == "nothing"
  expect offer(colors, 4, 7, "blue sea\ngreen hill\nred sky,") == "nothing"
  expect offer(colors, 4, 7, "blue sea\ngreen hill\nred sky\nred sky") == "nothing"
  expect offer("{colors}\nx\nred sky", 4, 7, "blue sea\ngreen hill\nred sky\nx") == "nothing"
  expect offer(colors, 4, 7, "blue sea\ngreen hill\nred skye\nred sky") == "moved at 33: sky"

  // It's the lines together that count, and two occurrences may share one.
  expect offer("a\nb\nc\nd\ne\na", 0, 3, "c\nd\ne\na\na\nb") == "moved at 8: a\nb"
  expect offer("a\na\nc\nd\ne", 0, 3, "c\nd\ne\na\na\na") == "nothing"
}

test "a span that has its line's break moves only if that did too" {
  expect offer(colors, 0, 8, "blue sea\ngreen hill\nred sky\n") == "moved at 20: red sky\n"
  expect offer(colors, 0, 8, "blue sea\ngreen hill\nred sky" + each("", "\r\n")) == "nothing"
}

test "nothing blank is offered" {
  expect offer("a \u{3000}b", 1, 3, "a \u{3000}b") == "nothing"
  expect offer(colors, 3, 4, "blue sea\ngreen hill\nred sky") == "nothing"
}
