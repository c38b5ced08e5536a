fn found_in(body: Str, quote: Quote) -> List<(Int, Int)> {
  Decomposed(Verse(body)).occurrences(quote).map(span => (span.start, span.end))
}

test "a quote is found wherever it begins, even in a word or in another occurrence" {
  expect found_in("as he goes, she goes", "he") == [(3, 5), (13, 15)]
  expect found_in("la la la", "la la") == [(0, 5), (3, 8)]
  expect found_in("달이 뜬다", "달") == [(0, 1)]
  expect found_in("a b", " ") == [(1, 2)]
  expect found_in("the pale\r\nmoon", each("Pale", "pale moon", "pale\nmoon", "moon.")) == []
}

test "equivalent text is the same, and text that only looks alike isn't" {
  expect found_in("\u{212B} \u{C5} A\u{30A}", "\u{C5}") == [(0, 1), (2, 3), (4, 5)]
  expect found_in("q\u{307}\u{323}", "q\u{323}\u{307}") == [(0, 1)]
  expect found_in("ㅎㅏㄴ 하\u{11AB} ﬁ", "한") == [(2, 3)]
  expect found_in("ﬁ", "fi") == []
}

test "part of a character isn't an occurrence" {
  for body in ["달 다", unicode.nfd("달 다")] {
    expect found_in(body, "다") == [(2, 3)] and found_in(body, "\u{11AF}") == []
  }

  expect found_in("ㄷㅏㄹ ㄷㅏ", "ㄷㅏ") == [(2, 3)]
  expect found_in("e\u{301}\u{E9}e", "e") == [(2, 3)]
  expect found_in("a\r\nb\n", "\n") == [(3, 4)]
  expect found_in("🇰🇷🇺🇸", "🇷🇺") == []
}

// Some of these join the ones beside them, and some are equivalent.
const pieces: List<Text> = [
  "a",
  " ",
  "\r",
  "\n",
  "e",
  "\u{E9}",
  "\u{301}",
  "\u{323}",
  "다",
  "달",
  "\u{1103}",
  "\u{1161}",
  "\u{11AF}",
  "ㄷ",
  "ㅏ",
  "\u{3164}",
  "\u{200D}",
  "🇰",
]

type Piece = Int where 0 <= it < 18

fn found_by_trying_each_span(verse: Verse, quote: Str) -> List<Span> {
  var spans = List<Span>()
  for start in 0..verse.size() {
    for end in start + 1..=verse.size() {
      span = Span { start, end }
      if unicode.nfc(verse.quote(span)) == unicode.nfc(quote) { spans.push(span) }
    }
  }

  spans
}

test "a quote is found in just the spans that are equivalent to it" (drawn: [Piece; 6]) {
  parts = drawn.map(piece => copy pieces[piece]) + ["a"]
  verse = Verse(parts.join("") + unicode.nfd(parts.join("")))
  for from in 0..parts.size {
    for to in from + 1..=parts.size {
      quote = parts[from..to].join("")
      expect Decomposed(verse).occurrences(quote) == found_by_trying_each_span(verse, quote)
    }
  }
}

fn in_two_letters(number: Int) -> Text { number.to_radix(2, 1)[1..] }

test "each offset is found in every short text of two letters, however it repeats" {
  for text in List.filled_by(1 << 11, number => in_two_letters(number + 1)) {
    for wanted in List.filled_by(30, number => in_two_letters(number + 2)) {
      expect offsets_of(wanted, text)
        == List.filled_by(text.size, at => at).filter(at => text[at..].starts_with(wanted))
    }
  }
}
