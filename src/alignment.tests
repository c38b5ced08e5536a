// The claims say that a span is kept if it was matched. These show what gets matched.
import unicode
import ./verse { Verse }

fn aligned(before: Str, after: Str) -> Alignment {
  Alignment(Verse(before).characters(), Verse(after).characters())
}

test "a span moves with its characters, unless something changes inside it" {
  alignment = aligned("달이 밝다", "오늘\n달이 참 밝다")
  expect alignment.carry(Span { start: 0, end: 2 }) == Span { start: 3, end: 5 }
  expect alignment.carry(Span { start: 3, end: 5 }) == Span { start: 8, end: 10 }
  expect alignment.carry(Span { start: 1, end: 4 }) is none
}

test "a span is stranded if its container wasn't kept" {
  (alignment, moon) = (aligned("달이", "달은"), Span { start: 0, end: 1 })
  expect alignment.fate(moon, none) == :kept(moon)
  expect alignment.fate(moon, [moon][..]) == :kept(moon)
  expect alignment.fate(moon, List<Span>()[..]) == :stranded(moon)
  expect alignment.fate(Span { start: 0, end: 2 }, none) == :changed
}

type LineNumber = Int where 0 <= it < 6

test "rewriting one line keeps every span in the other lines" (changed: LineNumber, text: Text) {
  var lines: List<Text> = [
    "살어리 살어리", "청산에 살어리", "얄리 얄리", "우러라 새여", "자고 니러", "얄리 얄리",
  ]
  before = Verse(lines.join("\n")).characters()
  start = lines[..changed].sum(line => line.char_count() + 1)
  end = start + lines[changed].char_count()
  lines[changed] = "<" + unicode.words(text.first_bytes(1000)).list().join(" ") + ">"
  after = Verse(lines.join("\n")).characters()
  shift = after.size - before.size

  alignment = Alignment(before, after)
  for from in 0..before.size {
    for to in from + 1..=before.size {
      span = Span { start: from, end: to }
      if to <= start { expect alignment.carry(span) == span }
      if from > end {
        expect alignment.carry(span) == Span { start: from + shift, end: to + shift }
      }
    }
  }
}

test "each edge is judged by itself, and only letters, digits and apostrophes make a word" {
  he = Span { start: 1, end: 3 }
  for after in ["(he2)", "2he)", "(heㄷㅏㄹ)", "(he's)"] {
    expect aligned("(he)", after).fate(he, none) == :changed
  }

  for after in ["(he')", "-he_"] { expect aligned("(he)", after).fate(he, none) == :kept(he) }

  expect aligned("she", "the").fate(he, none) == :kept(he)
  expect aligned("she", "shed").fate(he, none) == :changed
}

// Whether an edge is within a word such as "ab", "a'b" or "a’b".
fn splits_word(text: Str, edge: Size) -> Bool {
  plain = text.replace("’", "'")
  ["a|a", "a|'a", "a'|a"].any(word => (plain[..edge] + "|" + plain[edge..]).contains(word))
}

test "what's put around a span flags it just when an edge is then in a word" {
  pieces: List<Text> = ["", "a", "'", "’", "-"]
  (left, right) = (pieces[each(0..5)] + pieces[each(0..5)], pieces[each(0..5)] + pieces[each(0..5)])
  inner = each("a-a", "'a-a’")
  after = left + inner + right
  moved = Span { start: left.char_count(), end: left.char_count() + inner.char_count() }
  span = Span { start: 0, end: inner.char_count() }
  expect aligned(inner, after).keeps_edges(span, moved)
    == not (splits_word(after, moved.start) or splits_word(after, moved.end))
}
