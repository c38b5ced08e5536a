import unicode
import ./drawing {
  characters_of, line_count, LineNumber, Piece, Poem, Selection, Setting, wordings,
}

// Describes what a span is offered by its kind, its start and its quote.
fn offer(before: Str, start: Size, end: Size, after: Str) -> Text {
  latest = Verse(after)
  found = for_spans([Span { start, end }], Verse(before), latest)[0] else return "nothing"
  "{found.kind.name} at {found.span.start}: " + unicode.nfc(latest.quote(found.span))
}

test "a span that a revision would keep is offered the same characters" {
  expect offer("the pale moon", 4, 8, "O the pale moon") == "same at 6: pale"
  expect offer("달이 뜬다", 3, 5, unicode.nfd("달이 뜬다")) == "same at 3: 뜬다"
}

const colors = "red sky\nblue sea\ngreen hill"

test "a span goes with its lines, if they moved together" {
  expect offer(colors, 4, 7, "blue sea\ngreen hill\nred sky") == "moved at 24: sky"
  expect offer(colors, 17, 27, "green hill\r\nred sky\nblue sea") == "moved at 0: green hill"
  expect offer("a\nb\nc\nd\ne", 0, 3, "c\nd\ne\na\nb") == "moved at 6: a\nb"
  expect offer("a\nb\nc\nd\ne", 0, 3, "c\nd\ne\na\r\nb") == "nothing"
  expect offer("달\n강\n별", 0, 1, unicode.nfd("강\n별\n달")) == "moved at 4: 달"
}

test "lines have moved only if they're whole, and occur once in each revision" {
  expect offer(colors, 4, 7, "blue sea\ngreen hill\na red sky") == "nothing"
  expect offer(colors, 4, 7, "blue sea\ngreen hill\nred sky,") == "nothing"
  expect offer(colors, 4, 7, "blue sea\ngreen hill\nred sky\nred sky") == "nothing"
  expect offer("{colors}\nx\nred sky", 4, 7, "blue sea\ngreen hill\nred sky\nx") == "nothing"
  expect offer(colors, 4, 7, "blue sea\ngreen hill\nred skye\nred sky") == "moved at 33: sky"

  // It's the lines together that count, and two occurrences may share one.
  expect offer("a\nb\nc\nd\ne\na", 0, 3, "c\nd\ne\na\na\nb") == "moved at 8: a\nb"
  expect offer("a\na\nc\nd\ne", 0, 3, "c\nd\ne\na\na\na") == "nothing"
}

test "a span that has its line's break moves only if that did too" {
  expect offer(colors, 0, 8, "blue sea\ngreen hill\nred sky\n") == "moved at 20: red sky\n"
  expect offer(colors, 0, 8, "blue sea\ngreen hill\nred sky" + each("", "\r\n")) == "nothing"
}

test "nothing blank is offered" {
  expect offer("a \u{3000}b", 1, 3, "a \u{3000}b") == "nothing"
  expect offer(colors, 3, 4, "blue sea\ngreen hill\nred sky") == "nothing"
}

test "an edge follows the character inside it, or else the one outside" {
  expect offer("the pale moon", 4, 8, "the white moon") == "reworded at 4: white"
  expect offer("the pale moon", 4, 8, "the grim moon") == "reworded at 4: grim"
  expect offer("the pale moon", 4, 13, "the very pale, cold moon now")
    == "reworded at 9: pale, cold moon"
  expect offer("to me", 3, 5, "to home") == "reworded at 3: home"
  expect offer("a tear falls", 0, 6, "a teardrop falls") == "reworded at 0: a teardrop"
}

test "the text's start and end count as characters that were left alone" {
  expect offer("pale moon", 0, 4, "dim moon") == "reworded at 0: dim"
  expect offer("pale moon", 5, 9, "pale star") == "reworded at 5: star"
  expect offer("moon", 0, 4, "star") == "reworded at 0: star"
}

test "a guess needs both edges, and isn't empty, blank or newly inside a word" {
  expect offer("a moon b", 3, 6, "a star b") == "nothing"
  expect offer("a moon b", 2, 5, "a star b") == "nothing"
  expect offer("a(moon)b", 2, 6, "a()b") == "nothing"
  expect offer("a(moon)b", 2, 6, "a( )b") == "nothing"
  expect offer("x a-b y", 3, 4, "x acb y") == "nothing"
  expect offer("x abc y", 3, 4, "x adc y") == "reworded at 3: d"
}

test "a line that's edited where it stands is offered, however much of it changed" {
  expect offer(colors, 17, 27, "red sky\nblue sea\nGreen hill") == "reworded at 17: Green hill"
  expect offer(colors, 8, 16, "red sky\ndark woods\ngreen hill") == "reworded at 8: dark woods"
  expect offer("la di\nso\nla di", 0, 5, "ho hum\nso\nla di") == "reworded at 0: ho hum"
}

test "a line that moved isn't offered the one in its place, whether that moved or is new" {
  expect offer(colors, 0, 7, "Green hill\nblue sea\nRed sky") == "nothing"
  expect offer(colors, 17, 27, "Green hill\nred sky\nblue sea\ndark woods") == "nothing"
  expect offer(colors, 17, 27, "red sky\nGreen hill\nblue sea\n* * *") == "nothing"
  expect offer("a b\n\nc d", 0, 3, "C d\n\nA b") == "nothing"
}

test "a stanza is offered its place if its lines were reordered, or some came or went" {
  expect offer("e\n\na\nb\nc\nd", 3, 10, "e\n\nd\nb\nc\na") == "reworded at 3: d\nb\nc\na"
  expect offer("a\nb\nc\n\nd", 0, 5, "b\nc\n\nd\na") == "reworded at 0: b\nc"
  expect offer("a\nb\nc\n\nd\ne", 0, 5, "a\ne\nb\nc\n\nd") == "reworded at 0: a\ne\nb\nc"
  expect offer("a\nb\nc\n\nd\ne", 0, 5, "e\nb\nc\n\nd\na") == "nothing"
}

test "a refrain isn't offered another copy, even one that's set just as it was" {
  expect offer("a\nla,\n\nb\nla.", 2, 5, "b\nla.\n\nc\nla,") == "nothing"
  expect offer("a\nla,\n\nb\nla.", 2, 5, "b\nla.\n\na\nla,") == "moved at 9: la,"
  expect offer("a\nla.", 2, 5, "a\nla,\n\nb\nla.") == "nothing"
  expect offer("a\nla\n\nb\nla", 8, 10, "a\nla\n\nb\nho\n\nc\nla") == "nothing"
  expect offer("***\na\nb", 0, 3, "a\nb\n***") == "moved at 4: ***"
}

fn verse_of(pieces: [Piece]) -> Verse {
  Verse(characters_of(pieces.first_items(12)).join("") + "달")
}

fn is_in_word(characters: [Text], edge: Int) -> Bool {
  [edge - 1, edge].all(at => characters.get(at) is some("달" | "강"))
}

// A slow model of `moved`: the starts of the places that have these characters as whole lines.
fn whole_places(characters: [Text], lines: [Text]) -> List<Int> {
  var places = List<Int>()
  for start in 0..characters.size {
    end = start + lines.size
    if end > characters.size or characters[start..end] != lines { continue }
    if [start - 1, end].all(at => characters.get(at) is none | some("\n" | "\r\n")) {
      places.push(start)
    }
  }

  places
}

fn plainly_moved(before: [Text], span: Span, after: [Text]) -> Span? {
  var start = span.start, end = span.end - 1
  while start > 0 and before[start - 1] is not "\n" | "\r\n" { start -= 1 }
  while end < before.size and before[end] is not "\n" | "\r\n" { end += 1 }
  [_] = whole_places(before, before[start..end]) else return none
  [there] = whole_places(after, before[start..end]) else return none
  moved = Span { start: span.start - start + there, end: span.end - start + there }
  if after[moved.start..].first_items(span.end - span.start) != before[span.start..span.end] {
    return none
  }

  moved
}

// Whether the span touches a refrain, and no distinct line.
fn is_on_refrains(before: [Text], span: Span, after: [Text]) -> Bool {
  (old_lines, new_lines) = (wordings_in(before), wordings_in(after))
  [first, last] = [span.start, span.end - 1].map(at => before[..at].count(it => it.contains("\n")))
    else panic("a span has two ends")
  touched = old_lines[first..=last].filter(line => not line.is_empty())
  not touched.is_empty()
    and touched.all(line => (old_lines + new_lines).count(other => other == line) > 2)
}

fn wordings_in(characters: [Text]) -> List<Text> {
  characters.join("").lines().map(line => line.replace(" ", "").replace(",", ""))
}

test "every span's suggestion is of the first kind that applies, and none is harmful" (
  a: [Piece],
  b: [Piece],
  shared: [Piece],
) {
  (old_verse, new_verse) =
    (verse_of(shared.first_items(6) + a), verse_of(b.first_items(6) + shared))
  (before, after) = (old_verse.characters(), new_verse.characters())
  comparison = Comparison(old_verse, new_verse)
  for start in 0..before.size {
    for end in start + 1..=before.size {
      span = Span { start, end }
      found = comparison.suggest(span)
      if found is some(Suggestion { kind, span: now }) {
        expect not new_verse.quote(now).is_blank()
        expect is_in_word(before, start) or not is_in_word(after, now.start)
        expect is_in_word(before, end) or not is_in_word(after, now.end)
        expect kind is :reworded or new_verse.quote(now) == old_verse.quote(span)
      }

      if old_verse.quote(span).is_blank() { continue }
      if comparison.alignment.fate(span, none) is :kept(same) {
        expect found == Suggestion { kind: :same, span: same }
      } else if plainly_moved(before, span, after) is some(moved) {
        // It may be another copy of a refrain, and stanzas.tests has the checks of that.
        expect found == Suggestion { kind: :moved, span: moved }
          or (found?.kind is none | some(:reworded) and is_on_refrains(before, span, after))
      } else {
        expect found?.kind is none | some(:reworded)
      }
    }
  }
}

test "however lines move and are set, a note on one is never offered another in its place" (
  selections: (Selection, Selection),
  settings: [Setting; line_count],
  changes: [Setting?; line_count],
) {
  // A line keeps its setting unless there's a change for its new place.
  (old_lines, new_lines) = (selections.0.lines(), selections.1.lines())
  new_settings = List.filled_by(new_lines.size, at => {
    changes[at] else settings[old_lines.find(new_lines[at]) else at]
  })

  (before, after) = (Poem(old_lines, settings), Poem(new_lines, new_settings))
  comparison = Comparison(before.verse, after.verse)
  for start, line in before.owners {
    for end in start + 1..=before.owners.size {
      if before.owners[end - 1] != line { break }
      span = (comparison.suggest(Span { start, end }) else continue).span
      offered = after.owners[span.start..span.end]

      if new_lines.has(line) {
        // A new line may be taken in, but only beside the note's own.
        expect offered.has(line) and offered.all(other => other == line or not old_lines.has(other))
      } else {
        // The words of a line that's gone may be found in two new ones, with any others between.
        expect not old_lines.has(offered[0]) and not old_lines.has(offered[offered.size - 1])
      }
    }
  }
}

test "however a poem is repunctuated, each line's note is offered just that line" (
  middle: [LineNumber?; 5],
  settings: ([Setting; 7], [Setting; 7]),
  is_from_windows: Bool,
) {
  var lines: List<LineNumber?> = [0, 1]
  for line in middle { lines.insert(1, line) }
  before = Poem(lines, settings.0, if is_from_windows { "\r\n" } else { "\n" })
  after = Poem(lines, settings.1)
  var words = List<Text>()
  for at, line in lines {
    words.push(settings.1[at].words(wordings[line else continue]))
  }

  for at, found in for_spans(before.spans, before.verse, after.verse) {
    // It leaves out any new mark beside a character that was left alone.
    span = (found else panic("line {at} has no suggestion")).span
    expect after.spans[at].contains(span)
    expect after.verse.quote(span).contains(words[at])
  }
}

test "lines that stay together are offered their places, though another moves past them" (
  settings: ([Setting; line_count], [Setting; line_count]),
) {
  before = Poem([0, 1, 2, 3, 4, 5, 6, 7], settings.0)
  after = Poem([1, 2, 3, 4, 5, 6, 7, 0], settings.1)
  for at, found in for_spans(before.spans[2..7], before.verse, after.verse) {
    expect found is some(it) and after.spans[at + 1].contains(it.span)
  }
}
