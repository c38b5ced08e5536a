// Draws poems with refrains, and revises them a stanza at a time. The tests know which line became
// which, and the code that they judge has only the two texts.
import random { Rng }
import ./spans { Span }
import ./suggestions { Suggestion }
import ./verse { Verse }

const refrains: List<Text> = ["flowers bloom", "flowers fall", "la la"]

// Every stanza has a line that's in no other.
data Stanza { number: Int, lines: List<Text> }

fn draw_stanza(number: Int, edit rng: Rng) -> Stanza {
  var lines = List<Text>()
  for _ in 0..rng.below(4) {
    lines.push(refrains[rng.below(1 + rng.below(refrains.size))])
  }

  for own in 0..=rng.below(2) {
    lines.insert(rng.below(lines.size + 1), "day {number}x{own}")
  }

  Stanza { number, lines }
}

// Returns a poem, and a revision that cuts some of its stanzas and adds others.
fn draw_revision(edit rng: Rng) -> (List<Stanza>, List<Stanza>) {
  var before = List<Stanza>()
  for number in 0..=rng.below(5) { before.push(draw_stanza(number, edit rng)) }

  var after = copy before
  for _ in 0..rng.below(3) {
    if after.size > 1 { _ = after.remove(rng.below(after.size)) }
  }

  for number in 10..10 + rng.below(3) {
    stanza = draw_stanza(number, edit rng)
    after.insert(rng.below(after.size + 1), stanza)
  }

  (before, after)
}

// What comes between the lines of a stanza, and between stanzas.
table Layout | in_stanza: Str | between: Str {
  stanzas    | "\n"           | "\n\n"
  solid      | "\n"           | "\n"
  airy       | "\n\n"         | "\n\n"
}

// A line of a written poem, which is known by its stanza's number and its place in that.
data Written { id: (Int, Int), wording: Text, span: Span }
data Poem { verse: Verse, lines: List<Written> }

// Each line ends in one of the marks.
fn write(stanzas: [Stanza], layout: Layout, marks: [Text], edit rng: Rng) -> Poem {
  var body = "", lines = List<Written>()
  for stanza in stanzas {
    for place, wording in stanza.lines {
      if not lines.is_empty() {
        body += if place == 0 { layout.between } else { layout.in_stanza }
      }

      start = body.size
      body += wording + marks[rng.below(marks.size)]
      span = Span { start, end: body.size }
      lines.push(Written { id: (stanza.number, place), wording, span })
    }
  }

  Poem { verse: Verse(body), lines }
}

fn Poem.count(self, wording: Str) -> Int { @lines.count(line => line.wording == wording) }
fn Poem.line(self, id: (Int, Int)) -> Written? { copy try @lines.first_where(it => it.id == id) }

// A refrain that's only in one cut stanza and one new one is a distinct line that moved. It may
// take the cut stanza's other refrains with it.
fn has_moved_refrain(before: Poem, after: Poem) -> Bool {
  before.lines.any(line => {
    after.line(line.id) is none and [before, after].all(poem => poem.count(line.wording) == 1)
  })
}

// The nearest stanzas above and below this one that both revisions have.
fn neighbors(number: Int, stanzas: [Stanza], others: [Stanza]) -> (Int?, Int?) {
  at = stanzas.find_where(stanza => stanza.number == number) else panic("no such stanza")
  above = stanzas[..at].last_where(stanza => others.has(stanza))?.number
  (above, stanzas[at + 1..].first_where(stanza => others.has(stanza))?.number)
}

// Whether one stanza was cut, and the other is new and in its place.
fn replaces(cut: Int, added: Int, before: [Stanza], after: [Stanza]) -> Bool {
  after.all(stanza => stanza.number != cut)
    and before.all(stanza => stanza.number != added)
    and neighbors(cut, before, after) == neighbors(added, after, before)
}

test "a note on a refrain is never left on another copy, or offered one" (seed: u32) {
  var rng = random.new(seed)
  for _ in 0..20 {
    var (old_stanzas, new_stanzas) = draw_revision(edit rng)
    if rng.below(2) == 0 { rng.shuffle(edit new_stanzas) }
    layout = Layout.all[rng.below(3)]
    marks: List<Text> = if rng.below(2) == 0 { [""] } else { ["", ",", "."] }
    before = write(old_stanzas, layout, marks, edit rng)
    after = write(new_stanzas, layout, marks, edit rng)
    is_misleading = has_moved_refrain(before, after)

    // Each refrain has a note on all of it, and on its first and last two characters.
    var notes = List<(Written, Span)>()
    for line in before.lines {
      if not refrains.has(line.wording) { continue }
      if is_misleading and after.line(line.id) is none { continue }
      Span { start, end } = line.span
      for span in [line.span, Span { start, end: start + 2 }, Span { start: end - 2, end }] {
        notes.push((line, span))
      }
    }

    // A note that's kept is at its `same` suggestion.
    for i, found in suggestions.for_spans(notes.map(note => note.1), before.verse, after.verse) {
      (own, place) = (notes[i].0, (found else continue).span)
      for other in after.lines {
        if other.wording != own.wording or not other.span.overlaps(place) { continue }
        expect other.id == own.id or replaces(own.id.0, other.id.0, old_stanzas, new_stanzas)
      }
    }
  }
}

test "reordering each stanza's lines never takes a refrain's note to another stanza" (seed: u32) {
  var rng = random.new(seed)
  for _ in 0..20 {
    var stanzas = draw_revision(edit rng).0
    before = write(stanzas, :stanzas, [""], edit rng)
    for edit stanza in stanzas { rng.shuffle(edit stanza.lines) }
    after = write(stanzas, :stanzas, [""], edit rng)

    notes = before.lines.filter(line => refrains.has(line.wording))
    for i, found in suggestions.for_spans(notes.map(it => it.span), before.verse, after.verse) {
      place = (found else continue).span
      expect after.lines.all(line => line.id.0 == notes[i].id.0 or not line.span.overlaps(place))
    }
  }
}

// Expects that a note from the start of one line to the end of another is kept on just those.
fn expect_kept(notes: [(Written, Written)], before: Poem, after: Poem) {
  spans = notes.map(((first, last)) => Span { start: first.span.start, end: last.span.end })
  for i, found in suggestions.for_spans(spans, before.verse, after.verse) {
    start = (after.line(notes[i].0.id) else panic("no such line")).span.start
    end = (after.line(notes[i].1.id) else panic("no such line")).span.end
    expect found == Suggestion { kind: :same, span: Span { start, end } }
  }
}

test "cutting and adding stanzas flags nothing in the others" (seed: u32) {
  var rng = random.new(seed)
  for _ in 0..20 {
    (old_stanzas, new_stanzas) = draw_revision(edit rng)
    before = write(old_stanzas, :stanzas, [""], edit rng)
    after = write(new_stanzas, :stanzas, [""], edit rng)
    if has_moved_refrain(before, after) { continue }

    var notes = List<(Written, Written)>()
    for at, first in before.lines {
      for last in before.lines[at..] {
        if last.id.0 == first.id.0 and after.line(first.id) is not none {
          notes.push((first, last))
        }
      }
    }

    expect_kept(notes, before, after)
  }
}

test "rewording other lines, or moving blank ones, flags nothing on a refrain" (seed: u32) {
  var rng = random.new(seed)
  for _ in 0..20 {
    old_stanzas = draw_revision(edit rng).0
    var new_stanzas = copy old_stanzas
    for edit stanza in new_stanzas {
      for edit line in stanza.lines {
        if not refrains.has(line) and rng.below(2) == 0 { line += " again" }
      }
    }

    before = write(old_stanzas, Layout.all[rng.below(3)], [""], edit rng)
    after = write(new_stanzas, Layout.all[rng.below(3)], [""], edit rng)
    notes = before.lines.filter(line => refrains.has(line.wording)).map(line => (line, line))
    expect_kept(notes, before, after)
  }
}
