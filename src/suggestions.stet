// Suggests where a flagged note belongs now, by comparing its own revision with the latest.
import ./alignment { Alignment }
import ./lines { Lines }
import ./spans { Span }
import ./verse { Verse }

pub type Kind = same | moved | reworded

pub data Suggestion { kind: Kind, span: Span }

// Returns a suggestion, or none, for each of these spans of `before`.
pub fn for_spans(spans: [Span], before: Verse, after: Verse) -> List<Suggestion?> {
  claim result.size == spans.size
  claim every i in 0..spans.size {
    if result[i] is some(found) { found.is_harmless(before, spans[i], after) }
  }

  comparison = Comparison(before, after)
  prove every was: Span {
    every now: Span {
      if comparison.alignment.keeps_edges(was, now) { before.keeps_edges(was, after, now) }
    }
  }

  spans.map(span => comparison.suggest(span))
}

// Whether it has more than spaces, and no edge newly inside a word. Unless it's a guess, it also
// has just the characters that `was` had.
pub spec fn Suggestion.is_harmless(self, before: Verse, was: Span, after: Verse) -> Bool {
  (any at in @span.start..@span.end { at < after.length() and not after.is_blank_at(at) })
    and before.keeps_edges(was, after, @span)
    and (@kind is :reworded or before.has_same(was, after, @span))
}

// `nonblank` has the positions of the later revision's characters that aren't spaces.
data Comparison { alignment: Alignment, old_lines: Lines, new_lines: Lines, nonblank: List<Size> }

fn Comparison.new(before: Verse, after: Verse) -> Comparison {
  claim before.are_canonical(result.alignment.before)
    and after.are_canonical(result.alignment.after)
  claim after.are_nonblank(result.nonblank)

  (old_characters, new_characters) = (before.canonical_characters(), after.canonical_characters())
  compared = lines.compare(old_characters, new_characters)
  alignment = Alignment(old_characters, new_characters, compared)
  old_lines = Lines(compared.before, alignment.before)
  new_lines = Lines(compared.after, alignment.after)
  Comparison { alignment, old_lines, new_lines, nonblank: after.nonblank_positions() }
}

fn Comparison.suggest(self, span: Span) -> Suggestion? {
  claim if result is some(found) {
    (any at in @nonblank { found.span.start <= at < found.span.end })
      and @alignment.keeps_edges(span, found.span)
      and (found.kind is :reworded or @alignment.is_same(span, found.span))
  }

  found = try @first_kind(span)
  if @has_nonblank(found.span) and @alignment.keeps_edges(span, found.span) { found } else { none }
}

fn Comparison.first_kind(self, span: Span) -> Suggestion? {
  if @alignment.fate(span, none) is :kept(same) { return Suggestion { kind: :same, span: same } }
  if @moved(span) is some(moved) { return Suggestion { kind: :moved, span: moved } }
  Suggestion { kind: :reworded, span: try @reworded(span) }
}

fn Comparison.has_nonblank(self, span: Span) -> Bool {
  @nonblank.get(@nonblank.partition_point(at => at < span.start)) is some(first)
    and span.start <= first < span.end
}

fn Comparison.moved(self, span: Span) -> Span? {
  claim if result is some(moved) { @alignment.is_same(span, moved) }

  moved = try @old_lines.place_in(@new_lines, span)

  // The span may take in the break at the end of its last line, which needn't have gone with it.
  if moved.end > @alignment.after.size { return none }
  if @alignment.before[span.start..span.end] != @alignment.after[moved.start..moved.end] {
    return none
  }

  moved
}

fn Comparison.reworded(self, span: Span) -> Span? {
  (start, end) = (try @new_start(span.start), try @new_end(span.end))
  if start >= end { return none }
  guess = Span { start, end }
  if @takes_another_line(span, guess) { none } else { guess }
}

// An edge follows the character just inside it if it can, and otherwise the one just outside.
fn Comparison.new_start(self, edge: Size) -> Size? {
  if @character(edge) is some(inside) and not @alignment.enters_word(edge, inside.start) {
    return inside.start
  }

  if edge == 0 { 0 } else { @character(edge - 1)?.end }
}

fn Comparison.new_end(self, edge: Size) -> Size? {
  if @character(edge - 1) is some(inside) and not @alignment.enters_word(edge, inside.end) {
    return inside.end
  }

  if edge == @alignment.before.size { @alignment.after.size } else { @character(edge)?.start }
}

// Returns a character's new place, if the revision left it alone.
fn Comparison.character(self, at: Size) -> Span? {
  @old_lines.break_in(@new_lines, at) else @alignment.carry(Span { start: at, end: at + 1 })
}

// An edge that follows the character outside it trades what the span had at that end for whatever
// is there now. That's no rewording if a line moved in, if one moved out and was replaced, or if
// it reaches another copy of a refrain.
fn Comparison.takes_another_line(self, span: Span, guess: Span) -> Bool {
  trades: List<(Span?, Span?)> = if @alignment.remains_of(span) is some((was, now)) {
    [
      (between(span.start, was.start), between(guess.start, now.start)),
      (between(was.end, span.end), between(now.end, guess.end)),
    ]
  } else {
    [(span, guess)]
  }

  trades.any(((lost, gained)) => {
    new_part = gained else return false
    if @new_lines.has_line_from_outside(new_part, @old_lines, span) { return true }
    old_part = lost else return false
    @new_lines.has_extra_copy(new_part, @old_lines, old_part)
      or (@old_lines.has_line_from_outside(old_part, @new_lines, guess)
        and @new_lines.has_reworded_line(new_part))
  })
}

fn between(start: Size, end: Size) -> Span? {
  if start < end { Span { start, end } } else { none }
}
