// Suggests where a flagged note belongs now, by comparing its own revision with the latest.
import ./alignment { Alignment }
import ./lines { Lines }
import ./spans { Span }
import ./verse { Verse }

pub type Kind = same | moved

pub data Suggestion { kind: Kind, span: Span }

// Returns a suggestion, or none, for each of these spans of `before`.
pub fn for_spans(spans: [Span], before: Verse, after: Verse) -> List<Suggestion?> {
  comparison = Comparison(before, after)
  spans.map(span => comparison.suggest(span))
}

// `nonblank` has the positions of the later revision's characters that aren't spaces.
data Comparison { alignment: Alignment, old_lines: Lines, new_lines: Lines, nonblank: List<Size> }

fn Comparison.new(before: Verse, after: Verse) -> Comparison {
  alignment = Alignment(before.canonical_characters(), after.canonical_characters())
  (old_lines, new_lines) = lines.compare(alignment.before, alignment.after)
  Comparison { alignment, old_lines, new_lines, nonblank: after.nonblank_positions() }
}

fn Comparison.suggest(self, span: Span) -> Suggestion? {
  found = try @first_kind(span)
  if @has_nonblank(found.span) and @alignment.keeps_edges(span, found.span) { found } else { none }
}

fn Comparison.first_kind(self, span: Span) -> Suggestion? {
  if @alignment.fate(span, none) is :kept(same) { return Suggestion { kind: :same, span: same } }
  Suggestion { kind: :moved, span: try @moved(span) }
}

fn Comparison.has_nonblank(self, span: Span) -> Bool {
  @nonblank.get(@nonblank.partition_point(at => at < span.start)) is some(first)
    and span.start <= first < span.end
}

fn Comparison.moved(self, span: Span) -> Span? {
  moved = try @old_lines.place_in(@new_lines, span)

  // The span may take in the break at the end of its last line, which needn't have gone with it.
  if moved.end > @alignment.after.size { return none }
  if @alignment.before[span.start..span.end] != @alignment.after[moved.start..moved.end] {
    return none
  }

  moved
}
