// Follows whole lines from one revision to another, wherever they went.
import ./matching { Line }
import ./spans { Span }
import ./verse

// One revision's lines. `marked` has their bytes, with a mark before each line and another before
// its break, so that a search of it finds only whole lines. `offsets` says where each begins there.
pub type Lines {
  all: List<Line>,
  marked: List<u8>,
  offsets: List<Size>,
  by_wording: Map<Text, List<Size>>,  // the numbers of the lines that have it, in order
}

// UTF-8 never has these bytes.
const start_mark: u8 = 0xFE
const end_mark: u8 = 0xFF

// Each revision is a list of characters.
pub fn compare(before: [Text], after: [Text]) -> (Lines, Lines) {
  (old_lines, new_lines) = matching.compare_lines(before, after)
  (Lines(old_lines, before), Lines(new_lines, after))
}

fn Lines.new(take all: List<Line>, characters: [Text]) -> Lines {
  var marked = List<u8>(), offsets = List<Size>(), by_wording = Map<Text, List<Size>>()
  for number, line in all {
    by_wording.get_or_insert(line.wording, []).push(number)
    offsets.push(marked.size)
    marked.push(start_mark)
    marked.extend(line.key)
    marked.push(end_mark)
    last = characters[line.span.end - 1]
    if verse.is_line_break(last) { marked.extend(last) }
  }

  Lines { all, marked, offsets, by_wording }
}

// Returns the numbers of the first and last lines that a span touches.
fn Lines.touched_by(self, span: Span) -> (Size, Size) {
  first = @all.partition_point(line => line.span.end <= span.start)
  (first, @all.partition_point(line => line.span.end < span.end))
}

// If the lines that a span touches occur together exactly once in each revision, this returns the
// same place in the other's.
pub fn Lines.place_in(self, other: Lines, span: Span) -> Span? {
  (first, last) = @touched_by(span)
  touched = @marked[@offsets[first]..@offsets[last] + @all[last].key.size + 2]
  there = try other.find_only(touched)
  if @find_only(touched) is none { return none }

  shift = other.all[there].span.start - @all[first].span.start
  Span { start: span.start + shift, end: span.end + shift }
}

// Returns the number of the first of these marked lines, if they occur exactly once.
fn Lines.find_only(self, wanted: [u8]) -> Size? {
  found = try @marked.find_bytes(wanted)
  if @marked[found + 1..].contains(wanted) { return none }
  @offsets.partition_point(offset => offset < found)
}

pub fn Lines.has_reworded_line(self, part: Span) -> Bool {
  (first, last) = @touched_by(part)
  @all[first..=last].any(line => line.may_be_reworded)
}

// Whether `part` touches a line that the other revision has too, but only outside of `span`.
pub fn Lines.has_line_from_outside(self, part: Span, other: Lines, span: Span) -> Bool {
  ((first, last), (from, to)) = (@touched_by(part), other.touched_by(span))
  @all[first..=last].any(line => {
    if line.may_be_reworded { return false }
    copies = other.by_wording[line.wording]
    copies.partition_point(number => number < from)
      == copies.partition_point(number => number <= to)
  })
}
