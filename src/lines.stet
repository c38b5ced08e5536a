// Follows whole lines from one revision to another, wherever they went.
import ./matching { Line, line_at }
import ./spans { Span }
import ./verse

// One revision's lines. `marked` has their bytes, with a mark before each line and another before
// its break, so that a search of it finds only whole lines. `offsets` says where each begins there.
pub type Lines {
  all: List<Line>,
  marked: List<u8>,
  offsets: List<Size>,
  by_wording: Map<Text, List<Size>>,  // the numbers of the lines that have it, in order
  by_id: Map<Size, Size>,
}

// UTF-8 never has these bytes.
const start_mark: u8 = 0xFE
const end_mark: u8 = 0xFF

// Each revision is a list of characters.
pub fn compare(before: [Text], after: [Text]) -> (Lines, Lines) {
  (old_lines, new_lines) = matching.compare_lines(before, after)
  (Lines(old_lines, before), Lines(new_lines, after))
}

fn Lines.new(take all: List<Line>, characters: [Text]) -> Lines {
  var marked = List<u8>(), offsets = List<Size>(), by_wording = Map<Text, List<Size>>()
  var by_id = Map<Size, Size>()
  for number, line in all {
    if line.id is some(id) { by_id[id] = number }
    by_wording.get_or_insert(line.wording, []).push(number)
    offsets.push(marked.size)
    marked.push(start_mark)
    marked.extend(line.key)
    marked.push(end_mark)
    last = characters[line.span.end - 1]
    if verse.is_line_break(last) { marked.extend(last) }
  }

  Lines { all, marked, offsets, by_wording, by_id }
}

// Returns the numbers of the first and last lines that a span touches.
fn Lines.touched_by(self, span: Span) -> (Size, Size) {
  (line_at(@all, span.start), line_at(@all, span.end - 1))
}

// Returns the number that a line of the other revision has in this one.
fn Lines.number_of(self, line: Line) -> Size? { try @by_id.get(try line.id) }

fn Lines.has_between(self, line: Line, first: Size, last: Size) -> Bool {
  @number_of(line) is some(number) and first <= number <= last
}

// If the lines that a span touches occur together exactly once in each revision, this returns the
// same place in the other's.
pub fn Lines.place_in(self, other: Lines, span: Span) -> Span? {
  (first, last) = @touched_by(span)
  touched = @marked[@offsets[first]..@offsets[last] + @all[last].key.size + 2]
  there = try other.find_only(touched)
  if @find_only(touched) is none { return none }

  // Those may be other copies of a refrain, which only happen to be set as these were.
  ours = @all[first..=last]
  is_there = ours.any(line => other.has_between(line, there, there + last - first))
  if not is_there and ours.any(line => not line.wording.is_empty()) { return none }

  shift = other.all[there].span.start - @all[first].span.start
  Span { start: span.start + shift, end: span.end + shift }
}

// Returns the number of the first of these marked lines, if they occur exactly once.
fn Lines.find_only(self, wanted: [u8]) -> Size? {
  found = try @marked.find_bytes(wanted)
  if @marked[found + 1..].contains(wanted) { return none }
  @offsets.partition_point(offset => offset < found)
}

// If the character at this position is the break between two lines that keep their wording and stay
// together, this returns its place in the other revision.
pub fn Lines.break_in(self, other: Lines, position: Size) -> Span? {
  number = line_at(@all, position)
  (upper, lower) = (@all[number], try @all.get(number + 1))
  if position != upper.span.end - 1 { return none }

  there = other.number_of(upper) else ((try other.number_of(lower)) - 1)
  (new_upper, new_lower) = (try other.all.get(there), try other.all.get(there + 1))
  if not is_kept(upper, new_upper) or not is_kept(lower, new_lower) { return none }
  Span { start: new_upper.span.end - 1, end: new_upper.span.end }
}

// A blank line is known only by the line beside it.
fn is_kept(was: Line, now: Line) -> Bool {
  was.is_same_as(now) or (was.wording.is_empty() and now.wording.is_empty())
}

pub fn Lines.has_reworded_line(self, part: Span) -> Bool {
  (first, last) = @touched_by(part)
  @all[first..=last].any(line => line.may_be_reworded)
}

// Whether `part` touches a line that the other revision may have too, and that isn't known to be
// within `span` there.
pub fn Lines.has_line_from_outside(self, part: Span, other: Lines, span: Span) -> Bool {
  ((first, last), (from, to)) = (@touched_by(part), other.touched_by(span))
  @all[first..=last].any(line => not line.may_be_reworded and not other.has_between(line, from, to))
}

// Whether `part` has more copies than `span` had of the line at either end of `span`.
pub fn Lines.has_extra_copy(self, part: Span, other: Lines, span: Span) -> Bool {
  (first, last) = other.touched_by(span)
  [first, last].any(number => {
    wording = other.all[number].wording
    not wording.is_empty() and @copies_in(part, wording) > other.copies_in(span, wording)
  })
}

fn Lines.copies_in(self, span: Span, wording: Str) -> Int {
  (first, last) = @touched_by(span)
  copies = @by_wording.get(wording) else return 0
  copies.partition_point(number => number <= last)
    - copies.partition_point(number => number < first)
}
