// What a line of a poem is, and how whole lines are followed from one revision to another.
import unicode
import ./refrains
import ./spans { Span }
import ./verse

pub data Line {
  number: Size,
  span: Span,     // with its break
  written: Text,  // its characters, without its break
  wording: Text,
  id: Size? = none,               // its number in the old revision, if it's found in both
  may_be_reworded: Bool = false,  // whether the other revision may have it in other words
}

pub fn Line.is_same_as(self, other: Line) -> Bool { @id is not none and @id == other.id }

pub fn Line.is_blank(self) -> Bool { unicode.trim(@written).is_empty() }

// Returns the number of the line that has the character at this position.
pub fn line_at(lines: [Line], position: Size) -> Size {
  lines.partition_point(line => line.span.end <= position)
}

// Divides a text's characters into lines, none of which has an id yet.
pub fn lines_of(characters: [Text]) -> List<Line> {
  var lines = List<Line>(), start: Size = 0
  while start < characters.size {
    rest = characters[start..]
    size = rest.find_where(character => verse.is_line_break(character)) else rest.size
    span = Span { start, end: min(start + size + 1, characters.size) }
    written = rest[..size].join("")
    lines.push(Line { number: lines.size, span, wording: wording(written), written })
    start = span.end
  }

  lines
}

// What's left of a line without its capitals, punctuation and spaces.
fn wording(line: Str) -> Text {
  var kept = ""
  for char in line.chars {
    if not is_space_or_punctuation(char) { kept.push_char(char) }
  }

  // Turkish pairs I with ı, and İ with i, which folding doesn't.
  unicode.fold_full(kept.replace("ı", "i").replace("İ", "i"))
}

// Signs such as ~ are used as punctuation, but a picture is part of what a line says.
fn is_space_or_punctuation(char: Char) -> Bool {
  char.is_space()
    or unicode.is_default_ignorable(char)
    or (unicode.is_punctuation_or_symbol(char) and unicode.category(char) is not :other_symbol)
}

// The lines of two revisions, with an id on each that's found in both.
pub data Compared { before: List<Line>, after: List<Line> }

// Each revision is a list of characters.
pub fn compare(before: [Text], after: [Text]) -> Compared {
  var old_lines = lines_of(before), new_lines = lines_of(after)
  for (i, j) in refrains.same_lines(old_lines, new_lines) {
    old_lines[i].id = i
    new_lines[j].id = i
  }

  mark_reworded(edit old_lines, new_lines)
  mark_reworded(edit new_lines, old_lines)
  Compared { before: old_lines, after: new_lines }
}

// A line that wasn't found may have been reworded, unless the other revision has a spare copy that
// it could be. One that has no wording can't be recognized, so it always may.
fn mark_reworded(edit lines: List<Line>, others: [Line]) {
  spare = Set.of(others.filter_map(it => if it.id is none { copy it.wording } else { none }))
  for edit line in lines {
    line.may_be_reworded =
      line.wording.is_empty() or (line.id is none and not spare.has(line.wording))
  }
}

// One revision's compared lines, indexed for the questions that suggestions.stet asks. `marked` has
// their bytes, with a mark before each line and another before its break, so that a search of it
// finds only whole lines. `offsets` says where each begins there.
pub type Lines {
  all: List<Line>,
  marked: List<u8>,
  offsets: List<Size>,
  by_wording: Map<Text, List<Size>>,  // the numbers of the lines that have it, in order
  by_id: Map<Size, Size>,
}

// UTF-8 never has these bytes.
const start_mark: u8 = 0xFE
const end_mark: u8 = 0xFF

pub fn Lines.new(take all: List<Line>, characters: [Text]) -> Lines {
  var marked = List<u8>(), offsets = List<Size>(), by_wording = Map<Text, List<Size>>()
  var by_id = Map<Size, Size>()
  for number, line in all {
    if line.id is some(id) { by_id[id] = number }
    by_wording.get_or_insert(line.wording, []).push(number)
    offsets.push(marked.size)
    marked.push(start_mark)
    marked.extend(line.written)
    marked.push(end_mark)
    last = characters[line.span.end - 1]
    if verse.is_line_break(last) { marked.extend(last) }
  }

  Lines { all, marked, offsets, by_wording, by_id }
}

// Returns the numbers of the first and last lines that a span touches.
fn Lines.touched_by(self, span: Span) -> (Size, Size) {
  (line_at(@all, span.start), line_at(@all, span.end - 1))
}

// Returns the number that a line of the other revision has in this one.
fn Lines.number_of(self, line: Line) -> Size? { try @by_id.get(try line.id) }

fn Lines.has_between(self, line: Line, first: Size, last: Size) -> Bool {
  @number_of(line) is some(number) and first <= number <= last
}

// If the lines that a span touches occur together exactly once in each revision, this returns the
// same place in the other's.
pub fn Lines.place_in(self, other: Lines, span: Span) -> Span? {
  (first, last) = @touched_by(span)
  touched = @marked[@offsets[first]..@offsets[last] + @all[last].written.size + 2]
  there = try other.find_only(touched)
  if @find_only(touched) is none { return none }

  // Those may be other copies of a refrain, which only happen to be set as these were.
  ours = @all[first..=last]
  is_there = ours.any(line => other.has_between(line, there, there + last - first))
  if not is_there and ours.any(line => not line.wording.is_empty()) { return none }

  shift = other.all[there].span.start - @all[first].span.start
  Span { start: span.start + shift, end: span.end + shift }
}

// Returns the number of the first of these marked lines, if they occur exactly once.
fn Lines.find_only(self, wanted: [u8]) -> Size? {
  found = try @marked.find_bytes(wanted)
  if @marked[found + 1..].contains(wanted) { return none }
  @offsets.partition_point(offset => offset < found)
}

// If the character at this position is the break between two lines that keep their wording and stay
// together, this returns its place in the other revision.
pub fn Lines.break_in(self, other: Lines, position: Size) -> Span? {
  number = line_at(@all, position)
  (upper, lower) = (@all[number], try @all.get(number + 1))
  if position != upper.span.end - 1 { return none }

  there = other.number_of(upper) else ((try other.number_of(lower)) - 1)
  (new_upper, new_lower) = (try other.all.get(there), try other.all.get(there + 1))
  if not is_kept(upper, new_upper) or not is_kept(lower, new_lower) { return none }
  Span { start: new_upper.span.end - 1, end: new_upper.span.end }
}

// A blank line is known only by the line beside it.
fn is_kept(was: Line, now: Line) -> Bool {
  was.is_same_as(now) or (was.wording.is_empty() and now.wording.is_empty())
}

pub fn Lines.has_reworded_line(self, part: Span) -> Bool {
  (first, last) = @touched_by(part)
  @all[first..=last].any(line => line.may_be_reworded)
}

// Whether `part` touches a line that the other revision may have too, and that isn't known to be
// within `span` there.
pub fn Lines.has_line_from_outside(self, part: Span, other: Lines, span: Span) -> Bool {
  ((first, last), (from, to)) = (@touched_by(part), other.touched_by(span))
  @all[first..=last].any(line => not line.may_be_reworded and not other.has_between(line, from, to))
}

// Whether `part` has more copies than `span` had of the line at either end of `span`.
pub fn Lines.has_extra_copy(self, part: Span, other: Lines, span: Span) -> Bool {
  (first, last) = other.touched_by(span)
  [first, last].any(number => {
    wording = other.all[number].wording
    not wording.is_empty() and @copies_in(part, wording) > other.copies_in(span, wording)
  })
}

fn Lines.copies_in(self, span: Span, wording: Str) -> Int {
  (first, last) = @touched_by(span)
  copies = @by_wording.get(wording) else return 0
  copies.partition_point(number => number <= last)
    - copies.partition_point(number => number < first)
}
