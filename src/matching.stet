// Guesses which parts of a text a revision left alone, as its author would see it. It matches whole
// lines, then words in the lines that changed, and then the two ends of whatever is left.
//
// Poems repeat themselves. If one of two refrains is deleted and nothing says which, neither is
// matched. A note that's flagged for nothing costs less than one that slips to another refrain.
// Likewise, a line or a word that moved isn't matched with whatever took its place.
import diff
import unicode
import ./pairing
import ./refrains { Pair }
import ./spans { Span }
import ./verse

// `size` characters, which were at `before` and are now at `after`.
pub data Run { before: Size, after: Size, size: Size }

// Each text is a list of characters. The runs are in order, and as long as they can be.
pub fn unchanged_runs(before: [Text], after: [Text]) -> List<Run> {
  claim if before == after and not before.is_empty() {
    result == [Run { before: 0, after: 0, size: before.size }]
  }

  var runs = List<Run>()
  if before == after {
    add_run(edit runs, 0, 0, before.size)
    return runs
  }

  (old_lines, new_lines) = compare_lines(before, after)
  old_text = Part { at: 0, characters: before, lines: old_lines }
  new_text = Part { at: 0, characters: after, lines: new_lines }
  var old_done: Size = 0, new_done: Size = 0
  for (i, j) in steady_lines(new_lines) {
    (from, to) = (old_lines[i].span, new_lines[j].span)
    old_gap = old_text.between(old_done, from.start)
    match_parts(edit runs, old_gap, new_text.between(new_done, to.start), :lines)
    old_line = old_text.between(from.start, from.end)
    match_line(edit runs, old_line, new_text.between(to.start, to.end))
    old_done = from.end
    new_done = to.end
  }

  old_rest = old_text.between(old_done, before.size)
  match_parts(edit runs, old_rest, new_text.between(new_done, after.size), :lines)
  on_own_lines(runs, old_lines, new_lines)
}

// Returns the lines that are in both revisions, and didn't change places with any other. A diff
// might give one up to match more blank lines.
fn steady_lines(new_lines: [Line]) -> List<Pair> {
  var pairs = List<Pair>()
  for j, line in new_lines { pairs.push((line.id else continue, j)) }

  in_old_order = pairs.sorted()
  var steady = List<Pair>(), highest = -1
  for at, pair in pairs {
    if pair == in_old_order[at] and pair.0 > highest { steady.push(pair) }
    highest = max(highest, pair.0)
  }

  steady
}

// Cuts out of the runs whatever they take from one line to another. Two lines that aren't known to
// be the same can be so only if both may have been reworded.
fn on_own_lines(runs: [Run], old_lines: [Line], new_lines: [Line]) -> List<Run> {
  var kept = List<Run>()
  for run in runs {
    var done: Size = 0
    while done < run.size {
      (from, to) = (run.before + done, run.after + done)
      (was, now) = (old_lines[line_at(old_lines, from)], new_lines[line_at(new_lines, to)])
      size = min(run.size - done, min(was.span.end - from, now.span.end - to))
      if (was.may_be_reworded and now.may_be_reworded) or was.is_same_as(now) {
        add_run(edit kept, from, to, size)
      }

      done += size
    }
  }

  kept
}

// `span` has the line's break, and `key`, which is its characters, doesn't. A line that's found in
// both revisions has an `id`, which is its number in the old one.
pub data Line {
  span: Span,
  key: Text,
  wording: Text,
  id: Size? = none,
  may_be_reworded: Bool = false,
}

pub fn Line.is_same_as(self, other: Line) -> Bool { @id is not none and @id == other.id }

// Returns the number of the line that has the character at this position.
pub fn line_at(lines: [Line], position: Size) -> Size {
  lines.partition_point(line => line.span.end <= position)
}

pub fn compare_lines(before: [Text], after: [Text]) -> (List<Line>, List<Line>) {
  var old_lines = lines_of(before), new_lines = lines_of(after)
  for (i, j) in refrains.same_lines(numbered(old_lines), numbered(new_lines)) {
    old_lines[i].id = i
    new_lines[j].id = i
  }

  mark_reworded(edit old_lines, new_lines)
  mark_reworded(edit new_lines, old_lines)
  (old_lines, new_lines)
}

fn lines_of(characters: [Text]) -> List<Line> {
  tokens(characters, :lines)
    .map(line => Line { span: line.span, key: line.key, wording: wording(line.key) })
}

fn numbered(lines: [Line]) -> List<refrains.Line> {
  List.filled_by(lines.size, number => {
    refrains.Line { number, key: lines[number].key, wording: lines[number].wording }
  })
}

// What's left of a line without its capitals, punctuation and spaces.
fn wording(line: Str) -> Text {
  var kept = ""
  for char in line.chars {
    if not is_space_or_punctuation(char) { kept.push_char(char) }
  }

  // Turkish pairs I with ı, and İ with i, which folding doesn't.
  unicode.fold_full(kept.replace("ı", "i").replace("İ", "i"))
}

// Signs such as ~ are used as punctuation, but a picture is part of what a line says.
fn is_space_or_punctuation(char: Char) -> Bool {
  char.is_space()
    or unicode.is_default_ignorable(char)
    or (unicode.is_punctuation_or_symbol(char) and unicode.category(char) is not :other_symbol)
}

// A line that wasn't found may have been reworded, unless the other revision has a spare copy that
// it could be. One that has no wording can't be recognized, so it always may.
fn mark_reworded(edit lines: List<Line>, others: [Line]) {
  spare = Set.of(others.filter_map(it => if it.id is none { copy it.wording } else { none }))
  for edit line in lines {
    line.may_be_reworded =
      line.wording.is_empty() or (line.id is none and not spare.has(line.wording))
  }
}

// Some of a text, from position `at` on. `lines` are those of the whole text.
data Part { at: Size, characters: [Text], lines: [Line] }

fn Part.between(self, start: Size, end: Size) -> Part {
  Part { at: @at + start, characters: @characters[start..end], lines: @lines }
}

// A line's key includes its id, so that a diff can tell the copies of a refrain apart.
fn Part.key_of(self, token: Token, level: Level) -> Text {
  if level is :lines and @lines[line_at(@lines, @at + token.span.start)].id is some(id) {
    return "{token.key}\n{id}"
  }

  token.key
}

table Level | finer: Level? {
  lines     | :words
  words     | none
}

// Matches two forms of one line. Its break is matched by itself, whatever changed beside it.
fn match_line(edit runs: List<Run>, before: Part, after: Part) {
  ((old_words, old_break), (new_words, new_break)) = (before.cut_break(), after.cut_break())
  match_parts(edit runs, old_words, new_words, :words)
  match_parts(edit runs, old_break, new_break, none)
}

fn Part.cut_break(self) -> (Part, Part) {
  size = @characters.size
  end = if verse.is_line_break(@characters[size - 1]) { size - 1 } else { size }
  (@between(0, end), @between(end, size))
}

// allow(may-not-terminate): each call is at a finer level, and there are only two.
fn match_parts(edit runs: List<Run>, before: Part, after: Part, level: Level?) {
  if before.characters == after.characters {
    return add_run(edit runs, before.at, after.at, before.characters.size)
  }

  unit = level else return match_ends(edit runs, before, after)
  (old_tokens, new_tokens) = (tokens(before.characters, unit), tokens(after.characters, unit))
  old_keys = old_tokens.map(token => before.key_of(token, unit))
  new_keys = new_tokens.map(token => after.key_of(token, unit))
  changes = diff.items(old_keys, new_keys)
  moved = moved_keys(changes, old_keys, new_keys)
  var old_done: Size = 0, new_done: Size = 0, old_next: Size = 0, new_next: Size = 0
  for (i, j) in pairing.sure_pairs(changes, old_keys, new_keys) {
    (from, to) = (old_tokens[i].span, new_tokens[j].span)
    if not has_any(old_keys[old_next..i], moved) and not has_any(new_keys[new_next..j], moved) {
      old_gap = before.between(old_done, from.start)
      match_parts(edit runs, old_gap, after.between(new_done, to.start), unit.finer)
    }

    // Two equal lines may still end in different line breaks.
    size =
      common_prefix(before.characters[from.start..from.end], after.characters[to.start..to.end])
    add_run(edit runs, before.at + from.start, after.at + to.start, size)
    old_done = from.start + size
    new_done = to.start + size
    old_next = i + 1
    new_next = j + 1
  }

  if has_any(old_keys[old_next..], moved) or has_any(new_keys[new_next..], moved) { return }
  old_rest = before.between(old_done, before.characters.size)
  match_parts(edit runs, old_rest, after.between(new_done, after.characters.size), unit.finer)
}

// A line or a word. A line's span has its line break, and its key doesn't.
data Token { span: Span, key: Text }

fn tokens(characters: [Text], level: Level) -> List<Token> {
  var found = List<Token>(), start: Size = 0
  while start < characters.size {
    rest = characters[start..]
    size = rest.find_where(character => ends_token(character, level)) else rest.size
    end = min(start + size + 1, characters.size)
    if level is :lines or size > 0 {
      span = Span { start, end: if level is :lines { end } else { start + size } }
      found.push(Token { span, key: rest[..size].join("") })
    }

    start = end
  }

  found
}

fn ends_token(character: Str, level: Level) -> Bool {
  match level {
    :lines => verse.is_line_break(character)
    :words => not verse.is_letter_or_digit(character)
  }
}

// Returns the tokens that were removed in one place and added in another. A blank line has nothing
// that could be mistaken for another's, so it doesn't count.
fn moved_keys(changes: [diff.ItemChange], before: [Text], after: [Text]) -> Set<Text> {
  var removed = Set<Text>(), added = Set<Text>()
  for change in changes {
    if change is :removed(i) { removed.add(before[i]) }
    if change is :added(j) { added.add(after[j]) }
  }

  var moved = removed.intersection(added)
  moved.retain(key => not key.is_blank())
  moved
}

fn has_any(keys: [Text], wanted: Set<Text>) -> Bool { keys.any(key => wanted.has(key)) }

// Matches what two parts begin and end with, as in 달이 and 달은. A character that could belong to
// either end is left out.
fn match_ends(edit runs: List<Run>, before: Part, after: Part) {
  (old_size, new_size) = (before.characters.size, after.characters.size)
  (old_reversed, new_reversed) = (before.characters.reversed(), after.characters.reversed())
  prefix = common_prefix(before.characters, after.characters)
  suffix = common_prefix(old_reversed, new_reversed)
  in_both = max(prefix + suffix - min(old_size, new_size), 0)
  head = min(prefix - in_both, room_before_repeat(before.characters, after.characters))
  tail = min(suffix - in_both, room_before_repeat(old_reversed, new_reversed))
  add_run(edit runs, before.at, after.at, head)
  add_run(edit runs, before.at + old_size - tail, after.at + new_size - tail, tail)
}

// If both parts begin with the same whole word, it was left unmatched because it's a repeat. This
// returns where it starts, or else the size of `before`.
fn room_before_repeat(before: [Text], after: [Text]) -> Size {
  (old_words, new_words) = (tokens(before, :words), tokens(after, :words))
  if old_words.first() is some(word) and new_words.first() == word { return word.span.start }
  before.size
}

fn common_prefix(a: [Text], b: [Text]) -> Size {
  var size: Size = 0
  while size < a.size and size < b.size and a[size] == b[size] { size += 1 }
  size
}

fn add_run(edit runs: List<Run>, before: Size, after: Size, size: Size) {
  if size == 0 { return }
  if edit runs.last() is some(last)
      and last.before + last.size == before
      and last.after + last.size == after {
    last.size += size
  } else {
    runs.push(Run { before, after, size })
  }
}
