// Guesses which parts of a text a revision left alone, as its author would see it. It matches whole
// lines, then words in the lines that changed, and then the two ends of whatever is left.
//
// Poems repeat themselves. If one of two refrains is deleted and nothing says which, neither is
// matched. A note that's flagged for nothing costs less than one that slips to another refrain.
// Likewise, a line or a word that moved isn't matched with whatever took its place.
import diff
import ./lines { Compared, Line, line_at }
import ./pairing
import ./refrains { Pair }
import ./spans { Span }
import ./verse

// `size` characters, which were at `before` and are now at `after`.
pub data Run { before: Size, after: Size, size: Size }

// Each text is a list of characters. The runs are in order, and as long as they can be. A caller
// that has already compared the texts' lines may pass them, to save doing that again.
pub fn unchanged_runs(before: [Text], after: [Text], compared: read Compared? = none) -> List<Run> {
  claim if before == after and not before.is_empty() {
    result == [Run { before: 0, after: 0, size: before.size }]
  }

  if before == after {
    var whole = List<Run>()
    add_run(edit whole, 0, 0, before.size)
    return whole
  }

  if compared is some(known) { return match_texts(before, after, known) }
  match_texts(before, after, lines.compare(before, after))
}

fn match_texts(before: [Text], after: [Text], compared: Compared) -> List<Run> {
  (old_lines, new_lines) = (compared.before[..], compared.after[..])
  old_text = Part { at: 0, characters: before, lines: old_lines }
  new_text = Part { at: 0, characters: after, lines: new_lines }
  var runs = List<Run>()
  var old_done: Size = 0, new_done: Size = 0
  for (i, j) in steady_lines(new_lines) {
    (from, to) = (old_lines[i].span, new_lines[j].span)
    old_gap = old_text.between(old_done, from.start)
    match_parts(edit runs, old_gap, new_text.between(new_done, to.start), :lines)
    old_line = old_text.between(from.start, from.end)
    match_line(edit runs, old_line, new_text.between(to.start, to.end))
    old_done = from.end
    new_done = to.end
  }

  old_rest = old_text.between(old_done, before.size)
  match_parts(edit runs, old_rest, new_text.between(new_done, after.size), :lines)
  on_own_lines(runs, old_lines, new_lines)
}

// Returns the lines that are in both revisions, and didn't change places with any other. A diff
// might give one up to match more blank lines.
fn steady_lines(new_lines: [Line]) -> List<Pair> {
  var pairs = List<Pair>()
  for j, line in new_lines { pairs.push((line.id else continue, j)) }

  in_old_order = pairs.sorted()
  var steady = List<Pair>(), highest = -1
  for at, pair in pairs {
    if pair == in_old_order[at] and pair.0 > highest { steady.push(pair) }
    highest = max(highest, pair.0)
  }

  steady
}

// Cuts out of the runs whatever they take from one line to another. Two lines that aren't known to
// be the same can be so only if both may have been reworded.
fn on_own_lines(runs: [Run], old_lines: [Line], new_lines: [Line]) -> List<Run> {
  var kept = List<Run>()
  for run in runs {
    var done: Size = 0
    while done < run.size {
      (from, to) = (run.before + done, run.after + done)
      (was, now) = (old_lines[line_at(old_lines, from)], new_lines[line_at(new_lines, to)])
      size = min(run.size - done, min(was.span.end - from, now.span.end - to))
      if (was.may_be_reworded and now.may_be_reworded) or was.is_same_as(now) {
        add_run(edit kept, from, to, size)
      }

      done += size
    }
  }

  kept
}

// Some of a text, from position `at` on. `lines` are those of the whole text.
data Part { at: Size, characters: [Text], lines: [Line] }

fn Part.between(self, start: Size, end: Size) -> Part {
  Part { at: @at + start, characters: @characters[start..end], lines: @lines }
}

table Level | finer: Level? {
  lines     | :words
  words     | none
}

// Matches two forms of one line. Its break is matched by itself, whatever changed beside it.
fn match_line(edit runs: List<Run>, before: Part, after: Part) {
  ((old_words, old_break), (new_words, new_break)) = (before.cut_break(), after.cut_break())
  match_parts(edit runs, old_words, new_words, :words)
  match_parts(edit runs, old_break, new_break, none)
}

fn Part.cut_break(self) -> (Part, Part) {
  size = @characters.size
  end = if verse.is_line_break(@characters[size - 1]) { size - 1 } else { size }
  (@between(0, end), @between(end, size))
}

// allow(may-not-terminate): each call is at a finer level, and there are only two.
fn match_parts(edit runs: List<Run>, before: Part, after: Part, level: Level?) {
  if before.characters == after.characters {
    return add_run(edit runs, before.at, after.at, before.characters.size)
  }

  unit = level else return match_ends(edit runs, before, after)
  (old_tokens, new_tokens) = (before.tokens(unit), after.tokens(unit))
  (old_keys, new_keys) = (old_tokens.map(it => copy it.key), new_tokens.map(it => copy it.key))
  changes = diff.items(old_keys, new_keys)
  moved = moved_keys(changes, old_keys, new_keys)
  var old_done: Size = 0, new_done: Size = 0, old_next: Size = 0, new_next: Size = 0
  for (i, j) in pairing.sure_pairs(changes, old_keys, new_keys) {
    (from, to) = (old_tokens[i].span, new_tokens[j].span)
    if not has_any(old_keys[old_next..i], moved) and not has_any(new_keys[new_next..j], moved) {
      old_gap = before.between(old_done, from.start)
      match_parts(edit runs, old_gap, after.between(new_done, to.start), unit.finer)
    }

    // Two equal lines may still end in different line breaks.
    size =
      common_prefix(before.characters[from.start..from.end], after.characters[to.start..to.end])
    add_run(edit runs, before.at + from.start, after.at + to.start, size)
    old_done = from.start + size
    new_done = to.start + size
    old_next = i + 1
    new_next = j + 1
  }

  if has_any(old_keys[old_next..], moved) or has_any(new_keys[new_next..], moved) { return }
  old_rest = before.between(old_done, before.characters.size)
  match_parts(edit runs, old_rest, after.between(new_done, after.characters.size), unit.finer)
}

// A line or a word. Its span is within its part, and a line's has its break.
data Token { span: Span, key: TokenKey }

// What a diff compares. A line's id lets it tell the copies of a refrain apart.
data TokenKey { written: Text, line_id: Size? = none }

// A part that's divided into lines has only whole ones.
fn Part.tokens(self, level: Level) -> List<Token> {
  if level is :words { return words_of(@characters) }

  @lines[line_at(@lines, @at)..line_at(@lines, @at + @characters.size)].map(line => {
    span = Span { start: line.span.start - @at, end: line.span.end - @at }
    Token { span, key: TokenKey { written: line.written, line_id: line.id } }
  })
}

fn words_of(characters: [Text]) -> List<Token> {
  var words = List<Token>(), start: Size = 0
  while start < characters.size {
    rest = characters[start..]
    size = rest.find_where(character => not verse.is_letter_or_digit(character)) else rest.size
    if size > 0 {
      key = TokenKey { written: rest[..size].join("") }
      words.push(Token { span: Span { start, end: start + size }, key })
    }

    start += size + 1
  }

  words
}

// Returns the tokens that were removed in one place and added in another. A blank line has nothing
// that could be mistaken for another's, so it doesn't count.
fn moved_keys(changes: [diff.ItemChange], before: [TokenKey], after: [TokenKey]) -> Set<TokenKey> {
  var removed = Set<TokenKey>(), added = Set<TokenKey>()
  for change in changes {
    if change is :removed(i) { removed.add(before[i]) }
    if change is :added(j) { added.add(after[j]) }
  }

  var moved = removed.intersection(added)
  moved.retain(key => key.line_id is not none or not key.written.is_blank())
  moved
}

fn has_any(keys: [TokenKey], wanted: Set<TokenKey>) -> Bool { keys.any(key => wanted.has(key)) }

// Matches what two parts begin and end with, as in 달이 and 달은. A character that could belong to
// either end is left out.
fn match_ends(edit runs: List<Run>, before: Part, after: Part) {
  (old_size, new_size) = (before.characters.size, after.characters.size)
  (old_reversed, new_reversed) = (before.characters.reversed(), after.characters.reversed())
  prefix = common_prefix(before.characters, after.characters)
  suffix = common_prefix(old_reversed, new_reversed)
  in_both = max(prefix + suffix - min(old_size, new_size), 0)
  head = min(prefix - in_both, room_before_repeat(before.characters, after.characters))
  tail = min(suffix - in_both, room_before_repeat(old_reversed, new_reversed))
  add_run(edit runs, before.at, after.at, head)
  add_run(edit runs, before.at + old_size - tail, after.at + new_size - tail, tail)
}

// If both parts begin with the same whole word, it was left unmatched because it's a repeat. This
// returns where it starts, or else the size of `before`.
fn room_before_repeat(before: [Text], after: [Text]) -> Size {
  (old_words, new_words) = (words_of(before), words_of(after))
  if old_words.first() is some(word) and new_words.first() == word { return word.span.start }
  before.size
}

fn common_prefix(a: [Text], b: [Text]) -> Size {
  var size: Size = 0
  while size < a.size and size < b.size and a[size] == b[size] { size += 1 }
  size
}

fn add_run(edit runs: List<Run>, before: Size, after: Size, size: Size) {
  if size == 0 { return }
  if edit runs.last() is some(last)
      and last.before + last.size == before
      and last.after + last.size == after {
    last.size += size
  } else {
    runs.push(Run { before, after, size })
  }
}
