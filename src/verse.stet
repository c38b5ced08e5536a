// The words of a poem, divided into the characters that a reader sees. Spans count these
// characters, and never bytes or code points, so there's no way to name the middle of a syllable.
import unicode
import server/store
import ./hangul
import ./spans { Span }

pub type Language = Text
  where 2 <= it.size <= 3 and it.bytes.all(byte => byte is 'a'..='z'),
    "must be a language code, such as ko or en"

pub type Body = Text
  where not it.is_blank() and it.size <= 100_000, "must have 1 to 100,000 bytes, and not be blank"

// `body` is kept just as it was sent. `edges` has the offset in bytes of each character, and then
// the body's size. They're saved, so that a later version of Unicode can't move anyone's notes.
pub type Verse { pub readonly body: Text, edges: List<u32> }
pub Verse is store.Row

pub fn Verse.new(body: Body) -> Verse {
  graphemes = unicode.graphemes(body).list()
  continues = hangul.continuations(graphemes)
  var edges = List<u32>(), offset = 0
  for at, grapheme in graphemes {
    if not continues[at] { edges.push(u32(offset)) }
    offset += grapheme.size
  }

  edges.push(u32(offset))
  Verse { body, edges }
}

// The number of characters.
pub fn Verse.size(self) -> Size { @edges.size - 1 }

pub spec fn Verse.length(self) -> Int { @edges.size - 1 }

spec fn Verse.character_at(self, at: Int) -> Str? {
  if 0 <= at < @length() { @body.slice(@edges[at], @edges[at + 1]) } else { none }
}

pub spec fn Verse.is_blank_at(self, at: Int) -> Bool {
  @character_at(at) is some(character) and unicode.trim(character).is_empty()
}

pub spec fn Verse.canonical_at(self, at: Int) -> [u8] {
  unicode.nfc_spec(@character_at(at) else "")
}

// The characters from `start` up to `end`, each in NFD.
pub spec fn Verse.decomposed(self, start: Int, end: Int) -> [u8] {
  decreases end - start

  if end <= start { return [] }
  @decomposed(start, end - 1) + unicode.nfd(@character_at(end - 1) else "").bytes
}

// Whether `moved` in the other verse has exactly the characters of `span` in this one. Two that
// Unicode calls canonically equivalent are the same.
pub spec fn Verse.has_same(self, span: Span, other: Verse, moved: Span) -> Bool {
  span.end <= @length()
    and moved.end <= other.length()
    and moved.end - moved.start == span.end - span.start
    and every at in span.start..span.end {
      @canonical_at(at) == other.canonical_at(at - span.start + moved.start)
    }
}

// Whether each edge of `moved` in the other verse is inside a word only if that of `span` is here.
pub spec fn Verse.keeps_edges(self, span: Span, other: Verse, moved: Span) -> Bool {
  opaque
  (if other.is_inside_word(moved.start) { @is_inside_word(span.start) })
    and (if other.is_inside_word(moved.end) { @is_inside_word(span.end) })
}

pub spec fn Verse.is_inside_word(self, edge: Int) -> Bool {
  0 < edge < @length() and @has_part_of_word_at(edge - 1) and @has_part_of_word_at(edge)
}

// A word has letters and digits, and any apostrophe with one of those on each side.
spec fn Verse.has_part_of_word_at(self, at: Int) -> Bool {
  @has_letter_or_digit_at(at)
    or ((@canonical_at(at) == "'".bytes or @canonical_at(at) == "’".bytes)
      and 0 < at < @length() - 1
      and @has_letter_or_digit_at(at - 1)
      and @has_letter_or_digit_at(at + 1))
}

spec fn Verse.has_letter_or_digit_at(self, at: Int) -> Bool {
  any character: Text {
    character.bytes == @canonical_at(at) and is_letter_or_digit(character)
  }
}

pub spec fn Verse.is_equivalent(self, other: Verse) -> Bool {
  @length() == other.length()
    and every at in 0..@length() { @canonical_at(at) == other.canonical_at(at) }
}

pub spec fn Verse.are_canonical(self, characters: [Text]) -> Bool {
  characters.size == @length()
    and every at in 0..characters.size { characters[at].bytes == @canonical_at(at) }
}

pub fn Verse.character(self, at: Size) -> Str { @quote(Span { start: at, end: at + 1 }) }

pub fn Verse.characters(self) -> List<Text> { List.filled_by(@size(), at => copy @character(at)) }

// The characters in NFC, for comparing texts that may be encoded differently.
pub fn Verse.canonical_characters(self) -> List<Text> {
  claim @are_canonical(result)

  List.filled_by(@size(), at => unicode.nfc(@character(at)))
}

pub fn Verse.quote(self, span: Span) -> Str {
  @body.slice(@edges[span.start], @edges[span.end]) else panic("edges are between code points")
}

// Returns the position of each character that isn't a space or a line break.
pub fn Verse.nonblank_positions(self) -> List<Size> {
  claim @are_nonblank(result)

  var positions = List<Size>()
  for at in 0..@size() {
    if not unicode.trim(@character(at)).is_empty() { positions.push(at) }
  }

  positions
}

pub spec fn Verse.are_nonblank(self, positions: [Size]) -> Bool {
  (every at in positions { at < @length() and not @is_blank_at(at) })
    and every at in 0..@length() { @is_blank_at(at) or positions.has(at) }
}

// Unicode calls every form of jamo a letter, so a syllable is one however it's encoded.
pub fn is_letter_or_digit(character: Str) -> Bool {
  character.chars.any(char => unicode.is_letter(char) or unicode.is_digit(char))
}

// An apostrophe is part of a word only between letters or digits, as in can't.
pub fn is_part_of_word(characters: [Text], at: Size) -> Bool {
  is_letter_or_digit(characters[at])
    or (characters[at] is "'" | "’"
      and 0 < at < characters.size - 1
      and is_letter_or_digit(characters[at - 1])
      and is_letter_or_digit(characters[at + 1]))
}

pub fn is_line_break(character: Str) -> Bool {
  character is "\n" | "\r\n" | "\r" | "\u{B}" | "\u{C}" | "\u{85}" | "\u{2028}" | "\u{2029}"
}

// The shortest span that crosses each line break, in order. To cross one, a span needs more than
// spaces on both sides of it, so a line's note may take in the break at its end.
pub type LineBreaks { crossings: List<Span> }

pub fn Verse.line_breaks(self) -> LineBreaks {
  var crossings = List<Span>()
  positions = @nonblank_positions()
  for i in 1..positions.size {
    (left, right) = (positions[i - 1], positions[i])
    for at in left + 1..right {
      if not is_line_break(@character(at)) { continue }
      crossings.push(Span { start: left, end: right + 1 })
      break
    }
  }

  LineBreaks { crossings }
}

pub fn LineBreaks.are_crossed_by(self, span: Span) -> Bool {
  first = @crossings.partition_point(crossing => crossing.start < span.start)
  @crossings.get(first) is some(crossing) and span.contains(crossing)
}
