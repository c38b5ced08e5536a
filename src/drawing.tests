// Makes poems out of generated values, for the tests of matching.stet and suggestions.stet.
import unicode
import ./spans { Span }
import ./verse { Verse }

pub type Piece = moon | river | space | comma | line_break | windows_line_break

pub fn characters_of(pieces: [Piece]) -> List<Text> {
  pieces.map(piece => copy ["달", "강", " ", ",", "\n", "\r\n"][Int(piece)])
}

// The lines that poems are made of. Most of them share words.
pub const wordings: List<Text> = [
  "the pale moon", "the red moon", "the pale sun", "über the red 달", "über the pale 달",
  "the moon", "blue sea", "so",
]

pub const line_count = 8
pub type LineNumber = Int where 0 <= it < line_count

// Returns each line's number once, in the order that the swaps leave them.
pub fn shuffled(swaps: [(LineNumber, LineNumber)]) -> List<LineNumber> {
  var order = List.filled_by(line_count, number => LineNumber(number))
  for (i, j) in swaps { order.swap(i, j) }
  order
}

// Chooses some of the lines, in any order.
pub data Selection { swaps: List<(LineNumber, LineNumber)>, left_out: LineNumber }

pub fn Selection.lines(self) -> List<LineNumber?> {
  shuffled(@swaps)[@left_out..].map(number => some(number))
}

pub type Capitals = lower | first | upper
pub type Gap = space | wide | hyphen | nothing
pub type Mark = nothing | comma | stop | dash | tilde | space

// How a line is set. In verse, that goes with its place in the poem, and not with its words.
pub data Setting { capitals: Capitals, is_quoted: Bool, gap: Gap, mark: Mark }

// Returns a line without the marks around it.
pub fn Setting.words(self, wording: Str) -> Text {
  initial = unicode.first_graphemes(wording, 1)
  words = match @capitals {
    :lower => copy wording
    :first => unicode.upper(initial) + wording[initial.size..]
    :upper => unicode.upper(wording)
  }

  words.replace(" ", [" ", "\u{3000} ", "-", ""][Int(@gap)])
}

fn Setting.write(self, wording: Str) -> Text {
  line = @words(wording) + ["", ",", ".", " —", "~", " "][Int(@mark)]
  if @is_quoted { "“{line}”" } else { line }
}

// `owners` says which line each character belongs to, and a break belongs to the line that it ends.
// `spans` has the span of each line that isn't blank, without its break.
pub data Poem { verse: Verse, owners: List<LineNumber?>, spans: List<Span> }

// A line that's none is blank.
pub fn Poem.new(
  lines: [LineNumber?],
  settings: [Setting],
  line_break: Str = "\n",
  ends_in_break: Bool = false,
) -> Poem {
  var body = "", owners = List<LineNumber?>(), spans = List<Span>()
  for at, line in lines {
    if line is some(number) {
      written = settings[at].write(wordings[number])
      body += written
      spans.push(Span { start: owners.size, end: owners.size + written.char_count() })
      owners.grow_by(written.char_count(), line)
    }

    if at < lines.size - 1 or ends_in_break {
      body += line_break
      owners.push(line)
    }
  }

  Poem { verse: Verse(body), owners, spans }
}
