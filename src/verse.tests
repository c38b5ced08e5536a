fn characters_of(body: Str) -> List<Text> { Verse(body).characters() }

const initials = "ㄱ ㄲ ㄴ ㄷ ㄸ ㄹ ㅁ ㅂ ㅃ ㅅ ㅆ ㅇ ㅈ ㅉ ㅊ ㅋ ㅌ ㅍ ㅎ"
const vowels = "ㅏ ㅐ ㅑ ㅒ ㅓ ㅔ ㅕ ㅖ ㅗ ㅘ ㅙ ㅚ ㅛ ㅜ ㅝ ㅞ ㅟ ㅠ ㅡ ㅢ ㅣ"
const finals = " ㄱ ㄲ ㄳ ㄴ ㄵ ㄶ ㄷ ㄹ ㄺ ㄻ ㄼ ㄽ ㄾ ㄿ ㅀ ㅁ ㅂ ㅄ ㅅ ㅆ ㅇ ㅈ ㅊ ㅋ ㅌ ㅍ ㅎ"

// Each compound letter, and the two keys that type it.
const compounds = "ㅘㅗㅏ ㅙㅗㅐ ㅚㅗㅣ ㅝㅜㅓ ㅞㅜㅔ ㅟㅜㅣ ㅢㅡㅣ ㄳㄱㅅ ㄵㄴㅈ ㄶㄴㅎ ㄺㄹㄱ ㄻㄹㅁ ㄼㄹㅂ ㄽㄹㅅ ㄾㄹㅌ ㄿㄹㅍ ㅀㄹㅎ ㅄㅂㅅ"

fn code_point(code: Int) -> Text { "{Char.of(u32(code)) else panic("not a code point")}" }

fn as_keys(letters: Str) -> Text {
  var keys = copy letters
  for compound in compounds.words() { keys = keys.replace(compound[..3], compound[3..]) }
  keys
}

// The half-width vowels come in rows of six.
fn in_half_width(letters: Str) -> Text {
  var narrow = ""
  for letter in letters.chars {
    code = Int(letter)
    narrow += code_point(match code {
      0x3164 => 0xFFA0
      0x3131..=0x314E => code - 0x3131 + 0xFFA1
      else => 0xFFC2 + (code - 0x314F) / 6 * 8 + (code - 0x314F) % 6
    })
  }

  narrow
}

// Every way to write one of the 11,172 modern syllables, by the arithmetic in the Unicode standard.
fn encodings(number: Int) -> List<Text> {
  (initial, vowel, final) = (number / 588, number / 28 % 21, number % 28)
  final_jamo = if final == 0 { "" } else { code_point(0x11A7 + final) }
  letters = initials.split(' ').list()[initial]
    + vowels.split(' ').list()[vowel]
    + finals.split(' ').list()[final]
  filled = "\u{3164}" + letters + if final == 0 { "\u{3164}" } else { "" }

  [
    code_point(0xAC00 + number),
    code_point(0x1100 + initial) + code_point(0x1161 + vowel) + final_jamo,
    code_point(0xAC00 + number - final) + final_jamo,
    copy letters,
    as_keys(letters),
    in_half_width(letters),
    copy filled,
    in_half_width(filled),
  ]
}

test "every syllable is one character in every encoding, even beside another" {
  set_time_limit(120s)
  for number in 0..11_172 {
    neighbors = encodings(number * 7919 % 11_172)
    for way, syllable in encodings(number) {
      neighbor = neighbors[way]
      expect characters_of(syllable + neighbor + syllable) == [syllable, neighbor, syllable]
      expect is_letter_or_digit(unicode.nfc(syllable))
    }
  }
}

type Syllable = Int where 0 <= it < 11_172
type Encoding = Int where 0 <= it < 8

// Stand-alone letters can be ambiguous, so two syllables may become one character. None is cut.
test "no syllable is cut when encodings are mixed" (syllables: List<(Syllable, Encoding)>) {
  var body = "(", ends: List<Int> = [0, 1]
  for (number, way) in syllables {
    body += encodings(number)[way]
    ends.push(body.size)
  }

  verse = Verse(body)
  expect verse.edges.all(edge => ends.has(Int(edge)))
  expect verse.characters().join("") == body
}

test "an Old Hangul syllable is one character, with its tone mark" {
  syllable = each(
    "\u{1112}\u{119E}\u{11AB}\u{302E}",
    "\u{1107}\u{1109}\u{1100}\u{116E}\u{11AF}",
    "\u{A960}\u{D7B0}\u{D7CB}\u{302F}",
    "\u{115F}\u{1161}",
    "나\u{11EB}",
    "ㅎㆍㄴ\u{302E}",
    "ㅿㅏㆁ",
  )

  expect characters_of("말{syllable}글") == ["말", syllable, "글"]
}

test "a syllable is one character when its letters are mixed, clustered or invisibly joined" {
  syllable = each(
    "하\u{1102}",  // ㅎㅏㄴ after NFKC
    "ㅎ\u{119E}ㄴ",
    "ㅎㅏ\u{11AB}",
    "ㄱㄱㅗㅊ",
    "ㅂㅅㄱㅜㄹ",
    "ㄱㅗㅏㅣㄴ",
    "ㄷㅏㄹㄱㅅ",
    "\u{1112}\u{200D}\u{1161}\u{2060}\u{11AB}",
  )

  expect characters_of("말{syllable}.") == ["말", syllable, "."]
}

type Form = conjoining | full_width | half_width | after_nfkc
type Joiner = nothing | zero_width | word | grapheme
type Extra = Int where 0 <= it <= 2

// One letter of a syllable, in any form. It's taken from the syllable with this number.
data Drawn { number: Syllable, form: Form, joiner: Joiner }

// `part` is 0 for the initial, 1 for the vowel and 2 for the final.
fn Drawn.letter(self, part: Int) -> Text {
  ways = encodings(if @number % 28 == 0 { @number + 1 } else { @number })
  alone = "{ways[3].char_list()[part]}"
  match @form {
    :conjoining => "{ways[1].char_list()[part]}"
    :full_width => alone
    :half_width => in_half_width(alone)
    :after_nfkc => unicode.nfkc(alone)
  }
}

fn Drawn.conjoins(self) -> Bool { @form is :conjoining | :after_nfkc }

test "a syllable of any length is one character, whatever form each letter has" (
  drawn: [Drawn; 9],
  extra: (Extra, Extra, Extra),
  has_final: Bool,
) {
  first_vowel = 1 + extra.0
  first_final = first_vowel + 1 + extra.1
  (initial, vowel) = (drawn[first_vowel - 1], drawn[first_vowel])
  is_block = initial.conjoins() and vowel.conjoins() and vowel.joiner is :nothing

  var syllable = ""
  for at, letter in drawn[..first_final + if has_final { 1 + extra.2 } else { 0 }] {
    // A stand-alone letter beside a block, as in 아ㅋ, isn't part of it. README.md gives that
    // limit.
    if is_block and not letter.conjoins() { continue }
    if not syllable.is_empty() {
      syllable += ["", "\u{200D}", "\u{2060}", "\u{34F}"][Int(letter.joiner)]
    }

    syllable += letter.letter(if at < first_vowel { 0 } else if at < first_final { 1 } else { 2 })
  }

  for written in [copy syllable, unicode.nfc(syllable)] {
    expect characters_of("({written})") == ["(", written, ")"]
  }
}

test "stand-alone letters don't join the blocks beside them" {
  (block, letter) =
    (each("아", "달", unicode.nfd("아"), unicode.nfd("달")), each("ㅋ", "ㅠ", "\u{3164}"))
  expect characters_of(letter + block + letter + block) == [letter, block, letter, block]
}

test "other characters are graphemes" {
  expect characters_of("e\u{301}\r\n🇰🇷月") == ["e\u{301}", "\r\n", "🇰🇷", "月"]
  expect characters_of("아ㅋㅋ ㅠㅠ") == ["아", "ㅋ", "ㅋ", " ", "ㅠ", "ㅠ"]
}

test "the characters of any text add up to it" (body: Body) {
  characters = characters_of(body)
  expect characters.join("") == body and characters.all(character => not character.is_empty())
}

expect is_letter_or_digit(
  each("a", "q\u{301}", "7", "٣", "月", "कि", "ㅋ", "\u{1112}\u{119E}\u{302E}")
)

expect not is_letter_or_digit(each(" ", "\r\n", "'", "-", "_", "。", "🌙"))

expect Verse(" 달\u{3000}이\r\n.").nonblank_positions() == [1, 3, 5]

type Piece = syllable | space | line_feed | windows_break | line_separator

test "a span crosses a line break if it has words on two lines" (pieces: List<Piece>) {
  shown = pieces.first_items(12).map(piece => ["달", " ", "\n", "\r\n", "\u{2028}"][Int(piece)])
  verse = Verse(shown.join("") + "끝")
  for start in 0..verse.size() {
    for end in start + 1..=verse.size() {
      span = Span { start, end }
      lines = verse.quote(span).replace("\u{2028}", "\n").lines().count(line => not line.is_blank())
      expect verse.line_breaks().are_crossed_by(span) == (lines >= 2)
    }
  }
}
