// Korean syllables that Unicode doesn't hold together.
//
// A grapheme is already a whole syllable, or block, if it's precomposed (한), written in conjoining
// jamo as in NFD and Old Hangul, or a mix of the two. But a syllable is several graphemes if any of
// its letters stand alone (ㅎㅏㄴ), if a joiner is between them, or if NFKC has turned its final
// into an initial. So this module looks at a text's letters, whatever their form.
import unicode

pub type Letter = consonant | vowel | filler | other

// Says for each of a text's graphemes whether it's in the same syllable as the one before it.
pub fn continuations(graphemes: [Str]) -> List<Bool> {
  var letters = List<Letter>(), first_letters = List<Size>(), previous = Shape.other
  for grapheme in graphemes {
    shape = shape_of(grapheme)
    if are_apart(previous, shape) { letters.push(:other) }
    first_letters.push(letters.size)
    for char in grapheme.chars { add_letters(edit letters, char) }
    previous = shape
  }

  first_letters.map(at => continues_syllable(letters, at))
}

// What a code point is. The first two are precomposed, without and with a final.
type Kind = open | closed | initial | medial | final | alone(Letter) | other

fn kind_of(char: Char) -> Kind {
  match Int(char) {
    0xAC00..=0xD7A3 => if (Int(char) - 0xAC00) % 28 == 0 { :open } else { :closed }
    0x1100..=0x115F | 0xA960..=0xA97C => :initial
    0x1160..=0x11A7 | 0xD7B0..=0xD7C6 => :medial
    0x11A8..=0x11FF | 0xD7CB..=0xD7FB => :final
    0x3131..=0x314E | 0x3165..=0x3186 | 0xFFA1..=0xFFBE => :alone(:consonant)
    0x314F..=0x3163 | 0x3187..=0x318E | 0xFFC2..=0xFFDC => :alone(:vowel)
    0x3164 | 0xFFA0 => :alone(:filler)
    else => :other
  }
}

// Joiners and marks add nothing, so they never part the letters around them.
fn add_letters(edit letters: List<Letter>, char: Char) {
  match kind_of(char) {
    :open => letters.extend([Letter.consonant, :vowel])
    :closed => letters.extend([Letter.consonant, :vowel, :consonant])
    :initial | :final => letters.push(:consonant)
    :medial => letters.push(:vowel)
    :alone(letter) => letters.push(letter)
    :other => if unicode.category(char) is not :format | :nonspacing_mark | :spacing_mark {
      letters.push(:other)
    }
  }
}

// What a grapheme is. A closed block has a final.
type Shape = open_block | closed_block | alone | other

fn shape_of(grapheme: Str) -> Shape {
  var shape = Shape.other, has_initial = false
  for char in grapheme.chars {
    match kind_of(char) {
      :alone(_) => return :alone
      :closed => return :closed_block
      :final if shape is :open_block => return :closed_block
      :open => shape = :open_block
      :medial if has_initial => shape = :open_block
      :initial => has_initial = true
      else => {}
    }
  }

  shape
}

// Whether two neighbors are apart even if their letters could make one syllable, as in 아ㅋ.
table are_apart(left: Shape, right: Shape) -> Bool {
  :open_block or :closed_block | :alone                       => true
  :alone or :closed_block      | :open_block or :closed_block => true
  _                            | _                            => false
}

// Whether the letter at `at` is in the same syllable as the one before it. As in Old Hangul, a
// syllable may have three initials, three vowels and three finals.
pub fn continues_syllable(letters: [Letter], at: Int) -> Bool {
  for start in at - 3..at {
    if opens_filled_syllable(letters, start) { return true }
  }

  match (letters.get(at - 1), letters.get(at)) {
    (some(:consonant), some(:vowel)) => true
    (some(:vowel), some(:vowel)) => letters.get(at - 2) == :consonant  // as in ㄱㅗㅏ
      or (letters.get(at - 2) == :vowel and letters.get(at - 3) == :consonant)
    (some(:vowel | :consonant), some(:consonant)) => takes_consonant(letters, at)
    else => false
  }
}

fn takes_consonant(letters: [Letter], at: Int) -> Bool {
  // As on a keyboard, a consonant that has a vowel after it isn't a final.
  for finals in 0..=3 {
    earlier = letters.get(at - 1 - finals)
    if earlier == :vowel { return finals < 3 and letters.get(at + 1) != :vowel }
    if earlier != :consonant { break }
  }

  // With no vowel before them, consonants are the initials of the next, as in ㅂㅅㄱㅜㄹ.
  letters.get(at + 1) == :vowel
    or (letters.get(at + 1) == :consonant and letters.get(at + 2) == :vowel)
}

// KS X 1001, the character set of EUC-KR, writes a syllable that it lacks as a filler and three
// letters, with a second filler in place of a missing final. Converters often leave those as they
// are.
fn opens_filled_syllable(letters: [Letter], start: Int) -> Bool {
  letters.get(start) == :filler
    and letters.get(start + 1) == :consonant
    and letters.get(start + 2) == :vowel
    and letters.get(start + 3) is some(:consonant | :filler)
}

// Rule 1, for a syllable that's spelled out from `start` up to `end`, whatever is around it.
pub proof fn spelled_syllable_is_whole(letters: [Letter], start: Size, end: Size) {
  require start < end <= letters.size
  require is_typed(letters, start, end) or is_filled(letters, start, end)
  claim every at in start + 1..end { continues_syllable(letters, at) }
}

// One to three consonants, one to three vowels, and up to three more consonants. A keyboard would
// give the last of those to a vowel after it, and the first of several to a syllable before it.
spec fn is_typed(letters: [Letter], start: Int, end: Int) -> Bool {
  any initials in 1..=3 {
    any vowels in 1..=3 {
      finals = start + initials + vowels
      finals <= end <= finals + 3
        and (every at in start..start + initials { letters.get(at) == :consonant })
        and (every at in start + initials..finals { letters.get(at) == :vowel })
        and (every at in finals..end { letters.get(at) == :consonant })
        and (initials == 1 or letters.get(start - 1) is not some(:consonant | :vowel))
        and (end == finals or letters.get(end) != :vowel)
    }
  }
}

spec fn is_filled(letters: [Letter], start: Int, end: Int) -> Bool {
  end == start + 4
    and letters.get(start) == :filler
    and letters.get(start + 1) == :consonant
    and letters.get(start + 2) == :vowel
    and (letters.get(start + 3) == :consonant or letters.get(start + 3) == :filler)
}
