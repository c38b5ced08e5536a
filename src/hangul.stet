// Korean syllables that Unicode doesn't hold together.
//
// A grapheme is already a whole syllable if it's precomposed (한), written in conjoining jamo as in
// NFD and Old Hangul, or a mix of the two. But a syllable can also be spelled in stand-alone
// letters (ㅎㅏㄴ), in full or half width, and each of those is a grapheme of its own.

pub type Letter = consonant | vowel | filler | other

pub fn letter_in(grapheme: Str) -> Letter {
  for char in grapheme.chars {
    match Int(char) {
      0x3131..=0x314E | 0x3165..=0x3186 | 0xFFA1..=0xFFBE => return :consonant
      0x314F..=0x3163 | 0x3187..=0x318E | 0xFFC2..=0xFFDC => return :vowel
      0x3164 | 0xFFA0 => return :filler
      else => {}
    }
  }

  :other
}

// Whether the letter at `at` is in the same syllable as the one before it.
pub fn continues_syllable(letters: [Letter], at: Int) -> Bool {
  for start in at - 3..at {
    if opens_filled_syllable(letters, start) { return true }
  }

  // As on a keyboard, a consonant that has a vowel after it begins the next syllable.
  ends_syllable = letters.get(at + 1) != :vowel
  match (letters.get(at - 1), letters.get(at)) {
    (some(:consonant), some(:vowel)) => true
    (some(:vowel), some(:vowel)) => letters.get(at - 2) == :consonant  // as in ㄱㅗㅏ
    (some(:vowel), some(:consonant)) => ends_syllable
    (some(:consonant), some(:consonant)) => ends_syllable and letters.get(at - 2) == :vowel
    else => false
  }
}

// KS X 1001, the character set of EUC-KR, writes a syllable that it lacks as a filler and three
// letters, with a second filler in place of a missing final. Converters often leave those as they
// are.
fn opens_filled_syllable(letters: [Letter], start: Int) -> Bool {
  letters.get(start) == :filler
    and letters.get(start + 1) == :consonant
    and letters.get(start + 2) == :vowel
    and letters.get(start + 3) is some(:consonant | :filler)
}

// Rule 1, for a syllable that's spelled out from `start` up to `end`, whatever is around it.
pub proof fn spelled_syllable_is_whole(letters: [Letter], start: Size, end: Size) {
  require start < end <= letters.size
  require is_typed(letters, start, end) or is_filled(letters, start, end)
  claim every at in start + 1..end { continues_syllable(letters, at) }
}

// One to three consonants, one to three vowels, and up to three more consonants. A keyboard would
// give the last of those to a vowel after it, and the first of several to a syllable before it.
spec fn is_typed(letters: [Letter], start: Int, end: Int) -> Bool {
  any initials in 1..=3 {
    any vowels in 1..=3 {
      finals = start + initials + vowels
      finals <= end <= finals + 3
        and (every at in start..start + initials { letters.get(at) == :consonant })
        and (every at in start + initials..finals { letters.get(at) == :vowel })
        and (every at in finals..end { letters.get(at) == :consonant })
        and (initials == 1 or letters.get(start - 1) is not some(:consonant | :vowel))
        and (end == finals or letters.get(end) != :vowel)
    }
  }
}

spec fn is_filled(letters: [Letter], start: Int, end: Int) -> Bool {
  end == start + 4
    and letters.get(start) == :filler
    and letters.get(start + 1) == :consonant
    and letters.get(start + 2) == :vowel
    and (letters.get(start + 3) == :consonant or letters.get(start + 3) == :filler)
}
