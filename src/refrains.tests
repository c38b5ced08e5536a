import ./spans { Span }

// Each character is a line, and a space is a blank one. Capitals are refrains, and E is F with a
// full stop.
fn lines_of(poem: Str) -> List<Line> {
  List.filled_by(poem.size, number => {
    (span, written) = (Span { start: number, end: number + 1 }, poem[number..number + 1])
    Line { number, span, written, wording: written.trim().replace("E", "F") }
  })
}

// Returns `before` with each capital replaced by its new position, or by a dot if it has none.
fn followed(before: Str, after: Str) -> Text {
  moves = Map.of_pairs(same_lines(lines_of(before), lines_of(after)))
  var shown = ""
  for at, char in before.char_list() {
    shown += if char is 'A'..='Z' { moves.get(at).map(to => "{to}") else "." } else { "{char}" }
  }

  shown
}

test "a copy goes with its stanza, wherever that goes" {
  expect followed("aF bF", "bF aF") == "a4 b1"
  expect followed("aF bF", "bF cF") == "a. b1"
  expect followed("aF bF c", "aF c") == "a1 b. c"
  expect followed("aF Fb", "a Fb") == "a. 2b"
  expect followed("axF", "ayF zF") == "ax2"
}

test "a copy that's gone from its stanza isn't found in a new one" {
  expect followed("aF bF", "ax yF bF") == "a. b7"
  expect followed("ax yF bF", "aF bF") == "ax y. b4"
  expect followed("a F", "a Fx F") == "a ."
}

test "without blank lines, a copy follows a distinct line unless another disagrees" {
  expect followed("aFbF", "bFcF") == "a.b1"
  expect followed("FaFb", "FxFa") == "2a.b"
  expect followed("aF", "aFbF") == "a1"
  expect followed("a F", "a F b F") == "a 2"
  expect followed("aFb", "aFxFb") == "a.b"
  expect followed("aFbFcF", "bFaFcF") == "a.b.c5"
}

test "a copy stays when the lines beside it are reordered, and doesn't follow one that leaves" {
  expect followed("abF cF", "baF cF") == "ab2 c5"
  expect followed("abFcd eF", "baFdc eF") == "ab2cd e7"
  expect followed("abF cF", "aF cbF") == "ab. c."
}

test "a copy stays when only the blank lines around it change" {
  expect followed("aF bF", "a F b F") == "a2 b6"
  expect followed("aF b", "a Fb") == "a2 b"
  expect followed("aFF b", "aF Fb") == "a13 b"
}

test "a copy that moves within its stanza isn't taken for the next one's" {
  expect followed("aF bF", "Fa Fb") == "a. b."
}

test "copies that nothing tells apart are matched in order, unless one came or went" {
  expect followed("wF xF", "yyF zF") == "w2 x5"
  expect followed("aFF", "aFx") == "a1."
  expect followed("FGFGF", "FGFG") == "0123."
  expect followed("aFF", "aF") == "a.."
  expect followed("xF aF", "yF zF aF") == "x. a7"
}

test "punctuation says which copy came or went, but doesn't outweigh a distinct line" {
  expect followed("aFE", "aE") == "a.1"
  expect followed("aE", "aFxE") == "a1"
  expect followed("aEb", "aFxEb") == "a.b"
}

test "among lines that moved, a new stanza has a cut one's copy only in just the same place" {
  expect followed("a xF bF c d", "a yF bF d c") == "a x3 b6 c d"
  expect followed("a xF bF", each("yF bF a", "bF a yF")).starts_with("a x. b")
}

type Letter = Int where 0 <= it < 7

fn lines_in(letters: [Letter]) -> List<Line> {
  lines_of(letters.map(at => " EFGabc"[at..at + 1]).join(""))
}

test "a pair has one wording, and no line is in two" (a: [Letter], b: [Letter]) {
  (before, after) = (lines_in(a), lines_in(b))
  pairs = same_lines(before, after)
  expect pairs.all(((i, j)) => not before[i].is_blank() and before[i].wording == after[j].wording)
  expect Set.of(pairs.map(pair => pair.0)).size == pairs.size
  expect Set.of(pairs.map(pair => pair.1)).size == pairs.size
}
