import ./spans { Span }

// Each character is a line, and a space is a blank one. Capitals are refrains, and E is F with a
// full stop.
fn lines_of(poem: Str) -> List<Line> {
  List.filled_by(poem.size, number => {
    (span, written) = (Span { start: number, end: number + 1 }, poem[number..number + 1])
    Line { number, span, written, wording: written.trim().replace("E", "F") }
  })
}

// Returns `before` with each capital replaced by its new position, or by a dot if it has none.
fn followed(before: Str, after: Str) -> Text {
  moves = Map.of_pairs(same_lines(lines_of(before), lines_of(after)))
  var shown = ""
  for at, char in before.char_list() {
    shown += if char is 'A'..='Z' { moves.get(at).map(to => "{to}") else "." } else { "{char}" }
  }

  shown
}

test "a copy goes with its stanza, wherever that goes" {
  expect followed("aF bF", "bF aF") == "a4 b1"
  expect followed("aF bF", "bF cF") == "a. b1"
  expect followed("aF bF c", "aF c") == "a1 b. c"
  expect followed("aF Fb", "a Fb") == "a. 2b"
  expect followed("axF", "ayF zF") == "ax2"
}

test "a copy that's gone from its stanza isn't found in a new one" {
  expect followed("aF bF", "ax yF bF") == "a. b7"
  expect followed("ax yF bF", "aF bF") == "ax y. b4"
  expect followed("a F", "a Fx F") == "a ."
}

test "without blank lines, a copy follows a distinct line unless another disagrees" {
  expect followed("aFbF", "bFcF") == "a.b1"
  expect followed("FaFb", "FxFa") == "2a.b"
  expect followed("aF", "aFbF") == "a1"
  expect followed("a F", "a F b F") == "a 2"
  expect followed("aFb", "aFxFb") == "a.b"
  expect followed("aFbFcF", "bFaFcF") == "a.b.c5"
}

test "a copy stays when the lines beside it are reordered, and doesn't follow one that leaves" {
  expect followed("abF cF", "baF cF") == "ab2 c5"
  expect followed("abFcd eF", "baFdc eF") == "ab2cd e7"
  expect followed("abF cF", "aF cbF") == "ab. c."
}

test "a copy stays when only the blank lines around it change" {
  expect followed("aF bF", "a F b F") == "a2 b6"
  expect followed("aF b", "a Fb") == "a2 b"
  expect followed("aFF b", "aF Fb") == "a13 b"
}

test "a copy that moves within its stanza isn't taken for the next one's" {
  expect followed("aF bF", "Fa Fb") == "a. b."
}

test "copies that nothing tells apart are matched in order, unless one came or went" {
  expect followed("wF xF", "yyF zF") == "w2 x5"
  expect followed("aFF", "aFx") == "a1."
  expect followed("FGFGF", "FGFG") == "0123."
  expect followed("aFF", "aF") == "a.."
  expect followed("xF aF", "yF zF aF") == "x. a7"
}

test "punctuation says which copy came or went, but doesn't outweigh a distinct line" {
  expect followed("aFE", "aE") == "a.1"
  expect followed("aE", "aFxE") == "a1"
  expect followed("aEb", "aFxEb") == "a.b"
}

test "among lines that moved, a new stanza has a cut one's copy only in just the same place" {
  expect followed("a xF bF c d", "a yF bF d c") == "a x3 b6 c d"
  expect followed("a xF bF", each("yF bF a", "bF a yF")).starts_with("a x. b")
}

// Returns the pairs that the first pass finds, and the stretches that the second begins from.
fn first_pass(before: Str, after: Str) -> (List<Pair>, Stretches) {
  (old_lines, new_lines) = (lines_of(before), lines_of(after))
  distinct = distinct_lines(old_lines, new_lines)
  stanzas = whole_stanzas(old_lines, new_lines, distinct)
  stretches = Stretches(old_lines, new_lines, distinct, stanzas)
  (distinct, stretches)
}

test "each pass finds what the small poems in refrains.stet say" {
  (distinct, shifted) = first_pass("aF bF", "bF cF")
  expect distinct == [(3, 0)] and by_neighbors(shifted) == [(4, 1)]
  expect by_neighbors(first_pass("aF bF", "a F b F").1) == []

  // Without homes, the third pass would take the first stanza's copy for the second's.
  (before, after) = (lines_of("aF bF"), lines_of("Fa Fb"))
  (known, turned) = first_pass("aF bF", "Fa Fb")
  expect by_position(Stretches(before, after, known, [])) == [(1, 3)]
  expect across_blank_lines(before, after, known, turned) == []
}

test "stanzas, bounds, ranks and copies are as the small poems in refrains.stet say" {
  (before, after) = (lines_of("aF bF c"), lines_of("aF bFc"))
  expect whole_stanzas(before, after, distinct_lines(before, after)) == [(0, 0)]

  first = first_pass("aF bF", "aF bF").1.before[0]
  expect first.above.line == 0 and first.below == Bound { stanza: 0, is_above: false, line: none }
  expect first_pass("aFxbcF", "abc").1.before.map(it => (it.lines.size, it.rank))
    == [(2, 1), (1, 3)]

  swapped = first_pass("aFbc eF", "aFcb eF").1
  below_a = Bound { stanza: 0, is_above: true, line: 0 }
  expect copies_by_neighborhood(swapped.before, swapped.after).has(:beside(below_a, none))
  expect by_neighbors(swapped).has((1, 1))

  reordered = first_pass("abFcd eF", "baFdc eF").1
  expect copies_by_neighborhood(reordered.before, reordered.after).has(:ranked(0, 2))

  grown = first_pass("aF", "aFxF").1
  expect are_settled(copies_by_neighborhood(grown.before, grown.after).values()[0])
  new_copies = copies_by_neighborhood(grown.after, grown.before).values()[0]
  expect new_copies.map(it => it.touches_distinct) == [true, false]
  expect by_neighbors(grown) == [(1, 1)]
}

type Letter = Int where 0 <= it < 7

fn lines_in(letters: [Letter]) -> List<Line> {
  lines_of(letters.map(at => " EFGabc"[at..at + 1]).join(""))
}

test "a pair has one wording, and no line is in two" (a: [Letter], b: [Letter]) {
  (before, after) = (lines_in(a), lines_in(b))
  pairs = same_lines(before, after)
  expect pairs.all(((i, j)) => not before[i].is_blank() and before[i].wording == after[j].wording)
  expect Set.of(pairs.map(pair => pair.0)).size == pairs.size
  expect Set.of(pairs.map(pair => pair.1)).size == pairs.size
}
