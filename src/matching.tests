import ./drawing {
  characters_of, line_count, LineNumber, Piece, Poem, Selection, Setting, shuffled,
}

// Returns `before` with a dot for each character that isn't matched, and a bar between runs that
// were neighbors.
fn kept(before: Str, after: Str) -> Text {
  characters = verse.Verse(before).characters()
  var shown = "", done = 0
  for run in unchanged_runs(characters, verse.Verse(after).characters()) {
    shown += if run.before == done and done > 0 { "|" } else { ".".repeat(run.before - done) }
    shown += characters[run.before..run.before + run.size].join("")
    done = run.before + run.size
  }

  shown + ".".repeat(characters.size - done)
}

test "a new line leaves the others whole, even if it begins like one of them" {
  expect kept("the moon\nthe sun", "the moon\nthe sea\nthe sun") == "the moon\n|the sun"
  expect kept("the moon", "the moon\nthe sun") == "the moon"
  expect kept("the moon\nthe sun", "the sun") == ".........the sun"
}

test "in a line that changed, the other words and the ends of a word are matched" {
  expect kept("달이 밝은 강", "달은 밝은 강") == "달. 밝은 강"
  expect kept("a pale moon rises", "one red moon rising") == "...... moon ris.."
  expect kept("moon", "stone") == "...."
}

test "when nothing says which repeat was deleted or added, none is matched" {
  expect kept("가시리\n가시리", "가시리") == "......."
  expect kept("a\n얄리\nb\n얄리\nc", "a\n얄리\nc") == "a\n........c"
  expect kept("so la la", "so la la la") == "so......"
  expect kept("달달", "달") == ".."
}

test "a refrain is matched if the lines around it say which it is" {
  expect kept("a\n얄리\nb\n얄리\nc", "a\n얄리\nb\nc") == "a\n얄리\nb\n...c"
  expect kept("a\n얄리\nb\n얄리\nc", "a\n얄라\nb\n얄리\nc") == "a\n얄.\nb\n얄리\nc"
}

test "the runs are in order, and have the same characters in both texts" (a: [Piece], b: [Piece]) {
  (before, after) = (characters_of(a), characters_of(b))
  var old_done = 0, new_done = 0
  for run in unchanged_runs(before, after) {
    expect run.size > 0 and run.before >= old_done and run.after >= new_done
    old_done = run.before + run.size
    new_done = run.after + run.size
    expect before[run.before..old_done] == after[run.after..new_done]
  }
}

test "a repeat isn't matched just because it's at the end of a text that changed" {
  expect kept("x\n얄리\n얄리", "y\n얄리") == "......."
  expect kept("x la la", "y la") == "......."
  expect kept("la la x", "la y") == "......."
}

test "deleting one of two equal stanzas matches neither, unless one has a distinct line" {
  ends = (each("", "a\n"), each("", "\na"))
  new_ends = (each("", "a\n", "b\n"), each("", "\na", "\nb"))
  (stanza, gap) = ("얄리 얄리\n얄라셩", each("\n", "\n\n"))
  before = ends.0 + stanza + gap + stanza + ends.1
  after = new_ends.0 + stanza + new_ends.1
  can_tell = gap == "\n\n" and before.count("a") == 1 and after.count("a") == 1
  found = kept(before, after)
  if can_tell and before.starts_with("a") and after.starts_with("a") {
    expect found.starts_with("a\n{stanza}") and found.count("얄") == 3
  } else if can_tell and before.ends_with("a") and after.ends_with("a") {
    expect found.ends_with("{stanza}\na") and found.count("얄") == 3
  } else {
    expect not found.contains("얄")
  }
}

test "a stanza that's left alone is matched, though more blank lines would be without it" {
  expect kept("a\n\nb\n\nc", "c\n\nd\n\ne") == "......c"
}

test "when one stanza moves, the refrains of those that it passes are matched" {
  expect kept("a\nx\ny\n\nb\nx\ny\n\nc\nx\ny", "b\nx\ny\n\nc\nx\ny\n\na\nx\ny")
    == ".......b\nx\ny\n\nc\nx\ny"
}

test "lines or words that change places aren't matched with each other" {
  expect kept("pale moon\nand\nso\nred moon", "red moon\nand\nso\npale moon")
    == "..........and\nso\n........"
  expect kept("달이 또 그 별이", "별이 또 그 달이") == "...또 그..."
}

test "however lines or words are reordered, a match stays with its own" (
  swaps: [(LineNumber, LineNumber)],
) {
  // Each is three characters, and begins and ends like some of the others.
  (middle, separator) = each((" ", "\n"), ("빛", " "))
  units =
    List.filled_by(line_count, i => ["달", "별"][i % 2] + middle + ["이", "은", "도", "을"][i / 2])
  order = shuffled(swaps)

  before = verse.Verse(units.join(separator)).characters()
  after = verse.Verse(order.map(i => copy units[i]).join(separator)).characters()
  for run in unchanged_runs(before, after) {
    for offset in 0..run.size {
      (from, to) = (run.before + offset, run.after + offset)
      if before[from] != separator { expect from == order[to / 4] * 4 + to % 4 }
    }
  }
}

test "a line is never matched with another, wherever it goes and however it's set there" (
  selections: (Selection, Selection),
  settings: [Setting; line_count],
  new_settings: [Setting; line_count]?,
) {
  (old_lines, new_lines) = (selections.0.lines(), selections.1.lines())
  before = Poem(old_lines, settings, ends_in_break: true)
  after = Poem(new_lines, new_settings else settings, ends_in_break: true)
  for run in unchanged_runs(before.verse.characters(), after.verse.characters()) {
    for offset in 0..run.size {
      (from, to) = (before.owners[run.before + offset], after.owners[run.after + offset])
      is_reworded = not new_lines.has(from) and not old_lines.has(to)
      expect from == to or is_reworded
    }
  }
}

test "moving a stanza break leaves the words of a changed line beside it matched" {
  expect kept("pale moon\n\na\nb\nc", "red moon\na\nb\n\nc").contains("moon")
}

test "a line that's edited where it stands is matched, even beside lines that moved" {
  expect kept("Pale moon,\nred moon.\nA dark night", "Red moon,\npale moon.\nA black night")
    .ends_with("k night")
  expect kept("Pale moon,\nand so\nred moon.", "Red moon,\nand so\npale moon.").contains("and so\n")
}

test "rewording one refrain leaves the rest of it matched, however the other is set" {
  other = each("la di.", "La di!")
  expect kept("la di,\nso\nla di.", "lo di,\nso\n{other}").starts_with("l. di,\nso\n")
}

test "a refrain isn't matched with a new line that takes its place" {
  expect kept("The moon,\nso\nThe moon,", "The sun;\nthe moon.\nso") == ".he moon.\nso.........."
}
