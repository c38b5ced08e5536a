import tasks
import unicode
import server/scenarios
import ./scenes { at_desk, Desk, korean, mark, refusal }

with scenarios

test "a revision moves the notes that it leaves alone, and flags the others" {
  at_desk(desk => {
    moon = desk.note(desk.ko, "image", 0, 5, `{"of":"moon"}`)
    river = desk.note(desk.ko, "image", 6, 7)
    english = desk.note(desk.en, "image", 16, 21)
    revised = desk.revise(desk.ko, 1, "밤\n달이 환한\n강을 건너시네")
    expect revised.int_at("kept") == 1 and revised.int_at("flagged.size") == 1
    expect moon.ends_with(revised.text_at("flagged.0"))
    expect desk.place_of(river) == "강 at 8 in 2, null"
    expect desk.place_of(moon) == `달이 밝은 at 0 in 1, "changed"`
    expect desk.place_of(english) == "river at 16 in 1, null"
    expect desk.client.get("{desk.ko}?revision=1").text_at("body") == korean

    // It stays flagged, even through an edit or a return to the old words, until it's placed.
    expect desk.revise(desk.ko, 2, korean).int_at("flagged.size") == 0
    expect desk.client.put("{moon}/fields", `{"fields":{"of":"light"}}`).text_at("flag")
      == "changed"
    expect refusal(desk.move(moon, 0, 2, revision: 1)) == "409 wrong_revision"
    expect desk.move(moon, 0, 2, revision: 3).text_at("fields.of") == "light"
    expect desk.place_of(moon) == "달이 at 0 in 3, null"
  })
}

test "changing a text from NFC to NFD flags nothing" {
  at_desk(desk => {
    crossing = desk.note(desk.ko, "image", 3, 8)
    expect desk.revise(desk.ko, 1, unicode.nfd(korean)).int_at("kept") == 1
    expect desk.place_of(crossing) == unicode.nfd("밝은\n강을 at 3 in 2, null")
  })
}

test "adding a final consonant changes the syllable, though in NFD it only adds bytes" {
  at_desk(desk => {
    expect desk.revise(desk.ko, 1, unicode.nfd("다")).status() == 201
    note = desk.note(desk.ko, "image", 0, 1, revision: 2)
    expect desk.revise(desk.ko, 2, unicode.nfd("달")).int_at("kept") == 0
    expect desk.client.get(note).text_at("flag") == "changed"
  })
}

test "a note whose container is flagged waits for it, and the layer is reopened" {
  at_desk(desk => {
    first = desk.note(desk.ko, "line", 0, 5)
    _ = desk.note(desk.ko, "line", 6, 13)
    (moon, river) = (desk.note(desk.ko, "word", 0, 2), desk.note(desk.ko, "word", 6, 8))
    expect desk.client.put("{desk.ko}/layers/word/finished", "").status() == 204

    _ = desk.revise(desk.ko, 1, "아 달이 환한\n강을 건너시네")
    expect desk.place_of(moon) == `달이 at 2 in 2, "stranded"`
    expect desk.place_of(river) == "강을 at 8 in 2, null"
    expect desk.client.get("{desk.ko}/layers/word").body
      == `{"revision":2,"finished":false,"flagged":1,"gaps":[]}`
    expect refusal(desk.client.put("{desk.ko}/layers/word/finished", "")) == "409 needs_review"

    expect refusal(desk.move(moon, 2, 4, revision: 2)) == "409 not_nested"
    expect desk.move(first, 0, 7, revision: 2).status() == 200
    expect desk.move(moon, 2, 4, revision: 2).status() == 200
    expect desk.client.put("{desk.ko}/layers/word/finished", "").status() == 204
  })
}

// Marks these spans of a new text as images, and revises it. Then it says of each note where it's
// kept, or how it's flagged and what it's offered.
fn Desk.outcomes(self, before: Str, spans: [(Int, Int)], after: Str) -> List<Text> {
  text = @text(before, poem: @new_poem())
  marked = spans.map(((start, end)) => mark(@client, text, "image", start, end))
  expect @revise(text, 1, after).status() == 201
  flagged = @flagged_on(text)
  marked.map(was => {
    now = @client.get(@note_path(was.text_at("id")))
    expect unicode.nfc(now.text_at("quote")) == unicode.nfc(was.text_at("quote"))
    if flagged.first_where(note => note.id == was.text_at("id")) is some(note) {
      expect now.int_at("revision") == 1 and now.int_at("start") == was.int_at("start")
      offer = note.suggestion.map(it => "{it.kind} {it.start} to {it.end}") else "null"
      return "{now.text_at("flag")}, {offer}"
    }

    expect now.int_at("revision") == 2 and now.json_at("flag") == "null"
    "kept {now.int_at("start")} to {now.int_at("end")}"
  })
}

// Whether a note is kept at this place, or is flagged and is offered this place or none.
fn is_true_to(outcome: Str, place: Str) -> Bool {
  outcome.ends_with(" {place}") or outcome == "changed, null"
}

const two_moons = "the pale moon,\nthe red moon."

test "lines that swap places, but not their capitals or punctuation, don't swap notes" {
  at_desk(desk => {
    swapped = "the red moon,\nthe pale moon."
    found = desk.outcomes(two_moons, [(9, 13), (23, 27)], swapped)
    expect is_true_to(found[0], "23 to 27") and is_true_to(found[1], "8 to 12")
    capitalized = desk.outcomes("Pale moon\nred moon", [(5, 9)], "Red moon\npale moon")
    expect is_true_to(capitalized[0], "14 to 18")
  })
}

test "a line that's edited where it stands keeps its notes" {
  at_desk(desk => {
    expect desk.outcomes(two_moons, [(9, 13), (23, 27)], "The pale moon;\nthe red moon!")
      == ["kept 9 to 13", "kept 23 to 27"]
    expect desk.outcomes(two_moons, [(9, 13), (23, 27)], "the white moon,\nthe red moon.")
      == ["kept 10 to 14", "kept 24 to 28"]
  })
}

test "a note that would end up inside another word is flagged, but can be placed there" {
  at_desk(desk => {
    text = desk.text("as he goes")
    (he, goes) = (desk.note(text, "image", 3, 5), desk.note(text, "image", 6, 10))
    expect desk.revise(text, 1, "as she goes").status() == 201
    expect desk.place_of(he) == `he at 3 in 1, "changed"`
    expect desk.place_of(goes) == "goes at 7 in 2, null"

    expect desk.move(he, 4, 6, revision: 2).status() == 200
    expect desk.place_of(he) == "he at 4 in 2, null"
    expect desk.outcomes("to me", [(3, 5)], "to home") == ["changed, reworded 3 to 7"]
  })
}

test "a line that would end inside a word is flagged, and strands its words" {
  (revised, line_place, word_place) = each(
    ("I shed a teardrop", `I shed a tear at 0 in 1, "changed"`, `shed at 2 in 2, "stranded"`),
    ("I shed a tear.", "I shed a tear at 0 in 2, null", "shed at 2 in 2, null"),
  )

  at_desk(desk => {
    text = desk.text("I shed a tear")
    (line, word) = (desk.note(text, "line", 0, 13), desk.note(text, "word", 2, 6))
    expect desk.revise(text, 1, revised).status() == 201
    expect desk.place_of(line) == line_place and desk.place_of(word) == word_place
  })
}

test "a syllable's note is flagged only for an edge that's newly inside a word" {
  at_desk(desk => {
    for (before, after, outcome) in [
      ("달이 뜬다", "달은 뜬다", "kept 0 to 1"),
      ("달이 뜬다", "달 뜬다", "kept 0 to 1"),
      ("달이 뜬다", "반달이 뜬다", "changed, reworded 0 to 2"),
      ("달 뜬다", "달이 뜬다", "changed, reworded 0 to 2"),
    ] {
      for first in [unicode.nfc(before), unicode.nfd(before)] {
        for second in [unicode.nfc(after), unicode.nfd(after)] {
          expect desk.outcomes(first, [(0, 1)], second) == [outcome]
        }
      }
    }
  })
}

const spring = "spring comes\nflowers bloom"
const summer = "summer burns\nflowers bloom"

test "a refrain's note goes with its stanza or is flagged, when stanzas change places" {
  first = "{spring}\nby the gate"
  middle = "summer burns\nrivers dry\nin the field"
  last = "autumn comes\nflowers bloom\non the hill"
  (before, after) = ("{first}\n\n{middle}\n\n{last}", "{last}\n\n{middle}\n\n{first}")
  at_desk(before, [("stanza", `{}`), ("image", `{}`), ("word", `{"nests_in":"stanza"}`)], desk => {
    expect is_true_to(desk.outcomes(before, [(13, 20)], after)[0], "91 to 98")

    for (start, end) in [(0, 38), (40, 76), (78, 116)] {
      _ = desk.note(desk.en, "stanza", start, end)
    }

    flowers = desk.note(desk.en, "word", 13, 20)
    expect desk.revise(desk.en, 1, after).status() == 201
    accepting = `{"revision":2,"accept_unchanged":true}`
    expect desk.client.post("{desk.en}/review", accepting).status() == 200
    expect desk.place_of(flowers) is "flowers at 91 in 2, null" | `flowers at 13 in 1, "changed"`
  })
}

test "two couplets that change places don't swap their refrain's notes" {
  at_desk(desk => {
    found = desk.outcomes("{spring}\n\n{summer}", [(13, 26), (41, 54)], "{summer}\n\n{spring}")
    expect is_true_to(found[0], "41 to 54") and is_true_to(found[1], "13 to 26")
  })
}

test "cutting one stanza and adding another doesn't shift a refrain's notes along" {
  cut = "{spring}\nflowers fall\nby the gate"
  untouched = "{summer}\nflowers fall\nin the field"
  added = "autumn comes\nflowers bloom\nflowers fall\non the hill"
  at_desk(desk => {
    expect desk.outcomes("{cut}\n\n{untouched}", [(13, 26), (66, 79)], "{untouched}\n\n{added}")
      == ["changed, null", "kept 13 to 26"]

    expect desk.outcomes(
      "spring comes\n\nflowers bloom\n\nsummer burns\n\nflowers bloom",
      [(14, 27), (43, 56)],
      "summer burns\n\nflowers bloom\n\nautumn falls\n\nflowers bloom",
    ) == ["changed, null", "kept 14 to 27"]
  })
}

test "adding a stanza keeps the notes on the refrain before it" {
  at_desk(desk => {
    expect desk.outcomes(spring, [(13, 20), (13, 26)], "{spring}\n\n{summer}")
      == ["kept 13 to 20", "kept 13 to 26"]
  })
}

test "rewording the lines around a refrain flags nothing on it" {
  reworded = "spring arrives\nflowers bloom\n\nsummer blazes\nflowers bloom"
  at_desk(desk => {
    expect desk.outcomes("{spring}\n\n{summer}", [(13, 26), (41, 54)], reworded)
      == ["kept 15 to 28", "kept 44 to 57"]
  })
}

test "a line that's repunctuated is offered its place, whatever happened to the line before" {
  at_desk(desk => {
    expect desk.outcomes(
      "the pale moon\nrises slowly",
      [(0, 13), (14, 26)],
      "the pale moon,\nRises slowly",
    ) == ["kept 0 to 13", "changed, reworded 15 to 27"]

    expect desk.outcomes(
      "the pale moon,\nrises slowly,\nover the sea.",
      [(0, 14), (15, 28), (29, 42)],
      "The pale moon\nRises slowly\nOver the sea",
    ) == ["0 to 13", "14 to 26", "27 to 39"].map(place => "changed, reworded {place}")
  })
}

test "an apostrophe between letters is part of the word, but a hyphen or a quotation mark isn't" {
  at_desk(desk => {
    for (before, start, end, after, outcome) in [
      ("I can go", 2, 5, "I can't go", "changed, reworded 2 to 7"),
      ("I can go", 2, 5, "I can’t go", "changed, reworded 2 to 7"),
      ("at clock time", 3, 8, "at o'clock time", "changed, reworded 3 to 10"),
      ("I can't go", 2, 5, "I can't stay", "kept 2 to 5"),
      ("the moon rises", 4, 8, "the 'moon' rises", "kept 5 to 9"),
      ("the moon rises", 4, 8, "the moon-flower rises", "kept 4 to 8"),
    ] {
      expect desk.outcomes(before, [(start, end)], after) == [outcome]
    }
  })
}

// The next four tests show limits that README.md or NOTES.md gives.

test "a note can land on an equal word when phrases swap within a line, or lines swap and join" {
  at_desk(desk => {
    expect desk.outcomes("the pale moon, the red moon.", [(9, 13)], "the red moon, the pale moon.")
      == ["kept 8 to 12"]
    expect desk.outcomes("the pale moon\nthe red moon", [(9, 13)], "the red moon the pale moon")
      == ["kept 8 to 12"]
  })
}

test "a soft hyphen or a word joiner ends a word" {
  at_desk(desk => {
    expect desk.outcomes("the moon rises", [(4, 8)], "the moon\u{AD}light rises") == ["kept 4 to 8"]
    expect desk.outcomes("달 뜬다", [(0, 1)], "달\u{2060}이 뜬다") == ["kept 0 to 1"]
  })
}

test "deleting the word at a note's edge may leave no suggestion, and a guess may take in a line" {
  at_desk(desk => {
    expect desk.outcomes("the pale moon rises", [(4, 13), (0, 8)], "the moon rises")
      == ["changed, null", "changed, null"]

    longer = "night falls\nthe moon rises\nand the sea is still"
    expect desk.outcomes("night falls\nthe moon rises,", [(12, 27)], longer)
      == ["changed, reworded 12 to 47"]
  })
}

test "a line that's only in a cut stanza and a new one counts as having moved" {
  kept = "summer burns\nrivers dry"
  (before, after) = ("{spring}\n\n{kept}", "{kept}\n\nautumn comes\nflowers bloom")
  at_desk(desk => {
    expect desk.outcomes(before, [(13, 26), (41, 51)], after)
      == ["changed, moved 38 to 51", "kept 13 to 23"]
  })
}

test "a note that races a revision is carried or refused, and one of two revisions wins" {
  at_desk(desk => {
    statuses = simulate(only: [], () => tasks.map_index(3, i => {
      if i == 0 { return mark(desk.client, desk.ko, "image", 6, 7).status() }
      desk.revise(desk.ko, 1, "밤".repeat(i) + "\n" + korean).status()
    }))

    expect statuses[1..].sorted() == [201, 409]
    saved = desk.client.get("{desk.ko}/notes")
    if statuses[0] == 201 {
      expect saved.text_at("items.0.quote") == "강" and saved.int_at("items.0.revision") == 2
    } else {
      expect statuses[0] == 409 and saved.int_at("items.size") == 0
    }
  })
}

test "whatever fails, a revision and its notes are saved together, and only once" {
  at_desk(desk => {
    river = desk.note(desk.ko, "image", 6, 7)
    keyed = Desk { ..desk, client: desk.client.with_header("idempotency-key", "k") }
    reply = simulate(() => keyed.revise(desk.ko, 1, "밤\n" + korean))

    is_saved = desk.client.get(desk.ko).int_at("revision") == 2
    if reply.end is :status(201) { expect is_saved }
    expect desk.place_of(river)
      == if is_saved { "강 at 8 in 2, null" } else { "강 at 6 in 1, null" }
    expect keyed.revise(desk.ko, 1, "밤\n" + korean).int_at("revision") == 2
  })
}

// The test below sends generated edits to the real server. It judges only what the server replies,
// by the rules in NOTES.md.
type Small = Int where 0 <= it < 8
type Piece = moon | river | space | line_break

type Step =
  | add(LayerName, Small, Small)
  | move(Small, Small, Small)
  | delete(Small)
  | splice(Small, Small, List<Piece>, Bool)

type LayerName = line | word | image

data Seen is Json {
  id: Text,
  layer: Text,
  revision: Int,
  start: Int,
  end: Int,
  quote: Text,
  flag: Text?,
}

data SeenPage is Json { items: List<Seen> }

fn notes_on(desk: Desk) -> List<Seen> {
  json.decode<SeenPage>(desk.client.get("{desk.ko}/notes").body).items
}

fn expect_sound(seen: [Seen], revision: Int, characters: [Text]) {
  placed = seen.filter(note => note.flag is none)
  for note in placed {
    expect note.revision == revision
    expect unicode.nfc(note.quote) == characters[note.start..note.end].join("")
    if note.layer == "word" {
      expect placed.any(
        line => line.layer == "line" and line.start <= note.start and note.end <= line.end
      )
    }

    for other in placed {
      if other.id == note.id or other.layer != note.layer or note.layer == "image" { continue }
      expect other.end <= note.start or note.end <= other.start
    }
  }
}

test "no history of edits changes what a note covers, or breaks a layer's rules" (
  steps: List<Step>,
) {
  set_time_limit(5m)
  at_desk(desk => {
    var characters = korean.char_list().map(char => "{char}"), revision = 1
    for (layer, start, end) in [("line", 0, 5), ("line", 6, 13), ("word", 0, 2), ("word", 6, 8)] {
      _ = desk.note(desk.ko, layer, start, end)
    }

    for step in steps.first_items(20) {
      before = notes_on(desk)
      paths = before.map(note => desk.note_path(note.id))
      match step {
        :add(layer, start, size) => expect mark(
          desk.client,
          desk.ko,
          layer.name,
          start,
          start + size,
          revision: revision,
        ).status() < 500
        :move(note, start, size) => expect desk.move(
          paths.get(note) else continue,
          start,
          start + size,
          revision,
        ).status() < 500
        :delete(note) =>
          expect desk.client.delete(paths.get(note) else continue).status() is 204 | 409
        :splice(at, removed, pieces, is_decomposed) => {
          from = min(at, characters.size - 1)
          added = pieces.first_items(4).map(piece => copy ["달", "강", " ", "\n"][Int(piece)])
          characters =
            characters[..from] + added + characters[min(from + removed, characters.size - 1)..]
          body = if is_decomposed { unicode.nfd(characters.join("")) } else { characters.join("") }
          revision = desk.revise(desk.ko, revision, body).int_at("revision")

          // Even a flagged note still shows what it covered.
          expect notes_on(desk).map(note => unicode.nfc(note.quote))
            == before.map(note => unicode.nfc(note.quote))
        }
      }

      expect_sound(notes_on(desk), revision, characters)
    }
  })
}
