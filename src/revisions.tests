import tasks
import unicode
import server/scenarios
import ./scenes { at_desk, korean, mark, refusal }

test "a revision moves the notes that it leaves alone, and flags the others" with scenarios {
  at_desk(desk => {
    moon = desk.note(desk.ko, "image", 0, 5, `{"of":"moon"}`)
    river = desk.note(desk.ko, "image", 6, 7)
    english = desk.note(desk.en, "image", 16, 21)
    revised = desk.revise(desk.ko, 1, "밤\n달이 환한\n강을 건너시네")
    expect revised.int_at("kept") == 1 and revised.int_at("flagged.size") == 1
    expect moon.ends_with(revised.text_at("flagged.0"))
    expect desk.place_of(river) == "강 at 8 in 2, null"
    expect desk.place_of(moon) == `달이 밝은 at 0 in 1, "changed"`
    expect desk.place_of(english) == "river at 16 in 1, null"
    expect desk.client.get("{desk.ko}?revision=1").text_at("body") == korean

    // It stays flagged, even through an edit or a return to the old words, until it's placed.
    expect desk.revise(desk.ko, 2, korean).int_at("flagged.size") == 0
    expect desk.client.put("{moon}/fields", `{"fields":{"of":"light"}}`).text_at("flag")
      == "changed"
    expect refusal(desk.move(moon, 0, 2, revision: 1)) == "409 wrong_revision"
    expect desk.move(moon, 0, 2, revision: 3).text_at("fields.of") == "light"
    expect desk.place_of(moon) == "달이 at 0 in 3, null"
  })
}

test "changing a text from NFC to NFD flags nothing" with scenarios {
  at_desk(desk => {
    crossing = desk.note(desk.ko, "image", 3, 8)
    expect desk.revise(desk.ko, 1, unicode.nfd(korean)).int_at("kept") == 1
    expect desk.place_of(crossing) == unicode.nfd("밝은\n강을 at 3 in 2, null")
  })
}

test "adding a final consonant changes the syllable, though in NFD it only adds bytes"
    with scenarios {
  at_desk(desk => {
    expect desk.revise(desk.ko, 1, unicode.nfd("다")).status() == 201
    note = desk.note(desk.ko, "image", 0, 1, revision: 2)
    expect desk.revise(desk.ko, 2, unicode.nfd("달")).int_at("kept") == 0
    expect desk.client.get(note).text_at("flag") == "changed"
  })
}

test "a note whose container is flagged waits for it, and the layer is reopened" with scenarios {
  at_desk(desk => {
    first = desk.note(desk.ko, "line", 0, 5)
    _ = desk.note(desk.ko, "line", 6, 13)
    (moon, river) = (desk.note(desk.ko, "word", 0, 2), desk.note(desk.ko, "word", 6, 8))
    expect desk.client.put("{desk.ko}/layers/word/finished", "").status() == 204

    _ = desk.revise(desk.ko, 1, "아 달이 환한\n강을 건너시네")
    expect desk.place_of(moon) == `달이 at 2 in 2, "stranded"`
    expect desk.place_of(river) == "강을 at 8 in 2, null"
    expect desk.client.get("{desk.ko}/layers/word").body
      == `{"revision":2,"finished":false,"flagged":1,"gaps":[]}`
    expect refusal(desk.client.put("{desk.ko}/layers/word/finished", "")) == "409 needs_review"

    expect refusal(desk.move(moon, 2, 4, revision: 2)) == "409 not_nested"
    expect desk.move(first, 0, 7, revision: 2).status() == 200
    expect desk.move(moon, 2, 4, revision: 2).status() == 200
    expect desk.client.put("{desk.ko}/layers/word/finished", "").status() == 204
  })
}

// Marks one span of a new text, revises the text, and says where the note is.
fn after_revision(desk: scenes.Desk, before: Str, start: Int, end: Int, after: Str) -> Text {
  text = desk.text(before, poem: desk.new_poem())
  note = desk.note(text, "image", start, end)
  expect desk.revise(text, 1, after).status() == 201
  unicode.nfc(desk.place_of(note))
}

const two_moons = "the pale moon,\nthe red moon."

test "lines that swap places, but not their capitals or punctuation, don't swap notes"
    with scenarios {
  at_desk(desk => {
    swapped = "the red moon,\nthe pale moon."
    expect after_revision(desk, two_moons, 9, 13, swapped) is `moon at 9 in 1, "changed"`
      | "moon at 23 in 2, null"
    expect after_revision(desk, two_moons, 23, 27, swapped) is `moon at 23 in 1, "changed"`
      | "moon at 8 in 2, null"
    expect after_revision(
      desk,
      "Pale moon\nred moon",
      5,
      9,
      "Red moon\npale moon",
    ) is `moon at 5 in 1, "changed"` | "moon at 14 in 2, null"
  })
}

test "a line that's edited where it stands keeps its notes" with scenarios {
  at_desk(desk => {
    repunctuated = "The pale moon;\nthe red moon!"
    expect after_revision(desk, two_moons, 9, 13, repunctuated) == "moon at 9 in 2, null"
    expect after_revision(desk, two_moons, 23, 27, repunctuated) == "moon at 23 in 2, null"
    reworded = "the white moon,\nthe red moon."
    expect after_revision(desk, two_moons, 9, 13, reworded) == "moon at 10 in 2, null"
    expect after_revision(desk, two_moons, 23, 27, reworded) == "moon at 24 in 2, null"
  })
}

test "a note that would end up inside another word is flagged, but can be placed there"
    with scenarios {
  at_desk(desk => {
    text = desk.text("as he goes")
    (he, goes) = (desk.note(text, "image", 3, 5), desk.note(text, "image", 6, 10))
    expect desk.revise(text, 1, "as she goes").status() == 201
    expect desk.place_of(he) == `he at 3 in 1, "changed"`
    expect desk.place_of(goes) == "goes at 7 in 2, null"

    expect desk.move(he, 4, 6, revision: 2).status() == 200
    expect desk.place_of(he) == "he at 4 in 2, null"
    expect after_revision(desk, "to me", 3, 5, "to home") == `me at 3 in 1, "changed"`
  })
}

test "a line that would end inside a word is flagged, and strands its words" with scenarios {
  (revised, line_place, word_place) = each(
    ("I shed a teardrop", `I shed a tear at 0 in 1, "changed"`, `shed at 2 in 2, "stranded"`),
    ("I shed a tear.", "I shed a tear at 0 in 2, null", "shed at 2 in 2, null"),
  )

  at_desk(desk => {
    text = desk.text("I shed a tear")
    (line, word) = (desk.note(text, "line", 0, 13), desk.note(text, "word", 2, 6))
    expect desk.revise(text, 1, revised).status() == 201
    expect desk.place_of(line) == line_place and desk.place_of(word) == word_place
  })
}

test "a syllable's note is flagged only for an edge that's newly inside a word" with scenarios {
  at_desk(desk => {
    (kept, flagged) = ("달 at 0 in 2, null", `달 at 0 in 1, "changed"`)
    for (before, after, place) in [
      ("달이 뜬다", "달은 뜬다", kept),
      ("달이 뜬다", "달 뜬다", kept),
      ("달이 뜬다", "반달이 뜬다", flagged),
      ("달 뜬다", "달이 뜬다", flagged),
    ] {
      for first in [unicode.nfc(before), unicode.nfd(before)] {
        for second in [unicode.nfc(after), unicode.nfd(after)] {
          expect after_revision(desk, first, 0, 1, second) == place
        }
      }
    }
  })
}

test "a note that races a revision is carried or refused, and one of two revisions wins"
    with scenarios {
  at_desk(desk => {
    statuses = simulate(only: [], () => tasks.map_index(3, i => {
      if i == 0 { return mark(desk.client, desk.ko, "image", 6, 7).status() }
      desk.revise(desk.ko, 1, "밤".repeat(i) + "\n" + korean).status()
    }))

    expect statuses[1..].sorted() == [201, 409]
    saved = desk.client.get("{desk.ko}/notes")
    if statuses[0] == 201 {
      expect saved.text_at("items.0.quote") == "강" and saved.int_at("items.0.revision") == 2
    } else {
      expect statuses[0] == 409 and saved.int_at("items.size") == 0
    }
  })
}

test "whatever fails, a revision and its notes are saved together, and only once" with scenarios {
  at_desk(desk => {
    river = desk.note(desk.ko, "image", 6, 7)
    keyed = scenes.Desk { ..desk, client: desk.client.with_header("idempotency-key", "k") }
    reply = simulate(() => keyed.revise(desk.ko, 1, "밤\n" + korean))

    is_saved = desk.client.get(desk.ko).int_at("revision") == 2
    if reply.end is :status(201) { expect is_saved }
    expect desk.place_of(river)
      == if is_saved { "강 at 8 in 2, null" } else { "강 at 6 in 1, null" }
    expect keyed.revise(desk.ko, 1, "밤\n" + korean).int_at("revision") == 2
  })
}

// The test below sends generated edits to the real server. It judges only what the server replies,
// by the rules in NOTES.md.
type Small = Int where 0 <= it < 8
type Piece = moon | river | space | line_break

type Step =
  | add(LayerName, Small, Small)
  | move(Small, Small, Small)
  | delete(Small)
  | splice(Small, Small, List<Piece>, Bool)

type LayerName = line | word | image

data Seen is Json {
  id: Text,
  layer: Text,
  revision: Int,
  start: Int,
  end: Int,
  quote: Text,
  flag: Text?,
}

data SeenPage is Json { items: List<Seen> }

fn notes_on(desk: scenes.Desk) -> List<Seen> {
  json.decode<SeenPage>(desk.client.get("{desk.ko}/notes").body).items
}

fn expect_sound(seen: [Seen], revision: Int, characters: [Text]) {
  placed = seen.filter(note => note.flag is none)
  for note in placed {
    expect note.revision == revision
    expect unicode.nfc(note.quote) == characters[note.start..note.end].join("")
    if note.layer == "word" {
      expect placed.any(
        line => line.layer == "line" and line.start <= note.start and note.end <= line.end
      )
    }

    for other in placed {
      if other.id == note.id or other.layer != note.layer or note.layer == "image" { continue }
      expect other.end <= note.start or note.end <= other.start
    }
  }
}

test "no history of edits changes what a note covers, or breaks a layer's rules" (steps: List<Step>)
    with scenarios {
  set_time_limit(5m)
  at_desk(desk => {
    var characters = korean.char_list().map(char => "{char}"), revision = 1
    for (layer, start, end) in [("line", 0, 5), ("line", 6, 13), ("word", 0, 2), ("word", 6, 8)] {
      _ = desk.note(desk.ko, layer, start, end)
    }

    for step in steps.first_items(20) {
      before = notes_on(desk)
      paths = before.map(note => desk.note_path(note.id))
      match step {
        :add(layer, start, size) => expect mark(
          desk.client,
          desk.ko,
          layer.name,
          start,
          start + size,
          revision: revision,
        ).status() < 500
        :move(note, start, size) => expect desk.move(
          paths.get(note) else continue,
          start,
          start + size,
          revision,
        ).status() < 500
        :delete(note) =>
          expect desk.client.delete(paths.get(note) else continue).status() is 204 | 409
        :splice(at, removed, pieces, is_decomposed) => {
          from = min(at, characters.size - 1)
          added = pieces.first_items(4).map(piece => copy ["달", "강", " ", "\n"][Int(piece)])
          characters =
            characters[..from] + added + characters[min(from + removed, characters.size - 1)..]
          body = if is_decomposed { unicode.nfd(characters.join("")) } else { characters.join("") }
          revision = desk.revise(desk.ko, revision, body).int_at("revision")

          // Even a flagged note still shows what it covered.
          expect notes_on(desk).map(note => unicode.nfc(note.quote))
            == before.map(note => unicode.nfc(note.quote))
        }
      }

      expect_sound(notes_on(desk), revision, characters)
    }
  })
}
