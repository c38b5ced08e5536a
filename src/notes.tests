import tasks
import unicode
import server/scenarios
import ./scenes { add_member, at_desk, bad_targets, Desk, id_of, mark, quoting, refusal, sign_up }

with scenarios

test "a span counts whole syllables, however they're encoded" {
  at_desk(desk => {
    for (body, quote) in [
      ("한글날", "글"),
      (unicode.nfd("한글날"), unicode.nfd("글")),
      ("ㅎㅏㄴㄱㅡㄹㄴㅏㄹ", "ㄱㅡㄹ"),
    ] {
      text = desk.text(body, "ko")
      expect mark(desk.client, text, "image", 1, 2).text_at("quote") == quote
      expect mark(desk.client, text, "image", 0, 3).text_at("quote") == body
      for (start, end) in [(0, 4), (-1, 1), (1, 1), (2, 1), (0, 1 << 50), (0, Int.max_value())] {
        expect refusal(mark(desk.client, text, "image", start, end)) == "400 bad_span"
      }

      expect desk.client.get("{text}/notes").int_at("items.size") == 2
    }
  })
}

test "a note that breaks its layer's rules is refused" {
  at_desk(desk => {
    expect refusal(mark(desk.client, desk.ko, "word", 0, 2)) == "409 not_nested"
    _ = desk.note(desk.ko, "line", 0, 6)
    _ = desk.note(desk.ko, "line", 6, 13)
    expect refusal(mark(desk.client, desk.ko, "line", 4, 7)) == "409 overlaps"
    expect refusal(mark(desk.client, desk.ko, "word", 3, 8)) == "409 not_nested"
    expect refusal(mark(desk.client, desk.en, "word", 0, 3)) == "409 not_nested"
    expect refusal(mark(desk.client, desk.ko, "rhyme", 0, 2)) == "400 unknown_layer"
    expect refusal(mark(desk.client, desk.ko, "word", 0, 2, revision: 2)) == "409 wrong_revision"
    expect desk.client.get(desk.note(desk.ko, "word", 0, 2)).text_at("quote") == "달이"
    expect desk.client.get("{desk.ko}/notes").int_at("items.size") == 3
  })
}

test "a note's fields have to fit its layer" {
  at_desk(desk => {
    honorific = """
      \{"fields":[\{"name":"kind","type":"choice","choices":["주체"],"required":true},
      \{"name":"level","type":"integer"},\{"name":"ironic","type":"boolean"},\{"name":"why","type":"text"}]}
      """
    expect desk.define("honorific", honorific).status() == 201

    sent = `{"kind":"주체","level":3,"ironic":false,"why":"3"}`
    expect mark(desk.client, desk.ko, "honorific", 11, 12, unicode.nfd(sent)).json_at("fields")
      == sent
    for wrong in [
      `{}`,
      `{"kind":"객체"}`,
      `{"kind":true}`,
      `{"kind":"주체","level":"3"}`,
      `{"kind":"주체","ironic":0}`,
      `{"kind":"주체","why":3}`,
      `{"kind":"주체","other":1}`,
      `{"kind":"주체","why":"` + "a".repeat(4000) + `"}`,
    ] {
      expect refusal(mark(desk.client, desk.ko, "honorific", 11, 12, wrong)) == "400 bad_field"
    }
  })
}

test "a layer can only be redefined in ways that its notes follow" {
  at_desk(desk => {
    _ = desk.note(desk.ko, "image", 0, 5, `{"of":"moon"}`)
    _ = desk.note(desk.ko, "image", 3, 8)
    of = `"fields":[{"name":"of","type":"text"}]`
    expect refusal(desk.define("image", `{}`)) == "409 notes_misfit"
    expect refusal(desk.define("image", "\{{of},\"may_overlap\":false}")) == "409 overlaps"
    expect refusal(desk.define("image", "\{{of},\"nests_in\":\"line\"}")) == "409 not_nested"
    _ = desk.note(desk.ko, "line", 0, 13)
    expect desk.define("image", "\{{of},\"nests_in\":\"line\"}").status() == 200
  })
}

test "when two overlapping notes are sent at once, only one is saved" {
  at_desk(desk => {
    statuses = simulate(only: [], () => {
      tasks.map_index(2, i => mark(desk.client, desk.ko, "line", i, 5).status())
    })

    expect statuses.sorted() == [201, 409]
  })
}

test "a container can't be moved or deleted from around a nested note" {
  at_desk(desk => {
    line = desk.note(desk.ko, "line", 0, 5)
    word = desk.note(desk.ko, "word", 3, 5)
    expect refusal(desk.move(line, 0, 4)) == "409 has_nested"
    expect refusal(desk.client.delete(line)) == "409 has_nested"
    expect refusal(desk.move(word, 3, 7)) == "409 not_nested"
    expect desk.client.get(line).text_at("quote") == "달이 밝은"

    // A note doesn't overlap the place that it's moving from.
    expect desk.move(line, 1, 6).status() == 200
    expect desk.move(word, 1, 4).text_at("quote") == "이 밝"
    expect desk.client.delete(word).status() == 204 and desk.client.delete(line).status() == 204
    expect desk.client.get(line).status() == 404
  })
}

test "a note's fields can be replaced by others that fit" {
  at_desk(desk => {
    moon = desk.note(desk.ko, "image", 0, 1)
    expect desk.client.put("{moon}/fields", `{"fields":{"of":"moon"}}`).status() == 200
    expect refusal(desk.client.put("{moon}/fields", `{"fields":{"of":1}}`)) == "400 bad_field"
    expect desk.client.get(moon).json_at("fields") == `{"of":"moon"}`
  })
}

test "when a container is deleted just as a note is put in it, only one of the two happens" {
  at_desk(desk => {
    line = desk.note(desk.ko, "line", 0, 5)
    statuses = simulate(only: [], () => tasks.map_index(2, i => {
      if i == 0 {
        desk.client.delete(line).status()
      } else {
        mark(desk.client, desk.ko, "word", 0, 2).status()
      }
    }))

    expect statuses == [204, 409] or statuses == [409, 201]
  })
}

// Describes the note in a reply by its span and its quote.
fn marked(reply: scenarios.Reply) -> Text {
  "{reply.status()} {reply.int_at("start")} to {reply.int_at("end")}: " + reply.text_at("quote")
}

test "a note can be marked by quoting its words exactly" {
  at_desk(desk => {
    text = desk.text("the pale moon\nrises slowly")
    expect marked(desk.mark_quote(text, "image", "pale moon")) == "201 4 to 13: pale moon"
    expect marked(desk.mark_quote(text, "image", "moon\nrises")) == "201 9 to 19: moon\nrises"
    for quote in ["Pale", "moon rises"] {
      expect refusal(desk.mark_quote(text, "image", quote)) == "409 quote_not_found"
    }

    expect desk.client.get("{text}/notes").int_at("items.size") == 2
  })
}

test "a quote that occurs several times needs its occurrence" {
  at_desk(desk => {
    text = desk.text("as he goes, she goes")
    ambiguous = desk.mark_quote(text, "image", "goes")
    expect refusal(ambiguous) == "409 ambiguous_quote"
    expect ambiguous.text_at("message") == "the quote occurs 2 times, so say which occurrence"
    for (quote, occurrence) in [("goes", 3), ("she", 2), ("moon", 1), ("goes", Int.max_value())] {
      expect refusal(desk.mark_quote(text, "image", quote, occurrence)) == "409 quote_not_found"
    }

    expect desk.client.get("{text}/notes").int_at("items.size") == 0
    expect marked(desk.mark_quote(text, "image", "goes", 2)) == "201 16 to 20: goes"
    expect marked(desk.mark_quote(text, "image", "he", 2)) == "201 13 to 15: he"
    expect marked(desk.mark_quote(text, "image", "she", 1)) == "201 12 to 15: she"
    expect marked(desk.mark_quote(text, "image", "she")) == "201 12 to 15: she"
    expect marked(desk.mark_quote(desk.text("la la la"), "image", "la la", 2))
      == "201 3 to 8: la la"
  })
}

fn in_form(words: Str, is_decomposed: Bool) -> Text {
  if is_decomposed { unicode.nfd(words) } else { unicode.nfc(words) }
}

test "a quote finds a body in the other encoding, and is shown as the text has it" {
  is_decomposed = each(true, false)
  at_desk(desk => {
    text = desk.text(in_form("달이 뜬다", is_decomposed))
    for (quote, span) in [("달", "0 to 1"), ("뜬다", "3 to 5"), ("다", "4 to 5")] {
      expect marked(desk.mark_quote(text, "image", in_form(quote, not is_decomposed)))
        == "201 {span}: " + in_form(quote, is_decomposed)
    }
  })
}

fn Desk.move_to_quote(
  self,
  note: Str,
  revision: Int,
  quote: Str,
  occurrence: Int? = none,
) -> scenarios.Reply {
  @client.put("{note}/span", "\{\"revision\":{revision},{quoting(quote, occurrence)}}")
}

test "a flagged note can be placed by a quote from the latest revision" {
  at_desk(desk => {
    text = desk.text("the pale moon")
    (pale, korean) = (desk.note(text, "image", 4, 8), desk.note(desk.ko, "image", 0, 1))
    expect desk.link(pale, korean).status() == 204
    _ = desk.revise(text, 1, "the white moon")
    expect refusal(desk.move_to_quote(pale, 1, "pale")) == "409 wrong_revision"
    expect refusal(desk.move_to_quote(pale, 3, "pale")) == "409 wrong_revision"
    expect refusal(desk.mark_quote(text, "image", "sun")) == "409 wrong_revision"
    expect refusal(desk.move_to_quote(pale, 2, "pale")) == "409 quote_not_found"
    expect refusal(desk.move_to_quote(pale, 2, "o")) == "409 ambiguous_quote"
    expect desk.place_of(pale) == `pale at 4 in 1, "changed"`

    expect marked(desk.move_to_quote(pale, 2, "white")) == "200 4 to 9: white"
    expect desk.place_of(pale) == "white at 4 in 2, null"
    expect desk.client.get(pale).text_at("links.0") == id_of(korean)
    expect marked(desk.move_to_quote(pale, 2, "o", 2)) == "200 12 to 13: o"
  })
}

test "once its quote is found, a note is refused as it would be by positions" {
  at_desk(desk => {
    text = desk.text("the moon rises")
    line = desk.note(text, "line", 0, 8)
    _ = desk.note(text, "word", 4, 8)
    for (layer, code) in [
      ("word", "not_nested"),
      ("line", "overlaps"),
      ("rhyme", "unknown_layer"),
    ] {
      refused = desk.mark_quote(text, layer, "moon rises")
      expect refused.text_at("error") == code
      expect refused.body == mark(desk.client, text, layer, 4, 14).body
    }

    expect refusal(desk.move_to_quote(line, 1, "the")) == "409 has_nested"
  })
}

test "a note needs either a quote or both positions" {
  at_desk(desk => {
    text = desk.text("the moon rises")
    note = desk.note(text, "image", 0, 3)
    for target in bad_targets {
      expect desk.client.post("{text}/notes", `{"layer":"image","revision":1` + target + "}")
          .status()
        == 400
      expect desk.client.put("{note}/span", `{"revision":1` + target + "}").status() == 400
    }

    nulls = `{"revision":1,"quote":"moon","occurrence":null,"start":null,"end":null}`
    expect marked(desk.client.put("{note}/span", nulls)) == "200 4 to 8: moon"
  })
}

test "someone who may not mark a text isn't told whether it has a quote" {
  at_desk(desk => {
    text = desk.text("the moon rises")
    note = desk.note(text, "image", 0, 3)
    (reader, outsider) =
      (Desk { ..desk, client: sign_up("bo") }, Desk { ..desk, client: sign_up("cy") })
    _ = add_member(desk.client, desk.project, "bo", "reader")
    for quote in ["moon", "sun", "o"] {
      for (other, answer) in [(reader, "403 not_allowed"), (outsider, "404 not_found")] {
        expect refusal(other.mark_quote(text, "image", quote)) == answer
        expect refusal(other.move_to_quote(note, 1, quote)) == answer
      }
    }
  })
}
