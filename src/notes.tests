import tasks
import server/scenarios
import ./scenes { add_text, at_desk, mark, refusal }

with scenarios

test "a span counts whole syllables, however they're encoded" {
  at_desk(desk => {
    for (body, quote) in [
      ("한글날", "글"),
      (unicode.nfd("한글날"), unicode.nfd("글")),
      ("ㅎㅏㄴㄱㅡㄹㄴㅏㄹ", "ㄱㅡㄹ"),
    ] {
      text = "{desk.project}/texts/" + add_text(desk.ann, desk.poem, "ko", body)
      expect mark(desk.ann, text, "image", 1, 2).text_at("quote") == quote
      expect mark(desk.ann, text, "image", 0, 3).text_at("quote") == body
      for (start, end) in [(0, 4), (-1, 1), (1, 1), (2, 1), (0, 1 << 50), (0, Int.max_value())] {
        expect refusal(mark(desk.ann, text, "image", start, end)) == "400 bad_span"
      }

      expect desk.ann.get("{text}/notes").int_at("items.size") == 2
    }
  })
}

test "a note that breaks its layer's rules is refused" {
  at_desk(desk => {
    expect refusal(mark(desk.ann, desk.ko, "word", 0, 2)) == "409 not_nested"
    _ = desk.note(desk.ko, "line", 0, 6)
    _ = desk.note(desk.ko, "line", 6, 13)
    expect refusal(mark(desk.ann, desk.ko, "line", 4, 7)) == "409 overlaps"
    expect refusal(mark(desk.ann, desk.ko, "word", 3, 8)) == "409 not_nested"
    expect refusal(mark(desk.ann, desk.en, "word", 0, 3)) == "409 not_nested"
    expect refusal(mark(desk.ann, desk.ko, "rhyme", 0, 2)) == "400 unknown_layer"
    expect refusal(mark(desk.ann, desk.ko, "word", 0, 2, revision: 2)) == "409 wrong_revision"
    expect desk.ann.get(desk.note(desk.ko, "word", 0, 2)).text_at("quote") == "달이"
    expect desk.ann.get("{desk.ko}/notes").int_at("items.size") == 3
  })
}

test "a note's fields have to fit its layer" {
  at_desk(desk => {
    honorific = """
      \{"fields":[\{"name":"kind","type":"choice","choices":["주체"],"required":true},
      \{"name":"level","type":"integer"},\{"name":"ironic","type":"boolean"},\{"name":"why","type":"text"}]}
      """
    expect desk.define("honorific", honorific).status() == 201

    sent = `{"kind":"주체","level":3,"ironic":false,"why":"3"}`
    expect mark(desk.ann, desk.ko, "honorific", 11, 12, unicode.nfd(sent)).json_at("fields") == sent
    for wrong in [
      `{}`,
      `{"kind":"객체"}`,
      `{"kind":true}`,
      `{"kind":"주체","level":"3"}`,
      `{"kind":"주체","ironic":0}`,
      `{"kind":"주체","why":3}`,
      `{"kind":"주체","other":1}`,
      `{"kind":"주체","why":"` + "a".repeat(4000) + `"}`,
    ] {
      expect refusal(mark(desk.ann, desk.ko, "honorific", 11, 12, wrong)) == "400 bad_field"
    }
  })
}

test "a layer can only be redefined in ways that its notes follow" {
  at_desk(desk => {
    _ = desk.note(desk.ko, "image", 0, 5, `{"of":"moon"}`)
    _ = desk.note(desk.ko, "image", 3, 8)
    of = `"fields":[{"name":"of","type":"text"}]`
    expect refusal(desk.define("image", `{}`)) == "409 notes_misfit"
    expect refusal(desk.define("image", "\{{of},\"may_overlap\":false}")) == "409 overlaps"
    expect refusal(desk.define("image", "\{{of},\"nests_in\":\"line\"}")) == "409 not_nested"
    _ = desk.note(desk.ko, "line", 0, 13)
    expect desk.define("image", "\{{of},\"nests_in\":\"line\"}").status() == 200
  })
}

test "when two overlapping notes are sent at once, only one is saved" {
  at_desk(desk => {
    statuses = simulate(only: [], () => {
      tasks.map_index(2, i => mark(desk.ann, desk.ko, "line", i, 5).status())
    })

    expect statuses.sorted() == [201, 409]
  })
}

test "a container can't be moved or deleted from around a nested note" {
  at_desk(desk => {
    line = desk.note(desk.ko, "line", 0, 5)
    word = desk.note(desk.ko, "word", 3, 5)
    expect refusal(desk.move(line, 0, 4)) == "409 has_nested"
    expect refusal(desk.ann.delete(line)) == "409 has_nested"
    expect refusal(desk.move(word, 3, 7)) == "409 not_nested"
    expect desk.ann.get(line).text_at("quote") == "달이 밝은"

    // A note doesn't overlap the place that it's moving from.
    expect desk.move(line, 1, 6).status() == 200
    expect desk.move(word, 1, 4).text_at("quote") == "이 밝"
    expect desk.ann.delete(word).status() == 204 and desk.ann.delete(line).status() == 204
    expect desk.ann.get(line).status() == 404
  })
}

test "a note's fields can be replaced by others that fit" {
  at_desk(desk => {
    moon = desk.note(desk.ko, "image", 0, 1)
    expect desk.ann.put("{moon}/fields", `{"fields":{"of":"moon"}}`).status() == 200
    expect refusal(desk.ann.put("{moon}/fields", `{"fields":{"of":1}}`)) == "400 bad_field"
    expect desk.ann.get(moon).json_at("fields") == `{"of":"moon"}`
  })
}

test "when a container is deleted just as a note is put in it, only one of the two happens" {
  at_desk(desk => {
    line = desk.note(desk.ko, "line", 0, 5)
    statuses = simulate(only: [], () => tasks.map_index(2, i => {
      if i == 0 {
        desk.ann.delete(line).status()
      } else {
        mark(desk.ann, desk.ko, "word", 0, 2).status()
      }
    }))

    expect statuses == [204, 409] or statuses == [409, 201]
  })
}
