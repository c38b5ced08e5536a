import server/scenarios
import ./scenes { add_member, add_poem, add_text, at_desk, Desk, id_of, refusal, sign_up }

with scenarios

fn ask(desk: Desk, pattern: Str, options: Str = "") -> scenarios.Reply {
  desk.ann.post("{desk.project}/search", "\{\"find\":{pattern}{options}}")
}

fn quotes_in(reply: scenarios.Reply) -> List<Text> {
  List.filled_by(reply.int_at("items.size"), at => reply.text_at("items.{at}.quote"))
}

fn quotes(desk: Desk, pattern: Str) -> List<Text> { quotes_in(ask(desk, pattern)) }

const lost_in_english =
  `{"layer":"image","language":"ko","without":[{"relation":"linked","note":{"language":"en"}}]}`

// The moonlit river crosses a line break in both languages. The moon alone has no counterpart.
fn annotate(desk: Desk) {
  river = desk.note(desk.ko, "image", 3, 7, `{"of":"강"}`)
  _ = desk.note(desk.ko, "image", 0, 6, `{"of":"달"}`)
  expect desk.link(river, desk.note(desk.en, "image", 16, 28)).status() == 204
  _ = desk.note(desk.ko, "line", 6, 13)
}

test "a reader finds an image that crosses a line break, and what became of it" {
  at_desk(desk => {
    annotate(desk)
    reader = Desk { ..desk, ann: sign_up("cy") }
    crossing = `{"layer":"image","language":"ko","crosses_line_break":true}`
    expect ask(reader, crossing).status() == 404
    _ = add_member(desk.ann, desk.project, "cy", "reader")
    found = ask(reader, crossing)
    expect quotes_in(found) == ["밝은\n강"]
    expect found.text_at("items.0.counterparts.0.quote") == "river\nbright"
  })
}

test "notes are found by their fields, their neighbors and their counterparts" {
  at_desk(desk => {
    annotate(desk)
    expect quotes(desk, lost_in_english) == ["달이 밝은\n"]
    expect quotes(desk, unicode.nfd(`{"fields":{"of":"강"}}`)) == ["밝은\n강"]
    expect quotes(desk, `{"with":[{"relation":"straddles","note":{"layer":"line"}}]}`)
      == ["밝은\n강"]
    expect quotes(desk, `{"with":[{"relation":"same_span","note":{}}]}`) == []

    // What's linked to something that overlaps the moon.
    beside_moon = `{"with":[{"relation":"overlaps","note":{"fields":{"of":"달"}}}]}`
    expect quotes(desk, `{"with":[{"relation":"linked","note":` + beside_moon + `}]}`)
      == ["river\nbright"]
  })
}

test "a counterpart that's flagged still counts, but has no position" {
  at_desk(desk => {
    annotate(desk)
    expect desk.revise(desk.en, 1, "She crosses the moonlit stream").int_at("flagged.size") == 1
    expect quotes(desk, lost_in_english) == ["달이 밝은\n"]
    expect quotes(desk, `{"flagged":true}`) == ["river\nbright"]
    expect quotes(desk, `{"language":"en","crosses_line_break":true}`) == []
    expect quotes(desk, `{"language":"en","crosses_line_break":false}`) == []
  })
}

test "the pages of a search have each note once, across poems and texts" {
  at_desk(desk => {
    other_poem = add_poem(desk.ann, desk.project)
    _ = desk.note(
      "{desk.project}/texts/" + add_text(desk.ann, other_poem, "ko", "꽃"),
      "image",
      0,
      1,
    )
    _ = desk.note(desk.en, "image", 0, 3)
    annotate(desk)
    all = quotes(desk, `{}`)
    expect all.size == 6
    for limit in 1..=6 {
      var paged = List<Text>(), from = "null"
      for _ in 0..all.size.ceil_div(limit) {
        page = ask(desk, `{}`, ",\"limit\":{limit},\"from\":{from}")
        paged += quotes_in(page)
        from = page.json_at("next")
      }

      expect paged == all and from == "null"
    }

    expect quotes_in(ask(desk, `{}`, ",\"poem\":\"{id_of(other_poem)}\"")) == ["꽃"]
  })
}

test "a search that can't mean what it says is refused" {
  at_desk(desk => {
    misspelled = `{"without":[{"relation":"linked","note":{"layer":"imgae"}}]}`
    expect refusal(ask(desk, misspelled)) == "400 unknown_layer"
    expect refusal(ask(desk, `{"fields":{"of":1}}`)) == "400 bad_field"
    expect refusal(ask(desk, `{"layer":"line","fields":{"of":"달"}}`)) == "400 bad_field"
    expect refusal(ask(desk, `{}`, `,"from":"nowhere"`)) == "400 bad_search"
    expect ask(desk, `{"language":"English"}`).status() == 400
    expect ask(desk, `{"text":"none"}`).status() == 404
    for depth in [8, 9, 1000] {
      deep = `{"with":[{"relation":"linked","note":`.repeat(depth) + `{}` + `}]}`.repeat(depth)
      expect ask(desk, deep).status() == if depth == 8 { 200 } else { 400 }
    }
  })
}
