import random { Rng }
import server/scenarios
import ./model { layer_count, Model, Note, Shown }
import ./patterns { Clause, Relation }
import ./scenes {
  add_member, add_poem, add_project, add_text, at_desk, Desk, id_of, refusal, sign_up, with_server,
}

with scenarios

fn ask(desk: Desk, pattern: Str, options: Str = "") -> scenarios.Reply {
  desk.client.post("{desk.project}/search", "\{\"find\":{pattern}{options}}")
}

fn quotes_in(reply: scenarios.Reply) -> List<Text> {
  List.filled_by(reply.int_at("items.size"), at => reply.text_at("items.{at}.quote"))
}

fn quotes(desk: Desk, pattern: Str) -> List<Text> { quotes_in(ask(desk, pattern)) }

const lost_in_english =
  `{"layer":"image","language":"ko","without":[{"relation":"linked","note":{"language":"en"}}]}`

// The moonlit river crosses a line break in both languages. The moon alone has no counterpart.
fn annotate(desk: Desk) {
  river = desk.note(desk.ko, "image", 3, 7, `{"of":"강"}`)
  _ = desk.note(desk.ko, "image", 0, 6, `{"of":"달"}`)
  expect desk.link(river, desk.note(desk.en, "image", 16, 28)).status() == 204
  _ = desk.note(desk.ko, "line", 6, 13)
}

test "a reader finds an image that crosses a line break, and what became of it" {
  at_desk(desk => {
    annotate(desk)
    reader = Desk { ..desk, client: sign_up("cy") }
    crossing = `{"layer":"image","language":"ko","crosses_line_break":true}`
    expect ask(reader, crossing).status() == 404
    _ = add_member(desk.client, desk.project, "cy", "reader")
    found = ask(reader, crossing)
    expect quotes_in(found) == ["밝은\n강"]
    expect found.text_at("items.0.counterparts.0.quote") == "river\nbright"
  })
}

test "notes are found by their fields, their neighbors and their counterparts" {
  at_desk(desk => {
    annotate(desk)
    expect quotes(desk, lost_in_english) == ["달이 밝은\n"]
    expect quotes(desk, unicode.nfd(`{"fields":{"of":"강"}}`)) == ["밝은\n강"]
    expect quotes(desk, `{"with":[{"relation":"straddles","note":{"layer":"line"}}]}`)
      == ["밝은\n강"]
    expect quotes(desk, `{"with":[{"relation":"same_span","note":{}}]}`) == []

    // What's linked to something that overlaps the moon.
    beside_moon = `{"with":[{"relation":"overlaps","note":{"fields":{"of":"달"}}}]}`
    expect quotes(desk, `{"with":[{"relation":"linked","note":` + beside_moon + `}]}`)
      == ["river\nbright"]
  })
}

test "a counterpart that's flagged still counts, but has no position" {
  at_desk(desk => {
    annotate(desk)
    expect desk.revise(desk.en, 1, "She crosses the moonlit stream").int_at("flagged.size") == 1
    expect quotes(desk, lost_in_english) == ["달이 밝은\n"]
    expect quotes(desk, `{"flagged":true}`) == ["river\nbright"]
    expect quotes(desk, `{"language":"en","crosses_line_break":true}`) == []
    expect quotes(desk, `{"language":"en","crosses_line_break":false}`) == []
  })
}

test "the pages of a search have each note once, across poems and texts" {
  at_desk(desk => {
    poem = desk.new_poem()
    _ = desk.note(desk.text("꽃", "ko", poem), "image", 0, 1)
    _ = desk.note(desk.en, "image", 0, 3)
    annotate(desk)
    all = quotes(desk, `{}`)
    expect all.size == 6
    for limit in 1..=6 {
      var paged = List<Text>(), from = "null"
      for _ in 0..all.size.ceil_div(limit) {
        page = ask(desk, `{}`, ",\"limit\":{limit},\"from\":{from}")
        paged += quotes_in(page)
        from = page.json_at("next")
      }

      expect paged == all and from == "null"
    }

    expect quotes_in(ask(desk, `{}`, ",\"poem\":\"{id_of(poem)}\"")) == ["꽃"]
  })
}

test "a search that can't mean what it says is refused" {
  at_desk(desk => {
    misspelled = `{"without":[{"relation":"linked","note":{"layer":"imgae"}}]}`
    expect refusal(ask(desk, misspelled)) == "400 unknown_layer"
    expect refusal(ask(desk, `{"fields":{"of":1}}`)) == "400 bad_field"
    expect refusal(ask(desk, `{"layer":"line","fields":{"of":"달"}}`)) == "400 bad_field"
    expect refusal(ask(desk, `{}`, `,"from":"nowhere"`)) == "400 bad_search"
    expect ask(desk, `{"language":"English"}`).status() == 400
    expect ask(desk, `{"text":"none"}`).status() == 404
    for depth in [8, 9, 1000] {
      deep = `{"with":[{"relation":"linked","note":`.repeat(depth) + `{}` + `}]}`.repeat(depth)
      expect ask(desk, deep).status() == if depth == 8 { 200 } else { 400 }
    }
  })
}

fn unlinked_to(language: Str) -> Text {
  `{"without":[{"relation":"linked","note":{"language":"` + language + `"}}]}`
}

test "a search is refused if it names a language that the project doesn't have" {
  at_desk(desk => {
    annotate(desk)
    _ = desk.text("꽃", "ko", desk.new_poem())
    _ = add_text(desk.client, add_poem(desk.client, add_project(desk.client)), "fr", "la lune")
    outsider = Desk { ..desk, client: sign_up("cy") }
    for pattern in [unlinked_to("eng"), unlinked_to("fr"), `{"language":"kr"}`] {
      expect refusal(ask(desk, pattern)) == "400 unknown_language"
      hidden = ask(outsider, pattern)
      expect hidden.status() == 404 and hidden.body == ask(outsider, `{}`).body
    }
  })
}

test "an unknown language is refused at any depth, and a known one isn't" {
  at_desk(desk => {
    var pattern = `{"language":"en"}`
    for depth in 0..max_clauses {
      clause = "\{\"relation\":\"{Relation.all[depth % 6].name}\",\"note\":{pattern}}"
      pattern = "\{\"{["with", "without"][depth % 2]}\":[{clause}]}"
      expect ask(desk, pattern).status() == 200
      expect refusal(ask(desk, pattern.replace(`"en"`, `"eng"`))) == "400 unknown_language"
    }
  })
}

test "a search of one poem may name any language that the project now has" {
  at_desk(desk => {
    annotate(desk)
    poem = desk.new_poem()
    text = desk.text("꽃 길", "ko", poem)
    _ = (desk.note(text, "image", 0, 1), desk.note(text, "image", 2, 3))
    in_poem = ",\"poem\":\"{id_of(poem)}\""
    expect quotes_in(ask(desk, unlinked_to("en"), in_poem)) == ["꽃", "길"]

    expect desk.client.delete(desk.en).status() == 204
    expect refusal(ask(desk, unlinked_to("en"), in_poem)) == "400 unknown_language"
    unlinked = `{"without":[{"relation":"linked","note":{}}]}`
    expect quotes_in(ask(desk, unlinked, in_poem)) == ["꽃", "길"]
  })
}

// Returns the ids on each page of a search.
fn pages_of(desk: Desk, pattern: Str, limit: Int) -> List<List<Text>> {
  var pages = List<List<Text>>(), from = "null"
  loop {
    page = json.decode<Page>(ask(desk, pattern, ",\"limit\":{limit},\"from\":{from}").body)
    pages.push(page.items.map(hit => copy hit.note.value.id))
    from = json.quote(page.next else return pages)
  }
}

data ShownHit is Json { note: format.Flat<Shown>, counterparts: List<Shown> }
data Page is Json { items: List<ShownHit>, next: Text? }

test "a page ends early at 4 MB, and the next one goes on from there" {
  set_time_limit(120s)
  at_desk(desk => {
    long = desk.text("달".repeat(33_333), "ko")
    short = desk.note(desk.en, "image", 0, 3)
    ids = List.filled_by(45, _ => copy id_of(desk.note(long, "image", 0, 33_333)))

    // Each hit is a little over 100,000 bytes.
    expect pages_of(desk, `{"language":"ko"}`, 200) == [copy ids[..40], copy ids[40..]]

    // Counterparts count too, and a hit that's too large by itself still gets a page.
    for id in ids { expect desk.link(short, id).status() == 204 }
    expect pages_of(desk, `{}`, 200) == [[copy id_of(short)], copy ids[..40], copy ids[40..]]
  })
}

test "a search goes on from where it was, even if the last hit or its text has been deleted" {
  at_desk(desk => {
    last_hit = desk.note(desk.ko, "image", 0, 1)
    _ = desk.note(desk.ko, "image", 6, 7)
    _ = desk.note(desk.en, "image", 0, 3)
    from = ",\"from\":" + ask(desk, `{}`, `,"limit":1`).json_at("next")
    expect desk.client.delete(last_hit).status() == 204
    expect quotes_in(ask(desk, `{}`, from)) == ["강", "She"]
    expect desk.client.delete(desk.ko).status() == 204
    expect quotes_in(ask(desk, `{}`, from)) == ["She"]
  })
}

// The rest of this file searches the model in model.tests, one note and one character at a time.

fn relates(project: Model, relation: Relation, a: Note, b: Note) -> Bool {
  if relation is :linked { return project.are_linked(a, b) }
  if a.id == b.id or a.text != b.text or b.flag is not none { return false }
  positions = List.filled_by(max(a.end, b.end), at => at)
  both = positions.any(at => a.has(at) and b.has(at))
  only_a = positions.any(at => a.has(at) and not b.has(at))
  only_b = positions.any(at => b.has(at) and not a.has(at))
  match relation {
    :overlaps => both
    :inside => not only_a
    :contains => not only_b
    :same_span => not only_a and not only_b
    else => both and only_a and only_b
  }
}

fn is_hit(project: Model, pattern: Pattern, note: Note) -> Bool {
  (text, is_flagged) = (project.texts[note.text], note.flag is not none)
  crosses = note.quote.lines().count(line => not line.is_blank()) > 1
  if pattern.layer is some(layer) and layer != "{note.layer}" { return false }
  if pattern.language is some(language) and language != text.language { return false }
  if pattern.text is some(id) and id != text.id { return false }
  if pattern.flagged == not is_flagged { return false }
  if pattern.crosses_line_break is some(wanted) and (is_flagged or wanted != crosses) {
    return false
  }

  if pattern.fields.get("weight") is some(:integer(weight)) and note.weight != weight {
    return false
  }

  for at, clause in pattern.having + pattern.without {
    if is_flagged and clause.relation is not :linked { return false }
    exists = project.notes.any(
      other => relates(project, clause.relation, note, other)
        and is_hit(project, clause.note, other)
    )
    if exists != (at < pattern.having.size) { return false }
  }

  true
}

// Each test is used seldom, so that most patterns match something.
fn random_pattern(project: Model, edit rng: Rng, depth: Int) -> Pattern {
  var pattern = Pattern {}
  if rng.below(4) == 0 { pattern.layer = "{rng.below(layer_count)}" }
  if rng.below(6) == 0 {
    pattern.language = if rng.below(2) == 0 { "ko" } else { "en" }
  }

  if rng.below(8) == 0 {
    pattern.text = project.texts[rng.below(project.texts.size)].id
  }

  if rng.below(6) == 0 { pattern.flagged = rng.below(2) == 0 }
  if rng.below(5) == 0 { pattern.crosses_line_break = rng.below(2) == 0 }

  // A value that no note could have would be refused.
  is_weighed = project.notes.any(
    note => note.weight is not none and (pattern.layer is none or pattern.layer == "{note.layer}")
  )
  if is_weighed and rng.below(5) == 0 { pattern.fields["weight"] = :integer(rng.below(2)) }

  for _ in 0..rng.below(depth + 1) {
    relation = if rng.below(3) == 0 { Relation.linked } else { Relation.all[rng.below(6)] }
    clause = Clause { relation, note: random_pattern(project, edit rng, depth - 1) }
    if rng.below(2) == 0 { pattern.having.push(clause) } else { pattern.without.push(clause) }
  }

  pattern
}

test "each page of a search has just the stored notes that the model finds" (seed: u32) {
  set_time_limit(5m)
  with_server(() => {
    var project = Model(), rng = random.new(seed)
    for _ in 0..100 { project.step(edit rng) }

    poems = [copy project.texts[0].poem, copy project.texts[1].poem]
    in_order =
      project.notes.sorted_by(note => (project.texts[note.text].poem == poems[1], note.text))
    for _ in 0..25 {
      find = random_pattern(project, edit rng, 2)
      var query = Query {
        find,
        poem: poems.get(rng.below(6)),
        from: none,
        limit: 1 + rng.below(12),
      }

      hits = in_order
        .filter(
          note => (query.poem is none or query.poem == project.texts[note.text].poem)
            and is_hit(project, find, note)
        )
        .map(note => {
          linked = project.notes.filter(other => project.are_linked(note, other))
          ShownHit {
            note: format.Flat(project.shown(note)),
            counterparts: linked.map(other => project.shown(other)),
          }
        })

      for done in 0..max(hits.size, 1) by query.limit {
        page = json.decode<Page>(
          project.ann.post("{project.project}/search", json.encode_deep(query)).body
        )
        expect page.items == hits[done..].first_items(query.limit)
        expect (page.next is none) == (done + query.limit >= hits.size)
        query.from = page.next
      }
    }
  })
}
