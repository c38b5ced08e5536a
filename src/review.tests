import json
import tasks
import unicode
import server/scenarios { Reply }
import ./scenes { add_member, at_desk, bad_targets, Desk, id_of, mark, quoting, refusal, sign_up }

with scenarios

// Words nest in lines, and lines in stanzas. Only stanzas may overlap.
const layers: [(Str, Str)] = [
  ("stanza", `{}`),
  ("line", `{"nests_in":"stanza","may_overlap":false,"must_cover":true}`),
  ("word", `{"nests_in":"line","may_overlap":false,"fields":[{"name":"of","type":"text"}]}`),
  ("image", `{"may_overlap":false}`),
]

// Describes the suggestion of each flagged note on the English text.
fn Desk.offers(self) -> List<Text> {
  @flagged_on(@en).map(note => {
    offer = note.suggestion else return "null"
    "{offer.kind} {offer.start} to {offer.end} in {offer.revision}: {offer.quote}"
  })
}

const colors = "red sky\nblue sea\ngreen hill"

test "a note on a line that moved is offered its place there" {
  at_desk(colors, layers, desk => {
    _ = desk.note(desk.en, "image", 4, 7)
    _ = desk.revise(desk.en, 1, "blue sea\ngreen hill\nred sky")
    expect desk.offers() == ["moved 24 to 27 in 2: sky"]
  })
}

test "a note on a line that moved isn't offered the line that took its place" {
  at_desk(colors, layers, desk => {
    _ = desk.note(desk.en, "image", 17, 27)
    _ = desk.revise(desk.en, 1, "Green hill\nblue sea\nRed sky")
    expect desk.client.get("{desk.en}/review").json_at("items.0.suggestion") == "null"
  })
}

// Marks a stanza, its two lines and three words, revises "pale", and returns the notes' paths.
fn Desk.whiten_the_moon(self) -> List<Text> {
  notes = [
    ("stanza", 0, 26),
    ("line", 0, 13),
    ("line", 14, 26),
    ("word", 4, 8),
    ("word", 9, 13),
    ("word", 14, 19),
  ].map(((layer, start, end)) => @note(@en, layer, start, end))
  expect @link(notes[3], @note(@ko, "image", 0, 3)).status() == 204
  expect @revise(@en, 1, "the white moon\nrises slowly").int_at("flagged.size") == 6
  notes
}

const pale_moon = "the pale moon\nrises slowly"

test "any member is offered a place for each flagged note" {
  at_desk(pale_moon, layers, desk => {
    _ = desk.whiten_the_moon()
    (bo, cy) = (sign_up("bo"), sign_up("cy"))
    _ = add_member(desk.client, desk.project, "bo", "reader")
    before = bo.get("{desk.en}/notes").body
    expect Desk { ..desk, client: bo }.offers() == [
      "reworded 0 to 27 in 2: the white moon\nrises slowly",
      "reworded 0 to 14 in 2: the white moon",
      "same 15 to 27 in 2: rises slowly",
      "reworded 4 to 9 in 2: white",
      "same 10 to 14 in 2: moon",
      "same 15 to 20 in 2: rises",
    ]

    expect bo.get("{desk.en}/notes").body == before
    expect cy.get("{desk.en}/review").status() == 404
  })
}

test "a note whose word grew is offered all of it, and one whose word is gone is offered nothing" {
  (before, start, end, after, offer) = each(
    ("as he goes", 3, 5, "as she goes", "reworded 3 to 6 in 2: she"),
    ("달 뜬다", 0, 1, "달이 뜬다", "reworded 0 to 2 in 2: 달이"),
    ("the pale moon", 4, 8, "the moon", "null"),
  )

  is_decomposed = each(false, true)
  at_desk(before, layers, desk => {
    _ = desk.note(desk.en, "image", start, end)
    _ = desk.revise(desk.en, 1, if is_decomposed { unicode.nfd(after) } else { after })
    expect desk.offers().map(found => unicode.nfc(found)) == [offer]
  })
}

test "a note's own revision is compared with the latest, whatever came between" {
  at_desk("the pale moon", layers, desk => {
    pale = desk.note(desk.en, "image", 4, 8)
    _ = desk.revise(desk.en, 1, "the white moon")
    _ = desk.revise(desk.en, 2, "O the pale moon")
    expect desk.offers() == ["same 6 to 10 in 3: pale"]
    expect desk.place_of(pale) == `pale at 4 in 1, "changed"`
  })
}

test "a review lists just the flagged notes, as they're shown elsewhere, a page at a time" {
  at_desk("a b c d e", layers, desk => {
    notes = List.filled_by(5, i => desk.note(desk.en, "image", 8 - 2 * i, 9 - 2 * i))
    _ = desk.revise(desk.en, 1, "a b x d e")
    _ = desk.revise(desk.en, 2, "a y x z e")

    first = desk.client.get("{desk.en}/review?limit=2")
    expect first.json_at("items.0").starts_with(desk.client.get(notes[1]).body.trim_suffix("}"))
    expect first.int_at("items.size") == 2 and first.text_at("items.1.id") == id_of(notes[2])
    last = desk.client.get("{desk.en}/review?limit=1&from=" + first.text_at("next"))
    expect last.text_at("items.0.id") == id_of(notes[3]) and last.json_at("next") == "null"
    expect desk.client.get("{desk.ko}/review").body == `{"items":[],"next":null}`
    expect desk.client.get("{desk.project}/texts/unknown/review").status() == 404
  })
}

// Sends a review of the English text, whose other members are written by the functions below.
fn Desk.review(self, revision: Int, members: [Text]) -> Reply {
  @client.post("{@en}/review", "\{" + (["\"revision\":{revision}"] + members).join(",") + "}")
}

fn place(placings: [(Text, Int, Int)]) -> Text {
  items = placings.map(((note, start, end)) => {
    json.object().put("note", id_of(note)).put("start", start).put("end", end).finish()
  })

  "\"place\":[{items.join(",")}]"
}

fn add(layer: Str, start: Int, end: Int, fields: Str = `{}`) -> Text {
  "\"add\":[\{\"layer\":\"{layer}\",\"start\":{start},\"end\":{end},\"fields\":{fields}}]"
}

fn ids_of(notes: [Text]) -> Text { json.encode(notes.map(note => copy id_of(note))) }
fn accept(notes: [Text]) -> Text { "\"accept\":{ids_of(notes)}" }
const accept_unchanged: Text = `"accept_unchanged":true`
fn delete(notes: [Text]) -> Text { "\"delete\":{ids_of(notes)}" }

// Expects that a review changes nothing, and returns its status and code.
fn Desk.refused(self, revision: Int, members: [Text]) -> Text {
  before = [@en, @ko].map(text => @client.get("{text}/notes").body)
  reply = @review(revision, members)
  expect [@en, @ko].map(text => @client.get("{text}/notes").body) == before
  refusal(reply)
}

// Marks a stanza, a line and two words on "the moon rises", and finishes the lines.
fn Desk.mark_one_line(self) -> (Text, Text) {
  (stanza, line) = (@note(@en, "stanza", 0, 14), @note(@en, "line", 0, 14))
  _ = (@note(@en, "word", 4, 8), @note(@en, "word", 9, 14))
  expect @client.put("{@en}/layers/line/finished", "").status() == 204
  (stanza, line)
}

test "a line's note can be split, since only the end result is judged" {
  at_desk("the moon rises", layers, desk => {
    (stanza, line) = desk.mark_one_line()
    expect desk.refused(1, [place([(line, 4, 8)]), add("line", 9, 14)]) == "409 leaves_gap"
    expect desk.refused(1, [place([(line, 0, 8)]), add("line", 7, 14)]) == "409 overlaps"

    split = desk.review(1, [place([(line, 0, 8)]), add("line", 9, 14)])
    expect split.status() == 200 and split.int_at("added.size") == 1
    new_line = desk.note_path(split.text_at("added.0"))
    expect desk.place_of(line) == "the moon at 0 in 1, null"
    expect desk.place_of(new_line) == "rises at 9 in 1, null"
    expect desk.client.get("{desk.en}/layers/line").json_at("finished") == "true"

    expect desk.refused(1, [delete([new_line])]) == "409 leaves_gap"
    expect desk.refused(1, [delete([stanza])]) == "409 not_nested"
  })
}

test "a refusal names the layer and a span at fault" {
  at_desk("the moon rises", layers, desk => {
    (stanza, line) = desk.mark_one_line()
    expect desk.review(1, [place([(line, 4, 14)])]).text_at("message")
      == "line, at 0 to 3: a finished layer must cover the whole text"
    expect desk.review(1, [delete([stanza])]).text_at("message")
      == "line, at 0 to 14: each note must be inside one of the outer layer's"

    expect desk.define("sound", `{"may_overlap":false}`).status() == 201
    _ = desk.note(desk.en, "sound", 4, 8)
    expect desk.review(1, [add("sound", 7, 10)]).body
      == `{"error":"overlaps","message":"sound, at 7 to 10: this layer's notes may not overlap"}`
  })
}

test "a review with one bad part saves nothing, and is refused as that edit alone would be" {
  at_desk("the moon rises", layers, desk => {
    (moon, other) = (desk.note(desk.en, "image", 4, 8), desk.note(desk.ko, "image", 0, 3))
    good = place([(moon, 0, 3)])
    expect desk.refused(1, [good, delete([moon])]) == "400 repeated_note"
    expect desk.refused(1, [place([(moon, 0, 3), (moon, 0, 3)])]) == "400 repeated_note"
    expect desk.refused(1, [good, delete([each(other, "unknown")])]) == "404 not_found"
    expect desk.refused(1, [place([(other, 0, 1)])]) == "404 not_found"
    expect desk.refused(2, [good]) == "409 wrong_revision"
    expect desk.refused(1, [good, add("rhyme", 4, 8)]) == "400 unknown_layer"
    expect desk.refused(1, [good, add("image", 4, 8, `{"of":"x"}`)]) == "400 bad_field"
    expect desk.review(1, [add("image", 0, 3, `{"of":"x"}`)]).body
      == mark(desk.client, desk.en, "image", 0, 3, `{"of":"x"}`).body
    for (start, end) in [(9, 15), (-1, 1), (1, 1), (2, 1), (0, Int.max_value())] {
      expect desk.refused(1, [place([(moon, start, end)])]) == "400 bad_span"
      expect desk.refused(1, [good, add("image", start, end)]) == "400 bad_span"
    }
  })
}

test "a collaborator's new notes are theirs, and a note that they place stays its author's" {
  at_desk(pale_moon, layers, desk => {
    notes = desk.whiten_the_moon()
    (bo, cy) = (Desk { ..desk, client: sign_up("bo") }, Desk { ..desk, client: sign_up("cy") })
    _ = add_member(desk.client, desk.project, "bo", "reader")
    expect refusal(bo.review(2, [])) == "403 not_allowed" and cy.review(2, []).status() == 404

    _ = add_member(desk.client, desk.project, "bo", "collaborator")
    inner_first =
      `"add":[{"layer":"line","start":0,"end":14},{"layer":"stanza","start":0,"end":27}]`
    reply = bo.review(2, [place([(notes[3], 4, 9)]), inner_first, delete(notes[..2])])
    expect reply.json_at("flagged") == ids_of([notes[2], notes[4], notes[5]])
    line = desk.client.get(desk.note_path(reply.text_at("added.0")))
    expect line.text_at("layer") == "line" and line.text_at("author") == "bo"
    expect desk.client.get(notes[3]).text_at("author") == "ann"

    korean = desk.note_path(desk.client.get(notes[3]).text_at("links.0"))
    expect bo.review(2, [delete([notes[3]])]).status() == 200
    expect desk.client.get(korean).json_at("links") == "[]"
  })
}

test "of two reviews that clash, just one is saved" {
  at_desk("the moon rises", layers, desk => {
    notes = [desk.note(desk.en, "image", 0, 3), desk.note(desk.en, "image", 9, 14)]
    statuses = simulate(only: [], () => tasks.map_index(2, i => {
      desk.review(1, [place([(notes[i], 4, 8)]), add("stanza", 0, 14)]).status()
    }))

    expect statuses.sorted() == [200, 409]
    expect desk.client.get("{desk.en}/notes").int_at("items.size") == 3
  })
}

test "whatever fails, a review is saved whole or not at all, and only once" {
  at_desk("the moon rises", layers, desk => {
    (_, line) = desk.mark_one_line()
    keyed = Desk { ..desk, client: desk.client.with_header("idempotency-key", "k") }
    split = [place([(line, 0, 8)]), add("line", 9, 14)]
    reply = simulate(() => keyed.review(1, split))

    is_saved = desk.client.get(line).int_at("end") == 8
    if reply.end is :status(200) { expect is_saved }
    expect desk.client.get("{desk.en}/notes").int_at("items.size") == if is_saved { 5 } else { 4 }
    expect keyed.review(1, split).int_at("added.size") == 1
    expect desk.client.get("{desk.en}/notes").int_at("items.size") == 5
  })
}

test "suggestions are accepted by name, or all at once if their characters are unchanged" {
  at_desk(pale_moon, layers, desk => {
    [stanza, first, _, pale, moon, _] = desk.whiten_the_moon() else panic("there are six")
    expect desk.client.put("{pale}/fields", `{"fields":{"of":"color"}}`).status() == 200
    before = desk.client.get(pale)
    expect desk.refused(2, [accept([stanza, pale])]) == "409 not_nested"
    expect desk.refused(2, [accept([stanza]), delete([stanza])]) == "400 repeated_note"
    expect desk.offers().size == 6

    expect desk.review(2, [accept([stanza]), accept_unchanged]).json_at("flagged")
      == ids_of([first, pale, moon])
    expect desk.review(2, [accept([pale, first]), accept_unchanged]).body
      == `{"added":[],"flagged":[]}`
    expect desk.place_of(pale) == "white at 4 in 2, null"
    for member in ["id", "layer", "fields", "author", "links"] {
      expect desk.client.get(pale).json_at(member) == before.json_at(member)
    }

    expect before.int_at("links.size") == 1
    expect desk.refused(2, [accept([pale])]) == "409 no_suggestion"
  })
}

test "a note that moved is accepted as unchanged" {
  at_desk(colors, layers, desk => {
    sky = desk.note(desk.en, "image", 4, 7)
    _ = desk.revise(desk.en, 1, "blue sea\ngreen hill\nred sky")
    expect desk.review(2, [accept_unchanged]).json_at("flagged") == "[]"
    expect desk.place_of(sky) == "sky at 24 in 2, null"
  })
}

test "a guess is never accepted as unchanged" {
  (before, start, end, after) = each(
    ("as he goes", 3, 5, "as she goes"),
    ("달 뜬다", 0, 1, "달이 뜬다"),
    ("달 뜬다", 0, 1, unicode.nfd("달이 뜬다")),
  )

  at_desk(before, layers, desk => {
    note = desk.note(desk.en, "image", start, end)
    _ = desk.revise(desk.en, 1, after)
    expect desk.review(2, [accept_unchanged]).json_at("flagged") == ids_of([note])
  })
}

test "a note with no suggestion can't be accepted, but can be deleted" {
  at_desk("the pale moon", layers, desk => {
    pale = desk.note(desk.en, "image", 4, 8)
    _ = desk.revise(desk.en, 1, "the moon")
    expect desk.refused(2, [accept([pale])]) == "409 no_suggestion"
    expect desk.review(2, [delete([pale])]).body == `{"added":[],"flagged":[]}`
  })
}

test "an unchanged note stays flagged while another is in its place" {
  at_desk("the pale moon", layers, desk => {
    pale = desk.note(desk.en, "image", 4, 8)
    _ = desk.revise(desk.en, 1, "the white moon")
    _ = desk.revise(desk.en, 2, "O the pale moon")
    expect desk.refused(2, [accept([pale])]) == "409 wrong_revision"

    other = desk.note(desk.en, "image", 2, 10, revision: 3)
    expect desk.refused(3, [accept([pale])]) == "409 overlaps"
    expect desk.review(3, [accept_unchanged]).json_at("flagged") == ids_of([pale])
    expect desk.review(3, [delete([other]), accept_unchanged]).json_at("flagged") == "[]"
    expect desk.place_of(pale) == "pale at 6 in 3, null"
  })
}

test "of two unchanged notes that would overlap, the earlier one is accepted" {
  at_desk("the pale moon", layers, desk => {
    earlier = desk.note(desk.en, "image", 4, 13)
    _ = desk.revise(desk.en, 1, "the pale sun")
    later = desk.note(desk.en, "image", 0, 8, revision: 2)
    _ = desk.revise(desk.en, 2, "the red sun")
    _ = desk.revise(desk.en, 3, "the pale moon")
    expect desk.review(4, [accept_unchanged]).json_at("flagged") == ids_of([later])
    expect desk.place_of(earlier) == "pale moon at 4 in 4, null"
  })
}

test "a new note may rely on a container that's accepted as unchanged" {
  at_desk(pale_moon, layers, desk => {
    notes = desk.whiten_the_moon()
    slowly = [accept([notes[0]]), add("word", 21, 27)]
    expect desk.refused(2, slowly) == "409 not_nested"
    expect desk.review(2, slowly + [accept_unchanged]).int_at("added.size") == 1
  })
}

test "a repeated review gets its first reply, even once the text has been revised again" {
  at_desk(pale_moon, layers, desk => {
    members = [accept(desk.whiten_the_moon()[..1]), accept_unchanged]
    keyed = Desk { ..desk, client: desk.client.with_header("idempotency-key", "k") }
    first = keyed.review(2, members)
    _ = desk.revise(desk.en, 2, "the sun")
    expect first.status() == 200 and keyed.review(2, members).body == first.body
  })
}

test "a review that races a revision or an edit never uses a stale suggestion" {
  at_desk(colors, layers, desk => {
    sky = desk.note(desk.en, "image", 4, 7)
    _ = desk.revise(desk.en, 1, "blue sea\ngreen hill\nred sky")
    (revision, is_revised) = each((2, true), (3, true), (2, false))
    statuses = simulate(only: [], () => tasks.map_index(2, i => {
      if i == 0 {
        return desk.review(revision, [accept([sky]), accept_unchanged]).status()
      }

      if not is_revised { return desk.move(sky, 0, 4, revision: 2).status() }
      desk.revise(desk.en, 2, "O\nblue sea\ngreen hill\nred sky").status()
    }))

    expect statuses[0] is 200 | 409 and statuses[1] is 200 | 201
    expect desk.place_of(sky) == match (is_revised, statuses[0]) {
      (false, _) => "blue at 0 in 2, null"
      (true, 200) => "sky at 26 in 3, null"
      (true, _) => `sky at 4 in 1, "changed"`
    }
  })
}

fn place_on(note: Str, quote: Str, occurrence: Int? = none) -> Text {
  "\"place\":[\{\"note\":\"{id_of(note)}\",{quoting(quote, occurrence)}}]"
}

// Adds a note for each layer and its target.
fn add_each(additions: [(Text, Text)]) -> Text {
  items = additions.map(((layer, target)) => "\{\"layer\":\"{layer}\",{target}}")
  "\"add\":[{items.join(",")}]"
}

test "a review may place and add notes by quote, beside others by positions" {
  at_desk("the moon rises", desk => {
    line = desk.note(desk.en, "line", 0, 14)
    moved = place_on(line, "the moon")
    word: (Text, Text) = ("word", `"start":4,"end":8`)
    rising = [moved, add_each([word, ("line", quoting("rising"))])]
    expect desk.refused(1, rising) == "409 quote_not_found"
    expect desk.review(1, rising).text_at("message") == "add[1]: the text doesn't have the quote"

    reply = desk.review(1, [moved, add_each([word, ("line", quoting("rises"))])])
    expect reply.status() == 200 and desk.place_of(line) == "the moon at 0 in 1, null"
    expect [0, 1].map(i => desk.place_of(desk.note_path(reply.text_at("added.{i}"))))
      == ["moon at 4 in 1, null", "rises at 9 in 1, null"]

    for (layer, quote, answer) in [
      ("word", "moon rises", "409 not_nested"),
      ("line", "moon", "409 overlaps"),
    ] {
      expect desk.refused(1, [add_each([(layer, quoting(quote))])]) == answer
      expect refusal(desk.mark_quote(desk.en, layer, quote)) == answer
    }
  })
}

test "a review checks its revision, and then names the first entry whose quote has no place" {
  at_desk("as he goes, she goes", desk => {
    note = desk.note(desk.en, "image", 0, 2)
    additions =
      add_each([quoting("goes", 2), quoting("he"), quoting("goes", 3)].map(it => ("image", it)))
    expect desk.refused(2, [additions]) == "409 wrong_revision"
    expect desk.refused(1, [additions]) == "409 ambiguous_quote"
    expect desk.review(1, [place_on(note, "she"), additions]).text_at("message")
      == "add[1]: the quote occurs 2 times, so say which occurrence"
    expect desk.review(1, [additions, place_on(note, "goes", 3)]).text_at("message")
      == "place[0]: the quote's last occurrence is number 2"
  })
}

test "each entry in a review needs either a quote or both positions" {
  at_desk("the moon rises", layers, desk => {
    note = id_of(desk.note(desk.en, "image", 0, 3))
    for target in bad_targets {
      expect desk.refused(1, [`"add":[{"layer":"image"` + target + "}]"]) == "400 bad_request"
      expect desk.refused(1, ["\"place\":[\{\"note\":\"{note}\"{target}}]"]) == "400 bad_request"
    }
  })
}

test "someone who may not review a text isn't told whether it has a quote" {
  at_desk("the moon rises", layers, desk => {
    (reader, outsider) =
      (Desk { ..desk, client: sign_up("bo") }, Desk { ..desk, client: sign_up("cy") })
    _ = add_member(desk.client, desk.project, "bo", "reader")
    for quote in ["moon", "sun", "o"] {
      members = [add_each([("image", quoting(quote))])]
      expect refusal(reader.review(1, members)) == "403 not_allowed"
      expect refusal(outsider.review(1, members)) == "404 not_found"
    }
  })
}

test "a review that races a revision finds its quotes in the revision that it names" {
  at_desk("the pale moon", layers, desk => {
    revision = each(1, 2)
    statuses = simulate(only: [], () => tasks.map_index(2, i => {
      if i == 0 { return desk.revise(desk.en, 1, "O the pale moon").status() }
      desk.review(revision, [add_each([("image", quoting("pale"))])]).status()
    }))

    expect statuses[0] == 201 and statuses[1] is 200 | 409
    listed = desk.client.get("{desk.en}/notes")
    expect listed.int_at("items.size") == if statuses[1] == 200 { 1 } else { 0 }
    if statuses[1] == 200 { expect listed.text_at("items.0.quote") == "pale" }
  })
}

// The model's texts repeat nothing, so this one does.
test "every span of a refrain can be marked by its quote and its occurrence" {
  characters: List<Text> = ["라", "라", " ", "랄", "라", "라", " ", "라", "라", "라", "\n", "라"]
  at_desk(characters.join(""), desk => {
    var additions = List<(Text, Text)>(), expected = List<Text>(), seen = Map<Text, Int>()
    for start in 0..characters.size {
      for end in start + 1..=characters.size {
        quote = characters[start..end].join("")
        seen.increment(quote)
        sent = if start % 2 == 0 { unicode.nfd(quote) } else { copy quote }
        additions.push(("image", quoting(sent, seen[quote])))
        expected.push("{quote} at {start} in 1, null")
      }
    }

    added = json.decode<List<Text>>(desk.review(1, [add_each(additions)]).json_at("added"))
    expect added.map(id => desk.place_of(desk.note_path(id))) == expected
  })
}

const required_of: [(Str, Str)] = [
  ("image", `{"fields":[{"name":"of","type":"text","required":true}]}`),
]

// Sends a new note alone, and then as a review's one `add`. It returns what came of each.
fn Desk.add_both_ways(self, layer: Str, target: Str, of: Str? = none) -> (Text, Text) {
  fields = of.map(value => json.object().put("of", value).finish()) else `{}`
  members = "{target},\"fields\":{fields}"
  alone = @client.post("{@en}/notes", "\{\"layer\":\"{layer}\",\"revision\":1,{members}}")
  reviewed = @review(1, [add_each([(layer, members)])])
  (
    if alone.status() == 201 { "saved" } else { refusal(alone) },
    if reviewed.status() == 200 { "saved" } else { refusal(reviewed) },
  )
}

test "a required text field has to be sent, but may be empty" {
  at_desk("the moon rises", required_of, desk => {
    expect desk.add_both_ways("image", quoting("moon"), of: "") == ("saved", "saved")
    expect desk.add_both_ways("image", quoting("moon")) == ("400 bad_field", "400 bad_field")
    saved = desk.client.get("{desk.en}/notes")
    expect saved.int_at("items.size") == 2
    expect [0, 1].all(i => saved.json_at("items.{i}.fields") == `{"of":""}`)
  })
}

test "of a new note's two faults, the same one is named alone and in a review" {
  at_desk("the moon rises", required_of, desk => {
    for (layer, target, answer) in [
      ("rhyme", quoting("sun"), "409 quote_not_found"),
      ("rhyme", `"start":9,"end":15`, "400 unknown_layer"),
      ("image", `"start":9,"end":15`, "400 bad_field"),
    ] {
      expect desk.add_both_ways(layer, target) == (answer, answer)
    }
  })
}

test "the size of a note's fields is checked before its quote, unless it's in a review" {
  at_desk("the moon rises", required_of, desk => {
    too_long = "a".repeat(4001)
    expect desk.add_both_ways("image", quoting("sun"), of: too_long)
      == ("400 bad_field", "409 quote_not_found")
    expect desk.add_both_ways("rhyme", quoting("moon"), of: too_long)
      == ("400 bad_field", "400 bad_field")
  })
}
