import json { Json }
import unicode
import server/scenarios
import ./scenes { add_member, add_poem, add_project, add_text, Desk, id_of, sign_up, with_server }

with scenarios

// Runs a scene at a desk whose English text is `body`. Words nest in lines, and lines in stanzas.
fn with_text(body: Str, scene: fn(Desk)) {
  with_server(() => {
    ann = sign_up("ann")
    project = add_project(ann)
    poem = add_poem(ann, project)
    ko = "{project}/texts/" + add_text(ann, poem, "ko", "창백한 달")
    en = "{project}/texts/" + add_text(ann, poem, "en", body)
    desk = Desk { ann, project, poem, ko, en }
    for (layer, definition) in [
      ("stanza", `{}`),
      ("line", `{"nests_in":"stanza","may_overlap":false,"must_cover":true}`),
      ("word", `{"nests_in":"line","may_overlap":false,"fields":[{"name":"of","type":"text"}]}`),
      ("image", `{"may_overlap":false}`),
    ] {
      expect desk.define(layer, definition).status() == 201
    }

    scene(desk)
  })
}

data Offer is Json { kind: Text, revision: Int, start: Int, end: Int, quote: Text }
data Item is Json { id: Text, suggestion: Offer? }

// Describes the suggestion of each flagged note on the English text.
fn Desk.offers(self) -> List<Text> {
  json.decode<List<Item>>(@ann.get("{@en}/review").json_at("items")).map(item => {
    offer = item.suggestion else return "null"
    "{offer.kind} {offer.start} to {offer.end} in {offer.revision}: {offer.quote}"
  })
}

const colors = "red sky\nblue sea\ngreen hill"

test "a note on a line that moved is offered its place there" {
  with_text(colors, desk => {
    _ = desk.note(desk.en, "image", 4, 7)
    _ = desk.revise(desk.en, 1, "blue sea\ngreen hill\nred sky")
    expect desk.offers() == ["moved 24 to 27 in 2: sky"]
  })
}

test "a note on a line that moved isn't offered the line that took its place" {
  with_text(colors, desk => {
    _ = desk.note(desk.en, "image", 17, 27)
    _ = desk.revise(desk.en, 1, "Green hill\nblue sea\nRed sky")
    expect desk.ann.get("{desk.en}/review").json_at("items.0.suggestion") == "null"
  })
}

// Marks a stanza, its two lines and three words, revises "pale", and returns the notes' paths.
fn Desk.whiten_the_moon(self) -> List<Text> {
  notes = [
    ("stanza", 0, 26),
    ("line", 0, 13),
    ("line", 14, 26),
    ("word", 4, 8),
    ("word", 9, 13),
    ("word", 14, 19),
  ].map(((layer, start, end)) => @note(@en, layer, start, end))
  expect @link(notes[3], @note(@ko, "image", 0, 3)).status() == 204
  expect @revise(@en, 1, "the white moon\nrises slowly").int_at("flagged.size") == 6
  notes
}

const pale_moon = "the pale moon\nrises slowly"

test "any member is offered a place for each flagged note" {
  with_text(pale_moon, desk => {
    _ = desk.whiten_the_moon()
    (bo, cy) = (sign_up("bo"), sign_up("cy"))
    _ = add_member(desk.ann, desk.project, "bo", "reader")
    before = bo.get("{desk.en}/notes").body
    expect Desk { ..desk, ann: bo }.offers() == [
      "reworded 0 to 27 in 2: the white moon\nrises slowly",
      "reworded 0 to 14 in 2: the white moon",
      "same 15 to 27 in 2: rises slowly",
      "reworded 4 to 9 in 2: white",
      "same 10 to 14 in 2: moon",
      "same 15 to 20 in 2: rises",
    ]

    expect bo.get("{desk.en}/notes").body == before
    expect cy.get("{desk.en}/review").status() == 404
  })
}

test "a note whose word grew is offered all of it, and one whose word is gone is offered nothing" {
  (before, start, end, after, offer) = each(
    ("as he goes", 3, 5, "as she goes", "reworded 3 to 6 in 2: she"),
    ("달 뜬다", 0, 1, "달이 뜬다", "reworded 0 to 2 in 2: 달이"),
    ("the pale moon", 4, 8, "the moon", "null"),
  )

  is_decomposed = each(false, true)
  with_text(before, desk => {
    _ = desk.note(desk.en, "image", start, end)
    _ = desk.revise(desk.en, 1, if is_decomposed { unicode.nfd(after) } else { after })
    expect desk.offers().map(found => unicode.nfc(found)) == [offer]
  })
}

test "a note's own revision is compared with the latest, whatever came between" {
  with_text("the pale moon", desk => {
    pale = desk.note(desk.en, "image", 4, 8)
    _ = desk.revise(desk.en, 1, "the white moon")
    _ = desk.revise(desk.en, 2, "O the pale moon")
    expect desk.offers() == ["same 6 to 10 in 3: pale"]
    expect desk.place_of(pale) == `pale at 4 in 1, "changed"`
  })
}

test "a review lists just the flagged notes, as they're shown elsewhere, a page at a time" {
  with_text("a b c d e", desk => {
    notes = List.filled_by(5, i => desk.note(desk.en, "image", 8 - 2 * i, 9 - 2 * i))
    _ = desk.revise(desk.en, 1, "a b x d e")
    _ = desk.revise(desk.en, 2, "a y x z e")

    first = desk.ann.get("{desk.en}/review?limit=2")
    expect first.json_at("items.0").starts_with(desk.ann.get(notes[1]).body.trim_suffix("}"))
    expect first.int_at("items.size") == 2 and first.text_at("items.1.id") == id_of(notes[2])
    last = desk.ann.get("{desk.en}/review?limit=1&from=" + first.text_at("next"))
    expect last.text_at("items.0.id") == id_of(notes[3]) and last.json_at("next") == "null"
    expect desk.ann.get("{desk.ko}/review").body == `{"items":[],"next":null}`
    expect desk.ann.get("{desk.project}/texts/unknown/review").status() == 404
  })
}
