import unicode
import server/scenarios
import ./scenes { add_member, add_poem, add_project, add_text, sign_up, with_server }

with scenarios

test "a text is kept as it was sent, and has the same positions in NFC and NFD" {
  with_server(() => {
    ann = sign_up("ann")
    project = add_project(ann)
    poem = add_poem(ann, project)
    for body in [unicode.nfc("진달래꽃\n아름 따다"), unicode.nfd("진달래꽃\n아름 따다")] {
      text = ann.get(add_text(ann, poem, "ko", body))
      expect text.text_at("body") == body and text.int_at("revision") == 1
      expect text.int_at("characters.size") == 10
      expect unicode.nfc(text.text_at("characters.3")) == "꽃"
    }

    expect ann.get("{project}/poems").int_at("items.0.texts.size") == 2
  })
}

test "a text needs a poem, a language code, a body and the project's owner" {
  with_server(() => {
    (ann, bo) = (sign_up("ann"), sign_up("bo"))
    project = add_project(ann)
    _ = add_member(ann, project, "bo", "collaborator")
    texts = add_poem(ann, project) + "/texts"
    expect ann.post("{project}/poems/none/texts", `{"language":"ko","body":"달"}`).status() == 404
    expect ann.post(texts, `{"language":"Korean","body":"달"}`).status() == 400
    expect ann.post(texts, `{"language":"ko","body":" \n"}`).status() == 400
    expect bo.post(texts, `{"language":"ko","body":"달"}`).status() == 403
  })
}

test "a title may have 200 syllables, in NFC or NFD" {
  with_server(() => {
    ann = sign_up("ann")
    poems = add_project(ann) + "/poems"
    for syllable in [unicode.nfc("달"), unicode.nfd("달")] {
      for (count, status) in [(200, 201), (201, 400)] {
        new = json.object().put("title", syllable.repeat(count)).finish()
        expect ann.post(poems, new).status() == status
      }
    }
  })
}
