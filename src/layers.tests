import server/scenarios
import ./scenes { add_member, add_project, refusal, sign_up, with_server }

with scenarios

test "the owner defines a layer, whose name is the same in NFC and NFD" {
  with_server(() => {
    (ann, bo) = (sign_up("ann"), sign_up("bo"))
    project = add_project(ann)
    _ = add_member(ann, project, "bo", "collaborator")
    layers = "{project}/layers"
    level = `{"fields":[{"name":"level","type":"choice","choices":["하십시오"],"required":true}]}`
    expect ann.put("{layers}/" + "높임".percent_encode(), "\{}").status() == 201
    expect ann.put("{layers}/" + unicode.nfd("높임").percent_encode(), level).status() == 200
    expect bo.put("{layers}/image", "\{}").status() == 403

    listed = bo.get(layers)
    expect listed.int_at("items.size") == 1 and listed.text_at("items.0.name") == "높임"
    expect listed.text_at("items.0.fields.0.choices.0") == "하십시오"
    expect listed.json_at("items.0.may_overlap") == "true"
  })
}

test "fields that make no sense are refused" {
  with_server(() => {
    ann = sign_up("ann")
    image = add_project(ann) + "/layers/image"
    for sent in [
      `{"fields":[{"name":"a","type":"text"},{"name":"a","type":"integer"}]}`,
      `{"fields":[{"name":"a","type":"choice"}]}`,
      `{"fields":[{"name":"a","type":"choice","choices":[""]}]}`,
      `{"fields":[{"name":"a","type":"text","choices":["x"]}]}`,
    ] {
      expect refusal(ann.put(image, sent)) == "400 bad_field"
    }

    expect refusal(ann.put(image, `{"fields":[{"name":"","type":"text"}]}`)) == "400 bad_name"
    expect ann.put(image, `{"fields":[{"name":"a","type":"color"}]}`).status() == 400
  })
}

test "a layer can't nest in itself, however indirectly, or in one that doesn't exist" {
  with_server(() => {
    ann = sign_up("ann")
    layers = add_project(ann) + "/layers"
    expect refusal(ann.put("{layers}/line", `{"nests_in":"stanza"}`)) == "400 bad_nesting"
    expect refusal(ann.put("{layers}/line", `{"nests_in":"line"}`)) == "400 bad_nesting"
    expect ann.put("{layers}/stanza", "\{}").status() == 201
    expect ann.put("{layers}/line", `{"nests_in":"stanza"}`).status() == 201
    expect ann.put("{layers}/word", `{"nests_in":"line"}`).status() == 201
    expect refusal(ann.put("{layers}/stanza", `{"nests_in":"word"}`)) == "400 bad_nesting"
  })
}
