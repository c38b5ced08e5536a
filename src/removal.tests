import server/scenarios
import ./scenes { at_desk, refusal }

with scenarios

test "deleting a text takes its notes and their links, and leaves the poem's other texts" {
  at_desk(desk => {
    (moon, line) = (desk.note(desk.ko, "image", 0, 1), desk.note(desk.en, "line", 0, 42))
    english_moon = desk.note(desk.en, "word", 38, 42)
    expect desk.link(moon, english_moon).status() == 204
    expect desk.client.put("{desk.en}/layers/line/finished", "").status() == 204

    expect desk.client.delete(desk.en).status() == 204
    for gone in [desk.en, line, english_moon] { expect desk.client.get(gone).status() == 404 }
    expect desk.client.get(moon).int_at("links.size") == 0
  })
}

test "a layer, a poem or a project can only be deleted once nothing needs it" {
  at_desk(desk => {
    _ = desk.note(desk.ko, "image", 0, 1)
    expect desk.client.put("{desk.en}/layers/image/finished", "").status() == 204
    (image, line) = ("{desk.project}/layers/image", "{desk.project}/layers/line")
    for needed in [image, line, desk.poem, desk.project] {
      expect refusal(desk.client.delete(needed)) == "409 in_use"
    }

    for path in [desk.ko, image, desk.en, desk.poem, desk.project] {
      expect desk.client.delete(path).status() == 204
      expect desk.client.delete(path).status() == 404
    }

    expect desk.client.get("/projects").int_at("items.size") == 0
  })
}
