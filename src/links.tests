import tasks
import server/scenarios
import ./scenes { at_desk, id_of, refusal }

with scenarios

test "a link shows from both ends, and lasts until it or one of its notes is deleted" {
  at_desk(desk => {
    moon = desk.note(desk.ko, "image", 0, 5)
    (bright, english_moon) =
      (desk.note(desk.en, "image", 22, 28), desk.note(desk.en, "image", 38, 42))
    expect desk.link(moon, bright).status() == 204 and desk.link(bright, moon).status() == 204
    expect desk.link(english_moon, moon).status() == 204
    expect desk.revise(desk.en, 1, "She crosses").int_at("flagged.size") == 2
    expect desk.client.get(moon).int_at("links.size") == 2
    expect desk.client.get(bright).text_at("links.0") == id_of(moon)

    expect desk.client.delete("{bright}/links/{id_of(moon)}").status() == 204
    expect desk.client.get(moon).text_at("links.0") == id_of(english_moon)
    expect desk.client.delete(english_moon).status() == 204
    expect desk.client.get(moon).int_at("links.size") == 0
  })
}

test "a link joins two languages of the same poem" {
  at_desk(desk => {
    moon = desk.note(desk.ko, "image", 0, 1)
    modern = desk.text("달", "ko")
    unrelated = desk.text("moon", poem: desk.new_poem())
    for text in [desk.ko, modern, unrelated] {
      expect refusal(desk.link(moon, desk.note(text, "image", 0, 1))) == "409 bad_link"
    }

    expect refusal(desk.link(moon, moon)) == "409 bad_link"
    expect desk.link(moon, "none").status() == 404
  })
}

test "a link that races the deletion of its note doesn't outlive it" {
  at_desk(desk => {
    (moon, english_moon) = (desk.note(desk.ko, "image", 0, 1), desk.note(desk.en, "image", 38, 42))
    replies = simulate(only: [], () => tasks.map_index(2, i => {
      if i == 0 { desk.client.delete(english_moon) } else { desk.link(moon, english_moon) }
    }))

    expect replies[0].status() == 204 and replies[1].status() is 204 | 404
    expect desk.client.get(moon).int_at("links.size") == 0
  })
}

test "a link over the quota gets 409 and saves neither end, until another is removed" {
  at_desk(desk => {
    moon = desk.note(desk.ko, "image", 0, 1)
    counterparts = List.filled_by(51, _ => desk.note(desk.en, "image", 38, 42))
    for other in counterparts[..50] { expect desk.link(other, moon).status() == 204 }

    refused = desk.link(counterparts[50], moon)
    expect refused.status() == 409 and refused.contains("at most 50 links")
    expect desk.client.get(counterparts[50]).int_at("links.size") == 0
    expect desk.link(counterparts[0], moon).status() == 204  // It's there already.
    expect desk.client.delete(counterparts[0]).status() == 204
    expect desk.link(counterparts[50], moon).status() == 204
  })
}
