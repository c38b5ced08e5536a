import server/scenarios
import ./scenes { at_desk, refusal }

with scenarios

test "a layer that must cover the poem shows its gaps, and can't be finished with any" {
  at_desk(desk => {
    lines = "{desk.ko}/layers/line"
    _ = desk.note(desk.ko, "line", 0, 5)
    second = desk.note(desk.ko, "line", 7, 11)
    expect desk.client.get(lines).json_at("gaps")
      == `[{"start":6,"end":7,"quote":"강"},{"start":11,"end":13,"quote":"시네"}]`
    expect refusal(desk.client.put("{lines}/finished", "")) == "409 leaves_gap"

    // The line break is left out.
    expect desk.move(second, 6, 13).status() == 200
    expect desk.client.put("{lines}/finished", "").status() == 204
    expect desk.client.get(lines).body == `{"revision":1,"finished":true,"flagged":0,"gaps":[]}`

    expect refusal(desk.move(second, 6, 12)) == "409 leaves_gap"
    expect refusal(desk.client.delete(second)) == "409 leaves_gap"
    expect desk.client.delete("{lines}/finished").status() == 204
    expect desk.client.delete(second).status() == 204
  })
}

test "a layer that was finished with gaps can't be made to cover the poem" {
  at_desk(desk => {
    expect desk.client.get("{desk.ko}/layers/image").int_at("gaps.size") == 0
    expect desk.client.put("{desk.ko}/layers/image/finished", "").status() == 204
    expect refusal(desk.define("image", `{"must_cover":true}`)) == "409 leaves_gap"
    expect desk.client.put("{desk.ko}/layers/rhyme/finished", "").status() == 404
  })
}

test "a byte-order mark or a zero-width space has to be covered" {
  invisible = each("\u{FEFF}", "\u{200B}")
  at_desk("{invisible}moon", desk => {
    lines = "{desk.en}/layers/line"
    _ = desk.note(desk.en, "line", 1, 5)
    progress = desk.client.get(lines)
    expect progress.int_at("gaps.size") == 1
    expect progress.int_at("gaps.0.start") == 0 and progress.int_at("gaps.0.end") == 1
    expect refusal(desk.client.put("{lines}/finished", "")) == "409 leaves_gap"
  })
}
