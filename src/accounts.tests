import server/scenarios { anonymous, as_user, checkpoint, Reply, start }
import ./scenes { refusal, sign_up, with_server }

with scenarios

const code = "azaleas-1925"

// `sent` is the JSON for the field "code".
fn send(path: Str, name: Str, sent: Str? = none) -> Reply {
  field = sent.map(value => ",\"code\":{value}") else ""
  anonymous().post(path, "\{\"name\":\"{name}\",\"password\":\"{name} password\"{field}}")
}

test "with JOIN_CODE, joining takes the code, and logging in doesn't" {
  with_server(() => {
    _ = sign_up("ann")
    since = checkpoint()
    start(["JOIN_CODE={code}"])
    expect send("/login", "ann").status() == 200
    for name in ["bob", "ann"] {
      expect refusal(send("/join", name)) == "403 wrong_code"
      refused = send("/join", name, `"azaleas"`)
      expect refusal(refused) == "403 wrong_code" and not refused.contains(code)
    }

    expect send("/login", "bob").status() == 401

    taken = send("/join", "ann", "\"{code}\"")
    expect taken.status() == 409 and not taken.contains(code)
    joined = send("/join", "bob", "\"{code}\"")
    expect as_user("bob").with_login(joined).get("/projects").status() == 200
    expect not joined.contains(code)
    expect since.was_logged("/join") and since.places_reached(code).is_empty()
  })
}

test "nothing but the exact code gets an account" {
  with_server(() => {
    start(["JOIN_CODE={code}"])
    for wrong in [
      `""`,
      `null`,
      `true`,
      `1925`,
      `{}`,
      `["azaleas-1925"]`,
      `"AZALEAS-1925"`,
      `"azaleas-1925 "`,
      `"azaleas-19255"`,
      `"azaleas-1925\u0000"`,
    ] {
      expect refusal(send("/join", "bob", wrong)) == "403 wrong_code"
    }

    expect refusal(anonymous().post("/join", `{}`)) == "403 wrong_code"
    form = "name=bob&password=bob+password"
    expect refusal(anonymous().post("/join", form, :form)) == "403 wrong_code"
    expect not anonymous().post("/join", "{form}&code={code}", :form).text_at("token").is_empty()
  })
}

test "if JOIN_CODE is unset or empty, anyone may join, whatever code they send" {
  with_server(() => {
    if each(false, true) { start(["JOIN_CODE="]) }
    expect not send("/join", "ann").text_at("token").is_empty()
    expect not send("/join", "bob", `"azaleas"`).text_at("token").is_empty()
  })
}
