import json
import server/scenarios { Reply, anonymous, day, start, wait }
import ./scenes { sign_up, with_server }

test "an old session needs the password to delete the account" with scenarios {
  with_server(() => {
    ann = sign_up("ann")
    wait(each(11m, day))
    expect ann.delete("/me").status() == 403
    expect ann.call("DELETE", "/me", `{"password":"ann password"}`).status() == 204
  })
}

// `code` is JSON, or none to leave it out.
fn send(path: Str, name: Str, code: Str? = none) -> Reply {
  var body = json.object().put("name", name).put("password", "{name} password")
  if code is some(written) { body = body.put("code", json.parse(written).root().raw()) }
  anonymous().post(path, body.finish())
}

test "once there's a join code, joining needs it, and logging in doesn't" with scenarios {
  with_server(() => {
    _ = sign_up("ann")
    start(["JOIN_CODE=sesame-42"])
    expect send("/join", "bob").status() == 403
    expect send("/join", "bob", `"sesame-4"`).status() == 403
    expect send("/login", "bob").status() == 401
    expect send("/join", "ann").status() == 403
    expect scenes.log_in("ann").get("/sites").status() == 200
    expect not send("/join", "bob", `"sesame-42"`).text_at("token").is_empty()
  })
}

type CodeSize = Int where 0 <= it <= 9

test "only the join code itself gets an account" (kept: CodeSize, tail: Text) with scenarios {
  guess = "sesame-42"[..kept] + tail
  is_right = guess == "sesame-42"
  with_server(() => {
    start(["JOIN_CODE=sesame-42"])
    form = "name=cy&password=cy+password&code={guess.percent_encode()}"
    for reply in [send("/join", "bob", json.quote(guess)), anonymous().post("/join", form, :form)] {
      expect reply.status() == if is_right { 200 } else { 403 }
    }

    for name in ["bob", "cy"] {
      expect send("/login", name).status() == if is_right { 200 } else { 401 }
    }
  })
}

test "an odd code gets 403, unless JOIN_CODE is unset" with scenarios {
  code = each("null", "42", "true", `["42"]`, `""`, `" 42"`, `"42\u0000"`)
  with_server(() => {
    expect send("/join", "ann", code).status() == 200
    start(["JOIN_CODE=42"])
    for name in ["ann", "bob"] { expect send("/join", name, code).status() == 403 }
    start(["JOIN_CODE="])
    expect send("/join", "bob", code).status() == 200
  })
}

test "a name with an @ gets 400 and no account, after a wrong code's 403" with scenarios {
  name = each("bo@example.com", "bo@home", "@bo")
  with_server(() => {
    refusal = send("/join", name)
    expect refusal.status() == 400 and refusal.text_at("error") == "bad_name"
    expect refusal.text_at("message").contains("@")
    start(["JOIN_CODE=sesame-42"])
    expect send("/join", name, `"wrong"`).status() == 403
    expect send("/join", name, `"sesame-42"`).text_at("error") == "bad_name"
    expect send("/login", name).status() == 401
  })
}
