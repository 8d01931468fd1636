import json
import server/scenarios { Reply, anonymous, day, start, wait }
import ./scenes { sign_up, with_server }

test "an old session needs the password to delete the account" with scenarios {
  with_server(() => {
    ann = sign_up("ann")
    wait(each(11m, day))
    expect ann.delete("/me").status() == 403
    expect ann.call("DELETE", "/me", `{"password":"ann password"}`).status() == 204
  })
}

// `code` is JSON, or none to leave it out.
fn send(path: Str, name: Str, code: Str? = none) -> Reply {
  var body = json.object().put("name", name).put("password", "{name} password")
  if code is some(written) { body = body.put("code", json.parse(written).root().raw()) }
  anonymous().post(path, body.finish())
}

test "once there's a join code, joining needs it, and logging in doesn't" with scenarios {
  with_server(() => {
    _ = sign_up("ann")
    start(["JOIN_CODE=sesame-42"])
    expect send("/join", "bob").status() == 403
    expect send("/join", "bob", `"sesame-4"`).status() == 403
    expect send("/login", "bob").status() == 401
    expect send("/join", "ann").status() == 403
    expect scenes.log_in("ann").get("/sites").status() == 200
    expect not send("/join", "bob", `"sesame-42"`).text_at("token").is_empty()
  })
}
