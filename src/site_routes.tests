import server/scenarios { kill, start }
import ./scenes { add_site, sign_up, with_server }

with scenarios

test "a site is its owner's alone, and survives a crash" {
  with_server(() => {
    (ann, bo) = (sign_up("ann"), sign_up("bo"))
    path = add_site(ann, "WWW.Example.com", "Europe/Berlin")
    kill()
    start([])
    expect ann.get(path).text_at("domain") == "example.com"
    expect ann.get("/sites").text_at("sites.0.time_zone") == "Europe/Berlin"
    expect bo.get(path).status() == 404
    expect bo.get("/sites").int_at("sites.size") == 0
  })
}

test "a site needs a domain and a known time zone" {
  with_server(() => {
    ann = sign_up("ann")
    expect ann.post("/sites", `{"domain":"https://a.example/"}`).text_at("field") == "domain"
    expect ann.post("/sites", `{"domain":"a.example","time_zone":"Mars"}`).text_at("field")
      == "time_zone"
  })
}
