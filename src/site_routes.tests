import server/scenarios { becomes_true, count_files_containing, kill, move_clock, start, wait }
import ./scenes { add_server, add_site, post_views, sign_up, total_of, view_of, with_server }

with scenarios

test "a site is its owner's alone, and survives a crash" {
  with_server(() => {
    (ann, bo) = (sign_up("ann"), sign_up("bo"))
    path = add_site(ann, "WWW.Example.com", "Europe/Berlin")
    kill()
    start([])
    expect ann.get(path).text_at("domain") == "example.com"
    expect ann.get("/sites").text_at("sites.0.time_zone") == "Europe/Berlin"
    expect bo.get(path).status() == 404
    expect bo.get("/sites").int_at("sites.size") == 0
  })
}

test "a site needs a domain and a known time zone" {
  with_server(() => {
    ann = sign_up("ann")
    expect ann.post("/sites", `{"domain":"https://a.example/"}`).text_at("field") == "domain"
    expect ann.post("/sites", `{"domain":"a.example","time_zone":"Mars"}`).text_at("field")
      == "time_zone"
  })
}

test "deleting a site or its owner removes its keys, guests and traffic, and no other site's" {
  deletes_owner = each(false, true)
  with_server(() => {
    (ann, bo) = (sign_up("ann"), sign_up("bo"))
    (site, kept) = (add_site(ann), add_site(bo))
    server = add_server(ann, site)
    _ = ann.post("{site}/guests", `{"name":"bo"}`)
    for poster in [server, add_server(bo, kept)] {
      _ = post_views(poster, [
        view_of("a", "01T08:00"),
        `{"visitor":"a","url":"/","at":"2027-02-28T12:00:00Z"}`,
      ])
    }

    move_clock(24h)
    expect becomes_true(
      1m,
      () => ann.get("{site}/report?to=2027-02-28").json_at("is_final") == "true",
    )
    path = if deletes_owner { "/me" } else { site[..] }
    expect ann.call("DELETE", path, `{"password":"ann password"}`).status() == 204

    wait(1m)
    expect post_views(server, [view_of("a", "02T08:00")]).status() == 401
    expect bo.get("{site}/report").status() == 404 and bo.get("/sites").int_at("sites.size") == 1
    expect total_of(bo.get("{kept}/report")) == "2 2 2 ~1"
  })
}

test "what was removed is erased from the files within a day" {
  (has_closed, deletes_owner) = (each(false, true), each(false, true))
  with_server(() => {
    ann = sign_up("ann")
    site = add_site(ann)
    _ = post_views(add_server(ann, site), [view_of("a", "01T08:00", "/erase-me")])
    if has_closed {
      wait(48h)
      expect ann.get("{site}/report?to=2027-03-01").json_at("is_final") == "true"
    }

    expect count_files_containing("erase-me") > 0
    path = if deletes_owner { "/me" } else { site[..] }
    expect ann.call("DELETE", path, `{"password":"ann password"}`).status() == 204
    wait(24h)
    expect count_files_containing("erase-me") == 0
  })
}
