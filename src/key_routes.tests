import server/scenarios { day, wait }
import ./scenes { add_server, add_site, sign_up, with_server }

with scenarios

test "only a site's owner creates, lists and revokes its keys" {
  with_server(() => {
    (ann, bo) = (sign_up("ann"), sign_up("bo"))
    site = add_site(ann)
    server = add_server(ann, site)
    key_id = ann.get("{site}/keys").text_at("keys.0.id")
    for (client, status) in [(bo, 404), (server, 401)] {
      expect client.get(site).status() == status
      expect client.post("{site}/keys", `{"label":"mine"}`).status() == status
      expect client.get("{site}/keys").status() == status
      expect client.delete("{site}/keys/{key_id}").status() == status
    }

    expect bo.delete("{add_site(bo)}/keys/{key_id}").status() == 404
    expect ann.delete("{site}/keys/{key_id}").status() == 204
    expect ann.get("{site}/keys").int_at("keys.size") == 0
  })
}

test "an old session needs the password to create a key" {
  with_server(() => {
    ann = sign_up("ann")
    site = add_site(ann)
    wait(9m)
    expect ann.post("{site}/keys", `{"label":"web"}`).status() == 201
    wait(each(2m, day))
    expect ann.post("{site}/keys", `{"label":"web"}`).status() == 403
    expect ann.post("{site}/keys", `{"label":"web","password":"ann password"}`).status() == 201
  })
}

test "a site has at most 100 keys" {
  with_server(() => {
    ann = sign_up("ann")
    site = add_site(ann)
    for _ in 0..100 {
      expect ann.post("{site}/keys", `{"label":"web"}`).status() == 201
    }

    expect ann.post("{site}/keys", `{"label":"web"}`).status() == 409
  })
}
