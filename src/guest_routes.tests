import json
import server/scenarios { anonymous, as_user, count_files_containing, wait }
import ./scenes { add_server, add_site, post_views, sign_up, total_of, view_of, with_server }

with scenarios

test "a guest sees one site's figures, manages nothing, and can be removed" {
  with_server(() => {
    (ann, bo, cy) = (sign_up("ann"), sign_up("bo"), sign_up("cy"))
    (site, other_site) = (add_site(ann), add_site(ann, "other.example"))
    _ = post_views(add_server(ann, site), [view_of("a", "01T08:00")])
    expect bo.get("{site}/report").status() == 404
    bo_id = ann.post("{site}/guests", `{"name":"bo"}`).text_at("id")
    cy_id = ann.post("{site}/guests", `{"name":"cy"}`).text_at("id")

    expect total_of(bo.get("{site}/report")) == "1 1 1 ~1"
    expect bo.get("/sites").text_at("sites.0.role") == "guest"
    expect ann.get(site).text_at("role") == "owner"
    expect bo.get("{other_site}/report").status() == 404
    for reply in [
      bo.post("{site}/guests", `{"name":"cy"}`),
      bo.get("{site}/guests"),
      bo.delete("{site}/guests/{cy_id}"),
      bo.post("{site}/keys", `{"label":"mine"}`),
      bo.get("{site}/keys"),
      bo.delete(site),
    ] {
      expect reply.status() == 403
    }

    expect ann.delete("{site}/guests/{bo_id}").status() == 204
    expect ann.delete("{site}/guests/{bo_id}").status() == 404
    expect cy.delete("{site}/guests/{cy_id}").status() == 204
    for former in [bo, cy] {
      expect former.get("{site}/report").status() == 404
      expect former.get("/sites").int_at("sites.size") == 0
    }
  })
}

test "an invitation is for one other member, and doesn't pass to whoever next takes their name" {
  with_server(() => {
    (ann, bo) = (sign_up("ann"), sign_up("bo"))
    site = add_site(ann)
    for (name, status) in [("nobody", 400), ("ann", 409), ("bo", 201), ("BO", 409)] {
      expect ann.post("{site}/guests", "\{\"name\":\"{name}\"}").status() == status
    }

    expect ann.get("{site}/guests").text_at("guests.0.name") == "bo"
    expect bo.delete("/me").status() == 204
    expect ann.get("{site}/guests").int_at("guests.size") == 0
    expect sign_up("bo").get(site).status() == 404
  })
}

test "a member who is flooded with invitations can list them all, a page at a time, and leave" {
  set_time_limit(120s)
  with_server(() => {
    ann = sign_up("ann")
    own_site = add_site(ann)
    hosts = List.filled_by(11, i => sign_up("host{i}"))
    sites = List.filled_by(1_001, i => add_site(hosts[i / 100]))
    for i, site in sites {
      expect hosts[i / 100].post("{site}/guests", `{"name":"ann"}`).status() == 201
    }

    first = ann.get("/sites")
    expect first.int_at("sites.size") == 1_001
    second = ann.get("/sites?cursor={first.text_at("next")}")
    expect not second.contains(`"next"`)
    listed = paths_in(first) + paths_in(second)
    expect listed[0] == own_site and listed[1..].sorted() == sites.sorted()

    ann_id = hosts[0].get("{sites[0]}/guests").text_at("guests.0.id")
    expect count_files_containing(ann_id) > 0 and ann.delete("/me").status() == 204
    wait(25h)
    expect count_files_containing(ann_id) == 0
  })
}

fn paths_in(list: scenarios.Reply) -> List<Text> {
  json.parse(list.body).at("sites").items().map(site => "/sites/{site.at("id").text()}")
}

// A member's name may be matched without its case, or read as an address.
const name_pieces: List<Text> = [
  "bo",
  "B",
  "@",
  "＠",
  ".",
  "x.org",
  " ",
  "+",
  "%40",
  "İ",
  "ß",
  "\u{301}",
]

type Picks = List<u8> where it.size <= 5

test "whoever joins can be invited by the name that they joined with" (picks: Picks, tail: Text) {
  name = picks.map(pick => name_pieces[pick % name_pieces.size]).join("") + each("", tail)
  with_server(() => {
    owner = sign_up("the-owner")
    site = add_site(owner)
    body = json.object().put("name", name).put("password", "a long password").finish()
    joined = anonymous().post("/join", body)
    invited = owner.post("{site}/guests", json.object().put("name", name).finish())
    if joined.status() == 200 {
      expect invited.status() == 201
      expect as_user("guest").with_login(joined).get("{site}/report").status() == 200
    } else {
      expect joined.status() == 400 and invited.status() == 400
    }
  })
}

test "a name with a dot joins, is invited and sees the report" {
  with_server(() => {
    (ann, bo) = (sign_up("ann"), sign_up("bo.smith"))
    site = add_site(ann)
    expect ann.post("{site}/guests", `{"name":"bo.smith"}`).status() == 201
    expect bo.get("{site}/report").status() == 200
  })
}
