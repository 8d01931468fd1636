// The routes for a site's keys, with which its servers post views. A key can do nothing else.
import json { Json }
import server/account
import server/api_keys
import server/http { Request, Response, SignedIn }
import server/members
import server/verbs { Verbs }
import ./access
import ./state { database }

pub fn add_routes(edit router: http.Router<Text>) {
  router.with(members.slow, group => group.write("POST /sites/:site_id/keys", create))
  router.read("GET /sites/:site_id/keys", list)
  router.write("DELETE /sites/:site_id/keys/:key_id", revoke)
}

// Ten minutes after logging in, an owner has to send their password to do this.
data NewKey is Json { label: Text, password: account.Password? }

fn create(caller: SignedIn<Text>, request: Request, site_id: Str, new: NewKey) -> Response {
  _ = access.owner(database.state(), caller, site_id)
  api_keys.create(
    request,
    caller,
    new.password,
    new.label,
    database,
    password_grace: 600s,
    rights: :team(site_id),
    (state, _, key) => {
      _ = access.owner(state, caller, site_id)  // The site may have gone since the first check.
      http.json_of(201, key)
    },
  )
}

data KeysResponse is Json { keys: List<api_keys.Key> }

fn list(caller: SignedIn<Text>, site_id: Str) -> KeysResponse {
  owner = access.owner(database.state(), caller, site_id)
  KeysResponse { keys: api_keys.list(database.members(), :team(owner.site_id)) }
}

fn revoke(caller: SignedIn<Text>, request: Request, site_id: Str, key_id: Str) -> Response {
  database.write(request, caller, (state, tx) => {
    owner = access.owner(state, caller, site_id)
    api_keys.revoke(edit tx, :team(owner.site_id), key_id)
    http.empty(204)
  })
}
