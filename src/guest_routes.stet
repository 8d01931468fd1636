// The routes with which an owner shares a site's figures with other members.
import error
import json { Json }
import server/http { Created, Reply, Request, Response, SignedIn }
import server/members { Member, Members }
import server/verbs { Verbs }
import ./access
import ./state { Guest, database }

pub fn add_routes(edit router: http.Router<Text>) {
  router.write("POST /sites/:site_id/guests", invite)
  router.read("GET /sites/:site_id/guests", list)
  router.write("DELETE /sites/:site_id/guests/:member_id", remove)
}

data Invitation is Json { name: Text }
data GuestResponse is Json { id: Text, name: Text, invited_at: Moment }

fn invite(
  caller: SignedIn<Text>,
  request: Request,
  site_id: Str,
  invitation: Invitation,
) -> Response {
  database.write(request, caller, (state, tx) => {
    owner = access.owner(state, caller, site_id)
    member = invitee(tx.members, invitation.name)
    key = (owner.site_id, member.id)
    if member.id == tx.user_id or state.guests.has(key) {
      fail error.conflict("They can already see this site.", code: "has_access")
    }

    state.guests.insert(key, Guest { invited_at: tx.now })
    Created(GuestResponse { id: member.id, name: member.name, invited_at: tx.now }).respond()
  })
}

// Some members joined when a name could have an @. `by_name` finds "@bo", but no email address.
fn invitee(all: Members, name: Str) -> Member {
  found = all.by_name(name)
  if name.has('@') {
    return error.check_field("name", found, "has an @, so have them join under a name without one")
  }

  error.check_field("name", found, "must be a member's")
}

data GuestsResponse is Json { guests: List<GuestResponse> }

fn list(caller: SignedIn<Text>, site_id: Str) -> GuestsResponse {
  (state, all) = (database.state(), database.members())
  invited = state.guests.all().under(access.owner(state, caller, site_id).site_id).to_list()
  guests = invited.filter_map((((_, id), guest)) => {
    member = try all.get(id)  // A removed member's rows last a moment longer than their account.
    GuestResponse { id, name: member.name, invited_at: guest.invited_at }
  })

  GuestsResponse { guests }
}

fn remove(caller: SignedIn<Text>, request: Request, site_id: Str, member_id: Str) -> Response {
  database.write(request, caller, (state, _) => {
    key = access.removable_guest(state, caller, site_id, member_id)
    state.guests.remove(key)
    http.empty(204)
  })
}
