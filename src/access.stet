// Who may do what. Handlers reach a site only through these functions.
import error
import settings
import sha256
import server/api_keys
import server/http { SignedIn }
import server/members { Members }
import ./site { Site }
import ./state { State }

// The setting JOIN_CODE. Without one, anyone may join.
pub data JoinCode { secret: settings.Secret? }

pub fn JoinCode.admits(self, sent: Str?) -> Bool {
  claim if @secret is some(code) { result == (sent == code.expose()) } else { result }

  secret = @secret else return true
  sent is some(guess) and sha256.constant_time_eq(secret.expose(), guess)
}

pub type Role = owner | guest

// Permission to see a site and its figures.
pub check Viewer { pub site_id: Text, pub site: Site, pub role: Role }

// A stranger gets 404, as if the site didn't exist.
pub fn viewer(state: State, caller: SignedIn<Text>, site_id: Str) -> Viewer {
  claim succeeds == (owns(state, caller.id, site_id) or is_invited(state, caller.id, site_id))
  claim if succeeds {
    result.site_id == site_id and (result.role == :owner) == owns(state, caller.id, site_id)
  }

  site = error.found(state.sites.get(site_id))
  if site.owner == caller.id { return Viewer { site_id, site, role: :owner } }
  if not state.guests.has((site_id, caller.id)) { fail error.not_found() }
  Viewer { site_id, site, role: :guest }
}

spec fn owns(state: State, member_id: Str, site_id: Str) -> Bool {
  state.sites.row(site_id) is some(site) and site.owner == member_id
}

spec fn is_invited(state: State, member_id: Str, site_id: Str) -> Bool {
  state.sites.row(site_id) is not none and state.guests.row((site_id, member_id)) is not none
}

// Permission to manage a site.
pub check Owner { pub site_id: Text, pub site: Site }

pub fn owner(state: State, caller: SignedIn<Text>, site_id: Str) -> Owner {
  claim succeeds == owns(state, caller.id, site_id)
  claim if succeeds { result.site_id == site_id }

  seen = viewer(state, caller, site_id)
  if seen.role is not :owner { fail error.forbidden() }
  Owner { site_id, site: seen.site }
}

// Returns the guest's key. The owner may remove any guest, and a guest may leave.
pub fn removable_guest(
  state: State,
  caller: SignedIn<Text>,
  site_id: Str,
  member_id: Str,
) -> (Text, Text) {
  if member_id != caller.id { _ = owner(state, caller, site_id) }
  if not state.guests.has((site_id, member_id)) { fail error.not_found() }
  (site_id, member_id)
}

// Permission to add views to a site.
pub check Sender { pub site_id: Text, pub site: Site }

// A site's key says which site it's for, so it can't name another.
pub fn sender(state: State, all: Members, caller: SignedIn<Text>) -> Sender {
  claim succeeds == (api_keys.team_of(all, caller) is some(id) and state.sites.row(id) is not none)
  claim if succeeds {
    api_keys.team_of(all, caller) == result.site_id
      and state.sites.row(result.site_id) == result.site
  }

  site_id = api_keys.team_of(all, caller) else fail error.new(401, code: "key_revoked")
  site = error.found(state.sites.get(site_id))
  Sender { site_id, site }
}
