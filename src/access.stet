// Who may do what. Handlers reach a site only through these functions.
import error
import server/api_keys
import server/http { SignedIn }
import server/members { Members }
import ./site { Site }
import ./state { State }

// Leave to see a site and its figures.
pub check Viewer { pub site_id: Text, pub site: Site }

// Someone else's site gets 404, as if it didn't exist.
pub fn viewer(state: State, caller: SignedIn<Text>, site_id: Str) -> Viewer {
  site = error.found(state.sites.get(site_id))
  if site.owner != caller.id { fail error.not_found() }
  Viewer { site_id, site }
}

// Leave to manage a site.
pub check Owner { pub site_id: Text }

pub fn owner(state: State, caller: SignedIn<Text>, site_id: Str) -> Owner {
  if viewer(state, caller, site_id).site.owner != caller.id { fail error.forbidden() }
  Owner { site_id }
}

// Leave to add views to a site.
pub check Sender { pub site_id: Text, pub site: Site }

// A site's key says which site it's for, so it can't name another.
pub fn sender(state: State, all: Members, caller: SignedIn<Text>) -> Sender {
  site_id = api_keys.team_of(all, caller) else fail error.new(401, code: "key_revoked")
  site = error.found(state.sites.get(site_id))
  Sender { site_id, site }
}
