// The routes that register, list and delete sites.
import codec
import error
import json { Json }
import server/http { Created, Reply, Request, Response, SignedIn }
import server/verbs { Verbs }
import ./access { Role }
import ./calendar { Calendar }
import ./site { Domain, Site, bare_host }
import ./state { State, database }

const invitations_per_page = 1_000

pub fn add_routes(edit router: http.Router<Text>) {
  router.write("POST /sites", create)
  router.read("GET /sites", list)
  router.read("GET /sites/:site_id", show)
  router.write("DELETE /sites/:site_id", delete)
}

pub data SiteResponse is Json { id: Text, domain: Text, time_zone: Text, role: Role }

pub fn response_for(state: State, caller: SignedIn<Text>, site_id: Str) -> SiteResponse {
  viewer = access.viewer(state, caller, site_id)
  SiteResponse {
    id: site_id,
    domain: viewer.site.domain,
    time_zone: viewer.site.time_zone,
    role: viewer.role,
  }
}

data NewSite is Json { domain: Text, time_zone: Text = "UTC" }

fn create(caller: SignedIn<Text>, request: Request, new: NewSite) -> Response {
  domain = error.check_field("domain", Domain.of(bare_host(new.domain)), "must be like example.com")
  time_zone = error.check_field(
    "time_zone",
    Calendar.of(new.time_zone).map(_ => copy new.time_zone),
    "must be like Europe/Berlin",
  )

  // An id from `tx.new_id()` would tell how many sites others have made.
  id = codec.hex(Random.bytes(16))
  var visitor_key: [u8; 16] = [0; 16]
  visitor_key.copy_from(Random.bytes(16))
  database.write(request, caller, (state, tx) => {
    site = Site { owner: tx.user_id, domain, time_zone, visitor_key }
    state.sites.insert(id, site)
    Created(response_for(state, caller, id)).respond()
  })
}

// Room for a member's own 100 sites and a page of invitations, however many others have sent.
type ListedSites = List<SiteResponse> where it.size <= 1_100

data SitesResponse is Json { sites: ListedSites, next: Text? }
data SitesWanted is http.Query { cursor: Text = "" }

fn list(caller: SignedIn<Text>, request: Request, wanted: SitesWanted) -> SitesResponse {
  database.read(request, state => {
    var ids = List<Text>()
    if wanted.cursor.is_empty() {
      ids = state.sites.all_with_key(it => it.owner, caller.id).keys()
    }

    invited = state.guests.all_with_key(it => it.member, caller.id).page<Text>(
      wanted.cursor,
      invitations_per_page,
      ((site_id, _), _) => site_id,
    )
    ids.extend(invited.items)
    SitesResponse { sites: ids.map(id => response_for(state, caller, id)), next: invited.next }
  })
}

fn show(caller: SignedIn<Text>, request: Request, site_id: Str) -> SiteResponse {
  database.read(request, state => response_for(state, caller, site_id))
}

fn delete(caller: SignedIn<Text>, request: Request, site_id: Str) -> Response {
  database.write(request, caller, (state, tx) => {
    owner = access.owner(state, caller, site_id)
    state.delete_site(edit tx, owner.site_id)
    http.empty(204)
  })
}
