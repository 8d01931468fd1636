// The stored data, and the rules that every change to it has to follow. Those on the traffic and
// the goals are in traffic/rules.stet.
import server/api_keys
import server/saved_state { Tx }
import server/store
import ./site { Site }
import ./traffic { Traffic }

const max_sites_per_owner = 100
const max_guests_per_site = 100
const invitations_per_step = 1_000

pub data SiteIndexes { owner: store.Index<Text> }

pub SiteIndexes is store.Indexes<Text, Site> {
  fn add_keys(edit self, _id: Text, site: Site) { @owner.add(site.owner) }
}

// A guest's key is the site's id and the member's.
pub data Guest { invited_at: Moment }
pub data GuestIndexes { member: store.Index<Text> }

pub GuestIndexes is store.Indexes<(Text, Text), Guest> {
  fn add_keys(edit self, key: (Text, Text), _guest: Guest) { @member.add(key.1) }
}

pub type State {
  pub sites: store.Table<Text, Site, store.InMemory, SiteIndexes> = store.Table(),
  pub guests: store.Table<(Text, Text), Guest, store.InMemory, GuestIndexes> = store.Table(),
  pub traffic: Traffic = Traffic(),

  // A job saves the time here every minute. Changes are saved in order, so no view that was
  // accepted before then is still being saved.
  pub settled_at: Moment = Moment.epoch(),
}

pub State is store.Tables

pub const database = saved_state.Database<State>.new()

pub fn State.delete_site(edit self, edit tx: Tx, id: Str) {
  // A new table won't compile until it's listed here.
  State { sites: _, guests: _, traffic: _, settled_at: _ } = self
  api_keys.revoke_team_keys(edit tx, id)
  @sites.remove(id)
  _ = @guests.remove_range(:under(id))
  @traffic.discard(id, tx.now)
}

// Deletes a removed member's sites, and some of their places as a guest, of which others may have
// given them any number. The library calls it as that member, until it returns false.
pub fn State.remove_member(edit self, edit tx: Tx, _member_id: Str) -> Bool {
  // A new table won't compile until it's listed here.
  State { sites: _, guests: _, traffic: _, settled_at: _ } = self
  for id in @sites.all_with_key(it => it.owner, tx.user_id).keys() { @delete_site(edit tx, id) }
  _ = @guests.remove_range_by(it => it.member, :exactly(tx.user_id), invitations_per_step)
  @guests.count_by(it => it.member, tx.user_id) > 0
}

pub State is saved_state.Stored {
  keeps_members = true
  keeps_jobs = true

  fn rules(before: State, after: State, edit tx: Tx) {
    // A new table won't compile until it's listed here.
    State { sites: _, guests: _, traffic, settled_at } = after
    kept_days_closed = tx.keeps_rule(
      "a day's closing time never moves, and it never reopens",
      traffic.keeps_days_closed(before.traffic),
    )
    proved require kept_days_closed

    traffic.guard_authors(before.traffic, edit tx, id => before.sites.get(id)?.owner)
    traffic.guard_rules(before.traffic, edit tx)
    is_honest = settled_at == before.settled_at or settled_at == tx.now
    tx.guard_rule("settled_at is only set to the time of its change", is_honest)
    after.guard_sites(before, edit tx)
    after.guard_guests(before, edit tx)
  }
}

fn State.guard_sites(self, before: State, edit tx: Tx) {
  only_by_owner = @sites.all_changes(before.sites, (_, old_site, new_site) => {
    match (old_site, new_site) {
      (none, some(site)) | (some(site), none) => site.owner == tx.user_id
      else => old_site == new_site
    }
  })

  tx.guard_rule("only its owner adds or removes a site, and nobody edits one", only_by_owner)
  tx.guard_rule(
    "a member has at most 100 sites",
    @sites.count_by(it => it.owner, tx.user_id) <= max_sites_per_owner,
    message: "You have too many sites.",
  )

  discarded = @traffic.discarded
  goes_with_site = @sites.all_changes(
    before.sites,
    (id, _, _) => @sites.has(id) != discarded.has(id),
  ) and discarded.all_changes(before.traffic.discarded, (id, _, _) => not @sites.has(id))
  tx.guard_rule("a site's traffic is discarded when it's deleted, and only then", goes_with_site)
}

fn State.guard_guests(self, before: State, edit tx: Tx) {
  only_invited = @guests.all_changes(before.guests, ((site_id, member_id), _, guest) => {
    before.sites.get(site_id)?.owner == tx.user_id or (guest is none and member_id == tx.user_id)
  })

  tx.guard_rule("only a site's owner changes its guests, though a guest may leave", only_invited)
  few_enough = @guests.all_changes(before.guests, ((site_id, _), _, _) => {
    @guests.count_under(site_id) <= max_guests_per_site
  })

  tx.guard_rule(
    "a site has at most 100 guests",
    few_enough,
    message: "The site has too many guests.",
  )
}
