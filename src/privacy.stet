// Proves that asking about a site tells a stranger nothing. Nothing calls this code.
import error
import server/http { SignedIn }
import ./goal_routes { GoalsResponse }
import ./report_routes { ReportResponse, Wanted }
import ./site_routes { SiteResponse }
import ./state { State }

// Every GET that a site's guests may make too. Add a case for each new one.
pub type Get = site | goals | report(Wanted)

type Outcome =
  | site(SiteResponse)
  | goals(GoalsResponse)
  | report(ReportResponse)
  | refused(error.Error)

// Take any two states in which the caller is a stranger to this site. They may differ in its
// traffic, its owner and guests, and whether it exists. The caller gets the same refusal in both.
pub fn stranger_learns_nothing(
  one: State,
  other: State,
  caller: SignedIn<Text>,
  site_id: Str,
  get: Get,
  now: Moment,
) -> ProofOnly<Bool> fails nothing {
  claim result

  if not is_stranger(one, caller.id, site_id) or not is_stranger(other, caller.id, site_id) {
    return proof_only(true)
  }

  outcome = outcome_of(one, caller, site_id, get, now)
  other_outcome = outcome_of(other, caller, site_id, get, now)
  proof_only(outcome is :refused(_) and identical(outcome, other_outcome))
}

// This doesn't use access.stet, or a mistake there would change the rule along with the code.
fn is_stranger(state: State, member_id: Str, site_id: Str) -> Bool {
  site = state.sites.get(site_id) else return true
  site.owner != member_id and not state.guests.has((site_id, member_id))
}

fn outcome_of(
  state: State,
  caller: SignedIn<Text>,
  site_id: Str,
  get: Get,
  now: Moment,
) -> Outcome {
  match get {
    :site => Outcome.site(site_routes.response_for(state, caller, site_id))
    :goals => :goals(goal_routes.response_for(state, caller, site_id))
    :report(wanted) => :report(report_routes.response_for(state, caller, site_id, wanted, now))
  } catch refusal {
    :refused(refusal)
  }
}
