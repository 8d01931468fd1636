// The route to which a site's servers post its page views.
import json { Json }
import settings
import server/api_keys
import server/http { Request, Response, SignedIn }
import server/saved_state { Tx }
import server/verbs { Verbs }
import ./access
import ./broken_text
import ./intake { Arrival, Refusal, SentView }
import ./memory
import ./site { Site }
import ./state { State, database }
import ./traffic { Quotas, Traffic }

pub fn add_routes(edit router: http.Router<Text>) {
  router.with(http.Options { caller_kinds: ["team_key"], max_body: 4 << 20 }, group => {
    group.write("POST /views", post)
  })
}

type SentViews = List<SentView> where 1 <= it.size <= 1_000
data Batch is Json { views: SentViews }

data Refused { index: Int, reason: Refusal }
data Receipt is Json { accepted: Int, refused: List<Refused> }

// A batch after `intake.prepare`. `refusals` has an item for each view, which is none for those
// that became arrivals.
data Prepared { arrivals: List<Arrival> = [], refusals: List<Refusal?> = [] }

// A view that's refused doesn't hold back the others, which are saved together or not at all.
fn post(
  caller: SignedIn<Text>,
  request: Request,
  body: http.Body,
  as_sent: http.Later<Batch>,
) -> Response {
  batch = as_sent.read() catch _ { read_mended(request, body) }
  sender = access.sender(database.state(), database.members(), caller)
  (site, now) = (copy sender.site, Clock.now())

  // A batch that will be put off isn't prepared, since that takes memory too.
  prepared: Prepared? = if memory.has_room_for_views() {
    request.compute(() => prepare(batch.views, site, now))
  } else {
    none
  }

  // It's only refused inside the write, so that a repeat still gets its first receipt.
  database.write(request, caller, (state, tx) => {
    http.json_of(200, save(edit state, tx, caller, prepared else fail memory.shortage()))
  })
}

// Reads the body as any other route would, once its broken text is mended. Outside a view's three
// texts, U+FFFD can't be part of a well-formed batch, so mending it all lets nothing else through.
fn read_mended(request: Request, body: http.Body) -> Batch {
  mended = request.compute(() => broken_text.mend(body.bytes))
  request.with_body(mended).any_sent().read<Batch>()
}

fn prepare(views: [SentView], site: Site, now: Moment) -> Prepared {
  calendar = site.calendar()
  var prepared = Prepared {}
  for sent in views {
    arrival = intake.prepare(sent, site, calendar, now) catch reason {
      prepared.refusals.push(reason)
      continue
    }

    prepared.arrivals.push(arrival)
    prepared.refusals.push(none)
  }

  prepared
}

fn save(edit state: State, tx: Tx, caller: SignedIn<Text>, prepared: Prepared) -> Receipt {
  // Views go only to the site whose key sent them, and only once.
  claim before Traffic.record(_, to_site, _, _, _) {
    api_keys.team_of(tx.members, caller) == to_site
  }

  claim Traffic.record.calls.size <= 1

  // The key may have been revoked, or the site deleted, while the views were prepared.
  site_id = access.sender(state, tx.members, caller).site_id
  outcomes = state.traffic.record(site_id, prepared.arrivals, tx.now, settings.Given<Quotas>.get())
  receipt_for(prepared.refusals, outcomes)
}

// `outcomes` has an item for each view that `refusals` let through, in the same order.
fn receipt_for(refusals: [Refusal?], outcomes: [Refusal?]) -> Receipt {
  var refused = List<Refused>(), arrived = 0
  for index, refusal in refusals {
    if (refusal else outcomes[arrived]) is some(reason) { refused.push(Refused { index, reason }) }
    if refusal is none { arrived += 1 }
  }

  Receipt { accepted: refusals.size - refused.size, refused }
}
