// The route to which a site's servers post its page views.
import error
import json { Json }
import runtime
import settings
import server/api_keys
import server/http { Request, Response, SignedIn }
import server/saved_state { Tx }
import server/verbs { Verbs }
import ./access
import ./intake { Arrival, Refusal, SentView }
import ./site { Site }
import ./state { State, database }
import ./traffic { Quotas, Traffic }

const kept_for_closing = 25 << 20

pub fn add_routes(edit router: http.Router<Text>) {
  router.with(http.Options { caller_kinds: ["team_key"], max_body: 4 << 20 }, group => {
    group.write("POST /views", post)
  })
}

type SentViews = List<SentView> where 1 <= it.size <= 1_000
data Batch is Json { views: SentViews }

data Refused { index: Int, reason: Refusal }
data Receipt is Json { accepted: Int, refused: List<Refused> }

// The views that pass `intake.prepare`, each one's index in the batch, and those that don't.
data Prepared { arrivals: List<Arrival> = [], indexes: List<Int> = [], refused: List<Refused> = [] }

// A view that's refused doesn't hold back the others, which are saved together or not at all.
fn post(
  caller: SignedIn<Text>,
  request: Request,
  body: http.Body,
  as_sent: http.Later<Batch>,
) -> Response {
  batch = as_sent.read() catch _ { read_mended(request, body) }
  sender = access.sender(database.state(), database.members(), caller)
  (site, now) = (copy sender.site, Clock.now())
  has_room = has_room_for_views()
  prepared = if has_room {
    request.compute(() => prepare(batch.views, site, now))
  } else {
    Prepared {}
  }

  database.write(request, caller, (state, tx) => {
    // This is inside the write so that a repeat still gets its first receipt.
    if not has_room {
      fail error.with_retry_after(error.new(507, "memory is short", code: "memory"), 1m)
    }

    http.json_of(200, save(edit state, tx, caller, prepared))
  })
}

// Reads the body as any other route would, once its broken text is mended. Outside a view's three
// texts, U+FFFD can't be part of a well-formed batch, so mending it all lets nothing else through.
fn read_mended(request: Request, body: http.Body) -> Batch {
  mended = request.compute(() => mend_text(body.bytes))
  request.with_body(mended).any_sent().read<Batch>()
}

// Puts U+FFFD in place of invalid UTF-8, and of each half of a surrogate pair that's alone.
fn mend_text(body: [u8]) -> Text {
  text = body.utf8_lossy()

  // `make_strict` would also mend bad syntax, such as a trailing comma, so it's only given JSON.
  if not json.has_lone_surrogate(text) or json.RawJson.read_json(text) is none { return text }
  json.make_strict(text, :null).into_text() else panic("it only replaced escapes")
}

// The store would take views until three quarters of memory was used, and from then on a step of
// closing can't run. Stopping much sooner would put them off for good on a server with 200M, where
// the store's caches come to hold half.
fn has_room_for_views() -> Bool {
  limit = runtime.read(:memory_limit) else return true
  used = runtime.read(:memory_long_lived) else return true
  used < limit / 4 * 3 - kept_for_closing
}

fn save(edit state: State, tx: Tx, caller: SignedIn<Text>, prepared: Prepared) -> Receipt {
  // Views go only to the site whose key sent them, and only once.
  claim before Traffic.record(_, to_site, _, _, _) {
    api_keys.team_of(tx.members, caller) == to_site
  }

  claim Traffic.record.calls.size <= 1

  // The key may have been revoked, or the site deleted, while the views were prepared.
  site_id = access.sender(state, tx.members, caller).site_id
  outcomes = state.traffic.record(site_id, prepared.arrivals, tx.now, settings.Given<Quotas>.get())
  var refused = prepared.refused
  for at, outcome in outcomes {
    if outcome is some(reason) {
      refused.push(Refused { index: prepared.indexes[at], reason })
    }
  }

  refused.sort_by(each => each.index)
  Receipt { accepted: outcomes.count(outcome => outcome is none), refused }
}

fn prepare(views: [SentView], site: Site, now: Moment) -> Prepared {
  calendar = site.calendar()
  var prepared = Prepared {}
  for index, sent in views {
    arrival = intake.prepare(sent, site, calendar, now) catch reason {
      prepared.refused.push(Refused { index, reason })
      continue
    }

    prepared.arrivals.push(arrival)
    prepared.indexes.push(index)
  }

  prepared
}
