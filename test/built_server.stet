// What the scripts share: running the built server, and using a site on it.
import exec
import json { Json }
import settings
import unix
import web

data Login is Json { name: Text, password: Text }
data Joined is Json { token: Text }
data Created is Json { id: Text }
data Key is Json { key: Text }

pub data View { visitor: Text, url: Text, referrer: Text, at: Moment }
data Batch is Json { views: [View] }
pub data Refused { reason: Text }
pub data Receipt { accepted: Int, refused: List<Refused> }
pub data Visitors { estimate: Int }
pub data Figures { views: Int, bounces: Int, unique_visitors: Visitors, conversions: Int? }
pub data Report { total: Figures, row_count: Int, rows: List<Figures> }

pub Receipt is Json
pub Report is Json

// A server that's running, and the settings that it was started with.
pub type Server { process: exec.Child, environment: List<exec.EnvVar> }

// Starts the server, and waits until it says that it's ready.
pub fn start(take environment: List<exec.EnvVar> = []) -> Server {
  try_start(environment) else panic("the server didn't start")
}

pub fn start_with_memory(limit: Setting) -> Server {
  start([exec.EnvVar { name: "STET_MEMORY", value: limit }])
}

// Returns none if it ends without saying that it's ready.
pub fn try_start(take environment: List<exec.EnvVar>) -> Server? {
  program = settings.program("PROGRAM") else panic("PROGRAM isn't set")
  options = exec.Start { output: :pipe, settings: environment, overrides: exec.any_environment() }
  :started(process) = exec.start(program, options) else panic("the server didn't start")
  if Exec.stream(process, :output)?.next() is none { return none }
  Server { process, environment }
}

pub fn Server.stop(self) {
  // On Windows, :term is a kill.
  stopped = exec.stop(@process, :term, 10s)
  if stopped is not :exited(0) and Process.system() is not :windows {
    panic("the server didn't stop cleanly")
  }
}

pub fn Server.kill_and_restart(edit self) {
  _ = exec.stop(@process, :kill, 0s)
  self = start(copy @environment)
}

// A site, with a client for its owner and one that has its key.
pub data Site { id: Text, owner: web.Client, sender: web.Client }

pub fn add_site(owner_name: Str = "ann") -> Site {
  url = settings.url("URL") else panic("URL isn't set")
  var owner = web.Client { site: web.site(url), timeout: 60s }
  login = Login { name: owner_name, password: "a long password" }
  token = owner.post_json<Joined>("/join", json.encode(login)).token
  owner.auth = web.bearer_from_secret(copy token, url)
  id = owner.post_json<Created>("/sites", `{"domain":"example.com"}`).id
  key = owner.post_json<Key>("/sites/{id}/keys", `{"label":"web"}`).key
  sender = web.Client { site: web.site(url), auth: web.bearer_from_secret(copy key, url) }
  Site { id, owner, sender }
}

// Returns the server's reply, whatever its status.
pub fn Site.send(self, views: [View], idempotency_key: Str? = none) -> web.Response {
  var headers = List<(Str, Str)>()
  if idempotency_key is some(key) { headers.push(("idempotency-key", key)) }
  call = web.Request { method: "POST", headers, body: :json(body_of(views)) }
  :response(reply) = @sender.send("/views", call) else panic("a batch got no reply")
  reply
}

pub fn body_of(views: [View]) -> Text { json.encode(Batch { views }) }

pub fn receipt_in(reply: web.Response) -> Receipt {
  if reply.status != 200 { panic("a batch wasn't saved") }
  json.decode<Receipt>(reply.body)
}

pub fn Site.post(self, views: [View]) -> Receipt { receipt_in(@send(views)) }

// Posts a batch in which every view has to be accepted.
pub fn Site.post_all(self, views: [View], idempotency_key: Str? = none) {
  receipt = receipt_in(@send(views, idempotency_key))
  if receipt.accepted != views.size { panic("a view was refused") }
}

pub data Step { page: Text, below: Bool = false, also: List<Text> = [] }
data Goal is Json { name: Text, steps: List<Step> }

pub fn Site.add_goal(self, name: Str, take steps: List<Step>) {
  _ = @owner.post_json<Goal>("/sites/{@id}/goals", json.encode(Goal { name, steps }))
}

data StepChange is Json { also: List<Text> }

pub fn Site.set_also(self, name: Str, step: Int, take also: List<Text>) {
  call = web.Request { method: "PUT", body: :json(json.encode(StepChange { also })) }
  _ = @owner.request("/sites/{@id}/goals/{name}/steps/{step}", call)
}
