// The routes that make, list, change and delete a site's goals.
import codec
import error
import json { Json }
import time { Date }
import server/http { Created, Reply, Request, Response, SignedIn }
import server/verbs { Verbs }
import ./access
import ./address
import ./goal { Also, Goal, Name, Step, Steps }
import ./state { State, database }

pub fn add_routes(edit router: http.Router<Text>) {
  router.write("POST /sites/:site_id/goals", create)
  router.read("GET /sites/:site_id/goals", list)
  router.write("PUT /sites/:site_id/goals/:name/steps/:number", set_also)
  router.write("DELETE /sites/:site_id/goals/:name", delete)
}

data NewGoal is Json { name: Name, steps: Steps }
pub data StepResponse { page: Text, below: Bool, also: Also? }
pub data GoalResponse is Json { name: Text, steps: List<StepResponse>, first_date: Date }

fn GoalResponse.new(name: Str, goal: Goal) -> GoalResponse {
  steps = goal.steps.map(step => StepResponse {
    page: step.page,
    below: step.below,
    also: if step.also.is_empty() { none } else { step.also },
  })

  GoalResponse { name, steps, first_date: goal.first_date }
}

fn create(
  caller: SignedIn<Text>,
  request: Request,
  site_id: Str,
  sent: http.Later<NewGoal>,
) -> Response {
  id = codec.hex(Random.bytes(16))
  database.write(request, caller, (state, tx) => {
    site = access.owner(state, caller, site_id).site
    new = sent.read()
    steps = new.steps.map(step => cleaned(step, site.domain))
    if state.traffic.goals.has((site_id, new.name)) {
      fail error.conflict("The site already has a goal of that name.", code: "name_taken")
    }

    first_date = state.traffic.first_goal_date(site_id, site.calendar(), tx.now)
    goal = Goal { id, steps, first_date }
    state.traffic.add_goal((site_id, new.name), goal)
    Created(GoalResponse(new.name, goal)).respond()
  })
}

fn cleaned(step: Step, domain: Str) -> Step {
  page = cleaned_page("steps", step.page, domain)
  also = step.also.map(written => cleaned_page("steps", written, domain))
  Step { ..step, page, also: others_than(page, also) }
}

fn cleaned_page(field: Literal, written: Str, domain: Str) -> Text {
  page: Text? = address.page_of(written, domain) catch _ { none }
  error.check_field(field, page, "must have pages on this site")
}

// Drops repeats and the step's own page, and keeps the rest in order.
fn others_than(own: Str, pages: Also) -> Also {
  var others = List<Text>()
  for page in pages {
    if page != own { others.push_unique(page) }
  }

  others
}

data StepChange is Json { also: Also }

fn set_also(
  caller: SignedIn<Text>,
  request: Request,
  site_id: Str,
  name: Str,
  number: http.Later<Int>,
  sent: http.Later<StepChange>,
) -> Response {
  database.write(request, caller, (state, tx) => {
    site = access.owner(state, caller, site_id).site
    steps = error.found(state.traffic.goals.get((site_id, name))).steps
    position = number.read()
    if not (1 <= position <= steps.size) { fail error.not_found() }
    pages = sent.read().also.map(written => cleaned_page("also", written, site.domain))
    also = others_than(steps[position - 1].page, pages)
    goal = state.traffic.set_also((site_id, name), position - 1, also, tx.now)
    http.json_of(200, GoalResponse(name, goal))
  })
}

pub data GoalsResponse is Json { goals: List<GoalResponse> }

fn list(caller: SignedIn<Text>, request: Request, site_id: Str) -> GoalsResponse {
  database.read(request, state => response_for(state, caller, site_id))
}

// privacy.stet covers this function and not the handler, so put any new logic here.
pub fn response_for(state: State, caller: SignedIn<Text>, site_id: Str) -> GoalsResponse {
  viewer = access.viewer(state, caller, site_id)
  goals = state.traffic.goals.all()
    .under(viewer.site_id)
    .to_list()
    .map((((_, name), goal)) => GoalResponse(name, goal))

  GoalsResponse { goals }
}

fn delete(caller: SignedIn<Text>, request: Request, site_id: Str, name: Str) -> Response {
  database.write(request, caller, (state, tx) => {
    owner = access.owner(state, caller, site_id)
    if not state.traffic.delete_goal((owner.site_id, name), tx.now) { fail error.not_found() }
    http.empty(204)
  })
}
