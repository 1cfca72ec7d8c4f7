// What the tests of the routes share. They run the real server on a simulated network, disk and
// clock.
import arrays
import json
import time
import server/scenarios { Reply, TestClient, anonymous, as_user, checkpoint, start, wait }
import ./main
import ./station { MaxCrews, Role, Roles, Station, Step }

pub const chief_settings: List<Text> = ["CHIEF_NAME=chief", "CHIEF_PASSWORD=chief password"]

pub fn with_server(scene: fn()) { scenarios.run(main.main, settings: chief_settings, scene) }

// Two roles are graded, and the third isn't. The butt may miss one step, unless it's the first.
pub const ladder_json = `
  {"name":"Ladder raise","run_minutes":5,"rest_minutes":10,"tries":2,"roles":[
    {"name":"butt","allowed_misses":1,"checklist":[
      {"text":"Checks overhead","is_critical":true},{"text":"Heels"},{"text":"Calls commands"}]},
    {"name":"tip","checklist":[{"text":"Locks the pawls"}]},
    {"name":"spotter"}]}
  `

pub fn log_in(name: Str) -> TestClient {
  as_user(name)
    .with_login(anonymous().post("/login", "name={name}&password={name}+password", :form))
}

// Starts the server again with this `CHIEF_NAME`, and logs in under it.
pub fn start_with_chief(name: Str) -> TestClient {
  start(["CHIEF_NAME={name}", "CHIEF_PASSWORD={name} password"])
  log_in(name)
}

pub fn set_access(client: TestClient, id: Str, is_enabled: Bool) -> Reply {
  client.put("/evaluators/{id}/access", json.object().put("is_enabled", is_enabled).finish())
}

pub fn set_password(client: TestClient, id: Str, password: Str) -> Reply {
  client.put("/evaluators/{id}/password", json.object().put("password", password).finish())
}

// Adds an evaluator, and returns their id.
pub fn add_evaluator(chief: TestClient, name: Str) -> Text {
  body = json.object().put("name", name).put("password", "{name} password").finish()
  chief.post("/evaluators", body).text_at("id")
}

pub fn evaluator(chief: TestClient, name: Str) -> TestClient {
  _ = add_evaluator(chief, name)
  log_in(name)
}

// Adds a trainee, and returns their id.
pub fn enroll(chief: TestClient, name: Str) -> Text {
  chief.post("/trainees", json.object().put("name", name).finish()).text_at("id")
}

pub fn set_presence(chief: TestClient, name: Str, is_present: Bool) {
  body = json.object().put("is_present", is_present).finish()
  expect chief.put("{trainee_path(chief, name)}/presence", body).status() == 200
}

// Adds the ladder station and these trainees, and returns the path at which to ask for a crew.
pub fn set_up_ladder(chief: TestClient, trainees: [Str]) -> Text {
  for name in trainees { _ = enroll(chief, name) }
  add_station(chief, ladder_json)
}

// In the owner's cases, each graded role has one critical step.
fn graded(name: Str) -> Role {
  Role { name, checklist: [Step { text: "Lifts", is_critical: true }] }
}

pub fn ladder_station(rest_minutes: Int = 0) -> Station {
  roles: Roles = [graded("butt"), graded("tip"), Role { name: "spotter" }]
  Station { name: "Ladder", run_minutes: 5, rest_minutes, tries: 2, roles }
}

pub fn knots_station(run_minutes: Int = 4, max_crews: MaxCrews? = none) -> Station {
  Station {
    name: "Knots",
    run_minutes,
    rest_minutes: 0,
    tries: 2,
    roles: [graded("tier")],
    max_crews,
  }
}

pub fn hose_station(max_crews: MaxCrews? = none) -> Station {
  roles: Roles = [graded("nozzle"), graded("backup")]
  Station { name: "Hose", run_minutes: 8, rest_minutes: 0, tries: 2, roles, max_crews }
}

pub fn drag_station() -> Station {
  roles: Roles = [graded("rescuer"), Role { name: "victim" }]
  Station { name: "Drag", run_minutes: 6, rest_minutes: 0, tries: 2, roles }
}

pub fn maze_station() -> Station {
  Station { name: "Maze", run_minutes: 5, rest_minutes: 120, tries: 2, roles: [graded("crawler")] }
}

pub fn short_ladder(name: Str, rest_minutes: Int) -> Text {
  json.encode(Station { ..ladder_station(rest_minutes), name })
}

// The chief and three evaluators, who are all logged in, and the ids of the day's stations.
pub data Day<n> {
  chief: TestClient,
  ruiz: TestClient,
  shaw: TestClient,
  tate: TestClient,
  stations: [Text; n],
}

// Sets up these stations in order, and enrolls a class of this many trainees.
pub fn set_up_day<n>(stations: [Station; n], trainees: Size) -> Day<n> {
  chief = log_in("chief")
  for name in class_of(trainees) { _ = enroll(chief, name) }
  ids = arrays.map(stations, station => set_up_station(chief, station))
  [ruiz, shaw, tate] = arrays.map(["ruiz", "shaw", "tate"], name => evaluator(chief, name))
  Day { chief, ruiz, shaw, tate, stations: ids }
}

const roster: [Str] = ["Ann", "Bo", "Cy", "Di", "Ed", "Flo", "Gus", "Hal", "Ida"]

// The names of this many trainees: Ann, Bo, Cy, Di and so on.
pub fn class_of(size: Size) -> [Str] { roster[..size] }

// Adds a station, and returns its id.
pub fn set_up_station(chief: TestClient, station: Station) -> Text {
  chief.post("/stations", json.encode(station)).text_at("id")
}

// The reply's status and its error's code, as in "409 crew_out".
pub fn refusal(reply: Reply) -> Text { "{reply.status()} {reply.text_at("error")}" }

// `max_crews` is JSON.
pub fn set_limit(client: TestClient, station: Str, max_crews: Str) -> Reply {
  client.put("/stations/{station}/capacity", "\{\"max_crews\":{max_crews}}")
}

pub fn ask_at(client: TestClient, station: Str) -> Reply {
  client.post("/stations/{station}/crews", "")
}

// Adds a station, and returns the path at which to ask for a crew.
pub fn add_station(chief: TestClient, station: Str) -> Text {
  "/stations/{chief.post("/stations", station).text_at("id")}/crews"
}

// Each seat of the crew in this reply, as in "Ann assessed".
pub fn seats(reply: Reply) -> List<Text> {
  List<Text>.filled_by(Size(reply.int_at("crew.seats.size")), i => {
    "{reply.text_at("crew.seats.{i}.trainee.name")} {reply.text_at("crew.seats.{i}.duty")}"
  })
}

pub const butt_passes = `{"role":"butt","marks":["done","missed","done"]}`
pub const butt_fails = `{"role":"butt","marks":["missed","done","done"]}`
pub const tip_passes = `{"role":"tip","marks":["done"]}`
pub const tip_is_spoiled = `{"role":"tip","marks":["spoiled"],"partner":"butt"}`

pub fn ask_anywhere(client: TestClient) -> Reply { client.post("/crews", `{}`) }

pub fn ask_among(client: TestClient, stations: [Text]) -> Reply {
  client.post("/crews", json.object().put("stations", copy stations).finish())
}

// The crew in this reply, as in "Hose: Ann, Bo".
pub fn sent_to(reply: Reply) -> Text {
  expect reply.status() == 201
  names = seats(reply).map(seat => copy seat.cut(' ').0)
  "{reply.text_at("crew.station.name")}: {names.join(", ")}"
}

// The answer's own reason, and then each station's.
pub fn reasons(reply: Reply) -> List<Text> {
  expect reply.status() == 200
  [reply.text_at("reason")] + List<Text>.filled_by(Size(reply.int_at("stations.size")), i => {
    "{reply.text_at("stations.{i}.name")} {reply.text_at("stations.{i}.reason")}"
  })
}

// Reports these checklists for the crew in `called`.
pub fn report(client: TestClient, called: Reply, checklists: [Str]) -> Reply {
  body = "\{\"checklists\":[{checklists.join(",")}]}"
  client.post("/crews/{called.text_at("crew.id")}/report", body)
}

pub fn call_off(client: TestClient, called: Reply) -> Reply {
  client.post("/crews/{called.text_at("crew.id")}/call-off", "")
}

// Hands the crew in `called` to the evaluator who has this id.
pub fn hand_over(client: TestClient, called: Reply, to: Str) -> Reply {
  body = json.object().put("evaluator", to).finish()
  client.post("/crews/{called.text_at("crew.id")}/hand-over", body)
}

// The id of whoever has this name among the "evaluators" or the "trainees".
fn id_among(chief: TestClient, list: Str, name: Str) -> Text {
  listed = chief.get("/{list}")
  for i in 0..listed.int_at("{list}.size") {
    if listed.text_at("{list}.{i}.name") == name { return listed.text_at("{list}.{i}.id") }
  }

  panic("nobody has that name")
}

// The id of the evaluator who has this name.
pub fn id_of(chief: TestClient, name: Str) -> Text { id_among(chief, "evaluators", name) }

pub fn trainee_path(chief: TestClient, name: Str) -> Text {
  "/trainees/{id_among(chief, "trainees", name)}"
}

pub fn record_of(chief: TestClient, name: Str) -> Reply { chief.get(trainee_path(chief, name)) }

pub fn outcomes(reply: Reply) -> List<Text> {
  List<Text>.filled_by(Size(reply.int_at("seats.size")), i => reply.text_at("seats.{i}.outcome"))
}

// Reports this mark for each assessed role of the crew in `called`.
pub fn mark_all(client: TestClient, called: Reply, mark: Str) {
  var checklists = List<Text>()
  for i, seat in seats(called) {
    role = called.text_at("crew.seats.{i}.role")
    if seat.ends_with("assessed") {
      checklists.push(`{"role":"` + role + `","marks":["` + mark + `"]}`)
    }
  }

  expect report(client, called, checklists.map(checklist => checklist[..])).status() == 200
}

// Each station's line of the chief's list, with a ! if it's holding up the day.
pub fn holdup_lines(chief: TestClient) -> List<Text> {
  reply = chief.get("/holdups")
  List<Text>.filled_by(Size(reply.int_at("stations.size")), i => {
    (name, pace) = (reply.text_at("stations.{i}.name"), reply.text_at("stations.{i}.pace"))
    flag = if reply.json_at("stations.{i}.is_holding_up") == "true" { "!" } else { "" }
    "{name}{flag} {pace} {reply.int_at("stations.{i}.minutes_left")}"
  })
}

// Each station's pace and evaluators, in the order of the stations' names.
pub fn staffing(chief: TestClient) -> List<Text> {
  reply = chief.get("/holdups")
  List<Text>
    .filled_by(Size(reply.int_at("stations.size")), i => {
      (name, pace) = (reply.text_at("stations.{i}.name"), reply.text_at("stations.{i}.pace"))
      "{name} {pace} {reply.json_at("stations.{i}.evaluators")}"
    })
    .sorted()
}

// The server's time, by a field of its reply.
pub fn time_at(reply: Reply, path: Str) -> Moment {
  time.parse(reply.text_at(path)) else panic("that isn't a time")
}

pub fn wait_until(moment: Moment) { wait(moment - Moment.from_ms(checkpoint().at)) }
