// What the tests of the routes share. They run the real server on a simulated network, disk and
// clock.
import json
import time
import server/scenarios { Reply, TestClient, anonymous, as_user, checkpoint, start, wait }
import ./main
import ./station { Station }

// --- The server, and a day on it

pub fn settings_for_chief(name: Str) -> List<Text> {
  ["CHIEF_NAME={name}", "CHIEF_PASSWORD={name} password"]
}

pub fn with_server(scene: fn()) {
  scenarios.run(main.main, settings: settings_for_chief("chief"), scene)
}

// Starts the server again with this `CHIEF_NAME`, and logs in under it.
pub fn start_with_chief(name: Str) -> TestClient {
  start(settings_for_chief(name))
  log_in(name)
}

// The chief and three evaluators, who are all logged in, and the ids of the day's stations.
pub data Day<n> {
  chief: TestClient,
  ruiz: TestClient,
  shaw: TestClient,
  tate: TestClient,
  stations: [Text; n],
}

// Sets up these stations in order, and enrolls a class of this many trainees.
pub fn set_up_day<n>(stations: [Station; n], trainees: Size) -> Day<n> {
  chief = log_in("chief")
  for name in class_of(trainees) { expect enroll(chief, name).status() == 201 }
  var ids: [Text; n] = [""; n]
  for i, station in stations { ids[i] = add_station(chief, station) }
  for name in ["ruiz", "shaw", "tate"] { _ = add_evaluator(chief, name) }
  Day { chief, ruiz: log_in("ruiz"), shaw: log_in("shaw"), tate: log_in("tate"), stations: ids }
}

const roster: [Str] = ["Ann", "Bo", "Cy", "Di", "Ed", "Flo", "Gus", "Hal", "Ida"]

// The names of this many trainees: Ann, Bo, Cy, Di and so on.
pub fn class_of(size: Size) -> [Str] { roster[..size] }

// --- Accounts

pub fn try_login(name: Str, password: Str) -> Reply {
  anonymous().post("/login", "name={name}&password={password.percent_encode()}", :form)
}

pub fn log_in(name: Str) -> TestClient {
  as_user(name).with_login(try_login(name, "{name} password"))
}

// Adds an evaluator, and returns their id.
pub fn add_evaluator(chief: TestClient, name: Str) -> Text {
  body = json.object().put("name", name).put("password", "{name} password").finish()
  chief.post("/evaluators", body).text_at("id")
}

// The id of the evaluator who has this name.
pub fn id_of(chief: TestClient, name: Str) -> Text { id_among(chief, "evaluators", name) }

// The id of whoever has this name among the "evaluators" or the "trainees".
fn id_among(chief: TestClient, list: Str, name: Str) -> Text {
  listed = chief.get("/{list}")
  for i in 0..listed.int_at("{list}.size") {
    if listed.text_at("{list}.{i}.name") == name { return listed.text_at("{list}.{i}.id") }
  }

  panic("nobody has that name")
}

pub fn set_access(client: TestClient, id: Str, is_enabled: Bool) -> Reply {
  client.put("/evaluators/{id}/access", json.object().put("is_enabled", is_enabled).finish())
}

pub fn set_password(client: TestClient, id: Str, password: Str) -> Reply {
  client.put("/evaluators/{id}/password", json.object().put("password", password).finish())
}

// --- Trainees

pub fn enroll(chief: TestClient, name: Str) -> Reply {
  chief.post("/trainees", json.object().put("name", name).finish())
}

pub fn trainee_path(chief: TestClient, name: Str) -> Text {
  "/trainees/{id_among(chief, "trainees", name)}"
}

pub fn record_of(chief: TestClient, name: Str) -> Reply { chief.get(trainee_path(chief, name)) }

pub fn set_presence(chief: TestClient, name: Str, is_present: Bool) {
  body = json.object().put("is_present", is_present).finish()
  expect chief.put("{trainee_path(chief, name)}/presence", body).status() == 200
}

// --- Stations

// Sends a station to be set up. To send what a `Station` can't hold, give `overrides`, each of
// which is a field's path and its JSON, as in ("roles.0.allowed_misses", "3").
pub fn post_station(client: TestClient, station: Station, overrides: [(Text, Text)] = []) -> Reply {
  var body = tree_of(json.encode(station))
  for (path, value) in overrides { expect body.put_at(path.split('.').list(), tree_of(value)) }

  client.post("/stations", body.json())
}

fn tree_of(text: Str) -> json.Tree { json.Tree.read_json(text) else panic("that isn't JSON") }

// Adds a station, and returns its id.
pub fn add_station(chief: TestClient, station: Station) -> Text {
  post_station(chief, station).text_at("id")
}

// `max_crews` is JSON.
pub fn set_limit(client: TestClient, station: Str, max_crews: Str) -> Reply {
  client.put("/stations/{station}/capacity", "\{\"max_crews\":{max_crews}}")
}

// --- Crews. `called` is the reply that gave an evaluator the crew

pub fn ask_at(client: TestClient, station: Str) -> Reply {
  client.post("/stations/{station}/crews", "")
}

pub fn ask_anywhere(client: TestClient) -> Reply { client.post("/crews", `{}`) }

pub fn ask_among(client: TestClient, stations: [Text]) -> Reply {
  client.post("/crews", json.object().put("stations", copy stations).finish())
}

pub fn crew_path(called: Reply) -> Text { "/crews/{called.text_at("crew.id")}" }

// Reports these checklists for the crew in `called`.
pub fn report(client: TestClient, called: Reply, checklists: [Str]) -> Reply {
  body = "\{\"checklists\":[{checklists.join(",")}]}"
  client.post("{crew_path(called)}/report", body)
}

// Reports this mark for every step of each assessed role of the crew in `called`.
pub fn mark_all(client: TestClient, called: Reply, mark: Str) {
  var checklists = List<Text>()
  for i, seat in seats(called) {
    if not seat.ends_with("assessed") { continue }
    marks = List<Text>.filled(Size(called.int_at("crew.seats.{i}.checklist.size")), mark)
    role = called.text_at("crew.seats.{i}.role")
    checklists.push(json.object().put("role", role).put("marks", marks).finish())
  }

  expect report(client, called, checklists.map(checklist => checklist[..])).status() == 200
}

pub fn call_off(client: TestClient, called: Reply) -> Reply {
  client.post("{crew_path(called)}/call-off", "")
}

// Hands the crew in `called` to the evaluator who has this id.
pub fn hand_over(client: TestClient, called: Reply, to: Str) -> Reply {
  body = json.object().put("evaluator", to).finish()
  client.post("{crew_path(called)}/hand-over", body)
}

// --- Reading replies

// The reply's status and its error's code, as in "409 crew_out".
pub fn refusal(reply: Reply) -> Text { "{reply.status()} {reply.text_at("error")}" }

// Each seat of the crew in this reply, as in "Ann assessed".
pub fn seats(reply: Reply) -> List<Text> {
  List<Text>.filled_by(Size(reply.int_at("crew.seats.size")), i => {
    "{reply.text_at("crew.seats.{i}.trainee.name")} {reply.text_at("crew.seats.{i}.duty")}"
  })
}

// The crew in this reply, as in "Hose: Ann, Bo".
pub fn sent_to(reply: Reply) -> Text {
  expect reply.status() == 201
  names = seats(reply).map(seat => copy seat.cut(' ').0)
  "{reply.text_at("crew.station.name")}: {names.join(", ")}"
}

// The answer's own reason, and then each station's.
pub fn reasons(reply: Reply) -> List<Text> {
  expect reply.status() == 200
  [reply.text_at("reason")] + List<Text>.filled_by(Size(reply.int_at("stations.size")), i => {
    "{reply.text_at("stations.{i}.name")} {reply.text_at("stations.{i}.reason")}"
  })
}

pub fn outcomes(reply: Reply) -> List<Text> {
  List<Text>.filled_by(Size(reply.int_at("seats.size")), i => reply.text_at("seats.{i}.outcome"))
}

// Each station's line of the chief's list, with a ! if it's holding up the day.
pub fn holdup_lines(chief: TestClient) -> List<Text> {
  reply = chief.get("/holdups")
  List<Text>.filled_by(Size(reply.int_at("stations.size")), i => {
    (name, pace) = (reply.text_at("stations.{i}.name"), reply.text_at("stations.{i}.pace"))
    flag = if reply.json_at("stations.{i}.is_holding_up") == "true" { "!" } else { "" }
    "{name}{flag} {pace} {reply.int_at("stations.{i}.minutes_left")}"
  })
}

// Each station's pace and evaluators, in the order of the stations' names.
pub fn staffing(chief: TestClient) -> List<Text> {
  reply = chief.get("/holdups")
  List<Text>
    .filled_by(Size(reply.int_at("stations.size")), i => {
      (name, pace) = (reply.text_at("stations.{i}.name"), reply.text_at("stations.{i}.pace"))
      "{name} {pace} {reply.json_at("stations.{i}.evaluators")}"
    })
    .sorted()
}

// --- Time

// The server's time, by a field of its reply.
pub fn time_at(reply: Reply, path: Str) -> Moment {
  time.parse(reply.text_at(path)) else panic("that isn't a time")
}

pub fn wait_until(moment: Moment) { wait(moment - Moment.from_ms(checkpoint().at)) }
