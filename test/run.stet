// Runs the built server on real sockets and files, with as many trainees and stations as it allows,
// each as large as it allows. One station is examined to the end, and the server is killed. Then as
// many evaluators as it allows ask for a crew, and one crew is handed to each of those who got
// none.
import exec
import json { Json }
import web
import ./support/server { log_in, Login, password, start }

data NewTrainee is Json { name: Text }
data Step { text: Text }
data Role { name: Text, checklist: List<Step> }

data NewStation is Json {
  name: Text,
  run_minutes: Int = 5,
  rest_minutes: Int = 0,
  tries: Int = 5,
  roles: List<Role>,
}

data Saved is Json { id: Text }

data Asked is Json { stations: List<Text>? = none }
data Seat { role: Text, duty: Text }
data Crew { id: Text, seats: List<Seat> }
data NextCrew is Json { crew: Crew?, reason: Text? }
data Checklist { role: Text, marks: List<Text> }
data Report is Json { checklists: List<Checklist> }

data Skill { role: Text }
data Trainee { remaining: List<Skill> }
data Roster is Json { trainees: List<Trainee> }
data Holdup { pace: Text, evaluators: List<Text> }
data Holdups is Json { stations: List<Holdup> }

data Crews is Json { crews: List<Crew> }
data Evaluator { id: Text, name: Text }
data Evaluators is Json { evaluators: List<Evaluator> }

const trainee_count = 300
const evaluator_count = 199  // and the chief
const station_count = 30
const role_count = 6
const step_count = 40

fn longest_name(number: Int) -> Text { number.zero_pad(100) }

// Returns the stations' ids.
fn set_up(chief: web.Client) -> List<Text> {
  for i in 0..trainee_count {
    _ = chief.post_json<Saved>("/trainees", json.encode(NewTrainee { name: longest_name(i) }))
  }

  checklist = List.filled(step_count, Step { text: "a".repeat(200) })
  roles =
    List<Role>.filled_by(role_count, i => Role { name: longest_name(i), checklist: copy checklist })
  List<Text>.filled_by(station_count, i => {
    station = NewStation { name: longest_name(i), roles: copy roles }
    chief.post_json<Saved>("/stations", json.encode(station)).id
  })
}

// Passes everyone, and returns how many crews that took.
fn examine(evaluator: web.Client, station: Str) -> Int {
  var crews = 0
  loop {
    next = evaluator.post_json<NextCrew>("/stations/{station}/crews", "\{}")
    if next.reason == "finished" { return crews }

    crew = next.crew else panic("there's no crew, though the station isn't finished")
    checklists = crew.seats.filter(seat => seat.duty == "assessed").map(seat => {
      Checklist { role: seat.role, marks: List<Text>.filled(step_count, "done") }
    })

    _ = evaluator.post_json<Saved>("/crews/{crew.id}/report", json.encode(Report { checklists }))
    crews += 1
  }
}

// Adds an evaluator, who asks for a crew. Returns the reason if there's none.
fn ask_as_new(chief: web.Client, number: Int, asked: Asked = Asked {}) -> Text? {
  name = "evaluator{number}"
  _ = chief.post_json<Saved>("/evaluators", json.encode(Login { name, password }))
  log_in(name).post_json<NextCrew>("/crews", json.encode(asked)).reason
}

fn set_limits(chief: web.Client, stations: [Text], max_crews: Int) {
  body = json.object().put("max_crews", max_crews).finish()
  for id in stations {
    _ = chief.request("/stations/{id}/capacity", web.Request {
      method: "PUT",
      body: :json(copy body),
    })
  }
}

// Every trainee is called to the first of these stations, and the other evaluators wait at all of
// them. The chief still has to get the holdups quickly.
fn crowd(chief: web.Client, unfinished: [Text]) {
  crew_count = trainee_count / role_count
  for i in 0..crew_count {
    asked = if i == 0 { Asked {} } else { Asked { stations: [unfinished[0]] } }
    if ask_as_new(chief, i, asked) is not none { panic("an evaluator was turned away") }
  }

  // Most of them ask while the stations are closed, since that's quick to answer.
  set_limits(chief, unfinished, 0)
  for i in crew_count + 1..evaluator_count {
    if ask_as_new(chief, i) != "closed" { panic("a station wasn't closed") }
  }

  set_limits(chief, unfinished, 20)
  if ask_as_new(chief, crew_count) != "waiting" { panic("the last evaluator isn't waiting") }

  began = Clock.monotonic()
  holdups = chief.get_json<Holdups>("/holdups").stations
  time = Clock.monotonic() - began
  if time >= 5s { panic("the holdups took {time}") }

  waiting = holdups.filter(it => it.pace == "waiting")
  if waiting.count(it => it.evaluators.size == evaluator_count - crew_count) != station_count - 2 {
    panic("the evaluators aren't waiting at every other station")
  }
}

// Hands the first evaluator's crew to each of those who are waiting, in turn.
fn pass_along(chief: web.Client) {
  first = log_in("evaluator0")
  crew = copy first.get_json<Crews>("/crews").crews[0].id
  everyone = chief.get_json<Evaluators>("/evaluators").evaluators
  for evaluator in everyone.last_items(evaluator_count - trainee_count / role_count) {
    body = json.object().put("evaluator", evaluator.id).finish()
    _ = chief.post_json<Saved>("/crews/{crew}/hand-over", body)
  }

  held = log_in(everyone[everyone.size - 1].name).get_json<Crews>("/crews").crews
  if held.map(it => it.id) != [crew] { panic("the last evaluator doesn't have the crew") }
  if not first.get_json<Crews>("/crews").crews.is_empty() { panic("the first one still has it") }
}

fn main() {
  var running = start()
  chief = log_in("chief")
  stations = set_up(chief)

  // Every seat of every crew can be an assessment, so no more crews are needed than trainees.
  crews = examine(chief, stations[0])
  if crews != trainee_count { panic("the station took {crews} crews") }

  _ = exec.stop(running, :kill, 0s)
  running = start()
  trainees = chief.get_json<Roster>("/trainees").trainees
  left = (station_count - 1) * role_count
  if trainees.count(trainee => trainee.remaining.size == left) != trainee_count {
    panic("a result is lost")
  }

  if chief.get_json<Holdups>("/holdups").stations.last()?.pace != "finished" {
    panic("the finished station isn't listed last")
  }

  crowd(chief, stations[1..])
  pass_along(chief)
  if exec.stop(running, :term, 10s) is not :exited(0) { panic("the server didn't stop cleanly") }
}
