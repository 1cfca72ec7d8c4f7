// Calls 3,000 crews of the same three trainees in the built server, and calls each one off. The
// data has to stay small and quick to open, and to have every turn.
import exec
import io
import json { Json }
import web
import ./support/server { log_in, Login, password, start }

data Saved is Json { id: Text }
data Crew { id: Text }
data Called is Json { crew: Crew }

data Skill { role: Text, tries_left: Int }
data Turn { crew: Text }
data Record is Json { remaining: List<Skill>, turns: List<Turn> }

const crew_count = 3_000

const ladder = `
  {"name":"Ladder","run_minutes":5,"rest_minutes":0,"tries":2,"roles":[
    {"name":"butt","checklist":[{"text":"Lifts","is_critical":true}]},
    {"name":"tip","checklist":[{"text":"Lifts","is_critical":true}]},
    {"name":"spotter"}]}
  `

// Returns the crew's id.
fn call_and_call_off(evaluator: web.Client, station: Str) -> Text {
  crew = evaluator.post_json<Called>("/stations/{station}/crews", "\{}").crew
  evaluator.post_json<Saved>("/crews/{crew.id}/call-off", "\{}").id
}

fn main() {
  var running = start()
  chief = log_in("chief")
  _ = chief.post_json<Saved>("/evaluators", json.encode(Login { name: "ruiz", password }))
  station = chief.post_json<Saved>("/stations", ladder).id
  trainees = ["Ann", "Bo", "Cy"].map(name => {
    chief.post_json<Saved>("/trainees", json.object().put("name", name).finish()).id
  })

  ruiz = log_in("ruiz")
  crews = List<Text>.filled_by(crew_count, _ => call_and_call_off(ruiz, station))
  _ = exec.stop(running, :kill, 0s)
  size = io.walk("data", _ => true).sum(entry => entry.stat.size)
  if size >= 100_000_000 { panic("the data folder holds {size} bytes") }

  began = Clock.monotonic()
  running = start()
  time = Clock.monotonic() - began
  if time >= 5s { panic("the server took {time} to start") }

  ann = chief.get_json<Record>("/trainees/{trainees[0]}")
  if ann.turns.map(turn => turn.crew) != crews { panic("a turn is lost, or out of order") }
  if ann.remaining.map(skill => skill.tries_left) != [2, 2] { panic("a try was used") }
  if exec.stop(running, :term, 10s) is not :exited(0) { panic("the server didn't stop cleanly") }
}
