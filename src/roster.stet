// The routes by which the chief keeps the roster, and follows each trainee's progress.
import error
import format
import json { Json }
import server/http { Created, Reply, Request, Response, Staff }
import server/verbs { Verbs }
import ./names { Name }
import ./progress { Progress }
import ./state { database, State }
import ./trainee { Trainee }
import ./turns { Duty, Outcome, Turn }

pub fn add_routes(edit router: http.Router<Text>) {
  router.read("GET /trainees", list)
  router.read("GET /trainees/:id", show)
  router.write("POST /trainees", add)
  router.write("PUT /trainees/:id/presence", set_presence)
  router.write("DELETE /trainees/:id", remove)
}

data Roster is Json { trainees: List<Progress> }

fn view(state: State, id: Str, trainee: Trainee, now: Moment) -> Progress {
  progress.of(id, trainee, state.turns, state.stations.all().to_list(), now)
}

fn list(_: Staff<Text>, request: Request) -> Roster {
  now = Clock.now()
  database.read(request, state => {
    stations = state.stations.all().to_list()
    Roster {
      trainees: state.roster.all()
        .map(row => progress.of(row.key(), row.value(), state.turns, stations, now)),
    }
  })
}

data TurnView {
  crew: Text,
  station: Text,
  role: Text,
  evaluator: Text,
  duty: Duty,
  called_at: Moment,
  outcome: Outcome?,
}

data Record is Json { progress: format.Flat<Progress>, turns: List<TurnView> }

fn turn_view(state: State, crew_id: Str, turn: Turn) -> TurnView {
  crew = state.crews.get(crew_id) else panic("a turn's crew is kept")
  station = state.station_of(crew)
  TurnView {
    crew: crew_id,
    station: station.name,
    role: station.roles[turn.skill.role].name,
    evaluator: crew.evaluator_name,
    duty: turn.duty,
    called_at: turn.called_at,
    outcome: turn.ending?.outcome,
  }
}

fn show(_: Staff<Text>, request: Request, id: Str) -> Record {
  now = Clock.now()
  database.read(request, state => {
    trainee = error.found(state.roster.get(id))
    Record {
      progress: format.Flat(view(state, id, trainee, now)),
      turns: state.turns.history(id).map(((crew, turn)) => turn_view(state, crew, turn)),
    }
  })
}

data NewTrainee is Json { name: Name }

// Crews are called by name, so no two trainees may share one.
fn add(chief: Staff<Text>, request: Request, sent: NewTrainee) -> Response {
  names.check_readable("name", sent.name)
  database.write(request, chief, (state, tx) => {
    (id, trainee) = (tx.new_id(), Trainee { name: sent.name })
    if state.trainees_named(sent.name) > 0 {
      fail error.conflict("another trainee has that name", code: "taken")
    }

    state.roster.insert(id, trainee)
    Created(view(state, id, trainee, tx.now)).respond()
  })
}

data Presence is Json { is_present: Bool }

fn set_presence(chief: Staff<Text>, request: Request, id: Str, sent: Presence) -> Response {
  database.write(request, chief, (state, tx) => {
    var trainee = error.found(state.roster.get(id))
    trainee.is_present = sent.is_present
    state.roster.put(id, trainee)
    http.json_of(200, view(state, id, trainee, tx.now))
  })
}

fn remove(chief: Staff<Text>, request: Request, id: Str) -> Response {
  database.write(request, chief, (state, _) => {
    if not state.roster.has(id) { fail error.not_found() }
    if state.turns.has_any(id) {
      fail error.conflict("they have had a turn, so mark them away instead", code: "in_use")
    }

    state.roster.remove(id)
    http.empty(204)
  })
}
