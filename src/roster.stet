// The routes by which the chief keeps the roster.
import error
import json { Json }
import server/http { Created, Reply, Request, Response, Staff }
import server/verbs { Verbs }
import ./state { database }
import ./station { Name }
import ./trainee { Trainee }

pub fn add_routes(edit router: http.Router<Text>) {
  router.read("GET /trainees", list)
  router.write("POST /trainees", add)
  router.write("PUT /trainees/:id/presence", set_presence)
}

data TraineeView is Json { id: Text, name: Text, is_present: Bool }
data Roster is Json { trainees: List<TraineeView> }

fn view(id: Str, trainee: Trainee) -> TraineeView {
  TraineeView { id, name: trainee.name, is_present: trainee.is_present }
}

fn list(_: Staff<Text>, request: Request) -> Roster {
  database.read(request, state => {
    Roster { trainees: state.trainees.all().map(row => view(row.key(), row.value())) }
  })
}

data NewTrainee is Json { name: Name }

// Crews are called by name, so no two trainees may share one.
fn add(chief: Staff<Text>, request: Request, sent: NewTrainee) -> Response {
  database.write(request, chief, (state, tx) => {
    (id, trainee) = (tx.new_id(), Trainee(sent.name))
    if state.trainees.has_conflict(id, trainee) {
      fail error.conflict("another trainee has that name", code: "taken")
    }

    state.trainees.insert(id, trainee)
    Created(view(id, trainee)).respond()
  })
}

data Presence is Json { is_present: Bool }

fn set_presence(chief: Staff<Text>, request: Request, id: Str, sent: Presence) -> Response {
  database.write(request, chief, (state, _) => {
    var trainee = error.found(state.trainees.get(id))
    trainee.is_present = sent.is_present
    state.trainees.put(id, trainee)
    http.json_of(200, view(id, trainee))
  })
}
