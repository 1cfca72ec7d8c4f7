// The routes that call, show, hand over and end crews.
import error
import json { Json }
import server/http { Created, Reply, Request, Response, SignedIn, Staff }
import server/verbs { Verbs }
import ./accounts
import ./crew { Crew, Sheet, Status }
import ./dispatch { Wait }
import ./exam
import ./grading { Mark }
import ./names { Name }
import ./outlook { Outlook }
import ./state { chief_role, database, State }
import ./station { Station, Step }
import ./trainee { Trainee }
import ./turns { Duty, Outcome, Turn }

pub fn add_routes(edit router: http.Router<Text>) {
  router.write("POST /stations/:id/crews", next_crew)
  router.write("POST /crews", next_crew_anywhere)
  router.read("GET /crews", list)
  router.read("GET /crews/:id", show)
  router.write("POST /crews/:id/report", report)
  router.write("POST /crews/:id/call-off", call_off)
  router.write("POST /crews/:id/hand-over", hand_over)
}

data Named { id: Text, name: Text }

data SeatView {
  role: Text,
  trainee: Named,
  duty: Duty,
  checklist: List<Step>?,  // only for those who are assessed
  marks: List<Mark>?,
  partner: Name?,
  outcome: Outcome?,
  rest_ends: Moment?,
}

data CrewView is Json {
  id: Text,
  station: Named,
  evaluator: Named,
  status: Text,
  called_at: Moment,
  overdue_at: Moment?,  // only while it's out
  seats: List<SeatView>,
}

fn view(state: State, id: Str) -> CrewView {
  crew = state.crews.get(id) else panic("the caller has found this crew")
  trainees = crew.trainees.map(each => {
    state.roster.get(each) else panic("a crew's trainees are kept")
  })

  turns = crew.trainees.map(each => state.turns.turn_in(each, id))
  render(id, crew, state.station_of(crew), trainees, turns)
}

// This isn't given the State, so that it can't show anything of another crew's.
fn render(id: Str, crew: Crew, station: Station, trainees: [Trainee], turns: [Turn]) -> CrewView {
  var seats = List<SeatView>()
  for position, role in station.roles {
    trainee = trainees[position]
    (turn, sheet) = (turns[position], crew.sheet_for(role.name))
    seats.push(SeatView {
      role: role.name,
      trainee: Named { id: crew.trainees[position], name: trainee.name },
      duty: turn.duty,
      checklist: if turn.duty is :assessed { role.checklist } else { none },
      marks: sheet?.marks,
      partner: sheet?.partner,
      outcome: turn.ending?.outcome,
      rest_ends: turn.rest_ends(),
    })
  }

  CrewView {
    id,
    station: Named { id: crew.station, name: station.name },
    evaluator: Named { id: crew.evaluator, name: crew.evaluator_name },
    status: match crew.status {
      :out => "out"
      :reported(_) => "reported"
      :called_off => "called_off"
    },
    called_at: crew.called_at,
    overdue_at: crew.overdue_at(station),
    seats,
  }
}

// Evaluators see only their own crews, so that a retest isn't colored by an earlier checklist.
fn may_see(caller: SignedIn<Text>, crew: Crew) -> Bool {
  caller.role >= chief_role or caller.id == crew.evaluator
}

fn check_may_see(state: State, caller: SignedIn<Text>, id: Str) {
  if not may_see(caller, error.found(state.crews.get(id))) { fail error.not_found() }
}

data Called is Json { crew: CrewView }

// An answer to a request by name leaves out `stations`.
data NoCrew is Json { reason: Outlook, ready_at: Moment?, stations: List<NoCrewAt>? }
data NoCrewAt { id: Text, name: Text, reason: Outlook, ready_at: Moment? }

fn next_crew(caller: SignedIn<Text>, request: Request, id: Str) -> Response {
  ask(caller, request, [id], lists_stations: false)
}

type StationIds = List<Text> where not it.is_empty(), "can't be empty"

// A null is refused, since some clients write an empty list that way.
data Asked { stations: StationIds? }
Asked is Json { null_is_none = false }

fn next_crew_anywhere(caller: SignedIn<Text>, request: Request, sent: Asked) -> Response {
  ask(caller, request, sent.stations, lists_stations: true)
}

// Asks at these stations, or at every station if none are given.
fn ask(
  caller: SignedIn<Text>,
  request: Request,
  stations: List<Text>?,
  lists_stations: Bool,
) -> Response {
  database.write(request, caller, (state, tx) => {
    name = (tx.members.get(tx.user_id) else panic("the caller is a member")).name
    asked: List<Text> = stations else state.stations.all().keys()
    match dispatch.ask(edit state, edit tx, asked, name, accounts.disabled_ids) {
      :called(id) => Created(Called { crew: view(state, id) }).respond()
      :put_off(wait) => http.json_of(200, no_crew(wait, lists_stations))
    }
  })
}

fn no_crew(wait: Wait, lists_stations: Bool) -> NoCrew {
  stations = wait.stations.map(it => {
    NoCrewAt {
      id: it.id,
      name: it.name,
      reason: it.forecast.outlook,
      ready_at: it.forecast.ready_at,
    }
  })

  NoCrew {
    reason: wait.overall.outlook,
    ready_at: wait.overall.ready_at,
    stations: if lists_stations { stations } else { none },
  }
}

data CrewList is Json { crews: List<CrewView> }

// Lists the crews that are out.
fn list(caller: SignedIn<Text>, request: Request) -> CrewList {
  database.read(request, state => {
    out = state.crews.all_by(it => it.out_with_evaluator).to_list()
    CrewList {
      crews: out.filter(((_, crew)) => may_see(caller, crew)).map(((id, _)) => view(state, id)),
    }
  })
}

fn show(caller: SignedIn<Text>, request: Request, id: Str) -> CrewView {
  database.read(request, state => view_for(state, caller, id))
}

fn view_for(state: State, caller: SignedIn<Text>, id: Str) -> CrewView {
  check_may_see(state, caller, id)
  view(state, id)
}

type Answer = shown(CrewView) | refused(error.Error)

fn answer(state: State, caller: SignedIn<Text>, id: Str) -> Answer {
  :shown(view_for(state, caller, id) catch failure { return :refused(failure) })
}

// Nothing calls this. It proves that whichever crew an evaluator asks for, neither the reply nor
// the refusal depends on what was reported for someone else's.
pub fn keeps_checklists_secret(
  edit state: State,
  caller: SignedIn<Text>,
  asked_id: Str,
  id: Str,
  other_status: Status,
) -> ProofOnly<Bool> fails nothing {
  claim result

  crew = state.crews.get(id) else return proof_only(true)
  if caller.role >= chief_role or caller.id == crew.evaluator { return proof_only(true) }

  before = answer(state, caller, asked_id)
  state.crews.put(id, Crew { ..crew, status: other_status })
  after = answer(state, caller, asked_id)
  proof_only(identical(before, after))
}

data SentChecklist { role: Name, marks: List<Mark>, partner: Name? }
data Report is Json { checklists: List<SentChecklist> }

fn report(caller: SignedIn<Text>, request: Request, id: Str, sent: Report) -> Response {
  sheets = sent.checklists.map(it => Sheet { role: it.role, marks: it.marks, partner: it.partner })
  database.write(request, caller, (state, tx) => {
    check_may_see(state, caller, id)
    exam.report(edit state, tx, id, sheets)
    http.json_of(200, view(state, id))
  })
}

fn call_off(caller: SignedIn<Text>, request: Request, id: Str) -> Response {
  database.write(request, caller, (state, tx) => {
    check_may_see(state, caller, id)
    exam.call_off(edit state, tx, id)
    http.json_of(200, view(state, id))
  })
}

data HandOver is Json { evaluator: Text }

fn hand_over(chief: Staff<Text>, request: Request, id: Str, sent: HandOver) -> Response {
  database.write(request, chief, (state, tx) => {
    exam.hand_over(edit state, tx, id, error.found(tx.members.get(sent.evaluator)))
    http.json_of(200, view(state, id))
  })
}
