// These tests break the rules in `State.rules` on purpose. The routes never do, so nothing else
// would notice if a rule were weakened.
import ./crew { Sheet, Status }
import ./exam
import ./grading { Mark }
import ./station { Role, Step, Tries }
import ./trainee { Finish, Skill }

fn knots() -> Station {
  roles = [Role { name: "tier", checklist: [Step { text: "Ties a bowline" }] }]
  Station { name: "Knots", run_minutes: 5, rest_minutes: 0, tries: 2, roles }
}

fn passing() -> List<Sheet> { [Sheet { role: "tier", marks: [:done] }] }

fn with_ann_ready() -> State {
  var state = State {}
  state.stations.insert("knots", knots())
  state.trainees.insert("ann", Trainee("Ann"))
  state
}

// Ann is out with Ruiz. Also returns the crew's id.
fn with_crew_out() -> (State, Text) {
  var state = with_ann_ready(), tx = saved_state.fake_tx("ruiz", Moment.epoch())
  id = exam.call_crew(edit state, edit tx, "knots", "Ruiz") else panic("Ann is ready")
  (state, id)
}

fn report_as_ruiz(edit state: State, id: Str) {
  exam.report(edit state, saved_state.fake_tx("ruiz", Moment.epoch()), id, passing())
}

// Returns the name or the message of the rule that this edit breaks.
fn broken_rule<E>(before: State, user: Str, change: fn(edit State) fails E) -> Text? {
  role = if user == "chief" { chief_role } else { 0 }
  var after = copy before, tx = saved_state.fake_tx(user, Moment.epoch(), role)
  change(edit after)
  saved_state.run_rules(before, after, edit tx)
  (tx.broken_rule?.text()).map(line => copy Str(line))
}

test "an evaluator can't add a station" {
  expect broken_rule(State {}, "ruiz", state => state.stations.insert("knots", knots()))
    == "only the chief sets up stations"
}

test "only a crew's evaluator reports on it, and only once" {
  (out, id) = with_crew_out()
  rule = "a crew ends once, and only its evaluator reports on it"
  expect broken_rule(out, "ruiz", state => report_as_ruiz(edit state, id)) is none
  expect broken_rule(out, "shaw", state => report_as_ruiz(edit state, id)) == rule

  var ended = copy out
  report_as_ruiz(edit ended, id)
  expect broken_rule(ended, "ruiz", state => state.crews.remove(id)) == rule
  expect broken_rule(ended, "ruiz", state => {
    _ = state.crews.update(id, crew => crew.status = :called_off)
  }) == rule
}

test "a trainee's turns can't be wiped" {
  (out, id) = with_crew_out()
  var ended = copy out
  report_as_ruiz(edit ended, id)
  rule = "a turn is never lost, and changes only by ending"
  expect broken_rule(ended, "ruiz", state => state.trainees.put("ann", Trainee("Ann"))) == rule
  expect broken_rule(ended, "ruiz", state => state.trainees.remove("ann")) == rule
}

// A record for Ann with one turn, which is still open. The defaults are those of a fair call.
fn ann_called(
  crew: Str,
  evaluator: Str = "ruiz",
  station_id: Str = "knots",
  station: Station = knots(),
  at: Moment = Moment.epoch(),
) -> Trainee {
  var ann = Trainee("Ann")
  ann.call(crew, evaluator, Skill { station: station_id, role: 0 }, station, at)
  ann
}

// With this in place of `knots`, Ann would be called as a helper.
fn ungraded_first() -> Station {
  Station { ..knots(), roles: [Role { name: "holder" }, knots().roles[0]] }
}

// Records that each differ in one way from a fair call of Ann to this crew.
fn unfair_calls(crew: Str) -> List<Trainee> {
  [
    ann_called("another crew"),
    ann_called(crew, evaluator: "shaw"),
    ann_called(crew, station_id: "hose"),
    ann_called(crew, station: Station { ..knots(), rest_minutes: 1 }),
    ann_called(crew, station: ungraded_first()),
    ann_called(crew, at: Moment.epoch() + 1ms),
  ]
}

test "a turn that's still open can't be changed or dropped" {
  (out, id) = with_crew_out()
  expect broken_rule(out, "ruiz", state => state.trainees.put("ann", ann_called(id))) is none
  for ann in unfair_calls(id) + [Trainee("Ann")] {
    expect broken_rule(out, "ruiz", state => state.trainees.put("ann", ann))
      == "a turn is never lost, and changes only by ending"
  }
}

// Ruiz's crew of Ann alone, as a fair call would save it.
fn anns_crew() -> Crew {
  Crew {
    station: "knots",
    evaluator: "ruiz",
    evaluator_name: "Ruiz",
    called_at: Moment.epoch(),
    trainees: ["ann"],
  }
}

fn broken_by_call(before: State, ann: Trainee, crew: Crew = anns_crew()) -> Text? {
  broken_rule(before, "ruiz", state => {
    state.trainees.put("ann", ann)
    state.crews.insert("crew", crew)
  })
}

const begin_rule = "a turn begins as a seat in a crew that's being called"

test "a new turn has its crew's evaluator and station, that station's rest, and the time" {
  expect broken_by_call(with_ann_ready(), ann_called("crew")) is none
  for ann in unfair_calls("crew") { expect broken_by_call(with_ann_ready(), ann) == begin_rule }
  for crew in [
    Crew { ..anns_crew(), trainees: ["bo"] },
    Crew { ..anns_crew(), called_at: Moment.epoch() + 1ms },
    Crew { ..anns_crew(), status: :called_off },
  ] {
    expect broken_by_call(with_ann_ready(), ann_called("crew"), crew) == begin_rule
  }
}

test "nobody calls a crew in another evaluator's name" {
  crew = Crew { ..anns_crew(), evaluator: "shaw" }
  expect broken_by_call(with_ann_ready(), ann_called("crew", evaluator: "shaw"), crew)
    == "evaluators call their own crews"
}

test "a turn can't come with its result, or with a trainee who is being enrolled" {
  var passed = ann_called("crew")
  passed.finish(:graded(:passed), 2, Moment.epoch())
  expect broken_by_call(with_ann_ready(), passed) == begin_rule

  var unenrolled = with_ann_ready()
  unenrolled.trainees.remove("ann")
  expect broken_by_call(unenrolled, ann_called("crew")) == begin_rule
}

test "nobody joins a crew after it was called, or is assessed in a role that isn't graded" {
  var called = with_ann_ready()
  called.crews.insert("crew", anns_crew())
  expect broken_rule(called, "ruiz", state => state.trainees.put("ann", ann_called("crew")))
    == begin_rule

  var ungraded = with_ann_ready()
  ungraded.stations.put("knots", ungraded_first())
  expect broken_by_call(ungraded, ann_called("crew")) == begin_rule
}

test "nobody gets a turn while they're away, or a try that the station doesn't allow" {
  var away = with_ann_ready()
  expect away.trainees.update("ann", ann => ann.is_present = false)
  expect broken_by_call(away, ann_called("crew")) == begin_rule

  var failed = with_ann_ready(), ann = ann_called("first", evaluator: "shaw")
  ann.finish(:graded(:failed), 2, Moment.epoch())
  failed.trainees.put("ann", ann)
  ann.call("crew", "ruiz", Skill { station: "knots", role: 0 }, knots(), Moment.epoch())
  expect broken_by_call(failed, ann) is none
  failed.stations.put("knots", Station { ..knots(), tries: 1 })
  expect broken_by_call(failed, ann) == begin_rule
}

test "a crew that was never called can't be saved, with a report or without" {
  for status in [reported([:done]), :called_off] {
    crew = Crew { ..anns_crew(), status }
    expect broken_rule(with_ann_ready(), "ruiz", state => state.crews.insert("crew", crew))
      == "a new crew is out"
  }
}

test "a crew can't end and leave its trainees busy" {
  (out, id) = with_crew_out()
  expect broken_rule(out, "ruiz", state => {
    _ = state.crews.update(id, crew => crew.status = :called_off)
  }) == "a crew's trainees are busy for as long as it's out"
}

test "a trainee can't be sent to rest while their crew is out" {
  (out, _) = with_crew_out()
  expect broken_rule(out, "ruiz", state => {
    _ = state.trainees.update("ann", ann => ann.finish(:called_off, 2, Moment.epoch()))
  }) == "a crew's trainees are busy for as long as it's out"
}

// Ends Ann's crew with this status, and her turn in this way, whether or not the two agree.
fn broken_by_end(
  status: Status,
  how: Finish,
  tries: Tries = 2,
  at: Moment = Moment.epoch(),
) -> Text? {
  (out, id) = with_crew_out()
  broken_rule(out, "ruiz", state => {
    _ = state.crews.update(id, crew => crew.status = status)
    _ = state.trainees.update("ann", ann => ann.finish(how, tries, at))
  })
}

fn reported(marks: List<Mark>, role: Str = "tier") -> Status { :reported([Sheet { role, marks }]) }

const end_rule = "a turn ends when it's reported, with the outcome that it earned"

test "a turn can end only with the outcome that its crew's report earns" {
  fair: List<(Status, Finish)> = [
    (reported([:done]), :graded(:passed)),
    (reported([:missed]), :graded(:failed)),
    (reported([:spoiled]), :graded(:voided)),
    (:called_off, :called_off),
  ]

  for (status, earned) in fair {
    for (_, how) in fair {
      expect broken_by_end(status, how) == if how == earned { none } else { some(end_rule) }
    }
  }
}

test "a turn can't end with the wrong checklist, number of tries or time" {
  expect broken_by_end(reported([:done], role: "holder"), :graded(:passed)) == end_rule
  expect broken_by_end(reported([]), :graded(:passed)) == end_rule
  expect broken_by_end(reported([:missed]), :graded(:failed), tries: 1) == end_rule
  expect broken_by_end(:called_off, :called_off, at: Moment.epoch() - 1ms) == end_rule
}

test "a second crew can't have the same trainee or the same evaluator" {
  (out, id) = with_crew_out()
  crew = out.crews.get(id) else panic("it was just called")
  expect out.crews.has_conflict("second", Crew { ..crew, evaluator: "shaw" })
  expect out.crews.has_conflict("second", Crew { ..crew, trainees: ["bo"] })
  expect not out.crews.has_conflict("second", Crew { ..crew, evaluator: "shaw", trainees: ["bo"] })
}

test "not even the chief can change a station that has had a crew" {
  (out, _) = with_crew_out()
  rule = "a station stays as it is once it has had a crew"
  expect broken_rule(out, "chief", state => state.stations.remove("knots")) == rule
  expect broken_rule(out, "chief", state => {
    state.stations.put("knots", Station { ..knots(), tries: 1 })
  }) == rule
}

test "an exam has at most 300 trainees" {
  var state = State {}
  for i in 1..=301 {
    expect broken_rule(state, "chief", next => next.trainees.insert("{i}", Trainee("{i}")))
      == if i <= 300 { none } else { some("An exam can have at most 300 trainees.") }
    state.trainees.insert("{i}", Trainee("{i}"))
  }
}
