// These tests break the rules in `State.rules` on purpose. The routes never do, so nothing else
// would notice if a rule were weakened.
import error
import server/members { Member }
import ./crew { Sheet, Status }
import ./exam
import ./grading { Mark }
import ./samples { knots_station }
import ./station { Role, Tries }
import ./turns { Ending, Finish, Skill, tamper, Turn }
import ./upgrade { OldTurn }

fn passing() -> List<Sheet> { [Sheet { role: "tier", marks: [:done] }] }

fn with_ann_ready() -> State {
  var state = State {}
  state.stations.insert("knots", knots_station())
  state.roster.insert("ann", Trainee { name: "Ann" })
  state
}

// Ann is out with Ruiz. Also returns the crew's id.
fn with_crew_out() -> (State, Text) {
  var state = with_ann_ready(), tx = saved_state.fake_tx("ruiz", Moment.epoch())
  id = exam.call_crew(edit state, edit tx, "knots", "Ruiz") else panic("Ann is ready")
  (state, id)
}

fn report_as_ruiz(edit state: State, id: Str) {
  exam.report(edit state, saved_state.fake_tx("ruiz", Moment.epoch()), id, passing())
}

// Returns the name or the message of the rule that this edit breaks.
fn broken_rule<E>(before: State, user: Str, change: fn(edit State) fails E) -> Text? {
  role = if user == "chief" { chief_role } else { 0 }
  var after = copy before, tx = saved_state.fake_tx(user, Moment.epoch(), role)
  change(edit after)
  saved_state.run_rules(before, after, edit tx)
  (tx.broken_rule?.text()).map(line => copy Str(line))
}

test "an evaluator can't add a station" {
  expect broken_rule(State {}, "ruiz", state => state.stations.insert("knots", knots_station()))
    == "only the chief sets up stations"
}

const final_rule = "a crew ends once, and only its evaluator reports on it"

test "only a crew's evaluator reports on it, and only once" {
  (out, id) = with_crew_out()
  expect broken_rule(out, "ruiz", state => report_as_ruiz(edit state, id)) is none
  expect broken_rule(out, "shaw", state => report_as_ruiz(edit state, id)) == final_rule

  var ended = copy out
  report_as_ruiz(edit ended, id)
  expect broken_rule(ended, "ruiz", state => state.crews.remove(id)) == final_rule
  expect broken_rule(ended, "ruiz", state => {
    _ = state.crews.update(id, crew => crew.status = :called_off)
  }) == final_rule
}

const turn_rule = "a turn is never lost, and changes only by ending or a hand-over"

const hand_over_rule =
  "a turn is handed over with its crew, and a retest never to whoever failed it"

test "a trainee's turns can't be wiped" {
  (out, id) = with_crew_out()
  var ended = copy out
  report_as_ruiz(edit ended, id)
  expect broken_rule(ended, "ruiz", state => tamper(edit state.turns, "ann", id, none)) == turn_rule
  expect broken_rule(ended, "ruiz", state => tamper(edit state.turns, "ann", id, anns_turn()))
    == turn_rule
  expect broken_rule(ended, "ruiz", state => state.roster.remove("ann")) == turn_rule
}

// Ann's turn, as a fair call by Ruiz would save it.
fn anns_turn() -> Turn {
  Turn {
    evaluator: "ruiz",
    skill: Skill { station: "knots", role: 0 },
    duty: :assessed,
    called_at: Moment.epoch(),
    rest_minutes: 0,
  }
}

// With this in place of `knots`, Ann would be called as a helper.
fn ungraded_first() -> Station {
  Station { ..knots_station(), roles: [Role { name: "holder" }, knots_station().roles[0]] }
}

// Each differs from `anns_turn` in one way.
fn unfair_turns() -> List<Turn> {
  [
    Turn { ..anns_turn(), evaluator: "shaw" },
    Turn { ..anns_turn(), skill: Skill { station: "hose", role: 0 } },
    Turn { ..anns_turn(), rest_minutes: 1 },
    Turn { ..anns_turn(), duty: :helper },
    Turn { ..anns_turn(), called_at: Moment.epoch() + 1ms },
  ]
}

test "a turn that's still open can't be changed, dropped or moved to another crew" {
  (out, id) = with_crew_out()
  expect broken_rule(out, "ruiz", state => tamper(edit state.turns, "ann", id, anns_turn())) is none
  for turn in unfair_turns() {
    expect broken_rule(out, "ruiz", state => tamper(edit state.turns, "ann", id, turn))
      == if turn.evaluator == "ruiz" { turn_rule } else { hand_over_rule }
  }

  expect broken_rule(out, "ruiz", state => tamper(edit state.turns, "ann", id, none)) == turn_rule
  expect broken_rule(out, "ruiz", state => {
    tamper(edit state.turns, "ann", id, none)
    tamper(edit state.turns, "ann", "another crew", anns_turn())
  }) == turn_rule
}

// Ruiz's crew of Ann alone, as a fair call would save it.
fn anns_crew() -> Crew {
  Crew {
    station: "knots",
    evaluator: "ruiz",
    evaluator_name: "Ruiz",
    called_at: Moment.epoch(),
    trainees: ["ann"],
  }
}

fn broken_by_call(before: State, turn: Turn = anns_turn(), crew: Crew = anns_crew()) -> Text? {
  broken_rule(before, "ruiz", state => {
    tamper(edit state.turns, "ann", "crew", turn)
    state.crews.insert("crew", crew)
  })
}

const begin_rule = "a turn begins as a seat in a crew that's being called"

test "a new turn has its crew's evaluator and station, that station's rest, and the time" {
  expect broken_by_call(with_ann_ready()) is none
  for turn in unfair_turns() { expect broken_by_call(with_ann_ready(), turn) == begin_rule }
  expect broken_rule(with_ann_ready(), "ruiz", state => {
    tamper(edit state.turns, "ann", "another crew", anns_turn())
    state.crews.insert("crew", anns_crew())
  }) == begin_rule

  for crew in [
    Crew { ..anns_crew(), trainees: ["bo"] },
    Crew { ..anns_crew(), called_at: Moment.epoch() + 1ms },
    Crew { ..anns_crew(), status: :called_off },
  ] {
    expect broken_by_call(with_ann_ready(), crew: crew) == begin_rule
  }
}

test "nobody calls a crew in another evaluator's name" {
  crew = Crew { ..anns_crew(), evaluator: "shaw" }
  expect broken_by_call(with_ann_ready(), Turn { ..anns_turn(), evaluator: "shaw" }, crew)
    == "evaluators call their own crews"
}

test "a turn can't come with its result, or with a trainee who is being enrolled" {
  passed = Turn { ..anns_turn(), ending: Ending { at: Moment.epoch(), outcome: :passed } }
  expect broken_by_call(with_ann_ready(), passed) == begin_rule

  var unenrolled = with_ann_ready()
  unenrolled.roster.remove("ann")
  expect broken_rule(unenrolled, "ruiz", state => {
    state.roster.insert("ann", Trainee { name: "Ann" })
    tamper(edit state.turns, "ann", "crew", anns_turn())
    state.crews.insert("crew", anns_crew())
  }) == begin_rule
}

test "nobody joins a crew after it was called, or is assessed in a role that isn't graded" {
  var called = with_ann_ready()
  called.crews.insert("crew", anns_crew())
  expect broken_rule(called, "ruiz", state => tamper(edit state.turns, "ann", "crew", anns_turn()))
    == begin_rule

  var ungraded = with_ann_ready()
  ungraded.stations.put("knots", ungraded_first())
  expect broken_by_call(ungraded) == begin_rule
}

fn anns_failure(by: Str) -> Turn {
  Turn { ..anns_turn(), evaluator: by, ending: Ending { at: Moment.epoch(), outcome: :retest } }
}

test "nobody gets a turn while they're away, or a try that the station doesn't allow" {
  var away = with_ann_ready()
  expect away.roster.update("ann", ann => ann.is_present = false)
  expect broken_by_call(away) == begin_rule

  var failed = with_ann_ready()
  tamper(edit failed.turns, "ann", "first", anns_failure(by: "shaw"))
  expect broken_by_call(failed) is none
  failed.stations.put("knots", Station { ..knots_station(), tries: 1 })
  expect broken_by_call(failed) == begin_rule
}

test "nobody is called from a crew or a rest, or retested by the evaluator who failed them" {
  for earlier in [
    Turn { ..anns_turn(), evaluator: "shaw" },
    Turn { ..anns_failure(by: "shaw"), rest_minutes: 1 },
    anns_failure(by: "ruiz"),
  ] {
    var state = with_ann_ready()
    tamper(edit state.turns, "ann", "first", earlier)
    expect broken_by_call(state) == begin_rule
  }
}

test "no crew is called to a station that's closed or full" {
  var state = with_ann_ready()
  state.crews.insert("first", Crew { ..anns_crew(), evaluator: "shaw", trainees: ["bo"] })
  state.crews.insert("ended", Crew { ..anns_crew(), status: :called_off })
  state.crews.insert("far", Crew {
    ..anns_crew(),
    station: "hose",
    evaluator: "tate",
    trainees: ["cy"],
  })

  rule = "a crew is called only to a station that has room for it"
  for limit in 0..=2 {
    state.stations.put("knots", Station { ..knots_station(), max_crews: limit })
    expect broken_by_call(state) == if limit == 2 { none } else { some(rule) }
  }
}

test "a crew that was never called can't be saved, with a report or without" {
  for status in [reported([:done]), :called_off] {
    crew = Crew { ..anns_crew(), status }
    expect broken_rule(with_ann_ready(), "ruiz", state => state.crews.insert("crew", crew))
      == "a new crew is out"
  }
}

test "a crew can't end and leave its trainees busy" {
  (out, id) = with_crew_out()
  expect broken_rule(out, "ruiz", state => {
    _ = state.crews.update(id, crew => crew.status = :called_off)
  }) == "a crew's trainees are busy for as long as it's out"
}

test "a trainee can't be sent to rest while their crew is out" {
  (out, id) = with_crew_out()
  expect broken_rule(out, "ruiz", state => {
    state.turns.finish("ann", id, :called_off, 2, Moment.epoch())
  }) == "a crew's trainees are busy for as long as it's out"
}

// Ends Ann's crew with this status, and her turn in this way, whether or not the two agree.
fn broken_by_end(
  status: Status,
  how: Finish,
  tries: Tries = 2,
  at: Moment = Moment.epoch(),
) -> Text? {
  (out, id) = with_crew_out()
  broken_rule(out, "ruiz", state => {
    _ = state.crews.update(id, crew => crew.status = status)
    state.turns.finish("ann", id, how, tries, at)
  })
}

fn reported(marks: List<Mark>, role: Str = "tier") -> Status { :reported([Sheet { role, marks }]) }

const end_rule = "a turn ends when it's reported, with the outcome that it earned"

test "a turn can end only with the outcome that its crew's report earns" {
  fair: List<(Status, Finish)> = [
    (reported([:done]), :graded(:passed)),
    (reported([:missed]), :graded(:failed)),
    (reported([:spoiled]), :graded(:voided)),
    (:called_off, :called_off),
  ]

  for (status, earned) in fair {
    for (_, how) in fair {
      expect broken_by_end(status, how) == if how == earned { none } else { some(end_rule) }
    }
  }
}

test "a turn can't end with the wrong checklist, number of tries or time" {
  expect broken_by_end(reported([:done], role: "holder"), :graded(:passed)) == end_rule
  expect broken_by_end(reported([]), :graded(:passed)) == end_rule
  expect broken_by_end(reported([:missed]), :graded(:failed), tries: 1) == end_rule
  expect broken_by_end(:called_off, :called_off, at: Moment.epoch() - 1ms) == end_rule
}

fn hand_to_shaw(edit state: State, id: Str) {
  tx = saved_state.fake_tx("chief", Moment.epoch(), chief_role)
  exam.hand_over(edit state, tx, id, Member { id: "shaw", name: "Shaw", role: 0 })
}

test "only the chief hands a crew over, and then only its new evaluator reports on it" {
  (out, id) = with_crew_out()
  expect broken_rule(out, "chief", state => hand_to_shaw(edit state, id)) is none
  for by in ["ruiz", "shaw"] {
    expect broken_rule(out, by, state => hand_to_shaw(edit state, id))
      == "only the chief hands a crew over"
  }

  var handed = copy out
  hand_to_shaw(edit handed, id)
  for by in ["ruiz", "chief", "shaw"] {
    broken = broken_rule(handed, by, state => {
      exam.report(edit state, saved_state.fake_tx("shaw", Moment.epoch()), id, passing())
    })

    expect broken == if by == "shaw" { none } else { some(final_rule) }
  }
}

// Gives Ann's crew and her turn in it to Shaw, with none of a route's checks.
fn force_on_shaw(edit state: State, id: Str) {
  _ = state.crews.update(id, crew => crew.evaluator = "shaw")
  turn = Turn { ..state.turns.turn_in("ann", id), evaluator: "shaw" }
  tamper(edit state.turns, "ann", id, turn)
}

test "a hand-over changes nothing else about a crew, and can't move a result" {
  (out, id) = with_crew_out()
  for other in [
    Crew { ..anns_crew(), called_at: Moment.epoch() + 1ms },
    Crew { ..anns_crew(), trainees: ["bo"] },
    Crew { ..anns_crew(), status: :called_off },
    Crew { ..anns_crew(), status: reported([:done]) },
  ] {
    expect broken_rule(out, "chief", state => {
      state.crews.put(id, other)
      force_on_shaw(edit state, id)
    }) == final_rule
  }

  var ended = copy out
  report_as_ruiz(edit ended, id)
  expect broken_rule(ended, "chief", state => force_on_shaw(edit state, id)) == final_rule
  expect broken_rule(ended, "chief", state => {
    turn = Turn { ..state.turns.turn_in("ann", id), evaluator: "shaw" }
    tamper(edit state.turns, "ann", id, turn)
  }) == turn_rule

  expect broken_rule(out, "chief", state => {
    force_on_shaw(edit state, id)
    state.turns.finish("ann", id, :called_off, 2, Moment.epoch())
  }) == turn_rule
}

test "a crew's turns go with it, and never to an evaluator whose own failure they retest" {
  (out, id) = with_crew_out()
  expect broken_rule(out, "chief", state => force_on_shaw(edit state, id)) is none
  expect broken_rule(out, "chief", state => {
    _ = state.crews.update(id, crew => crew.evaluator = "shaw")
  }) == hand_over_rule

  var retest = copy out
  tamper(edit retest.turns, "ann", "first", anns_failure(by: "shaw"))
  expect broken_rule(retest, "chief", state => force_on_shaw(edit state, id)) == hand_over_rule
  expect hand_to_shaw(edit retest, id) fails error.Error { status: 409, .. }
}

// Ann is away, and has yet to be moved from an earlier release's data. Ruiz has failed her.
fn with_old_record() -> State {
  Turn { evaluator, skill, duty, called_at, rest_minutes, ending } = anns_failure(by: "ruiz")
  turns = [OldTurn { crew: "first", evaluator, skill, duty, called_at, rest_minutes, ending }]
  var state = State {}
  state.old_records.insert("ann", OldRecord { name: "Ann", is_present: false, turns })
  state
}

// Moves Ann's old record, and makes this edit in the same change.
fn broken_by_move(also: fn(edit State)) -> Text? {
  broken_rule(with_old_record(), "", state => {
    upgrade.move_record(edit state, "ann")
    also(edit state)
  })
}

test "an old record can't be dropped, or gain, lose or change anything as it's moved" {
  rule = "an old record is moved whole, or left as it is"
  expect broken_by_move(_ => {}) is none
  expect broken_rule(with_old_record(), "", state => state.old_records.remove("ann")) == rule
  expect broken_by_move(state => state.roster.put("ann", Trainee { name: "Ann" })) == rule
  expect broken_by_move(state => tamper(edit state.turns, "ann", "second", anns_turn())) == rule
  for turn in [none, some(anns_turn()), some(anns_failure(by: "shaw"))] {
    expect broken_by_move(state => tamper(edit state.turns, "ann", "first", turn)) == rule
  }
}

test "a second crew can't have the same trainee or the same evaluator" {
  (out, id) = with_crew_out()
  crew = out.crews.get(id) else panic("it was just called")
  expect out.crews.has_conflict("second", Crew { ..crew, evaluator: "shaw" })
  expect out.crews.has_conflict("second", Crew { ..crew, trainees: ["bo"] })
  expect not out.crews.has_conflict("second", Crew { ..crew, evaluator: "shaw", trainees: ["bo"] })
}

// Removes Knots with none of a route's checks, and keeps this in its place.
fn broken_by_removal(before: State, kept: Station?) -> Text? {
  broken_rule(before, "chief", state => {
    state.stations.remove("knots")
    if kept is some(station) { state.removed_stations.insert("knots", station) }
  })
}

test "a removed station is kept for its called-off crews, and otherwise leaves nothing" {
  rule = "a removed station is kept as it was, just if it has had a crew"
  expect broken_by_removal(with_ann_ready(), none) is none
  expect broken_by_removal(with_ann_ready(), knots_station()) == rule

  var state = with_ann_ready()
  state.crews.insert("crew", Crew { ..anns_crew(), status: :called_off })
  expect broken_by_removal(state, knots_station()) is none
  expect broken_by_removal(state, none) == rule
  expect broken_by_removal(state, ungraded_first()) == rule
  expect broken_rule(state, "chief", next => next.removed_stations.insert("knots", knots_station()))
    == rule

  exam.remove_station(edit state, "knots")
  expect broken_rule(state, "chief", next => next.removed_stations.remove("knots")) == rule
}

test "not even the chief can remove a station that's in use, or change more than its limit" {
  (out, id) = with_crew_out()
  var ended = copy out
  report_as_ruiz(edit ended, id)
  rule = "a station changes only its limit, and stays while it's in use"
  for before in [copy out, ended] { expect broken_by_removal(before, knots_station()) == rule }
  for before in [out, with_ann_ready()] {
    expect broken_rule(before, "chief", state => {
      state.stations.put("knots", Station { ..knots_station(), tries: 1 })
    }) == rule
  }
}

test "only the chief changes a station's limit, even while a crew is out" {
  (out, _) = with_crew_out()
  closed = Station { ..knots_station(), max_crews: 0 }
  expect broken_rule(out, "chief", state => state.stations.put("knots", closed)) is none
  expect broken_rule(out, "ruiz", state => state.stations.put("knots", closed))
    == "only the chief sets up stations"
}

test "an exam has at most 300 trainees" {
  var state = State {}
  for i in 1..=301 {
    expect broken_rule(state, "chief", next => next.roster.insert("{i}", Trainee { name: "{i}" }))
      == if i <= 300 { none } else { some("An exam can have at most 300 trainees.") }
    state.roster.insert("{i}", Trainee { name: "{i}" })
  }
}

const name_rule = "a new name is readable, and isn't taken"

test "no trainee or station is added under a name that's taken or unreadable" {
  for (trainee, station) in [("ANN\u{200b}", " knots"), ("\u{200b}", "Rope\nwork")] {
    expect broken_rule(with_ann_ready(), "chief", state => {
      state.roster.insert("new", Trainee { name: trainee })
    }) == name_rule

    expect broken_rule(with_ann_ready(), "chief", state => {
      state.stations.insert("new", Station { ..knots_station(), name: station })
    }) == name_rule
  }

  for name in ["tier\u{200b}", "\u{200b}"] {
    station = Station { ..knots_station(), roles: [Role { name }, knots_station().roles[0]] }
    expect broken_rule(State {}, "chief", state => state.stations.insert("new", station))
      == name_rule
  }
}

test "an old record is moved even if its name would now be refused" {
  for name in ["Ann\u{200b}", "\u{200b}"] {
    var before = with_ann_ready()
    before.old_records.insert("twin", OldRecord { name })
    expect broken_rule(before, "", state => upgrade.move_record(edit state, "twin")) is none
  }
}
