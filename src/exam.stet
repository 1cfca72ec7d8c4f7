// The changes that run the exam.
import error
import server/members { Member }
import server/saved_state { Tx }
import ./crew { Crew, Sheet }
import ./grading
import ./outlook { Forecast }
import ./queue { Lane }
import ./state { chief_role, Post, State }
import ./station { Role, Station }
import ./turns { Duty, Finish, Skill, Turn }

// The station has room, and some crew that could be called there would assess somebody.
pub spec fn could_serve(state: State, station_id: Str, evaluator: Str, now: Moment) -> Bool {
  station = state.stations.row(station_id) else return false
  lane = Lane { station_id, station, evaluator }
  state.has_room_on_record(station_id, station) and any ids: List<Text> {
    lane.could_call(ids, state, now) and lane.assessed_count(ids, state) > 0
  }
}

// Calls the best crew for the evaluator who is making this change, and returns its id.
pub fn call_crew(edit state: State, edit tx: Tx, station_id: Str, evaluator_name: Str) -> Text? {
  spec is_busy = any id: Text {
    (old state).crews.row(id) is some(crew) and crew.is_out() and crew.evaluator == (old tx).user_id
  }

  claim fails == ((old state).stations.row(station_id) is none or is_busy)

  // The crew is at the station that was asked for, and assesses somebody.
  claim if succeeds and result is some(called) {
    state.crews.row(called) is some(saved)
      and saved.station == station_id
      and (old state).stations.row(station_id) is some(asked)
      and Lane { station_id, station: asked, evaluator: (old tx).user_id }.assessed_count(
        saved.trainees,
        old state,
      ) > 0
  }

  // At a station with room, the evaluator isn't turned away while a crew could be formed, and no
  // crew would assess more.
  claim if succeeds
      and (old state).stations.row(station_id) is some(asked)
      and (old state).has_room_on_record(station_id, asked) {
    at = Lane { station_id, station: asked, evaluator: (old tx).user_id }
    every rival: List<Text> {
      if at.could_call(rival, old state, (old tx).now) and at.assessed_count(rival, old state) > 0 {
        result is some(called)
          and state.crews.row(called) is some(saved)
          and saved.is_out()
          and at.assessed_count(saved.trainees, old state) >= at.assessed_count(rival, old state)
      }
    }
  }

  station = error.found(state.stations.get(station_id))
  check_has_no_crew(state, tx.user_id)

  lane = Lane { station_id, station, evaluator: tx.user_id }
  chosen = crew_on_offer(state, lane, tx.now)
  state.posts.put(tx.user_id, Post { stations: [station_id], evaluator_name, last_seen: tx.now })
  trainees = try chosen
  id = tx.new_id()
  for role, trainee_id in trainees {
    invariant every i in 0..role {
      state.turns.is_called_from(
        (old state).turns,
        trainees[i],
        id,
        tx.user_id,
        lane.skill(i),
        lane.station,
        tx.now,
      )
    }

    invariant every other: Text, each: Text {
      identical(state.turns.rows.row((other, each)), (old state).turns.rows.row((other, each)))
        or (each == id and any i in 0..role { trainees[i] == other })
    }

    invariant every other: Text, skill: Skill {
      state.turns.tries_on_record(other, skill) == (old state).turns.tries_on_record(other, skill)
    }

    // The seats so far went to others, so this trainee's record is still as the queue saw it.
    spec skill = lane.skill(role)
    prove (old state).turns.is_rested_on_record(trainee_id, tx.now)
    prove every each: Text {
      identical(
        state.turns.rows.row((trainee_id, each)),
        (old state).turns.rows.row((trainee_id, each)),
      )
    }

    prove state.turns.has_pass_on_record(trainee_id, skill)
      == (old state).turns.has_pass_on_record(trainee_id, skill)
    prove state.turns.has_failure_on_record(trainee_id, tx.user_id, skill)
      == (old state).turns.has_failure_on_record(trainee_id, tx.user_id, skill)
    prove state.turns.duty_on_record(trainee_id, skill, lane.station, tx.user_id)
      == (old state).turns.duty_on_record(trainee_id, skill, lane.station, tx.user_id)
    state.turns.call(trainee_id, id, lane.evaluator, lane.skill(role), lane.station, tx.now)
  }

  crew = Crew {
    station: station_id,
    evaluator: tx.user_id,
    evaluator_name,
    called_at: tx.now,
    trainees,
  }

  state.crews.insert(id, crew)
  state.handed_at.remove(tx.user_id)
  id
}

pub fn check_has_no_crew(state: State, evaluator: Str) {
  if state.has_crew_out(evaluator) {
    fail error.conflict("your last crew is still out", code: "crew_out")
  }
}

// The trainees that `call_crew` would call now.
pub fn crew_on_offer(state: State, lane: Lane, now: Moment) -> List<Text>? {
  if state.has_room(lane.station_id, lane.station) {
    queue.next_crew(state, lane, now)
  } else {
    none
  }
}

// Says why `call_crew` has just found no crew for the evaluator, and saves when they're due back.
pub fn put_off(edit state: State, tx: Tx, station_id: Str) -> Forecast {
  station = error.found(state.stations.get(station_id))
  forecast = outlook.forecast(state, Lane { station_id, station, evaluator: tx.user_id }, tx.now)
  _ = state.posts.update(tx.user_id, post => post.ready_at = forecast.ready_at)
  forecast
}

spec fn is_assessed(state: State, id: Str, crew: Crew, role: Int) -> Bool {
  trainee = crew.trainees.get(role) else return false
  state.turns.rows.row((trainee, id))?.duty is some(:assessed)
}

// The role's checklist has a mark for each step, and names a partner just if a step was spoiled.
spec fn has_proper_sheet(sheets: [Sheet], station: Station, role: Role) -> Bool {
  sheets.first_where(each => each.role == role.name) is some(sheet)
    and sheet.marks.size == role.checklist.size
    and match sheet.partner {
      none => not sheet.marks.has(:spoiled)
      some(partner) => sheet.marks.has(:spoiled)
        and partner != role.name
        and any other in station.roles { other.name == partner }
    }
}

// There's a proper checklist for each assessed role, and there are no others.
spec fn is_proper_report(sheets: [Sheet], state: State, id: Str, crew: Crew) -> Bool {
  station = state.stations.row(crew.station) else return false
  sheets.size == range_list(0, station.roles.size).count(i => is_assessed(state, id, crew, i))
    and every i, role in station.roles {
      if is_assessed(state, id, crew, i) { has_proper_sheet(sheets, station, role) }
    }
}

// Grades the crew's checklists, and sends everyone in it to rest.
pub fn report(edit state: State, tx: Tx, id: Str, sheets: [Sheet]) {
  // A report is taken if it's proper and comes from the crew's evaluator, and is saved as it came.
  claim succeeds
    == ((old state).crews.row(id) is some(was)
      and was.is_out()
      and was.evaluator == tx.user_id
      and is_proper_report(sheets, old state, id, was))
  claim if succeeds {
    state.crews.row(id)?.status is some(:reported(saved)) and saved == sheets
  }

  crew = crew_still_out(state, id)
  if crew.evaluator != tx.user_id {
    fail error.forbidden("only a crew's own evaluator reports on it", code: "not_yours")
  }

  station = state.station_of(crew)
  var finishes = List<Finish>()
  for position, role in station.roles {
    invariant finishes.size == position and every i, finish in finishes {
      is_earned(finish, station.roles[i], state.turns.turn_in(crew.trainees[i], id).duty, sheets)
    }

    invariant every i in 0..position {
      if is_assessed(state, id, crew, i) { has_proper_sheet(sheets, station, station.roles[i]) }
    }

    invariant finishes.count(finish => finish is :graded(_))
      == range_list(0, position).count(i => is_assessed(state, id, crew, i))

    duty = state.turns.turn_in(crew.trainees[position], id).duty
    finishes.push(finish_for(station, role, duty, sheets))
  }

  error.check(
    sheets.size == finishes.count(finish => finish is :graded(_)),
    "send one checklist for each assessed role, and no others",
    code: "extra_checklist",
  )

  release(edit state, tx, id, crew, finishes)
  state.crews.put(id, Crew { ..crew, status: :reported(sheets) })
}

// Ends a crew with no results. Its trainees still rest, since they may have begun the work.
pub fn call_off(edit state: State, tx: Tx, id: Str) {
  claim succeeds
    == ((old state).crews.row(id) is some(was)
      and was.is_out()
      and (was.evaluator == tx.user_id or tx.role >= chief_role))
  claim if succeeds { state.crews.row(id)?.status is some(:called_off) }

  crew = crew_still_out(state, id)
  if crew.evaluator != tx.user_id and tx.role < chief_role { fail error.forbidden() }

  release(edit state, tx, id, crew, List<Finish>.filled(crew.trainees.size, :called_off))
  state.crews.put(id, Crew { ..crew, status: :called_off })
}

// They have no crew out, and have failed nobody in a role that this crew assesses them in.
spec fn could_take(state: State, id: Str, crew: Crew, evaluator: Str) -> Bool {
  (every other: Text {
    if state.crews.row(other) is some(theirs) and theirs.is_out() { theirs.evaluator != evaluator }
  })
    and every trainee in crew.trainees {
      if state.turns.rows.row((trainee, id)) is some(turn) and turn.duty is :assessed {
        not state.turns.has_failure_on_record(trainee, evaluator, turn.skill)
      }
    }
}

// Gives a crew that's out to another evaluator, who goes on as if they had called it.
pub fn hand_over(edit state: State, tx: Tx, id: Str, to: Member) {
  claim succeeds
    == (tx.role >= chief_role
      and not to.disabled
      and (old state).crews.row(id) is some(was)
      and was.is_out()
      and could_take(old state, id, was, to.id))
  claim if fails { identical(state, old state) }

  // The crew is the new evaluator's, and no crew changes in any other way.
  claim if succeeds and (old state).crews.row(id) is some(was) {
    state.crews.row(id) == Crew { ..was, evaluator: to.id, evaluator_name: to.name }
      and state.crews.differs_only_at((old state).crews, id)
  }

  // It uses no try, and no turn gains or loses an ending, which is both its result and its rest.
  claim every trainee: Text, skill: Skill {
    state.turns.tries_on_record(trainee, skill) == (old state).turns.tries_on_record(trainee, skill)
  }

  claim every trainee: Text, each: Text {
    state.turns.rows.row((trainee, each))?.ending
      == (old state).turns.rows.row((trainee, each))?.ending
  }

  if tx.role < chief_role { fail error.forbidden() }
  crew = crew_still_out(state, id)
  if to.disabled {
    fail error.conflict("that evaluator is disabled", code: "disabled")
  }

  if state.has_crew_out(to.id) {
    fail error.conflict("that evaluator has a crew out", code: "crew_out")
  }

  if crew.trainees.any(trainee => state.turns.is_retest_of(trainee, id, to.id)) {
    fail error.conflict(
      "the crew has a retest of that evaluator's own failure",
      code: "needs_other_evaluator",
    )
  }

  for done, trainee in crew.trainees {
    invariant every i in 0..done {
      (old state).turns.rows.row((crew.trainees[i], id)) is some(was)
        and was.ending is none
        and state.turns.rows.row((crew.trainees[i], id)) == Turn { ..was, evaluator: to.id }
    }

    invariant every other: Text, each: Text {
      identical(state.turns.rows.row((other, each)), (old state).turns.rows.row((other, each)))
        or (each == id and any i in 0..done { crew.trainees[i] == other })
    }

    invariant every other: Text, skill: Skill {
      state.turns.tries_on_record(other, skill) == (old state).turns.tries_on_record(other, skill)
    }

    state.turns.hand_over(trainee, id, to.id)
  }

  state.crews.put(id, Crew { ..crew, evaluator: to.id, evaluator_name: to.name })
  state.handed_at.put(crew.evaluator, crew.station)
  state.handed_at.put(to.id, crew.station)

  note_if_seen(edit state, tx, crew)
  state.posts.put(to.id, Post {
    stations: [crew.station],
    evaluator_name: to.name,
    last_seen: tx.now,
  })
}

// Takes a station out of the exam. Any crews that were called off there still name it.
pub fn remove_station(edit state: State, id: Str) {
  spec is_in_use = any crew_id: Text {
    (old state).crews.row(crew_id) is some(crew)
      and crew.station == id
      and crew.status is :out | :reported(_)
  }

  claim succeeds == ((old state).stations.row(id) is not none and not is_in_use)
  claim if succeeds { state.stations.row(id) is none }
  claim state.stations.differs_only_at((old state).stations, id)

  // No turn or result is lost, and no rest is shortened.
  claim identical(state.turns, (old state).turns), identical(state.crews, (old state).crews)

  station = error.found(state.stations.get(id))
  if state.is_station_in_use(id) {
    fail error.conflict("one of its crews is out or has been reported", code: "in_use")
  }

  if state.has_had_crew_at(id) { state.removed_stations.insert(id, station) }
  state.stations.remove(id)
}

fn crew_still_out(state: State, id: Str) -> Crew {
  crew = error.found(state.crews.get(id))
  if not crew.is_out() {
    fail error.conflict("that crew has already ended", code: "crew_ended")
  }

  crew
}

spec fn is_earned(finish: Finish, role: Role, duty: Duty, sheets: [Sheet]) -> Bool {
  if duty is :helper { return finish is :helped }

  sheets.first_where(each => each.role == role.name) is some(sheet)
    and sheet.marks.size == role.checklist.size
    and finish == :graded(grading.grade(role, sheet.marks))
}

fn finish_for(station: Station, role: Role, duty: Duty, sheets: [Sheet]) -> Finish {
  claim succeeds == (duty is :helper or has_proper_sheet(sheets, station, role))
  claim if succeeds { is_earned(result, role, duty, sheets) }

  if duty is :helper { return :helped }

  sheet = sheets.first_where(each => each.role == role.name)
    else fail error.bad_request("an assessed role has no checklist", code: "missing_checklist")
  if sheet.marks.size != role.checklist.size {
    fail error.bad_request("a checklist needs one mark for each step", code: "wrong_mark_count")
  }

  error.check(
    (sheet.partner is not none) == sheet.marks.has(:spoiled),
    "name a partner if a step was spoiled, and only then",
    code: "bad_partner",
  )

  if sheet.partner is some(partner) {
    error.check(
      partner != role.name and station.roles.any(other => other.name == partner),
      "the partner has to be another role in the crew",
      code: "bad_partner",
    )
  }

  :graded(grading.grade(role, sheet.marks))
}

// The crew is leaving its evaluator, who has been seen just now only if they're the one asking.
fn note_if_seen(edit state: State, tx: Tx, crew: Crew) {
  if tx.user_id == crew.evaluator {
    _ = state.posts.update(crew.evaluator, post => post.last_seen = tx.now)
  }
}

fn release(edit state: State, tx: Tx, id: Str, crew: Crew, finishes: [Finish]) {
  note_if_seen(edit state, tx, crew)
  tries = state.station_of(crew).tries
  for position, finish in finishes {
    invariant position <= crew.trainees.size
    invariant every i in 0..position {
      state.turns.is_finished_from(
        (old state).turns,
        crew.trainees[i],
        id,
        finishes[i],
        tries,
        tx.now,
      )
    }

    invariant every other: Text, each: Text {
      identical(state.turns.rows.row((other, each)), (old state).turns.rows.row((other, each)))
        or (each == id and any i in 0..position { crew.trainees[i] == other })
    }

    invariant every other: Text, skill: Skill {
      state.turns.tries_on_record(other, skill) == (old state).turns.tries_on_record(other, skill)
        or any i in 0..position { crew.trainees[i] == other }
    }

    state.turns.finish(crew.trainees[position], id, finish, tries, tx.now)
  }
}
