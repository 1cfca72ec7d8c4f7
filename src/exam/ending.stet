// Ending a crew, by a report on its checklists or by calling it off.
part of exam

// Grades the crew's checklists, and sends everyone in it to rest.
pub fn report(edit state: State, tx: Tx, id: Str, sheets: [Sheet]) {
  // A report is taken if it's proper and comes from the crew's evaluator, and is saved as it came.
  claim succeeds
    == ((old state).crews.row(id) is some(was)
      and was.is_out()
      and was.evaluator == tx.user_id
      and is_proper_report(sheets, old state, id, was))
  claim if succeeds {
    state.crews.row(id)?.status is some(:reported(saved)) and saved == sheets
  }

  crew = crew_still_out(state, id)
  if crew.evaluator != tx.user_id {
    fail error.forbidden("only a crew's own evaluator reports on it", code: "not_yours")
  }

  station = state.station_of(crew)
  var finishes = List<Finish>()
  for position, role in station.roles {
    invariant finishes.size == position and every i, finish in finishes {
      is_earned(finish, station.roles[i], state.turns.turn_in(crew.trainees[i], id).duty, sheets)
    }

    invariant every i in 0..position {
      if is_assessed(state, id, crew, i) { has_proper_sheet(sheets, station, station.roles[i]) }
    }

    invariant finishes.count(finish => finish is :graded(_))
      == range_list(0, position).count(i => is_assessed(state, id, crew, i))

    duty = state.turns.turn_in(crew.trainees[position], id).duty
    finishes.push(finish_for(station, role, duty, sheets))
  }

  error.check(
    sheets.size == finishes.count(finish => finish is :graded(_)),
    "send one checklist for each assessed role, and no others",
    code: "extra_checklist",
  )

  release(edit state, tx, id, crew, finishes)
  state.crews.put(id, Crew { ..crew, status: :reported(sheets) })
}

// There's a proper checklist for each assessed role, and there are no others.
spec fn is_proper_report(sheets: [Sheet], state: State, id: Str, crew: Crew) -> Bool {
  station = state.stations.row(crew.station) else return false
  sheets.size == range_list(0, station.roles.size).count(i => is_assessed(state, id, crew, i))
    and every i, role in station.roles {
      if is_assessed(state, id, crew, i) { has_proper_sheet(sheets, station, role) }
    }
}

spec fn is_assessed(state: State, id: Str, crew: Crew, role: Int) -> Bool {
  trainee = crew.trainees.get(role) else return false
  state.turns.rows.row((trainee, id))?.duty is some(:assessed)
}

// The role's checklist has a mark for each step, and names a partner just if a step was spoiled.
spec fn has_proper_sheet(sheets: [Sheet], station: Station, role: Role) -> Bool {
  sheets.first_where(each => each.role == role.name) is some(sheet)
    and sheet.marks.size == role.checklist.size
    and match sheet.partner {
      none => not sheet.marks.has(:spoiled)
      some(partner) => sheet.marks.has(:spoiled)
        and partner != role.name
        and any other in station.roles { other.name == partner }
    }
}

// How the turn in this role ends. Fails if the role is assessed, and has no proper checklist.
fn finish_for(station: Station, role: Role, duty: Duty, sheets: [Sheet]) -> Finish {
  claim succeeds == (duty is :helper or has_proper_sheet(sheets, station, role))
  claim if succeeds { is_earned(result, role, duty, sheets) }

  if duty is :helper { return :helped }

  sheet = sheets.first_where(each => each.role == role.name)
    else fail error.bad_request("an assessed role has no checklist", code: "missing_checklist")
  if sheet.marks.size != role.checklist.size {
    fail error.bad_request("a checklist needs one mark for each step", code: "wrong_mark_count")
  }

  error.check(
    (sheet.partner is not none) == sheet.marks.has(:spoiled),
    "name a partner if a step was spoiled, and only then",
    code: "bad_partner",
  )

  if sheet.partner is some(partner) {
    error.check(
      partner != role.name and station.roles.any(other => other.name == partner),
      "the partner has to be another role in the crew",
      code: "bad_partner",
    )
  }

  :graded(grading.grade(role, sheet.marks))
}

spec fn is_earned(finish: Finish, role: Role, duty: Duty, sheets: [Sheet]) -> Bool {
  if duty is :helper { return finish is :helped }

  sheets.first_where(each => each.role == role.name) is some(sheet)
    and sheet.marks.size == role.checklist.size
    and finish == :graded(grading.grade(role, sheet.marks))
}

// Ends a crew with no results. Its trainees still rest, since they may have begun the work.
pub fn call_off(edit state: State, tx: Tx, id: Str) {
  claim succeeds
    == ((old state).crews.row(id) is some(was)
      and was.is_out()
      and (was.evaluator == tx.user_id or tx.role >= chief_role))
  claim if succeeds { state.crews.row(id)?.status is some(:called_off) }

  crew = crew_still_out(state, id)
  if crew.evaluator != tx.user_id and tx.role < chief_role { fail error.forbidden() }

  release(edit state, tx, id, crew, List<Finish>.filled(crew.trainees.size, :called_off))
  state.crews.put(id, Crew { ..crew, status: :called_off })
}

// Ends each trainee's turn as `finishes` says, which starts their rest.
fn release(edit state: State, tx: Tx, id: Str, crew: Crew, finishes: [Finish]) {
  posts.note_leaving(edit state, tx, crew)
  tries = state.station_of(crew).tries
  for position, finish in finishes {
    invariant position <= crew.trainees.size
    invariant every i in 0..position {
      state.turns.is_finished_from(
        (old state).turns,
        crew.trainees[i],
        id,
        finishes[i],
        tries,
        tx.now,
      )
    }

    invariant every other: Text, each: Text {
      identical(state.turns.rows.row((other, each)), (old state).turns.rows.row((other, each)))
        or (each == id and any i in 0..position { crew.trainees[i] == other })
    }

    invariant every other: Text, skill: Skill {
      state.turns.tries_on_record(other, skill) == (old state).turns.tries_on_record(other, skill)
        or any i in 0..position { crew.trainees[i] == other }
    }

    // allow(slow-guard): The loop is one lookup of a row by its key, and a crew has at most six. It
    // can't be proved of data that an earlier release saved, so it stays as a check.
    state.turns.finish(crew.trainees[position], id, finish, tries, tx.now)
  }
}
