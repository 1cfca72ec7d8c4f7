// Calling a crew at one station. dispatch.stet chooses the station, and queue.stet the trainees.
part of exam

// The station has room, and some crew that could be called there would assess somebody.
pub spec fn could_serve(state: State, station_id: Str, evaluator: Str, now: Moment) -> Bool {
  station = state.stations.row(station_id) else return false
  lane = Lane { station_id, station, evaluator }
  state.has_room_on_record(station_id, station) and any ids: List<Text> {
    lane.could_call(ids, state, now) and lane.assessed_count(ids, state) > 0
  }
}

// Calls the best crew for the evaluator who is making this change, and returns its id.
pub fn call_crew(edit state: State, edit tx: Tx, station_id: Str, evaluator_name: Str) -> Text? {
  spec is_busy = any id: Text {
    (old state).crews.row(id) is some(crew) and crew.is_out() and crew.evaluator == (old tx).user_id
  }

  claim fails == ((old state).stations.row(station_id) is none or is_busy)

  // The crew is at the station that was asked for, and assesses somebody.
  claim if succeeds and result is some(called) {
    state.crews.row(called) is some(saved)
      and saved.station == station_id
      and (old state).stations.row(station_id) is some(asked)
      and Lane { station_id, station: asked, evaluator: (old tx).user_id }.assessed_count(
        saved.trainees,
        old state,
      ) > 0
  }

  // At a station with room, the evaluator isn't turned away while a crew could be formed, and no
  // crew would assess more.
  claim if succeeds
      and (old state).stations.row(station_id) is some(asked)
      and (old state).has_room_on_record(station_id, asked) {
    at = Lane { station_id, station: asked, evaluator: (old tx).user_id }
    every rival: List<Text> {
      if at.could_call(rival, old state, (old tx).now) and at.assessed_count(rival, old state) > 0 {
        result is some(called)
          and state.crews.row(called) is some(saved)
          and saved.is_out()
          and at.assessed_count(saved.trainees, old state) >= at.assessed_count(rival, old state)
      }
    }
  }

  station = error.found(state.stations.get(station_id))
  check_has_no_crew(state, tx.user_id)

  lane = Lane { station_id, station, evaluator: tx.user_id }
  trainees = try crew_on_offer(state, lane, tx.now)
  id = tx.new_id()
  for role, trainee_id in trainees {
    invariant every i in 0..role {
      state.turns.is_called_from(
        (old state).turns,
        trainees[i],
        id,
        tx.user_id,
        lane.skill(i),
        lane.station,
        tx.now,
      )
    }

    invariant every other: Text, each: Text {
      identical(state.turns.rows.row((other, each)), (old state).turns.rows.row((other, each)))
        or (each == id and any i in 0..role { trainees[i] == other })
    }

    invariant every other: Text, skill: Skill {
      state.turns.tries_on_record(other, skill) == (old state).turns.tries_on_record(other, skill)
    }

    // The seats so far went to others, so this trainee's record is still as the queue saw it.
    spec skill = lane.skill(role)
    prove (old state).turns.is_rested_on_record(trainee_id, tx.now)
    prove every each: Text {
      identical(
        state.turns.rows.row((trainee_id, each)),
        (old state).turns.rows.row((trainee_id, each)),
      )
    }

    prove state.turns.has_pass_on_record(trainee_id, skill)
      == (old state).turns.has_pass_on_record(trainee_id, skill)
    prove state.turns.has_failure_on_record(trainee_id, tx.user_id, skill)
      == (old state).turns.has_failure_on_record(trainee_id, tx.user_id, skill)
    prove state.turns.duty_on_record(trainee_id, skill, lane.station, tx.user_id)
      == (old state).turns.duty_on_record(trainee_id, skill, lane.station, tx.user_id)
    state.turns.call(trainee_id, id, lane.evaluator, lane.skill(role), lane.station, tx.now)
  }

  crew = Crew {
    station: station_id,
    evaluator: tx.user_id,
    evaluator_name,
    called_at: tx.now,
    trainees,
  }

  state.crews.insert(id, crew)
  posts.note_call(edit state, tx, evaluator_name, station_id)
  id
}

pub fn check_has_no_crew(state: State, evaluator: Str) {
  if state.has_crew_out(evaluator) {
    fail error.conflict("your last crew is still out", code: "crew_out")
  }
}

// The trainees that `call_crew` would call now.
pub fn crew_on_offer(state: State, lane: Lane, now: Moment) -> List<Text>? {
  if state.has_room(lane.station_id, lane.station) {
    queue.next_crew(state, lane, now)
  } else {
    none
  }
}
