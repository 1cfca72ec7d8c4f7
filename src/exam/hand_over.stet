// Handing a crew that's out to another evaluator.
part of exam

// Gives a crew that's out to another evaluator, who goes on as if they had called it.
pub fn hand_over(edit state: State, tx: Tx, id: Str, to: Member) {
  claim succeeds
    == (tx.role >= chief_role
      and not to.disabled
      and (old state).crews.row(id) is some(was)
      and was.is_out()
      and could_take(old state, id, was, to.id))
  claim if fails { identical(state, old state) }

  // The crew is the new evaluator's, and no crew changes in any other way.
  claim if succeeds and (old state).crews.row(id) is some(was) {
    state.crews.row(id) == Crew { ..was, evaluator: to.id, evaluator_name: to.name }
      and state.crews.differs_only_at((old state).crews, id)
  }

  // It uses no try, and no turn gains or loses an ending, which is both its result and its rest.
  claim every trainee: Text, skill: Skill {
    state.turns.tries_on_record(trainee, skill) == (old state).turns.tries_on_record(trainee, skill)
  }

  claim every trainee: Text, each: Text {
    state.turns.rows.row((trainee, each))?.ending
      == (old state).turns.rows.row((trainee, each))?.ending
  }

  if tx.role < chief_role { fail error.forbidden() }
  crew = crew_still_out(state, id)
  if to.disabled {
    fail error.conflict("that evaluator is disabled", code: "disabled")
  }

  if state.has_crew_out(to.id) {
    fail error.conflict("that evaluator has a crew out", code: "crew_out")
  }

  if crew.trainees.any(trainee => state.turns.is_retest_of(trainee, id, to.id)) {
    fail error.conflict(
      "the crew has a retest of that evaluator's own failure",
      code: "needs_other_evaluator",
    )
  }

  for done, trainee in crew.trainees {
    invariant every i in 0..done {
      (old state).turns.rows.row((crew.trainees[i], id)) is some(was)
        and was.ending is none
        and state.turns.rows.row((crew.trainees[i], id)) == Turn { ..was, evaluator: to.id }
    }

    invariant every other: Text, each: Text {
      identical(state.turns.rows.row((other, each)), (old state).turns.rows.row((other, each)))
        or (each == id and any i in 0..done { crew.trainees[i] == other })
    }

    invariant every other: Text, skill: Skill {
      state.turns.tries_on_record(other, skill) == (old state).turns.tries_on_record(other, skill)
    }

    // allow(slow-guard): The loop is one lookup of a row by its key, and a crew has at most six. It
    // can't be proved of data that an earlier release saved, so it stays as a check.
    state.turns.hand_over(trainee, id, to.id)
  }

  state.crews.put(id, Crew { ..crew, evaluator: to.id, evaluator_name: to.name })
  posts.note_hand_over(edit state, tx, crew, to)
}

// They have no crew out, and have failed nobody in a role that this crew assesses them in.
spec fn could_take(state: State, id: Str, crew: Crew, evaluator: Str) -> Bool {
  (every other: Text {
    if state.crews.row(other) is some(theirs) and theirs.is_out() { theirs.evaluator != evaluator }
  })
    and every trainee in crew.trainees {
      if state.turns.rows.row((trainee, id)) is some(turn) and turn.duty is :assessed {
        not state.turns.has_failure_on_record(trainee, evaluator, turn.skill)
      }
    }
}
