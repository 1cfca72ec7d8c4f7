// Earlier releases kept all of a trainee's turns in the trainee's own row. At startup, each such
// record is moved to the tables that the rest of the program reads.
import server/rules
import ./names { Name }
import ./state { database, State }
import ./station { RestMinutes }
import ./trainee { Trainee }
import ./turns { Duty, Ending, Skill, Turn }

pub data OldTurn {
  crew: Text,
  evaluator: Text,
  skill: Skill,
  duty: Duty,
  called_at: Moment,
  rest_minutes: RestMinutes,
  ending: Ending? = none,
}

fn OldTurn.turn(self) -> Turn {
  OldTurn { evaluator, skill, duty, called_at, rest_minutes, ending, .. } = self
  Turn { evaluator, skill, duty, called_at, rest_minutes, ending }
}

pub data OldRecord { name: Name, is_present: Bool = true, turns: List<OldTurn> = [] }

// Each record is a change of its own, so that none is too large, and a crash loses nothing.
pub fn run() {
  for id in database.state().old_records.all().keys() {
    database.change(rules.no_caller(), (state, _) => move_record(edit state, id))
  }
}

pub fn move_record(edit state: State, id: Str) {
  record = state.old_records.get(id) else panic("each record is moved once")
  for done, each in record.turns {
    invariant state.turns.rows.count_in(:under(id))
      == (old state).turns.rows.count_in(:under(id)) + done
    invariant every i in 0..done {
      state.turns.rows.row((id, record.turns[i].crew)) == record.turns[i].turn()
    }

    invariant every trainee: Text, crew: Text {
      identical(state.turns.rows.row((trainee, crew)), (old state).turns.rows.row((trainee, crew)))
        or (trainee == id and (old state).turns.rows.row((trainee, crew)) is none)
    }

    state.turns.restore(id, each.crew, each.turn())
  }

  state.roster.insert(id, Trainee { name: record.name, is_present: record.is_present })
  state.old_records.remove(id)
}
