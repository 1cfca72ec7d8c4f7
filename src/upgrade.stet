// Earlier releases kept all of a trainee's turns in the trainee's own row. At startup, each such
// record is moved to the tables that the rest of the program reads.
import server/rules
import ./state { database, State }
import ./station { Name, RestMinutes }
import ./trainee { Trainee }
import ./turns { Duty, Ending, Skill, Turn }

pub data OldTurn {
  crew: Text,
  evaluator: Text,
  skill: Skill,
  duty: Duty,
  called_at: Moment,
  rest_minutes: RestMinutes,
  ending: Ending? = none,
}

pub data OldRecord { name: Name, is_present: Bool = true, turns: List<OldTurn> = [] }

// Each record is a change of its own, so that none is too large, and a crash loses nothing.
pub fn run() {
  for id in database.state().old_records.all().keys() {
    database.change(rules.no_caller(), (state, _) => move_record(edit state, id))
  }
}

pub fn move_record(edit state: State, id: Str) {
  record = state.old_records.get(id) else panic("each record is moved once")
  for each in record.turns {
    OldTurn { crew, evaluator, skill, duty, called_at, rest_minutes, ending } = each
    state.turns.restore(id, crew, Turn { evaluator, skill, duty, called_at, rest_minutes, ending })
  }

  state.roster.insert(id, Trainee { name: record.name, is_present: record.is_present })
  state.old_records.remove(id)
}
