// The stored data, and the rules that every change to it has to pass.
import unicode
import server/saved_state { Tx }
import server/store
import ./crew { Crew }
import ./station { Station }
import ./trainee { Trainee }
import ./turn_rules { Change }

pub const chief_role = 1

const max_stations = 30
const max_trainees = 300

pub data StationIndexes { name: store.Index<Text> }

pub StationIndexes is store.Indexes<Text, Station> {
  fn add_keys(edit self, _id: Text, station: Station) {
    @name.add_unique(unicode.name_key(station.name))
  }
}

pub data TraineeIndexes { name: store.Index<Text> }

pub TraineeIndexes is store.Indexes<Text, Trainee> {
  fn add_keys(edit self, _id: Text, trainee: Trainee) {
    @name.add_unique(unicode.name_key(trainee.name))
  }
}

pub data CrewIndexes {
  station: store.Index<Text>,
  out_with_evaluator: store.Index<Text>,
  out_with_trainee: store.Index<Text>,
}

// The store refuses any change that would put an evaluator or a trainee in two crews at once.
pub CrewIndexes is store.Indexes<Text, Crew> {
  fn add_keys(edit self, _id: Text, crew: Crew) {
    claim every id: Text {
      @station.has(id) == ((old @station).has(id) or id == crew.station)
    }

    claim every id: Text {
      @out_with_evaluator.has(id)
        == ((old @out_with_evaluator).has(id) or (crew.is_out() and id == crew.evaluator))
    }

    @station.add(crew.station)
    if crew.is_out() {
      @out_with_evaluator.add_unique(crew.evaluator)
      for trainee in crew.trainees { @out_with_trainee.add_unique(trainee) }
    }
  }
}

// The station at which an evaluator last asked for a crew, and when they last asked or reported.
pub data Post { station: Text, evaluator_name: Text, last_seen: Moment }

pub type State {
  pub stations: store.Table<Text, Station, store.InMemory, StationIndexes> = store.Table(),
  pub trainees: store.Table<Text, Trainee, store.InMemory, TraineeIndexes> = store.Table(),
  pub crews: store.Table<Text, Crew, store.InMemory, CrewIndexes> = store.Table(),
  pub posts: store.Table<Text, Post> = store.Table(),  // by evaluator
}

pub State is store.Tables

pub fn State.is_station_used(self, id: Str) -> Bool {
  claim result == any crew: Text { @crews.row(crew)?.station == id }

  @crews.count_by(it => it.station, id) > 0
}

pub fn State.has_crew_out(self, evaluator: Str) -> Bool {
  @crews.count_by(it => it.out_with_evaluator, evaluator) > 0
}

pub fn State.station_of(self, crew: Crew) -> Station {
  @stations.get(crew.station) else panic("a crew's station is kept")
}

pub fn State.trainee_in(self, crew: Crew, role: Int) -> Trainee {
  @trainees.get(crew.trainees[role]) else panic("a crew's trainees are kept")
}

fn State.current_crew_of(self, trainee: Str) -> Text? {
  @trainees.get(trainee)?.current_turn()?.crew
}

// Every trainee who was there before still is, with the turns that they had.
pub spec fn State.keeps_turns_of(self, before: State) -> Bool {
  every id: Text {
    if before.trainees.row(id) is some(was) {
      @trainees.row(id) is some(now) and now.keeps_turns_of(was)
    }
  }
}

// A crew that's out has a trainee in each of its station's roles, whose open turn is that seat.
spec fn State.fills_every_seat(self) -> Bool {
  every id: Text {
    if @crews.row(id) is some(crew) and crew.is_out() {
      @stations.row(crew.station) is some(station)
        and crew.trainees.size == station.roles.size
        and every role, trainee in crew.trainees {
          @trainees.row(trainee)?.current_turn() is some(turn)
            and (turn.crew, turn.skill.station, turn.skill.role) == (id, crew.station, role)
        }
    }
  }
}

// Nobody is kept busy by a crew that has ended, or that they aren't in.
spec fn State.strands_nobody(self) -> Bool {
  every id: Text {
    if @trainees.row(id)?.current_turn() is some(turn) {
      @crews.row(turn.crew) is some(crew)
        and crew.is_out()
        and crew.trainees.get(turn.skill.role) == id
    }
  }
}

// This holds of a new exam, and `rules` has every change prove that it still does.
spec fn State.is_valid(self) -> Bool { @fills_every_seat() and @strands_nobody() }

pub proof fn new_state_is_valid() { claim State {}.is_valid() }

pub const database = saved_state.Database<State>.new()

pub State is saved_state.Stored {
  keeps_members = true

  fn rules(before: State, after: State, edit tx: Tx) {
    // A new table won't compile until it's listed here.
    State { stations, trainees, crews, posts: _ } = after

    by_chief = stations.all_changes(before.stations, (_, _, _) => tx.role >= chief_role)
    tx.guard_rule("only the chief sets up stations", by_chief)

    // Turns refer to a station's roles by position, and were graded by its checklists.
    is_fixed = stations.all_changes(before.stations, (id, old_station, _) => {
      old_station is none or not before.is_station_used(id)
    })

    kept_fixed = tx.keeps_rule("a station stays as it is once it has had a crew", is_fixed)
    proved require kept_fixed

    own_crews = crews.all_new_values(before.crews, crew => crew.evaluator, id => id == tx.user_id)
    kept_own = tx.keeps_rule("evaluators call their own crews", own_crews)
    proved require kept_own

    is_final = crews.all_changes(before.crews, (_, old_crew, new_crew) => {
      was = old_crew else return true
      now = new_crew else return false
      was.is_out()
        and now == Crew { ..was, status: now.status }
        and (now.status is not :reported(_) or was.evaluator == tx.user_id)
    })

    kept_final = tx.keeps_rule("a crew ends once, and only its evaluator reports on it", is_final)
    proved require kept_final

    // A Trainee's own claims would mean little if a record could be swapped for a blank one.
    keeps_turns = trainees.all_changes(before.trainees, (_, old_trainee, new_trainee) => {
      was = old_trainee else return true
      now = new_trainee else return was.turns.is_empty()
      now.keeps_turns_of(was)
    })

    kept_turns = tx.keeps_rule("a turn is never lost, and changes only by ending", keeps_turns)
    proved require kept_turns

    change = Change { before, after, user: tx.user_id, now: tx.now }
    begin_fairly = trainees.all_changes(before.trainees, (id, old_trainee, new_trainee) => {
      now = new_trainee else return true
      was = old_trainee else return now.turns.is_empty()
      change.begins_fairly(id, was, now)
    })

    kept_begin =
      tx.keeps_rule("a turn begins as a seat in a crew that's being called", begin_fairly)
    proved require kept_begin

    // Otherwise a report could be saved that none of the rules about turns had looked at.
    begin_out = crews.all_changes(before.crews, (_, old_crew, new_crew) => {
      old_crew is not none or new_crew?.status is some(:out)
    })

    kept_out = tx.keeps_rule("a new crew is out", begin_out)
    proved require kept_out

    // Either side can break this rule, so both are looked at.
    turns_match = crews.all_changes(before.crews, (id, _, new_crew) => {
      crew = new_crew else return true
      crew.trainees.all(each => (after.current_crew_of(each) == id) == crew.is_out())
    })

    crews_match = trainees.all_changes(before.trainees, (id, old_trainee, _) => {
      crew_id = old_trainee?.current_turn()?.crew else return true
      crew = crews.get(crew_id) else return false
      (after.current_crew_of(id) == crew_id) == crew.is_out()
    })

    tx.guard_rule("a crew's trainees are busy for as long as it's out", turns_match and crews_match)

    end_fairly = trainees.all_changes(before.trainees, (_, old_trainee, new_trainee) => {
      (some(was), some(now)) = (old_trainee, new_trainee) else return true
      change.ends_fairly(was, now)
    })

    tx.guard_rule("a turn ends when it's reported, with the outcome that it earned", end_fairly)

    tx.guard_rule(
      "there are at most 30 stations",
      stations.size() <= max_stations,
      message: "An exam can have at most 30 stations.",
    )

    tx.guard_rule(
      "there are at most 300 trainees",
      trainees.size() <= max_trainees,
      message: "An exam can have at most 300 trainees.",
    )

    // Only the tests that break a rule on purpose skip these, as package.stet makes sure.
    if not tx.skips_proof {
      proved require if before.is_valid() { after.is_valid() }
      proved require if before.is_valid() { turns_match and crews_match }
      proved require if before.is_valid() { end_fairly }
    }
  }
}
