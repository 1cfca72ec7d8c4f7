// The stored data, and the rules that every change to it has to pass.
import server/saved_state { Tx }
import server/store
import ./crew { Crew }
import ./names
import ./station { Station }
import ./trainee { Trainee }
import ./turn_rules { Change }
import ./turns { Turn, Turns }
import ./upgrade { OldRecord }

// The first chief's role. A later chief's is higher, so never compare a role with this by `==`.
pub const chief_role = 1

const max_stations = 30
const max_trainees = 300

// The indexes of names aren't unique, since an earlier release may have saved a name twice.
pub data StationIndexes { name: store.Index<Text> }

pub StationIndexes is store.Indexes<Text, Station> {
  fn add_keys(edit self, _id: Text, station: Station) { @name.add(names.key(station.name)) }
}

pub data TraineeIndexes { name: store.Index<Text> }

pub TraineeIndexes is store.Indexes<Text, Trainee> {
  fn add_keys(edit self, _id: Text, trainee: Trainee) { @name.add(names.key(trainee.name)) }
}

pub data CrewIndexes {
  station: store.Index<Text>,
  using_station: store.Index<Text>,  // those that are out or were reported
  evaluator: store.Index<Text>,
  out_at_station: store.Index<Text>,
  out_with_evaluator: store.Index<Text>,
  out_with_trainee: store.Index<Text>,
}

// The store refuses any change that would put an evaluator or a trainee in two crews at once.
pub CrewIndexes is store.Indexes<Text, Crew> {
  fn add_keys(edit self, _id: Text, crew: Crew) {
    claim every id: Text {
      @station.has(id) == ((old @station).has(id) or id == crew.station)
    }

    claim every id: Text {
      @using_station.has(id)
        == ((old @using_station).has(id) or (crew.status is not :called_off and id == crew.station))
    }

    claim every id: Text {
      @out_at_station.has(id)
        == ((old @out_at_station).has(id) or (crew.is_out() and id == crew.station))
    }

    claim every id: Text {
      @out_with_evaluator.has(id)
        == ((old @out_with_evaluator).has(id) or (crew.is_out() and id == crew.evaluator))
    }

    @station.add(crew.station)
    if crew.status is not :called_off { @using_station.add(crew.station) }
    @evaluator.add(crew.evaluator)
    if crew.is_out() {
      @out_at_station.add(crew.station)
      @out_with_evaluator.add_unique(crew.evaluator)
      for trainee in crew.trainees { @out_with_trainee.add_unique(trainee) }
    }
  }
}

// The stations at which an evaluator counts as being, and when they were last seen there.
pub data Post {
  stations: List<Text>,
  evaluator_name: Text,
  last_seen: Moment,
  ready_at: Moment? = none,  // when they were told to come back, if their latest answer said
}

pub Post is store.Row {
  version = 2
  fn upgrade(take old: PostV1) -> Post {
    PostV1 { station, evaluator_name, last_seen, ready_at } = take old
    Post { stations: [station], evaluator_name, last_seen, ready_at }
  }
}

// A Post from the releases in which an evaluator was always at just one station.
data PostV1 { station: Text, evaluator_name: Text, last_seen: Moment, ready_at: Moment? = none }
pub PostV1 is store.Row

pub type State {
  pub stations: store.Table<Text, Station, store.InMemory, StationIndexes> = store.Table(),
  pub removed_stations: store.Table<Text, Station> = store.Table(),  // see `station_of`
  pub roster: store.Table<Text, Trainee, store.InMemory, TraineeIndexes> = store.Table(),
  pub turns: Turns = Turns(),
  pub crews: store.Table<Text, Crew, store.InMemory, CrewIndexes> = store.Table(),
  pub posts: store.Table<Text, Post> = store.Table(),             // by evaluator: see posts.stet
  pub handed_at: store.Table<Text, Text> = store.Table(),         // by evaluator: see posts.stet
  pub old_records: store.Table<Text, OldRecord> = store.Table(),  // empty once the server is up
}

pub State is store.Tables { old_records as "trainees" }

pub fn State.stations_named(self, name: Str) -> Int {
  @stations.count_by(it => it.name, names.key(name))
}

pub fn State.trainees_named(self, name: Str) -> Int {
  @roster.count_by(it => it.name, names.key(name))
}

pub fn State.has_had_crew_at(self, station: Str) -> Bool {
  claim result == any id: Text { @crews.row(id)?.station == station }

  @crews.count_by(it => it.station, station) > 0
}

pub fn State.is_station_in_use(self, station: Str) -> Bool {
  claim result == any id: Text {
    @crews.row(id) is some(crew) and crew.station == station and crew.status is :out | :reported(_)
  }

  @crews.count_by(it => it.using_station, station) > 0
}

pub fn State.has_crew_out(self, evaluator: Str) -> Bool {
  @crews.count_by(it => it.out_with_evaluator, evaluator) > 0
}

// It has no limit, or fewer crews are out there than that.
pub spec fn State.has_room_on_record(self, id: Str, station: Station) -> Bool {
  limit = station.max_crews else return true
  @crews.rows_with(it => it.out_at_station, id).size() < limit
}

pub fn State.has_room(self, id: Str, station: Station) -> Bool {
  claim result == @has_room_on_record(id, station)

  limit = station.max_crews else return true
  @crews.count_by(it => it.out_at_station, id) < limit
}

// A crew that was called off may be at a station that has since been removed. Such a station is
// kept just so that its crews and turns can be read.
pub fn State.station_of(self, crew: Crew) -> Station {
  claim if crew.is_out() {
    @stations.row(crew.station) is some(live) and identical(live, result)
  }

  if crew.status is :called_off and @removed_stations.get(crew.station) is some(removed) {
    return removed
  }

  @stations.get(crew.station) else panic("a crew's station is kept")
}

// The trainees who are present, or else those who are away.
pub fn State.ids_of(self, is_present: Bool) -> List<Text> {
  claim every id: Text {
    if @roster.row(id)?.is_present == is_present { result.has(id) }
  }

  rows = @roster.all().to_list()
  rows.filter(((_, trainee)) => trainee.is_present == is_present).map(((id, _)) => copy id)
}

pub spec fn State.is_ready_on_record(self, trainee: Str, now: Moment) -> Bool {
  @roster.row(trainee) is some(row) and row.is_present and @turns.is_rested_on_record(trainee, now)
}

pub fn State.is_ready(self, trainee: Str, now: Moment) -> Bool {
  claim result == @is_ready_on_record(trainee, now)

  @roster.get(trainee)?.is_present == true and @turns.is_rested(trainee, now)
}

fn State.is_seated(self, trainee: Str, crew: Str) -> Bool {
  @turns.rows.get((trainee, crew)) is some(turn) and turn.ending is none
}

// The crew has another evaluator, and nothing else about it has changed.
fn is_hand_over(was: Crew, now: Crew) -> Bool {
  now.evaluator != was.evaluator
    and now == Crew { ..was, evaluator: now.evaluator, evaluator_name: now.evaluator_name }
}

// A crew that's out has a trainee in each of its station's roles, whose open turn is that seat.
spec fn State.fills_every_seat(self) -> Bool {
  every id: Text {
    if @crews.row(id) is some(crew) and crew.is_out() {
      @stations.row(crew.station) is some(station)
        and crew.trainees.size == station.roles.size
        and every role, trainee in crew.trainees {
          @turns.rows.row((trainee, id)) is some(turn)
            and turn.ending is none
            and (turn.skill.station, turn.skill.role) == (crew.station, role)
        }
    }
  }
}

// Nobody is kept busy by a crew that has ended, or that they aren't in.
spec fn State.strands_nobody(self) -> Bool {
  every trainee: Text, id: Text {
    if @turns.rows.row((trainee, id)) is some(turn) and turn.ending is none {
      @crews.row(id) is some(crew)
        and crew.is_out()
        and crew.trainees.get(turn.skill.role) == trainee
    }
  }
}

// These don't rely on counting crews. Nobody is sent to a closed station, or to one that takes a
// single crew while another is still on it.
spec fn State.crowds_no_station(self, before: State) -> Bool {
  every id: Text, other: Text {
    if before.crews.row(id) is none
        and @crews.row(id) is some(crew)
        and @stations.row(crew.station)?.max_crews is some(limit) {
      limit > 0
        and if other != id
            and @crews.row(other) is some(rival)
            and rival.is_out()
            and rival.station == crew.station {
              limit > 1
            }
    }
  }
}

// This holds of a new exam, and `rules` has every change prove that it still does.
spec fn State.is_valid(self) -> Bool {
  @fills_every_seat() and @strands_nobody() and every id: Text { @old_records.row(id) is none }
}

pub proof fn new_state_is_valid() { claim State {}.is_valid() }

pub const database = saved_state.Database<State>.new()

pub State is saved_state.Stored {
  keeps_members = true

  fn rules(before: State, after: State, edit tx: Tx) {
    // A new table won't compile until it's listed here.
    State {
      stations,
      removed_stations,
      roster,
      turns,
      crews,
      posts: _,
      handed_at: _,
      old_records,
    } = after

    by_chief = stations.all_changes(before.stations, (_, _, _) => tx.role >= chief_role)
    tx.guard_rule("only the chief sets up stations", by_chief)

    // Turns refer to a station's roles by position, and were graded by its checklists.
    is_fixed = stations.all_changes(before.stations, (id, old_station, new_station) => {
      was = old_station else return true
      now = new_station else return not before.is_station_in_use(id)
      now == Station { ..was, max_crews: now.max_crews }
    })

    kept_fixed =
      tx.keeps_rule("a station changes only its limit, and stays while it's in use", is_fixed)
    proved require kept_fixed

    // Either side can break this rule, so both are looked at.
    keeps_removed = stations.all_changes(before.stations, (id, was, now) => {
      now is not none or not before.has_had_crew_at(id) or removed_stations.get(id) == was
    })

    keeps_only_removed = removed_stations.all_changes(before.removed_stations, (id, was, _) => {
      was is none
        and before.stations.has(id)
        and not stations.has(id)
        and before.has_had_crew_at(id)
    })

    kept_removed = tx.keeps_rule(
      "a removed station is kept as it was, just if it has had a crew",
      keeps_removed and keeps_only_removed,
    )

    proved require kept_removed

    own_crews = crews.all_changes(before.crews, (_, old_crew, new_crew) => {
      old_crew is not none or new_crew?.evaluator == tx.user_id
    })

    kept_own = tx.keeps_rule("evaluators call their own crews", own_crews)
    proved require kept_own

    is_final = crews.all_changes(before.crews, (_, old_crew, new_crew) => {
      was = old_crew else return true
      now = new_crew else return false
      ends = now == Crew { ..was, status: now.status }
        and (now.status is not :reported(_) or was.evaluator == tx.user_id)
      was.is_out() and (ends or is_hand_over(was, now))
    })

    kept_final = tx.keeps_rule("a crew ends once, and only its evaluator reports on it", is_final)
    proved require kept_final

    chief_hands_over = crews.all_changes(before.crews, (_, old_crew, new_crew) => {
      (some(was), some(now)) = (old_crew, new_crew) else return true
      was.evaluator == now.evaluator or tx.role >= chief_role
    })

    kept_chief = tx.keeps_rule("only the chief hands a crew over", chief_hands_over)
    proved require kept_chief

    keeps_turns = turns.rows.all_changes(before.turns.rows, (_, old_turn, new_turn) => {
      was = old_turn else return true
      now = new_turn else return false
      now == Turn { ..was, ending: was.ending else now.ending }
        or (was.ending is none and now == Turn { ..was, evaluator: now.evaluator })
    })

    keeps_trainees = roster.all_changes(before.roster, (id, _, new_trainee) => {
      new_trainee is not none or not turns.has_any(id)
    })

    kept_turns = tx.keeps_rule(
      "a turn is never lost, and changes only by ending or a hand-over",
      keeps_turns and keeps_trainees,
    )

    proved require kept_turns

    change = Change { before, after, user: tx.user_id, now: tx.now }
    moves_whole = old_records.all_changes(before.old_records, (id, was, now) => {
      now is none and was is some(record) and change.moves_whole(id, record)
    })

    kept_whole = tx.keeps_rule("an old record is moved whole, or left as it is", moves_whole)
    proved require kept_whole

    begin_fairly = turns.rows.all_changes(before.turns.rows, ((trainee, crew), was, now) => {
      (none, some(turn)) = (was, now) else return true
      change.moves(trainee) or change.begins_fairly(trainee, crew, turn)
    })

    kept_begin =
      tx.keeps_rule("a turn begins as a seat in a crew that's being called", begin_fairly)
    proved require kept_begin

    // Either side can break this rule, so both are looked at.
    turns_follow = crews.all_changes(before.crews, (id, old_crew, new_crew) => {
      (some(was), some(now)) = (old_crew, new_crew) else return true
      was.evaluator == now.evaluator
        or now.trainees.all(each => turns.rows.get((each, id))?.evaluator == now.evaluator)
    })

    pass_fairly = turns.rows.all_changes(
      before.turns.rows,
      ((trainee, crew), old_turn, new_turn) => {
        (some(was), some(now)) = (old_turn, new_turn) else return true
        was.evaluator == now.evaluator or change.hands_over_fairly(trainee, crew, now)
      },
    )

    kept_handed = tx.keeps_rule(
      "a turn is handed over with its crew, and a retest never to whoever failed it",
      turns_follow and pass_fairly,
    )

    proved require kept_handed

    // Otherwise a report could be saved that none of the rules about turns had looked at.
    begin_out = crews.all_changes(before.crews, (_, old_crew, new_crew) => {
      old_crew is not none or new_crew?.status is some(:out)
    })

    kept_out = tx.keeps_rule("a new crew is out", begin_out)
    proved require kept_out

    // A lower limit ends no crew, so this looks only at the stations that have just been sent one.
    fit = crews.all_new_values(
      before.crews,
      crew => crew.station,
      id => {
        limit = stations.get(id)?.max_crews else return true
        crews.count_by(it => it.out_at_station, id) <= limit
      },
    )

    kept_room = tx.keeps_rule("a crew is called only to a station that has room for it", fit)
    proved require kept_room

    // Either side can break this rule, so both are looked at.
    turns_match = crews.all_changes(before.crews, (id, _, new_crew) => {
      crew = new_crew else return true
      crew.trainees.all(each => after.is_seated(each, id) == crew.is_out())
    })

    crews_match = turns.rows.all_changes(before.turns.rows, ((trainee, id), old_turn, _) => {
      old_turn is none or crews.get(id)?.is_out() == after.is_seated(trainee, id)
    })

    tx.guard_rule("a crew's trainees are busy for as long as it's out", turns_match and crews_match)

    end_fairly = turns.rows.all_changes(before.turns.rows, ((trainee, crew), was, now) => {
      (some(_), some(turn)) = (was, now) else return true
      turn.ending is none or change.ends_fairly(trainee, crew, turn)
    })

    tx.guard_rule("a turn ends when it's reported, with the outcome that it earned", end_fairly)

    names_stations = stations.all_changes(before.stations, (_, was, now) => {
      (none, some(station)) = (was, now) else return true
      names.is_readable(station.name)
        and after.stations_named(station.name) == 1
        and station.role_names().all(name => names.is_readable(name))
        and names.are_distinct(station.role_names())
    })

    names_trainees = roster.all_changes(before.roster, (id, was, now) => {
      trainee = now else return true
      was?.name == trainee.name
        or change.moves(id)
        or (names.is_readable(trainee.name) and after.trainees_named(trainee.name) == 1)
    })

    tx.guard_rule("a new name is readable, and isn't taken", names_stations and names_trainees)

    tx.guard_rule(
      "there are at most 30 stations",
      stations.size() <= max_stations,
      message: "An exam can have at most 30 stations.",
    )

    tx.guard_rule(
      "there are at most 300 trainees",
      roster.size() <= max_trainees,
      message: "An exam can have at most 300 trainees.",
    )

    // Only the tests that break a rule on purpose skip these, as package.stet makes sure.
    if not tx.skips_proof {
      proved require change.calls_only_the_rested(), change.retests_with_others()
      proved require after.crowds_no_station(before)
      proved require if before.is_valid() { after.is_valid() }
      proved require if before.is_valid() { turns_match and crews_match }
      proved require if before.is_valid() { end_fairly }
    }
  }
}
