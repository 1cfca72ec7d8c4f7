// The stored data, and its lookups. rules.stet has the rules that every change to it has to pass.
import server/saved_state { Tx }
import server/store
import ./crew { Crew }
import ./names
import ./rules
import ./station { Station }
import ./trainee { Trainee }
import ./turn_rules { Change }
import ./turns { Turns }
import ./upgrade { OldRecord }

// The first chief's role. A later chief's is higher, so never compare a role with this by `==`.
pub const chief_role = 1

// The indexes of names aren't unique, since an earlier release may have saved a name twice.
pub data StationIndexes { name: store.Index<Text> }

pub StationIndexes is store.Indexes<Text, Station> {
  fn add_keys(edit self, _id: Text, station: Station) { @name.add(names.key(station.name)) }
}

pub data TraineeIndexes { name: store.Index<Text> }

pub TraineeIndexes is store.Indexes<Text, Trainee> {
  fn add_keys(edit self, _id: Text, trainee: Trainee) { @name.add(names.key(trainee.name)) }
}

pub data CrewIndexes {
  station: store.Index<Text>,
  using_station: store.Index<Text>,  // those that are out or were reported
  evaluator: store.Index<Text>,
  out_at_station: store.Index<Text>,
  out_with_evaluator: store.Index<Text>,
  out_with_trainee: store.Index<Text>,
}

// The store refuses any change that would put an evaluator or a trainee in two crews at once.
pub CrewIndexes is store.Indexes<Text, Crew> {
  fn add_keys(edit self, _id: Text, crew: Crew) {
    claim every id: Text {
      @station.has(id) == ((old @station).has(id) or id == crew.station)
    }

    claim every id: Text {
      @using_station.has(id)
        == ((old @using_station).has(id) or (crew.status is not :called_off and id == crew.station))
    }

    claim every id: Text {
      @out_at_station.has(id)
        == ((old @out_at_station).has(id) or (crew.is_out() and id == crew.station))
    }

    claim every id: Text {
      @out_with_evaluator.has(id)
        == ((old @out_with_evaluator).has(id) or (crew.is_out() and id == crew.evaluator))
    }

    @station.add(crew.station)
    if crew.status is not :called_off { @using_station.add(crew.station) }
    @evaluator.add(crew.evaluator)
    if crew.is_out() {
      @out_at_station.add(crew.station)
      @out_with_evaluator.add_unique(crew.evaluator)
      for trainee in crew.trainees { @out_with_trainee.add_unique(trainee) }
    }
  }
}

// The stations at which an evaluator counts as being, and when they were last seen there.
pub data Post {
  stations: List<Text>,
  evaluator_name: Text,
  last_seen: Moment,
  ready_at: Moment? = none,  // when they were told to come back, if their latest answer said
}

pub Post is store.Row {
  version = 2
  fn upgrade(take old: PostV1) -> Post {
    PostV1 { station, evaluator_name, last_seen, ready_at } = take old
    Post { stations: [station], evaluator_name, last_seen, ready_at }
  }
}

// A Post from the releases in which an evaluator was always at just one station.
data PostV1 { station: Text, evaluator_name: Text, last_seen: Moment, ready_at: Moment? = none }
pub PostV1 is store.Row

pub type State {
  pub stations: store.Table<Text, Station, store.InMemory, StationIndexes> = store.Table(),
  pub removed_stations: store.Table<Text, Station> = store.Table(),  // see `station_of`
  pub roster: store.Table<Text, Trainee, store.InMemory, TraineeIndexes> = store.Table(),
  pub turns: Turns = Turns(),
  pub crews: store.Table<Text, Crew, store.InMemory, CrewIndexes> = store.Table(),
  pub posts: store.Table<Text, Post> = store.Table(),             // by evaluator: see posts.stet
  pub handed_at: store.Table<Text, Text> = store.Table(),         // by evaluator: see posts.stet
  pub old_records: store.Table<Text, OldRecord> = store.Table(),  // empty once the server is up
}

pub State is store.Tables { old_records as "trainees" }

pub fn State.stations_named(self, name: Str) -> Int {
  @stations.count_by(it => it.name, names.key(name))
}

pub fn State.trainees_named(self, name: Str) -> Int {
  @roster.count_by(it => it.name, names.key(name))
}

pub fn State.has_had_crew_at(self, station: Str) -> Bool {
  claim result == any id: Text { @crews.row(id)?.station == station }

  @crews.count_by(it => it.station, station) > 0
}

pub fn State.is_station_in_use(self, station: Str) -> Bool {
  claim result == any id: Text {
    @crews.row(id) is some(crew) and crew.station == station and crew.status is :out | :reported(_)
  }

  @crews.count_by(it => it.using_station, station) > 0
}

pub fn State.has_crew_out(self, evaluator: Str) -> Bool {
  @crews.count_by(it => it.out_with_evaluator, evaluator) > 0
}

// It has no limit, or fewer crews are out there than that.
pub spec fn State.has_room_on_record(self, id: Str, station: Station) -> Bool {
  limit = station.max_crews else return true
  @crews.rows_with(it => it.out_at_station, id).size() < limit
}

pub fn State.has_room(self, id: Str, station: Station) -> Bool {
  claim result == @has_room_on_record(id, station)

  limit = station.max_crews else return true
  @crews.count_by(it => it.out_at_station, id) < limit
}

// A crew that was called off may be at a station that has since been removed. Such a station is
// kept just so that its crews and turns can be read.
pub fn State.station_of(self, crew: Crew) -> Station {
  claim if crew.is_out() {
    @stations.row(crew.station) is some(live) and identical(live, result)
  }

  if crew.status is :called_off and @removed_stations.get(crew.station) is some(removed) {
    return removed
  }

  @stations.get(crew.station) else panic("a crew's station is kept")
}

// The trainees who are present, or else those who are away.
pub fn State.ids_of(self, is_present: Bool) -> List<Text> {
  claim every id: Text {
    if @roster.row(id)?.is_present == is_present { result.has(id) }
  }

  rows = @roster.all().to_list()
  rows.filter(((_, trainee)) => trainee.is_present == is_present).map(((id, _)) => copy id)
}

pub spec fn State.is_ready_on_record(self, trainee: Str, now: Moment) -> Bool {
  @roster.row(trainee) is some(row) and row.is_present and @turns.is_rested_on_record(trainee, now)
}

pub fn State.is_ready(self, trainee: Str, now: Moment) -> Bool {
  claim result == @is_ready_on_record(trainee, now)

  @roster.get(trainee)?.is_present == true and @turns.is_rested(trainee, now)
}

pub const database = saved_state.Database<State>.new()

pub State is saved_state.Stored {
  keeps_members = true

  fn rules(before: State, after: State, edit tx: Tx) {
    // A new table won't compile until it's listed here, as a reminder to give it rules.
    State {
      stations: _,
      removed_stations: _,
      roster: _,
      turns: _,
      crews: _,
      posts: _,
      handed_at: _,
      old_records: _,
    } = after

    change = Change { before, after, user: tx.user_id, now: tx.now }
    rules.check_stations(change, edit tx)
    rules.check_nothing_is_lost(change, edit tx)
    rules.check_calls(change, edit tx)
    rules.check_hand_overs(change, edit tx)
    rules.check_endings(change, edit tx)
    rules.check_names_and_limits(change, edit tx)

    // These are proved and never run, so they may speak of every row. Only the tests that break a
    // rule on purpose skip them, as package.stet makes sure. They have to stay in this function,
    // since without a `proved require` of its own it wouldn't pass the groups' on to the routes.
    if not tx.skips_proof {
      proved require change.calls_only_the_rested(), change.retests_with_others()
      proved require rules.crowds_no_station(change)
      proved require if rules.is_valid(before) { rules.is_valid(after) }
    }
  }
}
