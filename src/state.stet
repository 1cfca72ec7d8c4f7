// The stored data, and the rules that every change to it has to pass.
import unicode
import server/saved_state { Tx }
import server/store
import ./station { Station }
import ./trainee { Trainee }

pub const chief_role = 1

const max_stations = 30
const max_trainees = 300

pub data StationIndexes { name: store.Index<Text> }

pub StationIndexes is store.Indexes<Text, Station> {
  fn add_keys(edit self, _id: Text, station: Station) {
    @name.add_unique(unicode.name_key(station.name))
  }
}

pub data TraineeIndexes { name: store.Index<Text> }

pub TraineeIndexes is store.Indexes<Text, Trainee> {
  fn add_keys(edit self, _id: Text, trainee: Trainee) {
    @name.add_unique(unicode.name_key(trainee.name))
  }
}

pub type State {
  pub stations: store.Table<Text, Station, store.InMemory, StationIndexes> = store.Table(),
  pub trainees: store.Table<Text, Trainee, store.InMemory, TraineeIndexes> = store.Table(),
}

pub State is store.Tables

pub const database = saved_state.Database<State>.new()

pub State is saved_state.Stored {
  keeps_members = true

  fn rules(before: State, after: State, edit tx: Tx) {
    State { stations, trainees } = after  // A new table won't compile until it's listed here.

    by_chief = stations.all_changes(before.stations, (_, _, _) => tx.role >= chief_role)
    tx.guard_rule("only the chief sets up stations", by_chief)

    tx.guard_rule(
      "there are at most 30 stations",
      stations.size() <= max_stations,
      message: "An exam can have at most 30 stations.",
    )

    tx.guard_rule(
      "there are at most 300 trainees",
      trainees.size() <= max_trainees,
      message: "An exam can have at most 300 trainees.",
    )
  }
}
