// The stored data, and the rules that every change to it has to pass.
import unicode
import server/saved_state { Tx }
import server/store
import ./station { Station }

pub const chief_role = 1

const max_stations = 30

pub data StationIndexes { name: store.Index<Text> }

pub StationIndexes is store.Indexes<Text, Station> {
  fn add_keys(edit self, _id: Text, station: Station) {
    @name.add_unique(unicode.name_key(station.name))
  }
}

pub type State {
  pub stations: store.Table<Text, Station, store.InMemory, StationIndexes> = store.Table(),
}

pub State is store.Tables

pub const database = saved_state.Database<State>.new()

pub State is saved_state.Stored {
  keeps_members = true

  fn rules(before: State, after: State, edit tx: Tx) {
    State { stations } = after  // A new table won't compile until it's listed here.

    by_chief = stations.all_changes(before.stations, (_, _, _) => tx.role >= chief_role)
    tx.guard_rule("only the chief sets up stations", by_chief)

    tx.guard_rule(
      "there are at most 30 stations",
      stations.size() <= max_stations,
      message: "An exam can have at most 30 stations.",
    )
  }
}
