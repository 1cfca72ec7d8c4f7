// Removing a station that was set up by mistake.
part of exam

// Takes a station out of the exam. Any crews that were called off there still name it.
pub fn remove_station(edit state: State, id: Str) {
  spec is_in_use = any crew_id: Text {
    (old state).crews.row(crew_id) is some(crew)
      and crew.station == id
      and crew.status is :out | :reported(_)
  }

  claim succeeds == ((old state).stations.row(id) is not none and not is_in_use)
  claim if succeeds { state.stations.row(id) is none }
  claim state.stations.differs_only_at((old state).stations, id)

  // No turn or result is lost, and no rest is shortened.
  claim identical(state.turns, (old state).turns), identical(state.crews, (old state).crews)

  station = error.found(state.stations.get(id))
  if state.is_station_in_use(id) {
    fail error.conflict("one of its crews is out or has been reported", code: "in_use")
  }

  if state.has_had_crew_at(id) { state.removed_stations.insert(id, station) }
  state.stations.remove(id)
}
