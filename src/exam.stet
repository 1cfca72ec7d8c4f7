// The changes that run the exam.
import error
import server/saved_state { Tx }
import ./crew { Crew }
import ./queue { Lane }
import ./state { State }

// Calls the best crew for the evaluator who is making this change, and returns its id.
pub fn call_crew(edit state: State, edit tx: Tx, station_id: Str, evaluator_name: Str) -> Text? {
  station = error.found(state.stations.get(station_id))
  if state.crews.count_by(it => it.out_with_evaluator, tx.user_id) > 0 {
    fail error.conflict("your last crew is still out", code: "crew_out")
  }

  lane = Lane { station_id, station, evaluator: tx.user_id }
  ready = queue.ready_queue(state, tx.now)
  places = try queue.pick_crew(ready, lane)
  id = tx.new_id()
  for role, place in places {
    var trainee = ready[place].trainee
    trainee.call(id, lane.evaluator, lane.skill(role), lane.station, tx.now)
    state.trainees.put(ready[place].id, trainee)
  }

  crew = Crew {
    station: station_id,
    evaluator: tx.user_id,
    evaluator_name,
    called_at: tx.now,
    trainees: places.map(place => ready[place].id),
  }

  state.crews.insert(id, crew)
  id
}
