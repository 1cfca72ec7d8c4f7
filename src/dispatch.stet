// Sends an evaluator who asks at several stations to the one where they're needed most.
//
// This only chooses the station. The crew is then called just as if they had asked there by name.
import error
import server/saved_state { Tx }
import ./exam
import ./holdups
import ./outlook { Forecast }
import ./posts
import ./queue { Lane }
import ./state { State }

// Calls a crew at one of the `asked` stations, and returns its id. `disabled` has the ids of the
// evaluators who can't sign in.
pub fn call_crew(
  edit state: State,
  edit tx: Tx,
  asked: [Text],
  evaluator_name: Str,
  disabled: Set<Text>,
) -> Text? {
  claim fails
    == ((any id in asked { (old state).stations.row(id) is none })
      or (old state).has_crew_out((old tx).user_id))

  // Nobody is sent to a station that they didn't ask at.
  claim if succeeds and result is some(called) {
    state.crews.row(called) is some(saved) and asked.has(saved.station)
  }

  // The evaluator isn't turned away while a station that they asked at has room and a crew.
  claim if succeeds and result is none {
    every id in asked {
      not exam.could_serve(old state, id, (old tx).user_id, (old tx).now)
    }
  }

  ids = in_order_of_setup(state, asked)
  exam.check_has_no_crew(state, tx.user_id)
  choices = ids.filter_map(id => choice_at(state, id, tx.user_id, disabled, tx.now))

  // Of those that tie, this takes the station that was set up first.
  best = try choices.min_by(choice => choice.rank)
  exam.call_crew(edit state, edit tx, best.station_id, evaluator_name)
}

// Each station that was asked at, once. Stations' ids sort by age.
fn in_order_of_setup(state: State, asked: [Text]) -> List<Text> {
  claim fails == any id in asked { state.stations.row(id) is none }
  claim if succeeds {
    (every id in asked { result.has(id) }) and every id in result { asked.has(id) }
  }

  if not asked.all(id => state.stations.has(id)) { fail error.not_found() }
  state.stations.all().keys().filter(id => asked.has(id))
}

fn lane_at(state: State, station_id: Str, evaluator: Str) -> Lane {
  station = state.stations.get(station_id) else panic("the caller has found this station")
  Lane { station_id, station, evaluator }
}

// The least rank is the best, and each field breaks the ties of the one before.
data Rank { has_no_retest: Bool, graded_helpers: Int, is_elsewhere: Bool, minus_minutes_left: Int }
Rank is Ordered

data Choice { station_id: Text, rank: Rank }

fn choice_at(
  state: State,
  station_id: Str,
  evaluator: Str,
  disabled: Set<Text>,
  now: Moment,
) -> Choice? {
  claim (result is not none) == exam.could_serve(state, station_id, evaluator, now)
  claim if result is some(choice) { choice.station_id == station_id }

  lane = lane_at(state, station_id, evaluator)
  var has_retest = false, graded_helpers = 0
  for role, trainee in try exam.crew_on_offer(state, lane, now) {
    if state.turns.has_passed(trainee, lane.skill(role)) {
      graded_helpers += 1
    } else if state.turns.tries_used(trainee, lane.skill(role)) > 0 {
      has_retest = true
    }
  }

  rank = Rank {
    has_no_retest: not has_retest,
    graded_helpers,
    is_elsewhere: posts.last_station(state, evaluator) != station_id,
    minus_minutes_left: -holdups.minutes_left_at(state, station_id, lane.station, disabled, now),
  }

  Choice { station_id, rank }
}

pub data StationForecast { id: Text, name: Text, forecast: Forecast }
pub data Wait { overall: Forecast, stations: List<StationForecast> }

// Says why `call_crew` has just found no crew, and leaves the evaluator at all of those stations.
pub fn put_off(edit state: State, tx: Tx, asked: [Text], evaluator_name: Str) -> Wait {
  stations = in_order_of_setup(state, asked).map(id => {
    lane = lane_at(state, id, tx.user_id)
    forecast = outlook.forecast(state, lane, tx.now)
    StationForecast { id, name: lane.station.name, forecast }
  })

  most_hopeful = stations.map(it => it.forecast.outlook).min_by(each => Int(each)) else :finished
  ready_at = stations.filter_map(it => it.forecast.ready_at).min()
  posts.note_wait(edit state, tx, evaluator_name, stations.map(it => it.id), ready_at)
  Wait { overall: Forecast { outlook: most_hopeful, ready_at }, stations }
}
