// Sends an evaluator who asks at several stations to the one where they're needed most.
//
// This only chooses the station. The crew is then called just as if they had asked there by name.
import error
import server/saved_state { Tx }
import ./exam
import ./holdups
import ./outlook { Forecast }
import ./queue { Lane }
import ./state { Post, State }

// Calls a crew at one of the `asked` stations, and returns its id. `disabled` has the ids of the
// evaluators who can't sign in.
pub fn call_crew(
  edit state: State,
  edit tx: Tx,
  asked: [Text],
  evaluator_name: Str,
  disabled: Set<Text>,
) -> Text? {
  lanes = lanes_at(state, asked, tx.user_id)
  exam.check_has_no_crew(state, tx.user_id)
  choices = lanes.filter_map(lane => choice_at(state, lane, disabled, tx.now))

  // Of those that tie, this takes the station that was set up first.
  best = try choices.min_by(choice => choice.rank)
  exam.call_crew(edit state, edit tx, best.station_id, evaluator_name)
}

// Each station that was asked at, once, in the order of setup. Stations' ids sort by age.
fn lanes_at(state: State, asked: [Text], evaluator: Str) -> List<Lane> {
  if not asked.all(id => state.stations.has(id)) { fail error.not_found() }

  stations = state.stations.all().to_list().filter(((id, _)) => asked.has(id))
  stations.map(((station_id, station)) => Lane { station_id, station, evaluator })
}

// The least rank is the best, and each field breaks the ties of the one before.
data Rank { has_no_retest: Bool, graded_helpers: Int, is_elsewhere: Bool, minus_minutes_left: Int }
Rank is Ordered

data Choice { station_id: Text, rank: Rank }

fn choice_at(state: State, lane: Lane, disabled: Set<Text>, now: Moment) -> Choice? {
  Lane { station_id, station, evaluator } = lane
  var has_retest = false, graded_helpers = 0
  for role, trainee in try exam.crew_on_offer(state, lane, now) {
    if state.turns.has_passed(trainee, lane.skill(role)) {
      graded_helpers += 1
    } else if state.turns.tries_used(trainee, lane.skill(role)) > 0 {
      has_retest = true
    }
  }

  rank = Rank {
    has_no_retest: not has_retest,
    graded_helpers,
    is_elsewhere: state.last_station(evaluator) != station_id,
    minus_minutes_left: -holdups.minutes_left_at(state, station_id, station, disabled, now),
  }

  Choice { station_id, rank }
}

pub data StationForecast { id: Text, name: Text, forecast: Forecast }
pub data Wait { overall: Forecast, stations: List<StationForecast> }

// Says why `call_crew` has just found no crew, and leaves the evaluator at all of those stations.
pub fn put_off(edit state: State, tx: Tx, asked: [Text], evaluator_name: Str) -> Wait {
  stations = lanes_at(state, asked, tx.user_id).map(lane => {
    forecast = outlook.forecast(state, lane, tx.now)
    StationForecast { id: lane.station_id, name: lane.station.name, forecast }
  })

  most_hopeful = stations.map(it => it.forecast.outlook).min_by(each => Int(each)) else :finished
  ready_at = stations.filter_map(it => it.forecast.ready_at).min()
  post = Post { stations: stations.map(it => it.id), evaluator_name, last_seen: tx.now, ready_at }
  state.posts.put(tx.user_id, post)
  Wait { overall: Forecast { outlook: most_hopeful, ready_at }, stations }
}
