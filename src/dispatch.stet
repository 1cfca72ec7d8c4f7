// Answers an evaluator who asks for a crew. Asking at a station by name is asking with a list of
// one, so both routes come here.
//
// This only chooses the station, or says why there's no crew. exam.stet calls the crew.
import error
import server/members { Members }
import server/saved_state { Tx }
import ./crew { Crew }
import ./estimate
import ./exam
import ./outlook { Forecast }
import ./posts
import ./queue { Lane }
import ./state { State }

pub type Answer = called(Text) | put_off(Wait)

// Why there's no crew: at each station that was asked at, and over them all.
pub data Wait { overall: Forecast, stations: List<StationForecast> }
pub data StationForecast { id: Text, name: Text, forecast: Forecast }

// Calls a crew at one of the `asked` stations and gives its id, or else leaves the evaluator
// waiting at all of them. `find_disabled` gives the ids of the evaluators who can't sign in. It
// goes through every account, so it's called only if there are stations to rank.
pub fn ask(
  edit state: State,
  edit tx: Tx,
  asked: [Text],
  evaluator_name: Str,
  find_disabled: fn(Members) -> Set<Text>,
) -> Answer {
  claim fails
    == ((any id in asked { (old state).stations.row(id) is none })
      or (old state).has_crew_out((old tx).user_id))

  // Nobody is sent to a station that they didn't ask at.
  claim if succeeds and result is :called(called) {
    state.crews.row(called) is some(saved) and asked.has(saved.station)
  }

  // The crew assesses somebody, and no other at its station would assess more.
  claim if succeeds and result is :called(called) {
    state.crews.row(called) is some(saved)
      and saved.is_out()
      and assesses_most(old state, saved, (old tx).user_id, (old tx).now)
  }

  // The evaluator isn't turned away while a station that they asked at has room and a crew.
  claim if succeeds and result is :put_off(_) {
    every id in asked {
      not exam.could_serve(old state, id, (old tx).user_id, (old tx).now)
    }
  }

  ids = in_order_of_setup(state, asked)
  exam.check_has_no_crew(state, tx.user_id)

  // Ranking a station costs more than calling its crew, so that's skipped if there's no choice.
  chosen = if ids.size == 1 {
    some(ids[0])
  } else {
    best_station(state, ids, tx.user_id, find_disabled(tx.members), tx.now)
  }

  if chosen is some(station_id)
      and exam.call_crew(edit state, edit tx, station_id, evaluator_name) is some(crew_id) {
    return :called(crew_id)
  }

  wait = wait_at(state, ids, tx.user_id, tx.now)
  posts.note_wait(edit state, tx, evaluator_name, ids, wait.overall.ready_at)
  :put_off(wait)
}

spec fn assesses_most(state: State, crew: Crew, evaluator: Str, now: Moment) -> Bool {
  station = state.stations.row(crew.station) else return false
  lane = Lane { station_id: crew.station, station, evaluator }
  count = lane.assessed_count(crew.trainees, state)
  count > 0 and every rival: List<Text> {
    if lane.could_call(rival, state, now) { lane.assessed_count(rival, state) <= count }
  }
}

// Each station that was asked at, once. Stations' ids sort by age.
fn in_order_of_setup(state: State, asked: [Text]) -> List<Text> {
  claim fails == any id in asked { state.stations.row(id) is none }
  claim if succeeds {
    (every id in asked { result.has(id) }) and every id in result { asked.has(id) }
  }

  if not asked.all(id => state.stations.has(id)) { fail error.not_found() }
  state.stations.all().keys().filter(id => asked.has(id))
}

fn lane_at(state: State, station_id: Str, evaluator: Str) -> Lane {
  station = state.stations.get(station_id) else panic("the caller has found this station")
  Lane { station_id, station, evaluator }
}

// The station where the evaluator is needed most, or none if none of these has room and a crew.
fn best_station(
  state: State,
  ids: [Text],
  evaluator: Str,
  disabled: Set<Text>,
  now: Moment,
) -> Text? {
  claim if result is some(best) {
    ids.has(best) and exam.could_serve(state, best, evaluator, now)
  }

  claim if result is none {
    every id in ids { not exam.could_serve(state, id, evaluator, now) }
  }

  choices = ids.filter_map(id => choice_at(state, id, evaluator, disabled, now))

  // Of those that tie, this takes the station that was set up first.
  choices.min_by(choice => choice.rank)?.station_id
}

// The least rank is the best, and each field breaks the ties of the one before.
data Rank { has_no_retest: Bool, graded_helpers: Int, is_elsewhere: Bool, minus_minutes_left: Int }
Rank is Ordered

data Choice { station_id: Text, rank: Rank }

fn choice_at(
  state: State,
  station_id: Str,
  evaluator: Str,
  disabled: Set<Text>,
  now: Moment,
) -> Choice? {
  claim (result is not none) == exam.could_serve(state, station_id, evaluator, now)
  claim if result is some(choice) { choice.station_id == station_id }

  lane = lane_at(state, station_id, evaluator)
  var has_retest = false, graded_helpers = 0
  for role, trainee in try exam.crew_on_offer(state, lane, now) {
    // Only a graded role can be passed or failed, so one that isn't graded counts as neither.
    if state.turns.has_passed(trainee, lane.skill(role)) {
      graded_helpers += 1
    } else if state.turns.tries_used(trainee, lane.skill(role)) > 0 {
      has_retest = true
    }
  }

  rank = Rank {
    has_no_retest: not has_retest,
    graded_helpers,
    is_elsewhere: posts.last_station(state, evaluator) != station_id,
    minus_minutes_left: -estimate.minutes_left_at(state, station_id, lane.station, disabled, now),
  }

  Choice { station_id, rank }
}

fn wait_at(state: State, ids: [Text], evaluator: Str, now: Moment) -> Wait {
  stations = ids.map(id => {
    lane = lane_at(state, id, evaluator)
    StationForecast { id, name: lane.station.name, forecast: outlook.forecast(state, lane, now) }
  })

  most_hopeful = stations.map(it => it.forecast.outlook).min_by(each => Int(each)) else :finished
  ready_at = stations.filter_map(it => it.forecast.ready_at).min()
  Wait { overall: Forecast { outlook: most_hopeful, ready_at }, stations }
}
