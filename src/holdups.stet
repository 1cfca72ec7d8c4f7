// What the chief sees of each station: how much is left to do there, and what's in the way.
//
// This only gathers and ranks. The staff, time and pace are in posts, estimate and pace.stet.
import json { Json }
import ./estimate { Backlog, outlasts_rest }
import ./outlook
import ./pace { has_overdue_crew, Pace }
import ./posts { Evaluator }
import ./state { State }
import ./station { MaxCrews, Station }
import ./turns { Skill, Turns }

// Apart from `trainees_away`, these count only the trainees who are present.
pub data Holdup {
  id: Text,
  name: Text,
  is_holding_up: Bool,
  pace: Pace,
  max_crews: MaxCrews?,
  evaluators: List<Text>,
  trainees_left: Int,
  trainees_away: Int,
  blocked_retests: Int,  // those that none of its evaluators may take
  crews_left: Int,
  minutes_left: Int,
}

pub Holdup is Json

// Lists the stalled stations first, and then those with the most time left. The day is held up by
// the stalled ones, and by whichever would finish last. `disabled` has the ids of the evaluators
// who can't sign in.
pub fn list(state: State, disabled: Set<Text>, now: Moment) -> List<Holdup> {
  // A station with an overdue crew is always shown as holding up the day.
  claim every id: Text {
    if state.stations.row(id) is some(station) and has_overdue_crew(state, id, station, now) {
      any holdup in result {
        holdup.id == id and holdup.is_holding_up and holdup.pace is :overdue_crew | :stranded_crew
      }
    }
  }

  // No station is shown as finishing before someone present who needs it has finished resting.
  claim every holdup in result {
    state.stations.row(holdup.id) is some(station)
      and outlasts_rests(holdup.minutes_left, state, holdup.id, station, now)
  }

  (present, away) = (state.ids_of(is_present: true), state.ids_of(is_present: false))
  stations = state.stations.all().to_list()
  surveys =
    stations.map(((id, station)) => survey(state, id, station, present, away, disabled, now))
  longest = surveys.map(it => it.minutes_left).max() else 0
  surveys
    .map(it => holdup_of(it, longest))
    .sorted_by(it => (not it.pace.is_stalled, -it.minutes_left))
}

spec fn outlasts_rests(minutes: Int, state: State, id: Str, station: Station, now: Moment) -> Bool {
  every trainee: Text {
    if state.roster.row(trainee)?.is_present == true
        and state.turns.needs_on_record(trainee, id, station) {
      outlasts_rest(minutes, state.turns, trainee, now)
    }
  }
}

// All that can be told of one station without looking at the others.
data Survey {
  id: Text,
  name: Text,
  max_crews: MaxCrews?,
  staff: List<Evaluator>,
  pace: Pace,
  left: Backlog,
  trainees_away: Int,
  blocked_retests: Int,
  minutes_left: Int,
}

fn survey(
  state: State,
  id: Str,
  station: Station,
  present: [Text],
  away: [Text],
  disabled: Set<Text>,
  now: Moment,
) -> Survey {
  claim result.id == id
  claim if has_overdue_crew(state, id, station, now) {
    result.pace is :overdue_crew | :stranded_crew
  }

  claim every trainee in present {
    if state.turns.needs_on_record(trainee, id, station) {
      outlasts_rest(result.minutes_left, state.turns, trainee, now)
    }
  }

  staff = posts.staff_at(state, id, disabled, now)
  left = estimate.backlog(state.turns, id, station, present, now)
  trainees_away = away.count(trainee => state.turns.needs_station(trainee, id, station))
  standstill = outlook.standstill(left.trainees > 0, trainees_away > 0, station.is_closed())
  Survey {
    id,
    name: station.name,
    max_crews: station.max_crews,
    pace: pace.at(state, id, station, standstill, staff, disabled, now),
    trainees_away,
    blocked_retests: count_blocked_retests(state.turns, id, station, present, left, staff),
    minutes_left: estimate.minutes_left(station, left, staff.size),
    staff,
    left,
  }
}

fn count_blocked_retests(
  turns: Turns,
  id: Str,
  station: Station,
  present: [Text],
  left: Backlog,
  staff: [Evaluator],
) -> Int {
  if staff.is_empty() { return 0 }

  var count = 0
  for role in 0..station.roles.size {
    skill = Skill { station: id, role }
    for place, trainee in present {
      if left.needs[place].has(role)
          and staff.all(evaluator => turns.was_failed_by(trainee, evaluator.id, skill)) {
        count += 1
      }
    }
  }

  count
}

// `longest` is the most minutes that any station has left.
fn holdup_of(found: Survey, longest: Int) -> Holdup {
  finishes_last = found.minutes_left > 0 and found.minutes_left == longest
  Holdup {
    id: found.id,
    name: found.name,
    is_holding_up: found.pace.is_stalled or finishes_last,
    pace: found.pace,
    max_crews: found.max_crews,
    evaluators: found.staff.map(evaluator => evaluator.name),
    trainees_left: found.left.trainees,
    trainees_away: found.trainees_away,
    blocked_retests: found.blocked_retests,
    crews_left: found.left.crews,
    minutes_left: found.minutes_left,
  }
}
