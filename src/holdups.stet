// What the chief sees of each station: how much is left to do there, and what's in the way.
import json { Json }
import ./estimate { outlasts_rest }
import ./outlook
import ./posts { Evaluator }
import ./state { State }
import ./station { MaxCrews, Station }
import ./turns { Skill }

// A stalled station won't finish until the chief steps in.
pub table Pace          | is_stalled: Bool {
  finished              | false
  all_away              | false
  running               | false
  waiting               | false
  stranded_crew         | true
  overdue_crew          | true
  closed                | true
  no_evaluator          | true
  short_handed          | true
  needs_other_evaluator | true
}

// Apart from `trainees_away`, these count only the trainees who are present.
pub data Holdup {
  id: Text,
  name: Text,
  is_holding_up: Bool,
  pace: Pace,
  max_crews: MaxCrews?,
  evaluators: List<Text>,
  trainees_left: Int,
  trainees_away: Int,
  blocked_retests: Int,  // those that none of its evaluators may take
  crews_left: Int,
  minutes_left: Int,
}

pub Holdup is Json

// Lists the stalled stations first, and then those with the most time left. The day is held up by
// the stalled ones, and by whichever would finish last. `disabled` has the ids of the evaluators
// who can't sign in.
pub fn list(state: State, disabled: Set<Text>, now: Moment) -> List<Holdup> {
  // A station with an overdue crew is always shown as holding up the day.
  claim every id: Text {
    if state.stations.row(id) is some(station) and has_overdue_crew(state, id, station, now) {
      any holdup in result {
        holdup.id == id and holdup.is_holding_up and holdup.pace is :overdue_crew | :stranded_crew
      }
    }
  }

  // No station is shown as finishing before someone present who needs it has finished resting.
  claim every holdup in result {
    state.stations.row(holdup.id) is some(station)
      and outlasts_rests(holdup.minutes_left, state, holdup.id, station, now)
  }

  (present, away) = (state.ids_of(is_present: true), state.ids_of(is_present: false))

  stations = state.stations.all().to_list()
  var holdups = List<Holdup>()
  for done, (id, station) in stations {
    invariant holdups.size == done and every i in 0..done {
      holdups[i].id == stations[i].0
        and if has_overdue_crew(state, stations[i].0, stations[i].1, now) {
          holdups[i].pace is :overdue_crew | :stranded_crew
        }
    }

    invariant every i in 0..done {
      outlasts_rests(holdups[i].minutes_left, state, stations[i].0, stations[i].1, now)
    }

    staff = posts.staff_at(state, id, disabled, now)
    var holdup = measure(state, id, station, staff, present, away, now)
    prove outlasts_rests(holdup.minutes_left, state, id, station, now)
    if stuck_crew(state, id, station, disabled, now) is some(stuck) { holdup.pace = stuck }
    holdups.push(holdup)
  }

  ranked(holdups)
}

spec fn has_overdue_crew(state: State, station_id: Str, station: Station, now: Moment) -> Bool {
  any id: Text {
    state.crews.row(id) is some(crew)
      and crew.is_out()
      and crew.station == station_id
      and now - crew.called_at >= 2m * station.run_minutes + 5m
  }
}

spec fn outlasts_rests(minutes: Int, state: State, id: Str, station: Station, now: Moment) -> Bool {
  every trainee: Text {
    if state.roster.row(trainee)?.is_present == true
        and state.turns.needs_on_record(trainee, id, station) {
      outlasts_rest(minutes, state.turns, trainee, now)
    }
  }
}

fn ranked(holdups: [Holdup]) -> List<Holdup> {
  claim every was in holdups {
    any holdup in result {
      (holdup.id, holdup.pace) == (was.id, was.pace)
        and if was.pace.is_stalled { holdup.is_holding_up }
    }
  }

  claim every holdup in result {
    any was in holdups {
      (holdup.id, holdup.minutes_left) == (was.id, was.minutes_left)
    }
  }

  longest = holdups.map(holdup => holdup.minutes_left).max()
  marked = holdups.map(holdup => {
    is_last = holdup.minutes_left > 0 and holdup.minutes_left == longest
    Holdup { ..holdup, is_holding_up: holdup.pace.is_stalled or is_last }
  })

  marked.sorted_by(holdup => (not holdup.pace.is_stalled, -holdup.minutes_left))
}

// The station's pace if a crew there is tying up its trainees, whatever else is going on.
fn stuck_crew(state: State, id: Str, station: Station, disabled: Set<Text>, now: Moment) -> Pace? {
  claim if has_overdue_crew(state, id, station, now) {
    result is some(:overdue_crew | :stranded_crew)
  }

  out = state.crews.all_with_key(it => it.out_at_station, id).values()

  // Nobody can report on such a crew, so the chief has to hand it over or call it off.
  if out.any(crew => disabled.has(crew.evaluator)) { return :stranded_crew }

  is_overdue = out.any(crew => crew.overdue_at(station) is some(time) and time <= now)
  if is_overdue { :overdue_crew } else { none }
}

fn measure(
  state: State,
  id: Str,
  station: Station,
  staff: [Evaluator],
  present: [Text],
  away: [Text],
  now: Moment,
) -> Holdup {
  claim result.id == id
  claim every trainee in present {
    if state.turns.needs_on_record(trainee, id, station) {
      outlasts_rest(result.minutes_left, state.turns, trainee, now)
    }
  }

  turns = state.turns
  left = estimate.backlog(turns, id, station, present, now)
  var blocked_retests = 0
  for place, trainee in present {
    blocked_retests += left.needs[place].count(role => {
      not staff.is_empty()
        and staff.all(evaluator => turns.was_failed_by(trainee, evaluator.id, Skill {
          station: id,
          role,
        }))
    })
  }

  trainees_away = away.count(trainee => turns.needs_station(trainee, id, station))
  idle_pace: Pace = if trainees_away > 0 { :all_away } else { :finished }
  Holdup {
    id,
    name: station.name,
    is_holding_up: false,
    pace: if left.crews == 0 { idle_pace } else { pace(state, id, station, staff, now) },
    max_crews: station.max_crews,
    evaluators: staff.map(evaluator => evaluator.name),
    trainees_left: left.trainees,
    trainees_away,
    blocked_retests,
    crews_left: left.crews,
    minutes_left: estimate.minutes_left(station, left, staff.size),
  }
}

fn pace(state: State, id: Str, station: Station, staff: [Evaluator], now: Moment) -> Pace {
  if station.is_closed() { return :closed }
  if staff.any(evaluator => evaluator.has_crew) { return :running }

  best = outlook.best_of(state, id, station, staff.map(it => it.id), now) else return :no_evaluator
  match best {
    :ready | :full => :running
    :waiting => :waiting
    :closed => :closed
    :short_handed => :short_handed
    :needs_other_evaluator => :needs_other_evaluator
    :all_away => :all_away
    :finished => :finished
  }
}
