// What the chief sees of each station: how much is left to do there, and what's in the way.
import json { Json }
import ./outlook
import ./posts { Evaluator }
import ./state { State }
import ./station { MaxCrews, Station }
import ./turns { Skill, Turns }

// A stalled station won't finish until the chief steps in.
pub table Pace          | is_stalled: Bool {
  finished              | false
  all_away              | false
  running               | false
  waiting               | false
  stranded_crew         | true
  overdue_crew          | true
  closed                | true
  no_evaluator          | true
  short_handed          | true
  needs_other_evaluator | true
}

// Apart from `trainees_away`, these count only the trainees who are present.
pub data Holdup {
  id: Text,
  name: Text,
  is_holding_up: Bool,
  pace: Pace,
  max_crews: MaxCrews?,
  evaluators: List<Text>,
  trainees_left: Int,
  trainees_away: Int,
  blocked_retests: Int,  // those that none of its evaluators may take
  crews_left: Int,
  minutes_left: Int,
}

pub Holdup is Json

// Lists the stalled stations first, and then those with the most time left. The day is held up by
// the stalled ones, and by whichever would finish last. `disabled` has the ids of the evaluators
// who can't sign in.
pub fn list(state: State, disabled: Set<Text>, now: Moment) -> List<Holdup> {
  // A station with an overdue crew is always shown as holding up the day.
  claim every id: Text {
    if state.stations.row(id) is some(station) and has_overdue_crew(state, id, station, now) {
      any holdup in result {
        holdup.id == id and holdup.is_holding_up and holdup.pace is :overdue_crew | :stranded_crew
      }
    }
  }

  // No station is shown as finishing before someone present who needs it has finished resting.
  claim every holdup in result {
    state.stations.row(holdup.id) is some(station)
      and outlasts_rests(holdup.minutes_left, state, holdup.id, station, now)
  }

  (present, away) = (state.ids_of(is_present: true), state.ids_of(is_present: false))

  stations = state.stations.all().to_list()
  var holdups = List<Holdup>()
  for done, (id, station) in stations {
    invariant holdups.size == done and every i in 0..done {
      holdups[i].id == stations[i].0
        and if has_overdue_crew(state, stations[i].0, stations[i].1, now) {
          holdups[i].pace is :overdue_crew | :stranded_crew
        }
    }

    invariant every i in 0..done {
      outlasts_rests(holdups[i].minutes_left, state, stations[i].0, stations[i].1, now)
    }

    staff = posts.staff_at(state, id, disabled, now)
    var holdup = measure(state, id, station, staff, present, away, now)
    prove outlasts_rests(holdup.minutes_left, state, id, station, now)
    if stuck_crew(state, id, station, disabled, now) is some(stuck) { holdup.pace = stuck }
    holdups.push(holdup)
  }

  ranked(holdups)
}

spec fn has_overdue_crew(state: State, station_id: Str, station: Station, now: Moment) -> Bool {
  any id: Text {
    state.crews.row(id) is some(crew)
      and crew.is_out()
      and crew.station == station_id
      and now - crew.called_at >= 2m * station.run_minutes + 5m
  }
}

spec fn outlasts_rests(minutes: Int, state: State, id: Str, station: Station, now: Moment) -> Bool {
  every trainee: Text {
    if state.roster.row(trainee)?.is_present == true
        and state.turns.needs_on_record(trainee, id, station) {
      outlasts_rest(minutes, state.turns, trainee, now)
    }
  }
}

spec fn outlasts_rest(minutes: Int, turns: Turns, trainee: Str, now: Moment) -> Bool {
  every crew: Text {
    if turns.rows.row((trainee, crew))?.rest_ends() is some(end) {
      end.micros() - now.micros() < minutes * 1m.micros()
    }
  }
}

fn ranked(holdups: [Holdup]) -> List<Holdup> {
  claim every was in holdups {
    any holdup in result {
      (holdup.id, holdup.pace) == (was.id, was.pace)
        and if was.pace.is_stalled { holdup.is_holding_up }
    }
  }

  claim every holdup in result {
    any was in holdups {
      (holdup.id, holdup.minutes_left) == (was.id, was.minutes_left)
    }
  }

  longest = holdups.map(holdup => holdup.minutes_left).max()
  marked = holdups.map(holdup => {
    is_last = holdup.minutes_left > 0 and holdup.minutes_left == longest
    Holdup { ..holdup, is_holding_up: holdup.pace.is_stalled or is_last }
  })

  marked.sorted_by(holdup => (not holdup.pace.is_stalled, -holdup.minutes_left))
}

// The station's pace if a crew there is tying up its trainees, whatever else is going on.
fn stuck_crew(state: State, id: Str, station: Station, disabled: Set<Text>, now: Moment) -> Pace? {
  claim if has_overdue_crew(state, id, station, now) {
    result is some(:overdue_crew | :stranded_crew)
  }

  out = state.crews.all_with_key(it => it.out_at_station, id).values()

  // Nobody can report on such a crew, so the chief has to hand it over or call it off.
  if out.any(crew => disabled.has(crew.evaluator)) { return :stranded_crew }

  is_overdue = out.any(crew => crew.overdue_at(station) is some(time) and time <= now)
  if is_overdue { :overdue_crew } else { none }
}

// The work that's left at a station. `needs` has a row for each trainee, and a column for each
// role. `longest_alone` is the most minutes that any of them would take with the station to
// themselves.
data Backlog {
  needs: List<List<Bool>>,
  trainees: Int,
  crews: Int,
  most_roles: Int,
  longest_alone: Int,
}

fn backlog(turns: Turns, id: Str, station: Station, present: [Text], now: Moment) -> Backlog {
  claim every trainee in present {
    if turns.needs_on_record(trainee, id, station) {
      result.crews > 0 and outlasts_rest(result.longest_alone, turns, trainee, now)
    }
  }

  skills = skills_of(id, station)
  needs = present.map(trainee => skills.map(skill => turns.needs(trainee, skill, station)))
  roles_left = needs.map(row => row.count(is_needed => is_needed))

  // A crew assesses one trainee in each role, and each trainee in one role.
  longest_line = skills.map(skill => needs.count(row => row[skill.role])).max() else 0
  most_roles = roles_left.max() else 0
  trainees = roles_left.count(count => count > 0)
  alone = List<Int>.filled_by(present.size, place => {
    if roles_left[place] == 0 { return 0 }
    rest_minutes_left(turns, present[place], now) + runs_and_rests(station, roles_left[place])
  })

  crews = max(longest_line, most_roles)
  Backlog { needs, trainees, crews, most_roles, longest_alone: alone.max() else 0 }
}

// This rounds up to whole minutes.
fn rest_minutes_left(turns: Turns, trainee: Str, now: Moment) -> Int {
  claim result >= 0, outlasts_rest(result + 1, turns, trainee, now)

  end = turns.rest_ends(trainee) else return 0
  if end <= now { 0 } else { (end - now).micros().ceil_div(1m.micros()) }
}

// The minutes that this many runs take, with a rest between each two.
fn runs_and_rests(station: Station, runs: Int) -> Int {
  runs * station.run_minutes + (runs - 1) * station.rest_minutes
}

fn skills_of(id: Str, station: Station) -> List<Skill> {
  List<Skill>.filled_by(station.roles.size, role => Skill { station: id, role })
}

// The `minutes_left` that `list` would show for this station, without the work of finding its pace.
pub fn minutes_left_at(
  state: State,
  id: Str,
  station: Station,
  disabled: Set<Text>,
  now: Moment,
) -> Int {
  left = backlog(state.turns, id, station, state.ids_of(is_present: true), now)
  minutes_left(station, left, posts.staff_at(state, id, disabled, now).size)
}

fn measure(
  state: State,
  id: Str,
  station: Station,
  staff: [Evaluator],
  present: [Text],
  away: [Text],
  now: Moment,
) -> Holdup {
  claim result.id == id
  claim every trainee in present {
    if state.turns.needs_on_record(trainee, id, station) {
      outlasts_rest(result.minutes_left, state.turns, trainee, now)
    }
  }

  turns = state.turns
  (skills, left) = (skills_of(id, station), backlog(turns, id, station, present, now))
  var blocked_retests = 0
  for place, trainee in present {
    blocked_retests += skills.count(skill => {
      not staff.is_empty()
        and left.needs[place][skill.role]
        and staff.all(evaluator => turns.was_failed_by(trainee, evaluator.id, skill))
    })
  }

  trainees_away = away.count(trainee => skills.any(skill => turns.needs(trainee, skill, station)))
  idle_pace: Pace = if trainees_away > 0 { :all_away } else { :finished }
  Holdup {
    id,
    name: station.name,
    is_holding_up: false,
    pace: if left.crews == 0 { idle_pace } else { pace(state, id, station, staff, now) },
    max_crews: station.max_crews,
    evaluators: staff.map(evaluator => evaluator.name),
    trainees_left: left.trainees,
    trainees_away,
    blocked_retests,
    crews_left: left.crews,
    minutes_left: minutes_left(station, left, staff.size),
  }
}

// A best case, in which everyone passes and no other station wants them. It's set by the crews that
// each evaluator has to see, by the rounds that the trainees need, or by the one who needs longest.
// A station is reckoned as if it had at least one evaluator, and enough trainees for one crew.
fn minutes_left(station: Station, left: Backlog, evaluators: Int) -> Int {
  claim if left.crews > 0 { result >= left.longest_alone }

  (crews, most_roles, present) = (left.crews, left.most_roles, left.needs.size)
  if crews == 0 { return 0 }

  working = min(evaluators, station.max_crews else evaluators)
  for_evaluators = crews.ceil_div(max(working, 1)) * station.run_minutes
  crews_at_once = max(present / station.roles.size, 1)
  rounds = max(most_roles, crews.ceil_div(crews_at_once))
  for_trainees = max(runs_and_rests(station, rounds), left.longest_alone)
  max(for_evaluators, for_trainees)
}

fn pace(state: State, id: Str, station: Station, staff: [Evaluator], now: Moment) -> Pace {
  if station.is_closed() { return :closed }
  if staff.any(evaluator => evaluator.has_crew) { return :running }

  best = outlook.best_of(state, id, station, staff.map(it => it.id), now) else return :no_evaluator
  match best {
    :ready | :full => :running
    :waiting => :waiting
    :closed => :closed
    :short_handed => :short_handed
    :needs_other_evaluator => :needs_other_evaluator
    :all_away => :all_away
    :finished => :finished
  }
}
