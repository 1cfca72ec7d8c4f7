// How much work is left at a station, and how long it will take at best.
import ./posts
import ./state { State }
import ./station { Station }
import ./turns { Turns }

// The work that those who are present have left at a station.
pub data Backlog {
  needs: List<List<Size>>,  // the roles that each of them needs, in the order of `present`
  trainees: Int,            // how many need any
  crews: Int,
  most_roles: Int,     // the most that any of them needs
  longest_alone: Int,  // the most minutes that any would take with the station to themselves
}

pub fn backlog(turns: Turns, id: Str, station: Station, present: [Text], now: Moment) -> Backlog {
  claim every trainee in present {
    if turns.needs_on_record(trainee, id, station) {
      result.crews > 0 and outlasts_rest(result.longest_alone, turns, trainee, now)
    }
  }

  needs = present.map(trainee => turns.roles_needed(trainee, id, station))

  // A crew assesses one trainee in each role, and each trainee in one role.
  lines = List<Int>.filled_by(station.roles.size, role => needs.count(roles => roles.has(role)))
  most_roles = needs.map(roles => roles.size).max() else 0
  crews = max(lines.max() else 0, most_roles)

  alone = List<Int>.filled_by(present.size, place => {
    if needs[place].is_empty() { return 0 }
    rest_minutes_left(turns, present[place], now) + runs_and_rests(station, needs[place].size)
  })

  trainees = needs.count(roles => not roles.is_empty())
  Backlog { needs, trainees, crews, most_roles, longest_alone: alone.max() else 0 }
}

// A best case, in which everyone passes and no other station wants them. It's set by the crews that
// each evaluator has to see, by the rounds that the trainees need, or by the one who needs longest.
// A station is reckoned as if it had at least one evaluator, and enough trainees for one crew.
pub fn minutes_left(station: Station, left: Backlog, evaluators: Int) -> Int {
  claim if left.crews > 0 { result >= left.longest_alone }

  (crews, most_roles, present) = (left.crews, left.most_roles, left.needs.size)
  if crews == 0 { return 0 }

  working = min(evaluators, station.max_crews else evaluators)
  for_evaluators = crews.ceil_div(max(working, 1)) * station.run_minutes
  crews_at_once = max(present / station.roles.size, 1)
  rounds = max(most_roles, crews.ceil_div(crews_at_once))
  for_trainees = max(runs_and_rests(station, rounds), left.longest_alone)
  max(for_evaluators, for_trainees)
}

// The `minutes_left` that the holdups would show for this station, without the rest of their work.
pub fn minutes_left_at(
  state: State,
  id: Str,
  station: Station,
  disabled: Set<Text>,
  now: Moment,
) -> Int {
  left = backlog(state.turns, id, station, state.ids_of(is_present: true), now)
  minutes_left(station, left, posts.staff_at(state, id, disabled, now).size)
}

// The minutes that this many runs take, with a rest between each two.
fn runs_and_rests(station: Station, runs: Int) -> Int {
  runs * station.run_minutes + (runs - 1) * station.rest_minutes
}

// This rounds up to whole minutes.
fn rest_minutes_left(turns: Turns, trainee: Str, now: Moment) -> Int {
  claim result >= 0, outlasts_rest(result + 1, turns, trainee, now)

  end = turns.rest_ends(trainee) else return 0
  if end <= now { 0 } else { (end - now).micros().ceil_div(1m.micros()) }
}

// Every rest of theirs ends in under this many minutes.
pub spec fn outlasts_rest(minutes: Int, turns: Turns, trainee: Str, now: Moment) -> Bool {
  every crew: Text {
    if turns.rows.row((trainee, crew))?.rest_ends() is some(end) {
      end.micros() - now.micros() < minutes * 1m.micros()
    }
  }
}
