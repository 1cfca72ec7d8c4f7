// What the chief sees of each station: how much is left to do there, and what's in the way.
import json { Json }
import ./outlook { Outlook }
import ./queue { Lane }
import ./state { State }
import ./station { Station }
import ./turns { Skill }

// An evaluator with no crew out counts as being at their last station for this long.
const presence = 30m

// A stalled station won't finish until the chief steps in.
pub table Pace          | is_stalled: Bool {
  finished              | false
  running               | false
  waiting               | false
  stranded_crew         | true
  no_evaluator          | true
  short_handed          | true
  needs_other_evaluator | true
}

// Apart from `trainees_away`, these count only the trainees who are present.
pub data Holdup {
  id: Text,
  name: Text,
  is_holding_up: Bool,
  pace: Pace,
  evaluators: List<Text>,
  trainees_left: Int,
  trainees_away: Int,
  blocked_retests: Int,  // those that none of its evaluators may take
  crews_left: Int,
  minutes_left: Int,
}

pub Holdup is Json

// Lists the stalled stations first, and then those with the most time left. The day is held up by
// the stalled ones, and by whichever would finish last. `disabled` has the ids of the evaluators
// who can't sign in.
pub fn list(state: State, disabled: Set<Text>, now: Moment) -> List<Holdup> {
  (present, away) = (state.ids_of(is_present: true), state.ids_of(is_present: false))

  // Nobody can report on these, so their trainees are stuck until the chief calls them off.
  out = state.crews.all_by(it => it.out_with_evaluator).values()
  stranded = out.filter(crew => disabled.has(crew.evaluator))

  var holdups = state.stations.all().map(row => {
    staff = staff_at(state, row.key(), now).filter(evaluator => not disabled.has(evaluator.id))
    var holdup = measure(state, row.key(), row.value(), staff, present, away, now)
    if stranded.any(crew => crew.station == row.key()) { holdup.pace = :stranded_crew }
    holdup
  })

  longest = holdups.map(holdup => holdup.minutes_left).max()
  for edit holdup in holdups {
    is_last = holdup.minutes_left > 0 and holdup.minutes_left == longest
    holdup.is_holding_up = holdup.pace.is_stalled or is_last
  }

  holdups.sort_by(holdup => (not holdup.pace.is_stalled, -holdup.minutes_left))
  holdups
}

data Evaluator { id: Text, name: Text, has_crew: Bool }

fn staff_at(state: State, station_id: Str, now: Moment) -> List<Evaluator> {
  var staff = List<Evaluator>()
  for (id, post) in state.posts.all().to_list() {
    has_crew = state.has_crew_out(id)
    if post.station == station_id and (has_crew or now < post.last_seen + presence) {
      staff.push(Evaluator { id, name: post.evaluator_name, has_crew })
    }
  }

  staff
}

fn measure(
  state: State,
  id: Str,
  station: Station,
  staff: [Evaluator],
  present: [Text],
  away: [Text],
  now: Moment,
) -> Holdup {
  turns = state.turns
  skills = List<Skill>.filled_by(station.roles.size, role => Skill { station: id, role })
  needs = present.map(trainee => skills.map(skill => turns.needs(trainee, skill, station)))
  roles_left = needs.map(row => row.count(is_needed => is_needed))
  var blocked_retests = 0
  for place, trainee in present {
    blocked_retests += skills.count(skill => {
      not staff.is_empty()
        and needs[place][skill.role]
        and staff.all(evaluator => turns.was_failed_by(trainee, evaluator.id, skill))
    })
  }

  // A crew assesses one trainee in each role, and each trainee in one role.
  longest_line = skills.map(skill => needs.count(row => row[skill.role])).max() else 0
  most_roles = roles_left.max() else 0
  crews_left = max(longest_line, most_roles)
  Holdup {
    id,
    name: station.name,
    is_holding_up: false,
    pace: if crews_left == 0 { :finished } else { pace(state, id, station, staff, now) },
    evaluators: staff.map(evaluator => evaluator.name),
    trainees_left: roles_left.count(count => count > 0),
    trainees_away: away.count(trainee => skills.any(skill => turns.needs(trainee, skill, station))),
    blocked_retests,
    crews_left,
    minutes_left: minutes_left(station, crews_left, most_roles, staff.size, present.size),
  }
}

// A best case, in which everyone passes and no other station wants them. It's set by the crews that
// each evaluator has to see, or by the rounds that the trainees need, with a rest between each two.
// A station is reckoned as if it had at least one evaluator, and enough trainees for one crew.
fn minutes_left(
  station: Station,
  crews: Int,
  most_roles: Int,
  evaluators: Int,
  present: Int,
) -> Int {
  if crews == 0 { return 0 }

  for_evaluators = crews.ceil_div(max(evaluators, 1)) * station.run_minutes
  crews_at_once = max(present / station.roles.size, 1)
  rounds = max(most_roles, crews.ceil_div(crews_at_once))
  for_trainees = rounds * station.run_minutes + (rounds - 1) * station.rest_minutes
  max(for_evaluators, for_trainees)
}

fn pace(state: State, id: Str, station: Station, staff: [Evaluator], now: Moment) -> Pace {
  if staff.any(evaluator => evaluator.has_crew) { return :running }

  var outlooks = List<Outlook>()
  for evaluator in staff {
    lane = Lane { station_id: id, station: copy station, evaluator: evaluator.id }
    outlooks.push(outlook.forecast(state, lane, now).outlook)
    if outlooks.has(:ready) { break }  // Forecasts are slow, and none can be better.
  }

  best = outlooks.min_by(each => Int(each)) else return :no_evaluator
  match best {
    :ready => :running
    :waiting => :waiting
    :short_handed => :short_handed
    :needs_other_evaluator => :needs_other_evaluator
    :finished => :finished
  }
}
