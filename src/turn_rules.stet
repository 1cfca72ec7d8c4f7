// What a change has to show before it may begin or end a trainee's turn. `State.rules` applies
// these to every write. They tie a Trainee's own claims to the crew, the station and the clock.
//
// They don't call exam.stet or `duty_in`, since a slip there would then be in the rule too.
import ./state { State }
import ./station { Role, Station }
import ./trainee { Trainee, Turn }

// One change to the State, and who made it when.
pub data Change { before: read State, after: read State, user: Str, now: Moment }

// If the trainee `id` has gained a turn, it's their seat in a crew that this change has called.
pub fn Change.begins_fairly(self, id: Str, was: Trainee, trainee: Trainee) -> Bool {
  turn = trainee.turns.get(was.turns.size) else return true
  crew = @after.crews.get(turn.crew) else return false
  station = @after.stations.get(crew.station) else return false
  role = station.roles.get(turn.skill.role) else return false

  not @before.crews.has(turn.crew)
    and crew.is_out()
    and crew.trainees.get(turn.skill.role) == id
    and (crew.evaluator, crew.called_at) == (@user, @now)
    and (turn.evaluator, turn.called_at) == (@user, @now)
    and turn.skill.station == crew.station
    and turn.rest_minutes == station.rest_minutes
    and turn.ending is none
    and was.is_present
    and has_right_duty(was, turn, role, station)
}

fn has_right_duty(was: Trainee, turn: Turn, role: Role, station: Station) -> Bool {
  has_to_pass = role.checklist.size > 0 and not was.has_passed(turn.skill)
  match turn.duty {
    :assessed => has_to_pass and was.tries_used(turn.skill) < station.tries
    :helper => not has_to_pass
  }
}
