// What a change has to show before it may begin or end a trainee's turn. `State.rules` applies
// these to every write. They tie a Trainee's own claims to the crew, the station and the clock.
//
// They don't call exam.stet or `duty_in`, since a slip there would then be in the rule too.
import ./crew { Crew }
import ./grading
import ./state { State }
import ./station { Role, Station }
import ./trainee { Outcome, Trainee, Turn }

// One change to the State, and who made it when.
pub data Change { before: read State, after: read State, user: Text, now: Moment }

// If the trainee `id` has gained a turn, it's their seat in a crew that this change has called.
pub fn Change.begins_fairly(self, id: Str, was: Trainee, trainee: Trainee) -> Bool {
  turn = trainee.turns.get(was.turns.size) else return true
  crew = @after.crews.get(turn.crew) else return false
  station = @after.stations.get(crew.station) else return false
  role = station.roles.get(turn.skill.role) else return false

  not @before.crews.has(turn.crew)
    and crew.is_out()
    and crew.trainees.get(turn.skill.role) == id
    and (crew.evaluator, crew.called_at) == (@user, @now)
    and (turn.evaluator, turn.called_at) == (@user, @now)
    and turn.skill.station == crew.station
    and turn.rest_minutes == station.rest_minutes
    and turn.ending is none
    and was.is_present
    and has_right_duty(was, turn, role, station)
}

fn has_right_duty(was: Trainee, turn: Turn, role: Role, station: Station) -> Bool {
  has_to_pass = role.checklist.size > 0 and not was.has_passed(turn.skill)
  match turn.duty {
    :assessed => has_to_pass and was.tries_used(turn.skill) < station.tries
    :helper => not has_to_pass
  }
}

// If the trainee's open turn has ended, it ended just now, with the outcome that it earned.
pub fn Change.ends_fairly(self, was: Trainee, trainee: Trainee) -> Bool {
  turn = was.current_turn() else return true
  ending = trainee.turns.get(was.turns.size - 1)?.ending else return true
  crew = @after.crews.get(turn.crew) else return false
  station = @after.stations.get(turn.skill.station) else return false

  ending.at == @now and earned_outcome(was, turn, crew, station) == ending.outcome
}

// This is none while the crew is out, or if its report has no proper checklist for this turn.
fn earned_outcome(was: Trainee, turn: Turn, crew: Crew, station: Station) -> Outcome? {
  if crew.status is :out { return none }
  if crew.status is :called_off { return :called_off }
  if turn.duty is :helper { return :helped }

  role = try station.roles.get(turn.skill.role)
  sheet = try crew.sheet_for(role.name)
  if sheet.marks.size != role.checklist.size { return none }

  match grading.grade(role, sheet.marks) {
    :passed => :passed
    :voided => :voided
    :failed if was.tries_used(turn.skill) + 1 < station.tries => :retest
    :failed => :out_of_tries
  }
}
