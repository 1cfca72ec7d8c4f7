// What a change has to show before it may begin, hand over or end a trainee's turn. `State.rules`
// applies these to every write. They tie each turn to the earlier ones, the crew, the station and
// the clock.
//
// They don't call exam.stet or `duty_in`, since a slip there would then be in the rule too.
import ./crew { Crew }
import ./grading
import ./state { State }
import ./station { Role, Station }
import ./trainee { Trainee }
import ./turns { Outcome, Turn, Turns }
import ./upgrade { OldRecord }

// One change to the State, and who made it when.
pub data Change { before: read State, after: read State, user: Text, now: Moment }

// Whether this change takes the trainee's record out of those that an earlier release saved.
pub fn Change.moves(self, trainee: Str) -> Bool {
  @before.old_records.has(trainee) and not @after.old_records.has(trainee)
}

// The trainee is now on the roster, and has gained the record's turns and no others.
pub fn Change.moves_whole(self, trainee: Str, record: OldRecord) -> Bool {
  gained = @after.turns.rows.count_under(trainee) - @before.turns.rows.count_under(trainee)
  @after.roster.get(trainee) == Trainee { name: record.name, is_present: record.is_present }
    and gained == record.turns.size
    and record.turns.all(was => {
      @after.turns.rows.get((trainee, was.crew)) is some(turn)
        and (turn.evaluator, turn.skill, turn.duty) == (was.evaluator, was.skill, was.duty)
        and (turn.called_at, turn.rest_minutes) == (was.called_at, was.rest_minutes)
        and turn.ending == was.ending
    })
}

// Nobody is called while they're in another crew, or before any earlier rest has ended.
pub spec fn Change.calls_only_the_rested(self) -> Bool {
  every trainee: Text, crew: Text, other: Text {
    if @new_turn(trainee, crew) is some(turn)
        and other != crew
        and @after.turns.rows.row((trainee, other)) is some(earlier) {
      earlier.ending is some(ending) and ending.at + 1m * earlier.rest_minutes <= turn.called_at
    }
  }
}

// An evaluator who has failed someone in a role never assesses them in it again, whether they call
// the crew or are handed it.
pub spec fn Change.retests_with_others(self) -> Bool {
  every trainee: Text, crew: Text, other: Text {
    if (@new_turn(trainee, crew) else @handed_turn(trainee, crew)) is some(turn)
        and turn.duty is :assessed
        and @after.turns.rows.row((trainee, other)) is some(earlier)
        and earlier.skill == turn.skill
        and earlier.ending?.outcome is some(:retest | :out_of_tries) {
      earlier.evaluator != turn.evaluator
    }
  }
}

// The trainee's turn in this crew, if this change has begun it.
spec fn Change.new_turn(self, trainee: Str, crew: Str) -> Turn? {
  if @moves(trainee) or @before.turns.rows.row((trainee, crew)) is not none { return none }
  @after.turns.rows.row((trainee, crew))
}

// The trainee's turn in this crew, if this change has given it another evaluator.
spec fn Change.handed_turn(self, trainee: Str, crew: Str) -> Turn? {
  was = try @before.turns.rows.row((trainee, crew))
  turn = try @after.turns.rows.row((trainee, crew))
  if turn.evaluator == was.evaluator { none } else { turn }
}

// The trainee's new turn is their seat in a crew that this change has called.
pub fn Change.begins_fairly(self, trainee: Str, crew_id: Str, turn: Turn) -> Bool {
  crew = @after.crews.get(crew_id) else return false
  station = @after.stations.get(crew.station) else return false
  role = station.roles.get(turn.skill.role) else return false

  not @before.crews.has(crew_id)
    and crew.is_out()
    and crew.trainees.get(turn.skill.role) == trainee
    and (crew.evaluator, crew.called_at) == (@user, @now)
    and (turn.evaluator, turn.called_at) == (@user, @now)
    and turn.skill.station == crew.station
    and turn.rest_minutes == station.rest_minutes
    and turn.ending is none
    and @before.is_ready(trainee, @now)
    and has_right_duty(@before.turns, trainee, turn, role, station)
}

fn has_right_duty(was: Turns, trainee: Str, turn: Turn, role: Role, station: Station) -> Bool {
  has_to_pass = role.checklist.size > 0 and not was.has_passed(trainee, turn.skill)
  match turn.duty {
    :assessed => has_to_pass
      and was.tries_used(trainee, turn.skill) < station.tries
      and not was.was_failed_by(trainee, turn.evaluator, turn.skill)
    :helper => not has_to_pass
  }
}

// The turn's new evaluator is its crew's, and isn't being given a retest of their own failure.
pub fn Change.hands_over_fairly(self, trainee: Str, crew_id: Str, turn: Turn) -> Bool {
  @after.crews.get(crew_id)?.evaluator == turn.evaluator
    and (turn.duty is :helper
      or not @before.turns.was_failed_by(trainee, turn.evaluator, turn.skill))
}

// The trainee's turn has ended just now, with the outcome that it earned.
pub fn Change.ends_fairly(self, trainee: Str, crew_id: Str, turn: Turn) -> Bool {
  ending = turn.ending else return false
  crew = @after.crews.get(crew_id) else return false
  station = @after.stations.get(turn.skill.station) else return false

  tries_used = @before.turns.tries_used(trainee, turn.skill)
  ending.at == @now and earned_outcome(turn, tries_used, crew, station) == ending.outcome
}

// This is none while the crew is out, or if its report has no proper checklist for this turn.
fn earned_outcome(turn: Turn, tries_used: Int, crew: Crew, station: Station) -> Outcome? {
  if crew.status is :out { return none }
  if crew.status is :called_off { return :called_off }
  if turn.duty is :helper { return :helped }

  role = try station.roles.get(turn.skill.role)
  sheet = try crew.sheet_for(role.name)
  if sheet.marks.size != role.checklist.size { return none }

  match grading.grade(role, sheet.marks) {
    :passed => :passed
    :voided => :voided
    :failed if tries_used + 1 < station.tries => :retest
    :failed => :out_of_tries
  }
}
