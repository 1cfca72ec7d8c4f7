// A trainee's record: every turn that they have taken in a crew. Their rest, their tries and what
// they still need are all worked out from those turns, so none of them can get out of step.
import server/store
import ./grading { Verdict }
import ./station { Name, RestMinutes, Station, Tries }

// One role at one station, by the station's id and the role's position.
pub data Skill { station: Text, role: Size }
pub Skill is Ordered

pub type Duty = assessed | helper
pub type Outcome = passed | retest | out_of_tries | voided | helped | called_off
pub data Ending { at: Moment, outcome: Outcome }

pub data Turn {
  crew: Text,
  evaluator: Text,
  skill: Skill,
  duty: Duty,
  called_at: Moment,
  rest_minutes: RestMinutes,
  ending: Ending? = none,  // none while the crew is out
}

pub fn Turn.rest_ends(self) -> Moment? { (try @ending).at + 1m * @rest_minutes }

fn Turn.is_pass(self) -> Bool { @ending?.outcome is some(:passed) }

fn Turn.is_failure(self) -> Bool { @ending?.outcome is some(:retest | :out_of_tries) }

pub type Trainee {
  pub readonly name: Name,
  pub is_present: Bool = true,
  pub readonly turns: List<Turn> = [],  // oldest first
}
  // Nobody is called while they're in another crew, or before any earlier rest has ended.
  // allow(slow-guard): Only our own store is read.
  claim every j, later in @turns {
    every i in 0..j {
      @turns[i].ending is some(ending)
        and ending.at + 1m * @turns[i].rest_minutes <= later.called_at
    }
  }

  // An evaluator who has failed someone in a role never assesses them in it again.
  // allow(slow-guard): As above.
  claim every i, earlier in @turns {
    if earlier.ending?.outcome is some(:retest | :out_of_tries) {
      every j in i + 1..@turns.size {
        if @turns[j].duty is :assessed and @turns[j].skill == earlier.skill {
          @turns[j].evaluator != earlier.evaluator
        }
      }
    }
  }

pub Trainee is store.Row

pub fn Trainee.new(name: Name) -> Trainee {
  // With the claims of `call` and `finish`, this fixes what `tries_used` and `has_passed` mean.
  claim every skill: Skill {
    result.tries_used(skill) == 0 and not result.has_passed(skill)
  }

  Trainee { name }
}

pub fn Trainee.current_turn(self) -> Turn? {
  last = try @turns.last()
  if last.ending is none { last } else { none }
}

pub fn Trainee.turn_in(self, crew: Str) -> Turn {
  @turns.last_where(turn => turn.crew == crew) else panic("a crew's trainees have a turn in it")
}

// All that can happen to a turn is that it ends, once.
pub fn Trainee.keeps_turns_of(self, was: Trainee) -> Bool {
  @turns.size >= was.turns.size and every i, turn in was.turns {
    @turns[i] == Turn { ..turn, ending: turn.ending else @turns[i].ending }
  }
}

// When their rest ends. That's none before their first turn, and while they're in a crew. The last
// turn's rest may not be the last to end, if the clock was set back during that turn.
pub fn Trainee.rest_ends(self) -> Moment? {
  if @current_turn() is not none { return none }
  @turns.filter_map(turn => turn.rest_ends()).max()
}

pub fn Trainee.is_ready(self, now: Moment) -> Bool {
  claim result
    == (@is_present and every turn in @turns {
      turn.ending is some(ending) and ending.at + 1m * turn.rest_minutes <= now
    })

  @is_present and @turns.all(turn => turn.rest_ends() is some(end) and end <= now)
}

pub fn Trainee.has_passed(self, skill: Skill) -> Bool {
  @turns.any(turn => turn.skill == skill and turn.is_pass())
}

pub fn Trainee.pass_count(self) -> Int { @turns.count(turn => turn.is_pass()) }

pub fn Trainee.graded_count(self) -> Int {
  @turns.count(turn => turn.is_pass() or turn.is_failure())
}

pub fn Trainee.tries_used(self, skill: Skill) -> Int {
  @turns.count(turn => turn.skill == skill and (turn.is_pass() or turn.is_failure()))
}

pub fn Trainee.was_failed_by(self, evaluator: Str, skill: Skill) -> Bool {
  @turns.any(turn => turn.skill == skill and turn.is_failure() and turn.evaluator == evaluator)
}

pub fn Trainee.needs(self, skill: Skill, station: Station) -> Bool {
  require skill.role < station.roles.size

  station.roles[skill.role].is_graded()
    and not @has_passed(skill)
    and @tries_used(skill) < station.tries
}

// What they would do in this role for this evaluator, or none if they may not fill it.
pub fn Trainee.duty_in(self, skill: Skill, station: Station, evaluator: Str) -> Duty? {
  require skill.role < station.roles.size

  // Nobody is kept from a role unless they're out of tries, or this evaluator failed them in it.
  spec has_to_pass = station.roles[skill.role].checklist.size > 0 and not @has_passed(skill)
  spec is_own_retest = any turn in @turns {
    (turn.skill, turn.evaluator) == (skill, evaluator)
      and turn.ending?.outcome is some(:retest | :out_of_tries)
  }

  claim (result is some(:helper)) == not has_to_pass
  claim (result is some(:assessed))
    == (has_to_pass and @tries_used(skill) < station.tries and not is_own_retest)

  if not station.roles[skill.role].is_graded() or @has_passed(skill) { return :helper }
  if @needs(skill, station) and not @was_failed_by(evaluator, skill) { :assessed } else { none }
}

// Whether this is `was` with one more turn, which has just begun.
pub spec fn Trainee.is_called_from(
  self,
  was: Trainee,
  crew: Str,
  evaluator: Str,
  skill: Skill,
  station: Station,
  now: Moment,
) -> Bool {
  @turns.size == was.turns.size + 1
    and @turns[..was.turns.size] == was.turns
    and @turns.last() is some(turn)
    and (turn.crew, turn.evaluator, turn.skill) == (crew, evaluator, skill)
    and (turn.called_at, turn.rest_minutes) == (now, station.rest_minutes)
    and turn.ending is none
    and skill.role < station.roles.size
    and was.duty_in(skill, station, evaluator) == turn.duty
}

pub fn Trainee.call(
  edit self,
  crew: Str,
  evaluator: Str,
  skill: Skill,
  station: Station,
  now: Moment,
) {
  proved require skill.role < station.roles.size
  proved require @is_ready(now), @duty_in(skill, station, evaluator) is not none

  claim @is_present
  claim @is_called_from(old self, crew, evaluator, skill, station, now)
  claim @current_turn() == @turns.last()
  claim every each: Skill {
    @tries_used(each) == (old self).tries_used(each)
      and @has_passed(each) == (old self).has_passed(each)
  }

  // They're assessed only in a graded role that they haven't passed and have a try left for, and
  // they help in a graded role only once they've passed it.
  claim if @current_turn() is some(turn) {
    match turn.duty {
      :assessed => station.roles[skill.role].checklist.size > 0
        and not (old self).has_passed(skill)
        and (old self).tries_used(skill) < station.tries
      :helper => station.roles[skill.role].checklist.size == 0 or (old self).has_passed(skill)
    }
  }

  duty = @duty_in(skill, station, evaluator) else panic("the caller has checked the duty")
  rest_minutes = station.rest_minutes
  @turns.push(Turn { crew, evaluator, skill, duty, called_at: now, rest_minutes })
}

// How a turn ends: with a verdict on the trainee's checklist, or with none because they only
// helped, or because the crew was called off.
pub type Finish = graded(Verdict) | helped | called_off

// Whether this is `was` with its open turn ended, and its other turns as they were. A failure is a
// retest for as long as a try is left, and no other turn is called a failure.
pub spec fn Trainee.is_finished_from(
  self,
  was: Trainee,
  how: Finish,
  tries: Int,
  now: Moment,
) -> Bool {
  current = was.current_turn() else return false
  last = was.turns.size - 1
  @turns.size == was.turns.size
    and @turns[..last] == was.turns[..last]
    and @turns[last].ending is some(ending)
    and @turns[last] == Turn { ..current, ending }
    and ending.at == now
    and match how {
      :graded(:passed) => ending.outcome is :passed
      :graded(:failed) if was.tries_used(current.skill) + 1 < tries => ending.outcome is :retest
      :graded(:failed) => ending.outcome is :out_of_tries
      :graded(:voided) => ending.outcome is :voided
      :helped => ending.outcome is :helped
      :called_off => ending.outcome is :called_off
    }
}

// Ends the current turn, which starts the rest.
pub fn Trainee.finish(edit self, how: Finish, tries: Tries, now: Moment) {
  require @current_turn() is some(turn)
    and (how is :called_off or (how is :graded(_)) == (turn.duty is :assessed))

  claim @is_finished_from(old self, how, tries, now)

  // A try is used by a pass or a failure, in the role that was assessed, and by nothing else.
  spec current = (old @turns)[(old @turns).size - 1]
  spec uses_try = current.duty is :assessed and how is :graded(:passed | :failed)
  claim every skill: Skill {
    @tries_used(skill) - (old self).tries_used(skill)
      == if uses_try and skill == current.skill { 1 } else { 0 }
  }

  // Only a passing checklist passes a role, and a pass is never lost.
  claim every skill: Skill {
    @has_passed(skill)
      == ((old self).has_passed(skill) or (skill == current.skill and how is :graded(:passed)))
  }

  last = @turns.size - 1
  is_last_try = @tries_used(@turns[last].skill) + 1 >= tries
  outcome: Outcome = match how {
    :graded(:passed) => :passed
    :graded(:failed) => if is_last_try { :out_of_tries } else { :retest }
    :graded(:voided) => :voided
    :helped => :helped
    :called_off => :called_off
  }

  @turns[last].ending = Ending { at: now, outcome }
}
