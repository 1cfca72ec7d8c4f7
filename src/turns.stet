// Every turn that a trainee has taken in a crew. Their rest, their tries and what they still need
// are all worked out from those turns, so none of them can get out of step.
//
// A record can be any length. So each turn is a row of its own, and everything but a trainee's full
// history is looked up in an index. The functions that end in `on_record` are for claims, and say
// what those lookups have to find.
import server/store
import ./grading { Verdict }
import ./station { RestMinutes, Station, Tries }

const max_count = 1 << 50  // The store's counts stop here.

// One role at one station, by the station's id and the role's position.
pub data Skill { station: Text, role: Size }
pub Skill is Ordered

pub type Duty = assessed | helper
pub type Outcome = passed | retest | out_of_tries | voided | helped | called_off
pub data Ending { at: Moment, outcome: Outcome }

pub data Turn {
  evaluator: Text,
  skill: Skill,
  duty: Duty,
  called_at: Moment,
  rest_minutes: RestMinutes,
  ending: Ending? = none,  // none while the crew is out
}

pub fn Turn.rest_ends(self) -> Moment? { (try @ending).at + 1m * @rest_minutes }

// Each key begins with the trainee's id.
pub data TurnIndexes {
  open: store.Index<Text>,
  rest_end: store.Index<(Text, Moment)>,
  pass: store.Index<(Text, Skill)>,
  graded: store.Index<(Text, Skill)>,
}

pub TurnIndexes is store.Indexes<(Text, Text), Turn> {
  fn add_keys(edit self, key: (Text, Text), turn: Turn) {
    (trainee, _) = key
    if turn.rest_ends() is some(end) {
      @rest_end.add((trainee, end))
    } else {
      @open.add_unique(trainee)
    }

    if turn.ending?.outcome is some(:passed) { @pass.add((trainee, turn.skill)) }
    if turn.ending?.outcome is some(:passed | :retest | :out_of_tries) {
      @graded.add((trainee, turn.skill))
    }
  }
}

// A row's key is the ids of its trainee and its crew. Ids sort by age, even if the clock is set
// back.
pub type Turns {
  pub readonly rows: store.Table<(Text, Text), Turn, store.InMemory, TurnIndexes> = store.Table(),
}

pub Turns is store.Tables

pub fn Turns.new() -> Turns { Turns {} }

// Each of their turns with its crew's id, oldest first.
pub fn Turns.history(self, trainee: Str) -> List<(Text, Turn)> {
  @rows.all().under(trainee).map(row => (row.key().1, row.value()))
}

pub fn Turns.has_any(self, trainee: Str) -> Bool {
  claim result == any crew: Text { @rows.row((trainee, crew)) is not none }

  @rows.count_under(trainee) > 0
}

pub fn Turns.turn_in(self, trainee: Str, crew: Str) -> Turn {
  @rows.get((trainee, crew)) else panic("a crew's trainees have a turn in it")
}

pub fn Turns.current_crew(self, trainee: Str) -> Text? {
  ((_, crew), _) = try @rows.find(it => it.open, trainee)
  crew
}

pub fn Turns.is_busy(self, trainee: Str) -> Bool { @rows.count_by(it => it.open, trainee) > 0 }

// When the last of their rests ends, or none if no turn of theirs has ended. That may not be the
// last turn's rest, if the clock was set back during that turn.
pub fn Turns.rest_ends(self, trainee: Str) -> Moment? {
  claim every crew: Text {
    if @rows.row((trainee, crew))?.rest_ends() is some(end) { result is some(last) and end <= last }
  }

  claim if result is some(last) {
    any crew: Text { @rows.row((trainee, crew))?.rest_ends() == last }
  }

  latest = @rows.all_by(it => it.rest_end).under(trainee).reversed().limit(1).values()
  latest.first()?.rest_ends()
}

// Every turn of theirs has ended, and so has its rest.
pub spec fn Turns.is_rested_on_record(self, trainee: Str, now: Moment) -> Bool {
  every crew: Text {
    if @rows.row((trainee, crew)) is some(turn) {
      turn.ending is some(ending) and ending.at + 1m * turn.rest_minutes <= now
    }
  }
}

pub fn Turns.is_rested(self, trainee: Str, now: Moment) -> Bool {
  claim result == @is_rested_on_record(trainee, now)

  not @is_busy(trainee) and (@rest_ends(trainee) else now) <= now
}

pub spec fn Turns.has_pass_on_record(self, trainee: Str, skill: Skill) -> Bool {
  any crew: Text {
    @rows.row((trainee, crew)) is some(turn)
      and turn.skill == skill
      and turn.ending?.outcome is some(:passed)
  }
}

pub fn Turns.has_passed(self, trainee: Str, skill: Skill) -> Bool {
  claim result == @has_pass_on_record(trainee, skill)

  @rows.count_by(it => it.pass, (trainee, skill)) > 0
}

pub fn Turns.pass_count(self, trainee: Str) -> Int {
  @rows.all_by(it => it.pass).under(trainee).count()
}

pub fn Turns.graded_count(self, trainee: Str) -> Int {
  @rows.all_by(it => it.graded).under(trainee).count()
}

// How many of their turns in this role were passed or failed.
pub spec fn Turns.tries_on_record(self, trainee: Str, skill: Skill) -> Int {
  @rows.rows_with(it => it.graded, (trainee, skill)).size()
}

pub fn Turns.tries_used(self, trainee: Str, skill: Skill) -> Int {
  claim result == min(@tries_on_record(trainee, skill), max_count)

  // With the claims of `call`, `finish` and `end`, this fixes what the count means.
  claim if (every crew: Text { @rows.row((trainee, crew)) is none }) { result == 0 }

  @rows.count_by(it => it.graded, (trainee, skill))
}

pub spec fn Turns.has_failure_on_record(self, trainee: Str, evaluator: Str, skill: Skill) -> Bool {
  any crew: Text {
    @rows.row((trainee, crew)) is some(turn)
      and (turn.skill, turn.evaluator) == (skill, evaluator)
      and turn.ending?.outcome is some(:retest | :out_of_tries)
  }
}

pub fn Turns.was_failed_by(self, trainee: Str, evaluator: Str, skill: Skill) -> Bool {
  claim result == @has_failure_on_record(trainee, evaluator, skill)

  attempts = @rows.all_with_key(it => it.graded, (trainee, skill)).values()
  attempts.any(turn => turn.evaluator == evaluator and turn.ending?.outcome is not some(:passed))
}

fn Turns.needs(self, trainee: Str, skill: Skill, station: Station) -> Bool {
  require skill.role < station.roles.size

  station.roles[skill.role].is_graded()
    and not @has_passed(trainee, skill)
    and @tries_used(trainee, skill) < station.tries
}

// The positions of the roles that they need at this station.
pub fn Turns.roles_needed(self, trainee: Str, id: Str, station: Station) -> List<Size> {
  claim result.is_empty() == not @needs_on_record(trainee, id, station)

  // The holdups ask this of every trainee at every station, so it copies the id just once.
  var roles = List<Size>(), skill = Skill { station: id, role: 0 }
  for role in 0..station.roles.size {
    skill.role = role
    if @needs(trainee, skill, station) { roles.push(role) }
  }

  roles
}

// Whether `roles_needed` would list any. This stops at the first, so it's quicker.
pub fn Turns.needs_station(self, trainee: Str, id: Str, station: Station) -> Bool {
  claim result == @needs_on_record(trainee, id, station)

  any role in 0..station.roles.size { @needs(trainee, Skill { station: id, role }, station) }
}

// The station has a graded role that they haven't passed, and have a try left for.
pub spec fn Turns.needs_on_record(self, trainee: Str, id: Str, station: Station) -> Bool {
  any position, role in station.roles {
    role.checklist.size > 0
      and not @has_pass_on_record(trainee, Skill { station: id, role: position })
      and @tries_on_record(trainee, Skill { station: id, role: position }) < station.tries
  }
}

// Nobody is kept from a role unless they're out of tries, or this evaluator failed them in it.
pub spec fn Turns.duty_on_record(
  self,
  trainee: Str,
  skill: Skill,
  station: Station,
  evaluator: Str,
) -> Duty? {
  role = try station.roles.get(skill.role)
  if role.checklist.size == 0 or @has_pass_on_record(trainee, skill) { return :helper }
  if @tries_on_record(trainee, skill) >= station.tries { return none }
  if @has_failure_on_record(trainee, evaluator, skill) { none } else { :assessed }
}

// What they would do in this role for this evaluator, or none if they may not fill it.
pub fn Turns.duty_in(self, trainee: Str, skill: Skill, station: Station, evaluator: Str) -> Duty? {
  require skill.role < station.roles.size
  claim result == @duty_on_record(trainee, skill, station, evaluator)

  if not station.roles[skill.role].is_graded() or @has_passed(trainee, skill) { return :helper }
  used = @tries_used(trainee, skill)
  if used == 0 { return :assessed }
  if used < station.tries and not @was_failed_by(trainee, evaluator, skill) {
    :assessed
  } else {
    none
  }
}

// Whether the trainee has a turn in this crew that has just begun, and didn't in `was`.
pub spec fn Turns.is_called_from(
  self,
  was: Turns,
  trainee: Str,
  crew: Str,
  evaluator: Str,
  skill: Skill,
  station: Station,
  now: Moment,
) -> Bool {
  was.rows.row((trainee, crew)) is none
    and @rows.row((trainee, crew)) is some(turn)
    and (turn.evaluator, turn.skill) == (evaluator, skill)
    and (turn.called_at, turn.rest_minutes) == (now, station.rest_minutes)
    and turn.ending is none
    and was.duty_on_record(trainee, skill, station, evaluator) == turn.duty
}

pub fn Turns.call(
  edit self,
  trainee: Str,
  crew: Str,
  evaluator: Str,
  skill: Skill,
  station: Station,
  now: Moment,
) {
  proved require @is_rested_on_record(trainee, now)
  proved require @duty_on_record(trainee, skill, station, evaluator) is not none

  claim @is_called_from(old self, trainee, crew, evaluator, skill, station, now)
  claim @rows.differs_only_at(old @rows, (trainee, crew))
  claim every id: Text, each: Skill {
    @tries_on_record(id, each) == (old self).tries_on_record(id, each)
      and @has_pass_on_record(id, each) == (old self).has_pass_on_record(id, each)
  }

  // They're assessed only in a graded role that they haven't passed and have a try left for, and
  // they help in a graded role only once they've passed it.
  claim if @rows.row((trainee, crew)) is some(turn) {
    match turn.duty {
      :assessed => station.roles[skill.role].checklist.size > 0
        and not (old self).has_pass_on_record(trainee, skill)
        and (old self).tries_on_record(trainee, skill) < station.tries
      :helper => station.roles[skill.role].checklist.size == 0
        or (old self).has_pass_on_record(trainee, skill)
    }
  }

  duty = @duty_in(trainee, skill, station, evaluator) else panic("the caller has checked the duty")
  rest_minutes = station.rest_minutes
  @rows.insert((trainee, crew), Turn { evaluator, skill, duty, called_at: now, rest_minutes })
}

// Whether their turn in this crew is a retest of one that this evaluator failed.
pub fn Turns.is_retest_of(self, trainee: Str, crew: Str, evaluator: Str) -> Bool {
  turn = @turn_in(trainee, crew)
  turn.duty is :assessed and @was_failed_by(trainee, evaluator, turn.skill)
}

// Gives their open turn in this crew to another evaluator.
pub fn Turns.hand_over(edit self, trainee: Str, crew: Str, evaluator: Str) {
  require @rows.get((trainee, crew)) is some(open) and open.ending is none

  claim @rows.row((trainee, crew)) == Turn { ..(old self).turn_in(trainee, crew), evaluator }
  claim @rows.differs_only_at(old @rows, (trainee, crew))
  claim every id: Text, skill: Skill {
    @tries_on_record(id, skill) == (old self).tries_on_record(id, skill)
  }

  @rows.put((trainee, crew), Turn { ..@turn_in(trainee, crew), evaluator })
}

// How a turn ends: with a verdict on the trainee's checklist, or with none because they only
// helped, or because the crew was called off.
pub type Finish = graded(Verdict) | helped | called_off

// Whether the trainee's turn in this crew was open in `was`, and has just ended. A failure is a
// retest for as long as a try is left, and no other turn is called a failure.
pub spec fn Turns.is_finished_from(
  self,
  was: Turns,
  trainee: Str,
  crew: Str,
  how: Finish,
  tries: Int,
  now: Moment,
) -> Bool {
  was.rows.row((trainee, crew)) is some(open)
    and open.ending is none
    and @rows.row((trainee, crew)) is some(ended)
    and ended.ending is some(ending)
    and ended == Turn { ..open, ending }
    and ending.at == now
    and match how {
      :graded(:passed) => ending.outcome is :passed
      :graded(:failed) if was.tries_on_record(trainee, open.skill) + 1 < tries =>
        ending.outcome is :retest
      :graded(:failed) => ending.outcome is :out_of_tries
      :graded(:voided) => ending.outcome is :voided
      :helped => ending.outcome is :helped
      :called_off => ending.outcome is :called_off
    }
}

// Ends their turn in this crew, which starts the rest.
pub fn Turns.finish(edit self, trainee: Str, crew: Str, how: Finish, tries: Tries, now: Moment) {
  require @rows.get((trainee, crew)) is some(open)
    and open.ending is none
    and (how is :called_off or (how is :graded(_)) == (open.duty is :assessed))

  claim @is_finished_from(old self, trainee, crew, how, tries, now)
  claim @rows.differs_only_at(old @rows, (trainee, crew))

  // A try is used by nothing but a pass or a failure, and only in the role that was assessed.
  spec current = (old self).turn_in(trainee, crew)
  spec uses_try = current.duty is :assessed and how is :graded(:passed | :failed)
  claim every id: Text, skill: Skill {
    if not (uses_try and id == trainee and skill == current.skill) {
      @tries_on_record(id, skill) == (old self).tries_on_record(id, skill)
    }
  }

  // Only a passing checklist passes a role, and a pass is never lost.
  claim every id: Text, skill: Skill {
    @has_pass_on_record(id, skill)
      == ((old self).has_pass_on_record(id, skill)
        or (id == trainee and skill == current.skill and how is :graded(:passed)))
  }

  turn = @turn_in(trainee, crew)
  is_last_try = @tries_used(trainee, turn.skill) + 1 >= tries
  outcome: Outcome = match how {
    :graded(:passed) => :passed
    :graded(:failed) => if is_last_try { :out_of_tries } else { :retest }
    :graded(:voided) => :voided
    :helped => :helped
    :called_off => :called_off
  }

  @end(trainee, crew, turn, Ending { at: now, outcome })
}

fn Turns.end(edit self, trainee: Str, crew: Str, turn: Turn, ending: Ending) {
  proved require @rows.row((trainee, crew)) == turn, turn.ending is none

  // Each pass or failure uses just one try.
  spec added = if ending.outcome is :passed | :retest | :out_of_tries { 1 } else { 0 }
  claim @tries_used(trainee, turn.skill)
    == min((old self).tries_used(trainee, turn.skill) + added, max_count)
  claim every id: Text, skill: Skill {
    if added == 0 or id != trainee or skill != turn.skill {
      @tries_on_record(id, skill) == (old self).tries_on_record(id, skill)
    }
  }

  @rows.put((trainee, crew), Turn { ..turn, ending })
}

// Adds a turn that an earlier release saved. package.stet lets only the upgrade call this.
pub fn Turns.restore(edit self, trainee: Str, crew: Str, turn: Turn) {
  @rows.insert((trainee, crew), turn)
}
