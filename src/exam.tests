// Plays random exam days, and compares each step with a plain model of the spec. The model calls
// none of the program's rules, and finds the best crew by trying every one.
import random
import server/saved_state
import ./dispatch
import ./grading { Mark }
import ./holdups { Holdup }
import ./outlook { Outlook }
import ./pace { Pace }
import ./progress { Activity, Standing }
import ./station { MaxCrews, Step }
import ./trainee { Trainee }

const all_names: List<Text> = ["a", "b", "c", "d", "e", "f", "g"]
const evaluators: List<Text> = ["ruiz", "shaw", "tate"]

// A station. Its roles are named by their positions, and `graded` says which of them are graded.
data Plan { id: Text, graded: List<Bool>, run_minutes: Int = 5, rest_minutes: Int, tries: Int }

fn Plan.size(self) -> Size { @graded.size }

fn Plan.station(self) -> Station {
  roles = List<Role>.filled_by(@size(), role => {
    Role { name: "{role}", checklist: if @graded[role] { [Step { text: "a" }] } else { [] } }
  })

  Plan { id, run_minutes, rest_minutes, tries, .. } = self
  Station { name: id, run_minutes, rest_minutes, tries, roles }
}

fn random_plan(id: Str, size: Size, edit rng: random.Rng) -> Plan {
  var graded = List<Bool>.filled_by(size, _ => rng.below(3) > 0)
  graded[rng.below(size)] = true
  Plan {
    id,
    graded,
    run_minutes: 1 + rng.below(9),
    rest_minutes: 3 * rng.below(4),
    tries: 1 + rng.below(5),
  }
}

data ModelCrew { id: Text, plan: Plan, members: List<Text>, called_at: Moment }

type Model {
  names: List<Text>,  // in the order that they were enrolled
  plans: List<Plan>,
  out: Map<Text, ModelCrew> = Map(),                   // by evaluator
  last_seen: Map<Text, (List<Text>, Moment)> = Map(),  // each evaluator's stations, and when
  told: Map<Text, Moment> = Map(),                     // the `ready_at` of their latest answer
  last_crew: Map<Text, Text> = Map(),                  // the station of their last crew
  disabled: Set<Text> = Set(),
  reported_at: Set<Text> = Set(),       // the stations that have had a report
  limits: Map<Text, MaxCrews> = Map(),  // by station
  away: Set<Text> = Set(),
  rest_ends: Map<Text, Moment> = Map(),
  passes: Set<(Text, Text, Int)> = Set(),          // trainee, station and role
  failures: List<((Text, Text, Int), Text)> = [],  // the same, and the evaluator
}

fn Model.tries_left(self, name: Text, plan: Plan, role: Int) -> Int {
  plan.tries - @failures.count(((skill, _)) => skill == (name, plan.id, role))
}

fn Model.is_helper(self, name: Text, plan: Plan, role: Int) -> Bool {
  not plan.graded[role] or @passes.has((name, plan.id, role))
}

fn Model.may_fill(self, name: Text, plan: Plan, role: Int, evaluator: Text) -> Bool {
  @is_helper(name, plan, role)
    or (@tries_left(name, plan, role) > 0 and not @failures.has(((name, plan.id, role), evaluator)))
}

fn Model.present(self) -> List<Text> { @names.filter(name => not @away.has(name)) }

fn Model.ready(self, now: Moment) -> List<Text> {
  @present().filter(name => {
    not @out.any((_, crew) => crew.members.has(name)) and (@rest_ends.get(name) else now) <= now
  })
}

fn Model.assessed_in(self, crew: [Text], plan: Plan) -> List<Text> {
  var assessed = List<Text>()
  for role, name in crew {
    if not @is_helper(name, plan, role) { assessed.push(name) }
  }

  assessed
}

// Every crew that could be made of these trainees, and would assess one of them.
fn Model.crews_of(self, names: [Text], plan: Plan, evaluator: Text) -> List<List<Text>> {
  var crews: List<List<Text>> = [[]]
  for role in 0..plan.size() {
    fit = names.filter(name => @may_fill(name, plan, role, evaluator))
    crews = crews.flat_map(crew => fit.filter(name => not crew.has(name)).map(it => crew + [it]))
  }

  crews.filter(crew => not @assessed_in(crew, plan).is_empty())
}

fn Model.has_crew_at(self, time: Moment, plan: Plan, evaluator: Text) -> Bool {
  not @crews_of(@ready(time), plan, evaluator).is_empty()
}

fn Model.pass_count(self, name: Text) -> Int { @passes.count(skill => skill.0 == name) }

// The roles that they have yet to pass, and have a try left for.
fn Model.roles_left(self, name: Text, plan: Plan) -> List<Int> {
  List<Int>.filled_by(plan.size(), role => role).filter(role => {
    not @is_helper(name, plan, role) and @tries_left(name, plan, role) > 0
  })
}

// Those who are ready, beginning with whoever has waited longest.
fn Model.queue(self, now: Moment) -> List<Text> {
  @ready(now).sorted_by(name => {
    graded = @pass_count(name) + @failures.count(((skill, _)) => skill.0 == name)
    (@rest_ends.has(name), @rest_ends.get(name) else now, graded)
  })
}

// The crew with the highest rank is the one to call, as NOTES.md has it.
fn Model.rank(self, crew: [Text], plan: Plan, queue: [Text]) -> List<Int> {
  assessed = @assessed_in(crew, plan)
  helpers = crew.filter(name => not assessed.has(name))
  [
    assessed.size,
    -total_place(assessed, queue),
    helpers.count(name => every role in 0..plan.size() { @is_helper(name, plan, role) }),
    helpers.sum(name => @pass_count(name)),
    -total_place(helpers, queue),
  ]
}

fn total_place(names: [Text], queue: [Text]) -> Int {
  names.sum(name => queue.find(name) else panic("a crew comes from the queue"))
}

fn Model.has_room(self, plan: Plan) -> Bool {
  limit = @limits.get(plan.id) else return true
  @out.count((_, crew) => crew.plan.id == plan.id) < limit
}

// Whether this evaluator can have a crew, or else the reason that README.md gives.
fn Model.outlook(self, plan: Plan, evaluator: Text, now: Moment) -> Outlook {
  unlimited = @outlook_with_room(plan, evaluator, now)
  if @has_room(plan) or unlimited is :finished | :all_away { return unlimited }
  if @limits.get(plan.id) == 0 { return :closed }
  if unlimited is :short_handed | :needs_other_evaluator { unlimited } else { :full }
}

fn Model.outlook_with_room(self, plan: Plan, evaluator: Text, now: Moment) -> Outlook {
  if @has_crew_at(now, plan, evaluator) { return :ready }
  if not @crews_of(@present(), plan, evaluator).is_empty() { return :waiting }
  if @names.all(name => @roles_left(name, plan).is_empty()) { return :finished }
  if @present().all(name => @roles_left(name, plan).is_empty()) { return :all_away }
  if @crews_of(@present(), plan, "a newcomer").is_empty() {
    :short_handed
  } else {
    :needs_other_evaluator
  }
}

fn Model.staff_at(self, plan: Plan, now: Moment) -> List<Text> {
  evaluators.filter(evaluator => not @disabled.has(evaluator)).filter(evaluator => {
    if @out.get(evaluator) is some(crew) { return crew.plan.id == plan.id }

    (ids, time) = @last_seen.get(evaluator) else return false
    ids.has(plan.id)
      and (now - time < 30m or (@told.get(evaluator) is some(ready_at) and now - ready_at < 5m))
  })
}

fn Model.pace(self, plan: Plan, now: Moment) -> Pace {
  if @out.any((by, crew) => crew.plan.id == plan.id and @disabled.has(by)) { return :stranded_crew }

  allowed = 1m * plan.run_minutes + 1m * plan.run_minutes + 5m
  if @out.any((_, crew) => crew.plan.id == plan.id and now - crew.called_at >= allowed) {
    return :overdue_crew
  }

  if @names.all(name => @roles_left(name, plan).is_empty()) { return :finished }
  if @present().all(name => @roles_left(name, plan).is_empty()) { return :all_away }
  if @limits.get(plan.id) == 0 { return :closed }
  if @out.any((_, crew) => crew.plan.id == plan.id) { return :running }

  outlooks = @staff_at(plan, now).map(evaluator => @outlook(plan, evaluator, now))
  if outlooks.is_empty() { return :no_evaluator }
  if outlooks.has(:ready) { return :running }
  if outlooks.has(:waiting) { return :waiting }
  if outlooks.has(:short_handed) { :short_handed } else { :needs_other_evaluator }
}

// This leaves `is_holding_up` to `holdups`, since it depends on the other stations.
fn Model.holdup(self, plan: Plan, now: Moment) -> Holdup {
  staff = @staff_at(plan, now)
  needs = @present().flat_map(name => @roles_left(name, plan).map(role => (copy name, role)))
  most_of_one_trainee = needs.map(need => needs.count(it => it.0 == need.0)).max() else 0
  most_in_one_role = needs.map(need => needs.count(it => it.1 == need.1)).max() else 0
  crews_left = max(most_of_one_trainee, most_in_one_role)

  counted = staff.first_items(@limits.get(plan.id) else staff.size)
  var rounds = 0
  while rounds * max(counted.size, 1) < crews_left { rounds += 1 }

  // Nobody is in two crews of one wave, and there's a rest before the next.
  var waves = most_of_one_trainee
  while waves * max(@present().size / plan.size(), 1) < crews_left { waves += 1 }
  runs_and_rests = waves * (plan.run_minutes + plan.rest_minutes) - plan.rest_minutes

  // Each trainee has to finish their rest, and then take their roles one after another.
  var longest_alone = 0
  for (name, _) in needs {
    var minutes = 0
    while now + 1m * minutes < (@rest_ends.get(name) else now) { minutes += 1 }
    for i, _ in @roles_left(name, plan) {
      minutes += plan.run_minutes + if i > 0 { plan.rest_minutes } else { 0 }
    }

    longest_alone = max(longest_alone, minutes)
  }

  Holdup {
    id: plan.id,
    name: plan.id,
    is_holding_up: false,
    pace: @pace(plan, now),
    max_crews: @limits.get(plan.id),
    evaluators: staff,
    trainees_left: Set.of(needs.map(need => need.0)).size,
    trainees_away: @away.count(name => not @roles_left(name, plan).is_empty()),
    blocked_retests: needs.count(((name, role)) => {
      staff.size > 0 and not staff.any(evaluator => @may_fill(name, plan, role, evaluator))
    }),
    crews_left,
    minutes_left: max(max(rounds * plan.run_minutes, runs_and_rests), longest_alone),
  }
}

// Worst first, and by id where they tie.
fn Model.holdups(self, now: Moment) -> List<Holdup> {
  all = @plans.map(plan => @holdup(plan, now)).sorted_by(it => (-it.minutes_left, it.id[..]))
  var stalled = List<Holdup>(), others = List<Holdup>()
  for holdup in all {
    if holdup.pace is not :finished | :all_away | :running | :waiting {
      stalled.push(Holdup { ..holdup, is_holding_up: true })
    } else {
      is_last = holdup.trainees_left > 0 and holdup.minutes_left == all[0].minutes_left
      others.push(Holdup { ..holdup, is_holding_up: is_last })
    }
  }

  stalled + others
}

fn new_state(model: Model) -> State {
  var state = State {}
  for name in model.names { state.roster.insert(name, Trainee { name }) }
  for plan in model.plans { state.stations.insert(plan.id, plan.station()) }
  state
}

// Whether those who are present would make a crew for this evaluator, once they're back and rested.
// This asks the program itself, so that it doesn't share the model's reading of the reasons.
fn gets_crew_later(state: State, model: Model, plan: Plan, by: Str, now: Moment) -> Bool {
  var later = copy state
  for _, crew in model.out {
    call_off(edit later, saved_state.fake_tx("chief", now, chief_role), crew.id)
  }

  var tx = saved_state.fake_tx(by, now + 48h + 1ms)  // Its ids can't be those of the day's crews.
  call_crew(edit later, edit tx, plan.id, by) is not none
}

fn ask(edit state: State, edit model: Model, edit tx: Tx, plan: Plan) {
  (evaluator, now) = (copy tx.user_id, tx.now)
  model.last_seen[evaluator] = ([plan.id], now)
  _ = model.told.swap_remove(evaluator)
  callable = if model.has_room(plan) { model.ready(now) } else { [] }
  crews = model.crews_of(callable, plan, evaluator)
  answer = dispatch.ask(edit state, edit tx, [plan.id], evaluator, _ => copy model.disabled)
  if answer is :called(id) {
    members = error.found(state.crews.get(id)).trainees
    expect crews.has(members)
    line = model.queue(now)
    expect model.rank(members, plan, line) == crews.map(crew => model.rank(crew, plan, line)).max()
    model.out[evaluator] = ModelCrew { id, plan, members, called_at: now }
    model.last_crew[evaluator] = plan.id
    return
  }

  expect crews.is_empty()
  :put_off(wait) = answer else panic("no crew was called")
  forecast = wait.overall
  expect forecast.outlook == model.outlook(plan, evaluator, now)

  // A reason has to point to what would help: time, another evaluator, or else more trainees.
  expect gets_crew_later(state, model, plan, evaluator, now)
    == (forecast.outlook is :waiting | :full)
  expect gets_crew_later(state, model, plan, "a newcomer", now)
    == (forecast.outlook is :waiting | :full | :needs_other_evaluator)

  if not model.has_room(plan) {
    expect forecast.ready_at is none
  } else if forecast.ready_at is some(time) {
    model.told[evaluator] = time
    expect model.has_crew_at(time, plan, evaluator)
    expect not model.has_crew_at(time - 1ms, plan, evaluator)
  } else {
    expect not model.has_crew_at(now + 24h, plan, evaluator)
  }
}

// How much this crew is to be preferred to another station's, as README.md has it.
fn Model.worth(self, crew: [Text], plan: Plan, evaluator: Text, now: Moment) -> List<Int> {
  roles = List<Int>.filled_by(plan.size(), role => role)
  (helped, assessed) = (
    roles.filter(role => @is_helper(crew[role], plan, role)),
    roles.filter(role => not @is_helper(crew[role], plan, role)),
  )

  [
    min(assessed.count(role => @tries_left(crew[role], plan, role) < plan.tries), 1),
    -helped.count(role => plan.graded[role]),
    if @last_crew.get(evaluator) == plan.id { 1 } else { 0 },
    @holdup(plan, now).minutes_left,
  ]
}

const reasons_in_order: List<Outlook> = [
  :waiting,
  :full,
  :closed,
  :short_handed,
  :needs_other_evaluator,
  :all_away,
  :finished,
]

// Each station is first asked by name, on a copy of the exam, where `ask` checks its answer.
fn ask_among(edit state: State, edit model: Model, edit tx: Tx, ids: [Text]) {
  (evaluator, now) = (copy tx.user_id, tx.now)
  plans = model.plans.filter(plan => ids.has(plan.id)).sorted_by(plan => plan.id[..])  // as set up
  var best: (List<Int>, ModelCrew)? = none, answers = List<(Text, Outlook, Moment?)>()
  for plan in plans {
    var other_state = copy state, other = copy model
    ask(edit other_state, edit other, edit tx, plan)
    if other.out.get(evaluator) is some(crew) {
      worth = model.worth(crew.members, plan, evaluator, now)
      if best is none or (best is some((most, _)) and worth > most) { best = (worth, crew) }
    } else {
      answers.push((plan.id, model.outlook(plan, evaluator, now), other.told.get(evaluator)))
    }
  }

  given = dispatch.ask(edit state, edit tx, ids, evaluator, _ => copy model.disabled)
  _ = model.told.swap_remove(evaluator)
  if best is some((_, crew)) {
    :called(id) = given else panic("the evaluator was turned away")
    saved = error.found(state.crews.get(id))
    expect (saved.station, saved.trainees) == (crew.plan.id, crew.members)
    model.out[evaluator] = ModelCrew { ..crew, id }
    model.last_crew[evaluator] = crew.plan.id
    model.last_seen[evaluator] = ([crew.plan.id], now)
    return
  }

  :put_off(wait) = given else panic("a crew was called that no station had")
  expect wait.stations.map(it => (it.id, it.forecast.outlook, it.forecast.ready_at)) == answers
  expect wait.overall.outlook == reasons_in_order.first_where(it => answers.any(at => at.1 == it))
  ready_at = answers.filter_map(answer => answer.2).sorted().first()
  expect wait.overall.ready_at == ready_at
  model.last_seen[evaluator] = (plans.map(plan => plan.id), now)
  if ready_at is some(time) { model.told[evaluator] = time }
}

fn end_crew(edit state: State, edit model: Model, tx: Tx, edit rng: random.Rng) {
  crew = model.out.swap_remove(tx.user_id) else panic("this evaluator has a crew out")
  for name in crew.members { model.rest_ends[name] = tx.now + 1m * crew.plan.rest_minutes }

  // A station's first crews are often called off, so that it can still be removed.
  odds = if model.reported_at.has(crew.plan.id) { 16 } else { 2 }
  if model.disabled.has(tx.user_id) or rng.below(odds) == 0 {
    return call_off(edit state, saved_state.fake_tx("chief", tx.now, chief_role), crew.id)
  }

  model.last_seen[tx.user_id] = ([crew.plan.id], tx.now)
  if rng.below(16) == 0 { return call_off(edit state, tx, crew.id) }

  var sheets = List<Sheet>()
  for role, name in crew.members {
    if model.is_helper(name, crew.plan, role) { continue }
    size = crew.plan.size()
    mark = Mark.all[rng.below(if size > 1 { 3 } else { 2 })]  // It takes a partner to spoil a step.
    partner: Text? = if mark is :spoiled { "{(role + 1) % size}" } else { none }
    sheets.push(Sheet { role: "{role}", marks: [mark], partner })
    if mark is :done { model.passes.add((name, crew.plan.id, role)) }
    if mark is :missed {
      model.failures.push(((name, crew.plan.id, role), tx.user_id))
    }
  }

  report(edit state, tx, crew.id, sheets)
  model.reported_at.add(crew.plan.id)
}

// If the chief may remove this station, another like it is set up in its place.
fn try_removal(edit state: State, edit model: Model, place: Size) {
  plan = copy model.plans[place]
  is_in_use = model.reported_at.has(plan.id) or model.out.any((_, crew) => crew.plan.id == plan.id)
  remove_station(edit state, plan.id) catch e {
    expect is_in_use and e.code == "in_use"
    return
  }

  expect not is_in_use
  expect state.crews.all().values().all(crew => state.station_of(crew).name == crew.station)
  model.plans[place].id += "+"
  state.stations.insert(model.plans[place].id, model.plans[place].station())
}

// Why the chief may not hand this crew to that evaluator, as README.md has it.
fn Model.refusal(self, crew: ModelCrew, to: Text) -> Text? {
  if @disabled.has(to) { return "disabled" }
  if @out.has(to) { return "crew_out" }
  may_take = every role, name in crew.members { @may_fill(name, crew.plan, role, to) }
  if may_take { none } else { "needs_other_evaluator" }
}

fn try_hand_over(edit state: State, edit model: Model, tx: Tx, from: Text, to: Text) {
  crew = model.out.get(from) else panic("this evaluator has a crew out")
  member = Member { id: to, name: to, role: 0, disabled: model.disabled.has(to) }
  hand_over(edit state, tx, crew.id, member) catch e {
    expect e.code == model.refusal(crew, to)
    return
  }

  expect model.refusal(crew, to) is none
  _ = model.out.swap_remove(from)
  model.out[to] = crew
  model.last_crew[to] = crew.plan.id
  model.last_seen[to] = ([crew.plan.id], tx.now)
  _ = model.told.swap_remove(to)
}

fn change_limit(edit state: State, edit model: Model, edit rng: random.Rng) {
  id = copy model.plans[rng.below(model.plans.size)].id
  limits: [MaxCrews?; 6] = [none, none, 0, 1, 1, 2]
  limit = limits[rng.below(6)]
  expect state.stations.update(id, station => station.max_crews = limit)
  if limit is some(most) { model.limits[id] = most } else { _ = model.limits.swap_remove(id) }
}

fn compare_progress(state: State, model: Model, now: Moment) {
  stations = state.stations.all().to_list()
  for (name, record) in state.roster.all().to_list() {
    var remaining = List<(Text, Text, Int, Bool)>(), used_up = List<(Text, Text)>()
    for plan in model.plans {
      for role in 0..plan.size() {
        if model.is_helper(name, plan, role) { continue }
        left = model.tries_left(name, plan, role)
        is_retest = model.failures.any(((skill, _)) => skill == (name, plan.id, role))
        if left > 0 {
          remaining.push((plan.id, "{role}", left, is_retest))
        } else {
          used_up.push((plan.id, "{role}"))
        }
      }
    }

    shown = progress.of(name, record, state.turns, stations, now)
    expect shown.remaining
        .map(it => (Text(it.station), Text(it.role), it.tries_left, it.is_retest))
        .sorted()
      == remaining.sorted()
    expect shown.out_of_tries.map(it => (Text(it.station), Text(it.role))).sorted()
      == used_up.sorted()
    expect shown.standing == standing(remaining.size, used_up.size)

    crew = model.out.values().first_where(it => it.members.has(name))?.id
    rest_ends = if model.rest_ends.get(name) is some(end) and now < end { some(end) } else { none }
    expect (shown.crew, shown.rest_ends) == (crew, rest_ends)
    expect shown.activity == activity(crew is not none, model.away.has(name), rest_ends is not none)
  }
}

// Where nobody present needs a station, its evaluators are told just what the chief sees.
fn compare_reasons(state: State, shown: [Holdup], now: Moment) {
  for holdup in shown {
    if holdup.trainees_left > 0 or holdup.pace is :stranded_crew | :overdue_crew { continue }
    station = error.found(state.stations.get(holdup.id))
    for evaluator in evaluators {
      lane = Lane { station_id: holdup.id, station: copy station, evaluator }
      expect outlook.forecast(state, lane, now).outlook.name == holdup.pace.name
    }
  }
}

table standing(remaining: Int, used_up: Int) -> Standing {
  0 | 0 => :passed
  _ | 0 => :in_progress
  _ | _ => :failed
}

table activity(is_in_crew: Bool, is_away: Bool, is_resting: Bool) -> Activity {
  true | _    | _    => :in_crew
  _    | true | _    => :away
  _    | _    | true => :resting
  _    | _    | _    => :ready
}

fn play_day(take model: Model, edit rng: random.Rng) {
  var state = new_state(model), now = Moment.epoch()
  for step in 0..190 {
    now += 1m * rng.below(if rng.below(20) == 0 { 40 } else { 4 })  // Now and then, there's a lull.
    before = copy state
    var tx = saved_state.fake_tx(evaluators[rng.below(3)], now)

    // Unlike the store's changes, two fakes with the same time would begin with the same id. A
    // step may use one for each station that it tries, and one for the crew that it calls.
    for _ in 0..step * (model.plans.size + 1) { _ = tx.new_id() }

    if rng.below(10) == 0 {
      (name, is_present) = (copy model.names[rng.below(model.names.size)], rng.below(4) > 0)
      expect state.roster.update(name, record => record.is_present = is_present)
      if is_present { _ = model.away.swap_remove(name) } else { model.away.add(name) }
    } else if rng.below(if model.disabled.has(tx.user_id) { 2 } else { 25 }) == 0 {
      if not model.disabled.swap_remove(tx.user_id) { model.disabled.add(tx.user_id) }
    } else if rng.below(15) == 0 {
      tx = saved_state.fake_tx("chief", now, chief_role)
      change_limit(edit state, edit model, edit rng)
    } else if rng.below(10) == 0 {
      tx = saved_state.fake_tx("chief", now, chief_role)
      try_removal(edit state, edit model, Size(rng.below(model.plans.size)))
    } else if model.out.has(tx.user_id) and rng.below(4) == 0 {
      from = copy tx.user_id
      tx = saved_state.fake_tx("chief", now, chief_role)
      try_hand_over(edit state, edit model, tx, from, evaluators[rng.below(3)])
    } else if model.out.has(tx.user_id) {
      end_crew(edit state, edit model, tx, edit rng)
    } else if not model.disabled.has(tx.user_id) {
      plans = List<Plan>.filled_by(1 + rng.below(5), _ => model.plans[rng.below(model.plans.size)])
      if rng.below(2) == 0 {
        ask(edit state, edit model, edit tx, plans[0])
      } else {
        ask_among(edit state, edit model, edit tx, plans.map(plan => plan.id))
      }
    }

    saved_state.run_rules(before, state, edit tx)
    expect tx.broken_rule is none
    compare_progress(state, model, now)
    shown = holdups.list(state, model.disabled, now)
    expect shown == model.holdups(now)
    compare_reasons(state, shown, now)

    // The steps fall on whole minutes, at which no rest needs rounding.
    if step % 4 == 0 {
      later = now + 1ms * rng.below(60_000)
      expect holdups.list(state, model.disabled, later) == model.holdups(later)
    }
  }
}

test "a random day agrees with a plain model of the spec" (seed: u64) {
  set_time_limit(120s)
  plans: List<Plan> = [
    Plan { id: "ladder", graded: [true, true, false], rest_minutes: 10, tries: 2 },
    Plan { id: "hose", graded: [true, true], rest_minutes: 3, tries: 3 },
  ]

  var rng = random.new(seed)
  play_day(Model { names: all_names[..5], plans }, edit rng)
}

test "so does a day with rests that are longer than an evaluator's 30 minutes" (seed: u64) {
  set_time_limit(120s)
  plans: List<Plan> = [
    Plan { id: "ladder", graded: [true, true, false], rest_minutes: 45, tries: 2 },
    Plan { id: "hose", graded: [true, true], rest_minutes: 90, tries: 3 },
  ]

  var rng = random.new(seed)
  play_day(Model { names: all_names[..4], plans }, edit rng)
}

// The class may be one short of the first station's crew.
fn play_random_stations(size: Size, seed: u64) {
  var rng = random.new(seed)
  names = all_names.first_items(Size(max(1, size - 1 + rng.below(5))))
  plans: List<Plan> = [
    random_plan("first", size, edit rng),
    random_plan("second", Size(1 + rng.below(3)), edit rng),
    random_plan("third", Size(1 + rng.below(6)), edit rng),
  ]

  play_day(Model { names, plans }, edit rng)
}

test "so does a day at stations of any size, with any of their roles graded" (seed: u64) {
  set_time_limit(120s)
  for size in 1..=6 { play_random_stations(size, seed +% u64(size)) }
}

// Examines one station to its end, with everyone passing and each crew taking just its run time.
// Returns the `minutes_left` that the chief saw at the start, and the minutes that it took.
fn play_best_case(plan: Plan, class_size: Size, staff: [Text]) -> (Int, Int) {
  names = List<Text>.filled_by(class_size, i => "{i}")
  var state = new_state(Model { names, plans: [copy plan] }), out = List<(Text, Text, Int)>()
  var estimate = 0, minute = 0
  loop {
    now = Moment.epoch() + 1m * minute
    for (by, id, _) in out.filter(crew => crew.2 == minute) {
      report(edit state, saved_state.fake_tx(by, now), id, passing_sheets(state, id))
    }

    out.retain(crew => crew.2 > minute)
    for i, by in staff {
      if state.has_crew_out(by) { continue }
      var tx = saved_state.fake_tx(by, now + 1ms * i)  // so that its ids are its own
      :called(id) = dispatch.ask(edit state, edit tx, [plan.id], by, _ => Set<Text>()) else continue
      out.push((by, id, minute + plan.run_minutes))
    }

    left = holdups.list(state, Set<Text>(), now)[0].minutes_left
    if left == 0 { return (estimate, minute) }
    if minute == 0 { estimate = left }
    minute += 1
  }
}

fn passing_sheets(state: State, id: Str) -> List<Sheet> {
  crew = error.found(state.crews.get(id))
  roles = List<Int>.filled_by(crew.trainees.size, role => role)
  roles
    .filter(role => state.turns.turn_in(crew.trainees[role], id).duty is :assessed)
    .map(role => Sheet { role: "{role}", marks: [:done] })
}

// It can't be exact, since who is rested isn't always who is needed.
test "a best case takes at least its `minutes_left`, and under twice that" (seed: u64) {
  set_time_limit(120s)
  var rng = random.new(seed)
  for size in 1..=6 {
    plan = Plan { ..random_plan("only", size, edit rng), rest_minutes: 5 * rng.below(7) }
    staff = evaluators.first_items(1 + rng.below(3))
    (estimate, minutes) = play_best_case(plan, size + rng.below(10), staff)
    expect estimate <= minutes < 2 * estimate
  }
}

// Ends the crew with nobody graded: its evaluator or the chief calls it off, or every step is
// spoiled.
fn waste(edit state: State, tx: Tx, id: Str, way: Int) {
  if way == 0 { return call_off(edit state, tx, id) }
  if way == 1 {
    return call_off(edit state, saved_state.fake_tx("chief", tx.now, chief_role), id)
  }

  sheets = passing_sheets(state, id).map(sheet => {
    Sheet {
      role: sheet.role,
      marks: [:spoiled],
      partner: if sheet.role == "0" { "1" } else { "0" },
    }
  })

  report(edit state, tx, id, sheets)
}

test "however crews are wasted, the evaluator gets the next, and no turn is lost" (seed: u64) {
  set_time_limit(120s)
  var rng = random.new(seed)
  plans = ["first", "second"].map(id => {
    Plan { ..random_plan(id, Size(2 + rng.below(5)), edit rng), rest_minutes: 0 }
  })

  var state = new_state(Model { names: all_names, plans }), seats = 0
  for step in 0..480 {  // two hours
    var tx = saved_state.fake_tx("ruiz", Moment.epoch() + 15s * step)
    plan = plans[rng.below(2)]
    id = call_crew(edit state, edit tx, plan.id, "ruiz") else panic("everyone is rested")
    waste(edit state, tx, id, rng.below(3))
    seats += plan.size()
  }

  expect all_names.sum(name => state.turns.history(name).size) == seats
}
