// Plays random exam days, and compares each step with a plain model of the spec. The model calls
// none of the program's rules, and finds the best crew by trying every one.
import random
import server/saved_state
import ./grading { Mark }
import ./outlook
import ./progress
import ./station { Step }

const names: List<Text> = ["a", "b", "c", "d", "e"]
const evaluators: List<Text> = ["ruiz", "shaw", "tate"]

// The roles are named by their positions, and those that are graded come first.
data Plan { id: Text, size: Size, graded: Int, rest_minutes: Int, tries: Int }

const plans: List<Plan> = [
  Plan { id: "ladder", size: 3, graded: 2, rest_minutes: 10, tries: 2 },
  Plan { id: "hose", size: 2, graded: 2, rest_minutes: 3, tries: 3 },
]

data ModelCrew { id: Text, plan: Plan, members: List<Text> }

type Model {
  out: Map<Text, ModelCrew> = Map(),  // by evaluator
  away: Set<Text> = Set(),
  rest_ends: Map<Text, Moment> = Map(),
  passes: Set<(Text, Text, Int)> = Set(),          // trainee, station and role
  failures: List<((Text, Text, Int), Text)> = [],  // the same, and the evaluator
}

fn Model.tries_left(self, name: Text, plan: Plan, role: Int) -> Int {
  plan.tries - @failures.count(((skill, _)) => skill == (name, plan.id, role))
}

fn Model.is_helper(self, name: Text, plan: Plan, role: Int) -> Bool {
  role >= plan.graded or @passes.has((name, plan.id, role))
}

// How many this crew would assess, or none if it may not be called.
fn Model.score(self, crew: [Text], plan: Plan, evaluator: Text, now: Moment) -> Int? {
  if Set.of(crew).size != plan.size { return none }

  var assessed = 0
  for role, name in crew {
    if @away.has(name) or @out.any((_, other) => other.members.has(name)) { return none }
    if @rest_ends.get(name) is some(end) and now < end { return none }
    if @is_helper(name, plan, role) { continue }
    if @tries_left(name, plan, role) == 0 { return none }
    if @failures.has(((name, plan.id, role), evaluator)) { return none }
    assessed += 1
  }

  assessed
}

fn Model.best_score(self, plan: Plan, evaluator: Text, now: Moment) -> Int {
  var crews: List<List<Text>> = [[]]
  for _ in 0..plan.size {
    crews = crews.flat_map(crew => names.map(name => crew + [name]))
  }

  crews.filter_map(crew => @score(crew, plan, evaluator, now)).max() else 0
}

fn new_state() -> State {
  var state = State {}
  for name in names { state.trainees.insert(name, trainee.Trainee(name)) }
  for plan in plans {
    roles = List<Role>.filled_by(plan.size, role => {
      Role { name: "{role}", checklist: if role < plan.graded { [Step { text: "a" }] } else { [] } }
    })

    Plan { id, rest_minutes, tries, .. } = plan
    state.stations.insert(id, Station { name: id, run_minutes: 5, rest_minutes, tries, roles })
  }

  state
}

fn ask(edit state: State, edit model: Model, edit tx: Tx, plan: Plan) {
  (evaluator, now) = (copy tx.user_id, tx.now)
  best = model.best_score(plan, evaluator, now)
  if call_crew(edit state, edit tx, plan.id, evaluator) is some(id) {
    members = error.found(state.crews.get(id)).trainees
    expect best > 0 and model.score(members, plan, evaluator, now) == best
    model.out[evaluator] = ModelCrew { id, plan, members }
    return
  }

  expect best == 0
  lane = Lane { station_id: plan.id, station: error.found(state.stations.get(plan.id)), evaluator }
  forecast = outlook.forecast(state.trainees.all().values(), lane, now)
  expect forecast.outlook != :ready
  if forecast.ready_at is some(time) {
    expect model.best_score(plan, evaluator, time) > 0
    expect model.best_score(plan, evaluator, time - 1ms) == 0
  } else {
    expect model.best_score(plan, evaluator, now + 24h) == 0
  }
}

fn end_crew(edit state: State, edit model: Model, tx: Tx, edit rng: random.Rng) {
  crew = model.out.swap_remove(tx.user_id) else panic("this evaluator has a crew out")
  for name in crew.members { model.rest_ends[name] = tx.now + 1m * crew.plan.rest_minutes }
  if rng.below(8) == 0 { return call_off(edit state, tx, crew.id) }

  var sheets = List<Sheet>()
  for role, name in crew.members {
    if model.is_helper(name, crew.plan, role) { continue }
    mark = Mark.all[rng.below(3)]
    partner: Text? = if mark is :spoiled { "{1 - role}" } else { none }
    sheets.push(Sheet { role: "{role}", marks: [mark], partner })
    if mark is :done { model.passes.add((name, crew.plan.id, role)) }
    if mark is :missed {
      model.failures.push(((name, crew.plan.id, role), tx.user_id))
    }
  }

  report(edit state, tx, crew.id, sheets)
}

fn compare_remaining(state: State, model: Model, now: Moment) {
  stations = state.stations.all().to_list()
  for (name, record) in state.trainees.all().to_list() {
    var expected = List<(Text, Text, Int)>()
    for plan in plans {
      for role in 0..plan.graded {
        left = model.tries_left(name, plan, role)
        if left > 0 and not model.is_helper(name, plan, role) {
          expected.push((plan.id, "{role}", left))
        }
      }
    }

    shown = progress.of(name, record, stations, now).remaining
    expect shown.map(it => (Text(it.station), Text(it.role), it.tries_left)).sorted()
      == expected.sorted()
  }
}

test "a random day agrees with a plain model of the spec" (seed: u64) {
  set_time_limit(120s)
  var state = new_state(), model = Model {}, rng = random.new(seed), now = Moment.epoch()
  for step in 0..150 {
    now += 1m * rng.below(4)
    before = copy state
    var tx = saved_state.fake_tx(evaluators[rng.below(3)], now)

    // Unlike the store's changes, two fakes with the same time would begin with the same id.
    for _ in 0..step { _ = tx.new_id() }

    if rng.below(10) == 0 {
      (name, is_present) = (names[rng.below(5)], rng.below(4) > 0)
      expect state.trainees.update(name, record => record.is_present = is_present)
      if is_present { _ = model.away.swap_remove(name) } else { model.away.add(name) }
    } else if model.out.has(tx.user_id) {
      end_crew(edit state, edit model, tx, edit rng)
      compare_remaining(state, model, now)
    } else {
      ask(edit state, edit model, edit tx, plans[rng.below(2)])
    }

    saved_state.run_rules(before, state, edit tx)
    expect tx.broken_rule is none
  }
}
