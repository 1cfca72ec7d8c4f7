import ./grading { Verdict }
import ./samples { graded, ladder_station }
import ./trainee { Trainee }

const butt = 0
const tip = 1

fn lane(evaluator: Str, station_id: Str = "ladder") -> Lane {
  Lane { station_id, station: ladder_station(rest_minutes: 10), evaluator }
}

fn state_with(names: [Str]) -> State {
  var state = State {}
  for name in names { state.roster.insert(name, Trainee { name }) }
  state
}

// Has Ruiz assess them, in a turn that begins and ends in that hour.
fn assess(edit state: State, id: Str, role: Size, verdict: Verdict, hour: Int, at: Str = "ladder") {
  (ruiz, now) = (lane("ruiz", at), Moment.epoch() + 1h * hour)
  state.turns.call(id, "{hour}", "ruiz", ruiz.skill(role), ruiz.station, now)
  state.turns.finish(id, "{hour}", :graded(verdict), 2, now)
}

fn crew_for(state: State, evaluator: Str) -> List<Text>? {
  next_crew(state, lane(evaluator), Moment.epoch() + 24h)
}

test "the day's first crew borrows an untested trainee for the ungraded role" {
  expect crew_for(state_with(["a", "b", "c", "d"]), "ruiz") == ["a", "b", "c"]
  expect crew_for(state_with(["a", "b"]), "ruiz") is none
}

test "whoever has waited longest is assessed first" {
  var state = state_with(["a", "b", "c", "d"])
  for (id, hour) in [("a", 3), ("b", 2), ("c", 1)] { assess(edit state, id, butt, :voided, hour) }
  expect crew_for(state, "ruiz") == ["d", "c", "b"]
}

test "someone who hasn't had a turn goes first, whatever the clock said at the others' turns" {
  var state = state_with(["a", "b", "c", "d"])
  assess(edit state, "a", butt, :voided, -1)  // an hour before 1970
  expect crew_for(state, "ruiz") == ["b", "c", "d"]
}

test "assessing two trainees beats assessing one" {
  var state = state_with(["a", "b", "c"])
  assess(edit state, "a", butt, :passed, 1)
  assess(edit state, "b", tip, :passed, 2)
  assess(edit state, "c", butt, :passed, 3)
  expect crew_for(state, "ruiz") == ["b", "a", "c"]
}

test "the helper is someone who has passed the station, and has the least left to do" {
  var state = state_with(["a", "b", "c", "d", "e"])
  for id in ["d", "e"] {
    for role in [butt, tip] { assess(edit state, id, role, :passed, role) }
  }

  expect crew_for(state, "ruiz") == ["a", "b", "d"]
  assess(edit state, "e", butt, :passed, 5, at: "hose")
  expect crew_for(state, "ruiz") == ["a", "b", "e"]
}

test "a crew of helpers alone is never called, and a retest waits for another evaluator" {
  var state = state_with(["a", "b", "c"])
  for id in ["a", "b", "c"] {
    assess(edit state, id, butt, :passed, 1)
    assess(edit state, id, tip, if id == "a" { :failed } else { :passed }, 2)
  }

  expect crew_for(state, "ruiz") is none
  expect crew_for(state, "shaw") == ["b", "a", "c"]
}

// Only "a" and "e" can be assessed together, or else "b" and "c", since each needs the other pair's
// help. A record has a letter for each role that they've passed (P), or that Ruiz has failed (F).
test "if the first in the queue can only go with the last, the least total of places wins" {
  roles = ["0", "1", "2", "3"].map(name => graded(name))
  station = Station { name: "Carry", run_minutes: 5, rest_minutes: 0, tries: 2, roles }
  ruiz = Lane { station_id: "carry", station, evaluator: "ruiz" }
  var state = State {}
  for hour, (id, record) in [
    ("a", ".FPF"),
    ("b", "F.PF"),
    ("c", ".FFP"),
    ("d", "FFFF"),
    ("e", "F.FP"),
  ] {
    now = Moment.epoch() + 1h * hour
    for role, result in record.bytes {
      if result == '.' { continue }
      state.turns.call(id, "{role}", "ruiz", ruiz.skill(role), ruiz.station, now)
      state.turns.finish(
        id,
        "{role}",
        :graded(if result == 'P' { :passed } else { :failed }),
        2,
        now,
      )
    }

    state.roster.insert(id, Trainee { name: id })
  }

  expect next_crew(state, ruiz, Moment.epoch() + 24h) == ["c", "b", "a", "e"]
}
