import ./station { Role, Step }

fn ladder() -> Station {
  tip = Role { name: "tip", checklist: [Step { text: "Locks the pawls" }] }
  Station {
    name: "Ladder raise",
    run_minutes: 5,
    rest_minutes: 10,
    tries: 3,
    roles: [tip, Role { name: "spotter" }],
  }
}

fn tip() -> Skill { Skill { station: "ladder", role: 0 } }

fn spotter() -> Skill { Skill { station: "ladder", role: 1 } }

// Takes a turn of five minutes. Each turn begins an hour after the one before.
fn Trainee.take_turn(edit self, evaluator: Str, skill: Skill, how: Finish) -> Outcome? {
  start = Moment.epoch() + 1h * @turns.size
  @call("crew", evaluator, skill, ladder(), start)
  @finish(how, ladder().tries, start + 5m)
  @turns.last()?.ending?.outcome
}

test "a trainee isn't ready while in a crew, resting or away" {
  var ann = Trainee("Ann")
  start = Moment.epoch()
  ann.call("crew", "ruiz", spotter(), ladder(), start)
  expect not ann.is_ready(start + 24h)

  ann.finish(:helped, 3, start + 5m)
  expect not ann.is_ready(start + 15m - 1ms) and ann.is_ready(start + 15m)
  expect not ann.is_ready(start - 1h)  // The clock was set back.

  ann.is_present = false
  expect not ann.is_ready(start + 15m)
}

test "each retest needs an evaluator who hasn't failed them, until the tries run out" {
  var ann = Trainee("Ann")
  expect ann.take_turn("ruiz", tip(), :graded(:failed)) == :retest
  expect ann.duty_in(tip(), ladder(), "ruiz") is none
  expect ann.take_turn("shaw", tip(), :graded(:failed)) == :retest
  expect ann.duty_in(tip(), ladder(), "ruiz") is none
  expect ann.take_turn("tate", tip(), :graded(:failed)) == :out_of_tries
  expect ann.duty_in(tip(), ladder(), "vega") is none
}

test "helping, a voided attempt and a crew that's called off use no try" {
  var ann = Trainee("Ann")
  expect ann.take_turn("ruiz", spotter(), :helped) == :helped
  expect ann.take_turn("ruiz", tip(), :graded(:voided)) == :voided
  expect ann.take_turn("ruiz", tip(), :called_off) == :called_off
  expect ann.tries_used(tip()) == 0 and ann.duty_in(tip(), ladder(), "ruiz") == :assessed
}

test "someone who has passed a role helps in it, even for the evaluator who once failed them" {
  var ann = Trainee("Ann")
  _ = ann.take_turn("ruiz", tip(), :graded(:failed))
  expect ann.take_turn("shaw", tip(), :graded(:passed)) == :passed
  expect ann.take_turn("ruiz", tip(), :helped) == :helped
  expect ann.has_passed(tip()) and ann.tries_used(tip()) == 2
}

test "the time shown for a rest is when it really ends, even if the clock was set back" {
  var ann = Trainee("Ann")
  start = Moment.epoch()
  _ = ann.take_turn("ruiz", spotter(), :helped)
  ann.call("crew", "ruiz", spotter(), ladder(), start + 1h)
  ann.finish(:helped, 3, start - 1h)
  expect ann.rest_ends() == start + 15m
  expect not ann.is_ready(start + 14m) and ann.is_ready(start + 15m)
}
