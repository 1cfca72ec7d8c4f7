import ./station { Role, Step }

fn ladder() -> Station {
  tip = Role { name: "tip", checklist: [Step { text: "Locks the pawls" }] }
  Station {
    name: "Ladder raise",
    run_minutes: 5,
    rest_minutes: 10,
    tries: 3,
    roles: [tip, Role { name: "spotter" }],
  }
}

fn tip() -> Skill { Skill { station: "ladder", role: 0 } }

fn spotter() -> Skill { Skill { station: "ladder", role: 1 } }

// Ann takes a turn of five minutes. Each turn begins an hour after the one before.
fn Turns.take_turn(edit self, evaluator: Str, skill: Skill, how: Finish) -> Outcome? {
  (crew, start) = (@rows.size().zero_pad(5), Moment.epoch() + 1h * @rows.size())
  @call("ann", crew, evaluator, skill, ladder(), start)
  @finish("ann", crew, how, ladder().tries, start + 5m)
  @turn_in("ann", crew).ending?.outcome
}

test "a trainee isn't rested while in a crew, or until their rest is over" {
  var turns = Turns {}
  start = Moment.epoch()
  turns.call("ann", "crew", "ruiz", spotter(), ladder(), start)
  expect not turns.is_rested("ann", start + 24h) and turns.current_crew("ann") == "crew"

  turns.finish("ann", "crew", :helped, 3, start + 5m)
  expect not turns.is_rested("ann", start + 15m - 1ms) and turns.is_rested("ann", start + 15m)
  expect not turns.is_rested("ann", start - 1h)  // The clock was set back.
  expect turns.current_crew("ann") is none
}

test "each retest needs an evaluator who hasn't failed them, until the tries run out" {
  var turns = Turns {}
  expect turns.take_turn("ruiz", tip(), :graded(:failed)) == :retest
  expect turns.duty_in("ann", tip(), ladder(), "ruiz") is none
  expect turns.take_turn("shaw", tip(), :graded(:failed)) == :retest
  expect turns.duty_in("ann", tip(), ladder(), "ruiz") is none
  expect turns.take_turn("tate", tip(), :graded(:failed)) == :out_of_tries
  expect turns.duty_in("ann", tip(), ladder(), "vega") is none
}

test "helping, a voided attempt and a crew that's called off use no try" {
  var turns = Turns {}
  expect turns.take_turn("ruiz", spotter(), :helped) == :helped
  expect turns.take_turn("ruiz", tip(), :graded(:voided)) == :voided
  expect turns.take_turn("ruiz", tip(), :called_off) == :called_off
  expect turns.tries_used("ann", tip()) == 0
  expect turns.duty_in("ann", tip(), ladder(), "ruiz") == :assessed
}

test "someone who has passed a role helps in it, even for the evaluator who once failed them" {
  var turns = Turns {}
  _ = turns.take_turn("ruiz", tip(), :graded(:failed))
  expect turns.take_turn("shaw", tip(), :graded(:passed)) == :passed
  expect turns.take_turn("ruiz", tip(), :helped) == :helped
  expect turns.has_passed("ann", tip()) and turns.tries_used("ann", tip()) == 2
}

test "a rest ends when it's shown to, even if the clock was set back and the record is long" {
  var turns = Turns {}
  for _ in 0..1_000 { _ = turns.take_turn("ruiz", spotter(), :helped) }
  end = Moment.epoch() + 999h + 15m
  turns.call("ann", "last", "ruiz", spotter(), ladder(), end + 1h)
  turns.finish("ann", "last", :helped, 3, end - 1h)
  expect turns.rest_ends("ann") == end
  expect not turns.is_rested("ann", end - 1m) and turns.is_rested("ann", end)
}

test "one trainee's turns don't count for another, even one whose id begins the same" {
  var turns = Turns {}
  _ = turns.take_turn("ruiz", tip(), :graded(:passed))
  expect turns.history("ann").size == 1 and turns.graded_count("ann") == 1
  for other in ["an", "anna"] {
    expect turns.history(other).is_empty() and turns.graded_count(other) == 0
    expect turns.is_rested(other, Moment.epoch()) and turns.rest_ends(other) is none
  }
}
