import ./station { Step }

// One miss is allowed, but not of the first step.
fn butt() -> Role {
  Role {
    name: "butt",
    checklist: [
      Step { text: "Checks overhead", is_critical: true },
      Step { text: "Heels" },
      Step { text: "Calls commands" },
    ],
    allowed_misses: 1,
  }
}

test "a trainee passes within the allowed misses" {
  expect grade(butt(), [:done, :done, :done]) == :passed
  expect grade(butt(), [:done, :missed, :done]) == :passed
  expect grade(butt(), [:done, :spoiled, :done]) == :passed
}

test "a critical miss, or one miss too many, fails" {
  expect grade(butt(), [:missed, :done, :done]) == :failed
  expect grade(butt(), [:done, :missed, :missed]) == :failed
}

test "an attempt is voided when a partner's mistake is what kept it from passing" {
  expect grade(butt(), [:spoiled, :done, :done]) == :voided
  expect grade(butt(), [:done, :missed, :spoiled]) == :voided
}

test "a partner's mistake doesn't excuse a trainee who failed by themselves" {
  expect grade(butt(), [:missed, :spoiled, :spoiled]) == :failed
}
