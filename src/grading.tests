// The butt may miss one of its three steps, but not the first.
import ./samples { butt_role }

test "a trainee passes within the allowed misses" {
  expect grade(butt_role(), [:done, :done, :done]) == :passed
  expect grade(butt_role(), [:done, :missed, :done]) == :passed
  expect grade(butt_role(), [:done, :spoiled, :done]) == :passed
}

test "a critical miss, or one miss too many, fails" {
  expect grade(butt_role(), [:missed, :done, :done]) == :failed
  expect grade(butt_role(), [:done, :missed, :missed]) == :failed
}

test "an attempt is voided when a partner's mistake is what kept it from passing" {
  expect grade(butt_role(), [:spoiled, :done, :done]) == :voided
  expect grade(butt_role(), [:done, :missed, :spoiled]) == :voided
}

test "a partner's mistake doesn't excuse a trainee who failed by themselves" {
  expect grade(butt_role(), [:missed, :spoiled, :spoiled]) == :failed
}
