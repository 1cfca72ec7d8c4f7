// Turns the marks on one checklist into a verdict.
import ./station { Role }

// A step is `spoiled` if a partner's mistake kept the trainee from doing it.
pub type Mark = done | missed | spoiled

pub type Verdict = passed | failed | voided

// Whether the role would be passed with these steps counted against the trainee.
spec fn passes_without(role: Role, marks: [Mark], lost: [Mark]) -> Bool {
  marks.count(mark => lost.has(mark)) <= role.allowed_misses
    and every i in 0..min(marks.size, role.checklist.size) {
      not (role.checklist[i].is_critical and lost.has(marks[i]))
    }
}

// `marks` has one mark for each of the role's steps, in order.
pub fn grade(role: Role, marks: [Mark]) -> Verdict {
  require marks.size == role.checklist.size
  claim (result is :failed) == not passes_without(role, marks, [:missed])
  claim (result is :passed) == passes_without(role, marks, [:missed, :spoiled])

  // Nobody fails for a partner's mistake, or passes without showing a critical step.
  claim if result is :failed { marks.has(:missed) }
  claim if result is :voided { marks.has(:spoiled) }
  claim if result is :passed {
    every i, step in role.checklist {
      if step.is_critical { marks[i] is :done }
    }
  }

  if is_enough(role, marks, mark => mark is not :done) { return :passed }
  if is_enough(role, marks, mark => mark is :missed) { :voided } else { :failed }
}

inline fn is_enough(role: Role, marks: [Mark], is_lost: fn(Mark) -> Bool) -> Bool {
  for i, step in role.checklist {
    if step.is_critical and is_lost(marks[i]) { return false }
  }

  marks.count(is_lost) <= role.allowed_misses
}
