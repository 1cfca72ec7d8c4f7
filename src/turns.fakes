// Replaces or removes a turn, as no route can, for the tests that break a rule on purpose.
pub fn tamper(edit turns: Turns, trainee: Str, crew: Str, turn: Turn?) {
  key = (copy trainee, copy crew)
  if turn is some(new) { turns.rows.put(key, new) } else { turns.rows.remove(key) }
}
