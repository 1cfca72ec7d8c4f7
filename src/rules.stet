// The rules that every change to the stored data has to pass, whichever route makes it. They're in
// groups, which `State.rules` calls in this order.
//
// Each rule is tested on every write. A write that breaks one saves nothing and gets 500, and the
// log names the first rule that it broke. That should never happen, since the routes refuse bad
// requests with errors of their own.
//
// A rule that's given to `keeps_rule` is also proved of every route, by the `proved require` after
// it, so prefer that for a new rule. One that's given to `guard_rule` isn't, and says why not.
//
// `all_changes` visits only the rows of one table that this change has touched. So a rule that ties
// two tables together has a half for each, since a change to either one could break it.
import server/saved_state { Tx }
import ./crew { Crew }
import ./names
import ./state { chief_role, State }
import ./station { Station }
import ./turn_rules { Change }
import ./turns { Turn }

const max_stations = 30
const max_trainees = 300

// --- Stations

pub fn check_stations(change: Change, edit tx: Tx) {
  kept_chief_only =
    tx.keeps_rule("only the chief sets up stations", only_chief_sets_up_stations(change, tx.role))
  proved require kept_chief_only

  kept_stations_fixed = tx.keeps_rule(
    "a station changes only its limit, and stays while it's in use",
    stations_stay_fixed(change),
  )
  proved require kept_stations_fixed

  kept_removed_stations = tx.keeps_rule(
    "a removed station is kept as it was, just if it has had a crew",
    removed_stations_are_kept(change),
  )
  proved require kept_removed_stations
}

fn only_chief_sets_up_stations(change: Change, role: Int) -> Bool {
  change.after.stations.all_changes(change.before.stations, (_, _, _) => role >= chief_role)
}

// Turns refer to a station's roles by position, and were graded by its checklists.
fn stations_stay_fixed(change: Change) -> Bool {
  Change { before, after, .. } = change
  after.stations.all_changes(before.stations, (id, old_station, new_station) => {
    was = old_station else return true
    now = new_station else return not before.is_station_in_use(id)
    now == Station { ..was, max_crews: now.max_crews }
  })
}

// A station that has had a crew can't leave `stations` without going to `removed_stations`. And
// `removed_stations` can't gain any other row, or lose or change one.
fn removed_stations_are_kept(change: Change) -> Bool {
  Change { before, after, .. } = change
  are_set_aside = after.stations.all_changes(before.stations, (id, was, now) => {
    now is not none or not before.has_had_crew_at(id) or after.removed_stations.get(id) == was
  })

  are_alone = after.removed_stations.all_changes(before.removed_stations, (id, was, _) => {
    was is none
      and before.stations.has(id)
      and not after.stations.has(id)
      and before.has_had_crew_at(id)
  })

  are_set_aside and are_alone
}

// --- The record of crews and turns

pub fn check_nothing_is_lost(change: Change, edit tx: Tx) {
  kept_crews_final =
    tx.keeps_rule("a crew ends once, and only its evaluator reports on it", crews_end_once(change))
  proved require kept_crews_final

  kept_every_turn = tx.keeps_rule(
    "a turn is never lost, and changes only by ending or a hand-over",
    turns_are_never_lost(change),
  )
  proved require kept_every_turn

  kept_old_records =
    tx.keeps_rule("an old record is moved whole, or left as it is", old_records_move_whole(change))
  proved require kept_old_records
}

fn crews_end_once(change: Change) -> Bool {
  change.after.crews.all_changes(change.before.crews, (_, old_crew, new_crew) => {
    was = old_crew else return true
    now = new_crew else return false
    ends = now == Crew { ..was, status: now.status }
      and (now.status is not :reported(_) or was.evaluator == change.user)
    was.is_out() and (ends or is_hand_over(was, now))
  })
}

// The crew has another evaluator, and nothing else about it has changed.
fn is_hand_over(was: Crew, now: Crew) -> Bool {
  now.evaluator != was.evaluator
    and now == Crew { ..was, evaluator: now.evaluator, evaluator_name: now.evaluator_name }
}

// A turn would be lost if its own row were removed or rewritten, or if its trainee were removed.
fn turns_are_never_lost(change: Change) -> Bool {
  Change { before, after, .. } = change
  keeps_turns = after.turns.rows.all_changes(before.turns.rows, (_, old_turn, new_turn) => {
    was = old_turn else return true
    now = new_turn else return false
    now == Turn { ..was, ending: was.ending else now.ending }
      or (was.ending is none and now == Turn { ..was, evaluator: now.evaluator })
  })

  keeps_trainees = after.roster.all_changes(before.roster, (id, _, new_trainee) => {
    new_trainee is not none or not after.turns.has_any(id)
  })

  keeps_turns and keeps_trainees
}

fn old_records_move_whole(change: Change) -> Bool {
  change.after.old_records.all_changes(change.before.old_records, (id, was, now) => {
    now is none and was is some(record) and change.moves_whole(id, record)
  })
}

// --- Calling a crew

pub fn check_calls(change: Change, edit tx: Tx) {
  kept_own_crews = tx.keeps_rule("evaluators call their own crews", callers_get_their_crews(change))
  proved require kept_own_crews

  kept_fair_calls = tx.keeps_rule(
    "a turn begins as a seat in a crew that's being called",
    turns_begin_fairly(change),
  )
  proved require kept_fair_calls

  kept_new_crews_out = tx.keeps_rule("a new crew is out", new_crews_are_out(change))
  proved require kept_new_crews_out

  kept_within_room = tx.keeps_rule(
    "a crew is called only to a station that has room for it",
    new_crews_have_room(change),
  )
  proved require kept_within_room
}

fn callers_get_their_crews(change: Change) -> Bool {
  change.after.crews.all_changes(change.before.crews, (_, old_crew, new_crew) => {
    old_crew is not none or new_crew?.evaluator == change.user
  })
}

fn turns_begin_fairly(change: Change) -> Bool {
  change.after.turns.rows.all_changes(change.before.turns.rows, ((trainee, crew), was, now) => {
    (none, some(turn)) = (was, now) else return true
    change.moves(trainee) or change.begins_fairly(trainee, crew, turn)
  })
}

// Otherwise a report could be saved that none of the rules about turns had looked at.
fn new_crews_are_out(change: Change) -> Bool {
  change.after.crews.all_changes(change.before.crews, (_, old_crew, new_crew) => {
    old_crew is not none or new_crew?.status is some(:out)
  })
}

// A lower limit ends no crew, so this looks only at the stations that have just been sent one.
fn new_crews_have_room(change: Change) -> Bool {
  Change { before, after, .. } = change
  after.crews.all_new_values(
    before.crews,
    crew => crew.station,
    id => {
      limit = after.stations.get(id)?.max_crews else return true
      after.crews.count_by(it => it.out_at_station, id) <= limit
    },
  )
}

// Nobody is sent to a closed station, or to one that takes a single crew while another is still on
// it. This says part of `new_crews_have_room` again, without relying on a count of crews.
pub spec fn crowds_no_station(change: Change) -> Bool {
  every id: Text, other: Text {
    if change.before.crews.row(id) is none
        and change.after.crews.row(id) is some(crew)
        and change.after.stations.row(crew.station)?.max_crews is some(limit) {
      limit > 0
        and if other != id
            and change.after.crews.row(other) is some(rival)
            and rival.is_out()
            and rival.station == crew.station {
              limit > 1
            }
    }
  }
}

// --- Handing a crew over

pub fn check_hand_overs(change: Change, edit tx: Tx) {
  kept_chief_only =
    tx.keeps_rule("only the chief hands a crew over", only_chief_hands_over(change, tx.role))
  proved require kept_chief_only

  kept_turns_with_crews = tx.keeps_rule(
    "a turn is handed over with its crew, and a retest never to whoever failed it",
    turns_follow_their_crews(change),
  )
  proved require kept_turns_with_crews
}

fn only_chief_hands_over(change: Change, role: Int) -> Bool {
  change.after.crews.all_changes(change.before.crews, (_, old_crew, new_crew) => {
    (some(was), some(now)) = (old_crew, new_crew) else return true
    was.evaluator == now.evaluator or role >= chief_role
  })
}

// A crew can't get a new evaluator without its turns. And a turn can't get one without its crew, or
// get one whose own failure it retests.
fn turns_follow_their_crews(change: Change) -> Bool {
  Change { before, after, .. } = change
  crews_take_turns = after.crews.all_changes(before.crews, (id, old_crew, new_crew) => {
    (some(was), some(now)) = (old_crew, new_crew) else return true
    was.evaluator == now.evaluator
      or now.trainees.all(each => after.turns.rows.get((each, id))?.evaluator == now.evaluator)
  })

  turns_go_fairly = after.turns.rows.all_changes(
    before.turns.rows,
    ((trainee, crew), old_turn, new_turn) => {
      (some(was), some(now)) = (old_turn, new_turn) else return true
      was.evaluator == now.evaluator or change.hands_over_fairly(trainee, crew, now)
    },
  )

  crews_take_turns and turns_go_fairly
}

// --- Ending a crew

// These two depend on rows that the change doesn't touch. So they're proved only of a State that
// `is_valid`, which nothing shows of the data that an earlier release saved.
pub fn check_endings(change: Change, edit tx: Tx) {
  (are_busy, end_fairly) = (trainees_are_busy_while_out(change), turns_end_fairly(change))
  tx.guard_rule("a crew's trainees are busy for as long as it's out", are_busy)
  tx.guard_rule("a turn ends when it's reported, with the outcome that it earned", end_fairly)
  if not tx.skips_proof {
    proved require if is_valid(change.before) { are_busy }
    proved require if is_valid(change.before) { end_fairly }
  }
}

// A crew can't begin or end without its trainees' turns, and a turn can't end without its crew.
fn trainees_are_busy_while_out(change: Change) -> Bool {
  Change { before, after, .. } = change
  turns_match = after.crews.all_changes(before.crews, (id, _, new_crew) => {
    crew = new_crew else return true
    crew.trainees.all(each => is_seated(after, each, id) == crew.is_out())
  })

  crews_match = after.turns.rows.all_changes(before.turns.rows, ((trainee, id), old_turn, _) => {
    old_turn is none or after.crews.get(id)?.is_out() == is_seated(after, trainee, id)
  })

  turns_match and crews_match
}

fn is_seated(state: State, trainee: Str, crew: Str) -> Bool {
  state.turns.rows.get((trainee, crew)) is some(turn) and turn.ending is none
}

fn turns_end_fairly(change: Change) -> Bool {
  change.after.turns.rows.all_changes(change.before.turns.rows, ((trainee, crew), was, now) => {
    (some(_), some(turn)) = (was, now) else return true
    turn.ending is none or change.ends_fairly(trainee, crew, turn)
  })
}

// --- Names and limits

pub fn check_names_and_limits(change: Change, edit tx: Tx) {
  // The prover finds no proof of this one. Nothing is claimed of `names.key`, which it rests on.
  tx.guard_rule(
    "a new name is readable, and isn't taken",
    new_stations_are_well_named(change) and new_trainees_are_well_named(change),
  )

  // No route tests these limits, so there's nothing to prove. With a `message`, the rule itself is
  // what refuses the request, with 409.
  tx.guard_rule(
    "there are at most 30 stations",
    change.after.stations.size() <= max_stations,
    message: "An exam can have at most 30 stations.",
  )

  tx.guard_rule(
    "there are at most 300 trainees",
    change.after.roster.size() <= max_trainees,
    message: "An exam can have at most 300 trainees.",
  )
}

fn new_stations_are_well_named(change: Change) -> Bool {
  change.after.stations.all_changes(change.before.stations, (_, was, now) => {
    (none, some(station)) = (was, now) else return true
    names.is_readable(station.name)
      and change.after.stations_named(station.name) == 1
      and station.role_names().all(name => names.is_readable(name))
      and names.are_distinct(station.role_names())
  })
}

fn new_trainees_are_well_named(change: Change) -> Bool {
  change.after.roster.all_changes(change.before.roster, (id, was, now) => {
    trainee = now else return true
    was?.name == trainee.name
      or change.moves(id)
      or (names.is_readable(trainee.name) and change.after.trainees_named(trainee.name) == 1)
  })
}

// --- What the proofs know of the rows that a change doesn't touch

// This holds of a new exam, and `State.rules` has every change prove that it still does.
pub spec fn is_valid(state: State) -> Bool {
  fills_every_seat(state)
    and strands_nobody(state)
    and every id: Text { state.old_records.row(id) is none }
}

pub proof fn new_state_is_valid() { claim is_valid(State {}) }

// A crew that's out has a trainee in each of its station's roles, whose open turn is that seat.
spec fn fills_every_seat(state: State) -> Bool {
  every id: Text {
    if state.crews.row(id) is some(crew) and crew.is_out() {
      state.stations.row(crew.station) is some(station)
        and crew.trainees.size == station.roles.size
        and every role, trainee in crew.trainees {
          state.turns.rows.row((trainee, id)) is some(turn)
            and turn.ending is none
            and (turn.skill.station, turn.skill.role) == (crew.station, role)
        }
    }
  }
}

// Nobody is kept busy by a crew that has ended, or that they aren't in.
spec fn strands_nobody(state: State) -> Bool {
  every trainee: Text, id: Text {
    if state.turns.rows.row((trainee, id)) is some(turn) and turn.ending is none {
      state.crews.row(id) is some(crew)
        and crew.is_out()
        and crew.trainees.get(turn.skill.role) == trainee
    }
  }
}
