// Where each evaluator counts as being, and where their last crew was. Only this module reads or
// writes `State.posts` and `State.handed_at`.
//
// An evaluator's post is replaced whenever they ask for a crew or are handed one. It then lapses by
// the clock, as `staff_at` says.
import server/members { Member }
import server/saved_state { Tx }
import ./crew { Crew }
import ./state { Post, State }

// An evaluator with no crew out counts as being at their last stations for this long.
const presence = 30m

// One who was told when to come back also counts until this long after that.
const grace = 5m

// The evaluator who is making this change has called a crew at this station.
pub fn note_call(edit state: State, tx: Tx, evaluator_name: Str, station: Str) {
  state.posts.put(tx.user_id, Post { stations: [station], evaluator_name, last_seen: tx.now })
  state.handed_at.remove(tx.user_id)
}

// The evaluator who is making this change has asked at these stations, and got no crew.
pub fn note_wait(
  edit state: State,
  tx: Tx,
  evaluator_name: Str,
  stations: [Text],
  ready_at: Moment?,
) {
  state.posts.put(tx.user_id, Post { stations, evaluator_name, last_seen: tx.now, ready_at })
}

// The crew is leaving its evaluator, who has been seen just now only if they're the one asking.
pub fn note_leaving(edit state: State, tx: Tx, crew: Crew) {
  if tx.user_id == crew.evaluator {
    _ = state.posts.update(crew.evaluator, post => post.last_seen = tx.now)
  }
}

// The crew is going from its evaluator to another, and counts as the last crew of both.
pub fn note_hand_over(edit state: State, tx: Tx, crew: Crew, to: Member) {
  note_leaving(edit state, tx, crew)
  post = Post { stations: [crew.station], evaluator_name: to.name, last_seen: tx.now }
  state.posts.put(to.id, post)
  state.handed_at.put(crew.evaluator, crew.station)
  state.handed_at.put(to.id, crew.station)
}

pub data Evaluator { id: Text, name: Text, has_crew: Bool }

// Those who count as being at this station. `disabled` has the ids of those who can't sign in.
pub fn staff_at(
  state: State,
  station_id: Str,
  disabled: Set<Text>,
  now: Moment,
) -> List<Evaluator> {
  var staff = List<Evaluator>()
  for (id, post) in state.posts.all().to_list() {
    if disabled.has(id) or not post.stations.has(station_id) { continue }
    has_crew = state.has_crew_out(id)
    is_expected = post.ready_at is some(time) and now < time + grace
    if has_crew or is_expected or now < post.last_seen + presence {
      staff.push(Evaluator { id, name: post.evaluator_name, has_crew })
    }
  }

  staff
}

// The station of the evaluator's last crew, however that ended.
//
// That's normally the newest crew that names them, and crews' ids sort by age. But a crew that was
// handed away no longer names them, and one that was handed to them may be older than their own. So
// `handed_at` has the station of such a crew, until they call another.
pub fn last_station(state: State, evaluator: Str) -> Text? {
  if state.handed_at.get(evaluator) is some(station) { return station }
  newest = state.crews.all_with_key(it => it.evaluator, evaluator).reversed().limit(1).values()
  newest.first()?.station
}
