// Says whether an evaluator can get a crew, and if not, what they're waiting for.
import ./lineup { Offer }
import ./queue { Lane }
import ./state { State }
import ./station { Station }

// In order, from the most hopeful to the least. An answer for several stations gives the first that
// any of them has.
pub type Outlook =
  | ready
  | waiting                // for trainees who are resting or in other crews
  | full                   // There's no room until a crew there ends.
  | closed                 // Its limit is 0.
  | short_handed           // No evaluator could make a crew of those who are present.
  | needs_other_evaluator  // One who had failed nobody could make a crew, but this one can't.
  | all_away               // Somebody needs this station, but nobody who is present.
  | finished               // Nobody needs this station any more.

// `ready_at` is when rest alone will end the wait, unless someone else calls those trainees first.
pub data Forecast { outlook: Outlook, ready_at: Moment? = none }

// A trainee's place in the queue decides which crew is best, but not whether there is one. A
// forecast asks only that, so it gives everyone the same place.
const any_place = 0

// `ready_at` is none for someone who is in a crew.
data Prospect { offer: Offer, ready_at: Moment? }

// Why no evaluator at all can get a crew at a station, if that's plain from who needs it and
// whether it's open. Both an evaluator's reason and the chief's pace go by this.
pub table standstill(is_needed_here: Bool, is_needed_away: Bool, is_closed: Bool) -> Outlook? {
  false | false | _     => :finished
  false | true  | _     => :all_away
  true  | _     | true  => :closed
  true  | _     | false => none
}

pub fn forecast(state: State, lane: Lane, now: Moment) -> Forecast {
  Lane { station_id, station, .. } = lane
  (trainees, turns) = (state.roster.all().to_list(), state.turns)
  is_needed_here =
    trainees.any(((id, it)) => it.is_present and turns.needs_station(id, station_id, station))

  // Those who are away matter only if nobody else needs it, and looking them up takes time.
  is_needed_away = not is_needed_here
    and trainees.any(
      ((id, it)) => not it.is_present and turns.needs_station(id, station_id, station)
    )
  if standstill(is_needed_here, is_needed_away, station.is_closed()) is some(reason) {
    return Forecast { outlook: reason }
  }

  var present = List<Prospect>()
  for (id, trainee) in trainees {
    if not trainee.is_present { continue }
    ready_at = if turns.is_busy(id) { none } else { some(turns.rest_ends(id) else now) }
    present.push(Prospect { offer: queue.offer(turns, id, any_place, lane), ready_at })
  }

  if queue.best_crew(present.map(prospect => prospect.offer), lane) is none {
    could_help = would_suit_newcomer(state, lane)
    return Forecast { outlook: if could_help { :needs_other_evaluator } else { :short_handed } }
  }

  if not state.has_room(station_id, station) { return Forecast { outlook: :full } }
  if can_form_by(present, lane, now) { return Forecast { outlook: :ready } }

  times = present.filter_map(prospect => prospect.ready_at).sorted()
  first = times.partition_point(time => not can_form_by(present, lane, time))
  Forecast { outlook: :waiting, ready_at: times.get(first) }
}

// The most hopeful of these evaluators' outlooks at a station, or none if there are no evaluators.
//
// Forecasts are slow, and every evaluator may be waiting at every station. So this stops at one who
// does as well as a newcomer would, which nobody can beat. Few fall short of that, since they'd
// have to have failed somebody in the newcomer's crew.
pub fn best_of(
  state: State,
  id: Str,
  station: Station,
  evaluators: [Text],
  now: Moment,
) -> Outlook? {
  [first, ..] = evaluators else return none
  lane = Lane { station_id: id, station: copy station, evaluator: first }
  var best = forecast(state, lane, now).outlook
  if best is :ready or evaluators.size == 1 { return best }

  best_possible = forecast(state, as_newcomer(lane), now).outlook
  for evaluator in evaluators[1..] {
    if best == best_possible { break }
    outlook = forecast(state, Lane { ..lane, evaluator }, now).outlook
    if Int(outlook) < Int(best) { best = outlook }
  }

  best
}

// A newcomer is an evaluator who has failed nobody. No account has this id.
fn as_newcomer(lane: Lane) -> Lane { Lane { ..lane, evaluator: "" } }

// Whether those who are present would make a crew for a newcomer.
fn would_suit_newcomer(state: State, lane: Lane) -> Bool {
  newcomer = as_newcomer(lane)
  offers =
    state.ids_of(is_present: true).map(id => queue.offer(state.turns, id, any_place, newcomer))
  queue.best_crew(offers, newcomer) is not none
}

fn can_form_by(present: [Prospect], lane: Lane, time: Moment) -> Bool {
  rested = present.filter(prospect => prospect.ready_at is some(ready_at) and ready_at <= time)
  queue.best_crew(rested.map(prospect => prospect.offer), lane) is not none
}
