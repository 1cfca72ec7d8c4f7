// Chooses an evaluator's next crew.
part proofs/queue

import ./lineup { Cost, Offer }
import ./state { State }
import ./station { Station }
import ./turns { Duty, Skill, Turns }

// An evaluator at a station, who wants a crew.
pub data Lane { station_id: Text, station: Station, evaluator: Text }

pub fn Lane.skill(self, role: Size) -> Skill { Skill { station: @station_id, role } }

data Candidate { id: Text, rest_ends: Moment?, graded_count: Int }

spec fn Lane.duty_of(self, turns: Turns, trainee: Str, role: Int) -> Duty? {
  if not (0 <= role < @station.roles.size) { return none }
  turns.duty_on_record(trainee, @skill(role), @station, @evaluator)
}

// Each role goes to a different trainee, who is ready and may fill it.
pub spec fn Lane.could_call(self, ids: [Text], state: State, now: Moment) -> Bool {
  ids.size == @station.roles.size and every role, id in ids {
    state.is_ready_on_record(id, now)
      and @duty_of(state.turns, id, role) is not none
      and every other in 0..role { ids[other] != id }
  }
}

pub spec fn Lane.assessed_count(self, ids: [Text], state: State) -> Int {
  range_list(0, ids.size).count(role => {
    ids.get(role) is some(id) and @duty_of(state.turns, id, role) is some(:assessed)
  })
}

// Returns each role's trainee. Returns none if there's no way to fill the roles in which somebody
// is assessed.
pub fn next_crew(state: State, lane: Lane, now: Moment) -> List<Text>? {
  claim if result is some(ids) {
    lane.could_call(ids, state, now) and lane.assessed_count(ids, state) > 0
  }

  // If any crew could assess someone then one is found, and no other would assess more.
  claim every rival: List<Text> {
    if lane.could_call(rival, state, now) {
      lane.assessed_count(rival, state)
        <= if result is some(ids) { lane.assessed_count(ids, state) } else { 0 }
    }
  }

  queue = ready_queue(state, now)
  offers =
    List<Offer>.filled_by(queue.size, place => offer(state.turns, queue[place].id, place, lane))
  proof every_crew_is_a_lineup(state, queue, offers, lane, now)
  places = try best_crew(offers, lane)
  ids = places.map(place => queue[place].id)
  proof counts_agree(ids, places, state, queue, offers, lane, now)
  ids
}

// `queue` has everyone who is ready, once each, and nobody else.
spec fn lists_the_ready(queue: [Candidate], state: State, now: Moment) -> Bool {
  queue.all_distinct(candidate => candidate.id)
    and (every candidate in queue { state.is_ready_on_record(candidate.id, now) })
    and every id: Text {
      if state.is_ready_on_record(id, now) {
        any candidate in queue { candidate.id == id }
      }
    }
}

// Those who can be called, beginning with whoever has waited longest. Trainees who haven't had a
// turn come first, in the order that they were enrolled. Crewmates end their rest together,
// and then whoever has been graded least goes first, so that a helper isn't borrowed every time.
fn ready_queue(state: State, now: Moment) -> List<Candidate> {
  claim lists_the_ready(result, state, now)

  var queue = List<Candidate>()
  ids = state.roster.all().keys()
  for done, id in ids {
    invariant queue.all_distinct(candidate => candidate.id)
    invariant every candidate in queue {
      every i in done..ids.size { ids[i] != candidate.id }
    }

    invariant every i in 0..done {
      if state.is_ready_on_record(ids[i], now) {
        any candidate in queue { candidate.id == ids[i] }
      }
    }

    if state.is_ready(id, now) {
      (rest_ends, graded_count) = (state.turns.rest_ends(id), state.turns.graded_count(id))
      queue.push(Candidate { id, rest_ends, graded_count })
    }
  }

  queue.sort_by(it => (it.rest_ends is not none, it.rest_ends else now, it.graded_count))
  queue
}

// The first part of each cost is 1 for a helper, and otherwise 0.
spec fn counts_helpers(offers: [Offer]) -> Bool {
  every offer in offers {
    every cost in offer {
      if cost is some(parts) { 0 <= parts[0] <= 1 }
    }
  }
}

// If even the cheapest lineup is all helpers, then so is every other.
pub fn best_crew(offers: [Offer], lane: Lane) -> List<Size>? {
  spec size = lane.station.roles.size
  claim if result is some(places) { lineup.is_lineup(places, offers, size) }
  claim if counts_helpers(offers) {
    (if result is some(places) { lineup.main_total(places, offers) < size })
      and every rival: List<Size> {
        if lineup.is_lineup(rival, offers, size) {
          lineup.main_total(rival, offers)
            >= if result is some(places) { lineup.main_total(places, offers) } else { size }
        }
      }
  }

  places = try lineup.cheapest(offers, lane.station.roles.size)
  proof assesses_unless_all_help(places, offers)
  if (any role, place in places { is_assessed(offers[place][role]) }) { places } else { none }
}

fn is_assessed(cost: Cost?) -> Bool { cost is some(parts) and parts[0] == 0 }

spec fn is_offer_of(offer: [Cost?], turns: Turns, trainee: Str, lane: Lane) -> Bool {
  offer.size == lane.station.roles.size and every role, cost in offer {
    match lane.duty_of(turns, trainee, role) {
      none => cost is none
      some(:assessed) => cost is some(parts) and parts[0] == 0
      some(:helper) => cost is some(parts) and parts[0] == 1
    }
  }
}

// The costs say which crew is best. In order of weight, it:
// 1. has the fewest helpers, and so assesses the most trainees
// 2. assesses those who are nearest the front of the queue
// 3. borrows helpers who have passed the whole station
// 4. borrows those who have passed the most, since other stations will miss them least
// 5. borrows those who have rested longest
pub fn offer(turns: Turns, trainee: Str, place: Int, lane: Lane) -> Offer {
  claim is_offer_of(result, turns, trainee, lane)

  has_passed_station = every role, each in lane.station.roles {
    not each.is_graded() or turns.has_passed(trainee, lane.skill(role))
  }

  as_assessed: Cost = [0, place, 0, 0, 0]
  as_helper: Cost = [
    1,
    0,
    if has_passed_station { 0 } else { 1 },
    -turns.pass_count(trainee),
    place,
  ]
  List<Cost?>.filled_by(lane.station.roles.size, role => {
    match try turns.duty_in(trainee, lane.skill(role), lane.station, lane.evaluator) {
      :assessed => as_assessed
      :helper => as_helper
    }
  })
}
