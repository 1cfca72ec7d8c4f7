// Chooses an evaluator's next crew.
import ./lineup { Cost, Offer }
import ./state { State }
import ./station { Station }
import ./trainee { Skill, Trainee }

// An evaluator at a station, who wants a crew.
pub data Lane { station_id: Text, station: Station, evaluator: Text }

pub fn Lane.skill(self, role: Size) -> Skill { Skill { station: @station_id, role } }

pub data Candidate { id: Text, trainee: Trainee }

// Those who can be called, beginning with whoever has waited longest. Trainees who haven't had a
// turn come first, in the order that they were enrolled. Crewmates end their rest together,
// and then whoever has been graded least goes first, so that a helper isn't borrowed every time.
pub fn ready_queue(state: State, now: Moment) -> List<Candidate> {
  claim every candidate in result {
    candidate.trainee.is_ready(now) and state.trainees.row(candidate.id) == candidate.trainee
  }

  claim result.all_distinct(candidate => candidate.id)

  var queue = List<Candidate>()
  rows = state.trainees.all().to_list()
  for done, (id, trainee) in rows {
    invariant queue.all_distinct(candidate => candidate.id)
    invariant every candidate in queue {
      every i in done..rows.size { rows[i].0 != candidate.id }
    }

    if trainee.is_ready(now) { queue.push(Candidate { id, trainee }) }
  }

  queue.sort_by(it => (it.trainee.rest_ends() else Moment.epoch(), it.trainee.graded_count()))
  queue
}

// Returns each role's trainee, as a position in `queue`. Returns none if there's no way to fill
// the roles in which somebody is assessed.
pub fn pick_crew(queue: [Candidate], lane: Lane) -> List<Size>? {
  claim if result is some(places) {
    places.size == lane.station.roles.size and every role, place in places {
      place < queue.size
        and queue[place].trainee.duty_in(lane.skill(role), lane.station, lane.evaluator) is not none
        and every other in 0..role { places[other] != place }
    }
  }

  offers = List<Offer>.filled_by(queue.size, place => offer(queue[place].trainee, place, lane))
  best_crew(offers, lane)
}

// If even the cheapest lineup is all helpers, then so is every other.
pub fn best_crew(offers: [Offer], lane: Lane) -> List<Size>? {
  places = try lineup.cheapest(offers, lane.station.roles.size)
  if (any role, place in places { is_assessed(offers[place][role]) }) { places } else { none }
}

pub fn is_assessed(cost: Cost?) -> Bool { cost is some(parts) and parts[0] == 0 }

// The costs say which crew is best. In order of weight, it:
// 1. has the fewest helpers, and so assesses the most trainees
// 2. assesses those who are nearest the front of the queue
// 3. borrows helpers who have passed the whole station
// 4. borrows those who have passed the most, since other stations will miss them least
// 5. borrows those who have rested longest
pub fn offer(trainee: Trainee, place: Int, lane: Lane) -> Offer {
  claim result.size == lane.station.roles.size
  claim every role, cost in result {
    (cost is none) == (trainee.duty_in(lane.skill(role), lane.station, lane.evaluator) is none)
  }

  has_passed_station = every role, each in lane.station.roles {
    not each.is_graded() or trainee.has_passed(lane.skill(role))
  }

  as_assessed: Cost = [0, place, 0, 0, 0]
  as_helper: Cost = [1, 0, if has_passed_station { 0 } else { 1 }, -trainee.pass_count(), place]
  List<Cost?>.filled_by(lane.station.roles.size, role => {
    match try trainee.duty_in(lane.skill(role), lane.station, lane.evaluator) {
      :assessed => as_assessed
      :helper => as_helper
    }
  })
}
