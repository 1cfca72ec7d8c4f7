// Why the cheapest lineup is the crew that assesses the most: each crew that could be called is a
// lineup, whose main cost is its number of helpers.
part of queue

spec fn are_offers_of(offers: [Offer], turns: Turns, queue: [Candidate], lane: Lane) -> Bool {
  offers.size == queue.size
    and every place, offer in offers { is_offer_of(offer, turns, queue[place].id, lane) }
}

proof fn assesses_unless_all_help(places: [Size], offers: [Offer]) {
  require lineup.is_lineup(places, offers, places.size)
  claim if counts_helpers(offers) {
    (lineup.main_total(places, offers) < places.size)
      == any role, place in places { is_assessed(offers[place][role]) }
  }
}

proof fn counts_agree(
  ids: [Text],
  places: [Size],
  state: State,
  queue: [Candidate],
  offers: [Offer],
  lane: Lane,
  now: Moment,
) {
  require lists_the_ready(queue, state, now), are_offers_of(offers, state.turns, queue, lane)
  require lineup.is_lineup(places, offers, lane.station.roles.size)
  require ids.size == places.size, every role, place in places { ids[role] == queue[place].id }
  claim lane.could_call(ids, state, now)
  claim lane.assessed_count(ids, state) + lineup.main_total(places, offers) == ids.size
}

proof fn every_crew_is_a_lineup(
  state: State,
  queue: [Candidate],
  offers: [Offer],
  lane: Lane,
  now: Moment,
) {
  require lists_the_ready(queue, state, now), are_offers_of(offers, state.turns, queue, lane)
  claim counts_helpers(offers)
  claim every ids: List<Text> {
    if lane.could_call(ids, state, now) {
      any places: List<Size> {
        lineup.is_lineup(places, offers, ids.size)
          and lane.assessed_count(ids, state) + lineup.main_total(places, offers) == ids.size
      }
    }
  } by {
    places = ids.map(id => queue.find_where(candidate => candidate.id == id) else 0)
    counts_agree(ids, places, state, queue, offers, lane, now)
  }
}
