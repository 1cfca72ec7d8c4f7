// Why `cheapest` misses no lineup. After each person, the entry for a set of roles is a real way to
// fill just those roles from the people so far, and no other way has a lower main cost.
part of lineup

spec fn has_role(filled: Int, role: Int) -> Bool {
  opaque
  0 <= role < max_crew_size and (filled >> role) & 1 == 1
}

spec fn with_role(filled: Int, role: Int) -> Int {
  opaque
  if 0 <= role < max_crew_size { filled | (1 << role) } else { filled }
}

spec fn without_role(filled: Int, role: Int) -> Int {
  opaque
  if 0 <= role < max_crew_size { filled ^ (1 << role) } else { filled }
}

spec fn set_count(role_count: Int) -> Int {
  if 0 <= role_count <= max_crew_size { 1 << role_count } else { 0 }
}

// The seats in `filled`, and no others, go to different people among the first `people`, each of
// whom fits their role.
spec fn fills(seats: [Size?], filled: Int, offers: [Offer], role_count: Int, people: Int) -> Bool {
  seats.size == role_count and every role, seat in seats {
    (seat is not none) == has_role(filled, role)
      and if seat is some(person) {
        person < people
          and offers.get(person)?.get(role) is some(some(_))
          and every other in 0..role { seats[other] != seat }
      }
  }
}

spec fn seat_cost(seats: [Size?], offers: [Offer], role: Int) -> Int {
  if seats.get(role) is some(some(person)) { main_cost(offers, person, role) } else { 0 }
}

spec fn seats_total(seats: [Size?], offers: [Offer]) -> Int {
  opaque
  range_list(0, seats.size).sum(role => seat_cost(seats, offers, role))
}

spec fn costs_at_most(best: [Lineup?], filled: Int, limit: Int) -> Bool {
  best.get(filled) is some(some(lineup)) and lineup.cost[0] <= limit
}

spec fn are_real(best: [Lineup?], offers: [Offer], role_count: Int, people: Int) -> Bool {
  best.size == set_count(role_count) and every filled, entry in best {
    if entry is some(lineup) {
      fills(lineup.seats, filled, offers, role_count, people)
        and lineup.cost[0] == seats_total(lineup.seats, offers)
    }
  }
}

spec fn are_unbeaten(best: [Lineup?], offers: [Offer], role_count: Int, people: Int) -> Bool {
  every filled in 0..best.size {
    every seats: List<Size?> {
      if fills(seats, filled, offers, role_count, people) {
        costs_at_most(best, filled, seats_total(seats, offers))
      }
    }
  }
}

spec fn is_no_worse(next: [Lineup?], best: [Lineup?]) -> Bool {
  every filled, entry in best {
    if entry is some(lineup) { costs_at_most(next, filled, lineup.cost[0]) }
  }
}

// `next` is at least as good as putting this person in this seat of `best[filled]`.
spec fn has_tried(
  next: [Lineup?],
  best: [Lineup?],
  offers: [Offer],
  person: Int,
  filled: Int,
  role: Int,
) -> Bool {
  if best.get(filled) is some(some(lineup))
      and not has_role(filled, role)
      and offers.get(person)?.get(role) is some(some(cost)) {
    costs_at_most(next, with_role(filled, role), lineup.cost[0] + cost[0])
  } else {
    true
  }
}

proof fn adds_role(filled: Int, role: Int, role_count: Int) {
  require 0 <= role < role_count <= max_crew_size, 0 <= filled < set_count(role_count)
  claim with_role(filled, role) == filled | (1 << role)
  claim 0 <= with_role(filled, role) < set_count(role_count)
  claim every each in 0..6 {
    has_role(with_role(filled, role), each) == (each == role or has_role(filled, each))
  }
}

proof fn drops_role(filled: Int, role: Int, role_count: Int) {
  require 0 <= role < role_count <= max_crew_size, 0 <= filled < set_count(role_count)
  require has_role(filled, role)
  claim with_role(without_role(filled, role), role) == filled
  claim 0 <= without_role(filled, role) < set_count(role_count)
  claim every each in 0..6 {
    has_role(without_role(filled, role), each) == (each != role and has_role(filled, each))
  }
}

proof fn first_and_last_sets(filled: Int, role_count: Int) {
  require 0 <= role_count <= max_crew_size, 0 <= filled < set_count(role_count)
  claim (filled == 0) == every role in 0..6 { not (role < role_count and has_role(filled, role)) }
  claim every role in 0..6 {
    role >= role_count or has_role(set_count(role_count) - 1, role)
  }
}

proof fn seat_adds_its_cost(fewer: [Size?], more: [Size?], offers: [Offer], role: Int) {
  require 0 <= role < fewer.size, fewer.size == more.size, fewer[role] is none
  require every each in 0..fewer.size { each == role or fewer[each] == more[each] }
  claim seats_total(more, offers) == seats_total(fewer, offers) + seat_cost(more, offers, role)

  sum_differs_at(
    range_list(0, fewer.size),
    role,
    each => seat_cost(more, offers, each),
    each => seat_cost(fewer, offers, each),
  )
}

proof fn totals_agree(people: [Size], seats: [Size?], offers: [Offer]) {
  require people.size == seats.size, every role, person in people { seats[role] == person }
  claim main_total(people, offers) == seats_total(seats, offers)
}

proof fn starts_well(best: [Lineup?], offers: [Offer], role_count: Int) {
  require 0 <= role_count <= max_crew_size, best.size == set_count(role_count)
  require every filled in 1..best.size { best[filled] is none }
  require best[0] is some(empty)
    and empty.cost[0] == 0
    and empty.seats.size == role_count
    and every seat in empty.seats { seat is none }
  claim are_real(best, offers, role_count, 0), are_unbeaten(best, offers, role_count, 0)

  prove every filled in 0..best.size {
    every seats: List<Size?> {
      if fills(seats, filled, offers, role_count, 0) {
        filled == 0 and seats_total(seats, offers) == 0
      }
    }
  } by {
    first_and_last_sets(filled, role_count)
  }
}

proof fn stays_unbeaten(
  best: [Lineup?],
  next: [Lineup?],
  offers: [Offer],
  role_count: Int,
  person: Size,
) {
  require 0 <= role_count <= max_crew_size,
    best.size == set_count(role_count),
    next.size == best.size
  require are_unbeaten(best, offers, role_count, person), is_no_worse(next, best)
  require every filled in 0..best.size {
    every role in 0..role_count { has_tried(next, best, offers, person, filled, role) }
  }

  claim are_unbeaten(next, offers, role_count, person + 1)

  prove every filled in 0..best.size {
    every seats: List<Size?> {
      if fills(seats, filled, offers, role_count, person + 1) {
        costs_at_most(next, filled, seats_total(seats, offers))
      }
    }
  } by {
    // Take the new person out, if they're in it, and what's left is a rival from before.
    if seats.find_where(seat => seat == person) is some(role) {
      fewer = seats.with_item_at(role, none)
      smaller = without_role(filled, role)
      drops_role(filled, role, role_count)
      seat_adds_its_cost(fewer, seats, offers, role)
      prove fills(fewer, smaller, offers, role_count, person)
      prove costs_at_most(best, smaller, seats_total(fewer, offers))
      prove has_tried(next, best, offers, person, smaller, role)
    } else {
      prove fills(seats, filled, offers, role_count, person)
      prove costs_at_most(best, filled, seats_total(seats, offers))
    }
  }
}

proof fn ends_well(best: [Lineup?], offers: [Offer], role_count: Int) {
  require 0 <= role_count <= max_crew_size, best.size == set_count(role_count)
  require are_unbeaten(best, offers, role_count, offers.size)
  claim every role in 0..role_count { has_role(best.size - 1, role) }
  claim every rival: List<Size> {
    if is_lineup(rival, offers, role_count) {
      costs_at_most(best, best.size - 1, main_total(rival, offers))
    }
  } by {
    seats = rival.map(person => some(person))
    totals_agree(rival, seats, offers)
  }
}
