// Finds the cheapest way to give each role to a different person.
//
// Filling one role at a time won't do, since it may use up the only person who fits a later one.
// So this takes one person at a time, and keeps the cheapest lineup for each set of filled roles.
part proofs/lineup

import ./station { max_crew_size }

// Costs are added part by part, and an earlier part outweighs all of the later ones.
pub type Cost = [Int; 5]

// What it costs to put one person in each role, or none where they don't fit.
pub type Offer = List<Cost?>

data Lineup { cost: Cost, seats: List<Size?> }

// Each role goes to a different person, who fits it.
pub spec fn is_lineup(people: [Size], offers: [Offer], role_count: Int) -> Bool {
  people.size == role_count and every role, person in people {
    offers.get(person)?.get(role) is some(some(_))
      and every other in 0..role { people[other] != person }
  }
}

// The first part of what it costs to put this person in this role.
pub spec fn main_cost(offers: [Offer], person: Int, role: Int) -> Int {
  if offers.get(person)?.get(role) is some(some(cost)) { cost[0] } else { 0 }
}

pub spec fn main_total(people: [Size], offers: [Offer]) -> Int {
  range_list(0, people.size).sum(role => main_cost(offers, people.get(role) else 0, role))
}

// Returns each role's person, as a position in `offers`, or none if the roles can't all be filled.
pub fn cheapest(offers: [Offer], role_count: Size) -> List<Size>? {
  require role_count <= max_crew_size, offers.all(offer => offer.size == role_count)
  claim if result is some(people) { is_lineup(people, offers, role_count) }

  // If there's any lineup then one is found, and no other beats it on the first part of the cost.
  claim every rival: List<Size> {
    if is_lineup(rival, offers, role_count) {
      result is some(people) and main_total(people, offers) <= main_total(rival, offers)
    }
  }

  // A position in `best` has a bit for each role that's filled.
  var best = List<Lineup?>.filled(1 << role_count, none)
  best[0] = Lineup { cost: [0; 5], seats: List<Size?>.filled(role_count, none) }
  proof starts_well(best, offers, role_count)
  for person in 0..offers.size {
    // Each entry is a way to fill its roles from the people so far.
    invariant are_real(best, offers, role_count, person)

    // No other way beats it.
    invariant are_unbeaten(best, offers, role_count, person)

    next = with_person(best, offers, role_count, person)
    proof stays_unbeaten(best, next, offers, role_count, person)
    best = next
  }

  proof ends_well(best, offers, role_count)
  full = try best[best.size - 1]
  people = full.seats.map(seat => seat else panic("the last lineup has every role filled"))
  proof totals_agree(people, full.seats, offers)
  people
}

// Tries one more person in each empty seat of each lineup so far.
fn with_person(best: [Lineup?], offers: [Offer], role_count: Size, person: Size) -> List<Lineup?> {
  proved require role_count <= max_crew_size, person < offers.size
  proved require offers[person].size == role_count, are_real(best, offers, role_count, person)
  claim are_real(result, offers, role_count, person + 1), is_no_worse(result, best)
  claim every filled in 0..best.size {
    every role in 0..role_count { has_tried(result, best, offers, person, filled, role) }
  }

  offer = offers[person]
  var next: List<Lineup?> = copy best
  for filled, entry in best {
    lineup = entry else continue
    for role in 0..role_count {
      invariant are_real(next, offers, role_count, person + 1), is_no_worse(next, best)
      invariant every done in 0..filled {
        every each in 0..role_count { has_tried(next, best, offers, person, done, each) }
      }

      invariant every each in 0..role { has_tried(next, best, offers, person, filled, each) }

      if lineup.seats[role] is not none { continue }
      cost = sum(lineup.cost, offer[role] else continue)
      larger = filled | (1 << role)
      proof adds_role(filled, role, role_count)
      if next[larger] is some(rival) and rival.cost <= cost { continue }

      var seats = copy lineup.seats
      seats[role] = person
      proof seat_adds_its_cost(lineup.seats, seats, offers, role)
      next[larger] = Lineup { cost, seats }
    }
  }

  next
}

fn sum(a: Cost, b: Cost) -> Cost {
  claim result[0] == a[0] + b[0]

  var total = a
  for part, amount in b { total[part] += amount }
  total
}
