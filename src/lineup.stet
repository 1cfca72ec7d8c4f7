// Finds the cheapest way to give each role to a different person.
//
// Filling one role at a time won't do, since it may use up the only person who fits a later one.
// So this takes one person at a time, and keeps the cheapest lineup for each set of filled roles.
import ./station { max_crew_size }

// Costs are added part by part, and an earlier part outweighs all of the later ones.
pub type Cost = [Int; 5]

// What it costs to put one person in each role, or none where they don't fit.
pub type Offer = List<Cost?>

data Lineup { cost: Cost, seats: List<Size?> }

// The seats so far go to different people among the first `people`, each of whom fits their role.
spec fn is_sound(seats: [Size?], offers: [Offer], role_count: Int, people: Int) -> Bool {
  seats.size == role_count and every role, seat in seats {
    if seat is some(person) {
      person < people
        and offers.get(person)?.get(role) is some(some(_))
        and every other in 0..role { seats[other] != seat }
    }
  }
}

// Returns each role's person, as a position in `offers`, or none if the roles can't all be filled.
pub fn cheapest(offers: [Offer], role_count: Size) -> List<Size>? {
  require role_count <= max_crew_size, offers.all(offer => offer.size == role_count)
  claim if result is some(people) {
    people.size == role_count and every role, person in people {
      person < offers.size
        and offers[person][role] is not none
        and every other in 0..role { people[other] != person }
    }
  }

  // A position in `best` has a bit for each role that's filled.
  var best = List<Lineup?>.filled(1 << role_count, none)
  best[0] = Lineup { cost: [0; 5], seats: List<Size?>.filled(role_count, none) }
  for person, offer in offers {
    invariant every entry in best {
      if entry is some(lineup) { is_sound(lineup.seats, offers, role_count, person) }
    }

    without_them = copy best
    for filled, entry in without_them {
      lineup = entry else continue
      for role in 0..role_count {
        if lineup.seats[role] is not none { continue }
        cost = sum(lineup.cost, offer[role] else continue)
        larger = filled | (1 << role)
        if best[larger] is some(rival) and rival.cost <= cost { continue }

        var seats = copy lineup.seats
        seats[role] = person
        best[larger] = Lineup { cost, seats }
      }
    }
  }

  full = try best[best.size - 1]
  full.seats.map(seat => seat else panic("the last lineup has every role filled"))
}

fn sum(a: Cost, b: Cost) -> Cost {
  var total = a
  for part, amount in b { total[part] += amount }
  total
}
