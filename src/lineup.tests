fn offer(prices: [Int?]) -> Offer { prices.map(price => price.map(n => [0, 0, 0, 0, n])) }

test "the only person who fits a role is kept for it" {
  expect cheapest([offer([1, 9]), offer([5, none])], 2) == [1, 0]
}

test "nobody fills two roles" {
  expect cheapest([offer([1, 1]), offer([none, none])], 2) is none
  expect cheapest([], 1) is none
}

test "an earlier part of a cost outweighs the later ones" {
  expect cheapest([[[1, 0, 0, 0, 0]], [[0, 99, 0, 0, 0]]], 1) == [1]
}

type Price = Int where 0 <= it <= 9
type People = List<[Price?; 3]> where it.size <= 6

test "it agrees with trying every three people" (people: People) {
  var totals = List<Int>()
  for a, first in people {
    for b, second in people {
      for c, third in people {
        if a != b
            and a != c
            and b != c
            and (first[0], second[1], third[2]) is (some(x), some(y), some(z)) {
          totals.push(x + y + z)
        }
      }
    }
  }

  found = cheapest(people.map(prices => offer([prices[0], prices[1], prices[2]])), 3)
  total = found.map(seats => [0, 1, 2].sum(role => people[seats[role]][role] else panic("no fit")))
  expect total == totals.min()
}
