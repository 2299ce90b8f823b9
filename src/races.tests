// Each pair of changes that can meet, both made from the same screen. A simulation of the whole
// server only has time for a few orders of its tasks, so the first test takes every order of the
// calls themselves, and the second checks that calls which overlap end as one of those orders does.
import tasks
import server/scenarios
import ./helpers/model { Book, Deed, Person, Screen, facts_of, look, stock }
import ./helpers/warehouse { Warehouse, open_warehouse }
import ./main { play }

// The first pattern is waiting, and the second is approved. Both are on Euro.
const deeds: List<(Person, Deed)> = [
  (:packer, :correct(:heavy)),
  (:supervisor, :correct(:long)),
  (:supervisor, :set_limits(:low)),
  (:supervisor, :correct_kind(:euro, :narrow)),
  (:supervisor, :correct_kind(:industrial, :tall)),
  (:supervisor, :retire(:euro)),
  (:supervisor, :retire(:industrial)),
  (:packer, :move_pattern(:first)),
  (:packer, :add(:third, :pairs)),
  (:packer, :edit_pattern(:first, :pairs)),
  (:supervisor, :edit_pattern(:second, :block)),
  (:supervisor, :approve(:first)),
  (:supervisor, :send_back(:first)),
  (:packer, :delete_pattern(:first)),
  (:supervisor, :delete_carton),
]

// Returns whether each was accepted.
fn attempt_at_once(house: Warehouse, screen: Screen, pair: [(Person, Deed)]) -> List<Bool> {
  simulate(only: [], () => tasks.map_index(2, i => screen.attempt(house, pair[i].0, pair[i].1)))
}

// Whether the model, in one of these orders, accepts the same changes and ends as the server has.
fn ends_as_one_of(
  orders: [List<Int>],
  house: Warehouse,
  seen: Book,
  pair: [(Person, Deed)],
  accepted: [Bool],
) -> Bool {
  found = facts_of(house)
  orders.any(order => {
    var book = copy seen
    order.all(i => book.apply(pair[i].0, pair[i].1, seen) == accepted[i]) and book.facts() == found
  })
}

test "any two changes from one screen end as the model says, in either order" with scenarios {
  set_time_limit(5m)
  pair = [deeds[each(0..deeds.size)], deeds[each(0..deeds.size)]]
  play(() => {
    house = open_warehouse()
    (seen, screen) = (stock(house), look(house))
    var book = copy seen
    for (who, deed) in pair {
      expect screen.attempt(house, who, deed) == book.apply(who, deed, seen)
    }

    expect facts_of(house) == book.facts()
  })
}

test "any two changes at once end as if one had come first" with scenarios {
  set_time_limit(5m)
  first = each(0..deeds.size)
  pair = [deeds[first], deeds[each(first..deeds.size)]]
  play(() => {
    house = open_warehouse()
    (seen, screen) = (stock(house), look(house))
    accepted = attempt_at_once(house, screen, pair)
    expect ends_as_one_of([[0, 1], [1, 0]], house, seen, pair, accepted)
  })
}

// A correction has made the second and the fourth lapse, which are on different kinds. A rival can
// make the press stale for one of them or for both, or can be another such press.
const rivals: List<(Person, Deed)> = [
  (:supervisor, :approve_again),
  (:packer, :correct(:usual)),
  (:supervisor, :approve(:second)),
  (:supervisor, :send_back(:second)),
  (:supervisor, :delete_pattern(:second)),
]

test "approving again and any other change end as the model says, in either order or at once"
    with scenarios {
  set_time_limit(5m)
  others = rivals + deeds
  pair = [(Person.supervisor, Deed.approve_again), others[each(0..others.size)]]
  orders: List<List<Int>> = each([[0, 1]], [[1, 0]], [[0, 1], [1, 0]])
  play(() => {
    house = open_warehouse()
    var seen = stock(house)
    expect look(house).attempt(house, :packer, :correct(:heavy))
      and seen.apply(:packer, :correct(:heavy), copy seen)

    screen = look(house)
    var accepted = List.filled(2, false)
    if orders is [order] {
      for i in order { accepted[i] = screen.attempt(house, pair[i].0, pair[i].1) }
    } else {
      accepted = attempt_at_once(house, screen, pair)
    }

    expect ends_as_one_of(orders, house, seen, pair, accepted)
  })
}
