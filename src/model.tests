// Compares the server with the model in helpers/model.tests, over any series of changes.
import server/scenarios { kill, start }
import ./helpers/model { Deed, Person, facts_of, look, stock }
import ./helpers/warehouse { open_warehouse }
import ./main { play }

data Step { who: Person, deed: Deed, looks_first: Bool }
type Steps = List<Step> where 30 <= it.size <= 40

test "the server agrees with the model, whatever people do from whatever screen" (steps: Steps)
    with scenarios {
  set_time_limit(5m)
  play(() => {
    house = open_warehouse()
    var book = stock(house)
    var screens = List.filled(2, (look(house), copy book))
    for step in steps {
      if step.looks_first { screens[Int(step.who)] = (look(house), copy book) }
      (screen, seen) = screens[Int(step.who)]
      expect screen.attempt(house, step.who, step.deed) == book.apply(step.who, step.deed, seen)
      expect facts_of(house) == book.facts()
      if book.pack is none { break }
    }

    kill()
    start([])
    expect facts_of(house) == book.facts()
  })
}

// This doesn't ask the model, which could share a mistake with the rules.
test "nothing that a packer does, in any number of steps, costs the book an approved pattern" (
  deeds: List<Deed>,
) with scenarios {
  set_time_limit(5m)
  play(() => {
    house = open_warehouse()
    _ = stock(house)
    approved = facts_of(house).listed
    for deed in deeds {
      _ = look(house).attempt(house, :packer, deed)
      expect not look(house).attempt(house, :packer, :edit_pattern(:second, :pairs))
      expect not look(house).attempt(house, :packer, :move_pattern(:second))
      expect not look(house).attempt(house, :packer, :delete_pattern(:second))
    }

    expect look(house).attempt(house, :packer, :correct(:usual))
    expect approved.all(it => it is not none) and facts_of(house).listed == approved
  })
}
