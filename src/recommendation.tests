import test_tabs { css, wait }
import server/scenarios
import ../share/samples { box, euro_tower }
import ./cartons
import ./helpers/warehouse { described, euro, open_warehouse, remeasure, set_tower, tomatoes }
import ./main { play }
import ./patterns
import ./records { Approval, CartonDetails }
import ./sheets

// Says which of these layers is recommended, when all of them are approved.
fn best_of(layers: [Str], carton: Measurements) -> Text? {
  approval = Approval { by: "sue", at: Moment.epoch(), measurements: carton }
  var db = State { limits: records.Limits { tower: euro_tower().limits() } }
  db.kinds.insert(0, Kind(euro()))
  db.cartons.insert("1", records.Carton {
    details: CartonDetails { ..tomatoes(), measurements: carton },
  })

  for i, layer in layers {
    details = described(layer, layer)
    pattern = Pattern { carton_id: "1", author_id: "ann", details, review: :approved(approval) }
    db.patterns.insert("{i}", pattern)
  }

  scope = each(Scope.overall, :on_kind(0, Kind(euro())))
  for_carton(db, "1", scope)?.pattern.details.name
}

test "the fullest pallet wins, and not the fullest layer" {
  // Weight allows 4 layers of 8, but 5 layers of 7.
  expect best_of(["4C 4C", "3L 4C", "3L 3L"], box(400, 300, 300, 27)) == "3L 4C"
}

test "a tie goes to the pattern with fewer layers, and then to the earlier one" {
  // Weight allows 24 cartons, however they're laid.
  expect best_of(["3L 3L", "4C 4C", "4C"], box(400, 300, 200, 40)) == "4C 4C"
  expect best_of(["3L 4C", "4C 3L"], box(400, 300, 200, 1)) == "3L 4C"
}

test "a pattern that the tower would reject isn't recommended, even if it's approved" {
  expect best_of(["3L 3L 3L", "5C 4C", "1L"], box(400, 300, 250, 1)) == "1L"
  expect best_of(["4L"], box(400, 300, 250, 1)) is none
  expect best_of(["1L"], box(400, 300, 1_700, 1)) is none
  expect best_of([], box(400, 300, 250, 1)) is none
}

test "the recommendation follows approvals, limits and corrections" with scenarios, test_tabs {
  play(() => {
    house = open_warehouse()
    (brick, block) = (house.add("Brick", "3L 4C"), house.add("Block", "4C 4C"))
    tab = house.ann.open_tab("/cartons/{house.carton_id}")
    headline = css(".recommendation h2, .recommendation .total, [role=tabpanel] > .alert")
    expect tab.texts(headline)
      == ["No pattern is recommended on Euro until a supervisor approves one that fits."]

    house.approve(brick)
    wait(5s)
    expect tab.texts(headline) == ["Brick", "42 cartons 6 layers of 7"]

    house.approve(block)
    wait(5s)
    expect tab.texts(headline) == ["Block", "48 cartons 6 layers of 8"]
    expect tab.texts(css(".pattern-card .badge")) == ["Recommended", "Approved"]
    expect house.sheet(block).is_recommended and not house.sheet(brick).is_recommended

    // Block is 800 mm wide, and Brick is 700.
    set_tower(house.sue, Tower { ..euro_tower(), pallet: box(1_200, 799, 144, 25) })
    wait(5s)
    expect tab.texts(headline)[0].contains("a supervisor has to approve one again")
    house.approve(brick)
    wait(5s)
    expect tab.texts(headline) == ["Brick", "42 cartons 6 layers of 7"]

    remeasure(house.ann, house.carton_id, box(400, 300, 200, 12.5))
    wait(5s)
    expect tab.texts(headline)[0].contains("a supervisor has to approve one again")
    house.approve(brick)
    wait(5s)
    expect tab.texts(headline) == ["Brick", "56 cartons 8 layers of 7"]

    remeasure(house.ann, house.carton_id, box(401, 300, 200, 12.5))
    wait(5s)
    expect tab.texts(headline)
      == ["No pattern is recommended on Euro, since the tower would reject them all."]
  })
}

test "the list gives each carton its own recommendation" with scenarios, test_tabs {
  play(() => {
    house = open_warehouse()
    house.approve(house.add("Brick", "3L 4C"))
    _ = house.add("Block", "4C 4C")
    apples = CartonDetails { code: "APP-1", name: "Apples", measurements: box(600, 400, 300, 18) }
    beans = CartonDetails { ..tomatoes(), code: "BEA-1", name: "Beans" }
    for details in [apples, beans] {
      carton_id = house.ann.send(Server.cartons.add(details))
      id = house.ann.send(Server.patterns.add(carton_id, described("Square", "2L 2L")))
      if details == apples { house.approve(id) }
    }

    tab = house.ann.open_tab("/")
    expect tab.texts(css("tbody tr")) == [
      "Apples APP-1 600 × 400 × 300 mm 18 kg Square 5 layers of 4 Euro 20",
      "Beans BEA-1 400 × 300 × 250 mm 12.5 kg None recommended",
      "Tomatoes TOM-12 400 × 300 × 250 mm 12.5 kg Brick 6 layers of 7 Euro 42",
    ]
    tab.type("Search", "tom-")
    wait(1s)
    expect tab.count(css("tbody tr")) == 1 and tab.count(css("tbody .carton")) == 7
  })
}

test "a delivery is split into pallets of the recommended pattern" with scenarios, test_tabs {
  play(() => {
    house = open_warehouse()
    house.approve(house.add("Brick", "3L 4C"))
    tab = house.ann.open_tab("/cartons/{house.carton_id}")
    for (quantity, answer) in [
      ("100", "2 full pallets, and one more with 2 layers and 2 cartons."),
      ("42", "1 full pallet."),
      ("43", "1 full pallet, and one more with 1 carton."),
      ("7", "One pallet with 1 layer."),
      ("0", "Enter up to a million, to see how many pallets they make."),
    ] {
      tab.type("Cartons to stack", quantity)
      expect tab.texts(css("output")) == [answer]
    }
  })
}

test "a carton's printout has only its recommended pattern" with scenarios, test_tabs {
  play(() => {
    house = open_warehouse()
    house.approve(house.add("Brick", "3L 4C"))
    _ = house.add("Block", "4C 4C")
    tab = house.ann.open_tab("/cartons/{house.carton_id}")
    tab.set_printing(true)
    expect tab.texts(css("h1, h2, h3")) == ["Tomatoes", "Brick"]
  })
}

test "of two patterns that hold the same, the recommended one is listed first" with scenarios {
  play(() => {
    house = open_warehouse()
    _ = house.add("Waiting", "4C 4C")
    house.approve(house.add("Approved", "4C 4C"))
    listed = house.ann.send(Server.sheets.for_carton(house.carton_id))
    expect listed.map(sheet => sheet.details.name) == ["Approved", "Waiting"]
  })
}
