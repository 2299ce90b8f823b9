// Patterns in a warehouse that loads two kinds of pallet.
import calls { Edit }
import test_tabs { css }
import server/scenarios
import ./cartons { remeasure, tea }
import ./kinds { correct_kind, euro, industrial }
import ./main { play }
import ./patterns { Warehouse, described, open_warehouse }

pub const euro_id = 0
pub const industrial_id = 1

// Returns the warehouse with the ids of two approved patterns for tea. Block holds 48 on Euro, and
// Brick holds 60 on Industrial.
pub fn open_with_two_kinds() -> (Warehouse, Text, Text) {
  house = open_warehouse(tea())
  expect house.sue.send(Server.kinds.add(industrial())) == industrial_id
  (block, brick) =
    (house.add("Block", "4C 4C"), house.add("Brick", "3L 3L 4C", kind_id: industrial_id))
  house.approve(block)
  house.approve(brick)
  (house, block, brick)
}

test "a pattern's form draws, checks and suggests for the kind that's chosen"
    with scenarios, test_tabs {
  play(() => {
    (house, _, brick) = open_with_two_kinds()
    tab = house.ann.open_tab("/patterns/{brick}")
    tab.click("Copy")
    shown = css("aside .kind, aside .layer text, aside .total, aside .alert, .suggestions button")
    expect tab.texts(shown) == [
      "60 cartons", "54 cartons", "48 cartons", "On Industrial, 1,200 × 1,000 × 162 mm", "1,200 mm",
      "1,000 mm", "60 cartons 6 layers of 10",
    ]

    tab.type("Kind of pallet", "Euro")
    expect tab.texts(shown) == [
      "48 cartons",
      "42 cartons",
      "36 cartons",
      "On Euro, 1,200 × 800 × 144 mm",
      "1,200 mm",
      "800 mm",
      "Overhangs: 200 mm too wide",
    ]

    // A name only has to differ within one kind.
    tab.type("Pattern name", "Brick")
    tab.click("Save pattern")
    expect tab.texts(css("h1, .kind, .figures .alert"))
      == ["Brick", "On Euro, 1,200 × 800 × 144 mm", "Overhangs: 200 mm too wide"]
    expect house.approve(tab.address().cut_last('/').1 else "") fails e
      and e.message == "This pattern overhangs, so it can't be approved."
  })
}

test "a copy can go on another kind, but can't be moved to where its name is taken"
    with scenarios, test_tabs {
  play(() => {
    (house, block, _) = open_with_two_kinds()
    tab = house.ann.open_tab("/patterns/{block}")
    tab.click("Copy")
    tab.type("Pattern name", "Block")
    tab.type("Kind of pallet", "Industrial")
    tab.reload()
    tab.click("Save pattern")
    expect tab.texts(css("article .badge, .kind, .total, .gauge .number")) == [
      "Waiting for approval", "On Industrial, 1,200 × 1,000 × 162 mm", "48 cartons 6 layers of 8",
      "1,662 mm of 1,800 mm", "515 kg of 1,000 kg",
    ]

    tab.click("Edit")
    tab.type("Kind of pallet", "Euro")
    tab.click("Save pattern")
    expect tab.texts(css(".field-error"))
      == ["This carton already has a pattern with that name on Euro."]
  })
}

test "only a supervisor moves an approved pattern, and that ends its approval"
    with scenarios, test_tabs {
  play(() => {
    (house, block, _) = open_with_two_kinds()
    moved =
      Edit.of(described("Block", "4C 4C"), described("Block", "4C 4C", kind_id: industrial_id))
    expect house.ann.send(Server.patterns.update(block, moved)) fails e and e.kind is :forbidden

    tab = house.sue.open_tab("/patterns/{block}/edit")
    if each(true, false) { tab.type("Pattern name", "Square") }
    tab.type("Kind of pallet", "Industrial")
    tab.click("Save pattern")
    expect house.sheet(block).status is :waiting and house.sheet(block).kind.id == industrial_id
  })
}

test "every screen that shows a pattern names its kind" with scenarios, test_tabs {
  play(() => {
    (house, _, _) = open_with_two_kinds()
    _ = house.add("Block", "4C 4C", kind_id: industrial_id)
    correct_kind(house.sue, euro_id, euro().measurements, name: "EUR 1")
    tab = house.sue.open_tab("/cartons/{house.carton_id}")
    expect tab.texts(css(".pattern-card h3, .pattern-card small"))
      == ["Brick", "On Industrial", "Block", "On EUR 1", "Block", "On Industrial"]

    // An entry has the name that the kind had at the time.
    expect tab.texts(css(".history p"))[..3] == [
      "ann added Block, for Tea on Industrial",
      "sue approved Brick, for Tea on Industrial",
      "sue approved Block, for Tea on Euro",
    ]

    tab.click("Correct carton")
    expect tab.texts(css(".effects strong"))
      == ["Brick on Industrial", "Block on EUR 1", "Block on Industrial"]
    tab.visit("/approvals")
    expect tab.texts(css(".queue h2, .kind"))
      == ["Block, for Tea", "On Industrial, 1,200 × 1,000 × 162 mm"]
  })
}
