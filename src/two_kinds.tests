// Patterns in a warehouse that loads two kinds of pallet.
import calls { Edit }
import test_tabs { css, wait }
import server/scenarios
import ../share/samples { box }
import ../share/stacking { TowerLimits }
import ./cartons
import ./helpers/warehouse {
  correct_kind, described, euro, euro_id, industrial, industrial_id, open_warehouse,
  open_with_two_kinds, remeasure, retire_kind, set_limits, tea,
}
import ./kinds
import ./main { play }
import ./patterns
import ./sheets

test "the list has the overall recommendation, and can be switched to one kind"
    with scenarios, test_tabs {
  play(() => {
    tab = open_with_two_kinds().0.ann.open_tab("/")
    (rows, facts) = (css("tbody tr"), "Tea TEA-12 400 × 300 × 250 mm 10 kg")
    expect tab.texts(rows) == ["{facts} Brick 6 layers of 10 Industrial 60"]
    tab.type("Kind of pallet", "Euro")
    wait(1s)
    expect tab.texts(rows) == ["{facts} Block 6 layers of 8 Euro 48"]
    expect tab.attribute(css("tbody .deck"), "height") == "800"
    tab.type("Kind of pallet", "Best on any pallet")
    wait(1s)
    expect tab.texts(rows) == ["{facts} Brick 6 layers of 10 Industrial 60"]
  })
}

test "choosing a kind on a carton's screen changes the plan, the split and the printout"
    with scenarios, test_tabs {
  play(() => {
    (house, _, _) = open_with_two_kinds()
    tab = house.ann.open_tab("/cartons/{house.carton_id}")
    expect tab.texts(css("[role=tab]")) == ["Euro: 48 cartons", "Industrial: 60 cartons"]
    expect tab.texts(css(".pattern-card .badge")) == ["Recommended", "Recommended on this pallet"]
    tab.type("Cartons to stack", "500")
    plan = css(".recommendation h2, .total, output")
    expect tab.texts(plan)
      == ["Brick", "60 cartons 6 layers of 10", "8 full pallets, and one more with 2 layers."]

    tab.click("Euro: 48 cartons")
    expect tab.texts(plan) == [
      "Block",
      "48 cartons 6 layers of 8",
      "10 full pallets, and one more with 2 layers and 4 cartons.",
    ]

    tab.set_printing(true)
    expect tab.texts(css("h1, h2, h3, .kind")) == ["Tea", "Block", "On Euro, 1,200 × 800 × 144 mm"]
    expect not tab.screen().contains("Industrial")
  })
}

test "a carton that's opened from the list starts on the kind that the list was switched to"
    with scenarios, test_tabs {
  play(() => {
    (house, block, _) = open_with_two_kinds()
    tab = house.ann.open_tab("/")
    tab.type("Kind of pallet", "Euro")
    tab.click("Tea")
    tab.type("Cartons to stack", "500")
    expect tab.texts(css("output"))
      == ["10 full pallets, and one more with 2 layers and 4 cartons."]
    for is_printing in [true, false] {
      tab.set_printing(is_printing)
      expect tab.texts(css(".recommendation h2, .kind strong")) == ["Block", "Euro"]
    }

    tab.back()
    tab.type("Kind of pallet", "Best on any pallet")
    tab.click("Tea")
    expect tab.texts(css(".recommendation h2, .kind strong")) == ["Brick", "Industrial"]

    house.send_back(block, "It leans.")
    tab.back()
    wait(1s)  // The page drops a press on a row that has only just moved.
    tab.type("Kind of pallet", "Euro")
    tab.click("Tea")
    expect tab.is_visible(
      "No pattern is recommended on Euro until a supervisor approves one that fits."
    )
  })
}

test "a row of the list opens on the plan that it showed, unless the list's kind is retired"
    with scenarios, test_tabs {
  set_time_limit(3m)
  play(() => {
    (house, block, brick) = open_with_two_kinds()
    tab = house.ann.open_tab("/")
    choice = each("Best on any pallet", "Euro", "Industrial")
    tab.type("Kind of pallet", choice)
    for id in [block, brick] {
      if each(false, true) { house.send_back(id, "It leans.") }
    }

    retired: Int? = each(none, euro_id, industrial_id)
    if retired is some(id) { retire_kind(house.sue, id) }
    wait(5s)

    // What the row would show for the kinds that the carton may start on.
    in_use = house.ann.send(Server.kinds.list()).filter(it => not it.is_retired)
    kind_id = in_use.first_where(it => it.details.name == choice)?.id
    best = house.ann.send(Server.cartons.list(kind_id))[0].recommended

    tab.click("Tea")
    expect tab.texts(css(".recommendation h2")).first() == best?.name
    expect tab.texts(css(".kind strong")).first() == best?.kind.name
    if kind_id is not none {
      expect tab.has_text(css("[role=tab][aria-selected=true]"), choice)
    }
  })
}

test "a carton's screen starts on the overall recommendation, though a waiting pattern holds more"
    with scenarios, test_tabs {
  play(() => {
    (house, _, brick) = open_with_two_kinds()
    house.lay_out(house.sue, brick, "3L 3L 3L")
    tab = house.ann.open_tab("/cartons/{house.carton_id}")
    expect tab.texts(css("[role=tab][aria-selected=true], .recommendation h2"))
      == ["Euro: 48 cartons", "Block"]
  })
}

test "a new pattern starts on the kind that the carton's screen shows" with scenarios, test_tabs {
  play(() => {
    (house, _, _) = open_with_two_kinds()
    tab = house.ann.open_tab("/cartons/{house.carton_id}")
    (label, kind) = each(("Euro: 48 cartons", "Euro"), ("Industrial: 60 cartons", "Industrial"))
    tab.click(label)
    tab.click("New pattern")
    expect tab.texts(css(".kind strong")) == [kind]
  })
}

test "a new limit is previewed for each kind, and can change which is best overall"
    with scenarios, test_tabs {
  play(() => {
    (house, _, brick) = open_with_two_kinds()
    tab = house.sue.open_tab("/tower")
    tab.type("Weight limit (kg)", "535")
    wait(2s)
    expect tab.texts(css(".effects li"))
      == ["Tea (TEA-12) on Industrial Brick, 60 cartons → Brick, 50 cartons"]
    tab.click("Save limits")
    expect house.recommendations() == ["Brick 50", "Block 48", "Brick 50"]
    expect house.sheet(brick).fit.grams == 535_000

    set_limits(house.sue, TowerLimits { max_height: 1_800, max_weight: 534.999 })
    expect house.recommendations() == ["Block 48", "Block 48", "Brick 40"]
    expect house.sheet(brick).is_recommended and not house.sheet(brick).is_best_overall
  })
}

test "a tie between kinds goes to fewer layers, and then to the older pattern" with scenarios {
  play(() => {
    house = open_warehouse(tea())
    _ = house.sue.send(Server.kinds.add(industrial()))
    house.approve(house.add("Older", "4C 4C", kind_id: industrial_id))
    house.approve(house.add("Newer", "4C 4C"))
    expect house.recommendations() == ["Older 48", "Newer 48", "Older 48"]

    // Weight allows 5 layers of 8, or 4 of 10.
    house.approve(house.add("Low", "3L 3L 4C", kind_id: industrial_id))
    set_limits(house.sue, TowerLimits { max_height: 1_800, max_weight: 440 })
    expect house.recommendations() == ["Low 40", "Newer 40", "Low 40"]
  })
}

test "a pattern's form draws, checks and suggests for the kind that's chosen"
    with scenarios, test_tabs {
  play(() => {
    (house, _, brick) = open_with_two_kinds()
    tab = house.ann.open_tab("/patterns/{brick}")
    tab.click("Copy")
    shown = css("aside .kind, aside .layer text, aside .total, aside .alert, .suggestions button")
    expect tab.texts(shown) == [
      "60 cartons", "54 cartons", "48 cartons", "On Industrial, 1,200 × 1,000 × 162 mm", "1,200 mm",
      "1,000 mm", "60 cartons 6 layers of 10",
    ]

    tab.type("Kind of pallet", "Euro")
    expect tab.texts(shown) == [
      "48 cartons",
      "42 cartons",
      "36 cartons",
      "On Euro, 1,200 × 800 × 144 mm",
      "1,200 mm",
      "800 mm",
      "Overhangs: 200 mm too wide",
    ]

    // A name only has to differ within one kind.
    tab.type("Pattern name", "Brick")
    tab.click("Save pattern")
    expect tab.texts(css("h1, .kind, .figures .alert"))
      == ["Brick", "On Euro, 1,200 × 800 × 144 mm", "Overhangs: 200 mm too wide"]
    expect house.approve(tab.address().cut_last('/').1 else "") fails e
      and e.message == "This pattern overhangs, so it can't be approved."
  })
}

test "a copy can go on another kind, but can't be moved to where its name is taken"
    with scenarios, test_tabs {
  play(() => {
    (house, block, _) = open_with_two_kinds()
    tab = house.ann.open_tab("/patterns/{block}")
    tab.click("Copy")
    tab.type("Pattern name", "Block")
    tab.type("Kind of pallet", "Industrial")
    tab.reload()
    tab.click("Save pattern")
    expect tab.texts(css("article .badge, .kind, .total, .gauge .number")) == [
      "Waiting for approval", "On Industrial, 1,200 × 1,000 × 162 mm", "48 cartons 6 layers of 8",
      "1,662 mm of 1,800 mm", "515 kg of 1,000 kg",
    ]

    tab.click("Edit")
    tab.type("Kind of pallet", "Euro")
    tab.click("Save pattern")
    expect tab.texts(css(".field-error"))
      == ["This carton already has a pattern with that name on Euro."]
  })
}

test "only a supervisor moves an approved pattern, and that ends its approval"
    with scenarios, test_tabs {
  play(() => {
    (house, block, _) = open_with_two_kinds()
    moved =
      Edit.of(described("Block", "4C 4C"), described("Block", "4C 4C", kind_id: industrial_id))
    expect house.ann.send(Server.patterns.update(block, moved)) fails e and e.kind is :forbidden

    tab = house.sue.open_tab("/patterns/{block}/edit")
    if each(true, false) { tab.type("Pattern name", "Square") }
    tab.type("Kind of pallet", "Industrial")
    tab.click("Save pattern")
    expect house.sheet(block).status is :waiting and house.sheet(block).kind.id == industrial_id
    tab.visit("/cartons/{house.carton_id}")
    expect tab.texts(css("[role=tab]")) == ["Euro: no recommendation", "Industrial: 60 cartons"]
    tab.click("Euro: no recommendation")
    expect tab.is_visible("No pattern is recommended on Euro, since nobody has described one.")
    expect not tab.is_visible("Print")
  })
}

test "every screen that shows a pattern names its kind" with scenarios, test_tabs {
  play(() => {
    (house, _, _) = open_with_two_kinds()
    _ = house.add("Block", "4C 4C", kind_id: industrial_id)
    correct_kind(house.sue, euro_id, euro().measurements, name: "EUR 1")
    tab = house.sue.open_tab("/cartons/{house.carton_id}")
    expect tab.texts(css(".pattern-card h3, .pattern-card small"))
      == ["Brick", "On Industrial", "Block", "On EUR 1", "Block", "On Industrial"]

    // An entry has the name that the kind had at the time.
    expect tab.texts(css(".history p"))[..3] == [
      "ann added Block, for Tea on Industrial",
      "sue approved Brick, for Tea on Industrial",
      "sue approved Block, for Tea on Euro",
    ]

    tab.click("Correct carton")
    expect tab.texts(css(".effects strong"))
      == ["Brick on Industrial", "Block on EUR 1", "Block on Industrial"]
    tab.visit("/approvals")
    expect tab.texts(css(".queue h2, .kind"))
      == ["Block, for Tea", "On Industrial, 1,200 × 1,000 × 162 mm"]
  })
}

test "a new length or width lapses a kind's approvals, and a new name, height or weight doesn't"
    with scenarios, test_tabs {
  play(() => {
    (house, block, brick) = open_with_two_kinds()
    on_euro = house.sheet(block)
    (measurements, change) = each(
      (box(1_200, 1_010, 162, 35), "width 1,000 mm → 1,010 mm"),
      (box(1_201, 1_000, 170, 30), "length 1,200 mm → 1,201 mm"),
    )

    correct_kind(house.sue, industrial_id, measurements)
    tab = house.sue.open_tab("/approvals")
    expect tab.texts(css(".queue h2, .story"))
      == ["Brick, for Tea", "The pallet has been corrected since sue approved this: {change}."]
    expect house.lay_out(house.ann, brick, "1L") fails e and e.kind is :forbidden
    expect house.recommendations() == ["Block 48", "Block 48", "nothing"]
    expect house.sheet(block) == sheets.Sheet { ..on_euro, is_best_overall: true }

    correct_kind(house.sue, industrial_id, industrial().measurements)
    expect house.recommendations() == ["Brick 60", "Block 48", "Brick 60"]

    correct_kind(house.sue, industrial_id, box(1_200, 1_000, 301, 36), name: "UK")
    expect house.sheet(brick).status is :approved(_, _) and house.sheet(brick).fit.layers == 5
    expect house.recommendations() == ["Brick 50", "Block 48", "Brick 50"]
    tab.click("History")
    expect tab.texts(css(".history p")).count(line => line.contains("corrected the pallet")) == 3
  })
}

test "an approval only comes back once both the carton and the pallet are as they were"
    with scenarios, test_tabs {
  play(() => {
    (house, _, brick) = open_with_two_kinds()
    remeasure(house.ann, house.carton_id, box(400, 300, 250, 11))
    correct_kind(house.sue, industrial_id, box(1_200, 1_010, 162, 35))
    expect house.ann.open_tab("/patterns/{brick}").texts(css(".story")) == [
      "The carton has been corrected since sue approved this: weight 10 kg → 11 kg. "
        + "The pallet has been corrected since sue approved this: width 1,000 mm → 1,010 mm.",
    ]

    for thing in each(["carton", "pallet"], ["pallet", "carton"]) {
      expect house.sheet(brick).status is :lapsed(_, _, _, _)
      if thing == "carton" {
        remeasure(house.ann, house.carton_id, tea().measurements)
      } else {
        correct_kind(house.sue, industrial_id, industrial().measurements)
      }
    }

    expect house.sheet(brick).is_best_overall
  })
}

test "a pallet that leaves no room for a layer puts its approved patterns in the queue"
    with scenarios, test_tabs {
  play(() => {
    (house, _, _) = open_with_two_kinds()
    correct_kind(house.sue, industrial_id, box(1_200, 1_000, 1_551, 35))
    expect house.sue.open_tab("/approvals").texts(css(".story, .figures .alert")) == [
      "Approved by sue on Mar 1, 2027, before the tower's limits or the pallet changed.",
      "Even one layer is too tall",
    ]
  })
}
