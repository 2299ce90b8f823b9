import calls { Edit }
import test_tabs { css, wait }
import server/scenarios
import ../share/samples { box, euro_tower }
import ../share/stacking { Tower, TowerLimits }
import ./cartons
import ./helpers/accounts { invited }
import ./helpers/warehouse {
  correct_kind, described, euro, euro_id, industrial, open_warehouse, open_with_two_kinds,
  remeasure, set_limits, set_tower, tea, tomatoes,
}
import ./kinds
import ./main { play }
import ./patterns
import ./sheets

test "an approval is refused if the carton has changed in any way since the supervisor looked"
    with scenarios {
  play(() => {
    house = open_warehouse()
    id = house.add("Block", "4C 4C")
    seen = house.look_at(id)
    match each("remeasured", "changed back", "renamed") {
      "remeasured" => remeasure(house.ann, house.carton_id, box(400, 300, 250, 12.501))
      "changed back" => {
        remeasure(house.ann, house.carton_id, box(400, 300, 251, 12.5))
        remeasure(house.ann, house.carton_id, tomatoes().measurements)
      }
      else => {
        renamed = records.CartonDetails { ..tomatoes(), name: "Eggs" }
        _ = house.ann.send(Server.cartons.correct(house.carton_id, Edit.of(tomatoes(), renamed)))
      }
    }

    expect house.sue.send(Server.approvals.approve(seen)) fails e
      and e.message == "Someone has changed the carton since you looked. Check the pattern again."
    expect house.sheet(id).status is :waiting
    house.approve(id)
    expect house.sheet(id).status is :approved("sue", _)
  })
}

test "an approval is refused if the limits, the pattern or its review have changed" with scenarios {
  play(() => {
    house = open_warehouse()
    id = house.add("Block", "4C 4C")
    var approving = Server.approvals.approve(house.look_at(id))
    set_tower(house.sue, Tower { ..euro_tower(), max_height: 2_400 })
    expect house.sue.send(approving) fails e and e.message.starts_with("The tower's limits have")

    approving = Server.approvals.approve(house.look_at(id))
    change = Edit.of(described("Block", "4C 4C"), described("Block", "4C 1C"))
    _ = house.ann.send(Server.patterns.update(id, change))
    expect house.sue.send(approving) fails e and e.message.starts_with("Someone has edited")

    approving = Server.approvals.approve(house.look_at(id))
    house.send_back(id, "It leans.")
    expect house.sue.send(approving) fails e and e.message.starts_with("Someone has edited")
    expect house.sheet(id).status is :sent_back("sue", _, "It leans.")
  })
}

test "sending back or deleting a pattern is refused from an out-of-date screen too" with scenarios {
  play(() => {
    house = open_warehouse()
    id = house.add("Block", "4C 4C")
    seen = house.look_at(id)
    match each("carton", "limits", "kind", "review") {
      "kind" => correct_kind(house.sue, 0, euro().measurements, name: "EUR 1")
      "carton" => remeasure(house.ann, house.carton_id, box(400, 300, 251, 12.5))
      "limits" => set_tower(house.sue, Tower { ..euro_tower(), max_height: 2_400 })
      else => house.approve(id)
    }

    as_it_is = house.sheet(id)
    expect house.sue.send(Server.approvals.send_back(seen, "It leans.")) fails e
      and e.code == "changed_elsewhere"
    expect house.sue.send(Server.patterns.delete(seen)) fails e and e.code == "changed_elsewhere"
    expect house.sheet(id) == as_it_is
  })
}

test "saving a form as it was doesn't get in the way of an approval" with scenarios {
  play(() => {
    house = open_warehouse()
    seen = house.look_at(house.add("Block", "4C 4C"))
    remeasure(house.ann, house.carton_id, tomatoes().measurements)
    set_tower(house.sue, euro_tower())
    house.sue.send(Server.approvals.approve(seen))
  })
}

test "a pattern that the tower would reject can't be approved" with scenarios {
  play(() => {
    house = open_warehouse()
    expect house.approve(house.add("Long", "4L")) fails e
      and e.message == "This pattern overhangs, so it can't be approved."
    remeasure(house.ann, house.carton_id, box(400, 300, 1_657, 12.5))
    expect house.approve(house.add("Block", "4C 4C")) fails e
      and e.message.starts_with("Even one layer is over the limits")
  })
}

test "an approval lapses with a correction, comes back if that's undone, and ends with an edit"
    with scenarios {
  play(() => {
    house = open_warehouse()
    id = house.add("Block", "4C 4C")
    house.approve(id)
    remeasure(house.ann, house.carton_id, box(400, 300, 250, 1.25))
    expect house.sheet(id).status is :lapsed("sue", _, was, _) and was == tomatoes().measurements
    remeasure(house.ann, house.carton_id, tomatoes().measurements)
    expect house.sheet(id).status is :approved(_, _)

    block = described("Block", "4C 4C")
    _ = house.sue.send(Server.patterns.update(id, Edit.of(block, block)))
    expect house.sheet(id).status is :approved(_, _)
    _ = house.sue.send(Server.patterns.update(id, Edit.of(block, described("Block", "4C"))))
    expect house.sheet(id).status is :waiting
  })
}

test "a packer can't decide on a pattern, or change one that's approved" with scenarios {
  play(() => {
    house = open_warehouse()
    (ann, id) = (house.ann, house.add("Block", "4C 4C"))
    expect house.approve(id, by: ann) fails e and e.kind is :forbidden
    house.approve(id)

    sheet = ann.send(Server.sheets.get(id))
    expect not sheet.may_edit and not sheet.may_delete
    change = Edit.of(sheet.details, described("Block", "4C"))
    expect ann.send(Server.patterns.update(id, change)) fails e and e.kind is :forbidden
    expect ann.send(Server.patterns.delete(house.look_at(id))) fails e and e.kind is :forbidden
    expect house.send_back(id, "No.", by: ann) fails e and e.kind is :forbidden
  })
}

test "a packer can't edit or delete a pattern whose approval has lapsed" with scenarios, test_tabs {
  play(() => {
    house = open_warehouse(tea())
    (ann, id) = (house.ann, house.add("Block", "4C 4C"))
    house.approve(id)
    remeasure(ann, house.carton_id, box(400, 300, 250, 10.001))

    recorded = ann.send(Server.history.page(none, none, 50))
    change = Edit.of(described("Block", "4C 4C"), described("Block", "4C"))
    expect ann.send(Server.patterns.update(id, change)) fails e and e.kind is :forbidden
    expect ann.send(Server.patterns.delete(house.look_at(id))) fails e and e.kind is :forbidden
    expect ann.send(Server.history.page(none, none, 50)) == recorded

    tab = ann.open_tab("/patterns/{id}")
    expect not tab.is_visible("Edit") and not tab.is_visible("Delete pattern")
    tab.click("Copy")
    tab.type("Pattern name", "Twin")
    tab.click("Save pattern")
    expect tab.texts(css("h1, .total")) == ["Twin", "48 cartons 6 layers of 8"]

    remeasure(ann, house.carton_id, tea().measurements)
    expect house.sheet(id).is_recommended and house.sheet(id).fit.cartons() == 48
  })
}

test "a lapsed pattern that overhangs is locked, until a supervisor sends it back or edits it"
    with scenarios, test_tabs {
  play(() => {
    house = open_warehouse(tea())
    id = house.add("Block", "4C 4C")
    house.approve(id)
    remeasure(house.ann, house.carton_id, box(400, 301, 250, 10))
    expect house.sheet(id).fit.length_overhang == 4
    expect house.lay_out(house.ann, id, "3L 3L") fails e and e.kind is :forbidden

    is_sent_back = each(true, false)
    if is_sent_back { house.send_back(id, "Refit it") } else { house.lay_out(house.sue, id, "3C") }
    house.lay_out(house.ann, id, "3L 3L")
    tab = house.sue.open_tab("/approvals")
    expect tab.texts(css(".queue .total")) == ["36 cartons 6 layers of 6"]
    expect tab.has_text(css(".queue"), "“Refit it”") == is_sent_back
  })
}

// ## Through the page

test "a supervisor works through the queue, and the packer sees why a pattern came back"
    with scenarios, test_tabs {
  play(() => {
    house = open_warehouse()
    (_, brick, _) =
      (house.add("Block", "4C 4C"), house.add("Brick", "3L 4C"), house.add("Long", "4L"))
    office = house.sue.open_tab("/approvals")
    expect office.texts(css(".queue h2")) == ["Block, for Tomatoes", "Brick, for Tomatoes"]
    expect office.texts(css("nav .badge")) == ["2"]

    office.click("Approve Block for TOM-12 on Euro")
    office.click("Send back Brick for TOM-12 on Euro")
    office.click("Send it back")
    expect office.is_visible("Say why, in up to 300 characters.")
    office.type("What's wrong with it?", "It leans.")
    office.click("Send it back")
    expect office.is_visible("Nothing is waiting for you.") and office.count(css("nav .badge")) == 0

    floor = house.ann.open_tab("/cartons/{house.carton_id}")
    expect floor.texts(css(".pattern-card .badge")) == ["Recommended", "Sent back", "Doesn't fit"]
    floor.visit("/patterns/{brick}")
    expect floor.has_text(css(".story"), "“It leans.”") and floor.count(css("article button")) == 0
    floor.click("Edit")
    floor.type("Cartons in row 2", "3")
    floor.click("Save pattern")
    wait(5s)
    expect office.texts(css(".queue .total")) == ["36 cartons 6 layers of 6"]
    expect house.ann.send(Server.sheets.queue()) fails e and e.kind is :forbidden
  })
}

test "a correction or a new limit brings an approved pattern back to the queue"
    with scenarios, test_tabs {
  play(() => {
    house = open_warehouse()
    house.approve(house.add("Block", "4C 4C"))
    remeasure(house.ann, house.carton_id, box(400, 300, 280, 13))
    tab = house.sue.open_tab("/approvals")
    expect tab.texts(css(".story")) == [
      "The carton has been corrected since sue approved this: height 250 mm → 280 mm, weight 12.5 kg → 13 kg.",
    ]
    tab.click("Approve Block for TOM-12 on Euro")

    set_tower(house.sue, Tower { ..euro_tower(), pallet: box(1_200, 790, 144, 25) })
    wait(5s)
    expect tab.is_visible("Overhangs: 10 mm too wide") and tab.is_visible("Doesn't fit")
    expect not tab.is_visible("Approve Block for TOM-12 on Euro")
  })
}

test "Approve is stopped once if a correction arrives while the supervisor is looking"
    with scenarios, test_tabs {
  play(() => {
    house = open_warehouse()
    id = house.add("Block", "4C 4C")
    tab = house.sue.open_tab(each("/approvals", "/patterns/{id}"))
    remeasure(house.ann, house.carton_id, box(400, 300, 250, 25))
    wait(5s)
    tab.double_click("Approve Block for TOM-12 on Euro")
    expect tab.has_text(css("body"), "Someone has changed the carton since you looked.")
    expect house.sheet(id).status is :waiting
    wait(1s)
    tab.click("Approve Block for TOM-12 on Euro")
    expect house.sheet(id).status is :approved(_, _)
  })
}

test "Approve is refused once after any change to the pattern's own kind, and not to another"
    with scenarios, test_tabs {
  play(() => {
    (house, sam) = (open_warehouse(tea()), invited("sam", :supervisor))
    other = sam.send(Server.kinds.add(industrial()))
    id = house.add("Spare", "3L 3L")
    tab = house.sue.open_tab(each("/approvals", "/patterns/{id}"))
    change = each("its own", "another", "a third")
    match change {
      "its own" => {
        correct_kind(sam, 0, box(1_200, 800, 144, 26))
        correct_kind(sam, 0, euro().measurements)
      }
      "another" => correct_kind(sam, other, box(1_200, 1_010, 162, 35))
      else => {
        _ = sam.send(Server.kinds.add(kinds.KindDetails { ..euro(), name: "Plastic" }))
      }
    }

    wait(5s)
    tab.click("Approve Spare for TEA-12 on Euro")
    if change == "its own" {
      expect tab.has_text(css("body"), "The pallet has changed since you looked.")
      expect house.sheet(id).status is :waiting
      wait(1s)
      tab.click("Approve Spare for TEA-12 on Euro")
    }

    expect house.sheet(id).status is :approved(_, _)
  })
}

test "of several changes, a refusal names the carton's, then the limits', and then the pattern's"
    with scenarios, test_tabs {
  play(() => {
    house = open_warehouse(tea())
    id = house.add("Block", "4C 4C")
    tab = house.sue.open_tab("/approvals")
    correct_kind(house.sue, euro_id, box(1_200, 800, 144, 26))
    house.lay_out(house.ann, id, "3L 3L")
    more_changes = each(0..=2)
    if more_changes >= 1 {
      set_limits(house.sue, TowerLimits { max_height: 1_900, max_weight: 1_000 })
    }

    if more_changes == 2 {
      remeasure(house.ann, house.carton_id, box(400, 300, 250, 11))
    }

    wait(5s)

    refusals = [
      "Someone has edited this pattern or decided on it since you looked. Check it again.",
      "The tower's limits have changed since you looked. Check the pattern again.",
      "Someone has changed the carton since you looked. Check the pattern again.",
    ]

    tab.click("Approve Block for TEA-12 on Euro")
    expect tab.is_visible(refusals[more_changes]) and house.sheet(id).status is :waiting
    wait(1s)
    tab.click("Approve Block for TEA-12 on Euro")
    expect tab.is_visible("Block for TEA-12 on Euro is approved.")
  })
}

test "a supervisor's own decision doesn't stop their next one" with scenarios, test_tabs {
  play(() => {
    house = open_warehouse()
    id = house.add("Block", "4C 4C")
    tab = house.sue.open_tab("/patterns/{id}")
    tab.click("Approve Block for TOM-12 on Euro")
    tab.click("Send back Block for TOM-12 on Euro")
    tab.type("What's wrong with it?", "It leans.")
    tab.click("Send it back")
    expect house.sheet(id).status is :sent_back(_, _, _)
    tab.click("Approve Block for TOM-12 on Euro")
    expect house.sheet(id).status is :approved(_, _)
    tab.click("Delete pattern")
    tab.click("Delete")
    expect tab.is_visible("Nobody has described a pattern for this carton yet.")
  })
}

test "Send back and both Deletes say what they'd do, and Cancel does nothing"
    with scenarios, test_tabs {
  play(() => {
    (house, block, _) = open_with_two_kinds()
    tab = house.sue.open_tab("/patterns/{block}")
    question = css("dialog[open] h2, dialog[open] p")
    tab.click("Send back Block for TEA-12 on Euro")
    expect tab.texts(question) == ["Send back Block on Euro", "This takes back its approval."]
    tab.click("Cancel")
    expect house.sheet(block).status is :approved(_, _)

    tab.click("Delete pattern")
    expect tab.texts(question) == ["Delete Block on Euro?", "This can't be undone."]
    tab.click("Cancel")
    tab.click("Tea")
    tab.click("Delete carton")
    expect tab.texts(question) == ["Delete Tea?", "Its 2 patterns will go too, for good."]
    tab.click("Cancel")
    expect house.recommendations() == ["Brick 60", "Block 48", "Brick 60"]
  })
}

test "Approve is refused after an old correction, though another pattern was approved first"
    with scenarios, test_tabs {
  play(() => {
    house = open_warehouse()
    id = house.add("Block", "4C 4C")
    beans = house.ann.send(Server.cartons.add(records.CartonDetails { ..tomatoes(), code: "BEA" }))
    _ = house.ann.send(Server.patterns.add(beans, described("Brick", "3L 4C")))
    tab = house.sue.open_tab("/approvals")
    remeasure(house.ann, house.carton_id, box(400, 300, 250, 25))
    wait(11m)
    tab.click("Approve Brick for BEA on Euro")
    wait(5s)
    tab.click("Approve Block for TOM-12 on Euro")
    expect house.sheet(id).status is :waiting
  })
}

test "Approve is refused if corrections took the pattern out of the queue and put it back"
    with scenarios, test_tabs {
  play(() => {
    house = open_warehouse()
    id = house.add("Block", "4C 4C")
    tab = house.sue.open_tab("/approvals")
    for length in [4_000, 400] {
      remeasure(house.ann, house.carton_id, box(length, 300, 250, 25))
      wait(5s)
    }

    tab.click("Approve Block for TOM-12 on Euro")
    expect house.sheet(id).status is :waiting
  })
}

test "Approve is refused if a correction overtakes it on the way" with scenarios, test_tabs {
  play(() => {
    house = open_warehouse()
    id = house.add("Block", "4C 4C")
    tab = house.sue.open_tab("/approvals")
    tab.set_network(:late_request(2s))
    tab.click("Approve Block for TOM-12 on Euro")
    remeasure(house.ann, house.carton_id, box(400, 300, 250, 25))
    wait(5s)
    expect tab.has_text(css("body"), "Someone has changed the carton since you looked.")
    expect tab.texts(css(".total")) == ["32 cartons 4 layers of 8"]
    expect house.sheet(id).status is :waiting
  })
}

test "a long queue shows its oldest patterns, and counts the rest" with scenarios, test_tabs {
  play(() => {
    house = open_warehouse()
    for number in 1..=32 { _ = house.add("No. {number}", "1L") }
    tab = house.sue.open_tab("/approvals")
    expect tab.is_visible("2 more will follow as you decide on these.")
    tab.click("Approve No. 1 for TOM-12 on Euro")
    titles = tab.texts(css(".queue h2"))
    expect titles.size == 30 and titles[29] == "No. 31, for Tomatoes"
    expect tab.texts(css("nav .badge")) == ["31"]
  })
}
