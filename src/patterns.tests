import test_tabs { BrowserTab, css, wait }
import server/scenarios
import ../share/samples { box, euro_tower }
import ../share/stacking { Tower }
import ./cartons
import ./helpers/accounts { invited, signed_in }
import ./helpers/warehouse {
  Warehouse, described, euro, open_warehouse, remeasure, set_limits, set_tower, tomatoes,
}
import ./kinds
import ./main { play }
import ./sheets

// Each pattern's name, count and check, in the order that they're listed.
fn summary(house: Warehouse) -> List<Text> {
  house.ann.send(Server.sheets.for_carton(house.carton_id)).map(sheet => {
    "{sheet.details.name} {if sheet.fit.passes() { "{sheet.fit.cartons()}" } else { "fails" }}"
  })
}

test "every pattern is rechecked when its carton or the limits change" with scenarios {
  play(() => {
    house = open_warehouse()
    _ = (house.add("Brick", "3L 4C"), house.add("Wide", "3L 3L 3L"), house.add("Block", "4C 4C"))
    expect summary(house) == ["Block 48", "Brick 42", "Wide fails"]

    remeasure(house.ann, house.carton_id, box(400, 260, 200, 12.5))
    expect summary(house) == ["Wide 72", "Block 64", "Brick 56"]

    set_tower(house.sue, Tower { ..euro_tower(), max_weight: 500 })
    expect summary(house) == ["Wide 36", "Brick 35", "Block 32"]
  })
}

test "a pattern needs the limits, a kind, its carton, and a name of its own" with scenarios {
  play(() => {
    (ann, block) = (invited("ann"), described("Block", "4C 4C"))
    carton_id = ann.send(Server.cartons.add(tomatoes()))
    expect ann.send(Server.patterns.add(carton_id, block)) fails e
      and e.message == "A supervisor has to set the tower's limits first."

    set_limits(signed_in("admin"), euro_tower().limits())
    expect ann.send(Server.patterns.add(carton_id, block)) fails e
      and e.message == "There's no such kind of pallet."

    set_tower(signed_in("admin"), euro_tower())
    expect ann.send(Server.patterns.add("no-such-carton", block)) fails e and e.kind is :not_found
    _ = ann.send(Server.patterns.add(carton_id, block))
    expect ann.send(Server.patterns.add(carton_id, described("block ", "3L"))) fails e
      and e.message == "This carton already has a pattern with that name on Euro."
  })
}

test "any packer can edit a pattern, but not delete someone else's" with scenarios {
  play(() => {
    (house, bo) = (open_warehouse(), invited("bo"))
    id = house.add("Block", "4C 4C")
    before_the_edit = house.look_at(id)
    change = Edit.of(described("Block", "4C 4C"), described("Block", "4C 3C"))
    _ = bo.send(Server.patterns.update(id, change))
    expect summary(house) == ["Block 42"]

    expect not bo.send(Server.sheets.get(id)).may_delete
    expect bo.send(Server.patterns.delete(house.look_at(id))) fails e
      and e.message == "Only its author or a supervisor can delete a pattern."
    expect house.ann.send(Server.patterns.delete(before_the_edit)) fails e
      and e.code == "changed_elsewhere"
    house.ann.send(Server.patterns.delete(house.look_at(id)))
    expect summary(house).is_empty()
  })
}

test "deleting a carton takes its patterns, but none that the supervisor hasn't seen"
    with scenarios {
  play(() => {
    house = open_warehouse()
    as_it_was = house.sue.send(Server.cartons.get(house.carton_id))
    id = house.add("Block", "4C 4C")
    expect house.sue.send(Server.cartons.delete(Seen.of(as_it_was))) fails e
      and e.code == "changed_elsewhere"

    as_it_is = house.sue.send(Server.cartons.get(house.carton_id))
    house.sue.send(Server.cartons.delete(Seen.of(as_it_is)))
    expect house.sheet(id) fails e and e.message == "That pattern isn't in the book any more."
  })
}

test "a carton isn't deleted if its patterns have changed, even if there are just as many"
    with scenarios {
  play(() => {
    house = open_warehouse()
    id = house.add("Block", "4C 4C")
    as_it_was = house.sue.send(Server.cartons.get(house.carton_id))
    if each("replaced", "edited") == "replaced" {
      house.ann.send(Server.patterns.delete(house.look_at(id)))
      _ = house.add("Brick", "3L 4C")
    } else {
      change = Edit.of(described("Block", "4C 4C"), described("Brick", "3L 4C"))
      _ = house.ann.send(Server.patterns.update(id, change))
    }

    expect house.sue.send(Server.cartons.delete(Seen.of(as_it_was))) fails e
      and e.code == "changed_elsewhere"
    expect summary(house) == ["Brick 42"]
  })
}

// ## Through the page

test "a new book's screens ask for both the limits and a kind" with scenarios, test_tabs {
  play(() => {
    admin = signed_in("admin")
    carton_id = admin.send(Server.cartons.add(tomatoes()))
    if each("limits", "kind") == "limits" {
      set_limits(admin, euro_tower().limits())
    } else {
      _ = admin.send(Server.kinds.add(euro()))
    }

    tab = admin.open_tab("/")
    expect tab.has_text(css("main > .alert"), "the tower's limits and a kind of pallet")
    tab.visit("/cartons/{carton_id}")
    tab.click("New pattern")
    expect tab.is_visible(
      "A supervisor has to set the tower's limits and add a kind of pallet first."
    )
    set_tower(admin, euro_tower())
    wait(5s)
    expect tab.is_visible("Save pattern")
  })
}

test "a packer describes a pattern, and sees it checked as they type" with scenarios, test_tabs {
  play(() => {
    house = open_warehouse()
    tab = house.ann.open_tab("/cartons/{house.carton_id}")
    tab.click("New pattern")
    expect tab.texts(css(".total")) == ["18 cartons 6 layers of 3"]
      and tab.is_disabled("Remove row 1")
    tab.click("Add a crosswise row")
    expect tab.texts(css(".total")) == ["42 cartons 6 layers of 7"]
    tab.click("Add a lengthwise row")
    expect tab.is_visible("Overhangs: 200 mm too wide")
    tab.click("Remove row 1")

    tab.type("Pattern name", "Brick")
    tab.type("Cartons in row 1", "0")
    expect tab.is_visible("Give each row from 1 to 100 cartons to see the layer.")
    tab.click("Save pattern")
    expect tab.is_visible("Enter from 1 to 100 cartons.")

    tab.type("Cartons in row 1", "3")
    tab.type("Note for packers", "Labels out.")
    tab.click("Save pattern")
    expect tab.texts(css("figcaption")) == ["Every layer 3 crosswise, then 3 lengthwise"]
    expect tab.is_visible("Labels out.") and summary(house) == ["Brick 36"]
  })
}

test "a packer copies a pattern, and then turns and reorders its rows" with scenarios, test_tabs {
  play(() => {
    house = open_warehouse()
    tab = house.ann.open_tab("/patterns/{house.add("Block", "4C 2C")}")
    tab.click("Copy")
    tab.type("Pattern name", "Brick")
    tab.click("Save pattern")
    tab.click("Edit")
    tab.type("How row 2 is laid", "lengthwise")
    tab.press_in("Move Row 2", "space")
    tab.press("up")
    tab.press("space")
    tab.click("Save pattern")
    expect tab.texts(css("figcaption")) == ["Every layer 2 lengthwise, then 4 crosswise"]
    expect summary(house) == ["Block 36", "Brick 36"]
  })
}

test "a pattern's rows outlast a look at the tower's limits" with scenarios, test_tabs {
  play(() => {
    house = open_warehouse()
    tab = house.ann.open_tab("/cartons/{house.carton_id}/new-pattern")
    tab.type("Pattern name", "Brick")
    tab.click("Add a crosswise row")
    tab.click("Tower")
    tab.back()
    expect tab.texts(css(".total")) == ["42 cartons 6 layers of 7"]
    tab.click("Save pattern")
    expect summary(house) == ["Brick 42"]
  })
}

test "a pattern is added once, whatever the network does" with scenarios, test_tabs {
  play(() => {
    house = open_warehouse()
    tab = house.ann.open_tab("/cartons/{house.carton_id}/new-pattern")
    tab.type("Pattern name", "Single")
    tab.set_network(each(:lost_request(1), :lost_reply(1), :repeat(5s)))
    tab.click("Save pattern")
    wait(45s)
    expect summary(house) == ["Single 18"] and tab.texts(css("h1")) == ["Single"]
  })
}

test "a packer starts from a suggested layer" with scenarios, test_tabs {
  play(() => {
    house = open_warehouse()
    tab = house.ann.open_tab("/cartons/{house.carton_id}/new-pattern")
    expect tab.texts(css(".suggestions button")) == ["48 cartons", "42 cartons", "36 cartons"]
    tab.click("Use 2 rows of 4 crosswise")
    tab.type("Pattern name", "Block")
    tab.click("Save pattern")
    expect summary(house) == ["Block 48"]
  })
}

// All that the form holds: its name, its note, whether layers are turned, and its rows.
fn form_contents(tab: BrowserTab) -> (Text, Text, Bool, Text?) {
  (
    tab.value("Pattern name"),
    tab.value("Note for packers"),
    tab.is_checked("Turn every second layer half way round"),
    tab.attribute(css("aside .layer"), "aria-label"),
  )
}

type Work = add_row | remove_row | turn_row | use_suggestion | interlock | write_note

fn Work.do_in(self, tab: BrowserTab) {
  match self {
    :add_row => tab.click("Add a lengthwise row")
    :remove_row => tab.click("Remove row 1")
    :turn_row => tab.type("How row 2 is laid", "lengthwise")
    :use_suggestion => tab.click("Use 2 rows of 3 lengthwise")
    :interlock => tab.click("Turn every second layer half way round")
    :write_note => tab.type("Note for packers", "Labels out.")
  }
}

test "whatever a packer has done to a pattern is kept until they save or cancel"
    with scenarios, test_tabs {
  set_time_limit(5m)
  play(() => {
    house = open_warehouse()
    id = house.add("Block", "4C 2C")
    address = each("/patterns/{id}/edit", "/cartons/{house.carton_id}/new-pattern?like={id}")
    tab = house.ann.open_tab(address)
    untouched = form_contents(tab)
    Work.all[each(0..Work.all.size)].do_in(tab)
    made = form_contents(tab)
    expect made != untouched

    tab.click("Tower")
    tab.back()
    expect form_contents(tab) == made
    tab.reload()
    expect form_contents(tab) == made

    tab.type("Pattern name", "Brick")
    button = each("Cancel", "Save pattern")
    tab.click(button)
    tab.visit(address)
    is_edited = button == "Save pattern" and address.ends_with("/edit")
    expect form_contents(tab)
      == if is_edited { ("Brick", made.1, made.2, made.3) } else { untouched }
    expect not tab.has_text(css("body"), "hasn't been saved")
  })
}
