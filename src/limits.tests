import test_tabs { css, wait }
import server/scenarios { TestClient }
import ../share/stacking { euro_tower }
import ./account { joined, signed_in }
import ./main { play }
import ./patterns { open_warehouse }

pub fn set_tower(supervisor: TestClient, tower: Tower) {
  was = supervisor.send(Server.limits.current())
  _ = supervisor.send(Server.limits.set(Edit.of(was, some(copy tower))))
}

test "a supervisor sets the limits, and a packer reads them" with scenarios, test_tabs {
  play(() => {
    office = signed_in("admin").open_tab("/tower")
    office.type("Height limit (mm)", "1800")
    office.type("Weight limit (kg)", "750.5")
    office.click("Euro")
    office.click("Save limits")

    floor = joined("ann").open_tab("/tower")
    expect floor.texts(css(".stats > div")) == [
      "Height limit 1,800 mm Leaves 1,656 mm for cartons",
      "Weight limit 750.5 kg Leaves 725.5 kg for cartons",
      "Pallet 1,200 × 800 mm 144 mm tall and 25 kg when empty",
    ]
    expect not floor.is_visible("Save limits")
  })
}

test "limits that the empty pallet would fill are refused" with scenarios, test_tabs {
  play(() => {
    admin = signed_in("admin")
    set_tower(admin, euro_tower())
    tab = admin.open_tab("/tower")
    (field, value) = each(("Height limit (mm)", "144"), ("Weight limit (kg)", "25"))
    tab.type(field, value)
    tab.click("Save limits")
    expect tab.has_text(css("form"), "more than the empty pallet's own height and weight")
    expect admin.send(Server.limits.current()) == euro_tower()
  })
}

test "the limits can't be set by a packer, cleared, or set from a stale screen" with scenarios {
  play(() => {
    (admin, ann) = (signed_in("admin"), joined("ann"))
    set_tower(admin, euro_tower())
    taller = Tower { ..euro_tower(), max_height: 2_400 }
    expect set_tower(ann, taller) fails e and e.kind is :forbidden
    expect admin.send(Server.limits.set(Edit.of(some(euro_tower()), none))) fails e
      and e.message == "Enter the tower's limits."
    expect admin.send(Server.limits.set(Edit.of(none, some(taller)))) fails e
      and e.code == "changed_elsewhere"
    expect ann.send(Server.limits.current()) == euro_tower()
  })
}

test "a new limit's effect on each carton is shown before it's saved" with scenarios, test_tabs {
  play(() => {
    house = open_warehouse()
    for id in [house.add("Block", "4C 4C"), house.add("Brick", "3L 4C")] { house.approve(id) }
    tab = house.sue.open_tab("/tower")
    (field, value, shown) = each(
      ("Height limit (mm)", "1644", "No carton's recommendation would change."),
      ("Height limit (mm)", "1643", "Block, 48 cartons → Block, 40 cartons"),
      ("Weight limit (kg)", "500", "Block, 48 cartons → Brick, 35 cartons"),
      ("Length (mm)", "1199", "Block, 48 cartons → nothing to recommend"),
    )

    tab.type(field, value)
    wait(2s)
    expect tab.texts(css("aside p")) == [shown]
    expect house.sue.send(Server.limits.current()) == euro_tower()
  })
}
