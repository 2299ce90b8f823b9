import test_tabs { css, wait }
import server/scenarios
import ../share/samples { box, euro_tower }
import ../share/stacking { Tower }
import ./helpers/accounts { invited, signed_in }
import ./helpers/warehouse { correct_kind, industrial, open_warehouse, set_limits, set_tower }
import ./kinds { KindDetails }
import ./main { play }

test "a supervisor sets the limits, and a packer reads them" with scenarios, test_tabs {
  play(() => {
    office = signed_in("admin").open_tab("/tower")
    office.type("Height limit (mm)", "1800")
    office.type("Weight limit (kg)", "750.5")
    office.click("Save limits")
    office.click("Add a kind")
    office.click("Euro")
    office.click("Save kind")

    floor = invited("ann").open_tab("/tower")
    expect floor.texts(css(".stats > div, tbody tr")) == [
      "Height limit 1,800 mm With the pallet",
      "Weight limit 750.5 kg With the pallet",
      "Euro 1,200 × 800 × 144 mm 25 kg 1,656 mm and 725.5 kg In use",
    ]
    expect not floor.is_visible("Save limits")
  })
}

test "limits that an empty pallet would fill are refused, naming its kind"
    with scenarios, test_tabs {
  play(() => {
    admin = signed_in("admin")
    set_tower(admin, euro_tower())
    _ = admin.send(Server.kinds.add(industrial()))
    tab = admin.open_tab("/tower")
    (field, value, kind) = each(
      ("Height limit (mm)", "144", "Euro"),
      ("Weight limit (kg)", "25", "Euro"),
      ("Height limit (mm)", "162", "Industrial"),
      ("Weight limit (kg)", "35", "Industrial"),
    )

    tab.type(field, value)
    tab.click("Save limits")
    for place in ["form", "aside"] {
      expect tab.has_text(
        css(place),
        "more than each pallet's own height and weight, and {kind} is",
      )
    }

    expect admin.send(Server.limits.current()) == euro_tower().limits()
    set_limits(admin, TowerLimits { max_height: 163, max_weight: 35.001 })
  })
}

test "a kind that would fill the limits is refused by name, whether it's new or corrected"
    with scenarios {
  play(() => {
    admin = signed_in("admin")
    set_tower(admin, euro_tower())
    id = admin.send(Server.kinds.add(industrial()))
    measurements = each(box(1_200, 1_000, 1_800, 35), box(1_200, 1_000, 162, 1_000))
    expect correct_kind(admin, id, measurements) fails e and e.message.contains("Industrial is")
    expect admin.send(Server.kinds.add(KindDetails { name: "Steel", measurements })) fails e
      and e.message.contains("Steel is")
    correct_kind(admin, id, box(1_200, 1_000, 1_799, 999.999))
  })
}

test "the limits can't be set by a packer, cleared, or set from a stale screen" with scenarios {
  play(() => {
    (admin, ann) = (signed_in("admin"), invited("ann"))
    set_tower(admin, euro_tower())
    taller = Tower { ..euro_tower(), max_height: 2_400 }
    expect set_tower(ann, taller) fails e and e.kind is :forbidden
    expect admin.send(Server.limits.set(Edit.of(some(euro_tower().limits()), none))) fails e
      and e.message == "Enter the tower's limits."
    expect admin.send(Server.limits.set(Edit.of(none, some(taller.limits())))) fails e
      and e.code == "changed_elsewhere"
    expect ann.send(Server.limits.current()) == euro_tower().limits()
  })
}

test "a new limit's effect on each carton is shown before it's saved" with scenarios, test_tabs {
  play(() => {
    house = open_warehouse()
    for id in [house.add("Block", "4C 4C"), house.add("Brick", "3L 4C")] { house.approve(id) }
    tab = house.sue.open_tab("/tower")
    (field, value, shown) = each(
      ("Height limit (mm)", "1644", "No carton's recommendation would change."),
      ("Height limit (mm)", "1643", "Block, 48 cartons → Block, 40 cartons"),
      ("Weight limit (kg)", "500", "Block, 48 cartons → Brick, 35 cartons"),
      ("Height limit (mm)", "393", "Block, 48 cartons → nothing to recommend"),
    )

    tab.type(field, value)
    wait(2s)
    expect tab.texts(css("aside p")) == ["No approval would lapse.", shown]
    expect house.sue.send(Server.limits.current()) == euro_tower().limits()
  })
}
