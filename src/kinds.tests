import test_tabs { css }
import server/scenarios { TestClient }
import ../share/samples { box }
import ../share/stacking { TowerLimits }
import ./helpers/accounts { invited, signed_in }
import ./helpers/warehouse {
  bring_kind_back, correct_kind, euro, industrial, open_warehouse, retire_kind, set_limits,
}
import ./main { play }

fn details_of_all(who: TestClient) -> List<KindDetails> {
  who.send(Server.kinds.list()).map(kind => copy kind.details)
}

test "a supervisor adds and corrects kinds, and a packer reads them" with scenarios, test_tabs {
  play(() => {
    office = signed_in("admin").open_tab("/tower")
    expect office.has_text(css("main"), "has to add a kind of pallet before any pattern")
    office.click("Add a kind")
    office.click("Euro")
    office.click("Save kind")
    office.click("Add a kind")
    office.type("Name", "Big")
    office.click("Industrial")
    office.click("Save kind")
    office.click("Correct Big")
    office.type("Name", "UK")
    office.type("Weight (kg)", "35.5")
    office.click("Save correction")

    floor = invited("ann").open_tab("/tower")
    expect floor.texts(css("tbody tr"))
      == ["Euro 1,200 × 800 × 144 mm 25 kg In use", "UK 1,200 × 1,000 × 162 mm 35.5 kg In use"]
    expect not floor.is_visible("Add a kind") and not floor.is_visible("Correct UK")
    floor.click("History")
    expect floor.texts(css(".history p")) == [
      "Admin corrected the pallet UK: name Big → UK, weight 35 kg → 35.5 kg",
      "Admin added the pallet Big: 1,200 × 1,000 × 162 mm, 35 kg",
      "Admin added the pallet Euro: 1,200 × 800 × 144 mm, 25 kg",
    ]
  })
}

test "a typical kind is added with nothing typed" with scenarios, test_tabs {
  play(() => {
    tab = open_warehouse().sue.open_tab("/tower")
    tab.click("Add a kind")
    tab.click("48 × 40 inch")
    tab.click("Save kind")
    expect tab.texts(css("tbody tr"))[1]
      == "48 × 40 inch 1,219 × 1,016 × 141 mm 22 kg 1,659 mm and 978 kg In use Correct Retire"
  })
}

test "a packer can't add, correct, retire or bring back a kind" with scenarios {
  play(() => {
    (admin, ann) = (signed_in("admin"), invited("ann"))
    ids = ["Euro", "Plastic", "Steel"].map(name => admin.send(Server.kinds.add(KindDetails {
      ..euro(),
      name,
    })))

    retire_kind(admin, ids[2])
    as_they_were = ann.send(Server.kinds.list())
    expect ann.send(Server.kinds.add(industrial())) fails e and e.kind is :forbidden
    expect correct_kind(ann, ids[0], box(1_200, 800, 144, 26)) fails e and e.kind is :forbidden
    expect retire_kind(ann, ids[1]) fails e and e.kind is :forbidden
    expect bring_kind_back(ann, ids[2]) fails e and e.kind is :forbidden
    expect ann.send(Server.kinds.list()) == as_they_were
  })
}

test "a retired kind keeps its name, and still has to be under the limits" with scenarios {
  play(() => {
    admin = signed_in("admin")
    ids = [euro(), industrial()].map(details => admin.send(Server.kinds.add(details)))
    retire_kind(admin, ids[1])
    expect admin.send(Server.kinds.add(industrial())) fails e and e.kind is :invalid
    expect set_limits(admin, TowerLimits { max_height: 162, max_weight: 1_000 }) fails e
      and e.message.contains("Industrial is")

    correct_kind(admin, ids[1], box(1_200, 1_000, 161, 35))
    set_limits(admin, TowerLimits { max_height: 162, max_weight: 1_000 })
    expect admin.send(Server.kinds.get(ids[1])).is_retired
  })
}

test "a kind's name follows the rules for a carton's code, in both forms"
    with scenarios, test_tabs {
  play(() => {
    admin = signed_in("admin")
    ids = [euro(), industrial()].map(details => admin.send(Server.kinds.add(details)))
    tab = admin.open_tab(each("/tower/kinds/new", "/tower/kinds/{ids[1]}/correct"))
    tab.click("48 × 40 inch")
    for (name, message) in [
      (" euro ", "There's already a kind named “Euro”."),
      ("Half\u{200B}", "This name has a hidden character. Type it by hand."),
      (" ", "Enter a name of up to 30 characters."),
      ("1234567890123456789012345678901", "Enter a name of up to 30 characters."),
    ] {
      tab.type("Name", name)
      tab.click(css("form .primary"))
      expect tab.texts(css(".field-error")) == [message]
      expect details_of_all(admin) == [euro(), industrial()]
    }

    correct_kind(admin, ids[0], euro().measurements, name: "EURO")
  })
}

test "one correction of a kind doesn't silently overwrite another" with scenarios, test_tabs {
  play(() => {
    (admin, sue) = (signed_in("admin"), invited("sue", :supervisor))
    id = admin.send(Server.kinds.add(euro()))
    tab = sue.open_tab("/tower/kinds/{id}/correct")
    tab.type("Weight (kg)", "27")
    correct_kind(admin, id, box(1_200, 800, 144, 26))
    tab.click("Save correction")
    expect tab.has_text(
      css("form"),
      "This changed to “\u{2068}26.000\u{2069}” while you were editing",
    )

    late = Edit.of(euro(), KindDetails { ..euro(), measurements: box(1_200, 800, 144, 27) })
    expect sue.send(Server.kinds.correct(id, late)) fails e and e.code == "changed_elsewhere"
    expect details_of_all(sue)[0].measurements.weight == 26
  })
}
