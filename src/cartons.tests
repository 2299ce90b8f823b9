import test_tabs { css, wait }
import server/scenarios { anonymous }
import ../share/samples { box }
import ./helpers/accounts { invited, signed_in }
import ./helpers/warehouse { open_warehouse, remeasure, tomatoes }
import ./main { play }

test "a carton that one packer records is listed for another" with scenarios, test_tabs {
  play(() => {
    tab = invited("bo").open_tab("/")
    expect tab.is_visible("No cartons have been recorded yet.")
    _ = invited("ann").send(Server.cartons.add(tomatoes()))
    wait(5s)
    expect tab.texts(css("tbody tr"))
      == ["Tomatoes TOM-12 400 × 300 × 250 mm 12.5 kg No patterns yet"]
    expect anonymous().send(Server.cartons.list()) fails e and e.kind is :signed_out
  })
}

test "no two cartons have the same code, however it's typed" with scenarios {
  play(() => {
    ann = invited("ann")
    _ = ann.send(Server.cartons.add(tomatoes()))
    twin = CartonDetails { ..tomatoes(), code: " tom-12", name: "Beans" }
    expect ann.send(Server.cartons.add(twin)) fails e
      and e.message == "“Tomatoes” already has that code."

    beans = CartonDetails { ..twin, code: "BEA-1" }
    id = ann.send(Server.cartons.add(beans))
    expect ann.send(Server.cartons.correct(id, Edit.of(beans, twin))) fails e
      and e.message == "“Tomatoes” already has that code."
  })
}

test "a packer records a carton, is told of their slips, and corrects it"
    with scenarios, test_tabs {
  play(() => {
    tab = invited("ann").open_tab("/")
    tab.click("Record a carton")
    tab.type("Code", "TOM-12")
    tab.type("Name", "Tomatoes")
    tab.type("Length (mm)", "0")
    tab.type("Width (mm)", "300")
    tab.type("Height (mm)", "250")
    tab.type("Weight (kg)", "0")
    tab.click("Save carton")
    expect tab.texts(css(".field-error"))
      == ["Enter whole millimeters, from 1 to 10,000.", "Enter a weight from 0.001 to 10,000 kg."]

    tab.type("Length (mm)", "400")
    tab.type("Weight (kg)", "12.5")
    tab.click("Save carton")
    expect tab.is_visible("TOM-12 · 400 × 300 × 250 mm · 12.5 kg")

    tab.click("Correct carton")
    tab.type("Height (mm)", "260")
    tab.click("Save correction")
    expect tab.is_visible("TOM-12 · 400 × 300 × 260 mm · 12.5 kg")
  })
}

test "one correction doesn't silently overwrite another" with scenarios, test_tabs {
  play(() => {
    (ann, bo) = (invited("ann"), invited("bo"))
    id = ann.send(Server.cartons.add(tomatoes()))
    tab = bo.open_tab("/cartons/{id}/correct")
    tab.type("Height (mm)", "270")
    remeasure(ann, id, box(400, 300, 260, 12.5))
    tab.click("Save correction")
    expect tab.has_text(css("form"), "This changed to “\u{2068}260\u{2069}” while you were editing")
    expect ann.send(Server.cartons.get(id)).details.measurements.height == 260

    tab.click("Keep mine")
    tab.click("Save correction")
    expect ann.send(Server.cartons.get(id)).details.measurements.height == 270
  })
}

test "only a supervisor can delete a carton" with scenarios, test_tabs {
  play(() => {
    ann = invited("ann")
    id = ann.send(Server.cartons.add(tomatoes()))
    floor = ann.open_tab("/cartons/{id}")
    expect not floor.is_visible("Delete carton")
    expect ann.send(Server.cartons.delete(Seen.of(ann.send(Server.cartons.get(id))))) fails e
      and e.kind is :forbidden

    office = signed_in("admin").open_tab("/cartons/{id}")
    office.click("Delete carton")
    office.click("Delete")
    expect office.is_visible("No cartons have been recorded yet.")
    wait(5s)
    expect floor.is_visible("That carton isn't in the book any more.")
  })
}

test "a correction's effect on each pattern is shown before it's saved" with scenarios, test_tabs {
  play(() => {
    house = open_warehouse()
    house.approve(house.add("Block", "4C 4C"))
    _ = (house.add("Brick", "3L 4C"), house.add("Wide", "3L 3L 3L"))
    tab = house.ann.open_tab("/cartons/{house.carton_id}/correct")
    expect tab.count(css("aside .alert")) == 0

    tab.type("Length (mm)", "401")
    tab.type("Height (mm)", "200")
    expect tab.texts(css(".effects p"))[0] == "Overhangs: 2 mm too wide"
    expect tab.count(css(".effects li:first-child .over")) == 8
    tab.type("Length (mm)", "400")
    tab.type("Width (mm)", "260")
    expect tab.texts(css(".effects p")) == [
      "48 → 64 cartons in 8 layers of 8",
      "42 → 56 cartons in 8 layers of 7",
      "Now fits, with 72 cartons in 8 layers of 9",
    ]
    expect tab.has_text(css("aside .alert"), "1 approved pattern can't be recommended")
    expect house.ann.send(Server.cartons.get(house.carton_id)).details == tomatoes()
  })
}
