// These read back what the page draws and prints for a pattern.
import test_tabs { BrowserTab, css, wait }
import server/scenarios
import ../share/samples { box, rows_of }
import ../share/stacking { TowerLimits }
import ./cartons
import ./helpers/accounts { signed_in }
import ./helpers/warehouse {
  correct_kind, euro, open_warehouse, remeasure, set_limits, tea, tomatoes,
}
import ./kinds { KindDetails }
import ./main { play }
import ./patterns
import ./people

// Gives a carton's place in the drawing, as "x y length width". Its drawing's first is number 1.
fn drawn_at(tab: BrowserTab, number: Int, figure: Int = 1) -> Text {
  target = css("figure:nth-of-type({figure}) .carton:nth-of-type({number}) rect")
  ["x", "y", "width", "height"].map(name => tab.attribute(target, name) else "").join(" ")
}

test "a pattern's drawing and figures follow a correction by themselves" with scenarios, test_tabs {
  play(() => {
    house = open_warehouse()
    tab = house.sue.open_tab("/patterns/{house.add("Brick", "3L 4C")}")
    expect tab.texts(css(".figures > *")) == [
      "42 cartons 6 layers of 7",
      "Height 1,644 mm of 1,800 mm",
      "Weight 550 kg of 1,000 kg",
      "Both include the pallet. Another layer would be too tall.",
    ]
    expect tab.texts(css("figcaption")) == ["Every layer 3 lengthwise, then 4 crosswise"]
    expect tab.count(css(".layer .carton")) == 7 and tab.count(css(".layer .over")) == 0
    expect drawn_at(tab, 2) == "400 50 400 300" and drawn_at(tab, 7) == "900 350 300 400"
    expect tab.count(css(".load .tier")) == 6
    expect tab.count(css(".track [style*='91%'], .track [style*='55%']")) == 2

    // The top of the last row is 1,644 mm up, and from 350 to 750 mm across.
    expect tab.attribute(css(".tier:last-of-type > .crosswise .top"), "d")
      == "M-306 -1539L743 -1179L393 -1059L-656 -1419Z"

    remeasure(house.ann, house.carton_id, box(380, 300, 250, 30))
    wait(5s)
    expect tab.texts(css(".figures > *")) == [
      "28 cartons 4 layers of 7",
      "Height 1,144 mm of 1,800 mm",
      "Weight 865 kg of 1,000 kg",
      "Both include the pallet. Another layer would be too heavy.",
    ]
    expect drawn_at(tab, 2) == "410 60 380 300" and tab.count(css(".load .tier")) == 4

    // The two cartons at the ends of the first row are now over the edge.
    remeasure(house.ann, house.carton_id, box(410, 300, 250, 30))
    wait(5s)
    expect tab.texts(css(".figures > *"))
      == ["Overhangs: 30 mm too long", "The tower would reject this pallet."]
    expect tab.count(css(".layer .over")) == 2 and drawn_at(tab, 1) == "-15 45 410 300"
    expect tab.count(css(".load")) == 0
  })
}

test "an interlocked pattern's even layers are drawn turned round" with scenarios, test_tabs {
  play(() => {
    house = open_warehouse()
    details = PatternDetails { name: "Brick", rows: rows_of("3L 4C"), is_interlocked: true }
    id = house.ann.send(Server.patterns.add(house.carton_id, details))
    tab = house.ann.open_tab("/patterns/{id}")
    expect tab.texts(css("figcaption"))
      == ["Odd layers 3 lengthwise, then 4 crosswise", "Even layers 4 crosswise, then 3 lengthwise"]
    expect drawn_at(tab, 1) == "0 50 400 300" and drawn_at(tab, 1, figure: 2) == "0 50 300 400"
    expect tab.count(css(".tier > .lengthwise:first-child")) == 3
    expect tab.count(css(".tier > .crosswise:first-child")) == 3

    tab.click("Copy")
    expect tab.is_checked("Turn every second layer half way round")
  })
}

test "the whole load is drawn if it has 600 rows, and not if it has more"
    with scenarios, test_tabs {
  set_time_limit(2m)
  play(() => {
    house = open_warehouse(CartonDetails { ..tea(), measurements: box(400, 80, 27, 0.1) })
    tab = house.ann.open_tab("/patterns/{house.add("Flat", "3L ".repeat(10))}")
    expect tab.texts(css(".total")) == ["1,830 cartons 61 layers of 30"]
    expect tab.count(css(".layer .carton")) == 30 and tab.count(css(".load")) == 0

    set_limits(house.sue, TowerLimits { max_height: 1_790, max_weight: 1_000 })
    wait(5s)
    expect tab.texts(css(".total")) == ["1,800 cartons 60 layers of 30"]
    expect tab.count(css(".layer .carton")) == 30 and tab.count(css(".load .tier")) == 60
  })
}

test "a carton's screen says what each pattern holds, or why it fails" with scenarios, test_tabs {
  play(() => {
    house = open_warehouse()
    tab = house.ann.open_tab("/cartons/{house.carton_id}")
    expect tab.is_visible("Nobody has described a pattern for this carton yet.")

    _ = (house.add("Huge", "4L 3L 3L"), house.add("Pair", "2L"), house.add("Block", "4C 4C"))
    remeasure(house.ann, house.carton_id, box(400, 300, 250, 130))
    wait(5s)
    expect tab.texts(css(".pattern-card h3")) == ["Pair", "Huge", "Block"]
    expect tab.texts(css(".pattern-card p")) == [
      "6 cartons in 3 layers of 2",
      "Overhangs: 400 mm too long and 100 mm too wide",
      "Even one layer is too heavy",
    ]

    tab.click("Pair")
    tab.click("Delete pattern")
    tab.click("Delete")
    expect tab.texts(css(".pattern-card h3")) == ["Huge", "Block"]

    remeasure(house.ann, house.carton_id, box(400, 300, 1_657, 1))
    wait(5s)
    expect tab.texts(css(".pattern-card p"))[1] == "Even one layer is too tall"
  })
}

test "both limits are named if another layer would pass both" with scenarios, test_tabs {
  play(() => {
    house = open_warehouse()
    remeasure(house.ann, house.carton_id, box(400, 300, 250, 20))
    tab = house.ann.open_tab("/patterns/{house.add("Block", "4C 4C")}")
    expect tab.has_text(css(".figures"), "Another layer would be too tall and too heavy.")
  })
}

test "a packer isn't offered Edit or Delete once a pattern is approved" with scenarios, test_tabs {
  play(() => {
    house = open_warehouse()
    id = house.add("Block", "4C 4C")
    tab = house.ann.open_tab("/patterns/{id}")
    expect tab.is_visible("Edit") and tab.is_visible("Delete pattern")
    house.approve(id)
    wait(5s)
    expect not tab.is_visible("Edit") and not tab.is_visible("Delete pattern")
  })
}

test "a note with a long link stays on the printout" with scenarios, test_tabs {
  play(() => {
    house = open_warehouse()
    note = "See https://example.com/{"a".repeat(200)} before stacking."
    details = PatternDetails { name: "Brick", rows: rows_of("3L 4C"), note }
    id = house.ann.send(Server.patterns.add(house.carton_id, details))
    tab = house.ann.open_tab("/patterns/{id}")
    tab.set_printing(true)
    expect not tab.overflows_horizontally(css("html"))
  })
}

test "every screen fits a phone and a desk, with the longest words that can be saved"
    with scenarios, test_tabs {
  set_time_limit(2m)
  play(() => {
    (house, name, text) = (open_warehouse(), "W".repeat(80), "W".repeat(300))
    admin = signed_in("admin")
    admin.send(Server.people.invite("W".repeat(100), "{"w".repeat(60)}@example.com", :packer))
    correct_kind(admin, 0, euro().measurements, name: "W".repeat(30))
    for letter in ["A", "B", "C"] {
      _ = admin.send(Server.kinds.add(KindDetails { ..euro(), name: "{letter}{"W".repeat(29)}" }))
    }

    carton = CartonDetails { ..tomatoes(), code: "W".repeat(30), name }
    carton_id = house.ann.send(Server.cartons.add(carton))
    ids = ["A", "B", "C"].map(letter => {
      details = PatternDetails { name: letter.repeat(80), rows: rows_of("3L 4C"), note: text }
      house.ann.send(Server.patterns.add(carton_id, details))
    })

    house.approve(ids[0])
    house.send_back(ids[1], text)
    house.send_back(ids[2], text)
    house.lay_out(house.ann, ids[2], "4C")
    screens = [
      "/",
      "/approvals",
      "/history",
      "/people",
      "/cartons/{carton_id}",
      "/cartons/{carton_id}/correct",
      "/cartons/{carton_id}/new-pattern",
      "/patterns/{ids[1]}",
      "/patterns/{ids[1]}/edit",
      "/patterns/{ids[2]}",
      "/tower",
      "/tower/kinds/new",
      "/tower/kinds/0/correct",
      "/tower/kinds/0/retire",
    ]

    tab = admin.open_tab("/")
    tab.resize(each(390, 1_280), 800)
    too_wide = screens.filter(address => {
      tab.visit(address)
      tab.overflows_horizontally(css("html"))
    })

    expect too_wide.is_empty()
  })
}
