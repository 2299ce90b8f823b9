import calls { Edit, Seen }
import test_tabs { css }
import server/scenarios
import ../share/samples { box, euro_tower }
import ./cartons { CartonDetails }
import ./helpers/warehouse { described, open_warehouse, remeasure, set_tower, tomatoes }
import ./main { play }
import ./patterns

test "the history says who did what, newest first, and outlasts the carton"
    with scenarios, test_tabs {
  play(() => {
    house = open_warehouse()
    (ann, sue, id) = (house.ann, house.sue, house.add("Block", "4C 4C"))
    house.send_back(id, "It leans.")
    _ = ann.send(
      Server.patterns.update(id, Edit.of(house.sheet(id).details, described("Brick", "3L")))
    )
    set_tower(sue, Tower { ..euro_tower(), max_weight: 900 })
    house.approve(id)
    corrected = CartonDetails { code: "TOM-6", name: "Plums", measurements: box(390, 300, 250, 6) }
    _ = ann.send(Server.cartons.correct(house.carton_id, Edit.of(tomatoes(), corrected)))
    sue.send(Server.patterns.delete(house.look_at(id)))
    sue.send(Server.cartons.delete(Seen.of(sue.send(Server.cartons.get(house.carton_id)))))

    tab = ann.open_tab("/history")
    expect tab.texts(css(".history p")) == [
      "sue deleted Plums, with its patterns",
      "sue deleted Brick, for Plums on Euro",
      "ann corrected Plums: code TOM-12 → TOM-6, name Tomatoes → Plums, length 400 mm → 390 mm, weight 12.5 kg → 6 kg",
      "sue approved Brick, for Tomatoes on Euro",
      "sue set the tower's limits to 1,800 mm and 900 kg",
      "ann edited Brick, for Tomatoes on Euro",
      "sue sent back Block, for Tomatoes on Euro: “It leans.”",
      "ann added Block, for Tomatoes on Euro",
      "ann recorded Tomatoes: 400 × 300 × 250 mm, 12.5 kg",
      "sue added the pallet Euro: 1,200 × 800 × 144 mm, 25 kg",
      "sue set the tower's limits to 1,800 mm and 1,000 kg",
    ]
    expect not tab.is_visible("Open carton")
  })
}

test "a carton's history has only its own changes, a page at a time" with scenarios, test_tabs {
  play(() => {
    house = open_warehouse()
    for height in 1..=51 {
      remeasure(house.ann, house.carton_id, box(400, 300, height, 12.5))
    }

    _ = house.ann.send(Server.cartons.add(CartonDetails { ..tomatoes(), code: "B", name: "Beans" }))

    tab = house.ann.open_tab("/cartons/{house.carton_id}")
    expect tab.count(css(".history p")) == 5
    expect tab.texts(css(".history p"))[0] == "ann corrected Tomatoes: height 50 mm → 51 mm"
    tab.click("See them all")
    tab.click("Older changes")
    expect tab.texts(css(".history p")) == [
      "ann corrected Tomatoes: height 250 mm → 1 mm",
      "ann recorded Tomatoes: 400 × 300 × 250 mm, 12.5 kg",
    ]
    tab.click("Show the whole book")
    tab.click("Older changes")
    expect tab.count(css(".history p")) == 5
  })
}
