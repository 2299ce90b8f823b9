import test_tabs { css, wait }
import server/scenarios
import ../share/samples { box }
import ./cartons { CartonDetails }
import ./helpers/warehouse {
  correct_kind, described, industrial, industrial_id, open_with_two_kinds, remeasure, tea,
}
import ./kinds
import ./main { play }
import ./patterns

test "a kind's correction is previewed before it's saved" with scenarios, test_tabs {
  play(() => {
    (house, _, _) = open_with_two_kinds()
    tab = house.sue.open_tab("/tower/kinds/{industrial_id}/correct")
    (subject, none_lapse) = ("Tea (TEA-12) on Industrial", "No approval would lapse.")
    cases: List<(Str, Str, List<Str>)> = [
      (
        "Width (mm)",
        "1010",
        ["1 approval would lapse.", subject, "Brick, 60 cartons → nothing to recommend"],
      ),
      ("Height (mm)", "301", [none_lapse, subject, "Brick, 60 cartons → Brick, 50 cartons"]),
      ("Name", "UK", [none_lapse, "No carton's recommendation would change."]),
      ("Width (mm)", "", ["Fill in all four measurements to see."]),
      (
        "Height (mm)",
        "1800",
        [
          "The limits have to be more than each pallet's own height and weight, and Industrial is 1,800 mm tall and 35 kg when empty.",
        ],
      ),
    ]

    (field, value, shown) = cases[each(0..cases.size)]
    tab.type(field, value)
    wait(2s)
    expect tab.texts(css("aside p, aside strong")) == shown.map(it => Text(it))
    expect house.sue.send(Server.kinds.get(industrial_id)).details == industrial()
  })
}

test "only approvals that count now are said to lapse, and one that would come back is shown"
    with scenarios {
  play(() => {
    (house, _, _) = open_with_two_kinds()
    house.approve(house.add("Runner-up", "3L 3L", kind_id: industrial_id))
    _ = house.add("Waiting", "3L", kind_id: industrial_id)
    beans = house.ann.send(Server.cartons.add(CartonDetails { ..tea(), code: "BEA" }))
    house.approve(
      house.ann.send(Server.patterns.add(beans, described("Old", "3L", kind_id: industrial_id)))
    )
    remeasure(house.ann, beans, box(400, 300, 250, 11))
    wider = box(1_200, 1_010, 162, 35)
    found = house.sue.send(Server.effects.of_correction(industrial_id, wider))
    expect found.lapsing == 2 and found.effects.map(it => copy it.code) == ["TEA-12"]

    correct_kind(house.sue, industrial_id, wider)
    back = house.sue.send(Server.effects.of_correction(industrial_id, industrial().measurements))
    expect back.lapsing == 0 and back.effects.size == 1
    expect back.effects[0].was is none
      and back.effects[0].now == Load { pattern: "Brick", cartons: 60 }
  })
}

test "retiring a kind is previewed before it's saved" with scenarios, test_tabs {
  play(() => {
    (house, _, _) = open_with_two_kinds()
    tab = house.sue.open_tab("/tower")
    tab.click("Retire Industrial")
    expect tab.texts(css("form p, form strong")) == [
      "No approval would lapse.",
      "Tea (TEA-12) on Industrial",
      "Brick, 60 cartons → nothing to recommend",
    ]
    tab.click("Cancel")
    expect house.recommendations() == ["Brick 60", "Block 48", "Brick 60"]
  })
}
