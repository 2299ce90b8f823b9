// Retiring a kind of pallet, and bringing it back.
import calls { Edit, Seen }
import test_tabs { css, wait }
import server/scenarios
import ../share/samples { box }
import ./approvals
import ./helpers/accounts { signed_in }
import ./helpers/warehouse {
  Warehouse, bring_kind_back, correct_kind, described, euro_id, industrial_id, open_with_two_kinds,
  remeasure, retire_kind,
}
import ./kinds { KindDetails }
import ./main { play }
import ./patterns
import ./sheets

fn queued(house: Warehouse) -> List<Text> {
  names = house.sue.send(Server.sheets.queue()).map(sheet => Text(sheet.details.name))
  expect house.sue.send(Server.sheets.queue_size()) == names.size
  names
}

test "a retired kind's patterns are out of the running, and are judged afresh once it's back"
    with scenarios, test_tabs {
  play(() => {
    (house, _, brick) = open_with_two_kinds()
    spare = house.add("Spare", "3L 3L 3L", kind_id: industrial_id)
    expect house.sheet(spare).fit.cartons() == 54 and queued(house) == ["Spare"]
    office = house.sue.open_tab("/tower")
    office.click("Retire Industrial")
    office.click("Retire kind")
    expect office.texts(css("tbody tr"))[1].contains("Retired")

    expect house.recommendations() == ["Block 48", "Block 48", "nothing"]
      and queued(house).is_empty()
    expect house.approve(spare) fails e
      and e.message == "Industrial is retired, so this pattern can't be approved."
    expect house.sheet(brick).status is :approved(_, _)
    expect house.lay_out(house.ann, brick, "1L") fails e and e.kind is :forbidden

    office.click("Retire Euro")
    office.click("Retire kind")
    expect office.is_visible("Euro is the last kind in use, so it can't be retired.")

    remeasure(house.ann, house.carton_id, box(400, 300, 250, 11))
    expect queued(house) == ["Block"]
    office.click("Tower")
    office.click("Bring back Industrial")
    expect queued(house) == ["Block", "Brick", "Spare"]
    expect house.recommendations() == ["nothing", "nothing", "nothing"]
    office.click("History")
    expect office.texts(css(".history p"))[..3] == [
      "sue brought back the pallet Industrial",
      "ann corrected Tea: weight 10 kg → 11 kg",
      "sue retired the pallet Industrial",
    ]
  })
}

test "a retired kind's patterns are marked, and keep their approvals and reasons"
    with scenarios, test_tabs {
  play(() => {
    (house, _, brick) = open_with_two_kinds()
    spare = house.add("Spare", "3L 3L 3L", kind_id: industrial_id)
    house.send_back(spare, "Leans")
    retire_kind(house.sue, industrial_id)
    tab = house.sue.open_tab("/cartons/{house.carton_id}?kind={industrial_id}")
    expect tab.texts(css("[role=tab], .recommendation h2")) == ["Euro: 48 cartons", "Block"]
    expect tab.texts(css(".pattern-card .badge")) == ["Recommended", "Retired", "Retired"]

    tab.click("Spare")
    expect tab.texts(css("article .badge, .story, .kind strong"))
      == ["Retired", "Sent back by sue on Mar 1, 2027: “Leans”", "Industrial (retired)"]
    expect tab.count(css("article .primary")) == 0

    tab.click("Copy")
    expect tab.texts(css("select:not([aria-label]) option, .kind strong")) == ["Euro", "Euro"]
    tab.visit("/")
    expect tab.texts(css("[aria-label='Kind of pallet'] option")) == ["Best on any pallet", "Euro"]

    bring_kind_back(house.sue, industrial_id)
    expect house.sheet(brick).is_best_overall
  })
}

test "the list stays on a kind that's retired, and offers it only until it's switched away"
    with scenarios, test_tabs {
  play(() => {
    (house, _, _) = open_with_two_kinds()
    tab = house.ann.open_tab("/")
    tab.type("Kind of pallet", "Industrial")
    retire_kind(house.sue, industrial_id)
    wait(5s)
    choices = css("[aria-label='Kind of pallet'] option")
    expect tab.texts(choices) == ["Best on any pallet", "Euro", "Industrial (retired)"]
    expect tab.value("Kind of pallet") == "{industrial_id}"
    expect tab.texts(css("tbody tr")) == ["Tea TEA-12 400 × 300 × 250 mm 10 kg None recommended"]

    tab.type("Kind of pallet", "Euro")
    wait(1s)
    expect tab.texts(choices) == ["Best on any pallet", "Euro"]

    // With Industrial in use, the overall recommendation is Brick.
    is_brought_back = each(false, true)
    if is_brought_back { bring_kind_back(house.sue, industrial_id) }
    wait(5s)
    plan = css(".recommendation h2, .kind strong")
    tab.click("Tea")
    expect tab.texts(plan) == ["Block", "Euro"]
    tab.click("Correct carton")
    tab.click("Cancel")
    expect tab.texts(plan)
      == if is_brought_back { ["Brick", "Industrial"] } else { ["Block", "Euro"] }
  })
}

test "a half-typed pattern can't be saved on a kind that has been retired, and stays as typed"
    with scenarios, test_tabs {
  play(() => {
    (house, _, _) = open_with_two_kinds()
    start = each(euro_id, industrial_id)
    tab = house.ann.open_tab("/cartons/{house.carton_id}/new-pattern?kind={start}")
    if start == euro_id { tab.type("Kind of pallet", "Industrial") }
    tab.type("Pattern name", "Half")
    tab.click("Add a crosswise row")
    retire_kind(house.sue, industrial_id)
    wait(5s)
    if each(false, true) {
      tab.reload()

      // The form no longer starts on the retired kind, so it asks before it goes back to that.
      if start == industrial_id { tab.click("Continue here") }
    }

    tab.click("Save pattern")
    expect tab.texts(css(".field-error")) == ["Industrial is retired. Choose another kind."]
    expect tab.value("Pattern name") == "Half"
    expect tab.texts(css(".kind strong, .total"))
      == ["Industrial (retired)", "42 cartons 6 layers of 7"]

    tab.type("Kind of pallet", "Euro")
    tab.click("Save pattern")
    expect tab.texts(css("h1, .kind strong, .total"))
      == ["Half", "Euro", "42 cartons 6 layers of 7"]
  })
}

test "a pattern can be edited on a retired kind or moved off it, but not moved to it"
    with scenarios, test_tabs {
  play(() => {
    (house, _, _) = open_with_two_kinds()
    id = house.add("Spare", "3L 3L", kind_id: industrial_id)
    retire_kind(house.sue, industrial_id)
    tab = house.ann.open_tab("/patterns/{id}/edit")
    tab.type("Cartons in row 1", "2")
    tab.click("Save pattern")
    expect house.sheet(id).kind.id == industrial_id and house.sheet(id).fit.per_layer == 5

    tab.click("Edit")
    tab.type("Kind of pallet", "Euro")
    tab.click("Save pattern")
    expect queued(house) == ["Spare"]

    back = Edit.of(house.sheet(id).details, described("Spare", "3L", kind_id: industrial_id))
    expect house.sue.send(Server.patterns.update(id, back)) fails e
      and e.message == "Industrial is retired. Choose another kind."
  })
}

test "a decision from before a kind was retired and brought back is refused" with scenarios {
  play(() => {
    (house, _, _) = open_with_two_kinds()
    seen = house.look_at(house.add("Spare", "3L 3L", kind_id: industrial_id))
    kind = Seen.of(house.sue.send(Server.kinds.get(industrial_id)))
    retire_kind(house.sue, industrial_id)
    bring_kind_back(house.sue, industrial_id)
    expect house.sue.send(Server.approvals.approve(seen)) fails e
      and e.message.starts_with("The pallet has changed")
    expect house.sue.send(Server.kinds.retire(kind)) fails e and e.code == "changed_elsewhere"
  })
}

test "Bring back is refused once after a correction, though another kind was brought back first"
    with scenarios, test_tabs {
  set_time_limit(3m)
  play(() => {
    (house, admin) = (open_with_two_kinds().0, signed_in("admin"))
    half = KindDetails { name: "Half", measurements: box(800, 600, 144, 10) }
    half_id = admin.send(Server.kinds.add(half))
    for id in [industrial_id, half_id] { retire_kind(admin, id) }
    tab = house.sue.open_tab("/tower")
    correct_kind(admin, industrial_id, box(1_200, 1_000, 100, 20))
    wait(5s)
    scenarios.wait(each(1m, 11m, 24h))

    tab.click("Bring back Half")
    wait(1s)
    tab.click("Bring back Industrial")
    expect admin.send(Server.kinds.list()).map(it => it.is_retired) == [false, true, false]
    expect tab.has_text(css("body"), "because this has changed since you")
    wait(1s)
    tab.click("Bring back Industrial")
    expect not admin.send(Server.kinds.get(industrial_id)).is_retired
  })
}
