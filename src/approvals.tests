import calls { Edit }
import server/scenarios
import ../share/stacking { Tower, box, euro_tower }
import ./cartons { remeasure, tomatoes }
import ./limits { set_tower }
import ./main { play }
import ./patterns { described, open_warehouse }

test "an approval is refused if the carton has changed in any way since the supervisor looked"
    with scenarios {
  play(() => {
    house = open_warehouse()
    id = house.add("Block", "4C 4C")
    seen = house.look_at(id)
    match each("remeasured", "changed back", "renamed") {
      "remeasured" => remeasure(house.ann, house.carton_id, box(400, 300, 250, 12.501))
      "changed back" => {
        remeasure(house.ann, house.carton_id, box(400, 300, 251, 12.5))
        remeasure(house.ann, house.carton_id, tomatoes().measurements)
      }
      else => {
        renamed = records.CartonDetails { ..tomatoes(), name: "Eggs" }
        _ = house.ann.send(Server.cartons.correct(house.carton_id, Edit.of(tomatoes(), renamed)))
      }
    }

    expect house.sue.send(Server.approvals.approve(seen)) fails e
      and e.message == "Someone has changed the carton since you looked. Check the pattern again."
    expect house.sheet(id).status is :waiting
    house.approve(id)
    expect house.sheet(id).status is :approved("sue", _)
  })
}

test "an approval is refused if the limits, the pattern or its review have changed" with scenarios {
  play(() => {
    house = open_warehouse()
    id = house.add("Block", "4C 4C")
    var approving = Server.approvals.approve(house.look_at(id))
    set_tower(house.sue, Tower { ..euro_tower(), max_height: 2_400 })
    expect house.sue.send(approving) fails e and e.message.starts_with("The tower's limits have")

    approving = Server.approvals.approve(house.look_at(id))
    change = Edit.of(described("Block", "4C 4C"), described("Block", "4C 1C"))
    _ = house.ann.send(Server.patterns.update(id, change))
    expect house.sue.send(approving) fails e and e.message.starts_with("Someone has edited")

    approving = Server.approvals.approve(house.look_at(id))
    house.sue.send(Server.approvals.send_back(house.look_at(id), "It leans."))
    expect house.sue.send(approving) fails e and e.message.starts_with("Someone has edited")
    expect house.sheet(id).status is :sent_back("sue", _, "It leans.")
  })
}

test "a pattern that the tower would reject can't be approved" with scenarios {
  play(() => {
    house = open_warehouse()
    expect house.approve(house.add("Long", "4L")) fails e
      and e.message == "This pattern overhangs, so it can't be approved."
    remeasure(house.ann, house.carton_id, box(400, 300, 1_657, 12.5))
    expect house.approve(house.add("Block", "4C 4C")) fails e
      and e.message.starts_with("Even one layer is over the limits")
  })
}

test "an approval lapses with a correction, comes back if that's undone, and ends with an edit"
    with scenarios {
  play(() => {
    house = open_warehouse()
    id = house.add("Block", "4C 4C")
    house.approve(id)
    remeasure(house.ann, house.carton_id, box(400, 300, 250, 1.25))
    expect house.sheet(id).status is :lapsed("sue", _, was) and was == tomatoes().measurements
    remeasure(house.ann, house.carton_id, tomatoes().measurements)
    expect house.sheet(id).status is :approved(_, _)

    block = described("Block", "4C 4C")
    _ = house.sue.send(Server.patterns.update(id, Edit.of(block, block)))
    expect house.sheet(id).status is :approved(_, _)
    _ = house.sue.send(Server.patterns.update(id, Edit.of(block, described("Block", "4C"))))
    expect house.sheet(id).status is :waiting
  })
}

test "a packer can't decide on a pattern, or change one that's approved" with scenarios {
  play(() => {
    house = open_warehouse()
    (ann, id) = (house.ann, house.add("Block", "4C 4C"))
    expect ann.send(Server.approvals.approve(house.look_at(id))) fails e and e.kind is :forbidden
    house.approve(id)

    sheet = ann.send(Server.sheets.get(id))
    expect not sheet.may_edit and not sheet.may_delete
    change = Edit.of(sheet.details, described("Block", "4C"))
    expect ann.send(Server.patterns.update(id, change)) fails e and e.kind is :forbidden
    expect ann.send(Server.patterns.delete(house.look_at(id))) fails e and e.kind is :forbidden
    expect ann.send(Server.approvals.send_back(house.look_at(id), "No.")) fails e
      and e.kind is :forbidden
  })
}
