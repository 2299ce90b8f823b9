// What happens between people: calls that race, a server that dies, and a caller with no page.
import calls { Edit }
import test_tabs { css, wait }
import server/scenarios { anonymous, kill, start }
import ../share/samples { box }
import ./approvals
import ./cartons { CartonDetails }
import ./helpers/accounts { id_of, invited, signed_in }
import ./helpers/warehouse { Warehouse, described, open_warehouse, remeasure, tomatoes }
import ./history
import ./main { play, race }
import ./patterns
import ./people
import ./sheets

fn count_in_history(house: Warehouse, word: Str) -> Int {
  page = house.sue.send(Server.history.page(house.carton_id, none, 50))
  page.lines.count(line => line.text.contains(word))
}

test "if an approval races a correction, the new measurements are never left approved"
    with scenarios {
  play(() => {
    house = open_warehouse()
    id = house.add("Block", "4C 4C")
    heavier = CartonDetails { ..tomatoes(), measurements: box(400, 300, 250, 30) }
    racing = [
      house.sue.new_call(Server.approvals.approve(house.look_at(id))),
      house.ann.new_call(Server.cartons.correct(house.carton_id, Edit.of(tomatoes(), heavier))),
    ]

    statuses = race(2, i => racing[i].send().status())
    sheet = house.sheet(id)
    expect statuses[1] == 200 and sheet.carton == heavier and not sheet.is_recommended
    expect if statuses[0] == 200 {
      sheet.status is :lapsed(_, _, _, _)
    } else {
      sheet.status is :waiting
    }
  })
}

test "of three packers who correct a carton at once, one is saved and two are told" with scenarios {
  play(() => {
    house = open_warehouse()
    packers = ["bo", "cy", "di"].map(name => invited(name))
    statuses = race(3, i => {
      typed = CartonDetails { ..tomatoes(), measurements: box(400, 300, 100 + i, 12.5) }
      packers[i].post_call(Server.cartons.correct(house.carton_id, Edit.of(tomatoes(), typed)))
        .status()
    })

    winner = statuses.find(200) else panic("nobody's correction was saved")
    saved = house.ann.send(Server.cartons.get(house.carton_id)).details
    expect statuses.count(it => it == 200) == 1 and saved.measurements.height == 100 + winner
    expect count_in_history(house, "corrected") == 1
  })
}

test "if two supervisors decide differently at once, only one decision stands" with scenarios {
  play(() => {
    house = open_warehouse()
    id = house.add("Block", "4C 4C")
    racing = [
      house.sue.new_call(Server.approvals.approve(house.look_at(id))),
      signed_in("admin").new_call(Server.approvals.send_back(house.look_at(id), "It leans.")),
    ]

    statuses = race(2, i => racing[i].send().status())
    expect statuses.count(it => it == 200) == 1
    expect house.sheet(id).is_recommended == (statuses[0] == 200)
  })
}

test "if sending back races an edit, a reason that was accepted is never lost" with scenarios {
  play(() => {
    house = open_warehouse()
    id = house.add("Block", "4C 4C")
    change = Edit.of(described("Block", "4C 4C"), described("Block", "4C"))
    racing = [
      house.sue.new_call(Server.approvals.send_back(house.look_at(id), "It leans.")),
      house.ann.new_call(Server.patterns.update(id, change)),
    ]

    statuses = race(2, i => racing[i].send().status())
    status = house.sheet(id).status
    expect statuses[1] == 200
    expect if statuses[0] == 200 {
      status is :reworked("sue", _, "It leans.")
    } else {
      status is :waiting
    }
  })
}

test "an approval is saved once, even if the server crashes or its disk fails" with scenarios {
  play(() => {
    house = open_warehouse()
    id = house.add("Block", "4C 4C")
    sue = house.sue.with_header("idempotency-key", "first-approval")
    approving = Server.approvals.approve(house.look_at(id))
    _ = simulate(() => sue.post_call(approving))
    sue.send(approving)
    expect house.sheet(id).is_recommended and count_in_history(house, "approved") == 1
  })
}

test "the book outlasts a restart, and an open screen goes on following it"
    with scenarios, test_tabs {
  play(() => {
    house = open_warehouse()
    (id, other) = (house.add("Block", "4C 4C"), house.add("Brick", "3L 4C"))
    house.approve(id)
    (as_it_was, stale) = (house.sheet(id), house.look_at(other))
    tab = house.ann.open_tab("/patterns/{id}")
    kill()
    start([])
    expect house.sheet(id) == as_it_was

    remeasure(house.ann, house.carton_id, box(400, 300, 200, 12.5))
    expect house.sue.send(Server.approvals.approve(stale)) fails e and e.code == "changed_elsewhere"
    wait(1m)
    expect tab.texts(css(".total, article .badge"))
      == ["Needs approving again", "64 cartons 8 layers of 8"]
  })
}

test "a packer's edit is refused if the pattern was approved while they typed"
    with scenarios, test_tabs {
  play(() => {
    house = open_warehouse()
    id = house.add("Block", "4C 4C")
    tab = house.ann.open_tab("/patterns/{id}/edit")
    tab.type("Cartons in row 1", "2")
    house.approve(id)
    tab.click("Save pattern")
    expect tab.has_text(css("form"), "Only a supervisor can change an approved pattern.")
    expect house.sheet(id).is_recommended and house.sheet(id).fit.cartons() == 48
  })
}

test "a packer's open screens can't change a pattern that has since been approved and has lapsed"
    with scenarios, test_tabs {
  play(() => {
    house = open_warehouse()
    id = house.add("Block", "4C 4C")
    (editor, screen) =
      (house.ann.open_tab("/patterns/{id}/edit"), house.ann.open_tab("/patterns/{id}"))
    editor.type("Cartons in row 1", "2")
    screen.click("Delete pattern")
    house.approve(id)
    remeasure(house.ann, house.carton_id, box(400, 300, 250, 12.501))
    lapsed = house.sheet(id)
    wait(5s)
    expect editor.has_text(css("main > .alert"), "This pattern was approved, so only a supervisor")

    editor.click("Save pattern")
    expect editor.has_text(css("form"), "Only a supervisor can change an approved pattern.")
    expect screen.is_visible("This page changed before you could answer “Delete Block on Euro?”")
    expect not screen.is_visible("Delete pattern") and house.sheet(id) == lapsed
  })
}

test "a supervisor who has been demoted can't approve, and what they approved stands"
    with scenarios {
  play(() => {
    (house, sam) = (open_warehouse(), invited("sam", :supervisor))
    (block, brick) = (house.add("Block", "4C 4C"), house.add("Brick", "3L 4C"))
    house.approve(brick, by: sam)
    admin = signed_in("admin")
    admin.send(Server.people.set_role(id_of(admin, "sam"), :packer))
    expect house.approve(block, by: sam) fails e and e.kind is :forbidden
    expect house.sheet(brick).is_recommended
  })
}

test "a stranger can't read or change the book" with scenarios {
  play(() => {
    (house, stranger) = (open_warehouse(), anonymous())
    id = house.add("Block", "4C 4C")
    expect stranger.send(Server.sheets.get(id)) fails e and e.kind is :signed_out
    expect stranger.send(Server.cartons.add(tomatoes())) fails e and e.kind is :signed_out
    expect house.approve(id, by: stranger) fails e and e.kind is :signed_out
  })
}

test "the server refuses rows and measurements that the page would never send" with scenarios {
  play(() => {
    house = open_warehouse()
    row = `{"id":1,"lay":"crosswise","count":4}`
    for rows in ["", "{row},{row}", row.replace("4", "0"), row.replace("4", "101"), Text(row)] {
      details = `{"name":"Odd","rows":[ROWS]}`.replace("ROWS", rows)
      body = "\{\"carton_id\":\"{house.carton_id}\",\"details\":{details}}"
      expect (house.ann.post("/_calls/patterns/add", body).status() == 200) == (rows == row)
    }

    carton = `{"details":{"code":"A","name":"A","measurements":{"length":4,"width":3,"height":2,"weight":5}}}`
    for body in [
      carton.replace("2", "0"),
      carton.replace("5", "0"),
      carton.replace("4", "-4"),
      Text(carton),
    ] {
      expect (house.ann.post("/_calls/cartons/add", body).status() == 200) == (body == carton)
    }
  })
}

test "the largest pattern of the smallest carton is checked and drawn" with scenarios, test_tabs {
  set_time_limit(2m)
  play(() => {
    house = open_warehouse()
    remeasure(house.ann, house.carton_id, box(1, 1, 1, 0.001))
    tab = house.ann.open_tab("/patterns/{house.add("Grains", "100L ".repeat(50))}")
    expect tab.texts(css(".total")) == ["975,000 cartons 195 layers of 5,000"]
    expect tab.count(css(".carton")) == 5_000
  })
}
