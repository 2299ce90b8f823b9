// The reason for sending a pattern back, as each screen shows it.
import test_tabs { css, wait }
import server/scenarios { kill, start }
import ../share/samples { box }
import ./helpers/accounts { invited }
import ./helpers/warehouse { open_warehouse, remeasure, tea }
import ./main { play }
import ./sheets

test "the next supervisor is shown why an edited pattern was sent back" with scenarios, test_tabs {
  play(() => {
    (house, sam) = (open_warehouse(tea()), invited("sam", :supervisor))
    id = house.add("Block", "4C 4C")
    house.send_back(id, "Leans")
    floor = house.ann.open_tab("/patterns/{id}/edit")
    floor.type("Note for packers", "Labels out.")
    floor.click("Save pattern")
    expect sam.open_tab("/approvals").has_text(css(".queue"), "Leans")
  })
}

test "a reason reaches an open form, outlasts edits and a restart, and isn't copied"
    with scenarios, test_tabs {
  play(() => {
    house = open_warehouse(tea())
    id = house.add("Block", "4C 4C")
    floor = house.ann.open_tab("/patterns/{id}/edit")
    floor.type("Note for packers", "Labels")
    house.send_back(id, "Leans")
    wait(5s)
    expect floor.texts(css("main > .alert")) == ["Sent back by sue on Mar 1, 2027: “Leans”"]
    expect floor.value("Note for packers") == "Labels" and floor.is_focused("Note for packers")

    scenarios.move_clock(24h)  // The date that's shown is the reason's, and not an edit's.
    told = "Sent back by sue on Mar 1, 2027, and edited since: “Leans”"
    floor.click("Save pattern")
    floor.click("Edit")
    expect floor.texts(css("main > .alert")) == [told]
    floor.type("Note for packers", "Labels out.")
    floor.click("Save pattern")
    kill()
    start([])
    for address in ["/approvals", "/patterns/{id}"] {
      expect house.sue.open_tab(address).texts(css("main .badge, .story"))
        == ["Waiting for approval", "Added by ann. {told}"]
    }

    floor.click("Copy")
    expect not floor.has_text(css("main"), "Leans")
    floor.type("Pattern name", "Twin")
    floor.click("Save pattern")
    expect floor.texts(css("h1, .story, .note")) == ["Twin", "Added by ann.", "Labels out."]
  })
}

test "a later reason replaces an earlier one, and an approval leaves both only in the history"
    with scenarios, test_tabs {
  play(() => {
    house = open_warehouse(tea())
    id = house.add("Block", "4C 4C")
    for (reason, rows) in [("Leans", "3C 3C"), ("Gap in the middle", "3L 3L")] {
      house.send_back(id, reason)
      house.lay_out(house.ann, id, rows)
    }

    expect house.sheet(id).status is :reworked("sue", _, "Gap in the middle")
    house.approve(id)
    expect house.sheet(id).status is :approved(_, _)
    remeasure(house.ann, house.carton_id, box(400, 300, 260, 10))
    expect house.sheet(id).status is :lapsed(_, _, _, _)
    house.lay_out(house.sue, id, "4C 4C")
    tab = house.sue.open_tab("/approvals")
    expect tab.texts(css(".story")) == ["Added by ann."]

    tab.click("History")
    expect tab.texts(css(".history p")).filter(line => line.contains("sent back")) == [
      "sue sent back Block, for Tea on Euro: “Gap in the middle”",
      "sue sent back Block, for Tea on Euro: “Leans”",
    ]
  })
}

type Step = send_back | packer_edits | supervisor_edits | approve | correct
type Steps = List<Step> where 6 <= it.size <= 9

test "whatever happens, each open screen has just the latest reason, until the pattern is approved" (
  steps: Steps,
) with scenarios, test_tabs {
  set_time_limit(5m)
  play(() => {
    house = open_warehouse(tea())
    id = house.add("Block", "4C 4C")
    (queue, screen) = (house.sue.open_tab("/approvals"), house.sue.open_tab("/patterns/{id}"))
    editor = house.ann.open_tab("/patterns/{id}/edit")

    // Each reason has the number of the step that gave it.
    var latest: Int? = none, is_edited = false
    for number, step in steps {
      other_rows = if house.sheet(id).fit.per_layer == 8 { "3L 3L" } else { "4C 4C" }
      match step {
        :send_back => {
          house.send_back(id, "Fault {number}")
          (latest, is_edited) = (number, false)
        }
        :packer_edits if not house.ann.send(Server.sheets.get(id)).may_edit => continue
        :packer_edits | :supervisor_edits => {
          house.lay_out(if step is :packer_edits { house.ann } else { house.sue }, id, other_rows)
          is_edited = true
        }
        :approve => {
          house.approve(id)
          latest = none
        }
        :correct => remeasure(house.ann, house.carton_id, box(400, 300, 251 + number, 10))
      }

      wait(2s)
      for (tab, is_listed) in [(screen, true), (editor, true), (queue, is_edited)] {
        (text, due) = (tab.screen(), if is_listed { latest } else { none })
        for given in 0..=number { expect text.contains("Fault {given}") == (due == given) }
        expect text.contains("edited since") == (due is not none and is_edited)
      }
    }
  })
}
