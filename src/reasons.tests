// The reason for sending a pattern back, as each screen shows it.
import test_tabs { css }
import server/scenarios
import ./cartons { tea }
import ./main { play }
import ./patterns { open_warehouse }
import ./people { invited }

test "the next supervisor is shown why an edited pattern was sent back" with scenarios, test_tabs {
  play(() => {
    (house, (sam, _)) = (open_warehouse(tea()), invited("sam", :supervisor))
    id = house.add("Block", "4C 4C")
    house.send_back(id, "Leans")
    floor = house.ann.open_tab("/patterns/{id}/edit")
    floor.type("Note for packers", "Labels out.")
    floor.click("Save pattern")
    expect sam.open_tab("/approvals").has_text(css(".queue"), "Leans")
  })
}
