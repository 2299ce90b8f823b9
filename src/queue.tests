import test_tabs { css, wait }
import server/scenarios
import ../share/samples { box }
import ./cartons
import ./helpers/warehouse { correct_kind, open_warehouse, tea }
import ./main { play }

fn numbered(name: Str, count: Int) -> List<Text> { List.filled_by(count, i => "{name} {i + 1}") }
fn titles(names: [Text]) -> List<Text> { names.map(name => "{name}, for Tea") }

test "thirty patterns that overhang don't hold up the newer ones that fit"
    with scenarios, test_tabs {
  set_time_limit(2m)
  play(() => {
    house = open_warehouse(tea())
    for name in numbered("Block", 30) { house.approve(house.add(name, "4C 4C")) }
    for name in numbered("Pairs", 5) { house.approve(house.add(name, "3L 3L")) }
    correct_kind(house.sue, 0, box(1_200, 799, 144, 25))
    _ = house.add("New", "3L")

    tab = house.sue.open_tab("/approvals")
    expect tab.texts(css("nav .badge")) == ["36"]
    expect tab.texts(css(".queue h2"))
      == titles(numbered("Pairs", 5) + ["New"] + numbered("Block", 24))
    tab.click("Approve 5 again")
    tab.click("Approve again")
    wait(5s)
    expect house.ann.send(Server.cartons.list(0))[0].recommended?.fit.cartons() == 36
    expect tab.texts(css("nav .badge")) == ["31"] and tab.count(css("main > header button")) == 0
    expect tab.texts(css(".queue h2")) == titles(["New"]) + titles(numbered("Block", 29))
  })
}

test "a reason that's being typed stays open when its pattern moves in the queue"
    with scenarios, test_tabs {
  play(() => {
    house = open_warehouse(tea())
    block = house.add("Block", "4C 4C")
    house.approve(block)
    for name in numbered("Pairs", 3) { _ = house.add(name, "3L 3L") }
    correct_kind(house.sue, 0, box(1_200, 801, 144, 25))
    tab = house.sue.open_tab("/approvals")
    tab.click("Send back Block for TEA-12 on Euro")
    tab.type("What's wrong with it?", "It leans.")

    correct_kind(house.sue, 0, box(1_200, 799, 144, 25))
    wait(5s)
    expect tab.texts(css(".queue hgroup h2")).last() == "Block, for Tea"
    expect tab.count(css("dialog:modal")) == 1 and tab.value("What's wrong with it?") == "It leans."
    expect tab.is_focused("What's wrong with it?")
  })
}
