// Approving a screenful of lapsed patterns again in one go.
import calls { Seen }
import test_tabs { BrowserTab, css, wait }
import server/scenarios { TestClient, kill, start }
import ../share/samples { box }
import ../share/stacking { TowerLimits }
import ./approvals { Outcome }
import ./cartons { CartonDetails }
import ./helpers/accounts { signed_in }
import ./helpers/warehouse {
  Warehouse, correct_kind, described, euro, euro_id, industrial, industrial_id, open_with_two_kinds,
  remeasure, retire_kind, set_limits, tea,
}
import ./history
import ./main { play }
import ./patterns
import ./sheets
import ./versions { Versions }

// The admin has approved three patterns for tea. Block holds 48 on Euro, and on Industrial, Brick
// holds 60 and Spare holds 54.
data Scene { house: Warehouse, admin: TestClient, block: Text, brick: Text, spare: Text }

fn open_scene() -> Scene {
  admin = signed_in("admin")
  (house, block, brick) = open_with_two_kinds(approved_by: admin)
  spare = house.add("Spare", "3L 3L 3L", kind_id: industrial_id)
  house.approve(spare, by: admin)
  Scene { house, admin, block, brick, spare }
}

fn Scene.set_industrial_width(self, width: Int) {
  correct_kind(@admin, industrial_id, box(1_200, width, 162, 35))
}

fn Scene.look_at(self, ids: [Text]) -> Seen<List<Versions>> {
  Seen.of(ids.map(id => @house.sheet(id).versions))
}

fn Scene.approve_again(self, ids: [Text]) -> List<Outcome> {
  @house.sue.send(Server.approvals.approve_again(@look_at(ids)))
}

// Sue's entries in the history that tell of an approval, oldest first.
fn Scene.sues_approvals(self) -> List<Text> {
  var lines = List<Text>(), before: Text? = none
  loop {
    page = @admin.send(Server.history.page(none, before, 50))
    lines.extend(page.lines.map(line => copy line.text))
    if page.next is none { break }
    before = page.next
  }

  lines.filter(line => line.starts_with("sue approved")).reversed()
}

test "whatever is sent, only lapsed patterns that fit are approved, and each just once"
    with scenarios {
  play(() => {
    scene = open_scene()
    house = scene.house
    others = ["New", "Leaning", "Reworked"].map(name => house.add(name, "3L 3L"))
    for id in others[1..] { house.send_back(id, "Leans") }
    house.lay_out(house.ann, others[2], "3C 3C")
    scene.set_industrial_width(990)

    left = others + [scene.block, scene.brick]
    as_they_were = left.map(id => house.sheet(id))
    outcomes = scene.approve_again(left + [scene.spare, scene.spare])
    expect outcomes[..4].all(it => it is :changed(_))
    expect outcomes[4..] == [Outcome.does_not_fit, :approved, :changed("It's already approved.")]
    expect house.sheet(scene.spare).status is :approved("sue", _)
    expect scene.sues_approvals() == ["sue approved Spare, for Tea on Industrial"]
    for i, id in left {
      sheet = house.sheet(id)
      expect (sheet.status, sheet.versions) == (as_they_were[i].status, as_they_were[i].versions)
    }
  })
}

test "a packer who sends what the button would is refused" with scenarios {
  play(() => {
    scene = open_scene()
    scene.set_industrial_width(1_010)
    ids = [scene.brick, scene.spare]
    recorded = scene.admin.send(Server.history.page(none, none, 50))
    expect scene.house.ann.send(Server.approvals.approve_again(scene.look_at(ids))) fails e
      and e.kind is :forbidden
    expect ids.all(id => scene.house.sheet(id).status is :lapsed("Admin", _, _, _))
    expect scene.admin.send(Server.history.page(none, none, 50)) == recorded
  })
}

test "a pattern that has changed since the look is refused, and doesn't hold up the next"
    with scenarios {
  play(() => {
    scene = open_scene()
    (house, admin, id) = (scene.house, scene.admin, scene.block)
    remeasure(house.ann, house.carton_id, box(400, 300, 250, 11))
    shown = scene.look_at([id, scene.spare])
    expected: Outcome = match each(0..7) {
      0 => {
        correct_kind(admin, euro_id, box(1_200, 800, 144, 26))
        correct_kind(admin, euro_id, euro().measurements)
        :changed("The pallet has changed since you looked. Check the pattern again.")
      }
      1 => {
        correct_kind(admin, euro_id, box(1_200, 799, 144, 25))
        :does_not_fit
      }
      2 => {
        retire_kind(admin, euro_id)
        :changed("Euro has been retired.")
      }
      3 => {
        house.lay_out(admin, id, "3L 3L")
        :changed("Someone has edited it or sent it back since you looked.")
      }
      4 => {
        house.send_back(id, "Leans", by: admin)
        :changed("Someone has edited it or sent it back since you looked.")
      }
      5 => {
        house.approve(id, by: admin)
        :changed("It's already approved.")
      }
      else => {
        admin.send(Server.patterns.delete(house.look_at(id)))
        :changed("That pattern isn't in the book any more.")
      }
    }

    expect house.sue.send(Server.approvals.approve_again(shown)) == [expected, :approved]
    expect scene.sues_approvals() == ["sue approved Spare, for Tea on Industrial"]
  })
}

test "a call may have as many patterns as the queue shows, and no more" with scenarios {
  play(() => {
    scene = open_scene()
    scene.set_industrial_width(1_010)
    expect scene.approve_again([]).is_empty()
    expect scene.approve_again(List.filled(31, scene.brick)) fails e
      and e.message == "That's more patterns than the queue shows at once."
    expect scene.approve_again(List.filled(30, scene.brick))[0] is :approved
  })
}

// ## Through the page

fn button(tab: BrowserTab) -> Text? { tab.texts(css("main > header button")).first() }
fn message(tab: BrowserTab) -> List<Text> { tab.texts(css(".report p, .report li")) }
fn queue(tab: BrowserTab) -> List<Text> { tab.texts(css(".queue h2")) }

fn press_and_confirm(tab: BrowserTab, count: Int) {
  wait(1s)  // A quicker press would be taken for half of a double click.
  tab.click("Approve {count} again")
  tab.click("Approve again")
}

test "one press approves a corrected pallet's patterns again, and every screen follows"
    with scenarios, test_tabs {
  play(() => {
    scene = open_scene()
    house = scene.house
    scene.set_industrial_width(1_010)
    (tab, floor) = (house.sue.open_tab("/approvals"), house.ann.open_tab("/"))
    desk = scene.admin.open_tab("/approvals")
    tab.click("Approve 2 again")
    expect tab.has_text(css("dialog"), "Approve 2 patterns again?")
    tab.click("Cancel")
    expect tab.texts(css(".queue .badge")) == ["Needs approving again", "Needs approving again"]
    expect message(tab).is_empty() and scene.sues_approvals().is_empty()

    press_and_confirm(tab, 2)
    expect message(tab) == ["2 patterns were approved."]
    wait(5s)
    for screen in [tab, desk] {
      expect screen.is_visible("Nothing is waiting for you.") and button(screen) is none
      expect screen.count(css("nav .badge")) == 0
    }

    expect floor.texts(css("tbody tr"))
      == ["Tea TEA-12 400 × 300 × 250 mm 10 kg Brick 6 layers of 10 Industrial 60"]
    if each(false, true) {
      kill()
      start([])
    }

    expect house.sue.send(Server.sheets.queue()).is_empty()
    expect house.recommendations() == ["Brick 60", "Block 48", "Brick 60"]
    expect scene.sues_approvals()
      == ["sue approved Brick, for Tea on Industrial", "sue approved Spare, for Tea on Industrial"]
    expect house.sheet(scene.block).status is :approved("Admin", _)

    // The new approvals are for the new width, and their return counts as a new look.
    scene.set_industrial_width(1_000)
    wait(1m)
    story = "The pallet has been corrected since sue approved this: width 1,010 mm → 1,000 mm."
    expect tab.texts(css(".queue h2, .story")) == ["Brick, for Tea", story, "Spare, for Tea", story]
    press_and_confirm(tab, 2)
    expect message(tab) == ["2 patterns were approved."]
  })
}

test "a lapsed pattern that doesn't fit is named, and stays in the queue"
    with scenarios, test_tabs {
  play(() => {
    scene = open_scene()
    house = scene.house
    scene.set_industrial_width(990)
    remeasure(house.ann, house.carton_id, box(400, 300, 250, 11))
    tab = house.sue.open_tab("/approvals")
    expect queue(tab) == ["Block, for Tea", "Spare, for Tea", "Brick, for Tea"]
    press_and_confirm(tab, 2)
    expect message(tab)
      == ["2 patterns were approved. 1 wasn't:", "Brick, for TEA-12 on Industrial: It doesn't fit."]
    expect queue(tab) == ["Brick, for Tea"] and button(tab) is none
    expect house.recommendations() == ["Spare 54", "Block 48", "Spare 54"]
    expect house.sheet(scene.spare).fit.grams == 629_000
  })
}

test "new and edited patterns are left to be approved one by one" with scenarios, test_tabs {
  play(() => {
    scene = open_scene()
    house = scene.house
    (_, leaning) = (house.add("Pairs", "2L 2L"), house.add("Tower", "3L 3L"))
    house.send_back(leaning, "Leans")
    house.lay_out(house.ann, leaning, "3C 3C")
    tab = house.sue.open_tab("/approvals")
    expect queue(tab) == ["Pairs, for Tea", "Tower, for Tea"] and button(tab) is none

    scene.set_industrial_width(1_010)
    if each(true, false) { tab.reload() } else { wait(5s) }
    expect queue(tab).size == 4
    press_and_confirm(tab, 2)
    expect message(tab) == ["2 patterns were approved."]
    expect queue(tab) == ["Pairs, for Tea", "Tower, for Tea"] and button(tab) is none
    expect tab.texts(css(".queue .badge")) == ["Waiting for approval", "Waiting for approval"]
    expect tab.texts(css(".story")).map(story => story.contains("“Leans”")) == [false, true]
  })
}

test "seventy lapsed patterns take three presses" with scenarios, test_tabs {
  set_time_limit(5m)
  play(() => {
    scene = open_scene()
    house = scene.house
    for number in 1..=69 {
      details = CartonDetails { ..tea(), code: "TEA-12-{number}", name: "Tea {number}" }
      carton_id = house.ann.send(Server.cartons.add(details))
      id = house.ann.send(Server.patterns.add(carton_id, described("Block", "4C 4C")))
      house.approve(id, by: scene.admin)
    }

    correct_kind(scene.admin, euro_id, box(1_200, 810, 144, 25))
    tab = house.sue.open_tab("/approvals")
    for (waiting, count, oldest) in [(70, 30, "Tea"), (40, 30, "Tea 30"), (10, 10, "Tea 60")] {
      expect tab.texts(css("nav .badge")) == ["{waiting}"]
        and queue(tab)[0] == "Block, for {oldest}"
      press_and_confirm(tab, count)
      expect message(tab) == ["{count} patterns were approved."]
    }

    expect tab.is_visible("Nothing is waiting for you.") and button(tab) is none
    approvals = scene.sues_approvals()
    expect approvals.size == 70 and Set.of(approvals).size == 70
    listed = house.ann.send(Server.cartons.list(euro_id))
    expect listed.count(line => line.recommended?.fit.cartons() == 48) == 70
  })
}

test "the button's number follows the queue, and leaves out an approval that hasn't lapsed"
    with scenarios, test_tabs {
  play(() => {
    scene = open_scene()
    house = scene.house
    scene.set_industrial_width(1_010)

    // Block has no room for a layer, though its approval stands.
    correct_kind(scene.admin, euro_id, box(1_200, 800, 1_600, 25))
    tab = house.sue.open_tab("/approvals")
    expect queue(tab).size == 3 and button(tab) == "Approve 2 again"
    tab.click("Approve Brick for TEA-12 on Industrial")
    press_and_confirm(tab, 1)
    expect message(tab) == ["1 pattern was approved."] and queue(tab) == ["Block, for Tea"]
  })
}

test "the message stays until it's dismissed, the button is used again or the screen is left"
    with scenarios, test_tabs {
  play(() => {
    scene = open_scene()
    scene.set_industrial_width(1_010)
    tab = scene.house.sue.open_tab("/approvals")
    press_and_confirm(tab, 2)
    correct_kind(scene.admin, euro_id, box(1_200, 810, 144, 25))
    wait(11m)
    tab.click("Approve 1 again")
    tab.click("Cancel")
    expect message(tab) == ["2 patterns were approved."]
    ending = each("dismiss", "use", "leave")
    match ending {
      "dismiss" => tab.click("Dismiss")
      "use" => {
        tab.set_network(:late_request(2s))
        press_and_confirm(tab, 1)
      }
      else => {
        tab.click("History")
        tab.back()
      }
    }

    expect message(tab).is_empty() and queue(tab) == ["Block, for Tea"]
    wait(5s)
    expect message(tab).first()
      == if ending == "use" { some("1 pattern was approved.") } else { none }
  })
}

test "the button and its message fit a phone, with the longest words that can be saved"
    with scenarios, test_tabs {
  set_time_limit(2m)
  play(() => {
    scene = open_scene()
    house = scene.house
    correct_kind(scene.admin, industrial_id, industrial().measurements, name: "W".repeat(30))
    carton_id = house.ann.send(Server.cartons.add(CartonDetails { ..tea(), code: "W".repeat(30) }))
    details = described("W".repeat(80), "3L 3L 4C", kind_id: industrial_id)
    house.approve(house.ann.send(Server.patterns.add(carton_id, details)))
    scene.set_industrial_width(990)

    tab = house.sue.open_tab("/approvals")
    tab.resize(320, 640)
    expect not tab.overflows_horizontally(css("html"))
    press_and_confirm(tab, 1)
    expect message(tab).size == 3 and not tab.overflows_horizontally(css("html"))
    expect not tab.overflows_horizontally(css(".report"))
    tab.click("Dismiss")
    expect message(tab).is_empty()
  })
}

// ## While the book changes

test "a pattern that has been redrawn since the look is refused once, however much later"
    with scenarios, test_tabs {
  play(() => {
    scene = open_scene()
    house = scene.house
    remeasure(house.ann, house.carton_id, box(400, 300, 250, 11))
    tab = house.sue.open_tab("/approvals")
    timing = each("before the press", "during the question", "on the way")
    if timing == "before the press" {
      scene.set_industrial_width(1_010)
      wait(11m)
    }

    tab.click("Approve 3 again")
    if timing == "during the question" {
      scene.set_industrial_width(1_010)
      wait(5s)
    }

    if timing == "on the way" { tab.set_network(:late_request(2s)) }
    tab.click("Approve again")
    if timing == "on the way" { scene.set_industrial_width(1_010) }
    wait(5s)
    why = "The pallet has changed since you looked. Check the pattern again."
    expect message(tab) == [
      "1 pattern was approved. 2 weren't:",
      "Brick, for TEA-12 on Industrial: {why}",
      "Spare, for TEA-12 on Industrial: {why}",
    ]

    expect scene.sues_approvals() == ["sue approved Block, for Tea on Euro"]
    tab.set_network(:ok)
    tab.click("Approve Brick for TEA-12 on Industrial")
    press_and_confirm(tab, 1)
    expect message(tab) == ["1 pattern was approved."] and queue(tab).is_empty()
  })
}

test "a press that approves nothing still counts as the one refusal" with scenarios, test_tabs {
  play(() => {
    scene = open_scene()
    scene.set_industrial_width(1_010)
    tab = scene.house.sue.open_tab("/approvals")
    set_limits(scene.admin, TowerLimits { max_height: 2_400, max_weight: 1_000 })
    wait(5s)
    press_and_confirm(tab, 2)
    expect message(tab)[..2] == [
      "0 patterns were approved. 2 weren't:",
      "Brick, for TEA-12 on Industrial: "
        + "The tower's limits have changed since you looked. Check the pattern again.",
    ]

    press_and_confirm(tab, 2)
    expect message(tab) == ["2 patterns were approved."]
  })
}

test "a pattern that lapses or comes to fit during the question isn't approved with the others"
    with scenarios, test_tabs {
  play(() => {
    scene = open_scene()
    correct_kind(scene.admin, euro_id, box(1_200, 790, 144, 25))
    was_shown = each(true, false)
    if not was_shown { correct_kind(scene.admin, euro_id, euro().measurements) }
    scene.set_industrial_width(1_010)
    tab = scene.house.sue.open_tab("/approvals")
    tab.click("Approve 2 again")
    correct_kind(scene.admin, euro_id, box(1_200, 810, 144, 25))
    wait(5s)
    expect tab.has_text(css("dialog"), "Approve 2 patterns again?")
    tab.click("Approve again")
    expect queue(tab) == ["Block, for Tea"] and button(tab) == "Approve 1 again"
    expect message(tab).any(line => line.starts_with("Block")) == was_shown
    expect scene.sues_approvals().size == 2
  })
}

test "a pattern that comes to overhang and is retired during the question is named as retired"
    with scenarios, test_tabs {
  play(() => {
    ((house, _, _), admin) = (open_with_two_kinds(), signed_in("admin"))
    remeasure(house.ann, house.carton_id, box(400, 300, 250, 11))
    tab = house.sue.open_tab("/approvals")
    tab.click("Approve 2 again")
    correct_kind(admin, industrial_id, box(1_200, 990, 162, 35))
    retire_kind(admin, industrial_id)
    wait(5s)
    tab.click("Approve again")
    expect message(tab) == [
      "1 pattern was approved. 1 wasn't:",
      "Brick, for TEA-12 on Industrial: Industrial has been retired.",
    ]
  })
}

test "patterns that leave the queue as the call is on its way are named, though the button has gone"
    with scenarios, test_tabs {
  play(() => {
    scene = open_scene()
    house = scene.house
    scene.set_industrial_width(1_010)
    tab = house.sue.open_tab("/approvals")
    tab.set_network(:late_request(5s))
    press_and_confirm(tab, 2)
    scene.admin.send(Server.patterns.delete(house.look_at(scene.brick)))
    house.approve(scene.spare, by: scene.admin)
    wait(10s)
    expect message(tab) == [
      "0 patterns were approved. 2 weren't:",
      "Brick, for TEA-12 on Industrial: That pattern isn't in the book any more.",
      "Spare, for TEA-12 on Industrial: It's already approved.",
    ]

    expect house.sheet(scene.spare).status is :approved("Admin", _)
  })
}

test "the question is taken back, with a notice, if nothing is left to approve"
    with scenarios, test_tabs {
  play(() => {
    scene = open_scene()
    scene.set_industrial_width(1_010)
    tab = scene.house.sue.open_tab("/approvals")
    tab.click("Approve 2 again")
    retire_kind(scene.admin, industrial_id)
    wait(5s)
    expect tab.is_visible("This page changed before you could answer “Approve 2 patterns again?”")
    expect not tab.is_visible("Approve again") and scene.sues_approvals().is_empty()
  })
}

test "if the reply is lost, each pattern is approved once and the message is still right"
    with scenarios, test_tabs {
  play(() => {
    scene = open_scene()
    scene.set_industrial_width(1_010)
    tab = scene.house.sue.open_tab("/approvals")
    tab.click("Approve 2 again")
    tab.set_network(:lost_reply(1))
    tab.click("Approve again")
    wait(20s)
    expect message(tab) == ["2 patterns were approved."] and scene.sues_approvals().size == 2
  })
}

test "a double click on the answer doesn't approve the next screenful, or a new pattern"
    with scenarios, test_tabs {
  set_time_limit(2m)
  play(() => {
    scene = open_scene()
    house = scene.house
    for number in 1..=30 { house.approve(house.add("No. {number}", "1L")) }
    _ = house.add("New", "1L")
    correct_kind(scene.admin, euro_id, box(1_200, 810, 144, 25))
    tab = house.sue.open_tab("/approvals")
    tab.click("Approve 30 again")
    tab.double_click("Approve again")
    wait(5s)
    expect queue(tab) == ["No. 30, for Tea", "New, for Tea"]
  })
}

test "the approvals are each saved once, even if the server crashes or its disk fails"
    with scenarios {
  set_time_limit(2m)
  play(() => {
    scene = open_scene()
    scene.set_industrial_width(1_010)
    sue = scene.house.sue.with_header("idempotency-key", "first-press")
    approving = Server.approvals.approve_again(scene.look_at([scene.brick, scene.spare]))
    _ = simulate(() => sue.post_call(approving))
    expect sue.send(approving) == [Outcome.approved, :approved]
    expect scene.sues_approvals().size == 2
  })
}
