// The server can only compare the revisions that a page sends, and a page that follows changes has
// the newest, whether or not anyone has read them. So this goes through the page.
import test_tabs { BrowserTab, css, wait }
import server/scenarios
import ../share/samples { box }
import ./cartons { CartonDetails }
import ./helpers/accounts { id_of, sign_in_by_form, signed_in }
import ./helpers/model { Limit, Pack }
import ./helpers/warehouse {
  correct_kind, described, euro, industrial, open_warehouse, remeasure, retire_kind, set_limits,
  tomatoes,
}
import ./history
import ./kinds { KindDetails }
import ./main { play }
import ./patterns
import ./people

// There are two cartons, and each has one pattern. It's the first that gets corrected.
type Carton = tomatoes | beans
type Button = approve | send_back
type Step = correct(Pack) | set_limits(Limit) | press(Carton, Button) | walk_away

// What the supervisor knows of a pattern, since they last pressed one of its buttons.
type Look = not_shown | up_to_date | out_of_date

fn Button.label(self, carton: Carton) -> Text {
  "{if self is :approve { "Approve" } else { "Send back" }} Block for {carton.name} on Euro"
}

fn press(tab: BrowserTab, carton: Carton, button: Button) {
  tab.click(button.label(carton))
  if button is :approve { return }
  tab.type("What's wrong with it?", "It leans.")
  tab.click("Send it back")
  if tab.is_visible("Cancel") { tab.click("Cancel") }
}

test "a press in the queue is refused exactly when there's a change that hasn't been pointed out"
    with scenarios, test_tabs {
  set_time_limit(5m)

  // A long carton or a low limit takes the pattern out of the queue, and a usual one puts it back.
  var steps: List<Step> = [
    each(:correct(:usual), :correct(:heavy), :correct(:long), :set_limits(:low)),
    each(:correct(:usual), :correct(:heavy), :set_limits(:usual)),
  ]

  if each(false, true) { steps.extend([:walk_away, :press(:beans, :approve)]) }
  choice = each(Button.approve, Button.send_back)
  steps.extend([:press(:tomatoes, choice), :press(:tomatoes, choice)])

  // An approved pattern comes back to the queue after a correction.
  steps.extend([:correct(:heavy), :press(:tomatoes, :approve)])
  play(() => {
    house = open_warehouse()
    ids = Carton.all.map(carton => {
      details = CartonDetails { ..tomatoes(), code: carton.name }
      carton_id = house.ann.send(Server.cartons.add(details))
      house.ann.send(Server.patterns.add(carton_id, described("Block", "4C 4C")))
    })

    tab = house.sue.open_tab("/approvals")
    var looks = List.filled(ids.size, Look.up_to_date)
    for step in steps {
      before = ids.map(id => house.sheet(id))
      match step {
        :correct(pack) => remeasure(house.ann, before[0].carton_id, pack.measurements)
        :set_limits(limit) => set_limits(house.sue, limit.limits)
        :walk_away => scenarios.wait(11m, jumps: 1)
        :press(carton, button) => if tab.is_visible(button.label(carton)) {
          at = Int(carton)
          press(tab, carton, button)
          is_saved = house.sheet(ids[at]).status != before[at].status
          expect is_saved == (looks[at] is :up_to_date)
          looks[at] = :not_shown
        }
      }

      wait(2s)
      for at, carton in Carton.all {
        if looks[at] is :not_shown {
          if tab.is_visible(Button.send_back.label(carton)) { looks[at] = :up_to_date }
        } else if house.sheet(ids[at]) != before[at] {
          looks[at] = :out_of_date
        }
      }
    }
  })
}

// ## Every decision, whatever happens first

// The last two are about Industrial, and the others about the carton or its pattern.
table Verdict    | buttons: List<Text> {
  approve        | ["Approve Block for TOM-12 on Euro"]
  delete_pattern | ["Delete pattern", "Delete"]
  delete_carton  | ["Delete carton", "Delete"]
  retire         | ["Retire kind"]
  bring_back     | ["Bring back Industrial"]
}

// How a correction reaches the open screen. With the last two, it comes in the answer to a call.
type Arrival = no_correction | live | on_signing_in | on_saving_limits

// What the supervisor does before they decide. All but the first two are on Tower.
type Detour = nothing | walk_away | walk_away_and_decide | turn_the_page | press_tower

fn check_decision(verdict: Verdict, arrival: Arrival, detour: Detour) {
  (house, admin) = (open_warehouse(), signed_in("admin"))
  block = house.add("Block", "4C 4C")
  kind_id = admin.send(Server.kinds.add(industrial()))
  if verdict is :bring_back {
    retire_kind(admin, kind_id)
    for number in 1..=(if detour is :turn_the_page { 25 } else { 1 }) {
      spare = KindDetails { ..euro(), name: "Spare {number}" }
      retire_kind(admin, admin.send(Server.kinds.add(spare)))
    }
  }

  tab = house.sue.open_tab(match verdict {
    :approve | :delete_pattern => "/patterns/{block}"
    :delete_carton => "/cartons/{house.carton_id}"
    :retire => "/tower/kinds/{kind_id}/retire"
    :bring_back => "/tower"
  })

  if arrival is :on_signing_in {
    for is_disabled in [true, false] {
      admin.send(Server.people.set_disabled(id_of(admin, "sue"), is_disabled))
      wait(1m)
    }
  }

  if arrival is :on_saving_limits {
    tab.type("Height limit (mm)", "1900")
    tab.set_network(:late_request(2s))
    tab.click("Save limits")
  }

  if arrival is not :no_correction {
    if verdict is :retire | :bring_back {
      correct_kind(admin, kind_id, box(1_200, 1_000, 100, 20))
    } else {
      remeasure(house.ann, house.carton_id, box(400, 300, 250, 25))
    }
  }

  if arrival is :on_signing_in { sign_in_by_form(tab, "sue", "a-password") }
  wait(5s)
  if arrival is :on_saving_limits { tab.set_network(:ok) }
  if detour is :walk_away | :walk_away_and_decide { scenarios.wait(11m, jumps: 1) }
  match detour {
    :nothing | :walk_away => {}
    :walk_away_and_decide => tab.click("Bring back Spare 1")
    :turn_the_page => for page in ["Page 2", "Page 1"] { tab.click(page) }
    :press_tower => tab.click(css("nav a", text: "Tower"))
  }

  presses = if arrival is :no_correction { 1 } else { 2 }
  recorded = admin.send(Server.history.page(none, none, 1))
  for count in 1..=presses {
    wait(1s)
    for button in verdict.buttons { tab.click(button) }
    is_saved = admin.send(Server.history.page(none, none, 1)) != recorded
    expect is_saved == (count == presses)
  }
}

test "each decision is refused once after a correction, however that came and however much later"
    with scenarios, test_tabs {
  set_time_limit(5m)
  verdict = Verdict.all[each(0..Verdict.all.size)]
  arrival = each(Arrival.no_correction, Arrival.live, Arrival.on_signing_in)
  detour = each(Detour.nothing, Detour.walk_away)
  play(() => check_decision(verdict, arrival, detour))
}

test "Bring back is refused once after a correction, whatever else is done on Tower"
    with scenarios, test_tabs {
  set_time_limit(5m)
  arrival = Arrival.all[each(0..Arrival.all.size)]
  detour = Detour.all[each(0..Detour.all.size)]
  play(() => check_decision(:bring_back, arrival, detour))
}

test "pressing Approvals while it's open isn't a new look, but coming back to it is"
    with scenarios, test_tabs {
  play(() => {
    house = open_warehouse()
    id = house.add("Block", "4C 4C")
    tab = house.sue.open_tab("/approvals")
    remeasure(house.ann, house.carton_id, box(400, 300, 250, 25))
    wait(5s)
    leaves = each(false, true)
    if leaves { tab.click("History") }
    tab.click(css("nav [href='/approvals']"))
    tab.click("Approve Block for TOM-12 on Euro")
    expect (house.sheet(id).status is :approved(_, _)) == leaves
  })
}

test "a correction that overtakes Bring back refuses just that press" with scenarios, test_tabs {
  play(() => {
    (house, admin) = (open_warehouse(), signed_in("admin"))
    id = admin.send(Server.kinds.add(industrial()))
    retire_kind(admin, id)
    tab = house.sue.open_tab("/tower")
    tab.set_network(:late_request(2s))
    tab.click("Bring back Industrial")
    correct_kind(admin, id, box(1_200, 1_000, 100, 20))
    wait(10s)
    expect admin.send(Server.kinds.get(id)).is_retired
    tab.click("Bring back Industrial")
    wait(10s)
    expect not admin.send(Server.kinds.get(id)).is_retired
  })
}

test "Bring back is refused once if the kind was retired while Tower was open"
    with scenarios, test_tabs {
  play(() => {
    (house, admin) = (open_warehouse(), signed_in("admin"))
    id = admin.send(Server.kinds.add(industrial()))
    was_brought_back_here = each(false, true)
    if was_brought_back_here { retire_kind(admin, id) }
    tab = house.sue.open_tab("/tower")

    // The reply is lost, so the kind is retired again by the time that her press is answered.
    if was_brought_back_here {
      tab.set_network(:lost_reply(1))
      tab.click("Bring back Industrial")
      expect not admin.send(Server.kinds.get(id)).is_retired
    }

    retire_kind(admin, id)
    wait(1m)
    for is_refused in [true, false] {
      tab.click("Bring back Industrial")
      expect admin.send(Server.kinds.get(id)).is_retired == is_refused
      wait(1s)
    }
  })
}

test "a page that's reloaded before a decision is answered doesn't go on doubting that it was saved"
    with scenarios, test_tabs {
  play(() => {
    house = open_warehouse()
    id = house.add("Block", "4C 4C")
    tab = house.sue.open_tab("/patterns/{id}")
    tab.set_network(:lost_reply(1))
    if each(Button.approve, Button.send_back) is :approve {
      tab.click("Approve Block for TOM-12 on Euro")
    } else {
      tab.click("Send back Block for TOM-12 on Euro")
      tab.type("What's wrong with it?", "It leans.")
      tab.click("Send it back")
    }

    tab.reload()
    wait(1m)
    expect house.sheet(id).status is not :waiting
    expect not tab.has_text(css("body"), "Your last change may not have been saved")
  })
}
