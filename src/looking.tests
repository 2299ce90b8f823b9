// The server can only compare the revisions that a page sends, and a page that follows changes has
// the newest, whether or not anyone has read them. So this goes through the page.
import test_tabs { BrowserTab, wait }
import server/scenarios
import ./cartons { CartonDetails, remeasure, tomatoes }
import ./limits { set_limits }
import ./main { play }
import ./model { Limit, Pack }
import ./patterns { described, open_warehouse }

// There are two cartons, and each has one pattern. It's the first that gets corrected.
type Carton = tomatoes | beans
type Button = approve | send_back
type Step = correct(Pack) | set_limits(Limit) | press(Carton, Button) | walk_away

// What the supervisor knows of a pattern, since they last pressed one of its buttons.
type Look = not_shown | up_to_date | out_of_date

fn Button.label(self, carton: Carton) -> Text {
  "{if self is :approve { "Approve" } else { "Send back" }} Block for {carton.name} on Euro"
}

fn press(tab: BrowserTab, carton: Carton, button: Button) {
  tab.click(button.label(carton))
  if button is :approve { return }
  tab.type("What's wrong with it?", "It leans.")
  tab.click("Send it back")
  if tab.is_visible("Cancel") { tab.click("Cancel") }
}

test "a press in the queue is refused exactly when there's a change that hasn't been pointed out"
    with scenarios, test_tabs {
  set_time_limit(5m)

  // A long carton or a low limit takes the pattern out of the queue, and a usual one puts it back.
  var steps: List<Step> = [
    each(:correct(:usual), :correct(:heavy), :correct(:long), :set_limits(:low)),
    each(:correct(:usual), :correct(:heavy), :set_limits(:usual)),
  ]

  if each(false, true) { steps.extend([:walk_away, :press(:beans, :approve)]) }
  choice = each(Button.approve, Button.send_back)
  steps.extend([:press(:tomatoes, choice), :press(:tomatoes, choice)])

  // An approved pattern comes back to the queue after a correction.
  steps.extend([:correct(:heavy), :press(:tomatoes, :approve)])
  play(() => {
    house = open_warehouse()
    ids = Carton.all.map(carton => {
      details = CartonDetails { ..tomatoes(), code: carton.name }
      carton_id = house.ann.send(Server.cartons.add(details))
      house.ann.send(Server.patterns.add(carton_id, described("Block", "4C 4C")))
    })

    tab = house.sue.open_tab("/approvals")
    var looks = List.filled(ids.size, Look.up_to_date)
    for step in steps {
      before = ids.map(id => house.sheet(id))
      match step {
        :correct(pack) => remeasure(house.ann, before[0].carton_id, pack.measurements)
        :set_limits(limit) => set_limits(house.sue, limit.tower)
        :walk_away => scenarios.wait(11m, jumps: 1)
        :press(carton, button) => if tab.is_visible(button.label(carton)) {
          at = Int(carton)
          press(tab, carton, button)
          is_saved = house.sheet(ids[at]).status != before[at].status
          expect is_saved == (looks[at] is :up_to_date)
          looks[at] = :not_shown
        }
      }

      wait(2s)
      for at, carton in Carton.all {
        if looks[at] is :not_shown {
          if tab.is_visible(Button.send_back.label(carton)) { looks[at] = :up_to_date }
        } else if house.sheet(ids[at]) != before[at] {
          looks[at] = :out_of_date
        }
      }
    }
  })
}
