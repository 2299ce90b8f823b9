// Approving a screenful of lapsed patterns again in one go.
import calls { Edit, Seen }
import server/scenarios { TestClient }
import ../share/stacking { TowerLimits, box }
import ./account { signed_in }
import ./approvals { Outcome }
import ./cartons { CartonDetails, remeasure, tea }
import ./kinds { correct_kind, euro, industrial, retire_kind }
import ./limits { set_limits }
import ./main { play }
import ./patterns { Warehouse, described, open_warehouse }
import ./two_kinds { euro_id, industrial_id }
import ./sheets
import ./history

// The admin has approved three patterns for tea. Block holds 48 on Euro, and on Industrial, Brick
// holds 60 and Spare holds 54.
data Scene { house: Warehouse, admin: TestClient, block: Text, brick: Text, spare: Text }

fn open_scene() -> Scene {
  (house, admin) = (open_warehouse(tea()), signed_in("admin"))
  _ = admin.send(Server.kinds.add(industrial()))
  block = house.add("Block", "4C 4C")
  brick = house.add("Brick", "3L 3L 4C", kind_id: industrial_id)
  spare = house.add("Spare", "3L 3L 3L", kind_id: industrial_id)
  for id in [block, brick, spare] { admin.send(Server.approvals.approve(house.look_at(id))) }

  Scene { house, admin, block, brick, spare }
}

fn Scene.set_industrial_width(self, width: Int) {
  correct_kind(@admin, industrial_id, box(1_200, width, 162, 35))
}

fn Scene.look_at(self, ids: [Text]) -> Seen<List<sheets.Versions>> {
  Seen.of(ids.map(id => @house.sheet(id).versions))
}

fn Scene.approve_again(self, ids: [Text]) -> List<Outcome> {
  @house.sue.send(Server.approvals.approve_again(@look_at(ids)))
}

// Sue's entries in the history that tell of an approval, oldest first.
fn Scene.sues_approvals(self) -> List<Text> {
  var lines = List<Text>(), before: Text? = none
  loop {
    page = @admin.send(Server.history.page(none, before, 50))
    lines.extend(page.lines.map(line => copy line.text))
    if page.next is none { break }
    before = page.next
  }

  lines.filter(line => line.starts_with("sue approved")).reversed()
}

test "whatever is sent, only lapsed patterns that fit are approved, and each just once"
    with scenarios {
  play(() => {
    scene = open_scene()
    house = scene.house
    others = ["New", "Leaning", "Reworked"].map(name => house.add(name, "3L 3L"))
    for id in others[1..] { house.send_back(id, "Leans") }
    house.lay_out(house.ann, others[2], "3C 3C")
    scene.set_industrial_width(990)

    left = others + [scene.block, scene.brick]
    as_they_were = left.map(id => house.sheet(id))
    outcomes = scene.approve_again(left + [scene.spare, scene.spare])
    expect outcomes[..4].all(it => it is :changed(_))
    expect outcomes[4..] == [Outcome.does_not_fit, :approved, :changed("It's already approved.")]
    expect house.sheet(scene.spare).status is :approved("sue", _)
    expect scene.sues_approvals() == ["sue approved Spare, for Tea on Industrial"]
    for i, id in left {
      sheet = house.sheet(id)
      expect (sheet.status, sheet.versions) == (as_they_were[i].status, as_they_were[i].versions)
    }
  })
}

test "a packer who sends what the button would is refused" with scenarios {
  play(() => {
    scene = open_scene()
    scene.set_industrial_width(1_010)
    ids = [scene.brick, scene.spare]
    recorded = scene.admin.send(Server.history.page(none, none, 50))
    expect scene.house.ann.send(Server.approvals.approve_again(scene.look_at(ids))) fails e
      and e.kind is :forbidden
    expect ids.all(id => scene.house.sheet(id).status is :lapsed("Admin", _, _, _))
    expect scene.admin.send(Server.history.page(none, none, 50)) == recorded
  })
}

test "a pattern that has changed since the look is refused, and doesn't hold up the next"
    with scenarios {
  play(() => {
    scene = open_scene()
    (house, admin, id) = (scene.house, scene.admin, scene.block)
    remeasure(house.ann, house.carton_id, box(400, 300, 250, 11))
    shown = scene.look_at([id, scene.spare])
    expected: Outcome = match each(0..7) {
      0 => {
        correct_kind(admin, euro_id, box(1_200, 800, 144, 26))
        correct_kind(admin, euro_id, euro().measurements)
        :changed("The pallet has changed since you looked. Check the pattern again.")
      }
      1 => {
        correct_kind(admin, euro_id, box(1_200, 799, 144, 25))
        :does_not_fit
      }
      2 => {
        retire_kind(admin, euro_id)
        :changed("Euro has been retired.")
      }
      3 => {
        house.lay_out(admin, id, "3L 3L")
        :changed("Someone has edited it or sent it back since you looked.")
      }
      4 => {
        admin.send(Server.approvals.send_back(house.look_at(id), "Leans"))
        :changed("Someone has edited it or sent it back since you looked.")
      }
      5 => {
        admin.send(Server.approvals.approve(house.look_at(id)))
        :changed("It's already approved.")
      }
      else => {
        admin.send(Server.patterns.delete(house.look_at(id)))
        :changed("That pattern isn't in the book any more.")
      }
    }

    expect house.sue.send(Server.approvals.approve_again(shown)) == [expected, :approved]
    expect scene.sues_approvals() == ["sue approved Spare, for Tea on Industrial"]
  })
}

test "a call may have as many patterns as the queue shows, and no more" with scenarios {
  play(() => {
    scene = open_scene()
    scene.set_industrial_width(1_010)
    expect scene.approve_again([]).is_empty()
    expect scene.approve_again(List.filled(31, scene.brick)) fails e
      and e.message == "That's more patterns than the queue shows at once."
    expect scene.approve_again(List.filled(30, scene.brick))[0] is :approved
  })
}
