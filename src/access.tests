import calls { Edit }
import server/access_test { Customer }
import server/scenarios { anonymous, as_user, checkpoint, wait }
import server/two_worlds
import ../share/samples { euro_tower }
import ./account
import ./cartons { CartonDetails }
import ./helpers/accounts { id_of, invited, mailed_code, signed_in }
import ./helpers/warehouse { Warehouse, described, euro, set_limits, set_tower, tomatoes }
import ./kinds { KindDetails }
import ./limits
import ./main { play }
import ./patterns
import ./people
import ./reset

// This fails if a user can see or change what's another's, or use what's only for staff. It finds
// each export by itself. Everyone works on the same book, so its routes are listed as shared.
test "each route keeps users apart" with scenarios {
  set_time_limit(5m)
  access_test.run(play, set_up_users, [
    :shared("/_calls/account/join"),
    :shared("/_calls/reset/*"),
    :shared("/_calls/approvals/*"),
    :shared("/_calls/cartons/*"),
    :shared("/_calls/effects/*"),
    :shared("/_calls/history/*"),
    :shared("/_calls/kinds/*"),
    :shared("/_calls/limits/*"),
    :shared("/_calls/patterns/*"),
    :shared("/_calls/sheets/*"),
  ])
}

// The test above lets a `:shared` route send anything. This one plays a scene twice, changing only
// a secret, and fails if any route then sends an outsider something different.
test "only supervisors can tell what a packer's email address is" with scenarios {
  set_time_limit(5m)
  two_worlds.run(play, worlds => {
    (admin, bo) = (signed_in("admin"), invited("bo"))
    _ = worlds.secretly_either(
      owner: admin,
      outsiders: [bo, anonymous()],
      () => admin.post_call(Server.people.invite("Ann", "ann@example.com", :packer)),
      () => admin.post_call(Server.people.invite("Ann", "amy@example.com", :packer)),
    )

    // The test can't make up these calls' arguments by itself.
    block = described("Block", "4C 4C")
    for outsider in [bo, anonymous()] {
      _ = outsider.post_call(Server.limits.set(Edit.of(none, some(euro_tower().limits()))))
      _ = outsider.post_call(Server.patterns.add("1", block))
      _ = outsider.post_call(Server.patterns.update("1", Edit.of(block, block)))
    }
  })
}

// Ann has done nothing in the test above, so it can't see an address that's shown with her work.
test "a packer can't tell the address of someone who has worked on the book" with scenarios {
  set_time_limit(5m)

  // Outsiders try every word of the scene, and so would sign in with Sue's own password. The test
  // above covers signing in.
  two_worlds.run(play, except: ["POST /_calls/account/sign_in"], worlds => {
    (admin, bo, since) = (signed_in("admin"), invited("bo"), checkpoint())
    _ = worlds.secretly_either(
      owner: admin,
      outsiders: [bo, anonymous()],
      () => admin.post_call(Server.people.invite("Sue", "sue@example.com", :supervisor)),
      () => admin.post_call(Server.people.invite("Sue", "sal@example.com", :supervisor)),
    )

    // Sue signs in at the admin's desk, since `anonymous()` would count as an outsider who knew
    // both her address and her password.
    wait(20s)
    mailbox = if since.outgoing_calls("MAIL sue@example.com").is_empty() { "sal" } else { "sue" }
    desk = signed_in("admin")
    desk.send(Server.reset.set_password(mailed_code(mailbox, since), "her-password"))
    signing_in = Server.account.sign_in("{mailbox}@example.com", "her-password")
    sue = as_user("sue").with_login(desk.post_call(signing_in))
    set_tower(sue, euro_tower())
    house = Warehouse { sue, ann: sue, carton_id: sue.send(Server.cartons.add(tomatoes())) }
    (block, brick) = (house.add("Block", "4C 4C"), house.add("Brick", "3L 4C"))
    house.approve(block)
    house.send_back(brick, "It leans.")

    // Each of these is refused, and the refusal mustn't tell either.
    details = described("Block", "4C 4C")
    for outsider in [bo, anonymous()] {
      _ = outsider.post_call(Server.limits.set(Edit.of(none, some(euro_tower().limits()))))
      _ = outsider.post_call(Server.cartons.add(tomatoes()))
      _ = outsider.post_call(Server.patterns.add(house.carton_id, details))
      _ = outsider.post_call(Server.patterns.update(block, Edit.of(details, details)))
      _ = outsider.post_call(Server.patterns.delete(house.look_at(brick)))
    }
  })
}

// List what a lower role may use after `except`, so that a route that's added later is refused too.
const only_for_admins = """
  /_calls/people/* except /_calls/people/list /_calls/people/invite /_calls/people/withdraw
  /_calls/people/set_disabled
  """

const needs_an_account = """
  /_calls/* except /_calls/account/join /_calls/account/sign_in /_calls/reset/* /_calls/session
  /_calls/sign_out
  """

// This is called for each of two users, on one server. If the test can't make an export work, it
// prints a line to add here, and a release waits for that.
fn set_up_users(name: Str) -> Customer {
  (user, signed_out, admin) = (invited(name), invited("old-{name}"), signed_in("admin"))
  expect signed_out.post("/_calls/sign_out", "").status() == 204
  (clerk, leaver) = (invited("clerk-{name}", :supervisor), invited("left-{name}", :supervisor))
  set_limits(admin, euro_tower().limits())
  kind_id = admin.send(Server.kinds.add(KindDetails { ..euro(), name }))
  for spare in 1..=3 {  // The last kind in use can't be retired.
    _ = admin.send(Server.kinds.add(KindDetails { ..euro(), name: "{name} {spare}" }))
  }

  carton_id = user.send(Server.cartons.add(CartonDetails { ..tomatoes(), code: name }))
  _ = user.send(Server.patterns.add(carton_id, described("Brick", "3L 4C", kind_id: kind_id)))
  admin.send(Server.people.set_disabled(id_of(admin, "left-{name}"), true))
  Customer {
    people: [user],
    staff: [copy admin, copy clerk],  // They may see every user's data.
    staff_only: [
      "/_calls/approvals/*", "/_calls/cartons/delete", "/_calls/limits/set",
      "/_calls/effects/*", "/_calls/sheets/queue", "/_calls/people/*",
      "/_calls/kinds/add", "/_calls/kinds/correct", "/_calls/kinds/retire",
      "/_calls/kinds/bring_back",
    ],
    refused: [(signed_out, needs_an_account), (leaver, needs_an_account), (clerk, only_for_admins)],
  }
}
