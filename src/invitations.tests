// What becomes of an invitation when its sender is disabled or demoted.
import test_tabs { BrowserTab, css }
import server/scenarios { TestClient, anonymous, checkpoint, consistently, kill, start, wait }
import ./account
import ./helpers/accounts { follow_link, id_of, invited, send_invitation, signed_in }
import ./main { play, race }
import ./people
import ./reset
import ./roles { Role }

fn accounts(tab: BrowserTab) -> List<Text> { tab.texts(css(".list small")) }

test "disabling an admin ends their invitations for good, and no others" with scenarios, test_tabs {
  play(() => {
    (bob, sue) = (invited("bob", :admin), invited("sue", :supervisor))
    roberts = send_invitation(bob, "robert", :admin)
    expect follow_link(send_invitation(bob, "cy"))
    dees = send_invitation(sue, "dee")
    kill()
    start([])

    office = signed_in("admin").open_tab("/people")
    office.click("Disable bob@example.com")
    expect not follow_link(roberts)
    expect accounts(office) == [
      "admin@example.com",
      "bob@example.com, disabled",
      "sue@example.com",
      "cy@example.com",
      "dee@example.com, invited by sue",
    ]

    wait(11m)  // An address gets at most one link every ten minutes.
    since = checkpoint()
    anonymous().send(Server.reset.send_link("robert@example.com"))
    expect consistently(20s, () => since.outgoing_calls("MAIL").is_empty())
    expect signed_in("cy").send(Server.account.my_name()) == "cy" and follow_link(dees)

    office.click("Enable bob@example.com")
    expect not follow_link(roberts)
  })
}

test "demoting someone ends the invitations that they sent last, and promoting them ends none"
    with scenarios, test_tabs {
  play(() => {
    (sue, admin) = (invited("sue", :supervisor), signed_in("admin"))
    (dees, _) = (send_invitation(sue, "dee"), send_invitation(sue, "eve"))
    eves = send_invitation(admin, "eve")
    office = admin.open_tab("/people")
    role = each(Role.packer, Role.admin)
    office.click("Make sue@example.com {role.name}")
    expect follow_link(dees) == (role is :admin) and follow_link(eves)
    if role is :packer { expect follow_link(send_invitation(admin, "dee")) }
  })
}

test "People says who sent each invitation last, on a phone too" with scenarios, test_tabs {
  set_time_limit(2m)
  play(() => {
    (bob, sue) = (invited("bob", :admin), invited("sue", :supervisor))
    _ = (
      send_invitation(bob, "robert", :admin),
      send_invitation(bob, "dee"),
      send_invitation(sue, "dee"),
    )
    tab = sue.open_tab("/people")
    expect accounts(tab) == [
      "admin@example.com",
      "bob@example.com",
      "sue@example.com",
      "robert@example.com, invited by bob",
      "dee@example.com, invited by sue",
    ]

    tab.resize(390, 700)
    expect not tab.overflows_horizontally(css(".list li:last-child small"))
  })
}

test "a supervisor deletes an invitation on People, which ends its link" with scenarios, test_tabs {
  play(() => {
    sue = invited("sue", :supervisor)
    dees = send_invitation(sue, "dee")
    tab = sue.open_tab("/people")
    tab.click("Delete dee@example.com")
    expect accounts(tab) == ["admin@example.com", "sue@example.com"] and not follow_link(dees)
  })
}

// ## Any order of events

// Bob starts as an admin and Sue as a supervisor. The other two have to be invited.
type Name = bob | sue | cy | dee
type Sender = first_admin | member(Name)

type Step =
  | invite(by: Sender, Name, Role)
  | accept(Name)
  | set_role(Name, Role)
  | disable(Name)
  | enable(Name)
  | withdraw(Name)
  | restart

type Steps = List<Step> where 15 <= it.size <= 25

// `sender` is none once they've accepted. `link` is their one code that should work, if any.
data Account { role: Role, is_disabled: Bool = false, sender: Sender? = none, link: Text? = none }

// `mailed` has every code that was ever sent.
data Roster { accounts: Map<Name, Account>, mailed: List<(Name, Text)> = [] }

fn Roster.may_invite(self, sender: Sender) -> Bool {
  :member(name) = sender else return true
  @accounts.get(name) is some(it) and it.sender is none and not it.is_disabled
}

fn Roster.end_invitations_from(edit self, name: Name) {
  @accounts.retain((_, it) => it.sender != Sender.member(name))
}

// Whether a sender may invite someone is left to people.tests. The first admin does all the rest.
fn Roster.take_step(edit self, admin: TestClient, step: Step) {
  match step {
    :invite(sender, name, role) => if @may_invite(sender) {
      client = if sender is :member(it) { signed_in(it.name) } else { copy admin }
      code = send_invitation(client, name.name, role) catch _ { return }
      @accounts[name] = Account { role, sender, link: code }
      @mailed.push((name, code))
    }
    :accept(name) => for (_, code) in @mailed.filter(it => it.0 == name) {
      should_work = @accounts.get(name)?.link == code
      expect follow_link(code) == should_work
      if should_work { @accounts[name] = Account { role: @accounts[name].role } }
    }
    :set_role(name, role) => if @accounts.has(name) {
      admin.send(Server.people.set_role(id_of(admin, name.name), role))
      if role.rank() < @accounts[name].role.rank() { @end_invitations_from(name) }
      @accounts[name].role = role
    }
    :disable(name) => if @accounts.has(name) {
      admin.send(Server.people.set_disabled(id_of(admin, name.name), true))
      @accounts[name] = Account { ..@accounts[name], is_disabled: true, link: none }
      @end_invitations_from(name)
    }
    :enable(name) => if @accounts.has(name) {
      admin.send(Server.people.set_disabled(id_of(admin, name.name), false))
      @accounts[name].is_disabled = false
    }
    :withdraw(name) => if @accounts.get(name)?.sender is not none {
      admin.send(Server.people.withdraw(id_of(admin, name.name)))
      _ = @accounts.swap_remove(name)
    }
    :restart => {
      kill()
      start([])
    }
  }
}

test "a link works just until it's used, replaced or deleted, or its sender is disabled or demoted" (
  steps: Steps,
) with scenarios {
  set_time_limit(5m)
  play(() => {
    admin = signed_in("admin")
    var roster = Roster { accounts: Map() }
    opening: List<Step> = [
      :invite(:first_admin, :bob, :admin), :accept(:bob),
      :invite(:first_admin, :sue, :supervisor), :accept(:sue),
      :invite(:member(:bob), :cy, :admin), :invite(:member(:sue), :dee, :packer),
    ]

    for step in opening + steps + Name.all.map(name => Step.accept(name)) {
      roster.take_step(admin, step)
      listed = admin.send(Server.people.list())[1..].map(it => (copy it.name, it.is_invited))
      expected = roster.accounts.map((name, it) => (Text(name.name), it.sender is not none))
      expect listed.sorted() == expected.sorted()
    }
  })
}

test "a sender who's disabled or demoted as they invite leaves no invitation" with scenarios {
  play(() => {
    (bob, admin) = (invited("bob", :admin), signed_in("admin"))
    bob_id = id_of(admin, "bob")
    racing = [
      bob.new_call(Server.people.invite("robert", "robert@example.com", :packer)),
      each(
        admin.new_call(Server.people.set_disabled(bob_id, true)),
        admin.new_call(Server.people.set_role(bob_id, :packer)),
      ),
    ]

    statuses = race(2, i => racing[i].send().status())
    expect statuses[1] == 200 and admin.send(Server.people.list()).size == 2
  })
}
