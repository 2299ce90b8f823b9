// What becomes of an invitation when its sender is disabled or demoted.
import test_tabs { BrowserTab, css }
import server/scenarios { TestClient, anonymous, checkpoint, consistently, kill, start, wait }
import ./account { mailed_code, signed_in }
import ./main { play }
import ./people
import ./people { invited }
import ./reset
import ./roles { Role }

// Returns the code in the link that's mailed.
fn invite(sender: TestClient, name: Str, role: Role = :packer) -> Text {
  since = checkpoint()
  sender.send(Server.people.invite(name, "{name}@example.com", role))
  mailed_code(name, since)
}

fn follow_link(code: Str) -> Bool {
  anonymous().post_call(Server.reset.set_password(code, "a-password")).status() == 200
}

fn accounts(tab: BrowserTab) -> List<Text> { tab.texts(css(".list small")) }

test "disabling an admin ends their invitations for good, and no others" with scenarios, test_tabs {
  play(() => {
    ((bob, _), (sue, _)) = (invited("bob", :admin), invited("sue", :supervisor))
    roberts = invite(bob, "robert", :admin)
    expect follow_link(invite(bob, "cy"))
    dees = invite(sue, "dee")
    kill()
    start([])

    office = signed_in("admin").open_tab("/people")
    office.click("Disable bob@example.com")
    expect not follow_link(roberts)
    expect accounts(office) == [
      "admin@example.com",
      "bob@example.com, disabled",
      "sue@example.com",
      "cy@example.com",
      "dee@example.com, invited by sue",
    ]

    wait(11m)  // An address gets at most one link every ten minutes.
    since = checkpoint()
    anonymous().send(Server.reset.send_link("robert@example.com"))
    expect consistently(20s, () => since.outgoing_calls("MAIL").is_empty())
    expect signed_in("cy").send(Server.account.my_name()) == "cy" and follow_link(dees)

    office.click("Enable bob@example.com")
    expect not follow_link(roberts)
  })
}

test "demoting someone ends the invitations that they sent last, and promoting them ends none"
    with scenarios, test_tabs {
  play(() => {
    ((sue, _), admin) = (invited("sue", :supervisor), signed_in("admin"))
    (dees, _) = (invite(sue, "dee"), invite(sue, "eve"))
    eves = invite(admin, "eve")
    office = admin.open_tab("/people")
    role = each(Role.packer, Role.admin)
    office.click("Make sue@example.com {role.name}")
    expect follow_link(dees) == (role is :admin) and follow_link(eves)
    if role is :packer { expect follow_link(invite(admin, "dee")) }
  })
}

test "People says who sent each invitation last" with scenarios, test_tabs {
  play(() => {
    ((bob, _), (sue, _)) = (invited("bob", :admin), invited("sue", :supervisor))
    _ = (invite(bob, "robert", :admin), invite(bob, "dee"), invite(sue, "dee"))
    expect accounts(sue.open_tab("/people")) == [
      "admin@example.com",
      "bob@example.com",
      "sue@example.com",
      "robert@example.com, invited by bob",
      "dee@example.com, invited by sue",
    ]
  })
}
