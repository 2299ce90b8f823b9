import test_tabs { css, open_tab }
import server/scenarios { Reply, anonymous, checkpoint, consistently }
import ./helpers/accounts { invited, sign_in_by_form }
import ./main { play }

fn post_join(name: Str, code: Text?) -> Reply {
  anonymous().post_call(Server.account.join(name, "{name}@example.com", "a-password", code))
}

test "signing in takes the right password, which its owner can change" with scenarios, test_tabs {
  play(() => {
    (_, tab) = (invited("ann"), open_tab("/"))
    sign_in_by_form(tab, "ann", "a-wrong-one")
    expect tab.is_visible("Those details don't match an account.")
    sign_in_by_form(tab, "ann", "a-password")
    tab.visit("/account")
    tab.type("Current password", "a-password")
    tab.type("New password", "another-password")
    tab.click("Change password")
    expect tab.is_visible("Your password has been changed.")
  })
}

test "a visitor is told to ask for an invitation, and is offered no account"
    with scenarios, test_tabs {
  play(() => {
    tab = open_tab("/")
    expect tab.is_visible("New here? Ask a supervisor to invite you.")
    expect tab.texts(css("button, a")) == ["Sign in", "Forgot your password?"]
  })
}

test "a call to join makes no account, even with a code" with scenarios {
  play(() => {
    _ = post_join("ann", none)
    expect post_join("bo", "").contains("You need an invitation to join.")
    expect anonymous().send(Server.account.sign_in("bo@example.com", "a-password")) fails _
  })
}

test "someone who hasn't been invited isn't even mailed a code" with scenarios {
  play(() => {
    since = checkpoint()
    expect post_join("ann", none).contains("You need an invitation to join.")
    expect consistently(20s, () => since.outgoing_calls("MAIL").is_empty())
  })
}
