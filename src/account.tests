import test_tabs { BrowserTab, open_tab }
import server/scenarios { Reply, anonymous, checkpoint, wait }
import ./main { play }
import ./people
import ./setup/accounts { invited, joined, mailed_code, sign_in_by_form, signed_in }

fn post_join(name: Str, code: Text?) -> Reply {
  anonymous().post_call(Server.account.join(name, "{name}@example.com", "a-password", code))
}

pub fn join_by_form(tab: BrowserTab, name: Str) {
  if not anyone_may_join {
    _ = invited(name)
    return sign_in_by_form(tab, name, "a-password")
  }

  tab.click("Create an account")
  tab.type("Email", "{name}@example.com")
  tab.type("Name", name)
  tab.type("Password", "a-password")
  since = checkpoint()
  tab.click("Join")
  tab.type("Code", mailed_code(name, since))
  tab.click("Join")
}

test "signing in takes the right password, which its owner can change" with scenarios, test_tabs {
  play(() => {
    (_, tab) = (joined("ann"), open_tab("/"))
    sign_in_by_form(tab, "ann", "a-wrong-one")
    expect tab.is_visible("Those details don't match an account.")
    sign_in_by_form(tab, "ann", "a-password")
    tab.visit("/account")
    tab.type("Current password", "a-password")
    tab.type("New password", "another-password")
    tab.click("Change password")
    expect tab.is_visible("Your password has been changed.")
  })
}

test "nobody joins without the code that was mailed to their address" with scenarios {
  play(() => {
    since = checkpoint()
    _ = post_join("ann", none)
    code = if anyone_may_join { mailed_code("ann", since) } else { "" }
    refusal = if anyone_may_join { "That code is wrong" } else { "You need an invitation" }
    expect post_join("bo", code).contains(refusal)
    expect anonymous().send(Server.account.sign_in("bo@example.com", "a-password")) fails _
  })
}

test "a visitor can't create an account, and is told to ask for an invitation"
    with scenarios, test_tabs {
  play(() => {
    tab = open_tab("/")
    expect tab.texts(test_tabs.css(".sign-in :is(button, a)"))
      == ["Sign in", "Forgot your password?"]
    expect tab.is_visible("New here? Ask the finance director for an invitation.")

    since = checkpoint()
    joining =
      Server.account.join("Eve", "eve@example.com", "a-password", each(none, some("123456")))
    expect anonymous().send(joining) fails e
      and e.kind is :forbidden
      and e.message == "You need an invitation to join."
    wait(1m)
    expect since.outgoing_calls("MAIL eve@example.com").is_empty()
    expect signed_in("admin").send(Server.people.list()).map(it => it.email)
      == ["admin@example.com"]
    expect anonymous().send(Server.account.sign_in("eve@example.com", "a-password")) fails _
  })
}

test "a lead can't take the director's name, or any other" with scenarios, test_tabs {
  play(() => {
    (amina, amina_id) = invited("Amina")
    borrowed: calls.Edit<UserName> =
      calls.Edit.of("Amina", each("Finance director", "Kofi", "Amina Diallo"))
    expect amina.send(Server.people.rename(amina_id, borrowed)) fails e and e.kind is :forbidden
    expect amina.send(Server.account.me()).name == "Amina"

    tab = amina.open_tab("/account")
    expect tab.is_visible("Your name is Amina.")
      and tab.is_visible("Ask a finance director to change it.")
    expect tab.count(test_tabs.css("input:not([type=password])")) == 0
  })
}
