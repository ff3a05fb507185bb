import test_tabs { css, open_tab }
import server/scenarios { anonymous, checkpoint, wait }
import ./main { play }
import ./people
import ./setup/accounts { invited, joined, sign_in_by_form, signed_in }

test "signing in takes the right password, which its owner can change" with scenarios, test_tabs {
  play(() => {
    (_, tab) = (joined("ann"), open_tab("/"))
    sign_in_by_form(tab, "ann", "a-wrong-one")
    expect tab.is_visible("Those details don't match an account.")
    sign_in_by_form(tab, "ann", "a-password")
    tab.visit("/account")
    tab.type("Current password", "a-password")
    tab.type("New password", "another-password")
    tab.click("Change password")
    expect tab.is_visible("Your password has been changed.")
  })
}

test "a visitor can't create an account, and is told to ask for an invitation"
    with scenarios, test_tabs {
  play(() => {
    tab = open_tab("/")
    expect tab.texts(css(".sign-in :is(button, a)")) == ["Sign in", "Forgot your password?"]
    expect tab.is_visible("New here? Ask the finance director for an invitation.")

    since = checkpoint()
    code = each("", `,"code":""`, `,"code":"123456"`)
    joining = `{"name":"Eve","email":"eve@example.com","password":"a-password"` + code + `}`
    reply = anonymous().post("/_calls/account/join", joining)
    expect reply.status() == 403 and reply.contains("You need an invitation to join.")
    wait(1m)
    expect since.outgoing_calls("MAIL eve@example.com").is_empty()
    expect signed_in("admin").send(Server.people.list()).map(it => it.email)
      == ["admin@example.com"]
    expect anonymous().send(Server.account.sign_in("eve@example.com", "a-password")) fails _
  })
}

test "a lead can't take the director's name, or any other" with scenarios, test_tabs {
  play(() => {
    (amina, amina_id) = invited("Amina")
    borrowed: calls.Edit<UserName> =
      calls.Edit.of("Amina", each("Finance director", "Kofi", "Amina Diallo"))
    expect amina.send(Server.people.rename(amina_id, borrowed)) fails e and e.kind is :forbidden
    expect amina.send(Server.account.me()).name == "Amina"

    tab = amina.open_tab("/account")
    expect tab.is_visible("Your name is Amina.")
      and tab.is_visible("Ask a finance director to change it.")
    expect tab.count(css("input:not([type=password])")) == 0
  })
}
