import test_tabs { BrowserTab, css }
import server/scenarios { anonymous, checkpoint }
import ./main { play }
import ./people
import ./reset
import ./setup/accounts { id_of, invited, mailed_code, signed_in }
import ./setup/actions { hand_in, hand_over }

test "a director invites a deputy, demotes them, and disables them" with scenarios, test_tabs {
  play(() => {
    (office, since) = (signed_in("admin").open_tab("/account"), checkpoint())
    office.click("People")
    office.type("Their name", "ann")
    office.type("Their email", "ann@example.com")
    office.type("Their role", "director")
    office.click("Invite")
    anonymous().send(Server.reset.set_password(mailed_code("ann", since), "a-password"))

    ann = signed_in("ann")
    expect ann.send(Server.people.list()).size == 2
    office.click("Make ann@example.com lead")
    expect ann.send(Server.people.list()) fails e and e.kind is :forbidden
    office.click("Disable ann@example.com")
    expect ann.send(Server.people.list()) fails e and e.kind is :signed_out
  })
}

test "a lead can't invite anyone, give a role or disable an account" with scenarios {
  play(() => {
    ((ann, _), _) = (invited("ann"), invited("bo"))
    inviting = Server.people.invite("cy", "cy@example.com", each(:lead, :director))
    expect ann.send(inviting) fails e and e.kind is :forbidden
    for person in signed_in("admin").send(Server.people.list()) {
      expect ann.send(Server.people.set_role(person.id, :director)) fails e and e.kind is :forbidden
      expect ann.send(Server.people.set_disabled(person.id, true)) fails e and e.kind is :forbidden
    }
  })
}

test "a director can disable another, even the first, but not themselves" with scenarios {
  play(() => {
    ((ann, ann_id), first) = (invited("ann", :director), signed_in("admin"))
    _ = ann.send(Server.people.set_disabled(id_of(ann, "admin"), true))
    expect first.send(Server.people.list()) fails e and e.kind is :signed_out
    expect ann.send(Server.people.set_disabled(ann_id, true)) fails e and e.kind is :forbidden
  })
}

fn rename_by_form(tab: BrowserTab, email: Str, name: Str) {
  tab.click("Rename {email}")
  tab.type("Name", name)
  tab.click("Change name")
}

test "a director changes anyone's name, even their own, and histories follow"
    with scenarios, test_tabs {
  play(() => {
    (director, (amina, amina_id), (_, kofi_id)) =
      (signed_in("admin"), invited("Amina"), invited("Kofi"))
    id = hand_in(amina, "Ground station", [6, 5], 1.5)
    for lead_id in [kofi_id, amina_id] { hand_over(director, id, lead_id) }

    office = director.open_tab("/account")
    office.click("Change it at People.")
    rename_by_form(office, "amina@example.com", "Amina Diallo")
    rename_by_form(office, "admin@example.com", "Ngozi")
    expect office.has_text(css(".me"), "Ngozi")

    tab = amina.open_tab("/requests/{id}")
    expect tab.texts(css("main > header p")) == ["Waiting Led by Amina Diallo"]
    expect tab.texts(css(".event")) == [
      "Amina Diallo handed it in, at $11m and then $1.5m a year",
      "Ngozi handed it from Amina Diallo to Kofi",
      "Ngozi handed it from Kofi to Amina Diallo",
    ]

    rename_by_form(office, "amina@example.com", "  ")
    expect office.has_text(css("dialog"), "Enter a name")
    expect amina.send(Server.account.me()).name == "Amina Diallo"
  })
}

test "two people may share a name, but a change is only saved over the name that was seen"
    with scenarios {
  play(() => {
    (director, (amina, amina_id), _) = (signed_in("admin"), invited("Amina"), invited("Kofi"))
    _ = director.send(Server.people.rename(amina_id, Edit.of("Amina", "Kofi")))
    expect director.send(Server.people.rename(amina_id, Edit.of("Amina", "Ami"))) fails e
      and e.code == "changed_elsewhere"
    expect director.send(Server.people.rename("nobody", Edit.of("Amina", "Ami"))) fails e
      and e.kind is :not_found
    expect amina.send(Server.account.me()).name == "Kofi"
  })
}

test "a badge doesn't cover the role beside it" with scenarios, test_tabs {
  play(() => {
    director = signed_in("admin")
    director.send(Server.people.invite("Ngozi", "ngozi@example.com", :director))
    if each(true, false) {
      _ = director.send(Server.people.set_disabled(id_of(director, "ngozi"), true))
    }

    tab = director.open_tab("/people")
    tab.resize(each(1280, 800, 390), 800)
    (role, badge) = (tab.bounding_boxes(css(".role"))[1], tab.bounding_box(css("td .badge")))
    expect badge.x >= role.x + role.width + 2.0 or badge.y >= role.y + role.height
    expect not tab.overflows_horizontally(css("td:has(.badge)"))
  })
}
