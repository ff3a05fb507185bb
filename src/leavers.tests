// What becomes of a director's invitations when they're disabled or made a lead.
import test_tabs { css }
import server/scenarios { TestClient, anonymous, checkpoint, wait }
import ./account { mailed_code, signed_in }
import ./main { play }
import ./people { id_of, invited }
import ./reset
import ./roles { Role }
import ./station { old_code, play_before_senders }

with scenarios

// Returns the code in their link.
fn invite(director: TestClient, name: Str, role: Role = :lead) -> Text {
  since = checkpoint()
  director.send(Server.people.invite(name, "{name}@example.com", role))
  mailed_code(name, since)
}

fn joins_by(code: Str) -> Bool {
  anonymous().send(Server.reset.set_password(code, "a-password")) catch _ { return false }
  true
}

fn listed(director: TestClient) -> List<Text> {
  director.send(Server.people.list()).map(person => Text(person.email.cut('@').0)).sorted()
}

// Asks for a forgotten password, and returns the code if one is mailed.
fn forgotten_code(name: Str) -> Text? {
  wait(11m)  // At most one is mailed every ten minutes.
  since = checkpoint()
  anonymous().send(Server.reset.send_link("{name}@example.com"))
  wait(1m)
  if since.outgoing_calls("MAIL {name}@example.com").is_empty() { return none }
  mailed_code(name, since)
}

test "a director who leaves takes their unused invitations with them, for good" with test_tabs {
  play(() => {
    (director, (ngozi, _)) = (signed_in("admin"), invited("ngozi", :director))
    (auditors, tundes) = (invite(ngozi, "auditor", :director), invite(ngozi, "tunde"))
    expect joins_by(invite(ngozi, "zola"))
    siphos = invite(director, "sipho")

    (leave, come_back) = each(
      ("Disable ngozi@example.com", "Enable ngozi@example.com"),
      ("Make ngozi@example.com lead", "Make ngozi@example.com director"),
    )

    tab = director.open_tab("/people")
    for button in [leave, come_back] {
      tab.click(button)
      expect not joins_by(auditors) and not joins_by(tundes)
      expect forgotten_code("auditor") is none and forgotten_code("tunde") is none
      expect tab.is_visible(
        "Unused invitations were withdrawn: auditor@example.com, tunde@example.com."
      )
      expect tab.texts(css("tbody td:first-child")).sorted()
        == ["Finance director", "ngozi", "sipho", "zola"]
    }

    expect signed_in("zola").send(Server.account.me()).name == "zola" and joins_by(siphos)
    expect joins_by(invite(director, "tunde"))
    expect signed_in("tunde").send(Server.account.me()).name == "tunde"
  })
}

test "an invitation belongs to whoever sent it last" {
  play(() => {
    (director, (ngozi, ngozi_id)) = (signed_in("admin"), invited("ngozi", :director))
    _ = (invite(ngozi, "tunde"), invite(director, "zola"))
    (tundes, zolas) = (invite(director, "tunde"), invite(ngozi, "zola"))
    _ = director.send(Server.people.set_disabled(ngozi_id, true))
    expect joins_by(tundes) and not joins_by(zolas)
  })
}

test "an invitation whose sender isn't known goes when a director does, but not when a lead does" {
  play_before_senders(director => {
    _ = director.send(Server.people.set_disabled(id_of(director, "amina"), true))
    expect listed(director) == ["admin", "amina", "ngozi", "sipho"]

    ngozi_id = id_of(director, "ngozi")
    if each(true, false) {
      _ = director.send(Server.people.set_disabled(ngozi_id, true))
    } else {
      _ = director.send(Server.people.set_role(ngozi_id, :lead))
    }

    expect listed(director) == ["admin", "amina", "ngozi"] and not joins_by(old_code)
  })
}
