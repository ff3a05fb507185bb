// What becomes of a director's invitations when they're disabled or made a lead.
import test_tabs { css }
import server/scenarios { TestClient, anonymous, becomes_true, checkpoint, kill, start, wait }
import ./account
import ./main { play }
import ./people
import ./reset
import ./roles { Role }
import ./setup/accounts { id_of, invite, invited, mailed_code, signed_in }
import ./setup/actions { race }
import ./setup/old_stores { old_code, play_before_senders }

with scenarios

fn joins_by(code: Str) -> Bool {
  anonymous().send(Server.reset.set_password(code, "a-password")) catch _ { return false }
  true
}

fn listed(director: TestClient) -> List<Text> {
  director.send(Server.people.list()).map(person => Text(person.email.cut('@').0)).sorted()
}

// Asks for a forgotten password, and returns the code if one is mailed.
fn forgotten_code(name: Str) -> Text? {
  wait(11m)  // At most one is mailed every ten minutes.
  since = checkpoint()
  anonymous().send(Server.reset.send_link("{name}@example.com"))
  wait(1m)
  if since.outgoing_calls("MAIL {name}@example.com").is_empty() { return none }
  mailed_code(name, since)
}

test "a director who leaves takes their unused invitations with them, for good" with test_tabs {
  play(() => {
    (director, (ngozi, _)) = (signed_in("admin"), invited("ngozi", :director))
    (auditors, tundes) = (invite(ngozi, "auditor", :director), invite(ngozi, "tunde"))
    expect joins_by(invite(ngozi, "zola"))
    siphos = invite(director, "sipho")

    (leave, come_back) = each(
      ("Disable ngozi@example.com", "Enable ngozi@example.com"),
      ("Make ngozi@example.com lead", "Make ngozi@example.com director"),
    )

    tab = director.open_tab("/people")
    for button in [leave, come_back] {
      tab.click(button)
      expect not joins_by(auditors) and not joins_by(tundes)
      expect tab.is_visible(
        "Unused invitations were withdrawn: auditor@example.com, tunde@example.com."
      )
      expect tab.texts(css("tbody td:first-child")).sorted()
        == ["Finance director", "ngozi", "sipho", "zola"]
    }

    tab.close()
    expect forgotten_code("auditor") is none and forgotten_code("tunde") is none
    expect signed_in("zola").send(Server.account.me()).name == "zola" and joins_by(siphos)
    expect joins_by(invite(director, "tunde"))
    expect signed_in("tunde").send(Server.account.me()).name == "tunde"
  })
}

test "an invitation belongs to whoever sent it last" {
  play(() => {
    (director, (ngozi, ngozi_id)) = (signed_in("admin"), invited("ngozi", :director))
    _ = (invite(ngozi, "tunde"), invite(director, "zola"))
    (tundes, zolas) = (invite(director, "tunde"), invite(ngozi, "zola"))
    _ = director.send(Server.people.set_disabled(ngozi_id, true))
    expect joins_by(tundes) and not joins_by(zolas)
  })
}

test "an invitation whose sender isn't known goes when a director does, but not when a lead does" {
  play_before_senders(director => {
    _ = director.send(Server.people.set_disabled(id_of(director, "amina"), true))
    expect listed(director) == ["admin", "amina", "ngozi", "sipho"]

    ngozi_id = id_of(director, "ngozi")
    if each(true, false) {
      _ = director.send(Server.people.set_disabled(ngozi_id, true))
    } else {
      _ = director.send(Server.people.set_role(ngozi_id, :lead))
    }

    expect listed(director) == ["admin", "amina", "ngozi"] and not joins_by(old_code)
  })
}

test "someone who is only invited as a director takes no invitation with them" {
  play_before_senders(director => {
    _ = invite(director, "auditor", :director)
    id = id_of(director, "auditor")
    leaving = each(Server.people.set_disabled(id, true), Server.people.set_role(id, :lead))
    expect director.send(leaving).is_empty() and joins_by(old_code)
  })
}

test "an invitation that races its sender's leaving is refused or withdrawn" {
  play(() => {
    (director, (ngozi, id)) = (signed_in("admin"), invited("ngozi", :director))
    statuses = race(
      director.new_call(
        each(Server.people.set_disabled(id, true), Server.people.set_role(id, :lead))
      ),
      ngozi.new_call(Server.people.invite("auditor", "auditor@example.com", :director)),
    )
    expect statuses[0] == 200 and statuses[1] is 200 | 401 | 403
    expect listed(director) == ["admin", "ngozi"]
  })
}

test "someone who races their sender's leaving has either joined first or been withdrawn" {
  play(() => {
    (director, (ngozi, id)) = (signed_in("admin"), invited("ngozi", :director))
    statuses = race(
      director.new_call(Server.people.set_disabled(id, true)),
      anonymous().new_call(Server.reset.set_password(invite(ngozi, "tunde"), "a-password")),
    )
    expect statuses[0] == 200 and listed(director).has("tunde") == (statuses[1] == 200)
  })
}

test "the sender is remembered through a restart, and a lost reply still names the addresses"
    with test_tabs {
  play(() => {
    _ = invite(invited("ngozi", :director).0, "tunde")
    kill()
    start([])
    tab = signed_in("admin").open_tab("/people")
    tab.set_network(:lost_reply(1))
    tab.click("Disable ngozi@example.com")
    notice = "Unused invitations were withdrawn: tunde@example.com."
    expect becomes_true(30s, () => tab.is_visible(notice))
  })
}

test "the addresses aren't left on the screen once the director's session has ended"
    with test_tabs {
  play(() => {
    (director, (ada, _)) = (signed_in("admin"), invited("ada", :director))
    _ = invite(invited("ngozi", :director).0, "tunde")
    tab = director.open_tab("/people")
    tab.click("Disable ngozi@example.com")
    expect tab.screen().contains("tunde@example.com")
    _ = ada.send(Server.people.set_disabled(id_of(ada, "admin"), true))
    expect becomes_true(1m, () => tab.title() == "Sign in again")
    expect not tab.screen().contains("tunde@example.com")
  })
}

// Ada and Bo begin as directors, and the others with no account.
type Who = ada | bo | cy | di

type Step =
  | invite(by: Who?, who: Who, role: Role)  // The first director is none.
  | join(Who, has_lost_link: Bool)
  | uninvite(Who)
  | set_disabled(Who, Bool)
  | set_role(Who, Role)

type Steps = List<Step> where it.size <= 8

// `sender` is none once they've joined.
data Account { role: Role, sender: Text? = none, is_disabled: Bool = false }

// A plain list of who should have an account, and the last code that each address was mailed.
data Register { accounts: Map<Text, Account>, codes: Map<Text, Text> = Map() }

fn Register.is_directing(self, name: Str) -> Bool {
  @accounts.get(name) == Account { role: :director }
}

// Takes the step here and on the server, if there's anyone to take it with.
fn Register.play(edit self, director: TestClient, step: Step) {
  match step {
    :invite(by, who, role) => {
      sender = by?.name else "admin"
      is_taken = @accounts.get(who.name) is some(it) and (it.sender is none or it.is_disabled)
      if is_taken or not @is_directing(sender) { return }
      @codes[who.name] = invite(signed_in(sender), who.name, role)
      @accounts[who.name] = Account { role, sender }
    }
    :join(who, has_lost_link) => {
      if not @codes.has(who.name) { return }
      if has_lost_link and forgotten_code(who.name) is some(code) { @codes[who.name] = code }
      may_join = @accounts.get(who.name)?.is_disabled == false
      if @accounts.has(who.name) and not may_join { return }
      expect joins_by(@codes.swap_remove(who.name) else never) == may_join
      if edit @accounts.get(who.name) is some(account) { account.sender = none }
    }
    :uninvite(who) => {
      if @accounts.get(who.name)?.sender is none { return }
      director.send(Server.people.withdraw(id_of(director, who.name)))
      _ = @accounts.swap_remove(who.name)
    }
    :set_disabled(who, is_disabled) => {
      edit account = @accounts.get(who.name) else return
      account.is_disabled = is_disabled
      told = director.send(Server.people.set_disabled(id_of(director, who.name), is_disabled))
      expect told.sorted() == @drop_lapsed()
      if is_disabled { _ = @codes.swap_remove(who.name) }
    }
    :set_role(who, role) => {
      edit account = @accounts.get(who.name) else return
      account.role = role
      told = director.send(Server.people.set_role(id_of(director, who.name), role))
      expect told.sorted() == @drop_lapsed()
    }
  }
}

// An invitation stands only while its sender directs. Returns the addresses that go.
fn Register.drop_lapsed(edit self) -> List<Text> {
  lapsed = @accounts.filter((_, it) => it.sender is some(name) and not @is_directing(name)).keys()
  @accounts.retain((name, _) => not lapsed.has(name))
  lapsed.sorted().map(name => "{name}@example.com")
}

test "an invitation works just as long as its last sender has stayed a director" (
  before: Steps,
  is_disabled: Bool,
  after: Steps,
) {
  set_time_limit(3m)
  play(() => {
    director = signed_in("admin")
    _ = (invited("ada", :director), invited("bo", :director))
    accounts = Map.of(["admin", "ada", "bo"], name => (Text(name), Account { role: :director }))
    var register = Register { accounts }

    // Few random steps would have a director invite someone and then leave.
    opening = [Step.invite(Who.ada, :cy, :director), :invite(Who.bo, :di, :lead)]
    leaving: Step = if is_disabled { :set_disabled(:ada, true) } else { :set_role(:ada, :lead) }
    closing = Who.all.map(who => Step.join(who, has_lost_link: false))
    for step in opening + before + [leaving] + after + closing {
      register.play(director, step)
      expect listed(director) == register.accounts.keys().sorted()
    }
  })
}
