// The example in README.md, press by press.
import test_tabs { BrowserTab, css, open_tab }
import server/scenarios { checkpoint, wait }
import ../main { play }
import ../setup/accounts { mailed_code, sign_in_by_form }
import ./board { earliest_starts }
import ./chart { figures }

with scenarios, test_tabs

// Returns the new lead's own tab, once they've signed in.
fn invite_by_form(office: BrowserTab, name: Str) -> BrowserTab {
  since = checkpoint()
  office.click("People")
  office.type("Their name", name)
  office.type("Their email", "{name.lower_ascii()}@example.com")
  office.click("Invite")

  tab = open_tab("/reset#{mailed_code(name, since)}", browser: name)
  tab.type("Password", "a-password")
  tab.click("Set password")
  tab.click("Sign in with it")
  sign_in_by_form(tab, name, "a-password")
  tab
}

fn hand_in_by_form(tab: BrowserTab, title: Str, building: [Str], running: Str, needs: Str? = none) {
  tab.click("Plan")
  tab.click("New request")
  tab.type("Project", title)
  if needs is some(needed) { tab.type("Has to follow", needed) }
  for index, amount in building {
    if index > 0 { tab.click("Add a year") }
    tab.type("Year {index + 1}", amount)
  }

  tab.type("Cost to run each year, in millions", running)
  tab.click("Hand in")
}

test "a new agency goes from its first sign-in to two accepted projects" {
  set_time_limit(5m)
  play(() => {
    office = open_tab("/")
    sign_in_by_form(office, "admin", "a-password")
    office.click("Ceilings")
    office.type("2027", "10")
    office.click("Use 2027's for every year")
    office.click("Save ceilings")

    (amina, kofi) = (invite_by_form(office, "Amina"), invite_by_form(office, "Kofi"))
    hand_in_by_form(amina, "Ground station", ["6", "5"], "1.5")
    office.click("Plan")
    office.click("Ground station")
    office.click("Accept for 2027")
    office.click("Confirm")
    office.click("Plan")
    expect figures(office, "committed") == "6 5 1.5 1.5 1.5 1.5 1.5 1.5 1.5 1.5"

    hand_in_by_form(kofi, "Satellite", ["8", "7"], "2", needs: "Ground station")
    hand_in_by_form(kofi, "Test lab", ["4"], "0.5")
    wait(5s)
    expect earliest_starts(office) == ["Satellite: 2029", "Test lab: 2027"]

    office.click("Start Satellite in 2029")
    expect office.is_visible("No waiting request's earliest start changes.")
    office.click("Accept")
    office.click("Confirm")
    expect office.is_visible("The plan has been saved.")
    expect figures(office, "committed") == "6 5 9.5 8.5 3.5 3.5 3.5 3.5 3.5 3.5"
    expect earliest_starts(office) == ["Test lab: 2027"]

    office.click("Ground station")
    office.click("Return to its lead")
    office.type("Why", "Not yet.")
    office.click("Return it")
    expect office.is_visible("Satellite stands accepted and needs this project. Return that first.")
  })
}
