import test_tabs { css }
import server/scenarios { becomes_true, wait }
import ../main { play }
import ../setup/accounts { signed_in }
import ../setup/actions { accept, details_for, proposal, revise }
import ../setup/agencies { sample_agency }
import ./chart { figures }
import ./request { open_request }

with scenarios, test_tabs

test "the director accepts a request and delays it, while its lead watches" {
  play(() => {
    sample = sample_agency()
    (tab, leads) = (
      open_request(sample, sample.director, "Rocket range"),
      open_request(sample, sample.kofi, "Rocket range"),
    )
    expect not leads.is_visible("Accept for 2030") and not leads.is_visible("Return to its lead")
    tab.click("Start in 2029")
    expect not tab.is_visible("Accept for 2029")

    tab.click("Start in 2031")
    tab.click("Accept for 2031")
    expect tab.is_visible("This commits $22m to build it, and $4m a year to run it from 2034 on.")
    tab.click("Confirm")
    tab.click("Start in 2033")
    tab.click("Move to 2033")
    tab.click("Confirm")

    expect becomes_true(5s, () => figures(leads, "room") == "5 6 7.5 6 14 21 17 14 18 21")
    expect not leads.is_visible("Revise") and not leads.is_visible("Withdraw")
    expect leads.texts(css(".event")) == [
      "Kofi handed it in, at $22m and then $4m a year",
      "Finance director accepted it for 2031",
      "Finance director moved it from 2031 to 2033",
    ]
  })
}

test "a request that's revised while the director is confirming isn't accepted" {
  play(() => {
    sample = sample_agency()
    (id, tab) =
      (sample.id_of("Schools CubeSat"), open_request(sample, sample.director, "Schools CubeSat"))
    tab.click("Accept for 2027")
    revise(sample.kofi, id, proposal("Schools CubeSat", [4, 4], 1))
    wait(each(0s, 5s))
    tab.click("Confirm")
    expect becomes_true(5s, () => tab.has_text(css("body"), "changed since"))
    expect details_for(sample.kofi, id).status is :waiting
  })
}

test "the director is told if the room has gone while they were confirming" {
  play(() => {
    sample = sample_agency()
    tab = open_request(sample, sample.director, "Rocket range")
    tab.click("Accept for 2030")
    accept(sample.director, sample.id_of("Schools CubeSat"), 2027)
    wait(each(0s, 5s))
    tab.click("Confirm")
    expect tab.has_text(
      css("body"),
      "Rocket range can't start in 2030. 2030 would be $0.25m over its ceiling.",
    )
  })
}

test "a returned request's reason reaches its lead and no other, and they answer and withdraw it" {
  play(() => {
    sample = sample_agency()
    tab = open_request(sample, sample.director, "Launch site")
    tab.click("Return to its lead")
    tab.type("Why", "Too dear for us.")
    tab.click("Return it")
    expect tab.is_visible("Returned") and not tab.is_visible("Return it")
    expect not open_request(sample, sample.amina, "Launch site")
      .received_text()
      .contains("Too dear")

    leads = open_request(sample, sample.kofi, "Launch site")
    expect leads.is_visible("Finance director returned this: “Too dear for us.”")
    leads.type("Add a comment", "Agreed.")
    leads.click("Comment")
    leads.click("Withdraw")
    leads.click("Withdraw it")
    expect leads.is_visible("Withdrawn")
      and leads.texts(css(".remark")) == ["Too dear for us.", "Agreed."]
  })
}

test "a project that's under way offers no other start, and can be ended" {
  play(() => {
    id = sample_agency().id_of("Test lab")
    wait(24h * 310)
    tab = signed_in("admin").open_tab("/requests/{id}")
    expect tab.count(css(".starts")) == 0 and not tab.is_visible("Return to its lead")
    tab.click("End this project")
    tab.type("Why", "The university will run it.")
    tab.click("End it")
    expect figures(tab, "committed") == "14 12.5 16 10 5 5 5 5 5 5" and tab.is_visible("Ended")
  })
}
