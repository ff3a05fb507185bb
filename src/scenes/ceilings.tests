import test_tabs { BrowserTab, css }
import server/scenarios { TestClient, wait }
import ../../share/money { Amount, Millions }
import ../main { play }
import ../setup/accounts { invited, joined, signed_in }
import ../setup/actions { accept, director_with, hand_in, plan_for, set_ceilings }
import ../setup/agencies { sample_agency, three_request_agency }
import ./chart { figures }

with scenarios, test_tabs

test "a new agency's director is led to set its ceilings, and a lead can't" {
  play(() => {
    (director, leads) = (signed_in("admin"), joined("ann").open_tab("/"))
    expect leads.is_visible("No start can be offered until the finance director sets the ceilings.")
    leads.visit("/ceilings")
    expect not leads.is_visible("Save ceilings")

    tab = director.open_tab("/")
    tab.click("Set the ceilings")
    tab.type("2027", "12.5")
    tab.click("Use 2027's for every year")
    tab.type("2036", "20")
    tab.click("Save ceilings")
    tab.click("Plan")
    expect figures(tab, "room") == "12.5 12.5 12.5 12.5 12.5 12.5 12.5 12.5 12.5 20"
    expect not tab.is_visible("Set the ceilings")
  })
}

test "new ceilings show whom they'd let in, and can't undercut what's committed" {
  play(() => {
    director = sample_agency().director
    tab = director.open_tab("/ceilings")
    tab.type("2030", "27")
    expect tab.texts(css(".shifts li")) == ["Rocket range comes forward from 2030 to 2029"]

    tab.type("2030", "17")
    expect tab.has_text(css(".effect"), "2030 would be $1m short of what's committed.")
    tab.click("Save ceilings")
    expect tab.texts(css(".fields .field-error"))
      == ["$18m is already committed in 2030, so this can't be less."]
    expect plan_for(director).ceilings.in_year(2030) == 24
  })
}

test "the first year that new ceilings leave short is named, even one after the tenth" {
  play(() => {
    it = three_request_agency()
    accept(it.director, hand_in(it.kofi, "Relay", [1], 8), 2036)
    tab = it.director.open_tab("/ceilings")
    tab.type("2036", "9")
    expect tab.texts(css(".effect"))
      == ["2037 would be $0.5m short of what's committed. Move or return a project first."]
    tab.click("Save ceilings")
    expect tab.texts(css(".fields > :nth-child(11) .field-error"))
      == ["$9.5m is already committed in 2037, so this can't be less."]

    tab.type("2028", "4")
    expect tab.texts(css(".effect"))
      == ["2028 would be $1m short of what's committed. Move or return a project first."]
    tab.click("Save ceilings")
    expect tab.texts(css(".fields .field-error"))
      == ["$5m is already committed in 2028, so this can't be less."]
    expect plan_for(it.kofi).ceilings.amounts == List.filled(10, 10)
  })
}

test "ceilings that are half typed last through a reload, or a look at the plan" {
  play(() => {
    director = director_with(10)
    tab = director.open_tab("/ceilings")
    tab.type("2027", "12")
    tab.click("Use 2027's for every year")
    tab.type("2036", "20")
    if each(true, false) {
      tab.reload()
    } else {
      tab.click("Plan")
      tab.click("Ceilings")
    }

    tab.click("Save ceilings")
    expect plan_for(director).ceilings.amounts == [12, 12, 12, 12, 12, 12, 12, 12, 12, 20]
  })
}

test "ceilings that were typed last year aren't put back under other years" {
  play(() => {
    _ = director_with(10)
    wait(24h * 305 + 14h)  // An hour before the new year.
    director = signed_in("admin")
    tab = director.open_tab("/ceilings")
    tab.type("2030", "99")
    tab.click("Plan")
    wait(2h)
    tab.visit("/ceilings")
    for year in 2028..=2037 { expect tab.value("{year}") == "10.00" }
  })
}

test "only a first ceiling that reads as an amount is copied to the other years" {
  play(() => {
    tab = sample_agency().director.open_tab("/ceilings")
    tab.type("2027", each("40,5", "", "-1", "1.005", "5000000"))
    expect tab.is_disabled("Use 2027's for every year")
    tab.type("2027", "40.5")
    tab.click("Use 2027's for every year")
    expect figures(tab, "room") == "27.5 26.5 26 22.5 28.5 33.5 33.5 33.5 33.5 33.5"
  })
}

pub fn save_one(director: TestClient, year: Int, amount: Amount) {
  var amounts = copy plan_for(director).ceilings.amounts
  amounts[year - 2027] = amount
  set_ceilings(director, amounts)
}

pub fn in_fields(tab: BrowserTab) -> List<Millions> {
  List.filled_by(10, index => Millions.read(tab.value("{2027 + index}")) else panic("no figure"))
}

pub fn charted(tab: BrowserTab) -> Text { tab.texts(css(".ceiling")).join(" ") }

// Where the director is while Ngozi saves.
type Absence = stays | on_another_screen | closes_tab | offline

// Types those figures, and returns the form as it is once `meanwhile` has happened.
fn form_after(
  director: TestClient,
  typed: [(Str, Str)],
  absence: Absence,
  meanwhile: fn(),
) -> BrowserTab {
  tab = director.open_tab("/ceilings")
  for (year, figure) in typed { tab.type(year, figure) }
  match absence {
    :stays => {}
    :on_another_screen => tab.click("Plan")
    :closes_tab => tab.close()
    :offline => tab.set_network(:offline)
  }

  meanwhile()
  wait(5s)
  match absence {
    :stays => {}
    :on_another_screen => tab.click("Ceilings")
    :closes_tab => return director.open_tab("/ceilings")
    :offline => {
      tab.set_network(:ok)
      wait(1m)
    }
  }

  tab
}

test "a form follows the years that another director saves, and one press saves only its own" {
  play(() => {
    (director, (ngozi, _)) = (director_with(10), invited("Ngozi", :director))
    absence = each(:stays, :on_another_screen, :closes_tab, Absence.offline)
    tab = form_after(director, [("2028", "20")], absence, () => save_one(ngozi, 2033, 3))
    expect charted(tab) == "10 20 10 10 10 10 3 10 10 10"
    expect in_fields(tab) == [10, 20, 10, 10, 10, 10, 3, 10, 10, 10]
    tab.click("Save ceilings")
    expect plan_for(ngozi).ceilings.amounts == [10, 20, 10, 10, 10, 10, 3, 10, 10, 10]
  })
}

test "a cut to one year is saved though another year has since been raised and spent" {
  play(() => {
    (director, (ngozi, _)) = (director_with(10), invited("Ngozi", :director))
    rocket = hand_in(joined("ann"), "Rocket", [15], 0)
    tab = form_after(director, [("2028", "5")], each(:stays, Absence.closes_tab), () => {
      save_one(ngozi, 2030, 20)
      accept(ngozi, rocket, 2030)
    })

    tab.click("Save ceilings")
    expect plan_for(ngozi).ceilings.amounts == [10, 5, 10, 20, 10, 10, 10, 10, 10, 10]
  })
}

test "if two directors give a year different figures, nothing is saved until the second chooses" {
  play(() => {
    (director, (ngozi, _)) = (director_with(10), invited("Ngozi", :director))
    absence = each(:stays, :on_another_screen, :closes_tab, Absence.offline)
    typed: [(Str, Str)] = [("2028", "20"), ("2033", "12")]
    tab = form_after(director, typed, absence, () => save_one(ngozi, 2033, 3))
    for _ in 0..2 {
      tab.click("Save ceilings")
      expect plan_for(ngozi).ceilings.amounts == [10, 10, 10, 10, 10, 10, 3, 10, 10, 10]
      expect tab.texts(css(".clash span")) == ["2033 was saved as $3m while you were editing."]
      expect in_fields(tab) == [10, 20, 10, 10, 10, 10, 12, 10, 10, 10]
    }

    (choice, chosen) = each(("Keep mine for 2033", Amount(12)), ("Use theirs for 2033", Amount(3)))
    tab.click(choice)
    tab.click("Save ceilings")
    expect plan_for(ngozi).ceilings.amounts == [10, 20, 10, 10, 10, 10, chosen, 10, 10, 10]
  })
}

test "clashes are settled one by one, and only then is a ceiling found too low" {
  play(() => {
    (it, (ngozi, _)) = (three_request_agency(), invited("Ngozi", :director))
    typed: [(Str, Str)] = [("2027", "5"), ("2030", "20"), ("2033", "12")]
    tab = form_after(it.director, typed, each(:stays, Absence.closes_tab), () => {
      set_ceilings(ngozi, [10, 10, 10, 7, 10, 10, 3, 10, 10, 10])
    })

    tab.click("Save ceilings")
    expect tab.is_visible(
      "Nothing was saved. 2030 was saved as $7m while you were editing. 2033 was saved as $3m while you were editing."
    )
    tab.click("Keep mine for 2030")
    tab.click("Use theirs for 2033")
    tab.click("Save ceilings")
    expect tab.is_visible("$6m is already committed in 2027, so this can't be less.")
    tab.type("2027", "6")
    tab.click("Save ceilings")
    expect plan_for(ngozi).ceilings.amounts == [6, 10, 10, 20, 10, 10, 3, 10, 10, 10]
  })
}

test "two directors who give a year the same figure don't clash" {
  play(() => {
    (director, (ngozi, _)) = (director_with(10), invited("Ngozi", :director))
    typed: [(Str, Str)] = [("2028", "20"), ("2033", "3")]
    absence = each(:stays, Absence.closes_tab)
    tab = form_after(director, typed, absence, () => save_one(ngozi, 2033, 3))
    tab.click("Save ceilings")
    expect plan_for(ngozi).ceilings.amounts == [10, 20, 10, 10, 10, 10, 3, 10, 10, 10]
  })
}

test "a form that's taken over from another tab saves only its own years, in one press" {
  play(() => {
    (director, (ngozi, _)) = (director_with(10), invited("Ngozi", :director))
    _ = form_after(director, [("2028", "20")], :stays, () => {})
    tab = director.open_tab("/ceilings")
    save_one(ngozi, 2033, 3)
    tab.click("Continue here")
    tab.click("Save ceilings")
    expect plan_for(ngozi).ceilings.amounts == [10, 20, 10, 10, 10, 10, 3, 10, 10, 10]
  })
}

test "a form that has been put back marks the year that doesn't fit, or is below what's committed" {
  play(() => {
    (director, (ngozi, _)) = (director_with(10), invited("Ngozi", :director))
    accept(director, hand_in(joined("ann"), "Dish", [6], 0), 2029)
    (figure, message) = each(
      ("-1", "Enter an amount in millions, from 0 to 1,000,000."),
      ("5", "$6m is already committed in 2029, so this can't be less."),
    )

    tab = form_after(director, [("2029", figure)], :closes_tab, () => save_one(ngozi, 2033, 3))
    tab.click("Save ceilings")
    expect tab.texts(css(".fields > :nth-child(4) .field-error")) == [message]
  })
}

test "ceilings whose reply was lost aren't called unsaved after a reload" {
  play(() => {
    tab = director_with(10).open_tab("/ceilings")
    tab.type("2028", "20")
    tab.set_network(:lost_reply(50))
    tab.click("Save ceilings")
    wait(1s)
    tab.set_network(:ok)
    tab.reload()
    wait(10s)
    expect tab.value("2028") == "20.00" and not tab.screen().contains("hasn't been saved")
  })
}
