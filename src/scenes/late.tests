// A press can reach the server after the request has changed. It must then undo nothing, whichever
// button it was and whatever the change.
import test_tabs { BrowserTab }
import server/scenarios { TestClient, wait }
import ../main { play }
import ../setup/accounts { id_of, joined }
import ../setup/actions {
  accept, accept_estimate, decline_estimate, details_for, director_with, estimate, hand_in,
  hand_over, proposal, revise, send_back, withdraw, withdraw_estimate,
}

with scenarios, test_tabs

type Press = revise | withdraw | accept | accept_trial | send_back | hand_over

type Change =
  | revised
  | withdrawn
  | accepted
  | returned
  | returned_and_handed_in
  | handed_over
  | handed_back

// Gets as far as the last button, and returns the tab and that button's label.
fn begin(press: Press, director: TestClient, lead: TestClient, id: Str) -> (BrowserTab, Text) {
  tab = match press {
    :revise => lead.open_tab("/requests/{id}/revise")
    :withdraw => lead.open_tab("/requests/{id}")
    :accept | :send_back | :hand_over => director.open_tab("/requests/{id}")
    :accept_trial => director.open_tab("/?trying={id}.1.2027")
  }

  match press {
    :revise => {
      tab.type("Year 1", "5")
      (tab, "Hand in again")
    }
    :withdraw => {
      tab.click("Withdraw")
      (tab, "Withdraw it")
    }
    :accept | :accept_trial => {
      tab.click(if press is :accept { "Accept for 2027" } else { "Accept" })
      (tab, "Confirm")
    }
    :send_back => {
      tab.click("Return to its lead")
      tab.type("Why", "Too dear.")
      (tab, "Return it")
    }
    :hand_over => {
      tab.click("Hand over")
      tab.type("New lead", "bo (bo@example.com)")
      (tab, "Hand it over")
    }
  }
}

fn make(change: Change, director: TestClient, lead: TestClient, id: Str) {
  match change {
    :revised => revise(lead, id, proposal("Dish", [6], 1))
    :withdrawn => withdraw(lead, id)
    :accepted => accept(director, id, 2030)
    :returned => send_back(director, id)
    :returned_and_handed_in => {
      send_back(director, id)
      revise(lead, id, details_for(lead, id).proposal)
    }
    :handed_over | :handed_back => {
      hand_over(director, id, id_of(director, "cy"))
      if change is :handed_back { hand_over(director, id, id_of(director, "ann")) }
    }
  }
}

test "a late press is saved exactly when the request hasn't changed meanwhile" {
  set_time_limit(5m)
  play(() => {
    (director, ann, _, _) = (director_with(10), joined("ann"), joined("bo"), joined("cy"))
    id = hand_in(ann, "Dish", [4], 1)
    (tab, button) = begin(each(Press.all), director, ann, id)
    tab.set_network(:late_request(5s))
    tab.click(button)

    is_changed = each(true, false)
    if is_changed { make(each(Change.all), director, ann, id) }
    before = details_for(ann, id)
    wait(20s)
    expect (details_for(ann, id) == before) == is_changed
  })
}

type EstimatePress = replace | withdraw | accept | accept_trial | decline | send_back
type EstimateChange = unchanged | replaced | withdrawn_and_handed_in | accepted | declined | moved

// As `begin`, for an accepted project with an estimate waiting.
fn begin_with_estimate(
  press: EstimatePress,
  director: TestClient,
  lead: TestClient,
  id: Str,
) -> (BrowserTab, Text) {
  if press is :send_back { return begin(:send_back, director, lead, id) }
  tab = (if press is :replace | :withdraw { lead } else { director }).open_tab("/requests/{id}")
  (clicks, button): (List<Text>, Text) = match press {
    :replace => (["New estimate", "Remove the last"], "Hand in")
    :withdraw => (["Withdraw the estimate"], "Withdraw it")
    :accept => (["Accept the estimate"], "Confirm")
    :accept_trial => (["Try it on the plan", "Accept"], "Confirm")
    else => (["Decline"], "Decline it")
  }

  for label in clicks { tab.click(label) }
  if press is :replace | :decline { tab.type("Why", "Think again.") }
  (tab, button)
}

test "so is a late press on an estimate" {
  set_time_limit(5m)
  play(() => {
    (director, ann) = (director_with(10), joined("ann"))
    id = hand_in(ann, "Dish", [4, 4], 1)
    accept(director, id, 2028)
    estimate(ann, id, [5, 5], 1)
    (tab, button) = begin_with_estimate(each(EstimatePress.all), director, ann, id)
    tab.set_network(:late_request(5s))
    tab.click(button)

    change = each(EstimateChange.all)
    match change {
      :unchanged => {}
      :replaced => estimate(ann, id, [6, 6], 1)
      :withdrawn_and_handed_in => {
        withdraw_estimate(ann, id)
        estimate(ann, id, [5, 5], 1, reason: "For another reason.")
      }
      :accepted => accept_estimate(director, id)
      :declined => decline_estimate(director, id)
      :moved => accept(director, id, 2030)
    }

    before = details_for(ann, id)
    wait(20s)
    expect (details_for(ann, id) != before) == (change is :unchanged)
  })
}
