// Names that are written from right to left, or that try to turn the text around them.
import calls { Edit }
import test_tabs { BrowserTab, css }
import unicode
import server/scenarios { TestClient }
import ../main { play }
import ../people
import ../setup/accounts { id_of, invited, joined, with_new_password }
import ../setup/actions {
  accept, accept_estimate, director_with, estimate, hand_in, hand_over, plan_for, proposal, revise,
  send_back, withdraw,
}
import ../setup/old_stores { play_before_senders }

with scenarios, test_tabs

const nile_moon = "قمر النيل"

test "a name in Arabic is welcome, and leaves the amount in its tooltip in one piece" {
  play(() => {
    director = director_with(10)
    accept(director, hand_in(joined("ann"), nile_moon, [2.5], 0), 2027)
    expect director.open_tab("/").attribute(css(".column .block"), "data-tip")
      == "\u{2068}{nile_moon}\u{2069}: $2.5m to build"
  })
}

test "names that an earlier release saved can be accepted, and don't turn the question around" {
  play_before_senders(director => {
    ids = plan_for(director).waiting_ids()
    for index, name in ["Dish", "Dish\u{2800}", "Mast"] {
      tab = director.open_tab("/requests/{ids[index]}")
      tab.click("Accept for 2027")
      expect tab.texts(css("dialog h2")) == ["Start {name} in 2027?"]
      tab.click("Confirm")
    }

    expect plan_for(director).committed(2027) == 3
  })
}

// Whether a browser leaves the page's own words and figures in this text in their order. It does if
// the text is a name by itself, or if all that's right to left is between U+2068 and U+2069.
fn reads_in_order(text: Str) -> Bool {
  var is_isolated = false, has_loose_name = false, has_words = false
  for char in text.chars {
    match char {
      '\u{2068}' if not is_isolated => is_isolated = true
      '\u{2069}' if is_isolated => is_isolated = false
      '\u{202a}'..='\u{202e}' | '\u{2066}'..='\u{2069}' => return false
      // The end of a paragraph ends an isolate too.
      '\n' | '\r' | '\u{1c}'..='\u{1e}' | '\u{85}' | '\u{2029}' if is_isolated => return false
      _ if is_isolated => {}
      'a'..='z' | '0'..='9' => has_words = true
      else => has_loose_name = has_loose_name or is_right_to_left(char)
    }
  }

  not is_isolated and not (has_loose_name and has_words)
}

fn is_right_to_left(char: Char) -> Bool {
  char == '\u{200f}' or unicode.script(char) is :arabic | :hebrew | :nko | :adlam
}

fn expect_in_order(tab: BrowserTab) {
  pieces = tab.texts(css("h1, h2, p, small, td, dd, option, a, .shifts li, [data-kind]"))
  expect (pieces + [tab.title()]).filter(text => not reads_in_order(text)) == []
}

// Visits that screen, and opens each of those dialogs.
fn expect_screen_in_order(person: TestClient, address: Str, buttons: [Str] = []) {
  tab = person.open_tab(address)
  expect_in_order(tab)
  for button in buttons {
    tab.click(button)
    expect_in_order(tab)
    tab.press("escape")
  }

  tab.close()
}

fn expect_toast_in_order(director: TestClient, address: Str, button: Str) {
  tab = director.open_tab(address)
  tab.click(button)
  tab.click("Confirm")
  expect tab.count(css("[data-kind=success]")) == 1
  expect_in_order(tab)
  tab.close()
}

test "no name of a request or a person reorders the text around it, on any screen" {
  set_time_limit(5m)
  play_before_senders(director => {
    (amina, (_, kofi_id)) = (with_new_password("amina"), invited("Kofi"))
    (amina_id, admin_id) = (id_of(director, "amina"), id_of(director, "admin"))
    for (id, was, now) in [
      (amina_id, "Amina", "\u{2069}أمينة\u{202e}"),
      (kofi_id, "Kofi", "ߞߏߝߌ\u{2029}ߞߏߝߌ"),
      (admin_id, "Finance director", "מנהל"),
    ] {
      _ = director.send(Server.people.rename(id, Edit.of(was, now)))
    }

    mast = plan_for(director).waiting_ids()[2]
    first = if each(true, false) { mast } else { hand_in(amina, nile_moon, [1], 0) }
    second = hand_in(amina, "محطة", [10], 0, needs: first)
    (address, start_first) = ("/requests/{first}", "/?trying={first}.1")
    expect revise(amina, first, proposal("Mast", [1], 0, needs: first)) fails looped
      and reads_in_order(looped.message)
    for trial in [
      "/",
      "{start_first}.2027",
      "{start_first}.2036",
      "{start_first}.2029_{second}.1.2028",
    ] {
      expect_screen_in_order(director, trial)
    }

    expect_screen_in_order(director, address, [
      "Accept for 2027", "Return to its lead", "Hand over",
    ])
    expect_screen_in_order(amina, address, ["Withdraw"])
    expect_screen_in_order(amina, "{address}/revise")

    for id in [kofi_id, amina_id] { hand_over(director, first, id) }
    expect_toast_in_order(director, address, "Accept for 2027")
    estimate(amina, first, [2], 0)
    expect_screen_in_order(director, address, ["Accept the estimate", "Decline"])
    expect_screen_in_order(amina, address, ["Withdraw the estimate"])
    expect_screen_in_order(amina, "{address}/estimate")
    expect_toast_in_order(director, address, "Accept the estimate")

    accept(director, second, 2028)
    expect send_back(director, first) fails needed and reads_in_order(needed.message)
    estimate(amina, first, [1, 1], 0)
    expect accept_estimate(director, first) fails held_up and reads_in_order(held_up.message)
    send_back(director, second)
    for screen in ["/", "/requests", "/requests/{second}", "/new", "/account"] {
      expect_screen_in_order(amina, screen)
    }

    expect_screen_in_order(director, "/people")
    cells = amina.get("/plan.csv").body.replace("\n", ",")
    expect cells.split(',').list().all(cell => reads_in_order(cell))
    withdraw(amina, second)
    expect hand_in(amina, "Lab", [1], 0, needs: second) fails gone and reads_in_order(gone.message)
  })
}
