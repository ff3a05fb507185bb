// Names that are written from right to left, or that try to turn the text around them.
import test_tabs { css }
import server/scenarios
import ../account { joined }
import ../agency { accept, director_with, hand_in, plan_for }
import ../main { play }
import ../station { play_before_senders }

with scenarios, test_tabs

const nile_moon = "قمر النيل"

test "a name in Arabic is welcome, and leaves the amount in its tooltip in one piece" {
  play(() => {
    director = director_with(10)
    accept(director, hand_in(joined("ann"), nile_moon, [2.5], 0), 2027)
    expect director.open_tab("/").attribute(css(".column .block"), "data-tip")
      == "\u{2068}{nile_moon}\u{2069}: $2.5m to build"
  })
}

test "names that an earlier release saved can be accepted, and don't turn the question around" {
  play_before_senders(director => {
    ids = plan_for(director).waiting_ids()
    for index, name in ["Dish", "Dish\u{2800}", "Mast"] {
      tab = director.open_tab("/requests/{ids[index]}")
      tab.click("Accept for 2027")
      expect tab.texts(css("dialog h2")) == ["Start {name} in 2027?"]
      tab.click("Confirm")
    }

    expect plan_for(director).committed(2027) == 3
  })
}
