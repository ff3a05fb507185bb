// One director's form for the ceilings, against a plain model, while another director saves.
import test_tabs { BrowserTab, css }
import server/scenarios { TestClient, wait }
import ../../share/money { Amount, Millions }
import ../main { play }
import ../setup/accounts { invited }
import ../setup/actions { director_with, plan_for }
import ./ceilings { charted, in_fields, save_one }

with scenarios, test_tabs

// There are few years and figures, so that the two often meet. Every ceiling begins at 1.
type Index = Int where 0 <= it <= 2
type Figure = Int where 1 <= it <= 3

type Step =
  | enter(Index, Figure)
  | other_saves(Index, Figure)
  | other_saves_while_away(Index, Figure)
  | press
  // The other's save arrives while the press is on its way.
  | press_late(Index, Figure)
  | choose(Index, keeps_mine: Bool)
  | repeat_first

type Steps = List<Step> where it.size <= 14

// `shown` is the saved figure that the director knows that theirs replaces.
data Typed { figure: Int, shown: Int }
data Model { saved: List<Int> = List.filled(10, 1), typed: List<Typed?> = List.filled(10, none) }

fn Model.form(self) -> List<Int> { List.filled_by(10, i => @typed[i]?.figure else @saved[i]) }

fn Model.clashes(self) -> List<Int> {
  List
    .filled_by(10, i => i)
    .filter(i => @typed[i] is some(it) and it.shown != @saved[i] and it.figure != @saved[i])
}

fn Model.enter(edit self, index: Int, figure: Int) {
  shown = @typed[index]?.shown else @saved[index]
  @typed[index] = if figure == @saved[index] { none } else { Typed { figure, shown } }
}

fn Model.press(edit self) {
  if @clashes().is_empty() { self = Model { saved: @form() } }
}

fn Model.other_saves(edit self, other: TestClient, index: Int, figure: Int) {
  save_one(other, 2027 + index, Amount(figure))
  @saved[index] = figure
}

fn Model.play(edit self, tab: BrowserTab, other: TestClient, step: Step) {
  match step {
    :enter(index, figure) => {
      tab.type("{2027 + index}", "{figure}")
      @enter(index, figure)
    }
    :other_saves(index, figure) => @other_saves(other, index, figure)
    :other_saves_while_away(index, figure) => {
      tab.click("Plan")
      @other_saves(other, index, figure)
      tab.visit("/ceilings")
    }
    :press => {
      tab.click("Save ceilings")
      @press()
    }
    :press_late(index, figure) => {
      tab.set_network(:late_request(2s))
      tab.click("Save ceilings")
      @other_saves(other, index, figure)
      wait(3s)
      tab.set_network(:ok)
      @press()
    }
    :choose(index, keeps_mine) if @clashes().has(index) => {
      tab.click("{if keeps_mine { "Keep mine" } else { "Use theirs" }} for {2027 + index}")
      kept = Typed { figure: @form()[index], shown: @saved[index] }
      @typed[index] = if keeps_mine { kept } else { none }
    }
    :choose(_, _) => {}
    :repeat_first => {
      tab.click("Use 2027's for every year")
      for index in 1..10 { @enter(index, @form()[0]) }
    }
  }
}

fn expect_as_modeled(steps: [Step]) {
  (director, (ngozi, _)) = (director_with(1), invited("Ngozi", :director))
  tab = director.open_tab("/ceilings")
  var model = Model {}
  for step in steps {
    model.play(tab, ngozi, step)
    wait(5s)
    expect plan_for(ngozi).ceilings.amounts == model.saved.map(figure => Amount(figure))
    expect in_fields(tab) == model.form().map(figure => Millions(figure))
    expect charted(tab) == model.form().map(figure => "{figure}").join(" ")
    expect tab.texts(css(".clash span")) == model.clashes()
      .map(i => "{2027 + i} was saved as ${model.saved[i]}m while you were editing.")
  }
}

test "a save replaces just the figures that the director changed, and only as they were shown" (
  first: Index,
  second: Index,
  steps: Steps,
) {
  set_time_limit(3m)
  play(() => expect_as_modeled([Step.enter(first, 2), :other_saves(second, 3)] + steps + [:press]))
}

// Random steps seldom line up like these.
test "a choice holds only for the figure that was shown, and typing lasts until it's taken back" {
  steps: List<Step> = each(
    [:other_saves(0, 3), :choose(0, true), :press_late(0, 1), :choose(0, true), :press],
    [:other_saves(0, 3), :choose(0, true), :other_saves_while_away(0, 1), :press],
    [:other_saves(0, 3), :choose(0, false), :other_saves_while_away(0, 1), :press],
    [:other_saves(0, 2), :other_saves(0, 3), :press],
    [:other_saves(0, 3), :enter(0, 1), :press],
    [:enter(0, 1), :other_saves(0, 3), :press_late(0, 2)],
    [:other_saves_while_away(1, 3), :other_saves_while_away(1, 2), :press_late(1, 3)],
    [:repeat_first, :other_saves(1, 3), :other_saves(2, 3), :choose(1, true), :press],
  )

  play(() => expect_as_modeled([Step.enter(0, 2)] + steps))
}
