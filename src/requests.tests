import server/scenarios { anonymous, kill, start }
import ./main { play }
import ./people
import ./setup/accounts { invited, joined, signed_in, with_new_password }
import ./setup/actions { details_for, hand_in, plan_for, proposal, revise, seen_by, withdraw }
import ./setup/old_stores { play_before_senders }

with scenarios

const dish = proposal("Dish", [4, 2], 1)

test "a request is handed in once, even if it's sent again after a crash" {
  play(() => {
    same_call = joined("ann").with_header("idempotency-key", "first")
    id = same_call.send(Server.requests.hand_in(dish))
    kill()
    start([])
    expect same_call.send(Server.requests.hand_in(dish)) == id
  })
}

test "neither a visitor nor a director can hand in a request" {
  play(() => {
    expect anonymous().send(Server.requests.hand_in(dish)) fails e and e.kind is :signed_out
    expect signed_in("admin").send(Server.requests.hand_in(dish)) fails e and e.kind is :forbidden
  })
}

test "a lead who has become a director can withdraw their request, but not hand it in again" {
  play(() => {
    (ann, ann_id) = invited("ann")
    id = hand_in(ann, "Dish", [4, 2], 1)
    _ = signed_in("admin").send(Server.people.set_role(ann_id, :director))
    if each(true, false) { withdraw(ann, id) }
    expect revise(ann, id, proposal("Palace", [9], 1)) fails e
      and e.message == "A finance director decides on requests, and so can't hand one in."
    expect not details_for(ann, id).allowed.has(:revise)
  })
}

test "a lead withdraws a request, and hands it in again by revising it" {
  play(() => {
    ann = joined("ann")
    id = hand_in(ann, "Dish", [9], 1)
    withdraw(ann, id)
    expect details_for(ann, id).status is :withdrawn
      and details_for(ann, id).allowed == [:see, :discuss, :revise]
    expect withdraw(ann, id) fails e and e.message == "This request has already been withdrawn."

    revise(ann, id, dish)
    expect details_for(ann, id).status is :waiting and details_for(ann, id).proposal == dish
  })
}

test "nobody else can revise or withdraw a request, not even the director" {
  play(() => {
    id = hand_in(joined("ann"), "Dish", [9], 1)
    other = if each(true, false) { joined("bo") } else { signed_in("admin") }
    expect not details_for(other, id).allowed.any(action => action is :revise | :withdraw)
    expect revise(other, id, dish) fails e
      and e.message == "Only its own lead can change a request."
    expect withdraw(other, id) fails e and e.kind is :forbidden
  })
}

test "a screen that's behind can't withdraw a request or overwrite it" {
  play(() => {
    ann = joined("ann")
    id = hand_in(ann, "Dish", [4, 2], 1)
    as_it_was = seen_by(ann, id)
    revise(ann, id, dish)
    expect seen_by(ann, id).value == as_it_was.value

    revise(ann, id, proposal("Dish", [9], 1))
    expect ann.send(Server.requests.withdraw(as_it_was)) fails e and e.code == "changed_elsewhere"
    late = Edit.of(dish, proposal("Dish", [1], 1))
    seen = each(as_it_was, seen_by(ann, id))
    expect ann.send(Server.requests.revise(seen, late)) fails e and e.code == "changed_elsewhere"
  })
}

test "a prerequisite has to be a request that could be finished first" {
  play(() => {
    ann = joined("ann")
    first = hand_in(ann, "Dish", [4], 1)
    second = hand_in(ann, "Satellite", [9], 1, needs: first)
    third = hand_in(ann, "Maps", [1], 1, needs: second)
    expect revise(ann, first, proposal("Dish", [4], 1, needs: each(first, second, third))) fails e
      and e.message.ends_with("waits for this project, so neither could ever start.")
    expect hand_in(ann, "Lab", [1], 1, needs: "nothing") fails e
      and e.message == "There's no such request."

    withdraw(ann, third)
    expect hand_in(ann, "Lab", [1], 1, needs: third) fails e
      and e.message == "Maps has been withdrawn, so it won't be finished."
  })
}

test "two requests can't have the same name, unless one has been withdrawn" {
  play(() => {
    (ann, bo) = (joined("ann"), joined("bo"))
    first = hand_in(ann, "Dish", [4], 1)
    expect hand_in(bo, each("Dish", " dISH "), [1], 1) fails e
      and e.message == "Another request has that name."
    withdraw(ann, first)
    _ = hand_in(bo, "Dish", [1], 1)
    expect revise(ann, first, dish) fails e and e.message == "Another request has that name."
  })
}

test "a name that only differs in its spaces is taken, and one that can't be seen is refused" {
  play(() => {
    (ann, bo) = (joined("ann"), joined("bo"))
    _ = hand_in(ann, "Ground station", [4], 1)
    expect hand_in(bo, each("Ground  station", "Ground\u{a0}station"), [1], 1) fails e
      and e.message == "Another request has that name."
    expect hand_in(bo, "\u{ad}", [1], 1) fails e and e.message == "Name the project."
  })
}

test "a blank, a picture's placeholder or a change of direction can't disguise a name" {
  play(() => {
    ann = joined("ann")
    (_, lab) = (hand_in(ann, "Dish", [4], 1), hand_in(ann, "Lab", [4], 1))
    for (title, why) in [
      ("Dish\u{2800}", "Another request has that name."),
      ("Dish\u{fffc}", "Another request has that name."),
      ("\u{2800}", "Name the project."),
      ("\u{fffc}", "Name the project."),
      ("Mast\u{202e}", turns_text),
      ("\u{202e}hsiD", turns_text),
    ] {
      expect hand_in(ann, title, [1], 1) fails e and e.message == why and e.field == "title"
      expect revise(ann, lab, proposal(title, [1], 1)) fails e and e.message == why
    }
  })
}

test "a request keeps its name through a revision, even if an earlier release saved its double" {
  play_before_senders(director => {
    (amina, ids) = (with_new_password("amina"), plan_for(director).waiting_ids())
    revise(amina, ids[0], dish)
    expect revise(amina, ids[1], dish) fails e and e.message == "Another request has that name."
    expect revise(amina, ids[2], proposal("Mast\u{202e}", [2], 0)) fails e
      and e.message == turns_text
    revise(amina, ids[2], proposal("Mast", [2], 0))
  })
}

const turns_text =
  "That name has a hidden character that changes the direction of text. Type it again without it."

type Letter = a | b
type Gap = space | two_spaces | tab | new_line | no_break | thin

type Unseen =
  | nothing
  | zero_width
  | soft_hyphen
  | direction_mark
  | filler
  | braille_blank
  | picture
  | annotation

// One letter of a name as it's typed. A gap before it begins a new word.
data Stroke { letter: Letter, is_capital: Bool, gap: Gap?, unseen: Unseen }
type Strokes = List<Stroke> where 1 <= it.size <= 3

table Gap.typed(self) -> Str {
  :space      => " "
  :two_spaces => " \u{200b} "
  :tab        => "\t"
  :new_line   => "\n"
  :no_break   => "\u{a0}"
  :thin       => "\u{2009}"
}

table Unseen.typed(self) -> Str {
  :nothing        => ""
  :zero_width     => "\u{200b}"
  :soft_hyphen    => "\u{ad}"
  :direction_mark => "\u{200e}"
  :filler         => "\u{3164}"
  :braille_blank  => "\u{2800}"
  :picture        => "\u{fffc}"
  :annotation     => "\u{fff9}\u{fffa}\u{fffb}"
}

fn as_typed(strokes: [Stroke]) -> Text {
  strokes
    .map(it => {
      letter = if it.is_capital { it.letter.name.upper_ascii() } else { Text(it.letter.name) }
      "{it.gap?.typed() else ""}{it.unseen.typed()}{letter}"
    })
    .join("")
}

fn as_read(strokes: [Stroke]) -> Text {
  Text(strokes.map(it => "{if it.gap is none { "" } else { " " }}{it.letter.name}").join("").trim())
}

test "a name is taken exactly when it reads the same as another" (first: Strokes, second: Strokes) {
  var db = State {}
  db.requests.insert("first", Request {
    lead_id: "ann",
    proposal: proposal(as_typed(first), [1], 1),
  })

  expect check_title(db, "second", as_read(first)) fails _
  if as_read(second) == as_read(first) {
    expect check_title(db, "second", as_typed(second)) fails _
  } else {
    check_title(db, "second", as_typed(second))
  }
}

test "a name is refused for just the nine characters that change its direction" (
  before: Strokes,
  after: Strokes,
) {
  for code in 0x2000..0x2070 {
    title = "{as_typed(before)}{Char.of(code) else never}{as_typed(after)}"
    if code is 0x202a..=0x202e | 0x2066..=0x2069 {
      expect check_title(State {}, "new", title) fails e and e.message == turns_text
    } else {
      check_title(State {}, "new", title)
    }
  }
}
