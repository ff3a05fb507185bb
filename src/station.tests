// The agency that the tests of new estimates start from. It's 2028, and every ceiling is 10.
//
//                  2027  2028  2029  2030  2031
//   Ground station    6     5   1.5   1.5   1.5   Amina's
//   Satellite                     8     7     2   Kofi's, which needs the station
//   Committed         6     5   9.5   8.5   3.5
//
// Kofi's test lab is waiting, at 4 to build and 0.5 a year.
import server/scenarios { TestClient, anonymous, wait }
import ../share/money { figure }
import ./main { play, play_on }
import ./reset
import ./setup/accounts { joined, signed_in, with_new_password }
import ./setup/actions { accept, director_with, hand_in, plan_for }

// The last three are ids.
pub data Agency {
  director: TestClient,
  amina: TestClient,
  kofi: TestClient,
  station: Text,
  satellite: Text,
  lab: Text,
}

pub fn agency_in_2028() -> Agency {
  (director, amina, kofi) = (director_with(10), joined("Amina"), joined("Kofi"))
  station = hand_in(amina, "Ground station", [6, 5], 1.5)
  accept(director, station, 2027)
  accept(director, hand_in(kofi, "Satellite", [8, 7], 2, needs: station), 2029)
  _ = hand_in(kofi, "Test lab", [4], 0.5)
  a_year_on()
}

// Sessions don't last that long, so everyone signs in again.
pub fn a_year_on() -> Agency {
  wait(24h * 365)
  signed_in_again()
}

pub fn signed_in_again() -> Agency {
  (director, amina, kofi) = (signed_in("admin"), signed_in("Amina"), signed_in("Kofi"))
  ids = plan_for(director).projects.keys()
  Agency { director, amina, kofi, station: ids[0], satellite: ids[1], lab: ids[2] }
}

// The release before estimates saved this in 2027, by the steps in `agency_in_2028`.
const old_data = embed "scenes/before_estimates/"

pub fn play_in_2028(on_old_data: Bool = false, scene: fn(Agency)) {
  if not on_old_data { return play(() => scene(agency_in_2028())) }
  play_on_store(old_data, () => {
    for name in ["admin", "amina", "kofi"] { _ = with_new_password(name) }
    scene(a_year_on())
  })
}

// The release before the "Why" column saved this in 2028. After the steps in `agency_in_2028`, the
// lab was returned with "Get a second quote.", and the station's estimate of 6 and 7 was accepted,
// which came with "Steel costs more."
const old_reasons = embed "scenes/before_reasons/"

pub fn play_on_old_reasons(scene: fn(Agency)) {
  play_on_store(old_reasons, () => scene(a_year_on()))
}

// The release before invitations had senders saved this in 2027, with every ceiling at 10. Ngozi is
// a second director, and Sipho hasn't used his invitation. Three requests of Amina's wait, at 1
// each: "Dish", "Dish" followed by U+2800, and "Mast" followed by U+202E.
const old_invitation = embed "scenes/before_senders/"

// The code in the link that Sipho was mailed.
pub const old_code = "7ab719a7934b5e5cb86e253c9fabffen"

// The scene is given the first director.
pub fn play_before_senders(scene: fn(TestClient)) {
  play_on_store(old_invitation, () => {
    wait(48h)  // Until then, the store takes this scene's calls for repeats of those that made it.
    scene(with_new_password("admin"))
  })
}

fn play_on_store(files: [(Str, [u8])], scene: fn()) {
  paths = files.map(((name, _)) => "data/{name}")
  play_on(List.filled_by(paths.size, i => (paths[i][..], files[i].1[..])), scene)
}

// What's committed in this year and the four after it.
pub fn Agency.totals(self) -> Text {
  plan = plan_for(@kofi)
  plan.years()[..5].map(year => figure(plan.committed(year))).join(" ")
}

test "the agency is the same in data that was saved before there were estimates" with scenarios {
  play_in_2028(on_old_data: each(false, true), agency => {
    plan = plan_for(agency.kofi)
    expect plan.this_year() == 2028 and agency.totals() == "5 9.5 8.5 3.5 3.5"
    expect plan.title_of(agency.lab) == "Test lab" and plan.earliest_start(agency.lab) == 2028
  })
}

test "data that was saved before the column for reasons opens as it was" with scenarios {
  play_on_old_reasons(agency => {
    plan = plan_for(agency.kofi)
    expect plan.this_year() == 2028 and agency.totals() == "7 9.5 8.5 3.5 3.5"
    expect plan.projects.get(agency.lab)?.status is some(:returned)
  })
}

test "data that was saved before invitations had senders opens, and its link works" with scenarios {
  play_before_senders(director => {
    expect plan_for(director).waiting_ids().size == 3
    anonymous().send(Server.reset.set_password(old_code, "a-password"))
    expect plan_for(signed_in("sipho")).this_year() == 2027
  })
}
