// Scenes on data that earlier releases saved, which has to go on opening. Don't remake it.
import server/scenarios { TestClient, anonymous, wait }
import ../main { play_on }
import ../reset
import ./accounts { signed_in, with_new_password }
import ./actions { plan_for }
import ./agencies { Agency, a_year_on, play_in_2028 }

fn play_on_store(files: [(Str, [u8])], scene: fn()) {
  paths = files.map(((name, _)) => "data/{name}")
  play_on(List.filled_by(paths.size, i => (paths[i][..], files[i].1[..])), scene)
}

// The release before hand-overs saved this in 2027, by the steps in `one_request_agency`. The
// station was then returned with "Too dear.", and Amina was disabled.
const before_hand_overs = embed "old_stores/before_hand_overs/"

// The scene is given the director, Kofi and the station's id.
pub fn play_before_hand_overs(scene: fn(TestClient, TestClient, Text)) {
  play_on_store(before_hand_overs, () => {
    (director, kofi) = (with_new_password("admin"), with_new_password("kofi"))
    scene(director, kofi, plan_for(kofi).projects.keys()[0])
  })
}

// The release before estimates saved this in 2027, by the steps in `play_in_2028`.
const before_estimates = embed "old_stores/before_estimates/"

// Plays the scene twice: as `play_in_2028` does, and on that data.
pub fn play_in_2028_new_or_old(scene: fn(Agency)) {
  if each(true, false) { return play_in_2028(scene) }
  play_on_store(before_estimates, () => {
    for name in ["admin", "amina", "kofi"] { _ = with_new_password(name) }
    scene(a_year_on())
  })
}

// The release before the "Why" column saved this in 2028. After the steps in `play_in_2028`, the
// lab was returned with "Get a second quote.", and the station's estimate of 6 and 7 was accepted,
// which came with "Steel costs more."
const before_reasons = embed "old_stores/before_reasons/"

pub fn play_before_reasons(scene: fn(Agency)) {
  play_on_store(before_reasons, () => scene(a_year_on()))
}

// The release before invitations had senders saved this in 2027, with every ceiling at 10. Ngozi is
// a second director, and Sipho hasn't used his invitation. Three requests of Amina's wait, at 1
// each: "Dish", "Dish" followed by U+2800, and "Mast" followed by U+202E.
const before_senders = embed "old_stores/before_senders/"

// The code in the link that Sipho was mailed.
pub const old_code = "7ab719a7934b5e5cb86e253c9fabffen"

// The scene is given the first director.
pub fn play_before_senders(scene: fn(TestClient)) {
  play_on_store(before_senders, () => {
    wait(48h)  // Until then, the store takes this scene's calls for repeats of those that made it.
    scene(with_new_password("admin"))
  })
}

test "the agency is the same in data that was saved before there were estimates" with scenarios {
  play_in_2028_new_or_old(agency => {
    plan = plan_for(agency.kofi)
    expect plan.this_year() == 2028 and agency.totals() == "5 9.5 8.5 3.5 3.5"
    expect plan.title_of(agency.lab()) == "Test lab" and plan.earliest_start(agency.lab()) == 2028
  })
}

test "data that was saved before the column for reasons opens as it was" with scenarios {
  play_before_reasons(agency => {
    plan = plan_for(agency.kofi)
    expect plan.this_year() == 2028 and agency.totals() == "7 9.5 8.5 3.5 3.5"
    expect plan.projects.get(agency.lab())?.status is some(:returned)
  })
}

test "data that was saved before invitations had senders opens, and its link works" with scenarios {
  play_before_senders(director => {
    expect plan_for(director).waiting_ids().size == 3
    anonymous().send(Server.reset.set_password(old_code, "a-password"))
    expect plan_for(signed_in("sipho")).this_year() == 2027
  })
}
