// The agencies that scenes start from, with their figures worked out by hand. A scene begins in
// March 2027.
import server/scenarios { TestClient, wait }
import ../../share/money { figure }
import ../main { play }
import ./accounts { id_of, joined, signed_in }
import ./actions { accept, director_with, hand_in, plan_for, send_back, set_ceilings }

// Every agency has a director and two leads. `first_ids` has the requests that it began with, by
// title, so that naming one of those makes no call.
pub data Agency {
  director: TestClient,
  amina: TestClient,
  amina_id: Text,
  kofi: TestClient,
  kofi_id: Text,
  first_ids: Map<Text, Text>,
}

fn agency_of(director: TestClient, amina: TestClient, kofi: TestClient) -> Agency {
  (amina_id, kofi_id) = (id_of(director, "Amina"), id_of(director, "Kofi"))
  Agency { director, amina, amina_id, kofi, kofi_id, first_ids: ids_by_title(director) }
}

fn ids_by_title(person: TestClient) -> Map<Text, Text> {
  plan = plan_for(person)
  Map.of(plan.projects.keys(), id => (plan.title_of(id), copy id))
}

pub fn Agency.id_of(self, title: Str) -> Text {
  if @first_ids.get(title) is some(id) { return id }
  ids_by_title(@director).get(title) else panic("no such title")
}

pub fn Agency.station(self) -> Text { @id_of("Ground station") }
pub fn Agency.satellite(self) -> Text { @id_of("Satellite") }
pub fn Agency.lab(self) -> Text { @id_of("Test lab") }

// What's committed in this year and the four after it.
pub fn Agency.totals(self) -> Text {
  plan = plan_for(@kofi)
  plan.years()[..5].map(year => figure(plan.committed(year))).join(" ")
}

// Every ceiling is 10. Amina's ground station is waiting, at 6 and 5 to build and 1.5 a year.
pub fn one_request_agency() -> Agency {
  (director, amina, kofi) = (director_with(10), joined("Amina"), joined("Kofi"))
  _ = hand_in(amina, "Ground station", [6, 5], 1.5)
  agency_of(director, amina, kofi)
}

// The same, with the station accepted for 2027. Two of Kofi's requests are waiting: a satellite
// that needs it, at 8 and 7 and then 2 a year, and a test lab, at 4 and then 0.5 a year.
pub fn three_request_agency() -> Agency {
  it = one_request_agency()
  accept(it.director, it.station(), 2027)
  _ = hand_in(it.kofi, "Satellite", [8, 7], 2, needs: it.station())
  _ = hand_in(it.kofi, "Test lab", [4], 0.5)
  agency_of(it.director, it.amina, it.kofi)
}

// Plays a scene on that agency a year later, with the satellite accepted and the lab still waiting:
//
//                  2027  2028  2029  2030  2031
//   Ground station    6     5   1.5   1.5   1.5
//   Satellite                     8     7     2
//   Committed         6     5   9.5   8.5   3.5
pub fn play_in_2028(scene: fn(Agency)) {
  play(() => {
    it = three_request_agency()
    accept(it.director, it.satellite(), 2029)
    scene(a_year_on())
  })
}

// An agency with a realistic plan, five requests waiting and one returned:
//
//                  2027  2028  2029  2030  2031  2032  2033  2034  2035  2036
//   Ceiling          18    20    22    24    26    28    30    30    32    32
//   Ground station    6     5   1.5   1.5   1.5   1.5   1.5   1.5   1.5   1.5
//   Training          2     2     2   0.5   0.5   0.5   0.5   0.5   0.5   0.5
//   Test lab          5     7     2     2     2     2     2     2     2     2
//   Baobab-1                      9    14     8     3     3     3     3     3
//   Committed        13    14  14.5    18    12     7     7     7     7     7
//   Room              5     6   7.5     6    14    21    23    23    25    25
pub fn sample_agency() -> Agency {
  (director, amina, kofi) = (signed_in("admin"), joined("Amina"), joined("Kofi"))
  set_ceilings(director, [18, 20, 22, 24, 26, 28, 30, 30, 32, 32])

  station = hand_in(amina, "Ground station", [6, 5], 1.5)
  accept(director, station, 2027)
  accept(director, hand_in(kofi, "Engineer training", [2, 2, 2], 0.5), 2027)
  accept(director, hand_in(kofi, "Test lab", [5, 7], 2), 2027)
  baobab = hand_in(amina, "Baobab-1 satellite", [9, 14, 8], 3, needs: station)
  accept(director, baobab, 2029)

  _ = hand_in(kofi, "Schools CubeSat", [1.5, 1.5], 0.25)
  _ = hand_in(amina, "Drought warnings", [3, 2], 1.5, needs: baobab)
  _ = hand_in(kofi, "Rocket range", [6, 9, 7], 4)
  _ = hand_in(amina, "Relay satellite", [10, 18, 16], 6)
  _ = hand_in(kofi, "Launch site", [20, 35, 30], 12)
  send_back(
    director,
    hand_in(amina, "Lunar rover", [4, 4], 1),
    reason: "Find a partner to share the cost.",
  )
  agency_of(director, amina, kofi)
}

// Sessions don't last that long, so everyone signs in again.
pub fn a_year_on() -> Agency {
  wait(24h * 365)
  signed_in_again()
}

pub fn signed_in_again() -> Agency {
  agency_of(signed_in("admin"), signed_in("Amina"), signed_in("Kofi"))
}
