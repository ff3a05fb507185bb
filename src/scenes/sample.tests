// An agency with a realistic plan, whose figures have been worked out by hand:
//
//                  2027  2028  2029  2030  2031  2032  2033  2034  2035  2036
//   Ceiling          18    20    22    24    26    28    30    30    32    32
//   Ground station    6     5   1.5   1.5   1.5   1.5   1.5   1.5   1.5   1.5
//   Training          2     2     2   0.5   0.5   0.5   0.5   0.5   0.5   0.5
//   Test lab          5     7     2     2     2     2     2     2     2     2
//   Baobab-1                      9    14     8     3     3     3     3     3
//   Committed        13    14  14.5    18    12     7     7     7     7     7
//   Room              5     6   7.5     6    14    21    23    23    25    25
import server/scenarios { TestClient }
import ../setup/accounts { joined, signed_in }
import ../setup/actions { accept, hand_in, plan_for, send_back, set_ceilings }

pub data Sample { director: TestClient, amina: TestClient, kofi: TestClient }

pub fn sample_agency() -> Sample {
  (director, amina, kofi) = (signed_in("admin"), joined("Amina"), joined("Kofi"))
  set_ceilings(director, [18, 20, 22, 24, 26, 28, 30, 30, 32, 32])

  station = hand_in(amina, "Ground station", [6, 5], 1.5)
  accept(director, station, 2027)
  accept(director, hand_in(kofi, "Engineer training", [2, 2, 2], 0.5), 2027)
  accept(director, hand_in(kofi, "Test lab", [5, 7], 2), 2027)
  baobab = hand_in(amina, "Baobab-1 satellite", [9, 14, 8], 3, needs: station)
  accept(director, baobab, 2029)

  _ = hand_in(kofi, "Schools CubeSat", [1.5, 1.5], 0.25)
  _ = hand_in(amina, "Drought warnings", [3, 2], 1.5, needs: baobab)
  _ = hand_in(kofi, "Rocket range", [6, 9, 7], 4)
  _ = hand_in(amina, "Relay satellite", [10, 18, 16], 6)
  _ = hand_in(kofi, "Launch site", [20, 35, 30], 12)
  send_back(
    director,
    hand_in(amina, "Lunar rover", [4, 4], 1),
    reason: "Find a partner to share the cost.",
  )
  Sample { director, amina, kofi }
}

pub fn Sample.id_of(self, title: Str) -> Text {
  projects = plan_for(@director).projects
  projects.keys().first_where(id => projects.get(id)?.title == title) else panic("no such title")
}
