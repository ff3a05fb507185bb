// Who may see and do what. Queries and mutations ask here, and don't test the user themselves.
import calls
import server/backend { User }
import ./roles

pub fn is_director(user: User) -> Bool { roles.with_rank(user.role) is :director }

pub fn check_may_hand_in(user: User) {
  if is_director(user) {
    fail calls.forbidden("A finance director decides on requests, and so can't hand one in.")
  }
}
