// What a project lead does with a request.
import server/backend { Tx, User }
import ../share/project { Proposal }
import ./access
import ./state { Request, State }

// Returns the new request's id.
export mutation hand_in(user: User, edit db: State, edit tx: Tx, proposal: Proposal) -> Text {
  access.check_may_hand_in(user)
  id = tx.new_id()
  db.requests.insert(id, Request { lead_id: user.id, proposal })
  id
}
