// Proves that what a lead and the directors write about a request shows in no reply to another
// lead. Nothing calls this code, but main.stet imports it so that it's proved.
import server/backend { Now, User }
import server/private_rows { Private }
import server/store
import ../share/plan { Plan }
import ./account
import ./budget
import ./history
import ./reasons
import ./requests
import ./roles { Role }
import ./state { Entry, State }

// Every query that a lead may call. Add a case for each new one. `why` is one request's part of the
// reply that has the reasons. The spreadsheet is made from the plan and those.
pub type Query = me | plan | returned | details(id: Text) | lines(id: Text) | why(id: Text)

type Reply =
  | me(account.Me)
  | plan(Plan)
  | returned(List<Text>)
  | details(requests.Details)
  | lines(List<history.Line>)
  | why(reasons.Why?)

type Outcome<E> = replied(Reply) | refused(E)

fn reply_to(user: User, db: State, now: Now, query: Query) -> Reply {
  match query {
    :me => :me(account.me(user, db))
    :plan => :plan(budget.current(user, db, now))
    :returned => :returned(requests.returned(user, db))
    :details(id) => :details(requests.details(user, db, now, id))
    :lines(id) => :lines(history.lines(user, db, now, id))
    :why(id) => :why(reasons.readable(user, db).get(id))
  }
}

fn outcome<E>(ask: fn() -> Reply fails E) -> Outcome<E> {
  :replied(ask() catch refusal { return :refused(refusal) })
}

// Any other histories at all would give a lead the same reply, or the same refusal, unless they ask
// for the history or the reason of a request that they lead now.
pub fn histories_change_no_reply(
  user: User,
  edit db: State,
  now: Now,
  query: Query,
  take other_histories: store.Table<(Text, Text), Private<Entry>>,
) -> ProofOnly<Bool> fails nothing {
  claim result

  // This doesn't ask access.stet, or a mistake there would change the rule along with the code.
  is_own = query is :lines(id) | :why(id) and db.requests.get(id)?.lead_id == user.id
  if is_own or user.role >= Role.director.rank() { return proof_only(true) }

  before = outcome(() => reply_to(user, db, now, query))
  db.history = other_histories
  after = outcome(() => reply_to(user, db, now, query))
  proof_only(identical(before, after))
}
