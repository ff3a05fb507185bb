// What has happened to each request, and what its lead and the directors have said about it.
import server/backend { Now, Tx, User }
import server/private_rows { Private }
import ../share/events { Event, Remark }
import ./access
import ./account
import ./roles { Role }
import ./state { Entry, State }

pub data Line { key id: Text, at: Moment, author: Text, event: Event }

// Gives the oldest first.
export query lines(user: User, db: State, now: Now, id: Text) -> List<Line> {
  _ = access.request(db, user, now, id, :discuss)
  db.history.all().under(id).keys().map(((_, entry_id)) => {
    entry = access.entry(db, user, id, entry_id)
      else panic("whoever may discuss a request can read its history")
    Line {
      id: entry_id,
      at: entry.at,
      author: account.name_of(db, entry.author_id),
      event: with_names(db, entry.event),
    }
  })
}

fn with_names(db: State, event: Event) -> Event {
  :handed_over(from, to) = event else return event
  :handed_over(account.name_of(db, from), account.name_of(db, to))
}

// A comment doesn't alter the request, so it's allowed on an accepted one too.
export mutation comment(user: User, edit db: State, edit tx: Tx, id: Text, remark: Remark) {
  _ = access.request(db, user, tx.now, id, :discuss)
  record(edit db, edit tx, id, :commented(remark))
}

pub fn record(edit db: State, edit tx: Tx, id: Str, event: Event) {
  claim every other: Text {
    length(db, other) == length(old db, other) + if other == id { 1 } else { 0 }
  }

  lead_id = db.requests.get(id)?.lead_id else panic("a request is saved before its history")
  entry = Entry { at: tx.now, author_id: tx.user_id, event }
  db.history.insert((id, tx.new_id()), Private(lead_id, entry))
}

spec fn length(db: State, id: Text) -> Int { db.history.count_in(:under(id)) }

// No history has shrunk, and each request that has changed has a longer one.
pub spec fn records_changes(before: State, after: State) -> Bool {
  every id: Text {
    if identical(after.requests.row(id), before.requests.row(id)) {
      length(after, id) >= length(before, id)
    } else {
      length(after, id) > length(before, id)
    }
  }
}

// No entry has changed, and each new one is a director's, and is kept for its request's lead.
pub spec fn is_only_added_to(before: State, after: State, user: User) -> Bool {
  every key: (Text, Text) {
    identical(after.history.row(key), before.history.row(key))
      or (before.history.row(key) is none
        and after.history.row(key) is some(entry)
        and after.requests.row(key.0)?.lead_id == entry.owner
        and user.role >= Role.director.rank())
  }
}
