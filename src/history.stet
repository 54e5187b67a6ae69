// What has happened in a house, so that anyone can check when a room moved and what was ordered
// first.
import server/backend { Tx, User }
import server/private_rows { Private }
import ./access
import ./access { Visit }
import ./account
import ./state { Entry, Event, Item, State, Terms }

pub data Line { key id: Text, at: Moment, author: Text, event: Event }

// `next` is what to pass as `before` for the following page, if there is one.
pub data Page { lines: List<Line>, next: Text? }

const page_size = 50

// The newest lines come first.
export query page(user: User, db: State, house_id: Text, before: Text?) -> Page {
  claim succeeds == access.may_enter(db, user, house_id)

  // Each line is an entry of this house, as it was written.
  claim if succeeds {
    every line in result.lines {
      db.history.row((house_id, line.id)) is some(row)
        and row.read(private_rows.read_as(house_id)) is some(entry)
        and (line.at, line.event) == (entry.at, entry.event)
        and line.author == (db.names.row(entry.author_id) else "")
    }
  }

  visit = access.visit(db, user, house_id)
  newest_first = db.history.all().under(visit.house_id).reversed()
  found = newest_first.page(before else "", page_size, (key, row) => some((copy key.1, copy row)))
  lines = found.items.map(((id, row)) => {
    Entry { at, author_id, event } = visit.read(row)
    Line { id, at, author: account.name_of(db, author_id), event }
  })

  Page { lines, next: found.next }
}

pub fn record(edit db: State, edit tx: Tx, visit: Visit, take event: Event) {
  entry = Entry { at: tx.now, author_id: tx.user_id, event }
  db.history.insert((visit.house_id, tx.new_id()), Private(visit.house_id, entry))
}

pub fn item(room_name: Str, terms: Terms) -> Item {
  Item { room_name, name: terms.name, quantity: terms.quantity, unit_price: terms.unit_price }
}
