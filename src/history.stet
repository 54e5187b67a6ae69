// What has happened in a house, so that anyone can check when a room moved and what was ordered
// first.
import server/backend { Tx, User }
import server/private_rows { Private }
import ../share/pricing { Stage }
import ./access
import ./access { Visit }
import ./expected
import ./roles
import ./state { Entry, Event, Item, Reason, State, Terms }

pub data Line { key id: Text, at: Moment, author: Text, event: ShownEvent }

// This differs from a saved Event only in that a cancellation or a decline may have no reason.
pub type ShownEvent =
  | ordered(Item)
  | removed(Item)
  | canceled(Item, Reason?)
  | wired(Item)
  | unticked(Item)
  | advanced(room_name: Text, to: Stage)
  | moved_back(room_name: Text, to: Stage)
  | handed_over
  | reopened
  | set_deadline(room_names: List<Text>, to: Moment?)
  | requested(Item)
  | withdrew(Item)
  | accepted(Item)
  | declined(Item, Reason?)
  | changed_room(from: Item, to: Text)

pub fn ShownEvent.new(event: Event, shows_reason: Bool) -> ShownEvent {
  match event {
    :ordered(item) => :ordered(item)
    :removed(item) => :removed(item)
    :canceled(item, reason) => :canceled(item, if shows_reason { reason } else { none })
    :wired(item) => :wired(item)
    :unticked(item) => :unticked(item)
    :advanced(room_name, to) => :advanced(room_name, to)
    :moved_back(room_name, to) => :moved_back(room_name, to)
    :handed_over => :handed_over
    :reopened => :reopened
    :set_deadline(room_names, to) => :set_deadline(room_names, to)
    :requested(item) => :requested(item)
    :withdrew(item) => :withdrew(item)
    :accepted(item) => :accepted(item)
    :declined(item, reason) => :declined(item, if shows_reason { reason } else { none })
    :changed_room(from, to) => :changed_room(from, to)
  }
}

// `next` is what to pass as `before` for the following page, if there is one.
pub data Page { lines: List<Line>, next: Text? }

const page_size = 50

// The newest lines come first.
export query page(user: User, db: State, house_id: Text, before: Text?) -> Page {
  claim succeeds == access.may_enter(db, user, house_id)

  // Each line is an entry of this house, as it was written, but for what's kept from a buyer.
  claim if succeeds {
    every line in result.lines {
      db.history.row((house_id, line.id)) is some(row)
        and row.read(private_rows.read_as(house_id)) is some(entry)
        and expected.is_history_line(db, user, house_id, line, entry)
    }
  }

  // Nothing that a buyer did tells another the name of someone who isn't buying the house with
  // them.
  claim if succeeds and roles.with_rank(user.role) is :buyer {
    every line in result.lines {
      if line.event is :ordered(_)
            | :removed(_)
            | :changed_room(_, _)
            | :requested(_)
            | :withdrew(_)
          and line.author != "A previous buyer" {
        any id: Text {
          db.homes.row(id) == house_id and line.author == (db.names.row(id) else "")
        }
      }
    }
  }

  visit = access.visit(db, user, house_id)
  newest_first = db.history.all().under(visit.house_id).reversed()
  found = newest_first.page(before else "", page_size, (key, row) => some((copy key.1, copy row)))
  Page { lines: found.items.map(((id, row)) => visit.line(db, id, row)), next: found.next }
}

pub fn record(edit db: State, edit tx: Tx, visit: Visit, take event: Event) {
  entry = Entry { at: tx.now, author_id: tx.user_id, event }
  db.history.insert((visit.house_id, tx.new_id()), Private(visit.house_id, entry))
}

pub fn item(room_name: Str, terms: Terms) -> Item {
  Item { room_name, name: terms.name, quantity: terms.quantity, unit_price: terms.unit_price }
}
