// What has to be wired in each room before it moves on, and how the crew ticks it off.
import calls
import server/backend { Tx, User }
import ./access
import ./access { Visit }
import ./expected
import ./history
import ./houses
import ./orders
import ./orders { ShownOrder }
import ./roles
import ./state { Order, OrderKey, Room, RoomKey, State }

// A room's list. It leaves out what was wired at an earlier stage, since that's settled, and never
// anything that's unwired.
pub data Checklist { house_name: Text, room: houses.Room, items: List<orders.Order> }

pub spec fn Checklist.room_key(self) -> RoomKey { (@room.house_id, @room.id) }

export query in_house(user: User, db: State, house_id: Text) -> List<Checklist> {
  claim succeeds
    == (roles.with_rank(user.role) is not :buyer and db.houses.row(house_id) is not none)
  claim if succeeds { expected.has_each_room(db, result, house_id) }

  access.permit_reading(user, :see_site)
  checklists(db, access.visit(db, user, house_id))
}

// Only rooms that have something on their list are included, with those that are due soonest first.
export query on_site(user: User, db: State) -> List<Checklist> {
  claim succeeds == (roles.with_rank(user.role) is not :buyer)
  claim if succeeds {
    every checklist in result { expected.is_checklist(db, checklist) }
  }

  // No room that's held up is left out.
  claim if succeeds {
    every key: OrderKey {
      if db.is_unwired(key)
          and db.rooms.row((key.0, key.1)) is not none
          and db.houses.row(key.0)?.is_handed_over == false {
        any checklist in result { checklist.room_key() == (key.0, key.1) }
      }
    }
  }

  access.permit_reading(user, :see_site)
  every_room = in_open_houses(db, user)
  prove every checklist in every_room {
    checklist.items.size > 0 or db.has_nothing_unwired(checklist.room_key())
  } by {
    expected.list_has_all_that_holds_a_room_up(db, checklist)
  }

  every_room
    .filter(checklist => not checklist.items.is_empty())
    .sorted_by(checklist => checklist.room.due?.day_number() else Int.max_value())
}

fn in_open_houses(db: State, user: User) -> List<Checklist> {
  claim succeeds and every checklist in result { expected.is_checklist(db, checklist) }
  claim succeeds and every key: RoomKey {
    if db.rooms.row(key) is not none
        and db.houses.row(key.0)?.is_handed_over == false
        and access.may_enter(db, user, key.0) {
      any checklist in result { checklist.room_key() == key }
    }
  }

  open = access.visit_all(db, user).filter(visit => not visit.house.is_handed_over)
  prove every visit in open { db.houses.row(visit.house_id) == visit.house }
  prove every id: Text {
    if db.houses.row(id)?.is_handed_over == false and access.may_enter(db, user, id) {
      any visit in open { visit.house_id == id }
    }
  }

  var found = List<Checklist>()
  for done, visit in open {
    invariant every earlier in open[..done] { expected.covers(db, found, earlier.house_id) }

    found.append(checklists(db, visit))
  }

  found
}

fn checklists(db: State, visit: Visit) -> List<Checklist> {
  proved require db.houses.row(visit.house_id) == visit.house
  claim succeeds and expected.has_each_room(db, result, visit.house_id)
  claim succeeds and expected.covers(db, result, visit.house_id)

  rooms = visit.rooms(db)
  rooms.map(((id, room)) => checklist_of(db, visit, id, room))
}

fn checklist_of(db: State, visit: Visit, id: Text, room: Room) -> Checklist {
  proved require db.houses.row(visit.house_id) == visit.house
  proved require db.rooms.row((visit.house_id, id)) == room
  claim succeeds and result.room_key() == (visit.house_id, id) and expected.is_checklist(db, result)

  Checklist {
    house_name: visit.house.name,
    room: houses.describe_room(db, visit, id, room),
    items: orders.in_room(db, visit, id).filter(order => not order.stays_ticked),
  }
}

export mutation set_wired(edit db: State, edit tx: Tx, seen: ShownOrder, is_wired: Bool) {
  spec id = seen.id

  // The crew can tick off any order in an open house, and take a tick back until its room moves on.
  claim succeeds
    == (roles.with_rank(old tx.role) is not :buyer
      and old db.houses.row(id.house_id)?.is_handed_over == false
      and old db.rooms.row((id.house_id, id.room_id)) is some(room)
      and old db.orders.row(id.key()) is some(order)
      and seen.is_current(old db)
      and (is_wired or not order.stays_ticked(room)))
  claim if succeeds {
    db.orders.row(id.key())?.is_wired == is_wired
      and db.orders.differs_only_at(old db.orders, id.key())
  }

  // The harm: something that's ticked as wired at a place that the screen didn't show.
  claim if succeeds {
    every key: OrderKey {
      if db.orders.row(key) is some(now) and now.is_wired and old db.is_unwired(key) {
        (key.1, now.agreed().placement) == (id.room_id, seen.placement)
      }
    }
  }

  visit = access.visit_to(db, tx, :tick_off, seen.id.house_id)
  (order, room) = (orders.order_as_seen(db, visit, seen), visit.room(db, seen.id.room_id))
  if order.is_wired == is_wired { return }
  if not is_wired and order.is_settled(room.stage) {
    fail calls.invalid("{room.name} has moved on since that was wired, so it stays ticked.")
  }

  db.orders.put(seen.id.key(), Order { ..order, is_wired })
  item = history.item(room.name, visit.terms(order))
  history.record(edit db, edit tx, visit, if is_wired { :wired(item) } else { :unticked(item) })
}
