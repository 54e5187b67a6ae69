// A house's orders, how a press finds the one that its screen showed, and how one is taken back.
import calls
import fields
import server/backend { Tx, User }
import server/private_rows
import ../share/pricing { Price, Stage, Usd }
import ./access
import ./access { Visit }
import ./expected
import ./history
import ./notices
import ./roles
import ./state { Category, Item, Quantity, Reason, Room, State }

pub data OrderId { house_id: Text, room_id: Text, order_id: Text }

pub fn OrderId.key(self) -> state.OrderKey { (@house_id, @room_id, @order_id) }

// An order as someone's screen showed it, which every press on one brings back. Only its room and
// its place can change, and the id has the room.
pub data ShownOrder { id: OrderId, placement: Text }

pub spec fn ShownOrder.is_current(self, db: State) -> Bool {
  db.orders.row(@id.key()) is some(order) and order.agreed().placement == @placement
}

// `stage` is the one at which it was accepted.
pub data Order {
  id: OrderId,
  house_name: Text,
  room_name: Text,
  name: Text,
  category: Category,
  placement: Text,
  quantity: Quantity,
  stage: Stage,
  unit_price: Price,
  total: Usd,
  accepted_at: Moment,
  is_wired: Bool,
  stays_ticked: Bool,  // since its room has moved on
}

pub Order is fields.Fields

// The orders come room by room, with the oldest first.
export query in_house(user: User, db: State, house_id: Text) -> List<Order> {
  claim succeeds == access.may_enter(db, user, house_id)
  claim if succeeds {
    db.houses.row(house_id) is some(house) and result == expected.house_lines(db, house_id, house)
  }

  in_every_room(db, access.visit(db, user, house_id))
}

export query on_site(user: User, db: State) -> List<Order> {
  claim succeeds == (roles.with_rank(user.role) is :contractor)
  claim if succeeds { result == expected.site_lines(db) }

  access.permit_reading(user, :manage_orders)
  visits = access.visit_all(db, user)
  prove identical(access.houses_for(db, user), db.houses.entries())
  visits.flat_map(visit => in_every_room(db, visit))
}

fn in_every_room(db: State, visit: Visit) -> List<Order> {
  claim succeeds and result == expected.house_lines(db, visit.house_id, visit.house)

  visit.rooms(db).flat_map(((room_id, _)) => in_room(db, visit, room_id))
}

pub fn in_room(db: State, visit: Visit, room_id: Str) -> List<Order> {
  spec room_key = (visit.house_id, room_id)
  claim succeeds == (db.rooms.row(room_key) is not none)
  claim if succeeds and db.rooms.row(room_key) is some(room) {
    result == expected.room_lines(db, visit.house, room_key, room)
  }

  Room { name: room_name, stage: room_is_at, .. } = visit.room(db, room_id)
  visit.orders(db, room_id).map(((key, order)) => {
    terms = visit.terms(order)
    Order {
      id: OrderId { house_id: key.0, room_id: key.1, order_id: key.2 },
      house_name: visit.house.name,
      room_name,
      name: terms.name,
      category: terms.category,
      placement: terms.placement,
      quantity: terms.quantity,
      stage: order.stage,
      unit_price: terms.unit_price,
      total: Usd(terms.unit_price) * terms.quantity,
      accepted_at: terms.accepted_at,
      is_wired: order.is_wired,
      stays_ticked: order.is_wired and order.is_settled(room_is_at),
    }
  })
}

// An order for three outlets counts as three.
pub fn count_unwired(orders: [Order]) -> Int {
  orders.filter(order => not order.is_wired).sum(order => order.quantity)
}

// The order that a press is about, if it's still in the room and at the place that the screen
// showed.
pub fn order_as_seen(db: State, visit: Visit, seen: ShownOrder) -> state.Order {
  order = visit.order(db, seen.id.room_id, seen.id.order_id) else fail not_in_room(db, visit, seen)
  if news_of_place(visit, order, seen) is some(news) {
    fail calls.invalid("{news}, so nothing was changed.")
  }

  order
}

// An order that has changed room is still owed for, so nobody may be told that it's been removed.
fn not_in_room(db: State, visit: Visit, seen: ShownOrder) -> calls.CallError {
  for (room_id, room) in visit.rooms(db) {
    order = visit.order(db, room_id, seen.id.order_id) else continue
    start = news_of_place(visit, order, seen).map(news => "{news}, and it's") else "That order is"
    return calls.not_found("{start} now in {room.name}, so nothing was changed.")
  }

  calls.not_found("That order has been removed.")
}

// What to tell a screen that doesn't show the order's place. It's none for one that does.
fn news_of_place(visit: Visit, order: state.Order, seen: ShownOrder) -> Text? {
  placement = visit.terms(order).placement
  if placement == seen.placement { return none }
  if placement.is_blank() {
    "That order now has no place"
  } else {
    "That order's place is now “{placement}”"
  }
}

export mutation remove(edit db: State, edit tx: Tx, seen: ShownOrder) {
  claim succeeds
    == (roles.with_rank(old tx.role) is :buyer
      and old db.homes.row(tx.user_id) == seen.id.house_id
      and can_be_taken_out(old db, seen))
  claim if succeeds { is_taken_out(old db, db, seen.id) }
  claim notices.tell_buyers never called

  // A neighbor's refusal says nothing about the house.
  claim if access.is_stranger(old db, old tx, seen.id.house_id) {
    fails calls.CallError(refusal) and refusal == access.no_such_house()
  }

  visit = access.visit_to(db, tx, :order_extras, seen.id.house_id)
  item = take_out(edit db, visit, seen)
  history.record(edit db, edit tx, visit, :removed(item))
}

// Without this, an extra that can't be put in would hold its room up until the buyer removed it.
export mutation cancel(edit db: State, edit tx: Tx, seen: ShownOrder, reason: Reason) {
  claim succeeds == (roles.with_rank(old tx.role) is :contractor and can_be_taken_out(old db, seen))
  claim if succeeds { is_taken_out(old db, db, seen.id) }
  claim notices.tell_buyers.calls.size == if succeeds { 1 } else { 0 }

  // The rules check the rest of the entry, but can't see the reason that was sent.
  claim if succeeds {
    every key: (Text, Text) {
      if old db.history.row(key) is none and db.history.row(key) is some(row) {
        row.read(private_rows.read_as(key.0))?.event is some(:canceled(_, told)) and told == reason
      }
    }
  }

  visit = access.visit_to(db, tx, :manage_orders, seen.id.house_id)
  item = take_out(edit db, visit, seen)
  history.record(edit db, edit tx, visit, :canceled(item, reason))
  notices.tell_buyers(db, edit tx, visit, notices.of_cancellation(item, reason))
}

spec fn can_be_taken_out(db: State, seen: ShownOrder) -> Bool {
  id = seen.id
  db.houses.row(id.house_id)?.is_handed_over == false
    and db.rooms.row((id.house_id, id.room_id)) is not none
    and db.is_unwired(id.key())
    and seen.is_current(db)
}

// That order has gone, and no other has changed.
spec fn is_taken_out(before: State, after: State, id: OrderId) -> Bool {
  after.orders.row(id.key()) is none and after.orders.differs_only_at(before.orders, id.key())
}

fn take_out(edit db: State, visit: Visit, seen: ShownOrder) -> Item {
  order = order_as_seen(db, visit, seen)
  if order.is_wired {
    fail calls.invalid("That has already been wired, so it can't be removed.")
  }

  db.orders.remove(seen.id.key())
  history.item(visit.room(db, seen.id.room_id).name, visit.terms(order))
}
