// How a buyer has an order go over to another room of their house.
import calls
import server/backend { Tx }
import server/private_rows { Private }
import ./access
import ./deadlines
import ./expected
import ./history
import ./orders { ShownOrder }
import ./roles
import ./state { Note, Order, OrderKey, Room, State, Terms }

export mutation change(
  edit db: State,
  edit tx: Tx,
  seen: ShownOrder,
  room_id: Text,
  placement: Note,
) {
  spec id = seen.id
  spec new_key = (id.house_id, room_id, id.order_id)

  // Neither the price list nor the number of orders comes into it.
  claim succeeds
    == (roles.with_rank(old tx.role) is :buyer
      and old db.homes.row(tx.user_id) == id.house_id
      and old db.houses.row(id.house_id)?.is_handed_over == false
      and old db.is_unwired(id.key())
      and seen.is_current(old db)
      and room_id != id.room_id
      and old db.rooms.row((id.house_id, room_id)) is some(room)
      and old db.rooms.row((id.house_id, id.room_id))?.stage == room.stage
      and (room.deadline is not some(deadline) or old tx.now < deadline)
      and old db.history.count_in(:under(id.house_id)) < 10_000)

  // The whole order goes over, with the place that was typed.
  claim if succeeds {
    db.orders.row(id.key()) is none
      and old db.orders.row(id.key()) is some(was)
      and db.orders.row(new_key) is some(now)
      and now == Order { ..was, terms: now.terms }
      and now.agreed() == Terms { ..was.agreed(), placement }
  }

  // It takes no other order's place, and no other changes.
  claim if succeeds {
    old db.orders.row(new_key) is none and every key: OrderKey {
      key == id.key() or key == new_key or db.orders.row(key) == old db.orders.row(key)
    }
  }

  // The harms: a change to what's owed, or an order that's lost or doubled.
  claim if succeeds {
    db.orders.sum_change(old db.orders, it => expected.cost(it).units) == 0
      and db.orders.count_in(:under(id.house_id)) == old db.orders.count_in(:under(id.house_id))
  }

  // A neighbor's refusal says nothing about the house.
  claim if access.is_stranger(old db, old tx, id.house_id) {
    fails calls.CallError(refusal) and refusal == access.no_such_house()
  }

  visit = access.visit_to(db, tx, :change_room, seen.id.house_id)
  order = orders.order_as_seen(db, visit, seen)
  if order.is_wired {
    fail calls.invalid("That has already been wired, so its room can't be changed.")
  }

  (from, to) = (visit.room(db, seen.id.room_id), visit.room(db, room_id))
  if from.stage.step > order.stage.step { panic("no room moves on over an unwired order") }
  if room_id == seen.id.room_id { fail calls.invalid("That order is already in {to.name}.") }
  check_new_room(from, to, tx.now)
  if db.history.count_under(seen.id.house_id) >= state.max_entries {
    fail calls.invalid(
      "This house has had too many changes for an order to change room. Please ask your contractor."
    )
  }

  // It keeps its own id, which lists it among the new room's orders by when it was accepted.
  terms = Terms { ..visit.terms(order), placement }
  db.orders.remove(seen.id.key())
  db.orders.insert((seen.id.house_id, room_id, seen.id.order_id), Order {
    ..order,
    terms: Private(seen.id.house_id, terms),
  })

  history.record(edit db, edit tx, visit, :changed_room(history.item(from.name, terms), to.name))
}

fn check_new_room(from: Room, to: Room, now: Moment) {
  outcome = "The order stays in {from.name}."
  if to.stage != from.stage {
    fail calls.invalid(
      "{to.name} is at “{to.stage.label}”, and not “{from.stage.label}”. {outcome}"
    )
  }

  if deadlines.has_passed(to, now) {
    fail calls.invalid("{to.name} is past its deadline for orders. {outcome}")
  }
}
