// How a buyer has an order go over to another room of their house.
import calls
import server/backend { Tx }
import server/private_rows { Private }
import ./access
import ./deadlines
import ./history
import ./orders { OrderId }
import ./state { Note, Order, Room, State, Terms }

// `id` has the room that the buyer's screen showed, so it's refused if the order has left that one.
export mutation change(edit db: State, edit tx: Tx, id: OrderId, room_id: Text, placement: Note) {
  visit = access.visit_to(db, tx, :change_room, id.house_id)
  order = visit.order(db, id.room_id, id.order_id)
  if order.is_wired {
    fail calls.invalid("That has already been wired, so its room can't be changed.")
  }

  (from, to) = (visit.room(db, id.room_id), visit.room(db, room_id))
  if room_id == id.room_id { fail calls.invalid("That order is already in {to.name}.") }
  check_new_room(from, to, tx.now)
  if db.history.count_under(id.house_id) >= state.max_entries {
    fail calls.invalid(
      "This house has had too many changes for an order to change room. Please ask your contractor."
    )
  }

  // It keeps its own id, which lists it among the new room's orders by when it was accepted.
  terms = Terms { ..visit.terms(order), placement }
  db.orders.remove(id.key())
  db.orders.insert((id.house_id, room_id, id.order_id), Order {
    ..order,
    terms: Private(id.house_id, terms),
  })

  history.record(edit db, edit tx, visit, :changed_room(history.item(from.name, terms), to.name))
}

fn check_new_room(from: Room, to: Room, now: Moment) {
  outcome = "The order stays in {from.name}."
  if to.stage != from.stage {
    fail calls.invalid(
      "{to.name} is at “{to.stage.label}”, and not “{from.stage.label}”. {outcome}"
    )
  }

  if deadlines.has_passed(to, now) {
    fail calls.invalid("{to.name} is past its deadline for orders. {outcome}")
  }
}
