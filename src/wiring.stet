// What has to be wired in each room before it moves on, and how the crew ticks it off.
import calls
import server/backend { Tx }
import ./access
import ./orders
import ./orders { OrderId }
import ./state { Order, State }

export mutation set_wired(edit db: State, edit tx: Tx, id: OrderId, is_wired: Bool) {
  room = access.visit_to(db, tx, :tick_off, id.house_id).room(db, id.room_id)
  order = orders.find(db, id)
  if not is_wired and room.stage.step > order.stage.step {
    fail calls.invalid("{room.name} has moved on since that was wired, so it stays ticked.")
  }

  db.orders.put(id.key(), Order { ..order, is_wired })
}
