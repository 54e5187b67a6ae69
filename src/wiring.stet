// What has to be wired in each room before it moves on, and how the crew ticks it off.
import calls
import server/backend { Tx, User }
import ../share/pricing { Stage }
import ./access
import ./access { Visit }
import ./history
import ./houses
import ./orders
import ./orders { OrderId }
import ./roles
import ./state { Order, State }

// A room's list. It leaves out what was wired at an earlier stage, since that's settled.
pub data Checklist { house_name: Text, room: houses.Room, items: List<orders.Order> }

export query in_house(user: User, db: State, house_id: Text) -> List<Checklist> {
  access.permit_reading(user, :see_site)
  checklists(db, access.visit(db, user, house_id))
}

// Only rooms that have something on their list are included, with those that are due soonest first.
export query on_site(user: User, db: State) -> List<Checklist> {
  access.permit_reading(user, :see_site)
  access.visit_all(db, user)
    .filter(visit => not visit.house.is_handed_over)
    .flat_map(visit => checklists(db, visit))
    .filter(checklist => not checklist.items.is_empty())
    .sorted_by(checklist => checklist.room.due?.day_number() else Int.max_value())
}

fn checklists(db: State, visit: Visit) -> List<Checklist> {
  visit.rooms(db).map(((id, room)) => Checklist {
    house_name: visit.house.name,
    room: houses.describe_room(db, visit, id, room),
    items: orders.in_room(db, visit, id).filter(order => not is_settled(order.stage, room.stage)),
  })
}

fn is_settled(accepted_at: Stage, room_is_at: Stage) -> Bool { room_is_at.step > accepted_at.step }

export mutation set_wired(edit db: State, edit tx: Tx, id: OrderId, is_wired: Bool) {
  // The crew can tick off any order in an open house, and take a tick back until its room moves on.
  claim succeeds
    == (roles.with_rank(old tx.role) is not :buyer
      and old db.houses.row(id.house_id)?.is_handed_over == false
      and old db.rooms.row((id.house_id, id.room_id)) is some(room)
      and old db.orders.row(id.key()) is some(order)
      and (is_wired or not order.is_wired or room.stage.step <= order.stage.step))
  claim if succeeds {
    db.orders.row(id.key())?.is_wired == is_wired
      and db.orders.differs_only_at(old db.orders, id.key())
  }

  visit = access.visit_to(db, tx, :tick_off, id.house_id)
  (room, order) = (visit.room(db, id.room_id), orders.find(db, id))
  if order.is_wired == is_wired { return }
  if not is_wired and is_settled(order.stage, room.stage) {
    fail calls.invalid("{room.name} has moved on since that was wired, so it stays ticked.")
  }

  db.orders.put(id.key(), Order { ..order, is_wired })
  item = history.item(room.name, visit.read(order.terms))
  history.record(edit db, edit tx, visit, if is_wired { :wired(item) } else { :unticked(item) })
}
