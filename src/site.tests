// The small building site that most scenes start from.
import calls { Seen }
import server/scenarios { TestClient, move_clock }
import ../share/pricing { Stage }
import ./helpers { add_extra, invited, new_house, outlet, position, server_time, setting, signed_in }
import ./houses { House, Room }
import ./ordering { Quote }
import ./orders { Order, OrderId, ShownOrder }
import ./requests { Request, RequestId }
import ./stages
import ./state { Quantity }
import ./wiring

// Ann is buying the house. An outlet costs $85, then $160, and then $240.
pub data Site {
  contractor: TestClient,
  foreman: TestClient,
  ann: TestClient,
  house: House,
  kitchen: Room,
  bedroom: Room,
  outlet_id: Text,
}

pub fn Site.open() -> Site {
  contractor = signed_in("admin")
  house = new_house(contractor, "Lot 4")
  Site {
    contractor,
    foreman: invited("fay", :foreman).0,
    ann: invited("ann", :buyer, house.id).0,
    house,
    kitchen: house.rooms[0],
    bedroom: house.rooms[1],
    outlet_id: add_extra(contractor, outlet()),
  }
}

pub fn Site.electrician(self) -> TestClient { invited("eli", :electrician).0 }

pub fn Site.kitchen_now(self) -> Room { @foreman.send(Server.houses.one(@house.id)).rooms[0] }

// Has the foreman move a room on from open walls.
pub fn Site.advance(self, room: Room, to: Stage) {
  for stage in Stage.all.filter(it => it.step < to.step) {
    @foreman.send(Server.stages.advance(position(room, stage)))
  }
}

// What Ann's screen would show for an outlet.
pub fn Site.quote(self, room: Room) -> Quote {
  copy @ann.send(Server.ordering.offers(room.house_id, room.id))[0].quote
}

// Has Ann order outlets at today's price.
pub fn Site.order(self, room: Room, quantity: Quantity, placement: Str = "") -> ShownOrder {
  order_id = @ann.send(Server.ordering.place(Seen.of(@quote(room)), quantity, placement))
  shown_in(room, order_id, placement)
}

pub fn shown_in(room: Room, order_id: Str, placement: Str = "") -> ShownOrder {
  ShownOrder { id: OrderId { house_id: room.house_id, room_id: room.id, order_id }, placement }
}

pub fn as_shown(order: Order) -> ShownOrder {
  ShownOrder { id: order.id, placement: order.placement }
}

pub fn Site.orders(self) -> List<Order> { @ann.send(Server.orders.in_house(@house.id)) }

pub fn Site.wire(self, order: ShownOrder) { @foreman.send(Server.wiring.set_wired(order, true)) }

// Has the foreman give a room a deadline, and lets that pass.
pub fn Site.close_orders(self, room: Room) {
  shown = @foreman.send(Server.houses.one(room.house_id)).rooms.filter(it => it.id == room.id)
  _ = @foreman.send(setting(shown[0], server_time() + 1m))
  move_clock(1m)
}

// Has Ann ask for outlets at today's price.
pub fn Site.ask(self, room: Room, quantity: Quantity, placement: Str = "") -> RequestId {
  request_id = @ann.send(Server.requests.ask(Seen.of(@quote(room)), quantity, placement))
  RequestId { house_id: room.house_id, room_id: room.id, request_id }
}

pub fn Site.waiting(self) -> List<Request> { @foreman.send(Server.requests.on_site()) }
