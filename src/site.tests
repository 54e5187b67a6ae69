// The small building site that scenes start from.
import calls { Edit, Seen }
import server/scenarios { TestClient, move_clock }
import ../share/pricing { Prices, Stage, Usd }
import ./extras { Details }
import ./helpers { invited, new_house, outlet, position, server_time, setting, signed_in }
import ./history
import ./houses { House, Room }
import ./ordering { Quote }
import ./orders { Order, OrderId, ShownOrder }
import ./requests { Request, RequestId }
import ./room_changes
import ./stages
import ./state { Name, Quantity }
import ./wiring

// Ann is buying Lot 1, whose rooms have open walls. Fay is the foreman, and Eli the electrician.
// The price list has the common extras, so an outlet costs $85, then $165, and then $240.
pub data Site {
  contractor: TestClient,
  foreman: TestClient,
  electrician: TestClient,
  ann: TestClient,
  outlet_id: Text,

  // These stay as they were at the start. `room` gives one as it is now.
  house: House,
  kitchen: Room,
  office: Room,
  den: Room,
}

const room_names: List<Name> = ["Kitchen", "Office", "Den"]

// ## Starting points

pub fn Site.open() -> Site {
  contractor = signed_in("admin")
  contractor.send(Server.extras.add_common())
  house = new_house(contractor, "Lot 1", room_names)
  Site {
    contractor,
    foreman: invited("fay", :foreman).0,
    electrician: invited("eli", :electrician).0,
    ann: invited("ann", :buyer, house.id).0,
    outlet_id: contractor.send(Server.extras.list())[0].id,
    house,
    kitchen: house.rooms[0],
    office: house.rooms[1],
    den: house.rooms[2],
  }
}

// Ann has ordered 2 outlets for the kitchen, "By the sink", for $170.
pub fn Site.with_outlets() -> (Site, ShownOrder) {
  site = Site.open()
  outlets = site.order(site.kitchen, 2, "By the sink")
  (site, outlets)
}

// Every room is past its deadline.
pub fn Site.past_deadlines() -> Site {
  site = Site.open()
  for room in site.house.rooms { site.close_orders(room) }
  site
}

// Returns a new buyer, and their own house, which has the same rooms as Lot 1.
pub fn Site.add_neighbor(self, name: Str = "bo", lot: Str = "Lot 2") -> (TestClient, House) {
  house = new_house(@contractor, lot, room_names)
  (invited(name, :buyer, house.id).0, house)
}

// Returns Al, who then buys Lot 1 with Ann.
pub fn Site.add_partner(self) -> TestClient { invited("al", :buyer, @house.id).0 }

// ## What a buyer does
// It's Ann, and an outlet, unless these are told otherwise.

// What their screen would show for the extra.
pub fn Site.quote(self, room: Room, extra: Str = "Outlet", buyer: TestClient? = none) -> Quote {
  offers = (buyer else @ann).send(Server.ordering.offers(room.house_id, room.id))
  copy offers.filter(it => it.quote.name == extra)[0].quote
}

// Orders at today's price.
pub fn Site.order(
  self,
  room: Room,
  quantity: Quantity,
  placement: Str = "",
  extra: Str = "Outlet",
  buyer: TestClient? = none,
) -> ShownOrder {
  placing = Server.ordering.place(Seen.of(@quote(room, extra, buyer)), quantity, placement)
  shown_in(room, (buyer else @ann).send(placing), placement)
}

// Makes a late request at today's price.
pub fn Site.ask(
  self,
  room: Room,
  quantity: Quantity,
  placement: Str = "",
  extra: Str = "Outlet",
  buyer: TestClient? = none,
) -> RequestId {
  asking = Server.requests.ask(Seen.of(@quote(room, extra, buyer)), quantity, placement)
  RequestId {
    house_id: room.house_id,
    room_id: room.id,
    request_id: (buyer else @ann).send(asking),
  }
}

// Returns the order as it's shown in its new room. It keeps its place, unless it's given another.
pub fn Site.change_room(
  self,
  order: ShownOrder,
  to: Room,
  placement: Text? = none,
  buyer: TestClient? = none,
) -> ShownOrder {
  typed = placement else order.placement
  (buyer else @ann).send(Server.room_changes.change(order, to.id, typed))
  shown_in(to, order.id.order_id, typed)
}

pub fn shown_in(room: Room, order_id: Str, placement: Str = "") -> ShownOrder {
  ShownOrder { id: OrderId { house_id: room.house_id, room_id: room.id, order_id }, placement }
}

pub fn as_shown(order: Order) -> ShownOrder {
  ShownOrder { id: order.id, placement: order.placement }
}

// ## What the foreman and the contractor do

// Moves a room on from open walls.
pub fn Site.advance(self, room: Room, to: Stage) {
  for stage in Stage.all.filter(it => it.step < to.step) {
    @foreman.send(Server.stages.advance(position(room, stage)))
  }
}

pub fn Site.wire(self, order: ShownOrder) { @foreman.send(Server.wiring.set_wired(order, true)) }

// Gives a room a deadline, and lets that pass.
pub fn Site.close_orders(self, room: Room) {
  shown = @foreman.send(Server.houses.one(room.house_id)).rooms.filter(it => it.id == room.id)
  _ = @foreman.send(setting(shown[0], server_time() + 1m))
  move_clock(1m)
}

// Doubles the price of an outlet at every stage.
pub fn Site.raise_prices(self) {
  dearer = Details {
    ..outlet(),
    prices: Prices { open_walls: 170, closed_walls: 330, painted: 480 },
  }

  _ = @contractor.send(Server.extras.update(@outlet_id, Edit.of(outlet(), dearer)))
}

// ## How things stand

pub fn Site.rooms(self) -> List<Room> { @foreman.send(Server.houses.one(@house.id)).rooms }

pub fn Site.room(self, name: Str) -> Room { copy @rooms().filter(it => it.name == name)[0] }

// Lot 1's, as Ann is sent them.
pub fn Site.orders(self) -> List<Order> { @ann.send(Server.orders.in_house(@house.id)) }

pub fn Site.owes(self) -> Usd { @orders().sum(it => it.total) }

// How many lines are on the first page of Lot 1's history.
pub fn Site.entries(self) -> Int {
  @foreman.send(Server.history.page(@house.id, none)).lines.size
}

// The whole site's.
pub fn Site.waiting(self) -> List<Request> { @foreman.send(Server.requests.on_site()) }
