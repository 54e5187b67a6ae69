// A site with the common extras, for the owner's cases about places, searches, amounts, disabling
// and cancellations.
import calls { Seen }
import server/scenarios { TestClient }
import ../share/pricing { Usd }
import ./extras
import ./helpers { invited, signed_in }
import ./history
import ./houses { Room }
import ./ordering { Quote }
import ./orders { Order }
import ./room_changes
import ./setup
import ./site { as_shown }
import ./state { Name, Quantity }

// Ann and Al buy Lot 1, and Bo Lot 2. Ann has ordered 2 outlets for the kitchen, "By the sink".
pub data Lots {
  contractor: TestClient,
  fay: TestClient,
  eli: TestClient,
  ann: TestClient,
  al: TestClient,
  bo: TestClient,
  lot_1: Text,
  lot_2: Text,
}

pub fn Lots.open() -> Lots {
  contractor = signed_in("admin")
  contractor.send(Server.extras.add_common())
  (lot_1, lot_2) = (add_lot(contractor, "Lot 1"), add_lot(contractor, "Lot 2"))
  lots = Lots {
    contractor,
    fay: invited("fay", :foreman).0,
    eli: invited("eli", :electrician).0,
    ann: invited("ann", :buyer, lot_1).0,
    al: invited("al", :buyer, lot_1).0,
    bo: invited("bo", :buyer, lot_2).0,
    lot_1,
    lot_2,
  }

  order(lots.ann, 2, "Outlet", placement: "By the sink")
  lots
}

// Returns its id.
pub fn add_lot(contractor: TestClient, name: Name) -> Text {
  details = setup.Details { name, address: "" }
  contractor.send(Server.setup.add_house(details, ["Kitchen", "Office", "Den"]))
}

// What a buyer's screen would show for an extra in their own house.
pub fn quote(buyer: TestClient, extra: Str, room: Str = "Kitchen") -> Seen<Quote> {
  house = copy buyer.send(Server.houses.list())[0]
  room_id = copy house.rooms.filter(it => it.name == room)[0].id
  offers = buyer.send(Server.ordering.offers(house.id, room_id))
  Seen.of(offers.filter(it => it.quote.name == extra)[0].quote)
}

pub fn order(
  buyer: TestClient,
  quantity: Quantity,
  extra: Str,
  room: Str = "Kitchen",
  placement: Str = "",
) {
  _ = buyer.send(Server.ordering.place(quote(buyer, extra, room), quantity, placement))
}

// ## Lot 1

pub fn Lots.room(self, name: Str) -> Room {
  copy @fay.send(Server.houses.one(@lot_1)).rooms.filter(it => it.name == name)[0]
}

pub fn Lots.orders(self) -> List<Order> { @fay.send(Server.orders.in_house(@lot_1)) }

pub fn Lots.owes(self) -> Usd { @orders().sum(it => it.total) }

pub fn Lots.entries(self) -> Int { @fay.send(Server.history.page(@lot_1, none)).lines.size }

// Has Al change the outlets' room.
pub fn Lots.change_outlets(self, room: Str, placement: Str) {
  @al.send(Server.room_changes.change(as_shown(@orders()[0]), @room(room).id, placement))
}
