// What each query should send, worked out plainly from the saved rows. Each query claims to agree
// with this file. Don't share code between the two, or one slip would change both.
import server/backend { User }
import server/members
import ../share/pricing { Usd }
import ./access
import ./history { Line }
import ./houses
import ./orders
import ./requests
import ./roles
import ./state { Entry, House, Order, OrderKey, Request, RequestKey, Room, RoomKey, State }
import ./wiring { Checklist }

// ## Orders

// What an order costs: the price at which it was accepted, times its quantity.
pub spec fn cost(order: Order) -> Usd { Usd(order.agreed().unit_price) * order.agreed().quantity }

pub spec fn line(house: House, room: Room, key: OrderKey, order: Order) -> orders.Order {
  terms = order.agreed()
  orders.Order {
    id: orders.OrderId { house_id: key.0, room_id: key.1, order_id: key.2 },
    house_name: house.name,
    room_name: room.name,
    name: terms.name,
    category: terms.category,
    placement: terms.placement,
    quantity: terms.quantity,
    stage: order.stage,
    unit_price: terms.unit_price,
    total: cost(order),
    accepted_at: terms.accepted_at,
    is_wired: order.is_wired,
    stays_ticked: order.stays_ticked(room),
  }
}

pub spec fn room_lines(db: State, house: House, key: RoomKey, room: Room) -> List<orders.Order> {
  db.orders_in(key).map(((order_key, order)) => line(house, room, order_key, order))
}

pub spec fn house_lines(db: State, house_id: Text, house: House) -> List<orders.Order> {
  db.rooms_in(house_id).flat_map(((id, room)) => room_lines(db, house, (house_id, id), room))
}

pub spec fn site_lines(db: State) -> List<orders.Order> {
  db.houses.entries().flat_map(((id, house)) => house_lines(db, id, house))
}

// The harm that those are there to prevent: an order that's billed twice, left off, or billed to
// another house.
pub proof fn statement_has_each_order_once(db: State, house_id: Text, house: House, key: OrderKey) {
  claim times_listed(house_lines(db, house_id, house), key)
    == if key.0 == house_id and is_in_a_room(db, key) { 1 } else { 0 }

  rooms = db.rooms_in(house_id)
  is_saved = key.0 == house_id and db.orders.row(key) is not none
  prove every (id, room) in rooms {
    times_listed(room_lines(db, house, (house_id, id), room), key)
      == if is_saved and id == key.1 { 1 } else { 0 }
  } by {
    room_has_each_order_once(db, house, (house_id, id), room, key)
  }

  listed_under_one(
    rooms,
    ((id, room)) => room_lines(db, house, (house_id, id), room),
    key.1,
    key,
    is_saved,
  )
}

pub proof fn site_has_each_order_once(db: State, key: OrderKey) {
  claim times_listed(site_lines(db), key)
    == if db.houses.row(key.0) is not none and is_in_a_room(db, key) { 1 } else { 0 }

  prove every (id, house) in db.houses.entries() {
    times_listed(house_lines(db, id, house), key)
      == if is_in_a_room(db, key) and id == key.0 { 1 } else { 0 }
  } by {
    statement_has_each_order_once(db, id, house, key)
  }

  listed_under_one(
    db.houses.entries(),
    ((id, house)) => house_lines(db, id, house),
    key.0,
    key,
    is_in_a_room(db, key),
  )
}

pub proof fn room_has_each_order_once(
  db: State,
  house: House,
  room_key: RoomKey,
  room: Room,
  key: OrderKey,
) {
  claim times_listed(room_lines(db, house, room_key, room), key)
    == if (key.0, key.1) == room_key and db.orders.row(key) is not none { 1 } else { 0 }

  accepted = db.orders_in(room_key)
  state.key_comes_once(accepted, key)
}

spec fn times_listed(lines: [orders.Order], key: OrderKey) -> Int {
  lines.count(it => (it.id.house_id, it.id.room_id, it.id.order_id) == key)
}

spec fn is_in_a_room(db: State, key: OrderKey) -> Bool {
  db.orders.row(key) is not none and db.rooms.row((key.0, key.1)) is not none
}

// If only the group with this id can list an order, the groups together list it just as often.
proof fn listed_under_one<V: Exact>(
  groups: [(Text, V)],
  lines: fn((Text, V)) -> List<orders.Order>,
  id: Text,
  key: OrderKey,
  is_listed: Bool,
) {
  require groups.strictly_sorted((a, b) => a.0 < b.0)
  require every group in groups {
    times_listed(lines(group), key) == if is_listed and group.0 == id { 1 } else { 0 }
  }

  claim times_listed(groups.flat_map(lines), key)
    == if is_listed and groups.any(group => group.0 == id) { 1 } else { 0 }

  if groups.size > 0 {
    listed_under_one(groups[..groups.size - 1], lines, id, key, is_listed)
  }
}

// ## Requests

pub spec fn request_line(
  house: House,
  room: Room,
  key: RequestKey,
  request: Request,
) -> requests.Request {
  wish = request.asked()
  requests.Request {
    id: requests.RequestId { house_id: key.0, room_id: key.1, request_id: key.2 },
    house_name: house.name,
    room_name: room.name,
    name: wish.name,
    placement: wish.placement,
    quantity: wish.quantity,
    stage: request.stage,
    unit_price: wish.unit_price,
    total: Usd(wish.unit_price) * wish.quantity,
    asked_at: wish.asked_at,
  }
}

pub spec fn room_requests(
  db: State,
  house: House,
  key: RoomKey,
  room: Room,
) -> List<requests.Request> {
  db.requests_in(key)
    .map(((request_key, request)) => request_line(house, room, request_key, request))
}

pub spec fn house_requests(db: State, house_id: Text, house: House) -> List<requests.Request> {
  db.rooms_in(house_id).flat_map(((id, room)) => room_requests(db, house, (house_id, id), room))
}

pub spec fn site_requests(db: State) -> List<requests.Request> {
  db.houses.entries().flat_map(((id, house)) => house_requests(db, id, house))
}

// ## Rooms and houses

// Each of the room's orders is in its figures once.
pub spec fn is_room(db: State, shown: houses.Room, key: RoomKey, room: Room) -> Bool {
  accepted = db.orders_in(key)
  (shown.house_id, shown.id) == key
    and (shown.name, shown.stage, shown.due) == (room.name, room.stage, room.due)
    and shown.deadline == room.deadline
    and shown.requests == db.requests_in(key).size
    and shown.total == accepted.sum(((_, order)) => cost(order))
    and shown.ordered == accepted.sum(((_, order)) => order.agreed().quantity)
    and shown.unwired
      == accepted.sum(((_, order)) => if order.is_wired { 0 } else { order.agreed().quantity })
}

pub spec fn is_house(db: State, shown: houses.House, id: Text, house: House) -> Bool {
  rooms = db.rooms_in(id)
  (shown.id, shown.name, shown.address) == (id, house.name, house.address)
    and shown.is_handed_over == house.is_handed_over
    and shown.buyers == db.buyers_of(id).map(buyer_id => db.names.row(buyer_id) else "")
    and shown.rooms.size == rooms.size
    and every i, (room_id, room) in rooms { is_room(db, shown.rooms[i], (id, room_id), room) }
}

// ## History

pub spec fn is_history_line(
  db: State,
  user: User,
  house_id: Text,
  shown: Line,
  entry: Entry,
) -> Bool {
  is_crew = roles.with_rank(user.role) is not :buyer
  name = db.names.row(entry.author_id) else ""
  is_still_buying = db.buyers_of(house_id).has(entry.author_id)
  had_the_house = db.arrivals.row(user.id) is not some(newest) or newest < shown.id
  shown.at == entry.at and match (entry.event, shown.event) {
    (:ordered(item), :ordered(told))
      | (:removed(item), :removed(told))
      | (:requested(item), :requested(told))
      | (:withdrew(item), :withdrew(told)) => told == item
        and shown.author == if is_crew or is_still_buying { name } else { "A previous buyer" }
    (:changed_room(item, room), :changed_room(told, to)) => (told, to) == (item, room)
      and shown.author == if is_crew or is_still_buying { name } else { "A previous buyer" }
    (:canceled(item, reason), :canceled(told, why))
      | (:declined(item, reason), :declined(told, why)) => told == item
        and shown.author == name
        and why == if is_crew or had_the_house { some(reason) } else { none }
    (:wired(item), :wired(told))
      | (:unticked(item), :unticked(told))
      | (:accepted(item), :accepted(told)) => told == item and shown.author == name
    (:advanced(room, stage), :advanced(told, to))
      | (:moved_back(room, stage), :moved_back(told, to)) =>
        (told, to) == (room, stage) and shown.author == name
    (:handed_over, :handed_over) | (:reopened, :reopened) => shown.author == name
    (:set_deadline(rooms, time), :set_deadline(told, to)) =>
      (told, to) == (rooms, time) and shown.author == name
    else => false
  }
}

// The harm that an arrival is there to prevent: a buyer reading a reason that
// was already in the history when they got the house. The rules make the first `require` true
// as they get it, and keep the second true for as long as they have it.
pub proof fn newcomer_reads_no_old_reason(
  then: State,
  now: State,
  user: User,
  house_id: Text,
  shown: Line,
  entry: Entry,
) {
  require then.is_newest_entry(house_id, then.arrivals.row(user.id))
  require now.arrivals.row(user.id) == then.arrivals.row(user.id)
  require roles.with_rank(user.role) is :buyer, is_history_line(now, user, house_id, shown, entry)
  claim if then.history.row((house_id, shown.id)) is not none {
    not (shown.event is :canceled(_, some(_)) | :declined(_, some(_)))
  }
}

// ## Mail

// The same harm by mail: news of a press going to someone who got the house, or got
// it back, after that press. The two `require`s are as for a reason, above.
pub proof fn newcomer_gets_no_old_mail(
  then: State,
  now: State,
  member: members.Member,
  house_id: Text,
  entry_id: Text,
) {
  require then.is_newest_entry(house_id, then.arrivals.row(member.id))
  require now.arrivals.row(member.id) == then.arrivals.row(member.id)
  claim if then.history.row((house_id, entry_id)) is not none {
    not access.may_be_mailed(now, member, house_id, entry_id)
  }
}

// ## Wiring lists

// A room's list has all that's unwired, and what's been ticked but can still be unticked.
pub spec fn list_items(db: State, house: House, key: RoomKey, room: Room) -> List<orders.Order> {
  room_lines(db, house, key, room).filter(it => not it.stays_ticked)
}

pub spec fn is_checklist(db: State, shown: Checklist) -> Bool {
  key = shown.room_key()
  db.houses.row(key.0) is some(house)
    and db.rooms.row(key) is some(room)
    and shown.house_name == house.name
    and is_room(db, shown.room, key, room)
    and shown.items == list_items(db, house, key, room)
}

// No room of the house is without its list.
pub spec fn covers(db: State, lists: [Checklist], house_id: Text) -> Bool {
  every id: Text {
    if db.rooms.row((house_id, id)) is not none {
      any checklist in lists { checklist.room_key() == (house_id, id) }
    }
  }
}

// There's one list for each room of the house, in the rooms' order.
pub spec fn has_each_room(db: State, lists: [Checklist], house_id: Text) -> Bool {
  lists.map(it => it.room_key()) == db.rooms_in(house_id).map(((id, _)) => (house_id, id))
    and every checklist in lists { is_checklist(db, checklist) }
}

// The harm that a list is there to prevent: a room that's held up by something that the crew isn't
// shown. `stages.advance` claims that only what's unwired holds a room up.
pub proof fn list_has_all_that_holds_a_room_up(db: State, shown: Checklist) {
  require is_checklist(db, shown)

  spec key = shown.room_key()
  claim every id: Text {
    db.is_unwired((key.0, key.1, id))
      == any item in shown.items { item.id.order_id == id and not item.is_wired }
  }

  claim shown.items.all(item => item.is_wired) == db.has_nothing_unwired(key)

  // The page goes by this count to let the foreman press the button.
  claim (shown.room.unwired == 0) == db.has_nothing_unwired(key)

  accepted = db.orders_in(key)
  prove every (order_key, order) in accepted { db.orders.row((key.0, key.1, order_key.2)) == order }
  prove every id: Text {
    if db.orders.row((key.0, key.1, id)) is some(order) {
      accepted.has(((key.0, key.1, id), order))
    }
  }

  prove accepted.all(((_, order)) => order.is_wired) == db.has_nothing_unwired(key)
  if db.houses.row(key.0) is some(house) and db.rooms.row(key) is some(room) {
    prove every (order_key, order) in accepted {
      order.is_wired or shown.items.has(line(house, room, order_key, order))
    }
  }
}
