// Late requests, which a buyer may make once a room is past its deadline.
import calls { Seen }
import fields
import server/backend { Tx, User }
import server/private_rows { Private }
import ../share/pricing { Price, Stage, Usd }
import ./access
import ./access { Visit }
import ./deadlines
import ./extras
import ./history
import ./notices
import ./ordering
import ./ordering { Quote }
import ./state { Item, Name, Note, Quantity, Reason, RequestKey, Room, State, Wish }

pub data RequestId { house_id: Text, room_id: Text, request_id: Text }

pub fn RequestId.key(self) -> RequestKey { (@house_id, @room_id, @request_id) }

// `total` is what it would cost if it were accepted.
pub data Request {
  id: RequestId,
  house_name: Text,
  room_name: Text,
  name: Name,
  placement: Text,
  quantity: Quantity,
  stage: Stage,
  unit_price: Price,
  total: Usd,
  asked_at: Moment,
}

pub Request is fields.Fields

// ## What's waiting

// The requests come room by room, with the oldest first.
export query in_house(user: User, db: State, house_id: Text) -> List<Request> {
  waiting_in(db, access.visit(db, user, house_id))
}

// The oldest come first. An id sorts after earlier ones, even if the clock has been set back.
export query on_site(user: User, db: State) -> List<Request> {
  access.permit_reading(user, :see_site)
  access.visit_all(db, user)
    .flat_map(visit => waiting_in(db, visit))
    .sorted_by(request => copy request.id.request_id)
}

export query count(user: User, db: State) -> Int {
  access.permit_reading(user, :see_site)
  db.requests.size()
}

fn waiting_in(db: State, visit: Visit) -> List<Request> {
  visit.rooms(db).flat_map(((room_id, room)) => in_room(db, visit, room_id, room))
}

fn in_room(db: State, visit: Visit, room_id: Str, room: Room) -> List<Request> {
  visit.requests(db, room_id).map(((key, request)) => {
    wish = visit.wish(request)
    Request {
      id: RequestId { house_id: key.0, room_id: key.1, request_id: key.2 },
      house_name: visit.house.name,
      room_name: room.name,
      name: wish.name,
      placement: wish.placement,
      quantity: wish.quantity,
      stage: request.stage,
      unit_price: wish.unit_price,
      total: Usd(wish.unit_price) * wish.quantity,
      asked_at: wish.asked_at,
    }
  })
}

// ## What a buyer does

// Returns the new request's id.
export mutation ask(
  edit db: State,
  edit tx: Tx,
  seen: Seen<Quote>,
  quantity: Quantity,
  placement: Note,
) -> Text {
  Quote { house_id, room_id, extra_id, .. } = seen.value
  visit = access.visit_to(db, tx, :ask_late, house_id)
  room = visit.room(db, room_id)
  extra = extras.find(db, extra_id)
  ordering.check_quote(seen.value, room, extra, outcome: "No request was made.")
  if not deadlines.has_passed(room, tx.now) {
    fail calls.invalid(
      "{room.name} is taking orders, so there's no need to ask. No request was made."
    )
  }

  ordering.check_limits(db, house_id)

  wish = Wish {
    extra_id,
    name: extra.name,
    description: extra.description,
    unit_price: extra.prices.at(room.stage),
    quantity,
    placement,
    asked_at: tx.now,
  }

  request_id = tx.new_id()
  request = state.Request { asker_id: tx.user_id, stage: room.stage, wish: Private(house_id, wish) }
  db.requests.insert((house_id, room_id, request_id), request)
  history.record(edit db, edit tx, visit, :requested(item(room.name, wish)))
  request_id
}

// A request never changes, so its id is enough to say what the buyer saw.
export mutation withdraw(edit db: State, edit tx: Tx, id: RequestId) {
  visit = access.visit_to(db, tx, :ask_late, id.house_id)
  withdrawn = take_out(edit db, visit, id)
  history.record(edit db, edit tx, visit, :withdrew(withdrawn))
}

// ## What the foreman does

// Returns the new order's id.
export mutation accept(edit db: State, edit tx: Tx, id: RequestId) -> Text {
  RequestId { house_id, room_id, request_id } = id
  visit = access.visit_to(db, tx, :answer_late, house_id)
  (request, room) = (visit.request(db, room_id, request_id), visit.room(db, room_id))
  Wish { extra_id, name, description, unit_price, quantity, placement, .. } = visit.wish(request)
  extra = extras.find(db, extra_id)
  seen = Quote { house_id, room_id, extra_id, name, description, stage: request.stage, unit_price }
  ordering.check_quote(seen, room, extra, outcome: "The request is still waiting.")

  // Its order takes its place among the house's 500.
  accepted = take_out(edit db, visit, id)
  ordering.check_limits(db, house_id)
  terms = ordering.terms_of(extra_id, extra, room, quantity, placement, tx.now)
  order_id = ordering.insert(edit db, edit tx, (house_id, room_id), room, terms)
  history.record(edit db, edit tx, visit, :accepted(accepted))
  notices.tell_buyers(db, edit tx, visit, notices.of_acceptance(accepted))
  order_id
}

export mutation decline(edit db: State, edit tx: Tx, id: RequestId, reason: Reason) {
  visit = access.visit_to(db, tx, :answer_late, id.house_id)
  declined = take_out(edit db, visit, id)
  history.record(edit db, edit tx, visit, :declined(declined, reason))
  notices.tell_buyers(db, edit tx, visit, notices.of_decline(declined, reason))
}

fn take_out(edit db: State, visit: Visit, id: RequestId) -> Item {
  request = visit.request(db, id.room_id, id.request_id)
  db.requests.remove(id.key())
  item(visit.room(db, id.room_id).name, visit.wish(request))
}

fn item(room_name: Str, wish: Wish) -> Item {
  Item { room_name, name: wish.name, quantity: wish.quantity, unit_price: wish.unit_price }
}

// ## Lapsing

// For a room that has just moved, once the move's entry is written.
pub fn lapse_in_room(edit db: State, edit tx: Tx, visit: Visit, room_id: Str) {
  room = visit.room(db, room_id)
  lapsed = in_room(db, visit, room_id, room)
  _ = db.requests.remove_range(:under((visit.house_id, room_id)))
  tell_of_lapses(
    db,
    edit tx,
    visit,
    lapsed,
    "moved {room.name} to {room.stage.label.lower_ascii()}",
  )
}

// For a house that has just been handed over, once that's in its history.
pub fn lapse_in_house(edit db: State, edit tx: Tx, visit: Visit) {
  lapsed = waiting_in(db, visit)
  _ = db.requests.remove_range(:under(visit.house_id))
  tell_of_lapses(db, edit tx, visit, lapsed, "handed the house over")
}

fn tell_of_lapses(db: State, edit tx: Tx, visit: Visit, lapsed: [Request], cause: Str) {
  if lapsed.is_empty() { return }
  items = lapsed.map(it => Item {
    room_name: it.room_name,
    name: it.name,
    quantity: it.quantity,
    unit_price: it.unit_price,
  })

  notices.tell_buyers(db, edit tx, visit, notices.of_lapses(items, cause))
}

// For someone who is losing their house.
pub fn lapse_all_from(edit db: State, asker_id: Str) {
  for key in db.requests.all_with_key(it => it.asker, asker_id).keys() { db.requests.remove(key) }
}
