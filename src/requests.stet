// Late requests, which a buyer may make once a room is past its deadline.
import calls { Seen }
import fields
import server/backend { Tx, User }
import server/private_rows
import server/private_rows { Private }
import ../share/pricing { Price, Stage, Usd }
import ./access
import ./access { Visit }
import ./deadlines
import ./expected
import ./extras
import ./history
import ./notices
import ./ordering
import ./ordering { Quote }
import ./roles
import ./state { Item, Name, Note, Quantity, Reason, RequestKey, RequestTable, Room, State, Wish }

pub data RequestId { house_id: Text, room_id: Text, request_id: Text }

pub fn RequestId.key(self) -> RequestKey { (@house_id, @room_id, @request_id) }

// `total` is what it would cost if it were accepted.
pub data Request {
  id: RequestId,
  house_name: Text,
  room_name: Text,
  name: Name,
  placement: Text,
  quantity: Quantity,
  stage: Stage,
  unit_price: Price,
  total: Usd,
  asked_at: Moment,
}

pub Request is fields.Fields

// ## What's waiting

// The requests come room by room, with the oldest first.
export query in_house(user: User, db: State, house_id: Text) -> List<Request> {
  claim succeeds == access.may_enter(db, user, house_id)
  claim if succeeds {
    db.houses.row(house_id) is some(house)
      and result == expected.house_requests(db, house_id, house)
  }

  waiting_in(db, access.visit(db, user, house_id))
}

// The oldest come first. An id sorts after earlier ones, even if the clock has been set back.
export query on_site(user: User, db: State) -> List<Request> {
  claim succeeds == (roles.with_rank(user.role) is not :buyer)
  claim if succeeds { is_permutation(result, expected.site_requests(db)) }

  access.permit_reading(user, :see_site)
  visits = access.visit_all(db, user)
  prove identical(access.houses_for(db, user), db.houses.entries())
  waiting = visits.flat_map(visit => waiting_in(db, visit))
  prove identical(waiting, expected.site_requests(db))
  waiting.sorted_by(request => copy request.id.request_id)
}

export query count(user: User, db: State) -> Int {
  access.permit_reading(user, :see_site)
  db.requests.size()
}

fn waiting_in(db: State, visit: Visit) -> List<Request> {
  claim result == expected.house_requests(db, visit.house_id, visit.house)

  visit.rooms(db).flat_map(((room_id, room)) => in_room(db, visit, room_id, room))
}

fn in_room(db: State, visit: Visit, room_id: Str, room: Room) -> List<Request> {
  claim result == expected.room_requests(db, visit.house, (visit.house_id, room_id), room)

  visit.requests(db, room_id).map(((key, request)) => {
    wish = visit.wish(request)
    Request {
      id: RequestId { house_id: key.0, room_id: key.1, request_id: key.2 },
      house_name: visit.house.name,
      room_name: room.name,
      name: wish.name,
      placement: wish.placement,
      quantity: wish.quantity,
      stage: request.stage,
      unit_price: wish.unit_price,
      total: Usd(wish.unit_price) * wish.quantity,
      asked_at: wish.asked_at,
    }
  })
}

// ## What a buyer does

// Returns the new request's id.
export mutation ask(
  edit db: State,
  edit tx: Tx,
  seen: Seen<Quote>,
  quantity: Quantity,
  placement: Note,
) -> Text {
  spec quote = seen.value
  spec key = (quote.house_id, quote.room_id, result)

  // A buyer's request for their own open house is taken exactly when their screen is up to date,
  // the room is past its deadline, and the house is within its limits.
  claim succeeds
    == (is_open_to_buyer(old db, old tx, quote.house_id)
      and old db.rooms.row((quote.house_id, quote.room_id)) is some(room)
      and old db.extras.row(quote.extra_id) is some(extra)
      and ordering.is_current(quote, room, extra)
      and room.deadline is some(deadline)
      and old tx.now >= deadline
      and ordering.is_within_limits(old db, quote.house_id))

  // What's saved is what their screen showed and what they typed.
  claim if succeeds {
    db.requests.row(key) is some(request)
      and request.wish.owner == quote.house_id
      and as_seen(key, request) == quote
      and (request.asked().quantity, request.asked().placement) == (quantity, placement)
      and db.requests.differs_only_at(old db.requests, key)
  }

  // It costs nothing and holds nothing up, since those go by the orders.
  claim identical(db.orders, old db.orders)

  // A neighbor's refusal says nothing about the house.
  claim if access.is_stranger(old db, old tx, quote.house_id) {
    fails calls.CallError(refusal) and refusal == access.no_such_house()
  }

  Quote { house_id, room_id, extra_id, .. } = seen.value
  visit = access.visit_to(db, tx, :ask_late, house_id)
  room = visit.room(db, room_id)
  extra = extras.find(db, extra_id)
  ordering.check_quote(seen.value, room, extra, outcome: "No request was made.")
  if not deadlines.has_passed(room, tx.now) {
    fail calls.invalid(
      "{room.name} is taking orders, so there's no need to ask. No request was made."
    )
  }

  ordering.check_limits(db, house_id)

  wish = Wish {
    extra_id,
    name: extra.name,
    description: extra.description,
    unit_price: extra.prices.at(room.stage),
    quantity,
    placement,
    asked_at: tx.now,
  }

  request_id = tx.new_id()
  request = state.Request { asker_id: tx.user_id, stage: room.stage, wish: Private(house_id, wish) }
  db.requests.insert((house_id, room_id, request_id), request)
  history.record(edit db, edit tx, visit, :requested(item(room.name, wish)))
  request_id
}

// A request never changes, so its id is enough to say what the buyer saw.
export mutation withdraw(edit db: State, edit tx: Tx, id: RequestId) {
  claim succeeds == (is_open_to_buyer(old db, old tx, id.house_id) and is_waiting(old db, id))
  claim if succeeds {
    is_taken_out(old db, db, id) and identical(db.orders, old db.orders)
  }

  // A neighbor's refusal says nothing about the house.
  claim if access.is_stranger(old db, old tx, id.house_id) {
    fails calls.CallError(refusal) and refusal == access.no_such_house()
  }

  visit = access.visit_to(db, tx, :ask_late, id.house_id)
  withdrawn = take_out(edit db, visit, id)
  history.record(edit db, edit tx, visit, :withdrew(withdrawn))
}

// ## What the foreman does

// Returns the new order's id.
export mutation accept(edit db: State, edit tx: Tx, id: RequestId) -> Text {
  spec key = (id.house_id, id.room_id, result)

  // The foreman can accept a waiting request exactly when the price list still says what its buyer
  // saw, and the house is within its limits. The request already has its place among the 500.
  claim succeeds
    == (is_open_to_foreman(old db, old tx, id.house_id)
      and old db.requests.row(id.key()) is some(request)
      and old db.rooms.row((id.house_id, id.room_id)) is some(room)
      and old db.extras.row(request.asked().extra_id) is some(extra)
      and ordering.is_current(as_seen(id.key(), request), room, extra)
      and old db.orders.count_in(:under(id.house_id))
          + old db.requests.count_in(:under(id.house_id))
        <= 500
      and old db.history.count_in(:under(id.house_id)) < 10_000)

  // It's used up, and becomes one new order, on the terms that its buyer saw.
  claim if succeeds {
    is_taken_out(old db, db, id)
      and old db.orders.row(key) is none
      and db.orders.differs_only_at(old db.orders, key)
      and old db.requests.row(id.key()) is some(request)
      and db.orders.row(key) is some(order)
      and is_order_for(order, request)
      and order.agreed().accepted_at == tx.now
  }

  RequestId { house_id, room_id, request_id } = id
  visit = access.visit_to(db, tx, :answer_late, house_id)
  (request, room) = (visit.request(db, room_id, request_id), visit.room(db, room_id))
  Wish { extra_id, name, description, unit_price, quantity, placement, .. } = visit.wish(request)
  extra = extras.find(db, extra_id)
  seen = Quote { house_id, room_id, extra_id, name, description, stage: request.stage, unit_price }
  ordering.check_quote(seen, room, extra, outcome: "The request is still waiting.")

  // Its order takes its place among the house's 500.
  accepted = take_out(edit db, visit, id)
  ordering.check_limits(db, house_id)
  terms = ordering.terms_of(extra_id, extra, room, quantity, placement, tx.now)
  order_id = ordering.insert(edit db, edit tx, (house_id, room_id), room, terms)
  history.record(edit db, edit tx, visit, :accepted(accepted))
  notices.tell_buyers(db, edit tx, visit, notices.of_acceptance(accepted))
  order_id
}

export mutation decline(edit db: State, edit tx: Tx, id: RequestId, reason: Reason) {
  claim succeeds == (is_open_to_foreman(old db, old tx, id.house_id) and is_waiting(old db, id))
  claim if succeeds {
    is_taken_out(old db, db, id) and identical(db.orders, old db.orders)
  }

  // The rules check the rest of the entry, but can't see the reason that was sent.
  claim if succeeds {
    every key: (Text, Text) {
      if old db.history.row(key) is none and db.history.row(key) is some(row) {
        row.read(private_rows.read_as(key.0))?.event is some(:declined(_, told)) and told == reason
      }
    }
  }

  visit = access.visit_to(db, tx, :answer_late, id.house_id)
  declined = take_out(edit db, visit, id)
  history.record(edit db, edit tx, visit, :declined(declined, reason))
  notices.tell_buyers(db, edit tx, visit, notices.of_decline(declined, reason))
}

fn take_out(edit db: State, visit: Visit, id: RequestId) -> Item {
  request = visit.request(db, id.room_id, id.request_id)
  db.requests.remove(id.key())
  item(visit.room(db, id.room_id).name, visit.wish(request))
}

fn item(room_name: Str, wish: Wish) -> Item {
  Item { room_name, name: wish.name, quantity: wish.quantity, unit_price: wish.unit_price }
}

// ## Lapsing

// For a room that has just moved, once the move's entry is written.
pub fn lapse_in_room(edit db: State, edit tx: Tx, visit: Visit, room_id: Str) {
  room = visit.room(db, room_id)
  lapsed = items_in(db, visit, room_id, room)
  _ = db.requests.remove_range(:under((visit.house_id, room_id)))
  tell_of_lapses(
    db,
    edit tx,
    visit,
    lapsed,
    "moved {room.name} to {room.stage.label.lower_ascii()}",
  )
}

// For a house that has just been handed over, once that's in its history.
pub fn lapse_in_house(edit db: State, edit tx: Tx, visit: Visit) {
  lapsed = visit.rooms(db).flat_map(((room_id, room)) => items_in(db, visit, room_id, room))
  _ = db.requests.remove_range(:under(visit.house_id))
  tell_of_lapses(db, edit tx, visit, lapsed, "handed the house over")
}

fn items_in(db: State, visit: Visit, room_id: Str, room: Room) -> List<Item> {
  visit.requests(db, room_id).map(((_, request)) => item(room.name, visit.wish(request)))
}

fn tell_of_lapses(db: State, edit tx: Tx, visit: Visit, lapsed: [Item], cause: Str) {
  if lapsed.is_empty() { return }
  notices.tell_buyers(db, edit tx, visit, notices.of_lapses(lapsed, cause))
}

// For someone who is about to lose their house, if they have one.
pub fn lapse_all_from(edit db: State, asker_id: Str) {
  house_id = db.homes.get(asker_id) else return
  remove_asked_by(edit db.requests, house_id, asker_id)
}

fn remove_asked_by(edit all: RequestTable, house_id: Text, asker_id: Str) {
  claim every key: RequestKey {
    was = (old all).row(key)
    all.row(key) == if key.0 == house_id and was?.asker_id == asker_id { none } else { was }
  }

  found = all.all().under(house_id).to_list()
  for done, (key, request) in found {
    invariant every other: RequestKey {
      was = (old all).row(other)
      all.row(other)
        == if found[..done].any(it => it.0 == other) and was?.asker_id == asker_id {
          none
        } else {
          was
        }
    }

    if request.asker_id == asker_id { all.remove(key) }
  }
}

// ## What the claims go by

spec fn is_open_to_buyer(db: State, tx: Tx, house_id: Text) -> Bool {
  roles.with_rank(tx.role) is :buyer
    and db.homes.row(tx.user_id) == house_id
    and db.houses.row(house_id)?.is_handed_over == false
}

spec fn is_open_to_foreman(db: State, tx: Tx, house_id: Text) -> Bool {
  roles.with_rank(tx.role) is :foreman and db.houses.row(house_id)?.is_handed_over == false
}

spec fn is_waiting(db: State, id: RequestId) -> Bool {
  db.requests.row(id.key()) is not none and db.rooms.row((id.house_id, id.room_id)) is not none
}

// That request has gone, and no other has changed.
spec fn is_taken_out(before: State, after: State, id: RequestId) -> Bool {
  after.requests.row(id.key()) is none and after.requests.differs_only_at(before.requests, id.key())
}

spec fn as_seen(key: RequestKey, request: state.Request) -> Quote {
  Wish { extra_id, name, description, unit_price, .. } = request.asked()
  Quote {
    house_id: key.0,
    room_id: key.1,
    extra_id,
    name,
    description,
    stage: request.stage,
    unit_price,
  }
}

spec fn is_order_for(order: state.Order, request: state.Request) -> Bool {
  (terms, wish) = (order.agreed(), request.asked())
  order.stage == request.stage
    and not order.is_wired
    and (terms.extra_id, terms.name, terms.unit_price)
      == (wish.extra_id, wish.name, wish.unit_price)
    and (terms.quantity, terms.placement) == (wish.quantity, wish.placement)
}
