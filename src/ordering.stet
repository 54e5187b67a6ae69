// What a buyer is offered for a room, and how an order is accepted or refused.
import calls { Seen }
import fields
import server/backend { Tx, User }
import server/private_rows { Private }
import ../share/pricing { Price, Prices, Stage }
import ./access
import ./deadlines
import ./extras
import ./history
import ./roles
import ./state { Category, Extra, Note, Order, Quantity, Room, RoomKey, State, Terms }

// Today's price for one extra in one room. An order brings back the quote that the buyer's screen
// showed, and is refused if any of it has changed.
pub data Quote {
  house_id: Text,
  room_id: Text,
  extra_id: Text,
  name: Text,
  description: Text,
  stage: Stage,
  unit_price: Price,
}

// `prices` says what the buyer would pay if they waited.
pub data Offer { quote: Quote, category: Category, prices: Prices }

pub Offer is fields.Fields

export query offers(user: User, db: State, house_id: Text, room_id: Text) -> List<Offer> {
  claim succeeds
    == (access.may_enter(db, user, house_id) and db.rooms.row((house_id, room_id)) is not none)

  // Each offer has today's price for this very room, and the listed prices for waiting.
  claim if succeeds {
    every offer in result {
      (offer.quote.house_id, offer.quote.room_id) == (house_id, room_id)
        and db.rooms.row((house_id, room_id)) is some(room)
        and db.extras.row(offer.quote.extra_id) is some(extra)
        and is_current(offer.quote, room, extra)
        and offer.prices == extra.prices
    }
  }

  // Nothing that's on offer is left out.
  claim if succeeds {
    every id: Text {
      if db.extras.row(id)?.is_offered == true {
        any offer in result { offer.quote.extra_id == id }
      }
    }
  }

  room = access.visit(db, user, house_id).room(db, room_id)
  db.extras.all().to_list().filter(((_, extra)) => extra.is_offered).map(((extra_id, extra)) => {
    quote = Quote {
      house_id,
      room_id,
      extra_id,
      name: extra.name,
      description: extra.description,
      stage: room.stage,
      unit_price: extra.prices.at(room.stage),
    }

    Offer { quote, category: extra.category, prices: extra.prices }
  })
}

// Returns the new order's id.
export mutation place(
  edit db: State,
  edit tx: Tx,
  seen: Seen<Quote>,
  quantity: Quantity,
  placement: Note,
) -> Text {
  spec quote = seen.value
  spec key = (quote.house_id, quote.room_id, result)

  // A buyer's order for their own open house goes through exactly when their screen is up to date,
  // the room isn't past its deadline, and the house is within its limits.
  claim succeeds
    == (roles.with_rank(old tx.role) is :buyer
      and old db.homes.row(tx.user_id) == quote.house_id
      and old db.houses.row(quote.house_id)?.is_handed_over == false
      and old db.rooms.row((quote.house_id, quote.room_id)) is some(room)
      and old db.extras.row(quote.extra_id) is some(extra)
      and is_current(quote, room, extra)
      and (room.deadline is not some(deadline) or old tx.now < deadline)
      and is_within_limits(old db, quote.house_id))

  // What's saved is what their screen showed and what they typed, and it's still to be wired.
  claim if succeeds {
    db.orders.row(key) is some(order)
      and order.stage == quote.stage
      and not order.is_wired
      and order.terms.read(private_rows.read_as(quote.house_id)) is some(saved)
      and saved.extra_id == quote.extra_id
      and saved.name == quote.name
      and saved.category == db.extras.row(quote.extra_id)?.category
      and saved.unit_price == quote.unit_price
      and saved.quantity == quantity
      and saved.placement == placement
      and saved.accepted_at == tx.now
  }

  // It's one new order, and no other changes.
  claim if succeeds {
    old db.orders.row(key) is none and db.orders.differs_only_at(old db.orders, key)
  }

  // Not even a refused order turns into a request.
  claim identical(db.requests, old db.requests)

  // A neighbor's refusal says nothing about the house.
  claim if access.is_stranger(old db, old tx, quote.house_id) {
    fails calls.CallError(refusal) and refusal == access.no_such_house()
  }

  Quote { house_id, room_id, extra_id, .. } = seen.value
  visit = access.visit_to(db, tx, :order_extras, house_id)
  room = visit.room(db, room_id)
  extra = extras.find(db, extra_id)
  check_quote(seen.value, room, extra, outcome: nothing_ordered)
  if deadlines.has_passed(room, tx.now) {
    fail out_of_date("{room.name} is past its deadline for orders", nothing_ordered)
  }

  check_limits(db, house_id)
  terms = terms_of(extra_id, extra, room, quantity, placement, tx.now)
  order_id = insert(edit db, edit tx, (house_id, room_id), room, terms)
  history.record(edit db, edit tx, visit, :ordered(history.item(room.name, terms)))
  order_id
}

pub fn terms_of(
  extra_id: Str,
  extra: Extra,
  room: Room,
  quantity: Quantity,
  placement: Note,
  now: Moment,
) -> Terms {
  Terms {
    extra_id,
    name: extra.name,
    category: extra.category,
    unit_price: extra.prices.at(room.stage),
    quantity,
    placement,
    accepted_at: now,
  }
}

// Returns the new order's id.
pub fn insert(edit db: State, edit tx: Tx, key: RoomKey, room: Room, terms: Terms) -> Text {
  order_id = tx.new_id()
  order = Order { stage: room.stage, terms: Private(key.0, terms) }
  db.orders.insert((key.0, key.1, order_id), order)
  order_id
}

// This doesn't call `Prices.at`, or a mistake there would change the claims along with the code.
pub spec fn is_current(quote: Quote, room: Room, extra: Extra) -> Bool {
  listed = match room.stage {
    :open_walls => extra.prices.open_walls
    :closed_walls => extra.prices.closed_walls
    :painted => extra.prices.painted
  }

  extra.is_offered
    and quote.stage == room.stage
    and quote.unit_price == listed
    and quote.name == extra.name
    and quote.description == extra.description
}

pub spec fn is_within_limits(db: State, house_id: Text) -> Bool {
  db.orders.count_in(:under(house_id)) + db.requests.count_in(:under(house_id)) < 500
    and db.history.count_in(:under(house_id)) < 10_000
}

const nothing_ordered = "Nothing was ordered."

// A refusal says what has changed, and ends with `outcome`.
pub fn check_quote(quote: Quote, room: Room, extra: Extra, outcome: Str) {
  claim succeeds == is_current(quote, room, extra)

  if not extra.is_offered {
    fail out_of_date("{extra.name} is no longer offered", outcome)
  }

  if quote.stage != room.stage {
    fail out_of_date(
      "{room.name} is now at “{room.stage.label}”, which has its own prices",
      outcome,
    )
  }

  if quote.unit_price != extra.prices.at(room.stage) {
    fail out_of_date("The price of this extra has changed", outcome)
  }

  if quote.name != extra.name or quote.description != extra.description {
    fail out_of_date("The contractor has changed this extra", outcome)
  }
}

pub fn check_limits(db: State, house_id: Str) {
  if db.history.count_under(house_id) >= state.max_entries {
    fail calls.invalid(
      "This house has had too many changes to take more orders. Please ask your contractor."
    )
  }

  waiting = db.requests.count_under(house_id)
  if db.orders.count_under(house_id) >= state.max_orders - waiting {
    counting = if waiting > 0 { ", counting waiting requests" } else { "" }
    fail calls.invalid(
      "A house can have up to {state.max_orders} orders{counting}. Remove one before you add another."
    )
  }
}

fn out_of_date(what_changed: Str, outcome: Str) -> calls.CallError {
  calls.invalid("{what_changed}. {outcome}")
}
