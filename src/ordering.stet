// What a buyer is offered for a room, and how an order is accepted or refused.
import calls { Seen }
import fields
import server/backend { Tx, User }
import server/private_rows { Private }
import ../share/pricing { Price, Prices, Stage }
import ./access
import ./extras
import ./history
import ./state { Category, Extra, Note, Order, Quantity, Room, State, Terms }

// Today's price for one extra in one room. An order brings back the quote that the buyer's screen
// showed, and is refused if any of it has changed.
pub data Quote {
  house_id: Text,
  room_id: Text,
  extra_id: Text,
  name: Text,
  description: Text,
  stage: Stage,
  unit_price: Price,
}

// `prices` says what the buyer would pay if they waited.
pub data Offer { quote: Quote, category: Category, prices: Prices }

pub Offer is fields.Fields

export query offers(user: User, db: State, house_id: Text, room_id: Text) -> List<Offer> {
  room = access.visit(db, user, house_id).room(db, room_id)
  db.extras.all().to_list().filter(((_, extra)) => extra.is_offered).map(((extra_id, extra)) => {
    quote = Quote {
      house_id,
      room_id,
      extra_id,
      name: extra.name,
      description: extra.description,
      stage: room.stage,
      unit_price: extra.prices.at(room.stage),
    }

    Offer { quote, category: extra.category, prices: extra.prices }
  })
}

// Returns the new order's id.
export mutation place(
  edit db: State,
  edit tx: Tx,
  seen: Seen<Quote>,
  quantity: Quantity,
  placement: Note,
) -> Text {
  // The buyer gets the stage, the price and the quantity that their screen showed.
  claim if succeeds {
    db.orders.row((seen.value.house_id, seen.value.room_id, result)) is some(order)
      and order.stage == seen.value.stage
      and order.terms.read(private_rows.read_as(seen.value.house_id)) is some(saved)
      and saved.extra_id == seen.value.extra_id
      and saved.unit_price == seen.value.unit_price
      and saved.quantity == quantity
  }

  Quote { house_id, room_id, extra_id, .. } = seen.value
  visit = access.visit_to(db, tx, :order_extras, house_id)
  room = visit.room(db, room_id)
  extra = extras.find(db, extra_id)
  check_quote(seen.value, room, extra)

  terms = Terms {
    extra_id,
    name: extra.name,
    category: extra.category,
    unit_price: extra.prices.at(room.stage),
    quantity,
    placement,
    accepted_at: tx.now,
  }

  order_id = tx.new_id()
  order = Order { stage: room.stage, terms: Private(house_id, terms) }
  db.orders.insert((house_id, room_id, order_id), order)
  history.record(edit db, edit tx, visit, :ordered(history.item(room.name, terms)))
  order_id
}

fn check_quote(quote: Quote, room: Room, extra: Extra) {
  // The rules would all hold if every order were refused, so this says exactly when one isn't.
  claim succeeds
    == (extra.is_offered
      and quote.stage == room.stage
      and quote.unit_price == extra.prices.at(room.stage)
      and quote.name == extra.name
      and quote.description == extra.description)

  if not extra.is_offered { fail out_of_date("{extra.name} is no longer offered") }
  if quote.stage != room.stage {
    fail out_of_date("{room.name} is now at “{room.stage.label}”, which has its own prices")
  }

  if quote.unit_price != extra.prices.at(room.stage) {
    fail out_of_date("The price of this extra has changed")
  }

  if quote.name != extra.name or quote.description != extra.description {
    fail out_of_date("The contractor has changed this extra")
  }
}

fn out_of_date(what_changed: Str) -> calls.CallError {
  calls.invalid("{what_changed}. Nothing was ordered.")
}
