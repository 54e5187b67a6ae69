// A plain model of the site, written from SPEC.md and NOTES.md, for long_runs.tests. It uses the
// server's types, but none of its code, so that one mistake can't be in both.
import time
import ../share/pricing { Price, Prices, Stage, Usd }
import ./extras { Details }
import ./history { ShownEvent }
import ./houses
import ./ordering { Offer, Quote }
import ./orders { Order, OrderId }
import ./requests { Request, RequestId }
import ./state { Item, Name, Quantity }
import ./wiring { Checklist }

pub table Person | shown_as: Str | is_buyer: Bool {
  contractor     | "Contractor"  | false
  foreman        | "fay"         | false
  electrician    | "eli"         | false
  ann            | "ann"         | true
  bo             | "bo"          | true
  cy             | "cy"          | true
}

// Where a screen had an order.
pub data Spot { room: Int, placement: Text }

// Houses, rooms, extras, orders and requests go by their positions in the model's lists.
pub type Step =
  | order(room: Int, extra: Int, quote: Quote, quantity: Quantity, placement: Text)
  | ask(room: Int, extra: Int, quote: Quote, quantity: Quantity, placement: Text)
  | withdraw(request: Int)
  | accept(request: Int)
  | decline(request: Int, reason: Name)
  | remove(order: Int, shown: Spot)
  | cancel(order: Int, shown: Spot, reason: Name)
  | tick(order: Int, shown: Spot, is_wired: Bool)
  | change_room(order: Int, shown: Spot, to: Int, placement: Text)
  | advance(room: Int, seen: Stage)
  | move_back(room: Int, seen: Stage)
  | plan(room: Int, due: time.Date?, is_for_all: Bool)
  | set_deadline(room: Int, to: Moment?, is_for_all: Bool)
  | hand_over(house: Int)
  | reopen(house: Int)
  | change_extra(extra: Int, details: Details)
  | set_offered(extra: Int, is_offered: Bool)
  | rename_room(room: Int, name: Name)
  | rehouse(buyer: Person, house: Int?)

pub data House { id: Text, name: Text, is_closed: Bool = false, history: List<Entry> = [] }

// `witnesses` are the buyers who had the house then, and have had it ever since.
pub data Entry { author: Person, event: ShownEvent, witnesses: List<Person> }

pub data Room {
  id: Text,
  house: Int,
  name: Name,
  stage: Stage = :open_walls,
  due: time.Date? = none,
  deadline: Moment? = none,
}

pub data Extra { id: Text, details: Details, is_offered: Bool = true }

pub data Accepted {
  id: OrderId,
  room: Int,
  details: Details,  // as they were then
  stage: Stage,
  quantity: Quantity,
  placement: Text,
  is_wired: Bool = false,
  is_gone: Bool = false,
  layers: Int = 0,  // how many of wallboard and paint have gone on over it
}

pub fn Accepted.spot(self) -> Spot { Spot { room: @room, placement: @placement } }

pub data Asked {
  id: RequestId,
  asker: Person,
  room: Int,
  extra: Int,
  quote: Quote,
  quantity: Quantity,
  placement: Text,
  name: Name,
  is_waiting: Bool = true,
}

pub data Model {
  houses: List<House>,
  rooms: List<Room>,
  extras: List<Extra>,
  homes: Map<Person, Int>,
  orders: List<Accepted> = [],
  requests: List<Asked> = [],
  now: Moment = Moment.epoch(),
  mails: Map<Person, Int> = Map(),  // how many each has been sent
}

fn price_at(prices: Prices, stage: Stage) -> Price {
  [prices.open_walls, prices.closed_walls, prices.painted][Int(stage)]
}

// ## Steps

pub fn Model.allows(self, who: Person, step: Step) -> Bool {
  match step {
    :order(room, extra, quote, _, _) => @is_buyer_of(who, room)
      and @is_open(room)
      and not @is_late(room)
      and @extras[extra].is_offered
      and quote == @quote(room, extra)
    :ask(room, extra, quote, _, _) => @is_buyer_of(who, room)
      and @is_late(room)
      and @extras[extra].is_offered
      and quote == @quote(room, extra)
    :withdraw(at) => @requests[at].is_waiting and @is_buyer_of(who, @requests[at].room)
    :accept(at) => {
      Asked { room, extra, quote, is_waiting, .. } = @requests[at]
      who is :foreman and is_waiting and @extras[extra].is_offered and quote == @quote(room, extra)
    }
    :decline(at, _) => who is :foreman and @requests[at].is_waiting
    :remove(order, shown) => @is_buyer_of(who, shown.room) and @can_go(@orders[order], from: shown)
    :cancel(order, shown, _) => who is :contractor and @can_go(@orders[order], from: shown)
    :change_room(order, shown, to, _) => @is_buyer_of(who, shown.room)
      and @can_go(@orders[order], from: shown)
      and to != shown.room
      and @rooms[to].house == @rooms[shown.room].house
      and @rooms[to].stage == @rooms[shown.room].stage
      and not @is_late(to)
    :tick(at, shown, is_wired) => {
      order = @orders[at]
      not who.is_buyer
        and not order.is_gone
        and order.spot() == shown
        and @is_open(order.room)
        and (is_wired or order.layers == 0)
    }
    :advance(room, seen) => @can_move(who, room, seen) and seen is not :painted and @is_wired(room)
    :move_back(room, seen) => @can_move(who, room, seen) and seen is not :open_walls
    :plan(room, _, _) => who is :foreman and @is_open(room) and @rooms[room].stage is not :painted
    :set_deadline(room, to, _) => who is :foreman and @is_open(room) and (to else @now + 1h) > @now
    :hand_over(house) => who is :foreman
      and @rooms_of(house).all(room => @rooms[room].stage is :painted and @is_wired(room))
    :reopen(_) => who is :foreman
    :rename_room(room, _) => who is :contractor and @is_open(room)
    :change_extra(_, _) | :set_offered(_, _) | :rehouse(_, _) => who is :contractor
  }
}

// `new_id` is the id that the server gave an order or a request.
pub fn Model.apply(edit self, who: Person, step: Step, new_id: Text) {
  match step {
    :order(room, extra, quote, quantity, placement) => {
      id = OrderId { house_id: quote.house_id, room_id: quote.room_id, order_id: new_id }
      (details, stage) = (copy @extras[extra].details, @rooms[room].stage)
      @orders.push(Accepted { id, room, details, stage, quantity, placement })
      @write(who, @rooms[room].house, :ordered(@item(@orders.size - 1)))
    }
    :ask(room, extra, quote, quantity, placement) => {
      id = RequestId { house_id: quote.house_id, room_id: quote.room_id, request_id: new_id }
      name = copy @extras[extra].details.name
      @requests.push(Asked { id, asker: who, room, extra, quote, name, quantity, placement })
      @write(who, @rooms[room].house, :requested(@asked_item(@requests.size - 1)))
    }
    :withdraw(at) => {
      @requests[at].is_waiting = false
      @write(who, @rooms[@requests[at].room].house, :withdrew(@asked_item(at)))
    }
    :accept(at) => {
      Asked { room, extra, quote, quantity, placement, .. } = copy @requests[at]
      id = OrderId { house_id: quote.house_id, room_id: quote.room_id, order_id: new_id }
      details = copy @extras[extra].details
      @orders.push(Accepted { id, room, details, stage: quote.stage, quantity, placement })
      @requests[at].is_waiting = false
      @write(who, @rooms[room].house, :accepted(@asked_item(at)))
      @mail(@rooms[room].house)
    }
    :decline(at, reason) => {
      house = @rooms[@requests[at].room].house
      @requests[at].is_waiting = false
      @write(who, house, :declined(@asked_item(at), reason))
      @mail(house)
    }
    :remove(order, _) => {
      @orders[order].is_gone = true
      @write(who, @house_of(order), :removed(@item(order)))
    }
    :cancel(order, _, reason) => {
      @orders[order].is_gone = true
      @write(who, @house_of(order), :canceled(@item(order), reason))
      @mail(@house_of(order))
    }
    :change_room(order, _, to, placement) => {
      @write(who, @house_of(order), :changed_room(@item(order), @rooms[to].name))
      @orders[order].room = to
      @orders[order].id.room_id = @rooms[to].id
      @orders[order].placement = placement
    }
    :tick(order, _, is_wired) => if @orders[order].is_wired != is_wired {
      @orders[order].is_wired = is_wired
      @write(
        who,
        @house_of(order),
        if is_wired { :wired(@item(order)) } else { :unticked(@item(order)) },
      )
    }
    :advance(room, seen) => {
      @rooms[room] = Room {
        ..@rooms[room],
        stage: Stage.all[Int(seen) + 1],
        due: none,
        deadline: none,
      }

      for edit order in @orders {
        if order.room == room { order.layers += 1 }
      }

      @lapse([room])
      @write(who, @rooms[room].house, :advanced(@rooms[room].name, @rooms[room].stage))
    }
    :move_back(room, seen) => {
      @rooms[room] = Room {
        ..@rooms[room],
        stage: Stage.all[Int(seen) - 1],
        due: none,
        deadline: none,
      }

      for edit order in @orders {
        if order.room == room and order.layers > 0 { order.layers -= 1 }
      }

      @lapse([room])
      @write(who, @rooms[room].house, :moved_back(@rooms[room].name, @rooms[room].stage))
    }
    :plan(room, due, is_for_all) => for other in @rooms_of(@rooms[room].house) {
      if other == room or (is_for_all and @rooms[other].stage == @rooms[room].stage) {
        @rooms[other].due = due
      }
    }
    :set_deadline(room, to, is_for_all) => {
      var names = List<Text>()
      for other in @rooms_of(@rooms[room].house) {
        if other != room and not (is_for_all and @rooms[other].stage == @rooms[room].stage) {
          continue
        }

        if @rooms[other].deadline != to { names.push(@rooms[other].name) }
        @rooms[other].deadline = to
      }

      if names.size > 0 {
        @write(who, @rooms[room].house, :set_deadline(names, to))
        @mail(@rooms[room].house)
      }
    }
    :hand_over(house) => if not @houses[house].is_closed {
      for room in @rooms_of(house) { @rooms[room].deadline = none }
      @houses[house].is_closed = true
      @lapse(@rooms_of(house))
      @write(who, house, :handed_over)
    }
    :reopen(house) => if @houses[house].is_closed {
      @houses[house].is_closed = false
      @write(who, house, :reopened)
    }
    :change_extra(extra, details) => @extras[extra].details = details
    :set_offered(extra, is_offered) => @extras[extra].is_offered = is_offered
    :rename_room(room, name) => @rooms[room].name = name
    :rehouse(buyer, home) => {
      if @homes.get(buyer) != home {
        for edit request in @requests {
          if request.asker == buyer { request.is_waiting = false }
        }
      }

      if home is some(house) { @homes[buyer] = house } else { _ = @homes.swap_remove(buyer) }
      for house in 0..@houses.size {
        if home == house { continue }
        for edit entry in @houses[house].history { entry.witnesses.retain(it => it != buyer) }
      }
    }
  }
}

fn Model.write(edit self, who: Person, house: Int, take event: ShownEvent) {
  witnesses = Person.all.filter(it => @homes.get(it) == house)
  @houses[house].history.push(Entry { author: who, event, witnesses })
}

fn Model.mail(edit self, house: Int) {
  for who in Person.all {
    if @homes.get(who) == house { @mails.get_or_insert(who, 0) += 1 }
  }
}

// The rooms are all in one house.
fn Model.lapse(edit self, rooms: [Int]) {
  if @requests.any(it => it.is_waiting and rooms.has(it.room)) { @mail(@rooms[rooms[0]].house) }
  for edit request in @requests {
    if rooms.has(request.room) { request.is_waiting = false }
  }
}

fn Model.asked_item(self, at: Int) -> Item {
  Asked { room, name, quantity, quote, .. } = @requests[at]
  Item { room_name: @rooms[room].name, name, quantity, unit_price: quote.unit_price }
}

fn Model.item(self, at: Int) -> Item {
  Accepted { room, details, stage, quantity, .. } = @orders[at]
  Item {
    room_name: @rooms[room].name,
    name: details.name,
    quantity,
    unit_price: price_at(details.prices, stage),
  }
}

pub fn Model.rooms_of(self, house: Int) -> List<Int> {
  List.filled_by(@rooms.size, room => room).filter(room => @rooms[room].house == house)
}

fn Model.orders_of(self, room: Int) -> List<Accepted> {
  @orders.filter(it => it.room == room and not it.is_gone)
}

fn Model.house_of(self, order: Int) -> Int { @rooms[@orders[order].room].house }

fn Model.is_buyer_of(self, who: Person, room: Int) -> Bool { @homes.get(who) == @rooms[room].house }

fn Model.is_open(self, room: Int) -> Bool { not @houses[@rooms[room].house].is_closed }

pub fn Model.is_late(self, room: Int) -> Bool { @rooms[room].deadline is some(at) and @now >= at }

fn Model.is_wired(self, room: Int) -> Bool { @orders_of(room).all(it => it.is_wired) }

fn Model.can_go(self, order: Accepted, from: Spot) -> Bool {
  order.spot() == from and not order.is_gone and not order.is_wired and @is_open(order.room)
}

fn Model.can_move(self, who: Person, room: Int, seen: Stage) -> Bool {
  who is :foreman and @is_open(room) and @rooms[room].stage == seen
}

// ## What's shown

pub fn Model.can_see(self, who: Person, house: Int) -> Bool {
  not who.is_buyer or @homes.get(who) == house
}

pub fn Model.quote(self, at: Int, extra: Int) -> Quote {
  (room, Extra { id, details, .. }) = (@rooms[at], @extras[extra])
  Quote {
    house_id: @houses[room.house].id,
    room_id: room.id,
    extra_id: id,
    name: details.name,
    description: details.description,
    stage: room.stage,
    unit_price: price_at(details.prices, room.stage),
  }
}

pub fn Model.offers(self, room: Int) -> List<Offer> {
  var offered = List<Offer>()
  for at, Extra { details, is_offered, .. } in @extras {
    if is_offered {
      offered.push(Offer {
        quote: @quote(room, at),
        category: details.category,
        prices: details.prices,
      })
    }
  }

  offered
}

// The model's clock isn't exact, so each line is dated at the epoch.
fn Model.lines(self, room: Int) -> List<Order> {
  @orders_of(room).map(order => Order {
    id: order.id,
    house_name: @houses[@rooms[room].house].name,
    room_name: @rooms[room].name,
    name: order.details.name,
    category: order.details.category,
    placement: order.placement,
    quantity: order.quantity,
    stage: order.stage,
    unit_price: price_at(order.details.prices, order.stage),
    total: Usd.units(price_at(order.details.prices, order.stage).units * order.quantity),
    accepted_at: Moment.epoch(),
    is_wired: order.is_wired,
    stays_ticked: order.layers > 0,
  })
}

pub fn Model.statement(self, house: Int) -> List<Order> {
  @rooms_of(house).flat_map(room => @lines(room))
}

// The site's, oldest first.
pub fn Model.waiting(self) -> List<Request> {
  @requests.filter(it => it.is_waiting).map(request => Request {
    id: request.id,
    house_name: @houses[@rooms[request.room].house].name,
    room_name: @rooms[request.room].name,
    name: request.name,
    placement: request.placement,
    quantity: request.quantity,
    stage: request.quote.stage,
    unit_price: request.quote.unit_price,
    total: Usd.units(request.quote.unit_price.units * request.quantity),
    asked_at: Moment.epoch(),
  })
}

pub fn Model.waiting_in(self, house: Int) -> List<Request> {
  @rooms_of(house).flat_map(room => @waiting().filter(it => it.id.room_id == @rooms[room].id))
}

pub fn Model.room(self, at: Int) -> houses.Room {
  (Room { id, house, name, stage, due, deadline }, lines) = (@rooms[at], @lines(at))
  houses.Room {
    id,
    house_id: @houses[house].id,
    name,
    stage,
    due,
    deadline,
    ordered: lines.sum(it => it.quantity),
    unwired: lines.sum(it => if it.is_wired { 0 } else { it.quantity }),
    total: lines.sum(it => it.total),
    requests: @requests.count(it => it.is_waiting and it.room == at),
  }
}

pub fn Model.house(self, at: Int) -> houses.House {
  houses.House {
    id: @houses[at].id,
    name: @houses[at].name,
    address: "Alder Lane",
    is_handed_over: @houses[at].is_closed,
    buyers: Person.all.filter(who => @homes.get(who) == at).map(who => Text(who.shown_as)),
    rooms: @rooms_of(at).map(room => @room(room)),
  }
}

// Each line's author and event, newest first.
pub fn Model.history(self, reader: Person, house: Int) -> List<(Text, ShownEvent)> {
  @houses[house].history.reversed().map(entry => {
    Entry { author, event, witnesses } = entry
    if not reader.is_buyer { return (Text(author.shown_as), event) }
    has_left = author.is_buyer and @homes.get(author) != house
    name: Text = if has_left { "A previous buyer" } else { author.shown_as }
    if event is :canceled(item, _) and not witnesses.has(reader) {
      return (name, ShownEvent.canceled(item, none))
    }

    if event is :declined(item, _) and not witnesses.has(reader) {
      return (name, ShownEvent.declined(item, none))
    }

    (name, event)
  })
}

pub fn Model.checklists(self, house: Int) -> List<Checklist> {
  @rooms_of(house).map(room => Checklist {
    house_name: @houses[house].name,
    room: @room(room),
    items: @lines(room).filter(it => not it.stays_ticked),
  })
}

// Rooms with a date come first, soonest first.
pub fn Model.site_checklists(self) -> List<Checklist> {
  var lists = List<Checklist>()
  for at, house in @houses {
    if not house.is_closed {
      lists.append(@checklists(at).filter(it => it.items.size > 0))
    }
  }

  lists.sorted_by(it => (it.room.due is none, it.room.due?.day else 0))
}
