// These tests break each rule on purpose. The mutations never do, so nothing else would notice if a
// rule were weakened or removed.

fn outlet() -> Extra {
  prices = Prices { open_walls: 85, closed_walls: 160, painted: 240 }
  Extra { name: "Outlet", description: "", category: :power, prices }
}

fn kitchen() -> RoomKey { ("lot", "kitchen") }

// Ann is buying a house whose kitchen has open walls.
fn sample_state() -> State {
  var sample = State {}
  sample.extras.insert("outlet", outlet())
  sample.houses.insert("lot", House { name: "Lot 4", address: "" })
  sample.rooms.insert(kitchen(), Room { name: "Kitchen" })
  sample.homes.insert("ann", "lot")
  sample
}

// Returns the rule that this edit breaks, if any. It's made by "ann", who has the given role.
fn broken_rule(role: Role, before: State, make_edit: fn(edit State)) -> Text? {
  var after = copy before, tx = saved_state.fake_tx("ann", Moment.epoch(), role.rank)
  make_edit(edit after)
  saved_state.run_rules(before, after, edit tx)
  tx.broken_rule.map(rule => "{rule.text()}")
}

// Returns the roles that may make this edit, with whichever entry in the history suits it, if any.
fn who_may(before: State, make_edit: fn(edit State)) -> List<Role> {
  Role.all.filter(role => {
    broken_rule(role, before, make_edit) is none or events_for(role, before, make_edit).size > 0
  })
}

// Returns those of `sample_events` that the rules accept as the record of this edit.
fn events_for(role: Role, before: State, make_edit: fn(edit State)) -> List<Event> {
  sample_events().filter(event => {
    broken_rule(role, before, db => {
      make_edit(edit db)
      db.history.insert(("lot", "new"), entry_by("ann", event))
    }) is none
  })
}

// These have the true record of each edit in this file, even a forbidden one, so that it's never
// the history that refuses it. They also have records that are wrong in just one way.
fn sample_events() -> List<Event> {
  var items: List<Item> = [
    Item { ..two_outlets(), room_name: "Hall" },
    Item { ..two_outlets(), name: "Light" },
    Item { ..two_outlets(), quantity: 1 },
  ]

  prices: List<Price> = [85, 159.99, 160, 240]
  for unit_price in prices { items.push(Item { ..two_outlets(), unit_price }) }

  var events: List<Event> = [:handed_over, :reopened]
  for item in items {
    events.append([
      :ordered(item),
      :removed(item),
      :canceled(item, "Why"),
      :wired(item),
      :unticked(item),
      :requested(item),
      :withdrew(item),
      :accepted(item),
      :declined(item, "Why"),
      :changed_room(item, "Den"),
      :changed_room(item, "Kitchen"),
    ])
  }

  for to in [none, some(soon), some(Moment.epoch())] {
    events.append([:set_deadline(["Kitchen"], to), :set_deadline(["Hall"], to)])
  }

  for stage in Stage.all {
    for name in ["Kitchen", "Hall"] {
      events.append([:advanced(name, stage), :moved_back(name, stage)])
    }
  }

  events
}

fn two_outlets() -> Item {
  Item { room_name: "Kitchen", name: "Outlet", quantity: 2, unit_price: 85 }
}

fn entry_by(
  author_id: Str,
  event: Event,
  at: Moment = Moment.epoch(),
  owner: Str = "lot",
) -> Private<Entry> {
  Private(owner, Entry { at, author_id, event })
}

test "only the contractor can set someone else's name" {
  expect who_may(sample_state(), db => db.names.put("ann", "Ann")) == Role.all
  expect who_may(sample_state(), db => db.names.put("bo", "Bo")) == [:contractor]
}

test "only the contractor changes the price list" {
  expect who_may(sample_state(), db => db.extras.put("another", outlet())) == [:contractor]
  retired = Extra { ..outlet(), is_offered: false }
  expect who_may(sample_state(), db => db.extras.put("outlet", retired)) == [:contractor]
}

test "only the contractor sets up houses and rooms" {
  (house, room) = (House { name: "Lot 5", address: "" }, Room { name: "Hall" })
  (house_id, room_id) = each(("lot", "kitchen"), ("new", "new"))
  expect who_may(sample_state(), db => db.houses.put(house_id, house)) == [:contractor]
  expect who_may(sample_state(), db => db.rooms.put(("lot", room_id), room)) == [:contractor]
  expect who_may(sample_state(), db => db.rooms.remove(kitchen())) == [:contractor]
}

test "only the contractor says who is buying a house" {
  expect who_may(sample_state(), db => db.homes.put("bo", "lot")) == [:contractor]
  expect who_may(sample_state(), db => db.homes.remove("ann")) == [:contractor]
}

test "a buyer arrives at the end of a house's history, and only when they're given that house" {
  var site = sample_state()
  for key in [("lot", "1"), ("lot", "2"), ("next door", "3")] {
    site.history.insert(key, entry_by("ann", :reopened, owner: key.0))
  }

  arrival = each<Text?>(none, "1", "2", "3")
  moving_in = who_may(site, db => {
    db.homes.put("bo", "lot")
    if arrival is some(entry_id) { db.arrivals.put("bo", entry_id) }
  })

  expect moving_in == Role.all.filter(role => role is :contractor and arrival == "2")
  expect who_may(site, db => db.arrivals.put("ann", "2")) == []
  site.arrivals.insert("ann", "1")
  expect who_may(site, db => db.arrivals.remove("ann")) == []
  expect who_may(site, db => db.homes.remove("ann")) == []
}

test "only a contractor changes an invitation, and it's then theirs until they're next removed" {
  var site = sample_state()
  site.removals.insert("ann", 1)
  theirs = Invitation { contractor_id: "ann", removals: 1 }
  expect who_may(site, db => db.invitations.put("bo", theirs)) == [:contractor]
  wrong = each(
    Invitation { ..theirs, contractor_id: "mal" },
    Invitation { ..theirs, removals: 0 },
    Invitation { ..theirs, removals: 2 },
  )

  expect who_may(site, db => db.invitations.put("bo", wrong)) == []
  site.invitations.insert("bo", theirs)
  expect who_may(site, db => db.invitations.remove("bo")) == [:contractor]
}

test "only a contractor removes another, and that's never forgotten" {
  var site = sample_state()
  expect who_may(site, db => db.removals.put("mal", 1)) == [:contractor]
  site.removals.insert("mal", 2)
  expect who_may(site, db => db.removals.put("mal", 3)) == [:contractor]
  expect who_may(site, db => db.removals.put("mal", 1)) == []
  expect who_may(site, db => db.removals.remove("mal")) == []
}

fn set_stage(edit db: State, stage: Stage) {
  db.rooms.put(kitchen(), Room { name: "Kitchen", stage })
}

test "a room starts with open walls, and only the foreman moves it, one stage at a time" {
  expect who_may(sample_state(), db => set_stage(edit db, :closed_walls)) == [:foreman]
  expect who_may(sample_state(), db => set_stage(edit db, :painted)) == []
  painted_hall = Room { name: "Hall", stage: :painted }
  expect who_may(sample_state(), db => db.rooms.put(("lot", "hall"), painted_hall)) == []

  var painted = sample_state()
  set_stage(edit painted, :painted)
  expect who_may(painted, db => set_stage(edit db, :closed_walls)) == [:foreman]
  expect who_may(painted, db => set_stage(edit db, :open_walls)) == []
}

test "only the foreman says when a room is due to move on" {
  planned = Room { name: "Kitchen", due: time.Date.of(2027, 3, 12) }
  expect who_may(sample_state(), db => db.rooms.put(kitchen(), planned)) == [:foreman]
}

// ## Deadlines
// Each edit is made at the epoch.

const soon = Moment.epoch() + 1ms

fn set_deadline(edit db: State, to: Moment?) {
  _ = db.rooms.update(kitchen(), room => { room.deadline = to })
}

fn late_state() -> State {
  var sample = sample_state()
  set_deadline(edit sample, Moment.epoch())
  sample
}

test "only the foreman changes a deadline, and a new one is in the future" {
  expect who_may(sample_state(), db => set_deadline(edit db, soon)) == [:foreman]
  expect who_may(sample_state(), db => set_deadline(edit db, Moment.epoch())) == []
  expect who_may(late_state(), db => set_deadline(edit db, none)) == [:foreman]
}

test "a move clears its room's deadline, and a handover all of its house's" {
  moved = Room { name: "Kitchen", stage: :closed_walls, deadline: Moment.epoch() }
  expect who_may(late_state(), db => db.rooms.put(kitchen(), moved)) == []
  expect who_may(late_state(), db => set_stage(edit db, :closed_walls)) == [:foreman]

  var painted = painted_state()
  set_deadline(edit painted, soon)
  expect who_may(painted, db => hand_over(edit db)) == []
  events = events_for(:foreman, painted, db => {
    hand_over(edit db)
    set_deadline(edit db, none)
  })

  expect events == [:handed_over]
}

test "past its deadline, a buyer's order is refused" {
  var site = late_state()
  expect who_may_save(site, outlet_order(:open_walls, 85)) == []
  set_deadline(edit site, soon)
  expect who_may_save(site, outlet_order(:open_walls, 85)) == [:buyer]
}

test "a press that changes deadlines writes one entry, with each of its rooms and the new time" {
  to = each<Moment?>(soon, none)
  expect broken_rule(:foreman, late_state(), db => set_deadline(edit db, to)) is not none
  expect events_for(:foreman, late_state(), db => set_deadline(edit db, to))
    == [:set_deadline(["Kitchen"], to)]
}

// ## Orders

fn order_key() -> OrderKey { ("lot", "kitchen", "order") }

fn outlet_order(stage: Stage, unit_price: Price, owner: Str = "lot") -> Order {
  terms = Terms {
    extra_id: "outlet",
    name: "Outlet",
    category: :power,
    unit_price,
    quantity: 2,
    placement: "",
    accepted_at: Moment.epoch(),
  }

  Order { stage, terms: Private(owner, terms) }
}

fn state_with_order() -> State {
  var sample = sample_state()
  sample.orders.insert(order_key(), outlet_order(:open_walls, 85))
  sample
}

fn who_may_save(before: State, order: Order) -> List<Role> {
  who_may(before, db => db.orders.put(order_key(), order))
}

test "only a house's buyers order for it, and only they or the contractor remove an order" {
  expect who_may_save(sample_state(), outlet_order(:open_walls, 85)) == [:buyer]
  expect who_may(state_with_order(), db => db.orders.remove(order_key())) == [:buyer, :contractor]

  var sold_to_another = state_with_order()
  sold_to_another.homes.remove("ann")
  second = outlet_order(:open_walls, 85)
  expect who_may(sold_to_another, db => db.orders.put(("lot", "kitchen", "second"), second)) == []
  expect who_may(sold_to_another, db => db.orders.remove(order_key())) == [:contractor]
}

test "an order is accepted at the listed price for its room's stage" {
  var closed = sample_state()
  set_stage(edit closed, :closed_walls)
  expect who_may_save(closed, outlet_order(:closed_walls, 160)) == [:buyer]
  expect who_may_save(closed, outlet_order(:closed_walls, each(85, 159.99, 240))) == []
  expect who_may_save(closed, outlet_order(:open_walls, each(85, 160))) == []
  expect who_may_save(closed, outlet_order(:painted, 240)) == []
  expect who_may_save(closed, outlet_order(:closed_walls, 160, owner: "another lot")) == []

  closed.extras.put("outlet", Extra { ..outlet(), is_offered: false })
  expect who_may_save(closed, outlet_order(:closed_walls, 160)) == []
}

test "an order keeps the stage, the price and the terms at which it was accepted" {
  // No entry can tell of such a change alone, so it's also tried along with a tick.
  is_wired = each(false, true)
  expect who_may_save(state_with_order(), Order { ..outlet_order(:open_walls, 160), is_wired })
    == []
  expect who_may_save(state_with_order(), Order { ..outlet_order(:closed_walls, 85), is_wired })
    == []
}

test "an order never takes a house past its limits" {
  (orders, entries, is_allowed) = each((499, 9_999, true), (500, 0, false), (0, 10_000, false))
  var site = sample_state()
  for n in 0..orders { site.orders.insert(("lot", "kitchen", "{n}"), wired_order()) }
  for n in 0..entries {
    site.history.insert(("lot", "{n}"), entry_by("ann", :reopened))
  }

  broken = broken_rule(:buyer, site, db => {
    db.orders.insert(order_key(), outlet_order(:open_walls, 85))
    db.history.insert(("lot", "new"), entry_by("ann", :ordered(two_outlets())))
  })

  expect broken
    == if is_allowed { none } else { "no order or request takes a house past its limits" }
}

// ## Changing an order's room

fn state_with_den(take den: Room = Room { name: "Den" }) -> State {
  var sample = state_with_order()
  sample.rooms.insert(("lot", "den"), den)
  sample
}

fn change_to_den(edit db: State, arriving: Order = outlet_order(:open_walls, 85)) {
  db.orders.remove(order_key())
  db.orders.insert(("lot", "den", "order"), arriving)
}

test "only a house's buyers change an order's room, whatever the price list says now" {
  var site = state_with_den()
  site.extras.put("outlet", Extra { ..outlet(), is_offered: each(true, false) })
  expect who_may(site, db => change_to_den(edit db)) == [:buyer]
  site.homes.remove("ann")
  expect who_may(site, db => change_to_den(edit db)) == []
}

test "an order changes room whole, and only its place may differ" {
  order = outlet_order(:open_walls, 85)
  agreed = order.terms.read(private_rows.read_as("lot")) else panic("it's the lot's")
  (terms, is_allowed) = each(
    (Terms { ..agreed, placement: "Under the desk" }, true),
    (Terms { ..agreed, extra_id: "light" }, false),
    (Terms { ..agreed, name: "Light" }, false),
    (Terms { ..agreed, quantity: 1 }, false),
    (Terms { ..agreed, unit_price: 160 }, false),
    (Terms { ..agreed, accepted_at: soon }, false),
  )

  arriving = Order { ..order, terms: Private("lot", terms) }
  expect who_may(state_with_den(), db => change_to_den(edit db, arriving)).has(:buyer) == is_allowed
  expect who_may(state_with_den(), db => change_to_den(edit db, Order { ..order, stage: :painted }))
    == []
}

test "only an unwired order changes room, to one at the same stage that isn't past its deadline" {
  den = each(
    Room { name: "Den", stage: :closed_walls },
    Room { name: "Den", deadline: Moment.epoch() },
  )
  var site = state_with_den(den)
  order = outlet_order(:painted, 240)  // Its room has gone back, so closed walls wouldn't bury it.
  site.orders.put(order_key(), order)
  expect who_may(site, db => change_to_den(edit db, order)) == []

  site = state_with_den()
  site.orders.put(order_key(), wired_order())
  expect who_may(site, db => change_to_den(edit db, wired_order())) == []
}

test "an order isn't doubled as it changes room, and no other is lost" {
  var site = state_with_den()
  site.orders.insert(("lot", "kitchen", "second"), outlet_order(:open_walls, 85))
  is_doubled = each(true, false)
  allowed = who_may(site, db => {
    change_to_den(edit db)
    if is_doubled {
      db.orders.insert(("lot", "kitchen", "copy"), outlet_order(:open_walls, 85))
    } else {
      db.orders.remove(("lot", "kitchen", "second"))
    }
  })

  expect allowed == []
}

test "a change of room is stopped by a full history, and not by a house's orders" {
  (entries, is_allowed) = each((9_999, true), (10_000, false))
  var site = state_with_den()
  for n in 0..500 { site.orders.insert(("lot", "kitchen", "{n}"), wired_order()) }
  for n in 0..entries {
    site.history.insert(("lot", "{n}"), entry_by("ann", :reopened))
  }

  broken = broken_rule(:buyer, site, db => {
    change_to_den(edit db)
    db.history.insert(("lot", "new"), entry_by("ann", :changed_room(two_outlets(), "Den")))
  })

  expect broken
    == if is_allowed { none } else { "no change of room takes a house's history past its limit" }
}

test "an entry says which order changed room, with both rooms" {
  expect broken_rule(:buyer, state_with_den(), db => change_to_den(edit db)) is not none
  expect events_for(:buyer, state_with_den(), db => change_to_den(edit db))
    == [:changed_room(two_outlets(), "Den")]
}

// ## Wiring

fn wired_order() -> Order { Order { ..outlet_order(:open_walls, 85), is_wired: true } }

fn state_with_wired_order() -> State {
  var sample = sample_state()
  sample.orders.insert(order_key(), wired_order())
  sample
}

test "a room can't advance while an extra in it is unwired" {
  expect who_may(state_with_order(), db => set_stage(edit db, :closed_walls)) == []
  expect who_may(state_with_wired_order(), db => set_stage(edit db, :closed_walls)) == [:foreman]
}

test "only the crew says what's wired, and an extra that's wired can't be removed" {
  crew: List<Role> = [:electrician, :foreman, :contractor]
  expect who_may_save(state_with_order(), wired_order()) == crew
  expect who_may_save(state_with_wired_order(), outlet_order(:open_walls, 85)) == crew
  expect who_may_save(sample_state(), wired_order()) == []
  expect who_may(state_with_wired_order(), db => db.orders.remove(order_key())) == []
}

test "an extra can't be marked as unwired once its room has moved on" {
  var closed = state_with_wired_order()
  set_stage(edit closed, :closed_walls)
  expect who_may_save(closed, outlet_order(:open_walls, 85)) == []
}

// The kitchen has gone back to open walls since this order was accepted.
fn late_order() -> Order { Order { ..outlet_order(:closed_walls, 160), is_wired: true } }

test "a room that moves on settles every order in it" {
  var site = sample_state()
  site.orders.insert(order_key(), late_order())
  expect who_may(site, db => set_stage(edit db, :closed_walls)) == []

  settled = Order { ..late_order(), wired_by: Stage.open_walls }
  expect who_may_save(site, settled) == []
  events = events_for(:foreman, site, db => {
    db.orders.put(order_key(), settled)
    set_stage(edit db, :closed_walls)
  })

  expect events == [:advanced("Kitchen", :closed_walls)]
}

test "an order that's wired and settled doesn't change" {
  var site = sample_state()
  site.orders.insert(order_key(), Order { ..late_order(), wired_by: Stage.open_walls })
  set_stage(edit site, :closed_walls)
  expect who_may_save(site, outlet_order(:closed_walls, 160)) == []
  set_stage(edit site, :open_walls)
  expect who_may_save(site, outlet_order(:closed_walls, 160)).size == 3
}

test "a room that has orders isn't removed" {
  expect who_may(state_with_wired_order(), db => db.rooms.remove(kitchen())) == []
}

test "a room's house exists" {
  expect who_may(sample_state(), db => db.rooms.put(("no lot", "hall"), Room { name: "Hall" }))
    == []
}

test "a house that has rooms or a history isn't removed" {
  var site = sample_state()
  expect who_may(site, db => db.houses.remove("lot")) == []
  site.rooms.remove(kitchen())
  expect who_may(site, db => db.houses.remove("lot")) == [:contractor]
  site.history.insert(("lot", "first"), entry_by("ann", :reopened))
  expect who_may(site, db => db.houses.remove("lot")) == []
}

// ## Requests

fn request_key() -> RequestKey { ("lot", "kitchen", "request") }

fn outlet_request(
  stage: Stage = :open_walls,
  unit_price: Price = 85,
  owner: Str = "lot",
) -> Request {
  wish = Wish {
    extra_id: "outlet",
    name: "Outlet",
    description: "",
    unit_price,
    quantity: 2,
    placement: "",
    asked_at: Moment.epoch(),
  }

  Request { asker_id: "ann", stage, wish: Private(owner, wish) }
}

fn state_with_request() -> State {
  var sample = late_state()
  sample.requests.insert(request_key(), outlet_request())
  sample
}

fn who_may_ask(before: State, request: Request) -> List<Role> {
  who_may(before, db => db.requests.put(request_key(), request))
}

test "only an open house's buyers ask, in their own name, for a room that's past its deadline" {
  expect who_may_ask(late_state(), outlet_request()) == [:buyer]
  expect who_may_ask(late_state(), Request { ..outlet_request(), asker_id: "al" }) == []

  var site = late_state()
  match each(0..4) {
    0 => set_deadline(edit site, soon)
    1 => set_deadline(edit site, none)
    2 => site.homes.remove("ann")
    else => hand_over(edit site)
  }

  expect who_may_ask(site, outlet_request()) == []
}

test "a request is made at the listed price for its room's stage, and never changes" {
  wrong = each(
    outlet_request(unit_price: 160),
    outlet_request(stage: :closed_walls, unit_price: 160),
    outlet_request(owner: "another lot"),
  )

  expect who_may_ask(late_state(), wrong) == [] and who_may_ask(state_with_request(), wrong) == []
}

test "a waiting request counts toward its house's orders" {
  (waiting, is_allowed) = each((499, true), (500, false))
  var site = late_state()
  for n in 0..waiting {
    site.requests.insert(("lot", "kitchen", "{n}"), outlet_request())
  }

  expect (who_may_ask(site, outlet_request()) == [:buyer]) == is_allowed
  set_deadline(edit site, none)
  expect (who_may_save(site, outlet_order(:open_walls, 85)) == [:buyer]) == is_allowed
}

test "unless it lapses, only its house's buyers or the foreman take a request away" {
  var site = state_with_request()
  expect who_may(site, db => db.requests.remove(request_key())) == [:buyer, :foreman]
  site.homes.remove("ann")
  expect who_may(site, db => db.requests.remove(request_key())) == [:foreman]
  expect who_may(site, db => db.rooms.remove(kitchen())) == []
}

fn accept(edit db: State) {
  db.requests.remove(request_key())
  db.orders.insert(order_key(), outlet_order(:open_walls, 85))
}

test "the foreman's acceptance uses a request up, and makes one order with its terms" {
  var site = state_with_request()
  set_deadline(edit site, each<Moment?>(Moment.epoch(), none))
  expect who_may(site, db => accept(edit db)) == [:foreman]
  expect not who_may_save(site, outlet_order(:open_walls, 85)).has(:foreman)

  twice = who_may(site, db => {
    accept(edit db)
    db.orders.insert(("lot", "kitchen", "second"), outlet_order(:open_walls, 85))
  })

  expect twice == []
  site.requests.put(
    request_key(),
    each(outlet_request(unit_price: 160), outlet_request(stage: :painted)),
  )
  expect who_may(site, db => accept(edit db)) == []
}

test "no request outlasts a move of its room, a handover, or its asker's having the house" {
  var site = painted_state()
  site.requests.insert(request_key(), outlet_request(stage: :painted, unit_price: 240))
  (cause, lapses) = (each(0..3), each(true, false))
  allowed = who_may(site, db => {
    match cause {
      0 => set_stage(edit db, :closed_walls)
      1 => hand_over(edit db)
      else => db.homes.remove("ann")
    }

    if lapses { db.requests.remove(request_key()) }
  })

  expect allowed.size == if lapses { 1 } else { 0 }
}

test "but for a lapse, one entry says what was done to a request, with what an order's entry has" {
  site = state_with_request()
  expect events_for(:buyer, late_state(), db => db.requests.put(request_key(), outlet_request()))
    == [:requested(two_outlets())]
  expect events_for(:buyer, site, db => db.requests.remove(request_key()))
    == [:withdrew(two_outlets())]
  expect events_for(:foreman, site, db => db.requests.remove(request_key()))
    == [:declined(two_outlets(), "Why")]
  expect events_for(:foreman, site, db => accept(edit db)) == [:accepted(two_outlets())]
  expect broken_rule(:buyer, site, db => db.requests.remove(request_key())) is not none

  events = events_for(:contractor, site, db => {
    db.homes.remove("ann")
    db.requests.remove(request_key())
  })

  expect events == []
}

// ## Handing over

fn hand_over(edit db: State, is_handed_over: Bool = true) {
  db.houses.put("lot", House { name: "Lot 4", address: "", is_handed_over })
}

test "only the foreman hands a house over or reopens it, and it has to be finished first" {
  var site = sample_state()
  expect who_may(site, db => hand_over(edit db)) == []
  set_stage(edit site, :painted)
  expect who_may(site, db => hand_over(edit db)) == [:foreman]

  var unwired = copy site
  unwired.orders.insert(order_key(), outlet_order(:painted, 240))
  expect who_may(unwired, db => hand_over(edit db)) == []

  hand_over(edit site)
  expect who_may(site, db => hand_over(edit db, false)) == [:foreman]
}

test "the rooms and orders of a house that's been handed over don't change" {
  var site = sample_state()
  set_stage(edit site, :painted)
  hand_over(edit site)
  expect who_may(site, db => set_stage(edit db, :closed_walls)) == []
  expect who_may_save(site, outlet_order(:painted, 240)) == []
}

// ## History

test "every change to an order or a stage, and every handover, is written once in the history" {
  rule = "every change to an order or a stage, and every handover, is written once in the history"
  expect broken_rule(:buyer, state_with_order(), db => db.orders.remove(order_key())) == rule
  expect broken_rule(:foreman, sample_state(), db => set_stage(edit db, :closed_walls)) == rule
  expect broken_rule(:foreman, painted_state(), db => hand_over(edit db)) == rule

  written_twice = broken_rule(:buyer, state_with_order(), db => {
    db.orders.remove(order_key())
    for id in ["one", "two"] {
      db.history.insert(("lot", id), entry_by("ann", :removed(two_outlets())))
    }
  })

  expect written_twice == rule
}

fn painted_state() -> State {
  var sample = sample_state()
  set_stage(edit sample, :painted)
  sample
}

test "an entry belongs to its house, and has its true author and time" {
  event = Event.removed(two_outlets())
  entry = each(
    entry_by("bo", event),
    entry_by("ann", event, at: Moment.epoch() + 1ms),
    entry_by("ann", event, owner: "another lot"),
  )

  broken = broken_rule(:buyer, state_with_order(), db => {
    db.orders.remove(order_key())
    db.history.insert(("lot", "new"), entry)
  })

  expect broken == "an entry belongs to its house, and has its true author and time"
}

test "an entry says what was done to an order, with its room, name, quantity and price" {
  (item, unwired) = (two_outlets(), outlet_order(:open_walls, 85))
  expect events_for(:buyer, sample_state(), db => db.orders.put(order_key(), unwired))
    == [:ordered(item)]
  expect events_for(:buyer, state_with_order(), db => db.orders.remove(order_key()))
    == [:removed(item)]
  expect events_for(:contractor, state_with_order(), db => db.orders.remove(order_key()))
    == [:canceled(item, "Why")]
  expect events_for(:foreman, state_with_order(), db => db.orders.put(order_key(), wired_order()))
    == [:wired(item)]
  expect events_for(:foreman, state_with_wired_order(), db => db.orders.put(order_key(), unwired))
    == [:unticked(item)]
}

test "an entry says which room moved, which way, and to which stage" {
  expect events_for(:foreman, sample_state(), db => set_stage(edit db, :closed_walls))
    == [:advanced("Kitchen", :closed_walls)]
  expect events_for(:foreman, painted_state(), db => set_stage(edit db, :closed_walls))
    == [:moved_back("Kitchen", :closed_walls)]
}

test "an entry says whether a house was handed over or reopened" {
  var site = painted_state()
  expect events_for(:foreman, site, db => hand_over(edit db)) == [:handed_over]
  hand_over(edit site)
  expect events_for(:foreman, site, db => hand_over(edit db, false)) == [:reopened]
}

test "no entry is written for a house in which nothing happened" {
  expect events_for(each(Role.all), state_with_order(), _ => {}) == []

  also_next_door = broken_rule(:foreman, sample_state(), db => {
    set_stage(edit db, :closed_walls)
    for house_id in ["lot", "next door"] {
      db.history.insert(
        (house_id, "new"),
        entry_by("ann", :advanced("Kitchen", :closed_walls), owner: house_id),
      )
    }
  })

  expect also_next_door == "no entry is written for a house in which nothing happened"
}

test "the history is never edited" {
  var before = sample_state()
  before.history.insert(("lot", "first"), entry_by("ann", :reopened))
  expect who_may(before, db => db.history.put(("lot", "first"), entry_by("bo", :reopened))) == []
  expect who_may(before, db => db.history.remove(("lot", "first"))) == []
}
