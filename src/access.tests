// These tests find each export by themselves, so they also cover those that are added later.
import calls { Edit, Seen }
import time
import server/access_test { Customer }
import server/scenarios { Reply, TestClient, anonymous, move_clock }
import server/two_worlds
import ./extras
import ./handover
import ./helpers {
  add_extra, buying, invited, new_house, outlet, position, reassign, server_time, setting,
  signed_in,
}
import ./main { play }
import ./ordering
import ./orders { ShownOrder }
import ./people { Assignment }
import ./requests { RequestId }
import ./setup
import ./site { Site, shown_in }
import ./stages
import ./state { Reason }
import ./wiring
import ./houses { House }
import ./room_changes

with scenarios

// This fails if a buyer can see or change another's house, or anyone can use what their role may
// not.
test "each route keeps users apart" {
  set_time_limit(10m)
  access_test.run(play_with_price_list, set_up_users, [
    :shared("/_calls/account/join"),
    :shared("/_calls/deadlines/clock"),
    :shared("/_calls/reset/*"),
    :shared("/_calls/extras/list"),
  ])
}

// These play a scene twice, changing only a secret, and fail if any route then sends an outsider
// something different.
test "a neighbor can't tell what's been ordered next door, or how far that house has got" {
  set_time_limit(10m)
  two_worlds.run(play, worlds => {
    site = Site.open()
    (neighbor, next_door) = site.add_neighbor()
    order = site.order(site.kitchen, 1, "By the sink")
    _ = worlds.secretly(owner: site.ann, outsiders: [neighbor, anonymous()], () => {
      site.advance(site.den, to: :closed_walls)
      site.ann.post_call(Server.ordering.place(Seen.of(site.quote(site.kitchen)), 3, "Island"))
    })

    try_all_offers(neighbor, [site.house, next_door])
    _ = neighbor.post_call(Server.room_changes.change(order, site.den.id, ""))
    _ = neighbor.post_call(Server.requests.ask(Seen.of(site.quote(site.kitchen)), 1, ""))
  })
}

test "a neighbor can't tell of a removal, a cancellation, a tick, a date or a move back" {
  set_time_limit(10m)
  two_worlds.run(play, worlds => {
    site = Site.open()
    (neighbor, next_door) = site.add_neighbor()
    ordered = [1, 2, 3, 4].map(quantity => site.order(site.kitchen, quantity))
    site.wire(ordered[3])
    site.advance(site.den, to: :closed_walls)
    _ = worlds.secretly(owner: site.ann, outsiders: [neighbor, anonymous()], () => {
      site.contractor.send(Server.orders.cancel(ordered[1], "That circuit is full."))
      site.wire(ordered[2])
      site.foreman.send(Server.stages.move_back(position(site.den, :closed_walls)))
      date = Edit<time.Date?>.of(none, time.Date.of(2027, 3, 12))
      _ = site.foreman.send(Server.stages.plan(position(site.kitchen, :open_walls), date, true))
      site.ann.post_call(Server.orders.remove(ordered[0]))
    })

    // The neighbor tries each order, and then makes one whose id and history could give a count
    // away.
    for order in ordered {
      _ = neighbor.post_call(Server.orders.remove(order))
      _ = neighbor.post_call(Server.room_changes.change(order, site.den.id, ""))
    }

    _ = site.order(next_door.rooms[0], 1, buyer: neighbor)
    try_all_offers(neighbor, [site.house, next_door])
  })
}

test "a neighbor can't tell that an order has changed room" {
  set_time_limit(10m)
  two_worlds.run(play, worlds => {
    site = Site.open()
    (neighbor, next_door) = site.add_neighbor()
    order = site.order(site.kitchen, 2)
    _ = worlds.secretly(owner: site.ann, outsiders: [neighbor, anonymous()], () => {
      site.ann.post_call(Server.room_changes.change(order, site.den.id, "By the bed"))
    })

    for room in [site.den, next_door.rooms[0]] {
      _ = neighbor.post_call(Server.room_changes.change(order, room.id, ""))
    }

    // Nor do they learn its place by guessing one.
    _ = neighbor.post_call(Server.orders.remove(ShownOrder { ..order, placement: "By the bed" }))

    _ = neighbor.post_call(Server.requests.ask(Seen.of(site.quote(site.kitchen)), 1, ""))
    try_all_offers(neighbor, [site.house, next_door])
  })
}

test "a neighbor can't tell of a deadline, a request or an answer to one" {
  set_time_limit(10m)
  two_worlds.run(play, worlds => {
    site = Site.open()
    (neighbor, next_door) = site.add_neighbor()
    for room in [site.kitchen, next_door.rooms[0]] { site.close_orders(room) }
    (asked, quote) = ([1, 2, 3].map(it => site.ask(site.kitchen, it)), site.quote(site.kitchen))
    _ = worlds.secretly(owner: site.ann, outsiders: [neighbor, anonymous()], () => {
      _ = site.foreman.send(Server.requests.accept(asked[0]))
      site.foreman.send(Server.requests.decline(asked[1], "The board is up."))
      site.ann.send(Server.requests.withdraw(asked[2]))
      _ = site.ask(site.kitchen, 4)
      site.foreman.post_call(setting(site.room("Kitchen"), none))
    })

    for request in asked { _ = neighbor.post_call(Server.requests.withdraw(request)) }
    _ = neighbor.post_call(Server.requests.ask(Seen.of(quote), 1, ""))
    _ = site.ask(next_door.rooms[0], 1, buyer: neighbor)
    try_all_offers(neighbor, [site.house, next_door])
  })
}

test "a buyer who has moved can't tell that their old house has been resold and handed over" {
  set_time_limit(10m)
  two_worlds.run(play, worlds => {
    site = Site.open()
    ((leaver, _), _) = (invited("bo", :buyer, site.house.id), invited("cy"))
    for room in site.house.rooms { site.advance(room, to: :painted) }
    (order, quote) = (site.order(site.kitchen, 2), site.quote(site.kitchen))
    site.close_orders(site.den)
    request = site.ask(site.den, 1)
    next_door = new_house(site.contractor, "Lot 2")
    reassign(site.contractor, "bo", from: buying(site.house.id), to: buying(next_door.id))
    _ = worlds.secretly(owner: site.ann, outsiders: [leaver, anonymous()], () => {
      reassign(site.contractor, "cy", from: buying(none), to: buying(site.house.id))
      _ = new_house(site.contractor, "Lot 3")
      site.wire(order)
      site.foreman.post_call(Server.handover.hand_over(site.house.id))
    })

    // They still have a screen open from before the move.
    _ = leaver.post_call(Server.ordering.place(Seen.of(quote), 1, ""))
    _ = leaver.post_call(Server.orders.remove(order))
    _ = leaver.post_call(Server.room_changes.change(order, site.den.id, ""))
    _ = leaver.post_call(Server.requests.ask(Seen.of(quote), 1, ""))
    _ = leaver.post_call(Server.requests.withdraw(request))
    try_all_offers(leaver, [site.house, next_door])
  })
}

test "a house's next buyer can't tell why an order was canceled, or a request declined, before they came" {
  set_time_limit(10m)
  two_worlds.run(play, worlds => {
    site = Site.open()
    (order, (bo, _)) = (site.order(site.kitchen, 1), invited("bo"))
    site.close_orders(site.den)
    request = site.ask(site.den, 1)
    _ = worlds.secretly_either(
      owner: site.ann,
      outsiders: [bo, anonymous()],
      () => turn_down(site, order, request, "Her loan fell through"),
      () => turn_down(site, order, request, "That circuit is full."),
    )

    reassign(site.contractor, "bo", from: buying(none), to: buying(site.house.id))
    expect bo.send(Server.history.page(site.house.id, none)).lines.size == 5
    try_all_offers(bo, [site.house])
  })
}

// The site has too many ids for `two_worlds` to pair each house with each room by itself.
fn try_all_offers(outsider: TestClient, houses: [House]) {
  for house in houses {
    for room in houses.flat_map(it => it.rooms) {
      for caller in [copy outsider, anonymous()] {
        _ = caller.post_call(Server.ordering.offers(house.id, room.id))
      }
    }
  }
}

fn turn_down(site: Site, order: ShownOrder, request: RequestId, reason: Reason) -> Reply {
  site.foreman.send(Server.requests.decline(request, reason))
  site.contractor.post_call(Server.orders.cancel(order, reason))
}

test "only the contractor can tell what someone's email address is" {
  set_time_limit(10m)
  two_worlds.run(play, worlds => {
    (admin, (bo, _)) = (signed_in("admin"), invited("bo"))
    as_buyer = Assignment { role: :buyer }
    _ = worlds.secretly_either(
      owner: admin,
      outsiders: [bo, anonymous()],
      () => admin.post_call(Server.people.invite("Ann", "ann@example.com", as_buyer)),
      () => admin.post_call(Server.people.invite("Ann", "amy@example.com", as_buyer)),
    )

    for person in admin.send(Server.people.list()) {
      for outsider in [copy bo, anonymous()] {
        _ = outsider.post_call(Server.people.invite_again(person.id))
      }
    }
  })
}

// These list what a role may use after `except`, so that a route that's added later is refused too.
const not_for_electricians = """
  /_calls/* except /_calls/account/* /_calls/reset/* /_calls/session /_calls/sign_out
  /_calls/extras/list /_calls/houses/* /_calls/history/page /_calls/ordering/offers
  /_calls/orders/in_house /_calls/wiring/* /_calls/deadlines/clock
  /_calls/requests/in_house /_calls/requests/on_site /_calls/requests/count
  """

const not_for_foremen = "{not_for_electricians} /_calls/stages/* /_calls/handover/* /_calls/deadlines/set /_calls/requests/accept /_calls/requests/decline"

const not_for_contractors = """
  /_calls/stages/* /_calls/handover/* /_calls/ordering/place /_calls/orders/remove
  /_calls/deadlines/set /_calls/requests/ask /_calls/requests/withdraw
  /_calls/requests/accept /_calls/requests/decline /_calls/room_changes/*
  """

const not_for_buyers: List<Text> = [
  "/_calls/deadlines/set",
  "/_calls/extras/* except /_calls/extras/list",
  "/_calls/handover/*",
  "/_calls/orders/cancel",
  "/_calls/orders/on_site",
  "/_calls/people/*",
  "/_calls/requests/accept",
  "/_calls/requests/count",
  "/_calls/requests/decline",
  "/_calls/requests/on_site",
  "/_calls/setup/*",
  "/_calls/stages/*",
  "/_calls/wiring/*",
]

// The price list belongs to neither buyer, so it's there before they come.
fn play_with_price_list(scene: fn()) {
  play(() => {
    _ = add_extra(signed_in("admin"), outlet())
    scene()
  })
}

// This is called for each of two buyers, on one server.
fn set_up_users(name: Str) -> Customer {
  (contractor, signed_out) = (signed_in("admin"), invited("old-{name}").0)
  expect signed_out.post("/_calls/sign_out", "").status() == 204
  (foreman, _) = invited("foreman-{name}", :foreman)
  (electrician, _) = invited("electrician-{name}", :electrician)

  extra_id = copy contractor.send(Server.extras.list())[0].id
  for is_offered in [false, true] {
    contractor.send(Server.extras.set_offered(extra_id, is_offered))
  }

  house = new_house(contractor, "Lot of {name}")
  contractor.send(Server.setup.add_room(house.id, "Den"))
  (buyer, _) = invited(name, :buyer, house.id)
  (leaver, leaver_id) = invited("left-{name}", :buyer, house.id)
  for room in house.rooms {
    quote = copy buyer.send(Server.ordering.offers(house.id, room.id))[0].quote
    order_id = buyer.send(Server.ordering.place(Seen.of(quote), 1, "By the desk of {name}"))
    if room.name == "Bedroom" {
      order = shown_in(room, order_id, "By the desk of {name}")
      for is_wired in [true, false, true] {
        electrician.send(Server.wiring.set_wired(order, is_wired))
      }

      foreman.send(Server.stages.advance(position(room, :open_walls)))
    }
  }

  bedroom = copy buyer.send(Server.houses.one(house.id)).rooms[1]
  _ = foreman.send(setting(bedroom, server_time() + 1s))
  move_clock(1s)
  late = copy buyer.send(Server.ordering.offers(house.id, bedroom.id))[0].quote
  for _ in 0..3 {
    _ = buyer.send(Server.requests.ask(Seen.of(late), 1, "By the bed of {name}"))
  }

  den = copy buyer.send(Server.houses.one(house.id)).rooms[2]
  for_den = copy buyer.send(Server.ordering.offers(house.id, den.id))[0].quote
  order_id = buyer.send(Server.ordering.place(Seen.of(for_den), 1, ""))
  misplaced = shown_in(den, order_id)
  buyer.send(Server.room_changes.change(misplaced, house.rooms[0].id, "By the sink of {name}"))

  Customer {
    people: [buyer],
    staff: [copy contractor, copy foreman, copy electrician],  // They may see every house.
    staff_only: not_for_buyers,
    refused: [
      (signed_out, "/_calls/account/profile"),
      (electrician, not_for_electricians),
      (foreman, not_for_foremen),
      (copy contractor, not_for_contractors),
    ],
    leavers: [
      (leaver, contractor.new_call(Server.people.disable_buyer(leaver_id, house.id, true))),
    ],
  }
}
