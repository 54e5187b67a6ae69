// Long runs of mixed steps on the real server. Each has to be accepted or refused as model.tests
// says, and what each person is then shown has to match too.
import calls { Edit, Seen }
import random
import time
import server/scenarios { TestClient, checkpoint, kill, move_clock, start, wait }
import ../share/pricing { Price, Prices, Stage }
import ./account
import ./extras { Details }
import ./handover
import ./helpers {
  add_extra, after_mail, invited, mail_to, new_house, outlet, pick, server_time, setting, signed_in,
}
import ./history { ShownEvent }
import ./houses
import ./main { play }
import ./model { Model, Person, Spot, Step }
import ./ordering
import ./orders { Order, OrderId, ShownOrder }
import ./people { Assignment }
import ./requests { Request }
import ./room_changes
import ./setup
import ./stages { Position }
import ./state { Category, Quantity }
import ./wiring { Checklist }

with scenarios

test "after any run of steps, everyone is shown what a plain model says" (seed: u32) {
  set_time_limit(5m)
  play(() => { _ = run(seed, length: 150) })
}

// Drawn steps would prove little if they were mostly refused, or never got as far as a handover.
test "a long run gets to every kind of event, and has both orders and refusals" {
  set_time_limit(5m)
  play(() => {
    (site, refusals) = run(1, length: 600)
    events = site.houses.flat_map(house => house.history.map(entry => kind_of(entry.event)))
    expect Set.of(events).size == 15
    expect site.orders.size >= 30 and 100 <= refusals <= 300
    expect site.houses.any(house => house.history.size > 50)  // which takes a second page

    // Some buyer ends up with a house that has a past.
    shown = Person.all.flat_map(who => site.homes.get(who).map(it => site.history(who, it)) else [])
    expect shown.any(line => line.0 == "A previous buyer")
    expect shown.any(line => line.1 is :canceled(_, none))
    expect shown.any(line => line.1 is :declined(_, none))
  })
}

fn kind_of(event: ShownEvent) -> Int {
  match event {
    :ordered(_) => 0
    :removed(_) => 1
    :canceled(_, _) => 2
    :wired(_) => 3
    :unticked(_) => 4
    :advanced(_, _) => 5
    :moved_back(_, _) => 6
    :handed_over => 7
    :reopened => 8
    :set_deadline(_, _) => 9
    :requested(_) => 10
    :withdrew(_) => 11
    :accepted(_) => 12
    :declined(_, _) => 13
    :changed_room(_, _) => 14
  }
}

// Each person's client and account id, in the order of `Person.all`.
type Accounts = List<(TestClient, Text)>

// Returns the model as it ends up, and how many steps were refused.
fn run(seed: Int, length: Int) -> (Model, Int) {
  (accounts, opened) = open_site()
  since = after_mail()
  var site = opened, earlier = copy opened, rng = random.new(seed), refusals = 0
  for number in 1..=length {
    if rng.below(6) == 0 { move_clock(1h) }
    site.now = server_time()
    var step = draw_step(edit rng, site, earlier, number)

    // Without a second draw, half of all steps would be refused, and the site would change little.
    if not site.allows(usual_person(site, step), step) {
      step = draw_step(edit rng, site, earlier, number)
    }

    who = if rng.below(8) == 0 { pick(edit rng, Person.all) } else { usual_person(site, step) }
    (had, pressed) = ([0, 1].map(house => site.statement(house).size), checkpoint())
    reply = some(send(accounts, who, site, step)) catch refusal {
      expect refusal.kind is :invalid | :forbidden | :not_found
      none
    }

    expect (number, who, step, reply is not none) == (number, who, step, site.allows(who, step))
    if reply is some(new_id) { site.apply(who, step, new_id) } else { refusals += 1 }
    wait(1s)  // A mail that was still on its way would be dropped if its house changed hands.

    // The harm: an order that comes or goes behind its buyers' backs, whatever the step was.
    for buyer, house in site.homes {
      if not who.is_buyer and site.statement(house).size != had[house] {
        expect (number, step, buyer, mail_to(buyer.shown_as, pressed).size)
          == (number, step, buyer, 1)
      }
    }

    if number % 10 == 0 { earlier = copy site }
    if rng.below(100) == 0 {
      kill()
      start([])
    }

    onlooker = pick(edit rng, Person.all)
    check_screens(accounts[Int(onlooker)].0, onlooker, site)
  }

  for who in Person.all { check_screens(accounts[Int(who)].0, who, site) }
  for who in Person.all {
    expect (who, mail_to(who.shown_as, since).size) == (who, site.mails.get(who) else 0)
  }

  (site, refusals)
}

// Ann and Bo each have a house, and Cy has none yet.
fn open_site() -> (Accounts, Model) {
  contractor = signed_in("admin")
  var site = Model { houses: [], rooms: [], extras: [], homes: Map() }
  for house, name in ["Lot 4", "Lot 5"] {
    added = new_house(contractor, name)
    site.houses.push(model.House { id: added.id, name })
    for room in added.rooms {
      site.rooms.push(model.Room { id: room.id, house, name: room.name })
    }
  }

  for details in [outlet(), Details { ..outlet(), name: "Light", category: :lighting }] {
    site.extras.push(model.Extra { id: add_extra(contractor, details), details })
  }

  site.homes[:ann] = 0
  site.homes[:bo] = 1
  accounts: Accounts = [
    (contractor, ""),
    invited("fay", :foreman),
    invited("eli", :electrician),
    invited("ann", :buyer, site.houses[0].id),
    invited("bo", :buyer, site.houses[1].id),
    invited("cy"),
  ]

  (accounts, site)
}

// ## Drawing steps

// How often each kind of step is drawn, against the others in its table.
table Kind     | weight: Int {
  order        | 18
  remove       | 5
  cancel       | 4
  tick_unwired | 16
  tick_any     | 3
  untick       | 6
  advance      | 15
  move_back    | 6
  set_due_date | 5
  hand_over    | 5
  reopen       | 5
  change_extra | 4
  set_offered  | 2
  rename_room  | 2
  rehouse      | 4
  set_deadline | 8
  change_room  | 16
}

// One draw in six tries this table first.
table LateKind   | weight: Int {
  ask_anywhere   | 1
  ask_where_late | 5
  withdraw       | 1
  decline        | 1
  accept         | 2
}

fn pick_by_weight<T: Copy>(edit rng: random.Rng, choices: [T], weight: fn(T) -> Int) -> T {
  pick(edit rng, choices.flat_map(choice => List.filled(weight(choice), choice)))
}

// Some steps come from a screen that still shows the site as it was `earlier`.
fn draw_step(edit rng: random.Rng, site: Model, earlier: Model, number: Int) -> Step {
  screen = if rng.below(4) == 0 { earlier } else { site }
  (house, room, extra) = (rng.below(2), rng.below(4), rng.below(2))
  if rng.below(6) == 0 and draw_late_step(edit rng, site, screen, number) is some(step) {
    return step
  }

  kind = pick_by_weight(edit rng, Kind.all, it => it.weight)
  if kind is :order or site.orders.is_empty() {
    quantity = pick<Quantity>(edit rng, [1, 2, 3, 99])
    return :order(room, extra, screen.quote(room, extra), quantity, "Spot {number}")
  }

  any_order = rng.below(site.orders.size)
  recent = max(any_order, site.orders.size - 1 - rng.below(3))
  unwired = site.orders.find_where(it => not it.is_wired and not it.is_gone) else any_order
  var shown =
    List.filled_by(site.orders.size, at => (screen.orders.get(at) else site.orders[at]).spot())

  // Few runs take an order to another room and back between two looks at it, so this pretends to.
  if number % 9 == 0 {
    for edit spot in shown {
      spot.placement = if number % 2 == 0 { "" } else { "An earlier spot" }
    }
  }

  match kind {
    :order => never
    :remove => :remove(recent, shown[recent])
    :cancel => :cancel(recent, shown[recent], "Reason {number}")
    :tick_unwired => :tick(unwired, shown[unwired], true)
    :tick_any => :tick(any_order, shown[any_order], true)
    :untick => {
      order = pick(edit rng, [recent, any_order])
      :tick(order, shown[order], false)
    }
    :advance => :advance(room, screen.rooms[room].stage)
    :move_back => :move_back(room, screen.rooms[room].stage)
    // Day 0 is none.
    :set_due_date => :plan(room, time.Date.of(2027, 4, rng.below(5)), rng.below(2) == 0)
    :hand_over => :hand_over(house)
    :reopen => :reopen(house)
    :change_extra =>
      :change_extra(extra, draw_details(edit rng, site.extras[extra].details, number))
    :set_offered => :set_offered(extra, not site.extras[extra].is_offered or rng.below(2) == 0)
    :rename_room => :rename_room(room, "Room {number}")
    :rehouse => :rehouse(
      pick<Person>(edit rng, [:ann, :bo, :cy]),
      if rng.below(5) > 0 { house } else { none },
    )
    // The half hour keeps a deadline from passing while a step is on its way.
    :set_deadline => :set_deadline(
      room,
      pick<Moment?>(edit rng, [
        none,
        site.now - 30m,
        site.now + 30m,
        site.now + 30m,
        site.now + 150m,
      ]),
      rng.below(2) == 0,
    )
    :change_room => {
      order = pick(edit rng, [recent, unwired])
      others =
        site.rooms_of(site.rooms[shown[order].room].house).filter(it => it != shown[order].room)
      to = if rng.below(4) == 0 { room } else { pick(edit rng, others) }
      :change_room(order, shown[order], to, "Spot {number}")
    }
  }
}

fn draw_late_step(edit rng: random.Rng, site: Model, screen: Model, number: Int) -> Step? {
  kind = pick_by_weight(edit rng, LateKind.all, it => it.weight)
  if kind is :ask_anywhere | :ask_where_late {
    late = [0, 1, 2, 3].filter(it => site.is_late(it))
    room = if late.is_empty() or kind is :ask_anywhere {
      rng.below(4)
    } else {
      pick(edit rng, late)
    }

    extra = rng.below(2)
    return :ask(
      room,
      extra,
      screen.quote(room, extra),
      pick<Quantity>(edit rng, [1, 3, 99]),
      "Spot {number}",
    )
  }

  if site.requests.is_empty() { return none }
  at = screen.requests.find_where(it => it.is_waiting) else rng.below(site.requests.size)
  match kind {
    :ask_anywhere | :ask_where_late => never
    :withdraw => :withdraw(at)
    :decline => :decline(at, "Reason {number}")
    :accept => :accept(at)
  }
}

// With so few prices, two stages often cost the same, and a later one is often cheaper.
fn draw_details(edit rng: random.Rng, was: Details, number: Int) -> Details {
  amounts: List<Price> = [0, 0.01, 85, 160.55, 1_000_000]
  [open_walls, closed_walls, painted] = List.filled_by(3, _ => pick(edit rng, amounts)) else never
  match rng.below(4) {
    0 => Details { ..was, name: "Extra {number}", category: pick(edit rng, Category.all) }
    1 => Details { ..was, description: "Model {number}" }
    else => Details { ..was, prices: Prices { open_walls, closed_walls, painted } }
  }
}

fn usual_person(site: Model, step: Step) -> Person {
  match step {
    :order(room, _, _, _, _) | :ask(room, _, _, _, _) => a_buyer_of(site, room)
    :withdraw(at) => a_buyer_of(site, site.requests[at].room)
    :remove(_, shown) | :change_room(_, shown, _, _) => a_buyer_of(site, shown.room)
    :tick(_, _, _) => :electrician
    :advance(_, _) | :move_back(_, _) | :plan(_, _, _) | :hand_over(_) | :reopen(_) => :foreman
    :set_deadline(_, _, _) | :accept(_) | :decline(_, _) => :foreman
    else => :contractor
  }
}

fn a_buyer_of(site: Model, room: Int) -> Person {
  Person.all.last_where(who => site.homes.get(who) == site.rooms[room].house) else :ann
}

// ## Talking to the server

// Returns the id of a new order or request, and otherwise "".
fn send(accounts: Accounts, who: Person, site: Model, step: Step) -> Text {
  client = accounts[Int(who)].0
  match step {
    :order(_, _, quote, quantity, placement) =>
      return client.send(Server.ordering.place(Seen.of(quote), quantity, placement))
    :ask(_, _, quote, quantity, placement) =>
      return client.send(Server.requests.ask(Seen.of(quote), quantity, placement))
    :withdraw(at) => client.send(Server.requests.withdraw(site.requests[at].id))
    :accept(at) => return client.send(Server.requests.accept(site.requests[at].id))
    :decline(at, reason) => client.send(Server.requests.decline(site.requests[at].id, reason))
    :remove(order, spot) => client.send(Server.orders.remove(order_at(site, spot, order)))
    :cancel(order, spot, reason) =>
      client.send(Server.orders.cancel(order_at(site, spot, order), reason))
    :tick(order, spot, is_wired) =>
      client.send(Server.wiring.set_wired(order_at(site, spot, order), is_wired))
    :change_room(order, spot, to, placement) => client.send(
      Server.room_changes.change(order_at(site, spot, order), site.rooms[to].id, placement)
    )
    :advance(room, seen) => client.send(Server.stages.advance(position(site, room, seen)))
    :move_back(room, seen) => client.send(Server.stages.move_back(position(site, room, seen)))
    :plan(room, due, is_for_all) => {
      (seen, change) =
        (position(site, room, site.rooms[room].stage), Edit.of(site.rooms[room].due, due))
      _ = client.send(Server.stages.plan(seen, change, is_for_all))
    }
    :set_deadline(room, to, is_for_all) => _ = client.send(setting(site.room(room), to, is_for_all))
    :hand_over(house) => client.send(Server.handover.hand_over(site.houses[house].id))
    :reopen(house) => client.send(Server.handover.reopen(site.houses[house].id))
    :change_extra(extra, details) => {
      was = site.extras[extra]
      _ = client.send(Server.extras.update(was.id, Edit.of(was.details, details)))
    }
    :set_offered(extra, is_offered) =>
      client.send(Server.extras.set_offered(site.extras[extra].id, is_offered))
    :rename_room(room, name) => {
      was = site.rooms[room]
      _ = client.send(
        Server.setup.rename_room(site.houses[was.house].id, was.id, Edit.of(was.name, name))
      )
    }
    :rehouse(buyer, house) => {
      change = Edit.of(buying(site, site.homes.get(buyer)), buying(site, house))
      _ = client.send(Server.people.assign(accounts[Int(buyer)].1, change))
    }
  }

  ""
}

fn order_at(site: Model, spot: Spot, order: Int) -> ShownOrder {
  id = OrderId { ..site.orders[order].id, room_id: site.rooms[spot.room].id }
  ShownOrder { id, placement: spot.placement }
}

fn position(site: Model, room: Int, stage: Stage) -> Seen<Position> {
  Seen.of(Position {
    house_id: site.houses[site.rooms[room].house].id,
    room_id: site.rooms[room].id,
    stage,
  })
}

fn buying(site: Model, house: Int?) -> Assignment {
  Assignment { role: :buyer, house_id: house.map(at => copy site.houses[at].id) }
}

fn check_screens(client: TestClient, who: Person, site: Model) {
  theirs = [0, 1].filter(house => site.can_see(who, house))
  expect client.send(Server.houses.list()) == theirs.map(house => site.house(house))
  expect client.send(Server.account.profile()).house_id
    == buying(site, site.homes.get(who)).house_id
  for at, house in site.houses {
    if theirs.has(at) {
      check_house(client, who, site, at)
    } else {
      check_shut_out(client, site, at)
    }
  }

  if who is :contractor {
    expect undated(client.send(Server.orders.on_site())) == site.statement(0) + site.statement(1)
  }

  if not who.is_buyer {
    expect undated_lists(client.send(Server.wiring.on_site())) == site.site_checklists()
    expect undated_requests(client.send(Server.requests.on_site())) == site.waiting()
    expect client.send(Server.requests.count()) == site.waiting().size
  }
}

fn check_house(client: TestClient, who: Person, site: Model, house: Int) {
  id = site.houses[house].id
  expect client.send(Server.houses.one(id)) == site.house(house)
  expect undated(client.send(Server.orders.in_house(id))) == site.statement(house)
  expect undated_requests(client.send(Server.requests.in_house(id))) == site.waiting_in(house)
  expect whole_history(client, id) == site.history(who, house)
  if who.is_buyer {
    for room in site.rooms_of(house) {
      expect client.send(Server.ordering.offers(id, site.rooms[room].id)) == site.offers(room)
    }
  } else {
    expect undated_lists(client.send(Server.wiring.in_house(id))) == site.checklists(house)
  }
}

fn check_shut_out(client: TestClient, site: Model, house: Int) {
  (id, room) = (site.houses[house].id, site.rooms[site.rooms_of(house)[0]])
  expect client.send(Server.houses.one(id)) fails e and e.kind is :not_found
  expect client.send(Server.orders.in_house(id)) fails e and e.kind is :not_found
  expect client.send(Server.requests.in_house(id)) fails e and e.kind is :not_found
  expect client.send(Server.history.page(id, none)) fails e and e.kind is :not_found
  expect client.send(Server.ordering.offers(id, room.id)) fails e and e.kind is :not_found
}

fn whole_history(client: TestClient, house_id: Str) -> List<(Text, ShownEvent)> {
  var entries = List<(Text, ShownEvent)>(), before: Text? = none
  loop {
    page = client.send(Server.history.page(house_id, before))
    for line in page.lines { entries.push((line.author, line.event)) }
    before = page.next else return entries
  }
}

fn undated(lines: [Order]) -> List<Order> {
  lines.map(line => Order { ..line, accepted_at: Moment.epoch() })
}

fn undated_requests(waiting: [Request]) -> List<Request> {
  waiting.map(request => Request { ..request, asked_at: Moment.epoch() })
}

fn undated_lists(lists: [Checklist]) -> List<Checklist> {
  lists.map(list => Checklist { ..list, items: undated(list.items) })
}
