// The owner's cases for deadlines and late requests. Each of the first five goes on from the last.
// requests.tests has the races.
import calls { Edit, Seen }
import test_tabs { css }
import time
import server/scenarios { Checkpoint, TestClient, kill, move_clock, set_peer, start, wait }
import ../share/pricing { Prices, Usd }
import ./extras { Details }
import ./helpers {
  add_extra, after_mail, buying, invited, mail_to, new_house, outlet, position, reassign,
  server_time, setting, signed_in, tab_in,
}
import ./history
import ./houses { Room }
import ./main { play }
import ./ordering { Quote }
import ./orders
import ./requests { RequestId }
import ./setup
import ./site { Site, shown_in }
import ./stages
import ./state { Quantity }

with scenarios

// Ann and Al are buying it.
data Lot { id: Text, contractor: TestClient, fay: TestClient, ann: TestClient, al: TestClient }

const friday = time.parse("2027-03-05T23:00:00Z") else panic("that's 5:00 PM in Chicago")

fn listed_outlet() -> Details {
  Details { ..outlet(), prices: Prices { open_walls: 85, closed_walls: 165, painted: 240 } }
}

fn Lot.open() -> Lot {
  contractor = signed_in("admin")
  _ = add_extra(contractor, listed_outlet())
  prices = Prices { open_walls: 110, closed_walls: 210, painted: 310 }
  _ = add_extra(contractor, Details { ..outlet(), name: "Recessed light", prices })
  details = setup.Details { name: "Lot 1", address: "" }
  id = contractor.send(Server.setup.add_house(details, ["Kitchen", "Office", "Garage"]))
  _ = invited("bo", :buyer, new_house(contractor, "Lot 2").id)
  lot = Lot {
    id,
    contractor,
    fay: invited("fay", :foreman).0,
    ann: invited("ann", :buyer, id).0,
    al: invited("al", :buyer, id).0,
  }

  lot.fay.send(Server.stages.advance(position(lot.room("Garage"), :open_walls)))
  lot
}

fn Lot.rooms(self) -> List<Room> { @fay.send(Server.houses.one(@id)).rooms }

fn Lot.room(self, name: Str) -> Room { copy @rooms().filter(it => it.name == name)[0] }

fn Lot.quote(self, room: Str, extra: Str = "Outlet") -> Seen<Quote> {
  offers = @al.send(Server.ordering.offers(@id, @room(room).id))
  Seen.of(offers.filter(it => it.quote.name == extra)[0].quote)
}

fn ask(buyer: TestClient, seen: Seen<Quote>, quantity: Quantity) -> RequestId {
  request_id = buyer.send(Server.requests.ask(seen, quantity, ""))
  RequestId { house_id: seen.value.house_id, room_id: seen.value.room_id, request_id }
}

fn Lot.owes(self) -> Usd { @al.send(Server.orders.in_house(@id)).sum(it => it.total) }

fn Lot.entries(self) -> Int { @fay.send(Server.history.page(@id, none)).lines.size }

fn Lot.waiting(self) -> Int { @fay.send(Server.requests.count()) }

// How many mails Ann, Al and Bo have had.
fn mails(since: Checkpoint) -> List<Int> {
  wait(30s)
  ["ann", "al", "bo"].map(name => mail_to(name, since).size)
}

fn one_press_for_the_open_rooms(lot: Lot) {
  _ = lot.ann.send(Server.ordering.place(lot.quote("Kitchen"), 2, ""))
  (entries, since) = (lot.entries(), after_mail())
  tab = tab_in("America/Chicago", lot.fay, "/houses/{lot.id}/work")
  tab.click("Order deadline for Kitchen")
  tab.type(css("dialog input[type=datetime-local]"), "2027-03-05T17:00")
  tab.click(css("input[name=is_for_all]"))
  tab.click("Save")
  tab.close()
  expect lot.rooms().map(it => it.deadline) == [some(friday), some(friday), none]

  home = tab_in("America/New_York", lot.al, "/")
  expect home.texts(css(".deadline")).map(it => it.ends_with("Mar 5, 2027, 6:00 PM"))
    == [true, true]
  home.close()
  expect lot.entries() == entries + 1 and mails(since) == [1, 1, 0]
  expect mail_to("al", since)[0].contains("Friday, March 5, 2027 at 5:00 PM CST (America/Chicago)")

  garage = lot.room("Garage")
  expect lot.fay.send(setting(garage, server_time() - 1s)) fails e and e.kind is :invalid
  expect lot.contractor.send(setting(garage, friday)) fails e and e.kind is :forbidden
}

fn the_deadline_passes(lot: Lot) -> RequestId {
  (seen, lights) = (lot.quote("Kitchen"), lot.quote("Kitchen", "Recessed light"))
  ordering = Server.ordering.place(seen, 1, "")
  move_clock(friday - 1s - server_time())
  expect ask(lot.ann, seen, 1) fails e and e.kind is :invalid
  _ = lot.ann.send(ordering)

  entries = lot.entries()
  move_clock(friday - server_time())
  expect lot.ann.send(ordering) fails e and e.message.contains("past its deadline")
  kill()
  start([])
  expect lot.ann.send(ordering) fails e and e.message.contains("past its deadline")
  expect (lot.entries(), lot.waiting()) == (entries, 0)

  request = ask(lot.ann, lights, 3)
  expect lot.owes() == 255 and lot.room("Kitchen").unwired == 3 and lot.waiting() == 1
  tab = lot.ann.open_tab("/houses/{lot.id}/rooms/{lot.room("Garage").id}")
  expect tab.is_visible("Add Outlet") and tab.texts(css("td .today"))[0] == "$165"
  tab.close()
  request
}

fn the_foreman_accepts(lot: Lot, request: RequestId) {
  accepting = Server.requests.accept(request)
  for person in [invited("eli", :electrician).0, copy lot.contractor] {
    expect person.send(accepting) fails e and e.kind is :forbidden
  }

  (entries, since) = (lot.entries(), after_mail())
  order_id = lot.fay.send(accepting)
  expect lot.fay.send(accepting) fails e and e.kind is :not_found
  expect lot.entries() == entries + 1 and mails(since) == [1, 1, 0]
  kitchen = lot.room("Kitchen")
  expect lot.owes() == 585 and kitchen.unwired == 6
  expect lot.fay.send(Server.stages.advance(position(kitchen, :open_walls))) fails e
    and e.message.ends_with("waiting for 6.")

  lot.al.send(Server.orders.remove(shown_in(kitchen, order_id)))
  expect lot.owes() == 255 and lot.waiting() == 0
}

fn a_price_rises_and_a_request_lapses(lot: Lot) {
  seen = lot.quote("Office")
  first = ask(lot.ann, seen, 1)
  dearer = Details {
    ..listed_outlet(),
    prices: Prices { ..listed_outlet().prices, open_walls: 90 },
  }

  _ = lot.contractor.send(
    Server.extras.update(seen.value.extra_id, Edit.of(listed_outlet(), dearer))
  )
  expect lot.fay.send(Server.requests.accept(first)) fails e and e.message.contains("price")
  expect lot.waiting() == 1
  lot.al.send(Server.requests.withdraw(first))
  second = ask(lot.al, lot.quote("Office"), 1)

  (entries, since) = (lot.entries(), after_mail())
  tab = lot.fay.open_tab("/houses/{lot.id}/work")
  tab.click("Close the walls in Office")
  expect tab.has_text(css("dialog"), "1 waiting request will lapse.")
  tab.click(css("dialog button", text: "Close the walls"))
  tab.close()
  expect lot.entries() == entries + 1 and mails(since) == [1, 1, 0]

  lot.fay.send(Server.stages.move_back(position(lot.room("Office"), :closed_walls)))
  expect lot.fay.send(Server.requests.accept(second)) fails e and e.kind is :not_found
  expect lot.room("Office").deadline is none
  _ = lot.ann.send(Server.ordering.place(lot.quote("Office"), 1, ""))
  expect lot.room("Office").total == 90
}

fn the_house_changes_hands_while_mail_is_down(lot: Lot) {
  (cy, _) = invited("cy")
  since = after_mail()
  set_peer("smtp", :down)
  lot.fay.send(
    Server.requests.decline(ask(lot.ann, lot.quote("Kitchen"), 1), "Ann's deposit is late")
  )
  _ = ask(lot.ann, lot.quote("Kitchen"), 1)
  reassign(lot.contractor, "ann", from: buying(lot.id), to: buying(none))
  reassign(lot.contractor, "cy", from: buying(none), to: buying(lot.id))
  expect lot.waiting() == 0

  asked = "A previous buyer asked for 1 × Outlet in Kitchen, at $90 each."
  declined = "fay declined the request for 1 × Outlet in Kitchen"
  for (reader, ending) in [(cy, "."), (copy lot.al, ": “Ann's deposit is late”")] {
    tab = reader.open_tab("/houses/{lot.id}/history")
    expect tab.texts(css(".event"))[..3] == [asked, "{declined}{ending}", asked]
    tab.close()
  }

  set_peer("smtp", :ok)
  wait(15m)
  expect mails(since) == [0, 1, 0] and mail_to("cy", since).is_empty()
  expect mail_to("al", since)[0].contains("Ann's deposit is late")
}

test "a week on Lot 1, from its deadline to its resale" with test_tabs {
  set_time_limit(3m)
  play(() => {
    lot = Lot.open()
    one_press_for_the_open_rooms(lot)
    the_foreman_accepts(lot, the_deadline_passes(lot))
    a_price_rises_and_a_request_lapses(lot)
    the_house_changes_hands_while_mail_is_down(lot)
  })
}

test "a request takes a house's 500th place, and keeps it until it's accepted" {
  set_time_limit(2m)
  play(() => {
    site = Site.open()
    for _ in 0..499 { _ = site.order(site.den, 1) }
    site.close_orders(site.kitchen)
    request = site.ask(site.kitchen, 1)
    full = "A house can have up to 500 orders, counting waiting requests. Remove one before you add another."
    expect site.ask(site.kitchen, 1) fails e and e.message == full
    expect site.order(site.den, 1) fails e and e.message == full

    _ = site.foreman.send(setting(site.room("Kitchen"), none))
    expect site.waiting().size == 1
    _ = site.foreman.send(Server.requests.accept(request))
    expect site.orders().size == 500
  })
}

test "a handover lapses a request and clears a deadline for good" with test_tabs {
  play(() => {
    site = Site.open()
    site.wire(site.order(site.den, 1))
    for room in site.house.rooms { site.advance(room, to: :painted) }
    site.close_orders(site.kitchen)
    _ = site.ask(site.kitchen, 1)
    expect site.waiting().map(it => it.total) == [240]

    tab = site.foreman.open_tab("/houses/{site.house.id}/work")
    tab.click("Hand over")
    expect tab.has_text(css("dialog"), "1 waiting request will lapse.")
    tab.click("Hand it over")
    tab.click("Reopen")
    expect site.waiting().is_empty() and site.room("Kitchen").deadline is none
    expect site.orders().map(it => it.total) == [85]
  })
}
