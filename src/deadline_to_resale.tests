// One house from a deadline, through late requests, to its resale. Each function goes on from the
// last. deadlines.tests and requests.tests try each rule by itself.
import calls { Edit, Seen }
import test_tabs { css }
import time
import server/scenarios { Checkpoint, TestClient, kill, move_clock, set_peer, start, wait }
import ../share/pricing { Prices }
import ./extras { Details }
import ./helpers {
  after_mail, buying, invited, mail_to, outlet, position, reassign, server_time, setting, tab_in,
}
import ./main { play }
import ./ordering
import ./orders
import ./requests { RequestId }
import ./site { Site, shown_in }
import ./stages

with scenarios

const friday = time.parse("2027-03-05T23:00:00Z") else panic("that's 5:00 PM in Chicago")

// How many mails Ann, Al and Bo have had.
fn mails(since: Checkpoint) -> List<Int> {
  wait(30s)
  ["ann", "al", "bo"].map(name => mail_to(name, since).size)
}

fn one_press_for_the_open_rooms(site: Site, al: TestClient) {
  _ = site.order(site.kitchen, 2)
  (entries, since) = (site.entries(), after_mail())
  tab = tab_in("America/Chicago", site.foreman, "/houses/{site.house.id}/work")
  tab.click("Order deadline for Kitchen")
  tab.type(css("dialog input[type=datetime-local]"), "2027-03-05T17:00")
  tab.click(css("input[name=is_for_all]"))
  tab.click("Save")
  tab.close()
  expect site.rooms().map(it => it.deadline) == [some(friday), some(friday), none]

  home = tab_in("America/New_York", al, "/")
  expect home.texts(css(".deadline")).map(it => it.ends_with("Mar 5, 2027, 6:00 PM"))
    == [true, true]
  home.close()
  expect site.entries() == entries + 1 and mails(since) == [1, 1, 0]
  expect mail_to("al", since)[0].contains("Friday, March 5, 2027 at 5:00 PM CST (America/Chicago)")

  den = site.room("Den")
  expect site.foreman.send(setting(den, server_time() - 1s)) fails e and e.kind is :invalid
  expect site.contractor.send(setting(den, friday)) fails e and e.kind is :forbidden
}

fn the_deadline_passes(site: Site) -> RequestId {
  ordering = Server.ordering.place(Seen.of(site.quote(site.kitchen)), 1, "")
  move_clock(friday - 1s - server_time())
  expect site.ask(site.kitchen, 1) fails e and e.kind is :invalid
  _ = site.ann.send(ordering)

  entries = site.entries()
  move_clock(friday - server_time())
  expect site.ann.send(ordering) fails e and e.message.contains("past its deadline")
  kill()
  start([])
  expect site.ann.send(ordering) fails e and e.message.contains("past its deadline")
  expect (site.entries(), site.waiting().size) == (entries, 0)

  request = site.ask(site.kitchen, 3, extra: "Recessed light")
  expect site.owes() == 255 and site.room("Kitchen").unwired == 3 and site.waiting().size == 1
  tab = site.ann.open_tab("/houses/{site.house.id}/rooms/{site.den.id}")
  expect tab.is_visible("Add Outlet") and tab.texts(css("td .today"))[0] == "$165"
  tab.close()
  request
}

fn the_foreman_accepts(site: Site, al: TestClient, request: RequestId) {
  accepting = Server.requests.accept(request)
  for person in [copy site.electrician, copy site.contractor] {
    expect person.send(accepting) fails e and e.kind is :forbidden
  }

  (entries, since) = (site.entries(), after_mail())
  order_id = site.foreman.send(accepting)
  expect site.foreman.send(accepting) fails e and e.kind is :not_found
  expect site.entries() == entries + 1 and mails(since) == [1, 1, 0]
  kitchen = site.room("Kitchen")
  expect site.owes() == 585 and kitchen.unwired == 6
  expect site.foreman.send(Server.stages.advance(position(kitchen, :open_walls))) fails e
    and e.message.ends_with("waiting for 6.")

  al.send(Server.orders.remove(shown_in(kitchen, order_id)))
  expect site.owes() == 255 and site.waiting().size == 0
}

fn a_price_rises_and_a_request_lapses(site: Site, al: TestClient) {
  first = site.ask(site.office, 1)
  dearer = Details { ..outlet(), prices: Prices { ..outlet().prices, open_walls: 90 } }
  _ = site.contractor.send(Server.extras.update(site.outlet_id, Edit.of(outlet(), dearer)))
  expect site.foreman.send(Server.requests.accept(first)) fails e and e.message.contains("price")
  expect site.waiting().size == 1
  al.send(Server.requests.withdraw(first))
  second = site.ask(site.office, 1, buyer: al)

  (entries, since) = (site.entries(), after_mail())
  tab = site.foreman.open_tab("/houses/{site.house.id}/work")
  tab.click("Close the walls in Office")
  expect tab.has_text(css("dialog"), "1 waiting request will lapse.")
  tab.click(css("dialog button", text: "Close the walls"))
  tab.close()
  expect site.entries() == entries + 1 and mails(since) == [1, 1, 0]

  site.foreman.send(Server.stages.move_back(position(site.room("Office"), :closed_walls)))
  expect site.foreman.send(Server.requests.accept(second)) fails e and e.kind is :not_found
  expect site.room("Office").deadline is none
  _ = site.order(site.office, 1)
  expect site.room("Office").total == 90
}

fn the_house_changes_hands_while_mail_is_down(site: Site, al: TestClient) {
  (cy, _) = invited("cy")
  since = after_mail()
  set_peer("smtp", :down)
  site.foreman.send(Server.requests.decline(site.ask(site.kitchen, 1), "Ann's deposit is late"))
  _ = site.ask(site.kitchen, 1)
  reassign(site.contractor, "ann", from: buying(site.house.id), to: buying(none))
  reassign(site.contractor, "cy", from: buying(none), to: buying(site.house.id))
  expect site.waiting().size == 0

  asked = "A previous buyer asked for 1 × Outlet in Kitchen, at $90 each."
  declined = "fay declined the request for 1 × Outlet in Kitchen"
  for (reader, ending) in [(cy, "."), (copy al, ": “Ann's deposit is late”")] {
    tab = reader.open_tab("/houses/{site.house.id}/history")
    expect tab.texts(css(".event"))[..3] == [asked, "{declined}{ending}", asked]
    tab.close()
  }

  set_peer("smtp", :ok)
  wait(15m)
  expect mails(since) == [0, 1, 0] and mail_to("cy", since).is_empty()
  expect mail_to("al", since)[0].contains("Ann's deposit is late")
}

test "a week on Lot 1, from its deadline to its resale" with test_tabs {
  set_time_limit(3m)
  play(() => {
    site = Site.open()
    (al, _) = (site.add_partner(), site.add_neighbor())
    site.advance(site.den, to: :closed_walls)
    one_press_for_the_open_rooms(site, al)
    the_foreman_accepts(site, al, the_deadline_passes(site))
    a_price_rises_and_a_request_lapses(site, al)
    the_house_changes_hands_while_mail_is_down(site, al)
  })
}
