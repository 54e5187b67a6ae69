// The owner's cases for changing an order's room, and where that meets the older rules.
import calls { Edit, Seen }
import tasks
import test_tabs { BrowserTab, css }
import server/scenarios { TestClient, kill, move_clock, start, wait }
import ../share/pricing { Prices }
import ./extras { Details }
import ./helpers { add_extra, after_mail, buying, invited, mail_to, new_house, outlet, position, reassign, server_time, setting }
import ./houses
import ./main { play }
import ./ordering
import ./orders { OrderId }
import ./setup
import ./site { Site }
import ./stages
import ./wiring

with scenarios

// Only the garage has closed walls. Ann has ordered 2 outlets for the kitchen, at $85 each.
data Lot { site: Site, outlets: ShownOrder }

fn Lot.open() -> Lot {
  site = Site.open()
  (contractor, house_id) = (site.contractor, site.house.id)
  _ = contractor.send(
    Server.setup.rename_room(house_id, site.bedroom.id, Edit.of("Bedroom", "Office"))
  )
  for name in ["Den", "Garage"] { contractor.send(Server.setup.add_room(house_id, name)) }
  lot = Lot { site, outlets: site.order(site.kitchen, 2, "By the sink") }
  site.advance(lot.room("Garage"), to: :closed_walls)
  lot
}

fn Lot.room(self, name: Str) -> houses.Room {
  copy @site.foreman.send(Server.houses.one(@site.house.id)).rooms.filter(it => it.name == name)[0]
}

// Has Ann change an order's room, and returns it as it's shown there.
fn Lot.change(self, order: ShownOrder, to: Str) -> ShownOrder {
  room_id = copy @room(to).id
  @site.ann.send(Server.room_changes.change(order, room_id, "By the sink"))
  ShownOrder { id: OrderId { ..order.id, room_id }, placement: "By the sink" }
}

fn Lot.statement(self) -> List<Text> {
  @site.orders().map(it => "{it.room_name}, {it.placement}, {it.total}")
}

fn Lot.entries(self) -> Int {
  @site.foreman.send(Server.history.page(@site.house.id, none)).lines.size
}

test "an order can't go to a room at another stage, or to its own" {
  play(() => {
    lot = Lot.open()
    (before, entries) = (lot.site.orders(), lot.entries())
    for (name, why) in [
      ("Garage", "Garage is at “Closed walls”, and not “Open walls”. The order stays in Kitchen."),
      ("Kitchen", "That order is already in Kitchen."),
    ] {
      changing = Server.room_changes.change(lot.outlets, lot.room(name).id, "Retyped")
      expect lot.site.ann.send(changing) fails e and e.message == why
    }

    expect lot.site.orders() == before and lot.entries() == entries
  })
}

test "an extra that's no longer offered can change room, but not while it's ticked" {
  play(() => {
    lot = Lot.open()
    eli = lot.site.electrician()
    lot.site.contractor.send(Server.extras.set_offered(lot.site.outlet_id, false))
    eli.send(Server.wiring.set_wired(lot.outlets, true))
    expect lot.change(lot.outlets, to: "Den") fails e and e.message.contains("already been wired")

    eli.send(Server.wiring.set_wired(lot.outlets, false))
    _ = lot.change(lot.outlets, to: "Den")
    expect lot.room("Den").unwired == 2 and lot.statement() == ["Den, By the sink, 170.00"]
  })
}

test "only a house's buyers change an order's room, and only within that house" {
  play(() => {
    lot = Lot.open()
    site = lot.site
    changing = Server.room_changes.change(lot.outlets, lot.room("Den").id, "")
    for worker in [copy site.foreman, site.electrician(), copy site.contractor] {
      expect worker.send(changing) fails e and e.kind is :forbidden
    }

    next_door = new_house(site.contractor, "Lot 2")
    (bo, _) = invited("bo", :buyer, next_door.id)
    expect bo.send(changing) fails e and e.message == "We can't find that house."
    for room_id in [copy next_door.rooms[0].id, "no such room"] {
      expect site.ann.send(Server.room_changes.change(lot.outlets, room_id, "")) fails e
        and e.kind is :not_found
        and e.message == "We can't find that room."
    }

    expect lot.statement() == ["Kitchen, By the sink, 170.00"]
  })
}

test "an order can leave a room that's past its deadline, but can't go to one" {
  play(() => {
    lot = Lot.open()
    _ = lot.site.foreman.send(setting(lot.room("Den"), server_time() + 1m))
    in_den = lot.change(lot.outlets, to: "Den")
    move_clock(1m)
    in_office = lot.change(in_den, to: "Office")
    expect lot.change(in_office, to: "Den") fails e
      and e.message == "Den is past its deadline for orders. The order stays in Office."
    expect lot.statement() == ["Office, By the sink, 170.00"] and lot.site.waiting().is_empty()
  })
}

test "once a room has moved back, an order goes by that room's stage, and keeps its own" {
  play(() => {
    lot = Lot.open()
    order = lot.site.order(lot.room("Garage"), 1)
    lot.site.foreman.send(Server.stages.move_back(position(lot.room("Garage"), :closed_walls)))
    lot.site.advance(lot.room("Office"), to: :closed_walls)
    expect lot.change(order, to: "Office") fails e and e.kind is :invalid
    _ = lot.change(order, to: "Den")
    expect lot.site.orders().map(it => "{it.room_name} {it.stage.name} {it.unit_price}")
      == ["Kitchen open_walls 85.00", "Den closed_walls 160.00"]
  })
}

test "the next buyer isn't told who changed an order's room" with test_tabs {
  play(() => {
    lot = Lot.open()
    (site, _) = (lot.site, lot.change(lot.outlets, to: "Den"))
    reassign(site.contractor, "ann", from: buying(site.house.id), to: buying(none))
    (cy, _) = invited("cy", :buyer, site.house.id)
    for (reader, author) in [(cy, "A previous buyer"), (copy site.foreman, "ann")] {
      expect reader.open_tab("/houses/{site.house.id}/history").texts(css(".event")).first()
        == "{author} changed 2 × Outlet, at $85 each, from Kitchen to Den."
    }
  })
}

// ## Old screens, races and crashes

test "a press on a screen that has the order in its old room is refused, and told where it is" {
  play(() => {
    lot = Lot.open()
    (site, as_shown) = (lot.site, lot.outlets)
    _ = lot.change(as_shown, to: "Office")
    why = "That order is now in Office, so nothing was changed."
    expect site.electrician().send(Server.wiring.set_wired(as_shown, true)) fails e
      and e.message == why
    expect site.ann.send(Server.orders.remove(as_shown)) fails e and e.message == why
    expect site.contractor.send(Server.orders.cancel(as_shown, "No.")) fails e and e.message == why
    expect lot.change(as_shown, to: "Den") fails e and e.message == why

    site.advance(site.kitchen, to: :closed_walls)
    expect site.advance(lot.room("Office"), to: :closed_walls) fails e
      and e.message.ends_with("waiting for 2.")
    site.contractor.send(Server.setup.remove_room(site.house.id, site.kitchen.id))
    expect site.wire(as_shown) fails e and e.message == why
  })
}

type Rival = change_to_office | tick | removal | closing_the_den

test "of a change of room and a rival press at the same moment, exactly one takes effect" {
  set_time_limit(2m)
  play(() => {
    lot = Lot.open()
    (site, den, office) = (lot.site, lot.room("Den"), lot.room("Office"))
    (al, eli) = (invited("al", :buyer, site.house.id).0, site.electrician())
    (rival, anns_turn, entries) = (each(Rival.all), each(0, 1), lot.entries())
    simulate(only: [], () => {
      replies = tasks.map_index(2, turn => {
        if turn == anns_turn {
          return site.ann.post_call(Server.room_changes.change(lot.outlets, den.id, ""))
        }

        match rival {
          :change_to_office => al.post_call(Server.room_changes.change(lot.outlets, office.id, ""))
          :tick => eli.post_call(Server.wiring.set_wired(lot.outlets, true))
          :removal => al.post_call(Server.orders.remove(lot.outlets))
          :closing_the_den =>
            site.foreman.post_call(Server.stages.advance(position(den, :open_walls)))
        }
      })

      expect replies.count(reply => reply.status() == 200) == 1 and lot.entries() == entries + 1
      expect site.orders().map(it => "{it.room_name} {it.total} {it.is_wired}").join("; ")
        == match rival {
          _ if replies[anns_turn].status() == 200 => "Den 170.00 false"
          :change_to_office => "Office 170.00 false"
          :tick => "Kitchen 170.00 true"
          :removal => ""
          :closing_the_den => "Kitchen 170.00 false"
        }
    })
  })
}

test "an order changes room once, with its entry, even if the server crashes or its disk fails" {
  set_time_limit(2m)
  play(() => {
    lot = Lot.open()
    (changing, entries) =
      (Server.room_changes.change(lot.outlets, lot.room("Den").id, "By the TV"), lot.entries())
    same_call = lot.site.ann.with_header("idempotency-key", "to-the-den")
    _ = simulate(() => same_call.post_call(changing))
    expect lot.site.orders().map(it => it.total) == [170]
    same_call.send(changing)
    expect lot.statement() == ["Den, By the TV, 170.00"] and lot.entries() == entries + 1
  })
}

// ## Through the page

// Both screens on which a buyer can remove an order.
fn Lot.screens(self) -> List<Text> {
  ["/houses/{@site.house.id}/rooms/{@site.kitchen.id}", "/houses/{@site.house.id}/statement"]
}

fn open_dialog(buyer: TestClient, screen: Str) -> BrowserTab {
  tab = buyer.open_tab(screen)
  tab.click("Change room for 2 × Outlet")
  tab
}

fn choices(tab: BrowserTab) -> List<Text> { tab.texts(css("dialog option"))[1..] }

fn confirm(tab: BrowserTab) { tab.click(css("dialog button", text: "Change room")) }

test "Al changes Ann's outlets to the office, at their first price and date" with test_tabs {
  set_time_limit(2m)
  play(() => {
    lot = Lot.open()
    (site, office, first) = (lot.site, lot.room("Office"), copy lot.site.orders()[0])
    (al, _) = invited("al", :buyer, site.house.id)
    move_clock(24h)
    prices = Prices { ..outlet().prices, open_walls: 110 }
    _ = add_extra(site.contractor, Details { ..outlet(), name: "Recessed light", prices })
    light = copy site.ann.send(Server.ordering.offers(site.house.id, office.id))[1].quote
    _ = site.ann.send(Server.ordering.place(Seen.of(light), 1, ""))
    dearer = Details { ..outlet(), prices: Prices { ..prices, open_walls: 90 } }
    _ = site.contractor.send(Server.extras.update(site.outlet_id, Edit.of(outlet(), dearer)))

    (entries, since) = (lot.entries(), after_mail())
    tab = open_dialog(al, lot.screens()[each(0, 1)])
    expect choices(tab) == ["Office", "Den"] and tab.value("Where in the room") == "By the sink"
    tab.type(css("dialog select"), "Office")
    tab.type("Where in the room", "Under the desk")
    confirm(tab)
    expect tab.is_visible("Your order is now in Office.")
      and not tab.is_visible("Where in the room")
    tab.close()
    if each(false, true) {
      kill()
      start([])
    }

    id = OrderId { ..first.id, room_id: office.id }
    expect site.orders()[0]
      == orders.Order { ..first, id, room_name: "Office", placement: "Under the desk" }
    every_screen_follows(lot)
    wait(30s)
    expect lot.entries() == entries + 1
      and ["ann", "al", "fay", "admin"].all(it => mail_to(it, since).is_empty())
  })
}

fn every_screen_follows(lot: Lot) {
  tab = lot.site.ann.open_tab(lot.screens()[0])
  expect tab.count(css("aside li")) == 0
  tab.click("All rooms")
  tab.click("Office")
  expect tab.texts(css("aside strong"))
    == ["2 × Outlet", "$170", "1 × Recessed light", "$110", "$280"]
  expect tab.texts(css("aside small"))
    == ["Under the desk", "$85 each · Open walls", "$110 each · Open walls"]
  tab.click("Statement")
  expect tab.texts(css(".stats dd")) == ["$280", "$0", "$280"]
  expect tab.texts(css(".table-group button")) == ["Office · 3 extras"]
  tab.click("History")
  expect tab.texts(css(".event"))[0]
    == "al changed 2 × Outlet, at $85 each, from Kitchen to Office."

  crew = lot.site.contractor.open_tab("/wiring")
  expect crew.texts(css("article header > *")) == ["Lot 4 · Office", "3 to wire"]
  expect crew.texts(css("article label span > *"))
    == ["2 × Outlet", "Under the desk", "1 × Recessed light"]
  crew.click("Orders")
  expect crew.count(css("td", text: "Office")) == 2 and crew.count(css("td", text: "Kitchen")) == 0
}

test "a change that's overtaken while its dialog is open is refused, and says why" with test_tabs {
  set_time_limit(2m)
  play(() => {
    lot = Lot.open()
    tab = open_dialog(lot.site.ann, lot.screens()[each(0, 1)])
    tab.type(css("dialog select"), "Den")
    tab.type("Where in the room", "By the TV")
    overtaker = each(0..4)
    match overtaker {
      0 => lot.site.advance(lot.room("Den"), to: :closed_walls)
      1 => lot.site.close_orders(lot.room("Den"))
      2 => lot.site.wire(lot.outlets)
      else => _ = lot.change(lot.outlets, to: "Office")
    }

    (before, entries) = (lot.site.orders(), lot.entries())
    wait(15s)
    confirm(tab)
    why = [
      "Den is at “Closed walls”",
      "Den is past its deadline",
      "already been wired",
      "now in Office",
    ]
    expect tab.has_text(css("dialog"), why[overtaker])
    expect lot.site.orders() == before and lot.entries() == entries
  })
}

test "the dialog marks a room that's past its deadline, and says when there's none to pick"
    with test_tabs {
  play(() => {
    lot = Lot.open()
    lot.site.close_orders(lot.room("Den"))
    tab = open_dialog(lot.site.ann, lot.screens()[0])
    expect choices(tab) == ["Office", "Den (past its deadline)"]
    expect tab.texts(css("dialog option[disabled]")) == ["Den (past its deadline)"]
    for name in ["Office", "Den"] { lot.site.advance(lot.room(name), to: :closed_walls) }
    wait(15s)
    expect tab.is_visible("No other room is at the same stage as Kitchen.")
    expect tab.is_disabled(css("dialog button", text: "Change room"))
  })
}

test "only a buyer is offered a change of room, which starts from that order's own place"
    with test_tabs {
  play(() => {
    lot = Lot.open()
    _ = lot.site.order(lot.site.kitchen, 1, "Island")
    lot.site.wire(lot.site.order(lot.site.kitchen, 3))
    screen = copy lot.screens()[each(0, 1)]
    expect not lot.site.contractor.open_tab(screen).screen().contains("Change room")

    tab = open_dialog(lot.site.ann, screen)
    tab.type("Where in the room", "By the TV")
    tab.press("escape")
    expect not tab.is_visible("Change room for 3 × Outlet")
    tab.click("Change room for 1 × Outlet")
    tab.type(css("dialog select"), "Den")
    confirm(tab)
    expect lot.statement().last() == "Den, Island, 85.00"
  })
}

test "a removal or a cancellation that's being confirmed doesn't follow the order to its new room"
    with test_tabs {
  play(() => {
    lot = Lot.open()
    buyer = lot.site.ann.open_tab(lot.screens()[each(0, 1)])
    buyer.click("Remove 2 × Outlet")
    contractor = lot.site.contractor.open_tab(lot.screens()[1])
    contractor.click("Cancel 2 × Outlet")
    _ = lot.change(lot.outlets, to: "Den")
    wait(15s)
    expect buyer.has_text(css("body"), "This page changed before you could answer")
    expect buyer.count(css("dialog button")) == 0

    contractor.type("Reason", "No room by the sink.")
    contractor.click("Cancel the order")
    expect contractor.has_text(css("dialog"), "That order is now in Den")
    expect lot.statement() == ["Den, By the sink, 170.00"]
  })
}
