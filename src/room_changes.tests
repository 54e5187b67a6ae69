// Changing an order's room. places.tests has the presses that go by an order's old place.
import calls { Edit }
import tasks
import test_tabs { BrowserTab, css }
import server/scenarios { TestClient, kill, move_clock, start, wait }
import ../share/pricing { Prices }
import ./extras { Details }
import ./helpers {
  after_mail, buying, invited, mail_to, outlet, position, reassign, server_time, setting,
}
import ./main { play }
import ./orders { OrderId }
import ./setup
import ./site { Site }
import ./stages
import ./wiring

with scenarios

// The site and Ann's outlets, with a garage, which alone has closed walls.
fn site_with_garage() -> (Site, ShownOrder) {
  (site, outlets) = Site.with_outlets()
  site.contractor.send(Server.setup.add_room(site.house.id, "Garage"))
  site.advance(site.room("Garage"), to: :closed_walls)
  (site, outlets)
}

fn statement(site: Site) -> List<Text> {
  site.orders().map(it => "{it.room_name}, {it.placement}, {it.total}")
}

test "an order can't go to a room at another stage, or to its own" {
  play(() => {
    (site, outlets) = site_with_garage()
    (before, entries) = (site.orders(), site.entries())
    for (name, why) in [
      ("Garage", "Garage is at “Closed walls”, and not “Open walls”. The order stays in Kitchen."),
      ("Kitchen", "That order is already in Kitchen."),
    ] {
      changing = Server.room_changes.change(outlets, site.room(name).id, "Retyped")
      expect site.ann.send(changing) fails e and e.message == why
    }

    expect site.orders() == before and site.entries() == entries
  })
}

test "an extra that's no longer offered can change room, but not while it's ticked" {
  play(() => {
    (site, outlets) = site_with_garage()
    eli = site.electrician
    site.contractor.send(Server.extras.set_offered(site.outlet_id, false))
    eli.send(Server.wiring.set_wired(outlets, true))
    expect site.change_room(outlets, to: site.den) fails e
      and e.message.contains("already been wired")

    eli.send(Server.wiring.set_wired(outlets, false))
    _ = site.change_room(outlets, to: site.den)
    expect site.room("Den").unwired == 2 and statement(site) == ["Den, By the sink, 170.00"]
  })
}

test "only a house's buyers change an order's room, and only within that house" {
  play(() => {
    (site, outlets) = site_with_garage()
    changing = Server.room_changes.change(outlets, site.den.id, "")
    for worker in [copy site.foreman, copy site.electrician, copy site.contractor] {
      expect worker.send(changing) fails e and e.kind is :forbidden
    }

    (bo, next_door) = site.add_neighbor()
    expect bo.send(changing) fails e and e.message == "We can't find that house."
    for room_id in [copy next_door.rooms[0].id, "no such room"] {
      expect site.ann.send(Server.room_changes.change(outlets, room_id, "")) fails e
        and e.kind is :not_found
        and e.message == "We can't find that room."
    }

    expect statement(site) == ["Kitchen, By the sink, 170.00"]
  })
}

test "an order can leave a room that's past its deadline, but can't go to one" {
  play(() => {
    (site, outlets) = site_with_garage()
    _ = site.foreman.send(setting(site.den, server_time() + 1m))
    in_den = site.change_room(outlets, to: site.den)
    move_clock(1m)
    in_office = site.change_room(in_den, to: site.office)
    expect site.change_room(in_office, to: site.den) fails e
      and e.message == "Den is past its deadline for orders. The order stays in Office."
    expect statement(site) == ["Office, By the sink, 170.00"] and site.waiting().is_empty()
  })
}

test "once a room has moved back, an order goes by that room's stage, and keeps its own" {
  play(() => {
    (site, _) = site_with_garage()
    order = site.order(site.room("Garage"), 1)
    site.foreman.send(Server.stages.move_back(position(site.room("Garage"), :closed_walls)))
    site.advance(site.office, to: :closed_walls)
    expect site.change_room(order, to: site.office) fails e and e.kind is :invalid
    _ = site.change_room(order, to: site.den)
    expect site.orders().map(it => "{it.room_name} {it.stage.name} {it.unit_price}")
      == ["Kitchen open_walls 85.00", "Den closed_walls 165.00"]
  })
}

test "the next buyer isn't told who changed an order's room" with test_tabs {
  play(() => {
    (site, outlets) = site_with_garage()
    _ = site.change_room(outlets, to: site.den)
    reassign(site.contractor, "ann", from: buying(site.house.id), to: buying(none))
    (cy, _) = invited("cy", :buyer, site.house.id)
    for (reader, author) in [(cy, "A previous buyer"), (copy site.foreman, "ann")] {
      expect reader.open_tab("/houses/{site.house.id}/history").texts(css(".event")).first()
        == "{author} changed 2 × Outlet, at $85 each, from Kitchen to Den."
    }
  })
}

// ## Old screens, races and crashes

test "a press on a screen that has the order in its old room is refused, and told where it is" {
  play(() => {
    (site, outlets) = site_with_garage()
    _ = site.change_room(outlets, to: site.office)
    why = "That order is now in Office, so nothing was changed."
    expect site.electrician.send(Server.wiring.set_wired(outlets, true)) fails e
      and e.message == why
    expect site.ann.send(Server.orders.remove(outlets)) fails e and e.message == why
    expect site.contractor.send(Server.orders.cancel(outlets, "No.")) fails e and e.message == why
    expect site.change_room(outlets, to: site.den) fails e and e.message == why

    site.advance(site.kitchen, to: :closed_walls)
    expect site.advance(site.office, to: :closed_walls) fails e
      and e.message.ends_with("waiting for 2.")
    site.contractor.send(Server.setup.remove_room(site.house.id, site.kitchen.id))
    expect site.wire(outlets) fails e and e.message == why
  })
}

type Rival = change_to_office | tick | removal | closing_the_den

test "of a change of room and a rival press at the same moment, exactly one takes effect" {
  set_time_limit(2m)
  play(() => {
    (site, outlets) = site_with_garage()
    (den, office) = (site.den, site.office)
    (al, eli) = (site.add_partner(), site.electrician)
    (rival, anns_turn, entries) = (each(Rival.all), each(0, 1), site.entries())
    simulate(only: [], () => {
      replies = tasks.map_index(2, turn => {
        if turn == anns_turn {
          return site.ann.post_call(Server.room_changes.change(outlets, den.id, ""))
        }

        match rival {
          :change_to_office => al.post_call(Server.room_changes.change(outlets, office.id, ""))
          :tick => eli.post_call(Server.wiring.set_wired(outlets, true))
          :removal => al.post_call(Server.orders.remove(outlets))
          :closing_the_den =>
            site.foreman.post_call(Server.stages.advance(position(den, :open_walls)))
        }
      })

      expect replies.count(reply => reply.status() == 200) == 1 and site.entries() == entries + 1
      expect site.orders().map(it => "{it.room_name} {it.total} {it.is_wired}").join("; ")
        == match rival {
          _ if replies[anns_turn].status() == 200 => "Den 170.00 false"
          :change_to_office => "Office 170.00 false"
          :tick => "Kitchen 170.00 true"
          :removal => ""
          :closing_the_den => "Kitchen 170.00 false"
        }
    })
  })
}

test "an order changes room once, with its entry, even if the server crashes or its disk fails" {
  set_time_limit(2m)
  play(() => {
    (site, outlets) = site_with_garage()
    (changing, entries) =
      (Server.room_changes.change(outlets, site.den.id, "By the TV"), site.entries())
    same_call = site.ann.with_header("idempotency-key", "to-the-den")
    _ = simulate(() => same_call.post_call(changing))
    expect site.orders().map(it => it.total) == [170]
    same_call.send(changing)
    expect statement(site) == ["Den, By the TV, 170.00"] and site.entries() == entries + 1
  })
}

// ## Through the page

// Both screens on which a buyer can remove an order.
fn screens(site: Site) -> List<Text> {
  ["/houses/{site.house.id}/rooms/{site.kitchen.id}", "/houses/{site.house.id}/statement"]
}

fn open_dialog(buyer: TestClient, screen: Str) -> BrowserTab {
  tab = buyer.open_tab(screen)
  tab.click("Change room for 2 × Outlet")
  tab
}

fn choices(tab: BrowserTab) -> List<Text> { tab.texts(css("dialog option"))[1..] }

fn confirm(tab: BrowserTab) { tab.click(css("dialog button", text: "Change room")) }

test "Al changes Ann's outlets to the office, at their first price and date" with test_tabs {
  set_time_limit(2m)
  play(() => {
    (site, _) = site_with_garage()
    (office, first) = (site.office, copy site.orders()[0])
    al = site.add_partner()
    move_clock(24h)
    _ = site.order(office, 1, extra: "Recessed light")
    dearer = Details { ..outlet(), prices: Prices { ..outlet().prices, open_walls: 90 } }
    _ = site.contractor.send(Server.extras.update(site.outlet_id, Edit.of(outlet(), dearer)))

    (entries, since) = (site.entries(), after_mail())
    tab = open_dialog(al, screens(site)[each(0, 1)])
    expect choices(tab) == ["Office", "Den"] and tab.value("Where in the room") == "By the sink"
    tab.type(css("dialog select"), "Office")
    tab.type("Where in the room", "Under the desk")
    confirm(tab)
    expect tab.is_visible("Your order is now in Office.")
      and not tab.is_visible("Where in the room")
    tab.close()
    if each(false, true) {
      kill()
      start([])
    }

    id = OrderId { ..first.id, room_id: office.id }
    expect site.orders()[0]
      == orders.Order { ..first, id, room_name: "Office", placement: "Under the desk" }
    every_screen_follows(site)
    wait(30s)
    expect site.entries() == entries + 1
      and ["ann", "al", "fay", "admin"].all(it => mail_to(it, since).is_empty())
  })
}

fn every_screen_follows(site: Site) {
  tab = site.ann.open_tab(screens(site)[0])
  expect tab.count(css("aside li")) == 0
  tab.click("All rooms")
  tab.click("Office")
  expect tab.texts(css("aside strong"))
    == ["2 × Outlet", "$170", "1 × Recessed light", "$110", "$280"]
  expect tab.texts(css("aside small"))
    == ["Under the desk", "$85 each · Open walls", "$110 each · Open walls"]
  tab.click("Statement")
  expect tab.texts(css(".stats dd")) == ["$280", "$0", "$280"]
  expect tab.texts(css(".table-group button")) == ["Office · 3 extras"]
  tab.click("History")
  expect tab.texts(css(".event"))[0]
    == "al changed 2 × Outlet, at $85 each, from Kitchen to Office."

  crew = site.contractor.open_tab("/wiring")
  expect crew.texts(css("article header > *")) == ["Lot 1 · Office", "3 to wire"]
  expect crew.texts(css("article label span > *"))
    == ["2 × Outlet", "Under the desk", "1 × Recessed light"]
  crew.click("Orders")
  expect crew.count(css("td", text: "Office")) == 2 and crew.count(css("td", text: "Kitchen")) == 0
}

test "a change that's overtaken while its dialog is open is refused, and says why" with test_tabs {
  set_time_limit(2m)
  play(() => {
    (site, outlets) = site_with_garage()
    tab = open_dialog(site.ann, screens(site)[each(0, 1)])
    tab.type(css("dialog select"), "Den")
    tab.type("Where in the room", "By the TV")
    overtaker = each(0..4)
    match overtaker {
      0 => site.advance(site.den, to: :closed_walls)
      1 => site.close_orders(site.den)
      2 => site.wire(outlets)
      else => _ = site.change_room(outlets, to: site.office)
    }

    (before, entries) = (site.orders(), site.entries())
    wait(15s)
    confirm(tab)
    why = [
      "Den is at “Closed walls”",
      "Den is past its deadline",
      "already been wired",
      "now in Office",
    ]
    expect tab.has_text(css("dialog"), why[overtaker])
    expect site.orders() == before and site.entries() == entries
  })
}

test "the dialog marks a room that's past its deadline, and says when there's none to pick"
    with test_tabs {
  play(() => {
    (site, _) = site_with_garage()
    site.close_orders(site.den)
    tab = open_dialog(site.ann, screens(site)[0])
    expect choices(tab) == ["Office", "Den (past its deadline)"]
    expect tab.texts(css("dialog option[disabled]")) == ["Den (past its deadline)"]
    for name in ["Office", "Den"] { site.advance(site.room(name), to: :closed_walls) }
    wait(15s)
    expect tab.is_visible("No other room is at the same stage as Kitchen.")
    expect tab.is_disabled(css("dialog button", text: "Change room"))
  })
}

test "only a buyer is offered a change of room, which starts from that order's own place"
    with test_tabs {
  play(() => {
    (site, _) = site_with_garage()
    _ = site.order(site.kitchen, 1, "Island")
    site.wire(site.order(site.kitchen, 3))
    screen = copy screens(site)[each(0, 1)]
    expect not site.contractor.open_tab(screen).screen().contains("Change room")

    tab = open_dialog(site.ann, screen)
    tab.type("Where in the room", "By the TV")
    tab.press("escape")
    expect not tab.is_visible("Change room for 3 × Outlet")
    tab.click("Change room for 1 × Outlet")
    tab.type(css("dialog select"), "Den")
    confirm(tab)
    expect statement(site).last() == "Den, Island, 85.00"
  })
}

test "a removal or a cancellation that's being confirmed doesn't follow the order to its new room"
    with test_tabs {
  play(() => {
    (site, outlets) = site_with_garage()
    buyer = site.ann.open_tab(screens(site)[each(0, 1)])
    buyer.click("Remove 2 × Outlet")
    contractor = site.contractor.open_tab(screens(site)[1])
    contractor.click("Cancel 2 × Outlet")
    _ = site.change_room(outlets, to: site.den)
    wait(15s)
    expect buyer.has_text(css("body"), "This page changed before you could answer")
    expect buyer.count(css("dialog button")) == 0

    contractor.type("Reason", "No room by the sink.")
    contractor.click("Cancel the order")
    expect contractor.has_text(css("dialog"), "That order is now in Den")
    expect statement(site) == ["Den, By the sink, 170.00"]
  })
}
