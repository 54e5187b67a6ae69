import calls { Edit }
import tasks
import test_tabs { css }
import server/scenarios { move_clock, wait }
import ../share/pricing { Prices }
import ./extras { Details }
import ./helpers {
  after_mail, buying, id_of, invited, mail_to, new_house, outlet, position, reassign, server_time,
  setting,
}
import ./main { play }
import ./people { Assignment }
import ./setup
import ./site { Site }
import ./stages

with scenarios

test "a buyer can ask only past the deadline, and from a screen that's up to date" {
  play(() => {
    site = Site.open()
    too_soon = "Kitchen is taking orders, so there's no need to ask. No request was made."
    expect site.ask(site.kitchen, 1) fails e and e.message == too_soon
    _ = site.foreman.send(setting(site.kitchen, server_time() + 1m))
    expect site.ask(site.kitchen, 1) fails e and e.message == too_soon

    move_clock(1m)
    quote = site.quote(site.kitchen)
    stale = each(
      Quote { ..quote, stage: :closed_walls },
      Quote { ..quote, unit_price: 84 },
      Quote { ..quote, name: "Hot tub" },
      Quote { ..quote, description: "" },
    )

    expect site.ann.send(Server.requests.ask(Seen.of(stale), 1, "")) fails e
      and e.message.ends_with(". No request was made.")
    _ = site.ask(site.kitchen, 3, "Island")
    expect site.waiting().map(it => "{it.room_name} {it.placement} {it.total}")
      == ["Kitchen Island 255.00"]
    expect site.orders().is_empty()
      and (site.room("Kitchen").total, site.room("Kitchen").unwired) == (0, 0)
  })
}

test "only a house's own buyers can ask, or withdraw a request" {
  play(() => {
    site = Site.past_deadlines()
    asking = Server.requests.ask(Seen.of(site.quote(site.kitchen)), 1, "")
    withdrawing = Server.requests.withdraw(site.ask(site.kitchen, 1))
    for outsider in [site.add_neighbor().0, invited("mal").0] {
      expect outsider.send(asking) fails e and e.kind is :not_found
      expect outsider.send(withdrawing) fails e and e.kind is :not_found
    }

    for worker in [copy site.contractor, copy site.foreman, copy site.electrician] {
      expect worker.send(asking) fails e and e.kind is :forbidden
      expect worker.send(withdrawing) fails e and e.kind is :forbidden
    }

    site.add_partner().send(withdrawing)
    expect site.ann.send(withdrawing) fails e and e.message == "That request is no longer waiting."
  })
}

test "a request outlasts its deadline and keeps its room, but lapses when that moves either way" {
  play(() => {
    site = Site.open()
    site.advance(site.kitchen, to: :closed_walls)
    for room in site.house.rooms { site.close_orders(room) }
    _ = (site.ask(site.den, 2), site.ask(site.kitchen, 1))
    _ = site.foreman.send(setting(site.room("Kitchen"), each(none, some(server_time() + 1h))))
    expect site.waiting().map(it => it.quantity) == [2, 1]
    expect site.contractor.send(Server.setup.remove_room(site.house.id, site.kitchen.id)) fails e
      and e.message == "Kitchen has a waiting request, so it can't be deleted."

    seen = position(site.kitchen, :closed_walls)
    site.foreman.send(each(Server.stages.advance(seen), Server.stages.move_back(seen)))
    expect site.waiting().map(it => it.quantity) == [2]
    site.contractor.send(Server.setup.remove_room(site.house.id, site.kitchen.id))
  })
}

test "a handover lapses a request and clears a deadline for good" with test_tabs {
  play(() => {
    site = Site.open()
    site.wire(site.order(site.den, 1))
    for room in site.house.rooms { site.advance(room, to: :painted) }
    site.close_orders(site.kitchen)
    _ = site.ask(site.kitchen, 1)
    expect site.waiting().map(it => it.total) == [240]

    tab = site.foreman.open_tab("/houses/{site.house.id}/work")
    tab.click("Hand over")
    expect tab.has_text(css("dialog"), "1 waiting request will lapse.")
    tab.click("Hand it over")
    tab.click("Reopen")
    expect site.waiting().is_empty() and site.room("Kitchen").deadline is none
    expect site.orders().map(it => it.total) == [85]
  })
}

test "a request lapses for good when whoever asked stops buying the house, and no other does" {
  play(() => {
    site = Site.past_deadlines()
    _ = (site.ask(site.kitchen, 1), site.ask(site.kitchen, 2, buyer: site.add_partner()))

    (ann_id, here) = (id_of(site.contractor, "ann"), buying(site.house.id))
    site.contractor.send(Server.people.disable_buyer(ann_id, site.house.id, true))
    reassign(site.contractor, "ann", from: here, to: here)
    expect site.waiting().map(it => it.quantity) == [1, 2]

    away = each(
      Assignment { role: :buyer },
      Assignment { role: :buyer, house_id: new_house(site.contractor, "Lot 2").id },
      Assignment { role: :foreman },
    )

    for (from, to) in [(here, away), (away, here)] {
      reassign(site.contractor, "ann", from, to)
      expect site.waiting().map(it => it.quantity) == [2]
    }
  })
}

test "a request takes a house's 500th place, and keeps it until it's accepted" {
  set_time_limit(2m)
  play(() => {
    site = Site.open()
    for _ in 0..499 { _ = site.order(site.den, 1) }
    site.close_orders(site.kitchen)
    request = site.ask(site.kitchen, 1)
    full = "A house can have up to 500 orders, counting waiting requests. Remove one before you add another."
    expect site.ask(site.kitchen, 1) fails e and e.message == full
    expect site.order(site.den, 1) fails e and e.message == full

    _ = site.foreman.send(setting(site.room("Kitchen"), none))
    expect site.waiting().size == 1
    _ = site.foreman.send(Server.requests.accept(request))
    expect site.orders().size == 500
  })
}

// ## Answers

test "only the foreman answers a request, and only once" {
  play(() => {
    site = Site.past_deadlines()
    request = site.ask(site.kitchen, 3, "Island")
    for person in [copy site.ann, copy site.contractor, copy site.electrician] {
      expect person.send(Server.requests.accept(request)) fails e and e.kind is :forbidden
      expect person.send(Server.requests.decline(request, "No")) fails e and e.kind is :forbidden
    }

    is_accepted = each(true, false)
    if is_accepted {
      _ = site.foreman.send(Server.requests.accept(request))
    } else {
      site.foreman.send(Server.requests.decline(request, "The board is up"))
    }

    gone = "That request is no longer waiting."
    expect site.foreman.send(Server.requests.accept(request)) fails e and e.message == gone
    expect site.foreman.send(Server.requests.decline(request, "No")) fails e and e.message == gone
    expect site.ann.send(Server.requests.withdraw(request)) fails e and e.message == gone
    expect site.orders().map(it => "{it.placement} {it.total} {it.is_wired}")
      == if is_accepted { ["Island 255.00 false"] } else { [] }
  })
}

test "a request can't be accepted while its extra isn't what the buyer saw" {
  play(() => {
    site = Site.past_deadlines()
    accepting = Server.requests.accept(site.ask(site.kitchen, 1))
    changed = each(
      Details { ..outlet(), name: "Socket" },
      Details { ..outlet(), description: "A cheaper make." },
      Details { ..outlet(), prices: Prices { ..outlet().prices, open_walls: 84 } },
    )

    _ = site.contractor.send(Server.extras.update(site.outlet_id, Edit.of(outlet(), changed)))
    expect site.foreman.send(accepting) fails e and e.message.ends_with("is still waiting.")

    // A price for another stage is no part of what they asked for.
    dearer_later = Details { ..outlet(), prices: Prices { ..outlet().prices, painted: 999 } }
    _ = site.contractor.send(Server.extras.update(site.outlet_id, Edit.of(changed, dearer_later)))
    site.contractor.send(Server.extras.set_offered(site.outlet_id, false))
    expect site.foreman.send(accepting) fails e
      and e.message == "Outlet is no longer offered. The request is still waiting."
    site.contractor.send(Server.extras.set_offered(site.outlet_id, true))
    _ = site.foreman.send(accepting)
    expect site.orders().map(it => it.total) == [85]
  })
}

test "of an acceptance and a withdrawal or a move at the same moment, exactly one goes through" {
  set_time_limit(2m)
  play(() => {
    site = Site.past_deadlines()
    (request, is_move) = (site.ask(site.kitchen, 1), each(false, true))
    (rival, other) = if is_move {
      (invited("gus", :foreman).0, Server.stages.advance(position(site.kitchen, :open_walls)))
    } else {
      (copy site.ann, Server.requests.withdraw(request))
    }

    accept_turn = each(0, 1)
    simulate(only: [], () => {
      replies = tasks.map_index(2, turn => {
        if turn == accept_turn {
          site.foreman.post_call(Server.requests.accept(request))
        } else {
          rival.post_call(other)
        }
      })

      expect replies.count(reply => reply.status() == 200) == 1 and site.waiting().is_empty()
      is_accepted = replies[accept_turn].status() == 200
      expect site.orders().size == if is_accepted { 1 } else { 0 }
      expect (site.room("Kitchen").stage is :closed_walls) == (is_move and not is_accepted)
    })
  })
}

test "a request becomes one order, even if the server crashes or its disk fails" {
  set_time_limit(2m)
  play(() => {
    site = Site.past_deadlines()
    accepting = Server.requests.accept(site.ask(site.kitchen, 2))
    _ = simulate(() => site.foreman.post_call(accepting))
    _ = site.foreman.post_call(accepting)
    expect site.orders().map(it => it.total) == [170] and site.waiting().is_empty()
  })
}

// ## Through the page

test "a buyer asks, sees the request apart from the room's orders, and withdraws it"
    with test_tabs {
  play(() => {
    site = Site.open()
    _ = site.order(site.kitchen, 1)
    for room in site.house.rooms { site.close_orders(room) }
    _ = site.ask(site.den, 9)
    tab = site.ann.open_tab("/houses/{site.house.id}/rooms/{site.kitchen.id}")
    expect not tab.is_visible("Add Outlet") and tab.count(css(".requests")) == 0
    tab.click("Request Outlet")
    expect tab.has_text(css("dialog"), "This is only a request.")
    tab.type("How many", "3")
    tab.type("Where in the room", "Island")
    tab.click("Send request")
    expect tab.texts(css(".requests li :is(strong, small, .number)"))
      == ["3 × Outlet", "$255", "Island", "$85 each · Open walls"]
    expect tab.texts(css("aside strong")) == ["1 × Outlet", "$85", "$85"]

    tab.click("Withdraw 3 × Outlet")
    tab.click(css("dialog button", text: "Withdraw"))
    expect tab.count(css(".requests")) == 0
    tab.click("History")
    expect tab.texts(css(".event"))[..2] == [
      "ann withdrew the request for 3 × Outlet in Kitchen.",
      "ann asked for 3 × Outlet in Kitchen, at $85 each.",
    ]
  })
}

test "an order that misses its deadline isn't sent as a request until the buyer chooses that"
    with test_tabs {
  play(() => {
    site = Site.open()
    _ = site.foreman.send(setting(site.kitchen, server_time() + 1m))
    tab = site.ann.open_tab("/houses/{site.house.id}/rooms/{site.kitchen.id}")
    tab.click("Add Outlet")
    tab.type("Where in the room", "Island")

    // The deadline passes while her order is on its way.
    tab.set_network(:late_request(2s))
    tab.click("Place order")
    move_clock(1m)
    wait(3s)
    tab.set_network(:ok)
    wait(15s)
    expect tab.has_text(css("dialog"), "Nothing was ordered.") and tab.is_disabled("Place order")
    expect site.orders().is_empty() and site.waiting().is_empty()

    tab.click("Make a request instead")
    tab.click("Send request")
    expect site.waiting().map(it => it.placement) == ["Island"]
  })
}

test "a request isn't sent as an order either, if its deadline is lifted meanwhile" with test_tabs {
  play(() => {
    site = Site.past_deadlines()
    tab = site.ann.open_tab("/houses/{site.house.id}/rooms/{site.kitchen.id}")
    tab.click("Request Outlet")
    _ = site.foreman.send(setting(site.room("Kitchen"), none))
    wait(15s)
    expect tab.is_disabled("Send request")
    tab.click("Order instead")
    tab.click("Place order")
    expect site.orders().size == 1 and site.waiting().is_empty()
  })
}

test "the crew has the site's requests, oldest first, and the foreman answers them" with test_tabs {
  play(() => {
    site = Site.past_deadlines()
    (bo, next_door) = site.add_neighbor()
    site.close_orders(next_door.rooms[0])
    _ = site.ask(site.den, 2)
    _ = site.ask(next_door.rooms[0], 4, buyer: bo)
    _ = site.ask(site.kitchen, 3)

    for worker in [copy site.electrician, copy site.contractor] {
      theirs = worker.open_tab("/requests")
      expect theirs.texts(css("td a")) == ["Lot 1 · Den", "Lot 2 · Kitchen", "Lot 1 · Kitchen"]
      expect theirs.count(css("td button, nav .badge")) == 0
      theirs.close()
    }

    tab = site.foreman.open_tab("/")
    tab.click(css("nav a[href='/requests']"))
    expect tab.texts(css("td.numeric")) == ["$170", "$340", "$255"]
    expect tab.texts(css("nav .badge")) == ["3"]
    tab.click("Accept 2 × Outlet in Den")
    tab.click(css("dialog button", text: "Accept"))
    tab.click("Decline 3 × Outlet in Kitchen")
    tab.type("Reason", "The board is up")
    tab.click("Decline the request")
    expect tab.texts(css(".wish")) == ["4 × Outlet"] and tab.texts(css("nav .badge")) == ["1"]

    home = site.ann.open_tab("/houses/{site.house.id}/history")
    expect not home.is_visible("Requests")
      and home.texts(css(".event"))[..2] == [
        "fay declined the request for 3 × Outlet in Kitchen: “The board is up”",
        "fay accepted the request for 2 × Outlet in Den, at $85 each.",
      ]
  })
}

test "before a move the foreman is told what will lapse, and again if that count has risen"
    with test_tabs {
  play(() => {
    site = Site.open()
    site.advance(site.kitchen, to: :closed_walls)
    for room in site.house.rooms { site.close_orders(room) }
    _ = (site.ask(site.kitchen, 3), site.ask(site.den, 1))
    tab = site.foreman.open_tab("/houses/{site.house.id}/work")
    expect tab.texts(css(".asked")) == ["1 waiting request", "1 waiting request"]

    button = each("Mark as painted", "Move back")
    if button == "Move back" {
      tab.click("More for Kitchen")
      tab.click("Move back to open walls")
    } else {
      tab.click("Mark as painted in Kitchen")
    }

    expect tab.has_text(css("dialog"), "1 waiting request will lapse.")
    _ = site.ask(site.kitchen, 1)
    tab.click(css("dialog button", text: button))
    expect tab.has_text(css("dialog"), "2 waiting requests will lapse.")
      and site.waiting().size == 3
    tab.click(css("dialog button", text: button))
    expect site.waiting().map(it => it.room_name) == ["Den"]
  })
}

test "a foreman who is declining a request that has just been withdrawn is told" with test_tabs {
  play(() => {
    site = Site.past_deadlines()
    request = site.ask(site.kitchen, 3)
    tab = site.foreman.open_tab("/houses/{site.house.id}/rooms/{site.kitchen.id}")
    tab.click("Decline 3 × Outlet in Kitchen")
    tab.type("Reason", "Too late")
    site.ann.send(Server.requests.withdraw(request))
    wait(15s)
    tab.click("Decline the request")
    expect tab.is_visible("That request is no longer waiting.")
  })
}

test "backing out of a removal, a withdrawal, a cancellation or a decline changes nothing"
    with test_tabs {
  play(() => {
    (site, _) = Site.with_outlets()
    site.close_orders(site.den)
    _ = site.ask(site.den, 1)
    since = after_mail()

    house: Text = "/houses/{site.house.id}"
    for (person, address, button, needs_reason, way_out) in [
      (site.ann, "{house}/rooms/{site.kitchen.id}", "Remove 2 × Outlet", false, "Keep it"),
      (site.ann, "{house}/rooms/{site.den.id}", "Withdraw 1 × Outlet", false, "Keep it"),
      (site.contractor, "{house}/statement", "Cancel 2 × Outlet", true, "Keep it"),
      (site.foreman, "/requests", "Decline 1 × Outlet in Den", true, "Keep it waiting"),
    ] {
      tab = person.open_tab(address)
      tab.click(button)
      if needs_reason { tab.type("Reason", "The panel is full") }
      tab.click(way_out)
      expect tab.count(css("dialog[open]")) == 0
    }

    wait(30s)
    expect (site.owes(), site.waiting().size, site.entries()) == (170, 1, 3)
    expect mail_to("ann", since).is_empty()
  })
}
