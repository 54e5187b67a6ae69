import calls { Edit }
import test_tabs { BrowserTab, css }
import server/scenarios { becomes_true, wait }
import ./extras { Details }
import ./helpers { invited, outlet, position }
import ./main { play }
import ./site { Site, as_shown }
import ./stages
import ./orders
import ./handover

with scenarios

test "an order is charged by the stage of its own room, and keeps that price" {
  play(() => {
    site = Site.open()
    site.advance(site.den, to: :painted)
    _ = (site.order(site.kitchen, 3), site.order(site.den, 2))
    site.raise_prices()
    _ = site.order(site.kitchen, 1)
    expect site.orders().map(it => "{it.stage.name} {it.quantity} × {it.unit_price} = {it.total}")
      == [
        "open_walls 3 × 85.00 = 255.00",
        "open_walls 1 × 170.00 = 170.00",
        "painted 2 × 240.00 = 480.00",
      ]
  })
}

test "an order from a screen that shows an earlier stage is refused, even at the same price" {
  play(() => {
    site = Site.open()
    quote = Quote { ..site.quote(site.kitchen), unit_price: each(85, 165) }
    site.advance(site.kitchen, to: :closed_walls)
    expect site.ann.send(Server.ordering.place(Seen.of(quote), 1, "")) fails e
      and e.message
        == "Kitchen is now at “Closed walls”, which has its own prices. Nothing was ordered."
    expect site.orders().is_empty()
  })
}

test "an order is refused if its extra has been repriced, changed or withdrawn" {
  play(() => {
    site = Site.open()
    quote = site.quote(site.kitchen)
    renamed = Server.ordering.place(Seen.of(Quote { ..quote, name: "Hot tub" }), 1, "")
    expect site.ann.send(renamed) fails e and e.message.contains("has changed this extra")

    ordering = Server.ordering.place(Seen.of(quote), 1, "")
    site.raise_prices()
    expect site.ann.send(ordering) fails e and e.message.contains("price of this extra has changed")
    site.contractor.send(Server.extras.set_offered(site.outlet_id, false))
    expect site.ann.send(ordering) fails e and e.message.contains("Outlet is no longer offered")
    offers = site.ann.send(Server.ordering.offers(site.house.id, site.kitchen.id))
    expect offers.size == 7 and offers.all(it => it.quote.name != "Outlet")
  })
}

test "only a house's own buyers can order for it, or remove an order" {
  play(() => {
    site = Site.open()
    ordering = Server.ordering.place(Seen.of(site.quote(site.kitchen)), 1, "")
    removing = Server.orders.remove(site.order(site.kitchen, 1))
    (neighbor, _) = site.add_neighbor()
    for outsider in [neighbor, invited("mal").0] {
      expect outsider.send(ordering) fails e and e.kind is :not_found
      expect outsider.send(removing) fails e and e.kind is :not_found
    }

    for worker in [copy site.contractor, copy site.foreman, copy site.electrician] {
      expect worker.send(ordering) fails e and e.kind is :forbidden
      expect worker.send(removing) fails e and e.kind is :forbidden
    }

    site.add_partner().send(removing)
    expect site.ann.send(removing) fails e and e.message == "That order has been removed."
  })
}

test "a house takes 500 orders in all its rooms, and another once one is removed" {
  set_time_limit(2m)
  play(() => {
    site = Site.open()
    ordered = List.filled_by(500, n => site.order(site.house.rooms[n % 3], 99))
    one_more = Server.ordering.place(Seen.of(site.quote(site.kitchen)), 1, "")
    expect site.ann.send(one_more) fails e
      and e.message == "A house can have up to 500 orders. Remove one before you add another."

    site.ann.send(Server.orders.remove(ordered[1]))
    _ = site.ann.send(one_more)
    for order in site.orders() { site.wire(as_shown(order)) }
    for room in site.house.rooms { site.advance(room, to: :painted) }
    site.foreman.send(Server.handover.hand_over(site.house.id))
    expect site.orders().sum(it => it.total) == 4_199_170  // 499 × 99 + 1 outlets, at $85
  })
}

// ## Through the page

fn open_kitchen(site: Site) -> BrowserTab {
  tab = site.ann.open_tab("/")
  tab.click("Kitchen")
  tab
}

fn outlet_prices(tab: BrowserTab) -> List<Text> {
  tab.texts(css("tr:has([aria-label='Add Outlet']) :is(.today, .later > *)"))
}

test "a buyer sees today's price beside the price for waiting, at each stage" with test_tabs {
  play(() => {
    site = Site.open()
    tab = open_kitchen(site)
    expect tab.texts(css("th")) == ["Extra", "Today", "Once walls close", "Once painted", "Add"]
    expect outlet_prices(tab) == ["$85", "$165", "$80 more", "$240", "$155 more"]

    site.advance(site.kitchen, to: :closed_walls)
    expect becomes_true(15s, () => outlet_prices(tab) == ["$165", "$240", "$75 more"])
    expect tab.texts(css("th")) == ["Extra", "Today", "Once painted", "Add"]
    site.foreman.send(Server.stages.advance(position(site.kitchen, :closed_walls)))
    expect becomes_true(15s, () => outlet_prices(tab) == ["$240"])
  })
}

test "a later price that's the same or lower isn't shown as a rise" with test_tabs {
  play(() => {
    site = Site.open()
    odd = Details { ..outlet(), prices: Prices { open_walls: 85, closed_walls: 85, painted: 60.5 } }
    _ = site.contractor.send(Server.extras.update(site.outlet_id, Edit.of(outlet(), odd)))
    expect outlet_prices(open_kitchen(site)) == ["$85", "$85", "no change", "$60.50", "$24.50 less"]
  })
}

test "a buyer orders, sees it in the room's and the house's totals, and removes it" with test_tabs {
  play(() => {
    site = Site.open()
    site.wire(site.order(site.kitchen, 1))
    site.advance(site.den, to: :closed_walls)
    _ = site.order(site.den, 2)

    tab = open_kitchen(site)
    tab.click("Add Outlet")
    tab.type("How many", "100")
    tab.click("Place order")
    expect tab.is_visible("Choose a number from 1 to 99.")
    tab.type("How many", "3")
    tab.type("Where in the room", "Island")
    expect tab.texts(css("dialog dd")) == ["$255", "$495", "$720"]
    tab.click("Place order")
    expect tab.texts(css("aside strong")) == ["1 × Outlet", "$85", "3 × Outlet", "$255", "$340"]
    expect tab.texts(css("aside .status")) == ["Wired", "To be wired"] and tab.is_visible("Island")
    expect tab.texts(css("aside li .muted")) == ["$85 each · Open walls", "$85 each · Open walls"]
    expect not tab.is_visible("Remove 1 × Outlet")

    tab.click("All rooms")
    expect tab.texts(css(".ordered")) == ["4 extras · $340", "2 extras · $330"]
    expect tab.texts(css(".totals p")) == ["$670", "6 ordered, 1 wired"]
    expect tab.texts(css(".progress .muted")) == ["2 rooms", "1 room", "0 rooms"]

    tab.click("Kitchen")
    tab.click("Remove 3 × Outlet")
    tab.click(css("dialog button", text: "Remove"))
    expect tab.texts(css("aside strong")) == ["1 × Outlet", "$85", "$85"]
  })
}

test "if the walls close while a buyer is ordering, they have to agree to the new price"
    with test_tabs {
  play(() => {
    site = Site.open()
    tab = open_kitchen(site)
    tab.click("Add Outlet")
    tab.type("Where in the room", "Island")

    // Ann presses first, but her connection is slow, and the foreman's request overtakes hers.
    tab.set_network(:late_request(2s))
    tab.click("Place order")
    site.advance(site.kitchen, to: :closed_walls)
    wait(3s)
    tab.set_network(:ok)
    expect becomes_true(15s, () => tab.is_visible("Continue at this price"))
    expect tab.has_text(css("dialog"), "Nothing was ordered.") and site.orders().is_empty()
    expect tab.has_text(css("dialog"), "Outlet is $165 each") and tab.is_disabled("Place order")

    tab.click("Continue at this price")
    expect tab.texts(css("dialog dd")) == ["$165", "$240"]
    tab.click("Place order")
    expect site.orders().map(it => "{it.placement} {it.total}") == ["Island 165.00"]
  })
}

test "the order dialog follows a change to the price for waiting" with test_tabs {
  play(() => {
    site = Site.open()
    tab = open_kitchen(site)
    tab.click("Add Outlet")
    dearer_later = Details {
      ..outlet(),
      prices: Prices { open_walls: 85, closed_walls: 900, painted: 990 },
    }

    _ = site.contractor.send(Server.extras.update(site.outlet_id, Edit.of(outlet(), dearer_later)))
    wait(15s)
    expect tab.texts(css("dialog dd")) == ["$85", "$900", "$990"] and tab.is_enabled("Place order")
  })
}

test "whichever prices change, the order dialog shows the new ones or asks the buyer first"
    with test_tabs {
  set_time_limit(3m)
  play(() => {
    site = Site.open()
    stage = each(Stage.all)
    site.advance(site.kitchen, to: stage)
    tab = open_kitchen(site)
    tab.click("Add Outlet")
    tab.type("How many", "2")

    prices = Prices {
      open_walls: each(85, 90),
      closed_walls: each(165, 150),
      painted: each(240, 300),
    }

    change = Edit.of(outlet(), Details { ..outlet(), prices })
    _ = site.contractor.send(Server.extras.update(site.outlet_id, change))
    wait(15s)
    if prices.at(stage) != outlet().prices.at(stage) {
      expect tab.is_disabled("Place order") and tab.count(css("dialog dd")) == 0
      tab.click("Continue at this price")
    }

    for_two = Stage.all[stage.step..].map(it => "${prices.at(it).units * 2 / 100}")
    expect tab.texts(css("dialog dd")) == for_two and tab.is_enabled("Place order")
  })
}

test "an order dialog waits while its extra isn't offered, and keeps what was typed"
    with test_tabs {
  play(() => {
    (site, _) = Site.with_outlets()
    tab = site.ann.open_tab("/houses/{site.house.id}/rooms/{site.office.id}")
    tab.click("Add USB outlet")
    tab.type("How many", "3")
    tab.type("Where in the room", "By the desk")

    price_list = site.contractor.open_tab("/prices")
    price_list.click("Change USB outlet")
    price_list.click("Stop offering")
    wait(15s)
    expect tab.is_visible("The contractor no longer offers this extra.")
    expect tab.is_disabled("Place order")

    price_list.click("Change USB outlet")
    price_list.click("Offer again")
    wait(15s)
    expect tab.texts(css("dialog dd")) == ["$360", "$600", "$825"]
    tab.click("Place order")
    expect site.orders().map(it => "{it.quantity} {it.name}, {it.room_name}, {it.placement}")
      == ["2 Outlet, Kitchen, By the sink", "3 USB outlet, Office, By the desk"]
    expect site.owes() == 530
  })
}

test "a place can have 300 characters, and no more" with test_tabs {
  play(() => {
    (site, _) = Site.with_outlets()
    tab = open_kitchen(site)
    tab.click("Add Outlet")
    tab.type("Where in the room", "a".repeat(301))
    tab.click("Place order")
    expect tab.is_visible("Keep this to 300 characters.") and site.owes() == 170

    tab.type("Where in the room", "a".repeat(300))
    tab.click("Place order")
    expect site.orders().map(it => it.placement) == ["By the sink", "a".repeat(300)]
  })
}
