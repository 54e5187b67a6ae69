import test_tabs { css, in_row }
import server/scenarios { becomes_true }
import ./helpers { position }
import ./main { play }
import ./site { Site }
import ./stages

with scenarios

test "a room can't advance until every extra in it is wired or removed" {
  play(() => {
    site = Site.open()
    (first, second) = (site.order(site.kitchen, 2), site.order(site.kitchen, 1))
    _ = site.order(site.den, 5)
    closing = Server.stages.advance(position(site.kitchen, :open_walls))
    expect site.foreman.send(closing) fails e
      and e.message == "Kitchen can't move on until its extras are wired. It's waiting for 3."
    site.electrician.send(Server.wiring.set_wired(first, true))
    expect site.foreman.send(closing) fails e and e.message.ends_with("waiting for 1.")
    site.ann.send(Server.orders.remove(second))
    site.foreman.send(closing)
    expect site.orders()[0].unit_price == 85

    _ = site.order(site.kitchen, 1)
    painting = Server.stages.advance(position(site.kitchen, :closed_walls))
    expect site.foreman.send(painting) fails e and e.message.ends_with("waiting for 1.")
  })
}

test "a tick can be taken back, but not once the room has moved on" {
  play(() => {
    site = Site.open()
    order = site.order(site.kitchen, 1)
    site.wire(order)
    site.contractor.send(Server.wiring.set_wired(order, false))
    expect not site.orders()[0].is_wired

    site.wire(order)
    site.advance(site.kitchen, to: :closed_walls)
    expect site.contractor.send(Server.wiring.set_wired(order, false)) fails e
      and e.message == "Kitchen has moved on since that was wired, so it stays ticked."
  })
}

test "a buyer can't remove an extra that's wired, or take its tick off" {
  play(() => {
    site = Site.open()
    order = site.order(site.kitchen, 1)
    site.wire(order)
    expect site.ann.send(Server.orders.remove(order)) fails e
      and e.message == "That has already been wired, so it can't be removed."
    expect site.ann.send(Server.wiring.set_wired(order, false)) fails e and e.kind is :forbidden
  })
}

test "an order keeps its price if the room goes back, and still holds the room up" {
  play(() => {
    site = Site.open()
    site.advance(site.kitchen, to: :closed_walls)
    _ = site.order(site.kitchen, 1)
    site.foreman.send(Server.stages.move_back(position(site.kitchen, :closed_walls)))
    expect site.orders()[0].unit_price == 165 and site.quote(site.kitchen).unit_price == 85
    expect site.foreman.send(Server.wiring.in_house(site.house.id))[0].items.size == 1
    expect site.foreman.send(Server.stages.advance(position(site.kitchen, :open_walls))) fails e
      and e.message.ends_with("waiting for 1.")
  })
}

test "an extra that's wired after its room went back stays ticked once the room moves on again" {
  play(() => {
    site = Site.open()
    site.advance(site.kitchen, to: :closed_walls)
    (early, late) = (site.order(site.kitchen, 1), site.order(site.kitchen, 2))
    site.wire(early)
    site.foreman.send(Server.stages.move_back(position(site.kitchen, :closed_walls)))
    site.wire(late)
    site.advance(site.kitchen, to: :closed_walls)

    for order in [early, late] {
      expect site.foreman.send(Server.wiring.set_wired(order, false)) fails e
        and e.message == "Kitchen has moved on since that was wired, so it stays ticked."
    }

    expect site.foreman.send(Server.wiring.in_house(site.house.id))[0].items.is_empty()

    // Opening the walls again is how a wrong tick is put right.
    site.foreman.send(Server.stages.move_back(position(site.kitchen, :closed_walls)))
    site.foreman.send(Server.wiring.set_wired(late, false))
    expect site.orders().map(it => (it.unit_price, it.is_wired)) == [(165, true), (165, false)]
  })
}

// ## Through the page

test "the foreman's button waits for the last tick on the room's list" with test_tabs {
  play(() => {
    site = Site.open()
    _ = (site.order(site.kitchen, 2, "Over the counter"), site.order(site.kitchen, 1, "Island"))
    tab = site.foreman.open_tab("/")
    expect tab.texts(css(".rooms li", showing: "to wire")).size == 1
    expect tab.has_text(css(".rooms li", showing: "Kitchen"), "3 to wire")

    tab.click("Lot 1")
    expect tab.texts(css("article label strong")) == ["2 × Outlet", "1 × Outlet"]
    expect tab.is_disabled("Close the walls in Kitchen")
    expect tab.is_enabled("Close the walls in Den")
    tab.click(in_row("Over the counter", css("input")))
    expect tab.texts(css("article .badge")) == ["1 to wire"]
    expect tab.is_disabled("Close the walls in Kitchen")
    tab.click(in_row("Island", css("input")))
    expect tab.texts(css("article .badge")) == ["All wired"]

    tab.click("Close the walls in Kitchen")
    tab.click(css("dialog button", text: "Close the walls"))
    expect tab.count(css("article label")) == 0 and tab.is_visible("3 extras were wired earlier.")
  })
}

test "the site's wiring list has each room with work in it, and can hide those that are ready"
    with test_tabs {
  play(() => {
    site = Site.open()
    tab = site.electrician.open_tab("/wiring")
    expect tab.is_visible("There's nothing to wire")

    site.wire(site.order(site.kitchen, 2))
    _ = (site.order(site.den, 3), site.order(site.den, 1))
    rooms = css("article h2")
    expect becomes_true(15s, () => tab.is_visible("4 extras to wire in 1 room."))
    expect tab.texts(rooms) == ["Lot 1 · Kitchen", "Lot 1 · Den"]
    tab.click("Hide rooms that are all wired")
    expect tab.texts(rooms) == ["Lot 1 · Den"]
    expect site.ann.open_tab("/wiring").is_visible("That's only for people who work on the site.")
  })
}
