import test_tabs { css }
import server/scenarios
import ./main { play }
import ./site { Site }

with scenarios

// The kitchen has 2 wired at $85 and 1 unwired at $160, and the bedroom 3 unwired at $240.
fn site_with_orders() -> Site {
  site = Site.open()
  site.wire(site.order(site.kitchen, 2, "Island"))
  site.advance(site.kitchen, to: :closed_walls)
  site.advance(site.bedroom, to: :painted)
  _ = (site.order(site.bedroom, 3), site.order(site.kitchen, 1))
  site
}

test "a statement has each order at its own price, with subtotals and a total" with test_tabs {
  play(() => {
    tab = site_with_orders().ann.open_tab("/")
    tab.click("Statement")
    expect tab.texts(css(".stats dd")) == ["$1,050", "$170", "$880"]
    expect tab.texts(css(".subtotal")) == ["$720", "$330"]  // The rooms go by name.
    expect tab.texts(css("tr:has(.extra) td.numeric"))
      == ["3", "$240", "$720", "2", "$85", "$170", "1", "$160", "$160"]
    expect tab.texts(css(".accepted small")) == ["Painted", "Open walls", "Closed walls"]
    expect tab.texts(css("td button.small")) == ["Remove", "Remove"]
  })
}

test "the contractor cancels an order, and the buyer can read why" with test_tabs {
  play(() => {
    site = site_with_orders()
    office = site.contractor.open_tab("/houses/{site.house.id}/statement")
    office.click("Cancel 3 × Outlet")
    office.type("Reason", "That circuit is full.")
    office.click("Cancel the order")
    expect office.texts(css(".stats dd")) == ["$330", "$170", "$160"]

    tab = site.ann.open_tab("/houses/{site.house.id}/history")
    expect tab.texts(css(".event")).first()
      == "Contractor canceled 3 × Outlet in Bedroom: “That circuit is full.”"
  })
}

test "only the contractor can cancel an order, and not one that's wired" {
  play(() => {
    site = Site.open()
    order = site.order(site.kitchen, 1)
    canceling = Server.orders.cancel(order, "No room.")
    for person in [copy site.ann, copy site.foreman, site.electrician()] {
      expect person.send(canceling) fails e and e.kind is :forbidden
    }

    site.wire(order)
    expect site.contractor.send(canceling) fails e and e.message.contains("already been wired")
  })
}
