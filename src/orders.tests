import calls
import test_tabs { css }
import server/scenarios { becomes_true }
import ./main { play }
import ./setup
import ./site { Site }

with scenarios

// The kitchen has 2 wired at $85 and 1 unwired at $165, and the den 3 unwired at $240.
fn site_with_orders() -> Site {
  site = Site.open()
  site.wire(site.order(site.kitchen, 2, "Island"))
  site.advance(site.kitchen, to: :closed_walls)
  site.advance(site.den, to: :painted)
  _ = (site.order(site.den, 3), site.order(site.kitchen, 1))
  site
}

test "a statement has each order at its own price, with subtotals and a total" with test_tabs {
  play(() => {
    tab = site_with_orders().ann.open_tab("/")
    tab.click("Statement")
    expect tab.texts(css(".stats dd")) == ["$1,055", "$170", "$885"]
    expect tab.texts(css(".subtotal")) == ["$335", "$720"]
    expect tab.texts(css("tr:has(.extra) td.numeric"))
      == ["2 × $85", "$170", "1 × $165", "$165", "3 × $240", "$720"]
    expect tab.texts(css(".accepted small")) == ["Open walls", "Closed walls", "Painted"]
    expect tab.texts(css("td button.small")) == ["Change room", "Remove", "Change room", "Remove"]
  })
}

test "a statement has its rooms in the house's order, and counts their extras" with test_tabs {
  play(() => {
    site = site_with_orders()
    for name in ["Hall", "Attic"] {
      site.contractor.send(Server.setup.add_room(site.house.id, name))
    }

    _ = site.order(site.room("Attic"), 1)
    tab = site.ann.open_tab("/houses/{site.house.id}/statement")
    headings: List<Text> = ["Kitchen · 3 extras", "Den · 3 extras", "Attic · 1 extra"]
    expect tab.texts(css(".table-group button")) == headings
    tab.click("Amount")
    expect tab.texts(css(".table-group button")) == headings
    tab.click(css(".table-group button", text: "Den · 3 extras"))
    expect tab.texts(css("tr:has(.extra) td.numeric"))
      == ["1 × $165", "$165", "2 × $85", "$170", "1 × $85", "$85"]
  })
}

test "the contractor cancels an order, and the buyer can read why" with test_tabs {
  play(() => {
    site = site_with_orders()
    office = site.contractor.open_tab("/houses/{site.house.id}/statement")
    office.click("Cancel 3 × Outlet")
    office.type("Reason", "That circuit is full.")
    office.click("Cancel the order")
    expect office.texts(css(".stats dd")) == ["$335", "$170", "$165"]

    tab = site.ann.open_tab("/houses/{site.house.id}/history")
    expect tab.texts(css(".event")).first()
      == "Contractor canceled 3 × Outlet in Den: “That circuit is full.”"
  })
}

test "a cancellation needs a reason, of up to 300 characters" with test_tabs {
  play(() => {
    (site, _) = Site.with_outlets()
    office = site.contractor.open_tab("/houses/{site.house.id}/statement")
    office.click("Cancel 2 × Outlet")
    office.type("Reason", each("   ", "a".repeat(301)))
    office.click("Cancel the order")
    expect office.is_visible("Say why, in up to 300 characters.") and site.owes() == 170

    office.type("Reason", "a".repeat(300))
    office.click("Cancel the order")
    expect site.orders().is_empty()
  })
}

test "only the contractor can cancel an order, and not one that's wired" {
  play(() => {
    site = Site.open()
    order = site.order(site.kitchen, 1)
    canceling = Server.orders.cancel(order, "No room.")
    for person in [copy site.ann, copy site.foreman, copy site.electrician] {
      expect person.send(canceling) fails e and e.kind is :forbidden
    }

    site.wire(order)
    expect site.contractor.send(canceling) fails e and e.message.contains("already been wired")
  })
}

test "the contractor's totals and download cover the whole site, or what's searched for"
    with test_tabs {
  play(() => {
    site = site_with_orders()
    (bo, house) = site.add_neighbor(lot: "Heron Court")
    _ = site.order(house.rooms[0], 4, "=1+1, by the door", buyer: bo)

    office = site.contractor.open_tab("/orders")
    expect office.texts(css(".stats dd")) == ["$1,395", "$170", "$1,225"]
    expect office.texts(css("td.numeric")) == ["4", "$340", "1", "$165", "3", "$720", "2", "$170"]
    office.type(css("input[type=search]"), "heron")
    expect becomes_true(2s, () => office.texts(css(".stats dd")) == ["$340", "$0", "$340"])

    office.click("Download CSV")
    expect office.downloads()[0].text().replace("\"", "").lines()[1..]
      == ["Heron Court,Kitchen,Outlet,'=1+1, by the door,2027-03-01,Open walls,4,85.00,340.00,no"]
    expect bo.send(Server.orders.on_site()) fails e and e.kind is :forbidden
  })
}
