import test_tabs { css }
import server/scenarios
import ./main { play }
import ./site { Site }
import ./stages { position }
import ./wiring
import ./orders

with scenarios

test "a buyer can read who did what in their house, newest first" with test_tabs {
  play(() => {
    site = Site.open()
    tab = site.ann.open_tab("/")
    tab.click("History")
    expect tab.is_visible("Nothing has happened yet")

    order = site.order(site.kitchen, 2)
    site.wire(order)
    site.wire(order)  // A tick that changes nothing isn't recorded.
    site.contractor.send(Server.wiring.set_wired(order, false))
    site.ann.send(Server.orders.remove(order))
    site.advance(site.bedroom, to: :closed_walls)
    site.foreman.send(Server.stages.move_back(position(site.bedroom, :closed_walls)))
    tab.reload()
    expect tab.texts(css(".event")) == [
      "fay moved Bedroom back to open walls.",
      "fay moved Bedroom to closed walls.",
      "ann removed 2 × Outlet in Kitchen.",
      "Contractor marked 2 × Outlet in Kitchen as still to be wired.",
      "fay marked 2 × Outlet in Kitchen as wired.",
      "ann ordered 2 × Outlet in Kitchen, at $85 each.",
    ]
  })
}

test "the second page of history starts where the first one ends" with test_tabs {
  play(() => {
    site = Site.open()
    for quantity in 1..=51 { _ = site.order(site.kitchen, quantity) }
    tab = site.ann.open_tab("/houses/{site.house.id}/history")
    expect tab.texts(css(".event")).last() == "ann ordered 2 × Outlet in Kitchen, at $85 each."
    tab.click("Older")
    expect tab.texts(css(".event")) == ["ann ordered 1 × Outlet in Kitchen, at $85 each."]
  })
}
