import calls
import test_tabs { css }
import server/scenarios { TestClient, kill, move_clock, start }
import ./helpers { buying, id_of, invited, new_house, position, reassign }
import ./houses
import ./main { play }
import ./people { Assignment }
import ./site { Site }
import ./stages
import ./wiring
import ./orders

with scenarios

test "a buyer can read who did what in their house, newest first" with test_tabs {
  play(() => {
    site = Site.open()
    tab = site.ann.open_tab("/")
    tab.click("History")
    expect tab.is_visible("Nothing has happened yet")

    order = site.order(site.kitchen, 2)
    site.wire(order)
    site.wire(order)  // A tick that changes nothing isn't recorded.
    site.contractor.send(Server.wiring.set_wired(order, false))
    site.ann.send(Server.orders.remove(order))
    site.advance(site.den, to: :closed_walls)
    site.foreman.send(Server.stages.move_back(position(site.den, :closed_walls)))
    tab.reload()
    expect tab.texts(css(".event")) == [
      "fay moved Den back to open walls.",
      "fay moved Den to closed walls.",
      "ann removed 2 × Outlet in Kitchen.",
      "Contractor marked 2 × Outlet in Kitchen as still to be wired.",
      "fay marked 2 × Outlet in Kitchen as wired.",
      "ann ordered 2 × Outlet in Kitchen, at $85 each.",
    ]
  })
}

test "the second page of history starts where the first one ends" with test_tabs {
  play(() => {
    site = Site.open()
    for quantity in 1..=51 { _ = site.order(site.kitchen, quantity) }
    tab = site.ann.open_tab("/houses/{site.house.id}/history")
    expect tab.texts(css(".event")).last() == "ann ordered 2 × Outlet in Kitchen, at $85 each."
    tab.click("Older")
    expect tab.texts(css(".event")) == ["ann ordered 1 × Outlet in Kitchen, at $85 each."]
  })
}

// ## A house that changes hands

// What their history screen says, newest first.
fn story(site: Site, reader: TestClient) -> List<Text> {
  tab = reader.open_tab("/houses/{site.house.id}/history")
  lines = tab.texts(css(".event"))
  tab.close()
  lines
}

// Ann's purchase falls through, and her house goes to Bo.
fn resold_site() -> (Site, TestClient) {
  site = Site.open()
  site.electrician.send(Server.wiring.set_wired(site.order(site.kitchen, 2), true))
  site.contractor.send(Server.orders.cancel(site.order(site.kitchen, 1), "Ann's loan fell through"))
  reassign(site.contractor, "ann", from: buying(site.house.id), to: buying(none))
  (bo, _) = invited("bo", :buyer, site.house.id)
  (site, bo)
}

test "the next buyer takes the orders over, but not the last one's name or reasons" with test_tabs {
  play(() => {
    (site, bo) = resold_site()
    statement = bo.open_tab("/houses/{site.house.id}/statement")
    expect statement.texts(css(".stats dd")) == ["$170", "$170", "$0"]
    expect story(site, bo) == [
      "Contractor canceled 1 × Outlet in Kitchen.",
      "A previous buyer ordered 1 × Outlet in Kitchen, at $85 each.",
      "eli marked 2 × Outlet in Kitchen as wired.",
      "A previous buyer ordered 2 × Outlet in Kitchen, at $85 each.",
    ]

    replies = [
      bo.post_call(Server.history.page(site.house.id, none)),
      bo.post_call(Server.houses.list()),
      bo.post_call(Server.houses.one(site.house.id)),
      bo.post_call(Server.orders.in_house(site.house.id)),
    ]

    for secret in ["ann", "Ann", "loan", id_of(site.contractor, "ann")] {
      expect replies.all(reply => reply.status() == 200 and not reply.contains(secret))
    }

    expect story(site, each(site.foreman, site.contractor)) == [
      "Contractor canceled 1 × Outlet in Kitchen: “Ann's loan fell through”",
      "ann ordered 1 × Outlet in Kitchen, at $85 each.",
      "eli marked 2 × Outlet in Kitchen as wired.",
      "ann ordered 2 × Outlet in Kitchen, at $85 each.",
    ]

    expect site.ann.send(Server.history.page(site.house.id, none)) fails e and e.kind is :not_found
  })
}

test "a buyer reads a reason only if they've had the house ever since" with test_tabs {
  play(() => {
    (site, bo) = resold_site()
    house_id = site.house.id
    order = site.order(site.kitchen, 1, extra: "Ceiling light", buyer: bo)
    site.contractor.send(Server.orders.cancel(order, "No joist there"))
    (cy, _) = invited("cy", :buyer, house_id)

    with_reason = "Contractor canceled 1 × Ceiling light in Kitchen: “No joist there”"
    without = "Contractor canceled 1 × Ceiling light in Kitchen."
    by_bo = "bo ordered 1 × Ceiling light in Kitchen, at $140 each."
    expect story(site, bo)[..2] == [with_reason, by_bo]
    expect story(site, cy)[..2] == [without, by_bo]

    (here, next_door) = (buying(house_id), buying(new_house(site.contractor, "Lot 3").id))
    reassign(site.contractor, "bo", from: here, to: here)
    kill()
    start([])
    expect story(site, bo)[..2] == [with_reason, by_bo]

    reassign(site.contractor, "bo", from: here, to: next_door)
    expect story(site, cy)[1]
      == "A previous buyer ordered 1 × Ceiling light in Kitchen, at $140 each."
    reassign(site.contractor, "bo", from: next_door, to: here)
    for buyer in [bo, cy] { expect story(site, buyer)[..2] == [without, by_bo] }
  })
}

test "a spell on the crew is a break, and hides a buyer's orders but not their ticks"
    with test_tabs {
  play(() => {
    site = Site.open()
    (bo, _) = invited("bo", :buyer, site.house.id)
    [kept, removed, canceled] = [1, 2, 3].map(it => site.order(site.kitchen, it)) else never
    site.ann.send(Server.orders.remove(removed))
    site.contractor.send(Server.orders.cancel(canceled, "No room"))
    (here, on_crew) = (buying(site.house.id), Assignment { role: :electrician })
    reassign(site.contractor, "ann", from: here, to: on_crew)
    site.ann.send(Server.wiring.set_wired(kept, true))
    expect story(site, bo)[..3] == [
      "ann marked 1 × Outlet in Kitchen as wired.",
      "Contractor canceled 3 × Outlet in Kitchen: “No room”",
      "A previous buyer removed 2 × Outlet in Kitchen.",
    ]

    reassign(site.contractor, "ann", from: on_crew, to: here)
    expect story(site, site.ann)[1] == "Contractor canceled 3 × Outlet in Kitchen."
  })
}

test "a clock that's set back doesn't change which reasons a buyer reads" with test_tabs {
  play(() => {
    site = Site.open()
    ((bo, _), first, second) =
      (invited("bo"), site.order(site.kitchen, 1), site.order(site.kitchen, 2))
    site.contractor.send(Server.orders.cancel(first, "Before"))
    move_clock(-1h)
    reassign(site.contractor, "bo", from: buying(none), to: buying(site.house.id))
    kill()
    move_clock(-1h)
    start([])
    site.contractor.send(Server.orders.cancel(second, "After"))
    expect story(site, bo)[..2] == [
      "Contractor canceled 2 × Outlet in Kitchen: “After”",
      "Contractor canceled 1 × Outlet in Kitchen.",
    ]
  })
}
