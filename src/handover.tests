import calls { Seen }
import test_tabs { css }
import server/scenarios
import ./helpers { position }
import ./main { play }
import ./site { Site }
import ./stages
import ./ordering
import ./wiring

with scenarios

fn painted_site() -> Site {
  site = Site.open()
  for room in site.house.rooms { site.advance(room, to: :painted) }
  site
}

test "a house isn't handed over while a room is unpainted, or an extra is unwired" {
  play(() => {
    site = Site.open()
    handing_over = Server.handover.hand_over(site.house.id)
    for room in [site.kitchen, site.office] { site.advance(room, to: :painted) }
    expect site.foreman.send(handing_over) fails e and e.message.contains("every room is painted")
    site.advance(site.den, to: :painted)
    order = site.order(site.den, 1)
    expect site.foreman.send(handing_over) fails e and e.message.contains("every extra is wired")

    site.wire(order)
    for person in [copy site.ann, copy site.contractor] {
      expect person.send(handing_over) fails e and e.kind is :forbidden
    }

    site.foreman.send(handing_over)
  })
}

test "nothing changes in a house that's been handed over, until it's reopened" {
  play(() => {
    site = painted_site()
    order = site.order(site.kitchen, 1)
    site.wire(order)
    ordering = Server.ordering.place(Seen.of(site.quote(site.kitchen)), 1, "")
    site.foreman.send(Server.handover.hand_over(site.house.id))

    refusal = "Lot 1 has been handed over, so it can't be changed."
    expect site.ann.send(ordering) fails e and e.message == refusal
    expect site.foreman.send(Server.wiring.set_wired(order, false)) fails e and e.message == refusal
    expect site.foreman.send(Server.stages.move_back(position(site.kitchen, :painted))) fails e
      and e.message == refusal
    expect site.foreman.send(Server.wiring.on_site()).is_empty()

    expect site.ann.send(Server.handover.reopen(site.house.id)) fails e and e.kind is :forbidden
    site.foreman.send(Server.handover.reopen(site.house.id))
    _ = site.ann.send(ordering)
  })
}

test "the foreman hands a house over, and its buyer is offered nothing more" with test_tabs {
  play(() => {
    site = painted_site()
    order = site.order(site.kitchen, 1)
    tab = site.foreman.open_tab("/houses/{site.house.id}/work")
    expect tab.is_disabled("Hand over")
    tab.click(css("article input"))
    tab.click("Hand over")
    tab.click("Hand it over")
    expect tab.is_visible("Reopen") and tab.count(css("article button, article input:enabled")) == 0
    tab.click("Site")
    expect tab.texts(css("article h2")) == [] and tab.is_visible("1 house handed over")

    home = site.ann.open_tab("/houses/{site.house.id}/rooms/{order.id.room_id}")
    expect home.is_visible("Handed over") and not home.is_visible("Add Outlet")
    home.click("History")
    expect home.texts(css(".event")).first() == "fay handed the house over."
  })
}
