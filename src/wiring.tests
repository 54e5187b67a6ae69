import server/scenarios
import ./main { play }
import ./site { Site }
import ./stages { position }

with scenarios

test "a room can't advance until every extra in it is wired or removed" {
  play(() => {
    site = Site.open()
    (first, second) = (site.order(site.kitchen, 2), site.order(site.kitchen, 1))
    _ = site.order(site.bedroom, 5)
    closing = Server.stages.advance(position(site.kitchen, :open_walls))
    expect site.foreman.send(closing) fails e
      and e.message == "Kitchen can't move on until its extras are wired. It's waiting for 3."
    site.electrician().send(Server.wiring.set_wired(first, true))
    expect site.foreman.send(closing) fails e and e.message.ends_with("waiting for 1.")
    site.ann.send(Server.orders.remove(second))
    site.foreman.send(closing)
    expect site.orders()[0].unit_price == 85

    _ = site.order(site.kitchen, 1)
    painting = Server.stages.advance(position(site.kitchen, :closed_walls))
    expect site.foreman.send(painting) fails e and e.message.ends_with("waiting for 1.")
  })
}

test "a tick can be taken back, but not once the room has moved on" {
  play(() => {
    site = Site.open()
    order = site.order(site.kitchen, 1)
    site.wire(order)
    site.contractor.send(Server.wiring.set_wired(order, false))
    expect not site.orders()[0].is_wired

    site.wire(order)
    site.advance(site.kitchen, to: :closed_walls)
    expect site.contractor.send(Server.wiring.set_wired(order, false)) fails e
      and e.message == "Kitchen has moved on since that was wired, so it stays ticked."
  })
}

test "a buyer can't remove an extra that's wired, or take its tick off" {
  play(() => {
    site = Site.open()
    order = site.order(site.kitchen, 1)
    site.wire(order)
    expect site.ann.send(Server.orders.remove(order)) fails e
      and e.message == "That has already been wired, so it can't be removed."
    expect site.ann.send(Server.wiring.set_wired(order, false)) fails e and e.kind is :forbidden
  })
}

test "an order keeps its price if the room goes back, and still holds the room up" {
  play(() => {
    site = Site.open()
    site.advance(site.kitchen, to: :closed_walls)
    _ = site.order(site.kitchen, 1)
    site.foreman.send(Server.stages.move_back(position(site.kitchen, :closed_walls)))
    expect site.orders()[0].unit_price == 160 and site.quote(site.kitchen).unit_price == 85
    expect site.foreman.send(Server.stages.advance(position(site.kitchen, :open_walls))) fails e
      and e.message.ends_with("waiting for 1.")
  })
}
