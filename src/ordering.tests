import calls { Edit }
import server/scenarios
import ./account { joined }
import ./extras { Details, outlet }
import ./main { play }
import ./people { invited }
import ./setup { new_house }
import ./site { Site }
import ./orders

with scenarios

// Doubles the price of an outlet at every stage.
pub fn raise_prices(site: Site) {
  dearer = Details {
    ..outlet(),
    prices: Prices { open_walls: 170, closed_walls: 320, painted: 480 },
  }

  _ = site.contractor.send(Server.extras.update(site.outlet_id, Edit.of(outlet(), dearer)))
}

test "an order is charged by the stage of its own room, and keeps that price" {
  play(() => {
    site = Site.open()
    site.advance(site.bedroom, to: :painted)
    _ = (site.order(site.kitchen, 3), site.order(site.bedroom, 2))
    raise_prices(site)
    _ = site.order(site.kitchen, 1)
    expect site.orders().map(it => "{it.stage.name} {it.quantity} × {it.unit_price} = {it.total}")
      == [
        "open_walls 3 × 85.00 = 255.00",
        "open_walls 1 × 170.00 = 170.00",
        "painted 2 × 240.00 = 480.00",
      ]
  })
}

test "an order from a screen that shows an earlier stage is refused, even at the same price" {
  play(() => {
    site = Site.open()
    quote = Quote { ..site.quote(site.kitchen), unit_price: each(85, 160) }
    site.advance(site.kitchen, to: :closed_walls)
    expect site.ann.send(Server.ordering.place(Seen.of(quote), 1, "")) fails e
      and e.message
        == "Kitchen is now at “Closed walls”, which has its own prices. Nothing was ordered."
    expect site.orders().is_empty()
  })
}

test "an order is refused if its extra has been repriced, changed or withdrawn" {
  play(() => {
    site = Site.open()
    quote = site.quote(site.kitchen)
    renamed = Server.ordering.place(Seen.of(Quote { ..quote, name: "Hot tub" }), 1, "")
    expect site.ann.send(renamed) fails e and e.message.contains("has changed this extra")

    ordering = Server.ordering.place(Seen.of(quote), 1, "")
    raise_prices(site)
    expect site.ann.send(ordering) fails e and e.message.contains("price of this extra has changed")
    site.contractor.send(Server.extras.set_offered(site.outlet_id, false))
    expect site.ann.send(ordering) fails e and e.message.contains("Outlet is no longer offered")
    expect site.ann.send(Server.ordering.offers(site.house.id, site.kitchen.id)).is_empty()
  })
}

test "only a house's own buyers can order for it, or remove an order" {
  play(() => {
    site = Site.open()
    ordering = Server.ordering.place(Seen.of(site.quote(site.kitchen)), 1, "")
    removing = Server.orders.remove(site.order(site.kitchen, 1))
    (neighbor, _) = invited("bo", :buyer, new_house(site.contractor, "Lot 5").id)
    for outsider in [neighbor, joined("mal")] {
      expect outsider.send(ordering) fails e and e.kind is :not_found
      expect outsider.send(removing) fails e and e.kind is :not_found
    }

    for worker in [copy site.contractor, copy site.foreman, site.electrician()] {
      expect worker.send(ordering) fails e and e.kind is :forbidden
      expect worker.send(removing) fails e and e.kind is :forbidden
    }

    (partner, _) = invited("al", :buyer, site.house.id)
    partner.send(removing)
    expect site.ann.send(removing) fails e and e.message == "That order has been removed."
  })
}
