import calls { Edit }
import server/scenarios { move_clock }
import ./account { joined }
import ./deadlines { server_time, setting }
import ./main { play }
import ./people { Assignment, id_of, invited }
import ./setup { new_house }
import ./site { Site }
import ./stages { position }

with scenarios

// Both of its rooms are past their deadlines.
pub fn late_site() -> Site {
  site = Site.open()
  for room in site.house.rooms { site.close_orders(room) }
  site
}

test "a buyer can ask only past the deadline, and from a screen that's up to date" {
  play(() => {
    site = Site.open()
    too_soon = "Kitchen is taking orders, so there's no need to ask. No request was made."
    expect site.ask(site.kitchen, 1) fails e and e.message == too_soon
    _ = site.foreman.send(setting(site.kitchen, server_time() + 1m))
    expect site.ask(site.kitchen, 1) fails e and e.message == too_soon

    move_clock(1m)
    quote = site.quote(site.kitchen)
    stale = each(
      Quote { ..quote, stage: :closed_walls },
      Quote { ..quote, unit_price: 84 },
      Quote { ..quote, name: "Hot tub" },
      Quote { ..quote, description: "" },
    )

    expect site.ann.send(Server.requests.ask(Seen.of(stale), 1, "")) fails e
      and e.message.ends_with(". No request was made.")
    _ = site.ask(site.kitchen, 3, "Island")
    expect site.waiting().map(it => "{it.room_name} {it.placement} {it.total}")
      == ["Kitchen Island 255.00"]
    expect site.orders().is_empty()
      and (site.kitchen_now().total, site.kitchen_now().unwired) == (0, 0)
  })
}

test "only a house's own buyers can ask, or withdraw a request" {
  play(() => {
    site = late_site()
    asking = Server.requests.ask(Seen.of(site.quote(site.kitchen)), 1, "")
    withdrawing = Server.requests.withdraw(site.ask(site.kitchen, 1))
    for outsider in [
      invited("bo", :buyer, new_house(site.contractor, "Lot 5").id).0,
      joined("mal"),
    ] {
      expect outsider.send(asking) fails e and e.kind is :not_found
      expect outsider.send(withdrawing) fails e and e.kind is :not_found
    }

    for worker in [copy site.contractor, copy site.foreman, site.electrician()] {
      expect worker.send(asking) fails e and e.kind is :forbidden
      expect worker.send(withdrawing) fails e and e.kind is :forbidden
    }

    invited("al", :buyer, site.house.id).0.send(withdrawing)
    expect site.ann.send(withdrawing) fails e and e.message == "That request is no longer waiting."
  })
}

test "a request outlasts its deadline and keeps its room, but lapses when that moves either way" {
  play(() => {
    site = Site.open()
    site.advance(site.kitchen, to: :closed_walls)
    for room in site.house.rooms { site.close_orders(room) }
    _ = (site.ask(site.bedroom, 2), site.ask(site.kitchen, 1))
    _ = site.foreman.send(setting(site.kitchen_now(), each(none, some(server_time() + 1h))))
    expect site.waiting().map(it => it.quantity) == [2, 1]
    expect site.contractor.send(Server.setup.remove_room(site.house.id, site.kitchen.id)) fails e
      and e.message == "Kitchen has a waiting request, so it can't be deleted."

    seen = position(site.kitchen, :closed_walls)
    site.foreman.send(each(Server.stages.advance(seen), Server.stages.move_back(seen)))
    expect site.waiting().map(it => it.quantity) == [2]
    site.contractor.send(Server.setup.remove_room(site.house.id, site.kitchen.id))
  })
}

test "a request lapses for good when whoever asked stops buying the house, and no other does" {
  play(() => {
    site = late_site()
    (al, _) = invited("al", :buyer, site.house.id)
    _ = site.ask(site.kitchen, 1)
    _ = al.send(Server.requests.ask(Seen.of(site.quote(site.kitchen)), 2, ""))

    (ann_id, here) =
      (id_of(site.contractor, "ann"), Assignment { role: :buyer, house_id: site.house.id })
    site.contractor.send(Server.people.set_disabled(ann_id, true))
    _ = site.contractor.send(Server.people.assign(ann_id, Edit.of(here, here)))
    expect site.waiting().map(it => it.quantity) == [1, 2]

    away = each(
      Assignment { role: :buyer },
      Assignment { role: :buyer, house_id: new_house(site.contractor, "Lot 5").id },
      Assignment { role: :foreman },
    )

    for change in [Edit.of(here, away), Edit.of(away, here)] {
      _ = site.contractor.send(Server.people.assign(ann_id, change))
      expect site.waiting().map(it => it.quantity) == [2]
    }
  })
}
