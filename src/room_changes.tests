// The owner's cases for changing an order's room, and where that meets the older rules.
import calls { Edit, Seen }
import tasks
import test_tabs { css }
import server/scenarios { TestClient, move_clock }
import ./deadlines { server_time, setting }
import ./houses
import ./main { play }
import ./people { Assignment, id_of, invited }
import ./setup { new_house }
import ./site { Site }
import ./stages { position }
import ./extras
import ./wiring

with scenarios

// Only the garage has closed walls. Ann has ordered 2 outlets for the kitchen, at $85 each.
data Lot { site: Site, outlets: OrderId }

fn Lot.open() -> Lot {
  site = Site.open()
  (contractor, house_id) = (site.contractor, site.house.id)
  _ = contractor.send(
    Server.setup.rename_room(house_id, site.bedroom.id, Edit.of("Bedroom", "Office"))
  )
  for name in ["Den", "Garage"] { contractor.send(Server.setup.add_room(house_id, name)) }
  lot = Lot { site, outlets: site.order(site.kitchen, 2, "By the sink") }
  site.advance(lot.room("Garage"), to: :closed_walls)
  lot
}

fn Lot.room(self, name: Str) -> houses.Room {
  copy @site.foreman.send(Server.houses.one(@site.house.id)).rooms.filter(it => it.name == name)[0]
}

// Has Ann change an order's room, and returns its id there.
fn Lot.change(self, order: OrderId, to: Str) -> OrderId {
  room_id = copy @room(to).id
  @site.ann.send(Server.room_changes.change(order, room_id, "By the sink"))
  OrderId { ..order, room_id }
}

fn Lot.statement(self) -> List<Text> {
  @site.orders().map(it => "{it.room_name}, {it.placement}, {it.total}")
}

fn Lot.entries(self) -> Int {
  @site.foreman.send(Server.history.page(@site.house.id, none)).lines.size
}

test "an order can't go to a room at another stage, or to its own" {
  play(() => {
    lot = Lot.open()
    (before, entries) = (lot.site.orders(), lot.entries())
    for (name, why) in [
      ("Garage", "Garage is at “Closed walls”, and not “Open walls”. The order stays in Kitchen."),
      ("Kitchen", "That order is already in Kitchen."),
    ] {
      changing = Server.room_changes.change(lot.outlets, lot.room(name).id, "Retyped")
      expect lot.site.ann.send(changing) fails e and e.message == why
    }

    expect lot.site.orders() == before and lot.entries() == entries
  })
}

test "an extra that's no longer offered can change room, but not while it's ticked" {
  play(() => {
    lot = Lot.open()
    eli = lot.site.electrician()
    lot.site.contractor.send(Server.extras.set_offered(lot.site.outlet_id, false))
    eli.send(Server.wiring.set_wired(lot.outlets, true))
    expect lot.change(lot.outlets, to: "Den") fails e and e.message.contains("already been wired")

    eli.send(Server.wiring.set_wired(lot.outlets, false))
    _ = lot.change(lot.outlets, to: "Den")
    expect lot.room("Den").unwired == 2 and lot.statement() == ["Den, By the sink, 170.00"]
  })
}

test "only a house's buyers change an order's room, and only within that house" {
  play(() => {
    lot = Lot.open()
    site = lot.site
    changing = Server.room_changes.change(lot.outlets, lot.room("Den").id, "")
    for worker in [copy site.foreman, site.electrician(), copy site.contractor] {
      expect worker.send(changing) fails e and e.kind is :forbidden
    }

    next_door = new_house(site.contractor, "Lot 2")
    (bo, _) = invited("bo", :buyer, next_door.id)
    expect bo.send(changing) fails e and e.message == "We can't find that house."
    for room_id in [copy next_door.rooms[0].id, "no such room"] {
      expect site.ann.send(Server.room_changes.change(lot.outlets, room_id, "")) fails e
        and e.kind is :not_found
        and e.message == "We can't find that room."
    }

    expect lot.statement() == ["Kitchen, By the sink, 170.00"]
  })
}

test "an order can leave a room that's past its deadline, but can't go to one" {
  play(() => {
    lot = Lot.open()
    _ = lot.site.foreman.send(setting(lot.room("Den"), server_time() + 1m))
    in_den = lot.change(lot.outlets, to: "Den")
    move_clock(1m)
    in_office = lot.change(in_den, to: "Office")
    expect lot.change(in_office, to: "Den") fails e
      and e.message == "Den is past its deadline for orders. The order stays in Office."
    expect lot.statement() == ["Office, By the sink, 170.00"] and lot.site.waiting().is_empty()
  })
}

test "once a room has moved back, an order goes by that room's stage, and keeps its own" {
  play(() => {
    lot = Lot.open()
    order = lot.site.order(lot.room("Garage"), 1)
    lot.site.foreman.send(Server.stages.move_back(position(lot.room("Garage"), :closed_walls)))
    lot.site.advance(lot.room("Office"), to: :closed_walls)
    expect lot.change(order, to: "Office") fails e and e.kind is :invalid
    _ = lot.change(order, to: "Den")
    expect lot.site.orders().map(it => "{it.room_name} {it.stage.name} {it.unit_price}")
      == ["Kitchen open_walls 85.00", "Den closed_walls 160.00"]
  })
}

test "the next buyer isn't told who changed an order's room" with test_tabs {
  play(() => {
    lot = Lot.open()
    (site, _) = (lot.site, lot.change(lot.outlets, to: "Den"))
    leaving =
      Edit.of(Assignment { role: :buyer, house_id: site.house.id }, Assignment { role: :buyer })
    _ = site.contractor.send(Server.people.assign(id_of(site.contractor, "ann"), leaving))
    (cy, _) = invited("cy", :buyer, site.house.id)
    for (reader, author) in [(cy, "A previous buyer"), (copy site.foreman, "ann")] {
      expect reader.open_tab("/houses/{site.house.id}/history").texts(css(".event")).first()
        == "{author} changed 2 × Outlet, at $85 each, from Kitchen to Den."
    }
  })
}

// ## Old screens, races and crashes

test "a press on a screen that has the order in its old room is refused, and told where it is" {
  play(() => {
    lot = Lot.open()
    (site, as_shown) = (lot.site, lot.outlets)
    _ = lot.change(as_shown, to: "Office")
    why = "That order is now in Office, so nothing was changed."
    expect site.electrician().send(Server.wiring.set_wired(as_shown, true)) fails e
      and e.message == why
    expect site.ann.send(Server.orders.remove(as_shown)) fails e and e.message == why
    expect site.contractor.send(Server.orders.cancel(as_shown, "No.")) fails e and e.message == why
    expect lot.change(as_shown, to: "Den") fails e and e.message == why

    site.advance(site.kitchen, to: :closed_walls)
    expect site.advance(lot.room("Office"), to: :closed_walls) fails e
      and e.message.ends_with("waiting for 2.")
    site.contractor.send(Server.setup.remove_room(site.house.id, site.kitchen.id))
    expect site.wire(as_shown) fails e and e.message == why
  })
}

type Rival = change_to_office | tick | removal | closing_the_den

test "of a change of room and a rival press at the same moment, exactly one takes effect" {
  set_time_limit(2m)
  play(() => {
    lot = Lot.open()
    (site, den, office) = (lot.site, lot.room("Den"), lot.room("Office"))
    (al, eli) = (invited("al", :buyer, site.house.id).0, site.electrician())
    (rival, anns_turn, entries) = (each(Rival.all), each(0, 1), lot.entries())
    simulate(only: [], () => {
      replies = tasks.map_index(2, turn => {
        if turn == anns_turn {
          return site.ann.post_call(Server.room_changes.change(lot.outlets, den.id, ""))
        }

        match rival {
          :change_to_office => al.post_call(Server.room_changes.change(lot.outlets, office.id, ""))
          :tick => eli.post_call(Server.wiring.set_wired(lot.outlets, true))
          :removal => al.post_call(Server.orders.remove(lot.outlets))
          :closing_the_den =>
            site.foreman.post_call(Server.stages.advance(position(den, :open_walls)))
        }
      })

      expect replies.count(reply => reply.status() == 200) == 1 and lot.entries() == entries + 1
      expect site.orders().map(it => "{it.room_name} {it.total} {it.is_wired}").join("; ")
        == match rival {
          _ if replies[anns_turn].status() == 200 => "Den 170.00 false"
          :change_to_office => "Office 170.00 false"
          :tick => "Kitchen 170.00 true"
          :removal => ""
          :closing_the_den => "Kitchen 170.00 false"
        }
    })
  })
}

test "an order changes room once, with its entry, even if the server crashes or its disk fails" {
  set_time_limit(2m)
  play(() => {
    lot = Lot.open()
    (changing, entries) =
      (Server.room_changes.change(lot.outlets, lot.room("Den").id, "By the TV"), lot.entries())
    same_call = lot.site.ann.with_header("idempotency-key", "to-the-den")
    _ = simulate(() => same_call.post_call(changing))
    expect lot.site.orders().map(it => it.total) == [170]
    same_call.send(changing)
    expect lot.statement() == ["Den, By the TV, 170.00"] and lot.entries() == entries + 1
  })
}
