// What happens between people: presses at the same moment, lost replies, crashes and restarts.
import calls { Seen }
import tasks
import test_tabs { css }
import server/scenarios { kill, start, wait }
import ./helpers { invited, position }
import ./history
import ./main { play }
import ./ordering
import ./orders
import ../share/pricing { Stage }
import ./site { Site }
import ./stages
import ./wiring

with scenarios

test "of an order and a closing at the same moment, exactly one goes through" {
  play(() => {
    site = Site.open()
    placing = Server.ordering.place(Seen.of(site.quote(site.kitchen)), 1, "")
    closing = Server.stages.advance(position(site.kitchen, :open_walls))
    order_turn = each(0, 1)
    simulate(only: [], () => {
      replies = tasks.map_index(2, turn => {
        if turn == order_turn {
          site.ann.post_call(placing)
        } else {
          site.foreman.post_call(closing)
        }
      })

      expect replies.count(reply => reply.status() == 200) == 1
      kitchen = site.room("Kitchen")
      is_ordered = replies[order_turn].status() == 200
      expect (kitchen.stage, kitchen.unwired)
        == if is_ordered { (Stage.open_walls, 1) } else { (Stage.closed_walls, 0) }
    })
  })
}

test "of a removal and a tick at the same moment, exactly one goes through" {
  play(() => {
    site = Site.open()
    order = site.order(site.kitchen, 1)
    (removing, ticking) = (Server.orders.remove(order), Server.wiring.set_wired(order, true))
    tick_turn = each(0, 1)
    simulate(only: [], () => {
      replies = tasks.map_index(2, turn => {
        if turn == tick_turn {
          site.foreman.post_call(ticking)
        } else {
          site.ann.post_call(removing)
        }
      })

      expect replies.count(reply => reply.status() == 200) == 1
      is_ticked = replies[tick_turn].status() == 200
      expect site.orders().map(it => it.is_wired) == if is_ticked { [true] } else { [] }
    })
  })
}

test "two foremen who press at the same moment move a room one stage" {
  play(() => {
    site = Site.open()
    foremen = [copy site.foreman, invited("gus", :foreman).0]
    closing = Server.stages.advance(position(site.kitchen, :open_walls))
    simulate(only: [], () => {
      replies = tasks.map_index(2, turn => foremen[turn].post_call(closing))
      expect replies.count(reply => reply.status() == 200) == 1
      expect site.room("Kitchen").stage is :closed_walls
    })
  })
}

test "a foreman who confirms after an order has come in is told why the room stays" with test_tabs {
  play(() => {
    site = Site.open()
    tab = site.foreman.open_tab("/houses/{site.house.id}/work")
    tab.click("Close the walls in Kitchen")
    _ = site.order(site.kitchen, 2)
    tab.click(css("dialog button", text: "Close the walls"))
    expect tab.has_text(css("body"), "Kitchen can't move on until its extras are wired.")
    expect site.room("Kitchen").stage is :open_walls
  })
}

test "if an extra is wired while its buyer is being asked about removing it, they're told"
    with test_tabs {
  play(() => {
    site = Site.open()
    order = site.order(site.kitchen, 2)
    tab = site.ann.open_tab(
      "/houses/{site.house.id}/{each("statement", "rooms/{order.id.room_id}")}"
    )
    tab.click("Remove 2 × Outlet")
    site.wire(order)
    wait(15s)
    expect tab.has_text(css("body"), "This page changed before you could answer")
    expect tab.texts(css(".status")) == ["Wired"] and tab.count(css("dialog button")) == 0
  })
}

test "a tick on an order that has just been removed is taken back, with the reason" with test_tabs {
  play(() => {
    site = Site.open()
    order = site.order(site.kitchen, 2)
    tab = site.electrician.open_tab("/wiring")
    tab.set_network(:late_request(2s))
    tab.click(css("article input"))
    site.ann.send(Server.orders.remove(order))
    wait(3s)
    expect tab.has_text(css("body"), "That order has been removed.")
  })
}

test "an order is placed once, whatever the network does" with test_tabs {
  play(() => {
    site = Site.open()
    tab = site.ann.open_tab("/houses/{site.house.id}/rooms/{site.kitchen.id}")
    tab.click("Add Outlet")
    tab.set_network(each(:lost_request(1), :lost_reply(1), :repeat(5s)))
    tab.click("Place order")
    wait(45s)
    expect site.orders().size == 1 and not tab.is_visible("Place order")
  })
}

test "an order is saved once, with its history, even if the server crashes or its disk fails" {
  set_time_limit(2m)
  play(() => {
    site = Site.open()
    placing = Server.ordering.place(Seen.of(site.quote(site.kitchen)), 2, "")
    same_call = site.ann.with_header("idempotency-key", "first-order")
    _ = simulate(() => same_call.post_call(placing))
    _ = same_call.send(placing)
    expect site.orders().map(it => it.total) == [170]
    expect site.ann.send(Server.history.page(site.house.id, none)).lines.size == 1
  })
}

test "after a restart, orders keep their prices and still hold their room up" {
  play(() => {
    site = Site.open()
    site.wire(site.order(site.kitchen, 1))
    site.advance(site.kitchen, to: :closed_walls)
    _ = site.order(site.kitchen, 1)
    site.raise_prices()
    kill()
    start([])
    expect site.orders().map(it => (it.total, it.is_wired)) == [(85, true), (165, false)]
    expect site.foreman.send(Server.stages.advance(position(site.kitchen, :closed_walls))) fails e
      and e.message.ends_with("waiting for 1.")
  })
}
