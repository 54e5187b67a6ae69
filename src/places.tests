// Presses from a screen that shows an order at a place that it no longer has.
import tasks
import test_tabs { css, in_row }
import server/scenarios { wait }
import ./helpers { after_mail, position }
import ./main { play }
import ./site { Site }
import ./stages
import ./orders { ShownOrder }
import ./houses { Room }
import ./wiring
import ./room_changes

with scenarios

// Al changes the outlets to the office, and on to this room with this place. Returns them as
// they're shown there.
fn retype(site: Site, outlets: ShownOrder, room: Room, placement: Str) -> ShownOrder {
  al = site.add_partner()
  in_office = site.change_room(outlets, to: site.office, buyer: al)
  site.change_room(in_office, to: room, placement: placement, buyer: al)
}

test "a tick that was made offline doesn't land on a new place" with test_tabs {
  play(() => {
    (site, outlets) = Site.with_outlets()
    tab = site.electrician.open_tab("/wiring")
    tab.set_network(:offline)
    tab.click(in_row("By the sink", css("input")))
    _ = retype(site, outlets, site.kitchen, "On the island")
    entries = site.entries()
    wait(10s)
    tab.set_network(:ok)
    wait(8s)
    expect site.room("Kitchen").unwired == 2 and site.entries() == entries
    expect tab.screen().contains("That order's place is now “On the island”")
    expect not tab.is_checked(in_row("On the island", css("input")))
    closing = Server.stages.advance(position(site.kitchen, :open_walls))
    expect site.foreman.send(closing) fails e and e.message.ends_with("waiting for 2.")

    tab.click(in_row("On the island", css("input")))
    site.foreman.send(closing)
  })
}

test "a removal, a change of room or a cancellation that's being confirmed doesn't land on one"
    with test_tabs {
  set_time_limit(2m)
  play(() => {
    (site, outlets) = Site.with_outlets()
    statement: Text = "/houses/{site.house.id}/statement"
    kitchen: Text = "/houses/{site.house.id}/rooms/{site.kitchen.id}"
    (person, screen, button, last_button) = each(
      (site.ann, kitchen, "Remove", "Remove"),
      (site.ann, statement, "Remove", "Remove"),
      (site.ann, kitchen, "Change room for", "Change room"),
      (site.contractor, statement, "Cancel", "Cancel the order"),
    )

    tab = person.open_tab(screen)
    tab.click("{button} 2 × Outlet")
    if button == "Change room for" { tab.type(css("dialog select"), "Den") }
    if button == "Cancel" { tab.type("Reason", "No room by the sink.") }

    // The screen behind the dialog misses the stay in the office, and then catches up.
    tab.set_network(:offline)
    _ = retype(site, outlets, site.kitchen, "On the island")
    tab.set_network(:ok)
    (before, entries, since) = (site.orders(), site.entries(), after_mail())
    tab.click(css("dialog button", text: last_button))
    expect site.orders() == before and site.entries() == entries
    expect tab.screen().contains("That order's place is now “On the island”")
    wait(30s)
    expect since.outgoing_calls("MAIL").is_empty()
  })
}

type Press = tick | untick | removal | cancellation | change_to_den

fn press(site: Site, which: Press, seen: ShownOrder) {
  match which {
    :tick => site.electrician.send(Server.wiring.set_wired(seen, true))
    :untick => site.electrician.send(Server.wiring.set_wired(seen, false))
    :removal => site.ann.send(Server.orders.remove(seen))
    :cancellation => site.contractor.send(Server.orders.cancel(seen, "No room by the sink."))
    :change_to_den => site.ann.send(Server.room_changes.change(seen, site.den.id, ""))
  }
}

test "a press that has an old place is told the present one, and a neighbor nothing" {
  play(() => {
    (site, outlets) = Site.with_outlets()
    (bo, _) = site.add_neighbor()
    (room, placement, news) = each(
      (site.kitchen, "On the island", "That order's place is now “On the island”"),
      (site.kitchen, "", "That order now has no place"),
      (site.den, "By the TV", "That order's place is now “By the TV”, and it's now in Den"),
      (site.den, "", "That order now has no place, and it's now in Den"),
    )

    retyped = retype(site, outlets, room, placement)
    if each(false, true) { press(site, :tick, retyped) }

    (before, entries, since) = (site.orders(), site.entries(), after_mail())
    for which in Press.all {
      expect press(site, which, outlets) fails e and e.message == "{news}, so nothing was changed."
    }

    expect bo.send(Server.orders.remove(outlets)) fails e
      and e.message == "We can't find that house."
    wait(30s)
    expect site.orders() == before and site.entries() == entries
    expect since.outgoing_calls("MAIL").is_empty()
  })
}

test "a press goes through if the order is back in the same room, at the same place" {
  play(() => {
    (site, outlets) = Site.with_outlets()
    (al, which) = (site.add_partner(), each(Press.all))
    in_office = site.change_room(outlets, to: site.office, placement: "Under the desk", buyer: al)
    _ = site.change_room(in_office, to: site.kitchen, placement: "By the sink", buyer: al)
    if which is :untick { press(site, :tick, outlets) }
    entries = site.entries()
    press(site, which, outlets)
    expect site.entries() == entries + 1
  })
}

test "a tick that races the order back to its room is refused, whichever comes first" {
  set_time_limit(2m)
  play(() => {
    (site, outlets) = Site.with_outlets()
    (al, ticks_turn) = (site.add_partner(), each(0, 1))
    in_office = site.change_room(outlets, to: site.office, buyer: al)
    coming_back = Server.room_changes.change(in_office, site.kitchen.id, "On the island")
    simulate(only: [], () => {
      replies = tasks.map_index(2, turn => {
        if turn == ticks_turn {
          site.electrician.post_call(Server.wiring.set_wired(outlets, true))
        } else {
          al.post_call(coming_back)
        }
      })

      expect replies[ticks_turn].status() != 200
      expect site.orders().map(it => "{it.placement} {it.is_wired}") == ["On the island false"]
    })
  })
}
