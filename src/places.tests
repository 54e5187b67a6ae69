// Presses from a screen that shows an order at a place that it no longer has.
import tasks
import test_tabs { css, in_row }
import server/scenarios { wait }
import ./helpers { after_mail, position }
import ./lots { Lots }
import ./main { play }
import ./site { as_shown }
import ./stages
import ./orders
import ./wiring
import ./room_changes

with scenarios

// Has Al change the outlets to the office, and back to the kitchen with this place.
fn retype(lots: Lots, placement: Str) {
  lots.change_outlets("Office", "By the sink")
  lots.change_outlets("Kitchen", placement)
}

test "a tick that was made offline doesn't land on a new place" with test_tabs {
  play(() => {
    lots = Lots.open()
    tab = lots.eli.open_tab("/wiring")
    tab.set_network(:offline)
    tab.click(in_row("By the sink", css("input")))
    retype(lots, "On the island")
    entries = lots.entries()
    wait(10s)
    tab.set_network(:ok)
    wait(8s)
    expect lots.room("Kitchen").unwired == 2 and lots.entries() == entries
    expect tab.screen().contains("That order's place is now “On the island”")
    expect not tab.is_checked(in_row("On the island", css("input")))
    closing = Server.stages.advance(position(lots.room("Kitchen"), :open_walls))
    expect lots.fay.send(closing) fails e and e.message.ends_with("waiting for 2.")

    tab.click(in_row("On the island", css("input")))
    lots.fay.send(closing)
  })
}

test "a removal, a change of room or a cancellation that's being confirmed doesn't land on one"
    with test_tabs {
  set_time_limit(2m)
  play(() => {
    lots = Lots.open()
    statement: Text = "/houses/{lots.lot_1}/statement"
    kitchen: Text = "/houses/{lots.lot_1}/rooms/{lots.room("Kitchen").id}"
    (person, screen, button, last_button) = each(
      (lots.ann, kitchen, "Remove", "Remove"),
      (lots.ann, statement, "Remove", "Remove"),
      (lots.ann, kitchen, "Change room for", "Change room"),
      (lots.contractor, statement, "Cancel", "Cancel the order"),
    )

    tab = person.open_tab(screen)
    tab.click("{button} 2 × Outlet")
    if button == "Change room for" { tab.type(css("dialog select"), "Den") }
    if button == "Cancel" { tab.type("Reason", "No room by the sink.") }

    // The screen behind the dialog misses the stay in the office, and then catches up.
    tab.set_network(:offline)
    retype(lots, "On the island")
    tab.set_network(:ok)
    (before, entries, since) = (lots.orders(), lots.entries(), after_mail())
    tab.click(css("dialog button", text: last_button))
    expect lots.orders() == before and lots.entries() == entries
    expect tab.screen().contains("That order's place is now “On the island”")
    wait(30s)
    expect since.outgoing_calls("MAIL").is_empty()
  })
}

type Press = tick | untick | removal | cancellation | change_to_den

fn press(lots: Lots, which: Press, seen: orders.ShownOrder) {
  match which {
    :tick => lots.eli.send(Server.wiring.set_wired(seen, true))
    :untick => lots.eli.send(Server.wiring.set_wired(seen, false))
    :removal => lots.ann.send(Server.orders.remove(seen))
    :cancellation => lots.contractor.send(Server.orders.cancel(seen, "No room by the sink."))
    :change_to_den => lots.ann.send(Server.room_changes.change(seen, lots.room("Den").id, ""))
  }
}

test "a press that has an old place is told the present one, and a neighbor nothing" {
  play(() => {
    lots = Lots.open()
    seen = as_shown(lots.orders()[0])
    (room, placement, news) = each(
      ("Kitchen", "On the island", "That order's place is now “On the island”"),
      ("Kitchen", "", "That order now has no place"),
      ("Den", "By the TV", "That order's place is now “By the TV”, and it's now in Den"),
      ("Den", "", "That order now has no place, and it's now in Den"),
    )

    lots.change_outlets("Office", "By the sink")
    lots.change_outlets(room, placement)
    if each(false, true) {
      lots.eli.send(Server.wiring.set_wired(as_shown(lots.orders()[0]), true))
    }

    (before, entries, since) = (lots.orders(), lots.entries(), after_mail())
    for which in Press.all {
      expect press(lots, which, seen) fails e and e.message == "{news}, so nothing was changed."
    }

    expect lots.bo.send(Server.orders.remove(seen)) fails e
      and e.message == "We can't find that house."
    wait(30s)
    expect lots.orders() == before and lots.entries() == entries
    expect since.outgoing_calls("MAIL").is_empty()
  })
}

test "a press goes through if the order is back in the same room, at the same place" {
  play(() => {
    lots = Lots.open()
    (seen, which) = (as_shown(lots.orders()[0]), each(Press.all))
    lots.change_outlets("Office", "Under the desk")
    lots.change_outlets("Kitchen", "By the sink")
    if which is :untick { press(lots, :tick, seen) }
    entries = lots.entries()
    press(lots, which, seen)
    expect lots.entries() == entries + 1
  })
}

test "a tick that races the order back to its room is refused, whichever comes first" {
  set_time_limit(2m)
  play(() => {
    lots = Lots.open()
    (seen, ticks_turn) = (as_shown(lots.orders()[0]), each(0, 1))
    lots.change_outlets("Office", "By the sink")
    coming_back =
      Server.room_changes.change(as_shown(lots.orders()[0]), seen.id.room_id, "On the island")
    simulate(only: [], () => {
      replies = tasks.map_index(2, turn => {
        if turn == ticks_turn {
          lots.eli.post_call(Server.wiring.set_wired(seen, true))
        } else {
          lots.al.post_call(coming_back)
        }
      })

      expect replies[ticks_turn].status() != 200
      expect lots.orders().map(it => "{it.placement} {it.is_wired}") == ["On the island false"]
    })
  })
}
