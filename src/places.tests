// Presses from a screen that shows an order at a place that it no longer has.
import test_tabs { css, in_row }
import server/scenarios { wait }
import ./lots { Lots }
import ./main { play }
import ./notices { after_mail }
import ./stages { position }

with scenarios

// Has Al change the outlets to the office, and back to the kitchen with this place.
fn retype(lots: Lots, placement: Str) {
  lots.change_outlets("Office", "By the sink")
  lots.change_outlets("Kitchen", placement)
}

test "a tick that was made offline doesn't land on a new place" with test_tabs {
  play(() => {
    lots = Lots.open()
    tab = lots.eli.open_tab("/wiring")
    tab.set_network(:offline)
    tab.click(in_row("By the sink", css("input")))
    retype(lots, "On the island")
    entries = lots.entries()
    wait(10s)
    tab.set_network(:ok)
    wait(8s)
    expect lots.room("Kitchen").unwired == 2 and lots.entries() == entries
    expect tab.screen().contains("That order's place is now “On the island”")
    expect not tab.is_checked(in_row("On the island", css("input")))
    closing = Server.stages.advance(position(lots.room("Kitchen"), :open_walls))
    expect lots.fay.send(closing) fails e and e.message.ends_with("waiting for 2.")

    tab.click(in_row("On the island", css("input")))
    lots.fay.send(closing)
  })
}

test "a removal, a change of room or a cancellation that's being confirmed doesn't land on one"
    with test_tabs {
  set_time_limit(2m)
  play(() => {
    lots = Lots.open()
    statement: Text = "/houses/{lots.lot_1}/statement"
    kitchen: Text = "/houses/{lots.lot_1}/rooms/{lots.room("Kitchen").id}"
    (person, screen, press, last_button) = each(
      (lots.ann, kitchen, "Remove", "Remove"),
      (lots.ann, statement, "Remove", "Remove"),
      (lots.ann, kitchen, "Change room for", "Change room"),
      (lots.contractor, statement, "Cancel", "Cancel the order"),
    )

    tab = person.open_tab(screen)
    tab.click("{press} 2 × Outlet")
    if press == "Change room for" { tab.type(css("dialog select"), "Den") }
    if press == "Cancel" { tab.type("Reason", "No room by the sink.") }

    // The screen behind the dialog misses the stay in the office, and then catches up.
    tab.set_network(:offline)
    retype(lots, "On the island")
    tab.set_network(:ok)
    (before, entries, since) = (lots.orders(), lots.entries(), after_mail())
    tab.click(css("dialog button", text: last_button))
    expect lots.orders() == before and lots.entries() == entries
    expect tab.screen().contains("That order's place is now “On the island”")
    wait(30s)
    expect since.outgoing_calls("MAIL").is_empty()
  })
}
