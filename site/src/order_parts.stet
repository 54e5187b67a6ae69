// What goes beside orders, wherever they're listed.
import widgets/dialog
import ../../src/access { Action }
import ../../src/orders { Order, ShownOrder }
import ./parts { dollars, Field }

pub fn as_shown(order: Order) -> ShownOrder {
  ShownOrder { id: order.id, placement: order.placement }
}

pub view OrderStatus(order: Order) {
  if order.is_wired {
    <span class="status success">"Wired"</span>
  } else {
    <span class="status warning">"To be wired"</span>
  }
}

pub view OrderTotals(accepted: List<Order>) {
  live total = accepted.sum(order => order.total)
  live wired = accepted.filter(order => order.is_wired).sum(order => order.total)

  <dl class="stats">
    <div><dt>"Total"</dt><dd>{dollars(@total)}</dd></div>
    <div><dt>"Wired"</dt><dd>{dollars(@wired)}</dd></div>
    <div><dt>"To be wired"</dt><dd>{dollars(@total - @wired)}</dd></div>
  </dl>
}

// What a buyer can do with an order until it's wired.
pub view BuyerButtons(order: Order, may: List<Action>, on.change_room) {
  <span class="buttons">
    if may.has(:change_room) {
      <button
        class="small screen-only"
        aria-label="Change room for {order.quantity} × {order.name}"
        on.click={on.change_room()}
      >
        "Change room"
      </button>
    }
    if may.has(:order_extras) { <RemoveButton order={order}/> }
  </span>
}

view RemoveButton(order: Order) {
  action remove() {
    skip if running

    seen = as_shown(order)  // The row may get another place while they read the question.
    question = "Remove {order.quantity} × {order.name}?"
    detail = "{dollars(order.total)} comes off your total. If you add it again, you'll pay that day's price."
    if await dialog.confirm(
      question,
      detail,
      accept: "Remove",
      decline: "Keep it",
      is_destructive: true,
    ) {
      await Server.orders.remove(seen)
    }
  }

  <button
    class="small screen-only"
    aria-label="Remove {order.quantity} × {order.name}"
    on.click={remove()}
  >
    "Remove"
  </button>
}

pub view CancelDialog(order: Order, on.close) {
  <dialog.Dialog aria-label="Cancel an order" on.close={on.close()}>
    <form
      on.submit={
        await Server.orders.cancel(as_shown(order), form)
        await on.close()
      }
    >
      <h2>"Cancel {order.quantity} × {order.name} in {order.room_name}?"</h2>
      <p class="muted">
        "{dollars(order.total)} comes off the statement. The buyers are mailed your reason, and can read it in their house's history."
      </p>
      <Field label="Reason" name="reason" required autocomplete="off" autofocus/>
      <footer>
        <button type="button" on.click={on.close()}>"Keep it"</button>
        <button class="danger">"Cancel the order"</button>
      </footer>
    </form>
  </dialog.Dialog>
}
