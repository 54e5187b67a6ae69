// What goes beside orders, wherever they're listed.
import widgets/dialog
import ../../src/access { Action }
import ../../src/orders { Order, ShownOrder }
import ./parts { counted, dollars }
import ./reason_dialog { ReasonDialog }

pub fn as_shown(order: Order) -> ShownOrder {
  ShownOrder { id: order.id, placement: order.placement }
}

pub fn order_title(order: Order) -> Text { counted(order.quantity, order.name) }

pub view OrderStatus(order: Order) {
  if order.is_wired {
    <span class="status success">"Wired"</span>
  } else {
    <span class="status warning">"To be wired"</span>
  }
}

pub view OrderTotals(accepted: List<Order>) {
  live total = accepted.sum(order => order.total)
  live wired = accepted.filter(order => order.is_wired).sum(order => order.total)

  <dl class="stats">
    <div><dt>"Total"</dt><dd>{dollars(@total)}</dd></div>
    <div><dt>"Wired"</dt><dd>{dollars(@wired)}</dd></div>
    <div><dt>"To be wired"</dt><dd>{dollars(@total - @wired)}</dd></div>
  </dl>
}

// What a buyer can do with an order until it's wired.
pub view BuyerButtons(order: Order, may: List<Action>, on.change_room) {
  <span class="buttons">
    if may.has(:change_room) {
      <button
        class="small screen-only"
        aria-label="Change room for {order_title(order)}"
        on.click={on.change_room()}
      >
        "Change room"
      </button>
    }
    if may.has(:order_extras) { <RemoveButton order={order}/> }
  </span>
}

view RemoveButton(order: Order) {
  action remove() {
    skip if running

    seen = as_shown(order)  // The row may get another place while they read the question.
    question = "Remove {order_title(order)}?"
    detail = "{dollars(order.total)} comes off your total. If you add it again, you'll pay that day's price."
    if await dialog.confirm(
      question,
      detail,
      accept: "Remove",
      decline: "Keep it",
      is_destructive: true,
    ) {
      await Server.orders.remove(seen)
    }
  }

  <button class="small screen-only" aria-label="Remove {order_title(order)}" on.click={remove()}>
    "Remove"
  </button>
}

pub view CancelDialog(order: Order, on.close) {
  <ReasonDialog
    label="Cancel an order"
    question="Cancel {order_title(order)} in {order.room_name}?"
    keep="Keep it"
    submit="Cancel the order"
    on.send={await Server.orders.cancel(as_shown(order), value)}
    on.close={on.close()}
  >
    "{dollars(order.total)} comes off the statement. The buyers are mailed your reason, and can read it in their house's history."
  </ReasonDialog>
}
