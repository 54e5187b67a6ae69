// What goes beside an order, wherever it's listed.
import widgets/dialog
import ../../src/orders { Order }
import ./parts { dollars }

pub view OrderStatus(order: Order) {
  if order.is_wired {
    <span class="status success">"Wired"</span>
  } else {
    <span class="status warning">"To be wired"</span>
  }
}

pub view RemoveButton(order: Order) {
  action remove() {
    skip if running

    question = "Remove {order.quantity} × {order.name}?"
    detail = "{dollars(order.total)} comes off your total. If you add it again, you'll pay that day's price."
    if await dialog.confirm(
      question,
      detail,
      accept: "Remove",
      decline: "Keep it",
      is_destructive: true,
    ) {
      await Server.orders.remove(order.id)
    }
  }

  <button
    class="ghost small"
    aria-label="Remove {order.quantity} × {order.name}"
    on.click={remove()}
  >
    "Remove"
  </button>
}
