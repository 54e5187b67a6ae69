// What goes beside waiting requests, wherever they're listed.
import widgets/dialog
import ../../src/requests { Request }

pub view WithdrawButton(request: Request) {
  action withdraw() {
    skip if running

    question = "Withdraw the request for {request.quantity} × {request.name}?"
    if await dialog.confirm(
      question,
      accept: "Withdraw",
      decline: "Keep it",
      is_destructive: true,
    ) {
      await Server.requests.withdraw(request.id)
    }
  }

  <button
    class="ghost small screen-only"
    aria-label="Withdraw {request.quantity} × {request.name}"
    on.click={withdraw()}
  >
    "Withdraw"
  </button>
}
