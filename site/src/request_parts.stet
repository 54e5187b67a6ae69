// What goes beside waiting requests, wherever they're listed.
import widgets/dialog
import ../../src/houses { House, Room }
import ../../src/requests { Request }
import ./parts { counted, dollars }
import ./reason_dialog { ReasonDialog }

pub fn request_title(request: Request) -> Text { counted(request.quantity, request.name) }

pub view WithdrawButton(request: Request) {
  action withdraw() {
    skip if running

    question = "Withdraw the request for {request_title(request)}?"
    if await dialog.confirm(
      question,
      accept: "Withdraw",
      decline: "Keep it",
      is_destructive: true,
    ) {
      await Server.requests.withdraw(request.id)
    }
  }

  <button
    class="ghost small screen-only"
    aria-label="Withdraw {request_title(request)}"
    on.click={withdraw()}
  >
    "Withdraw"
  </button>
}

// The foreman's two answers.
pub view AnswerButtons(request: Request, on.decline) {
  live what = "{request_title(request)} in {request.room_name}"

  action accept() {
    skip if running

    detail = "It becomes an order for {dollars(request.total)}, which has to be wired before the room moves on."
    if await dialog.confirm("Accept {@what}?", detail, accept: "Accept") {
      _ = await Server.requests.accept(request.id)
    }
  }

  <span class="answers screen-only">
    <button class="small" aria-label="Accept {@what}" on.click={accept()}>"Accept"</button>
    <button class="ghost small" aria-label="Decline {@what}" on.click={on.decline()}>
      "Decline"
    </button>
  </span>
}

pub view DeclineDialog(request: Request, on.close) {
  <ReasonDialog
    label="Decline a request"
    question="Decline {request_title(request)} in {request.room_name}?"
    keep="Keep it waiting"
    submit="Decline the request"
    on.send={await Server.requests.decline(request.id, value)}
    on.close={on.close()}
  >
    "The buyers of {request.house_name} will be told your reason."
  </ReasonDialog>
}

// Whose requests a press will lapse: a room's for a move, and a house's for a handover.
pub type Lapsing = in_room(Room) | in_house(House)

// Asks the foreman about a move or a handover, and says how many requests it will lapse. They're
// asked again only if that count has risen by the time that they answer.
pub fn confirm_lapsing(lapsing: Lapsing, question: Str, detail: Str, accept: Str) -> Bool {
  var told = match lapsing {
    :in_room(room) => room.requests
    :in_house(house) => house.rooms.sum(it => it.requests)
  }

  loop {
    count = told.with_noun("waiting request", "waiting requests")
    warning: Text = if told > 0 { "{count} will lapse. {detail}" } else { detail }
    if not await dialog.confirm(question, warning, accept: accept) { return false }

    waiting = await count_again(lapsing)
    if waiting <= told { return true }
    told = waiting
  }
}

// This asks the server, since the screen may be behind.
fn count_again(lapsing: Lapsing) -> Int {
  rooms = match lapsing {
    :in_room(room) => (await Server.houses.one(room.house_id)).rooms.filter(it => it.id == room.id)
    :in_house(house) => (await Server.houses.one(house.id)).rooms
  }

  rooms.sum(it => it.requests)
}
