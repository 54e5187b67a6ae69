// The dialog in which a buyer orders an extra, or asks for one after its room's deadline.
import calls { Seen }
import widgets/dialog
import widgets/toasts
import ../../share/pricing { Usd }
import ../../src/houses { Room }
import ../../src/ordering { Offer }
import ../../src/requests
import ../../src/state { Note, Quantity }
import ./parts { dollars, ExtraTitle, Field, once }

// The dialog keeps the quote that it opened with, so that today's price never changes under the
// buyer's finger. If the `latest` one differs, it says so, and waits for them to agree to that. The
// prices for waiting aren't agreed to, so those are always the latest.
pub view OrderDialog(
  room: Room,
  offer: Offer,
  latest: Offer?,
  is_late: Bool,
  on.renew: Offer,
  on.close,
) {
  live quote = offer.quote
  live is_current = latest?.quote == @quote
  var quantity: Quantity? = 1

  // Only the buyer turns an order into a request, or a request into an order.
  var is_request = is_late
  live title = if @is_request { "Late request for {room.name}" } else { "Add to {room.name}" }

  fn send(how_many: Quantity, placement: Note) {
    // allow(unchecked-edit): No refresh changes this quote, as the comment above explains.
    seen = Seen.of(@quote)
    if @is_request {
      _ = await Server.requests.ask(seen, how_many, placement)
      toasts.show("Your request is waiting for the foreman. Nothing has been ordered yet.")
    } else {
      _ = await Server.ordering.place(seen, how_many, placement)
      toasts.show("Your order is accepted, and its price is locked in.", kind: :success)
    }
  }

  <dialog.Dialog aria-label={@title} on.close={on.close()}>
    <form
      on.submit={
        // allow(unchecked-edit): This adds an order or a request, and replaces nothing.
        await send(form)
        await on.close()
      }
    >
      <h2>{@title}</h2>
      if @is_request {
        <p class="muted">
          "This is only a request. It isn't ordered, and costs nothing, unless the foreman accepts it."
        </p>
      }
      <ExtraTitle category={offer.category} name={@quote.name} note={@quote.description}/>
      <div class="fields">
        <Field
          label="How many"
          name="how_many"
          type="number"
          min="1"
          value={edit @quantity}
          required
        />
        <Field
          label="Where in the room"
          name="placement"
          placeholder="Left of the window"
          autocomplete="off"
          autofocus
        />
      </div>
      if not @is_current {
        <OutOfDate room={room} latest={latest} on.renew={on.renew(value)}/>
      } else if @is_request != is_late {
        <DeadlineChanged room={room} is_late={is_late} on.switch={@is_request = is_late}/>
      } else if latest is some(listed) and @quantity is some(quantity) {
        <Comparison offer={listed} quantity={quantity}/>
      }
      <footer>
        <button type="button" on.click={on.close()}>"Cancel"</button>
        <button class="primary" disabled={not @is_current or @is_request != is_late}>
          if @is_request { "Send request" } else { "Place order" }
        </button>
      </footer>
    </form>
  </dialog.Dialog>
}

view Comparison(offer: Offer, quantity: Quantity) {
  <dl>
    <div class="today">
      <dt>"Today"</dt>
      <dd>{dollars(Usd(offer.quote.unit_price) * quantity)}</dd>
    </div>
    for later in offer.quote.stage.later() {
      <div>
        <dt>{once(later)}</dt>
        <dd>{dollars(Usd(offer.prices.at(later)) * quantity)}</dd>
      </div>
    }
  </dl>
}

view OutOfDate(room: Room, latest: Offer?, on.renew: Offer) {
  <div class="alert warning" role="alert">
    <div class="stack">
      if latest is some(offer) {
        <p>
          "This has changed since you opened it. {room.name} is at “{offer.quote.stage.label}”, and {offer.quote.name} is {dollars(offer.quote.unit_price)} each."
        </p>
        <button type="button" on.click={on.renew(offer)}>"Continue at this price"</button>
      } else {
        <p>"The contractor no longer offers this extra."</p>
      }
    </div>
  </div>
}

view DeadlineChanged(room: Room, is_late: Bool, on.switch) {
  <div class="alert warning" role="alert">
    <div class="stack">
      if is_late {
        <p>
          "Orders for {room.name} have closed since you opened this. You can still ask the foreman."
        </p>
        <button type="button" on.click={on.switch()}>"Make a request instead"</button>
      } else {
        <p>"{room.name} is taking orders again, so there's no need to ask."</p>
        <button type="button" on.click={on.switch()}>"Order instead"</button>
      }
    </div>
  </div>
}
