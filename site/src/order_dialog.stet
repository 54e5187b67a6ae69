// The dialog in which a buyer orders an extra.
import calls { Seen }
import widgets/dialog
import widgets/toasts
import ../../share/pricing { Usd }
import ../../src/houses { Room }
import ../../src/ordering { Offer }
import ../../src/state { Quantity }
import ./parts { dollars, ExtraTitle, Field, once }

// The dialog keeps the quote that it opened with, so that today's price never changes under the
// buyer's finger. If the `latest` one differs, it says so, and waits for them to agree to that. The
// prices for waiting aren't agreed to, so those are always the latest.
pub view OrderDialog(room: Room, offer: Offer, latest: Offer?, on.renew: Offer, on.close) {
  live quote = offer.quote
  live is_current = latest?.quote == @quote
  var quantity: Quantity? = 1

  <dialog.Dialog aria-label="Add to {room.name}" on.close={on.close()}>
    <form
      on.submit={
        // allow(unchecked-edit): No refresh changes this quote, as the comment above explains.
        _ = await Server.ordering.place(Seen.of(@quote), form)
        toasts.show("Your order is accepted, and its price is locked in.", kind: :success)
        await on.close()
      }
    >
      <h2>"Add to {room.name}"</h2>
      <ExtraTitle category={offer.category} name={@quote.name} note={@quote.description}/>
      <div class="fields">
        <Field
          label="How many"
          name="quantity"
          type="number"
          min="1"
          value={edit @quantity}
          required
        />
        <Field
          label="Where in the room"
          name="placement"
          placeholder="Left of the window"
          autocomplete="off"
          autofocus
        />
      </div>
      if not @is_current {
        <OutOfDate room={room} latest={latest} on.renew={on.renew(value)}/>
      } else if latest is some(listed) and @quantity is some(quantity) {
        <Comparison offer={listed} quantity={quantity}/>
      }
      <footer>
        <button type="button" on.click={on.close()}>"Cancel"</button>
        <button class="primary" disabled={not @is_current}>"Place order"</button>
      </footer>
    </form>
  </dialog.Dialog>
}

view Comparison(offer: Offer, quantity: Quantity) {
  <dl>
    <div class="today">
      <dt>"Today"</dt>
      <dd>{dollars(Usd(offer.quote.unit_price) * quantity)}</dd>
    </div>
    for later in offer.quote.stage.later() {
      <div>
        <dt>{once(later)}</dt>
        <dd>{dollars(Usd(offer.prices.at(later)) * quantity)}</dd>
      </div>
    }
  </dl>
}

view OutOfDate(room: Room, latest: Offer?, on.renew: Offer) {
  <div class="alert warning" role="alert">
    <div class="stack">
      if latest is some(offer) {
        <p>
          "This has changed since you opened it. {room.name} is at “{offer.quote.stage.label}”, and {offer.quote.name} is {dollars(offer.quote.unit_price)} each."
        </p>
        <button type="button" on.click={on.renew(offer)}>"Continue at this price"</button>
      } else {
        <p>"The contractor no longer offers this extra."</p>
      }
    </div>
  </div>
}
