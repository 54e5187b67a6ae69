// The extras on offer for a room, with today's price beside the prices for waiting.
import icons { Icon }
import extra/data_table
import ../../share/pricing { Stage, Usd }
import ../../src/houses { Room }
import ../../src/ordering { Offer }
import ./deadline
import ./order_dialog { OrderDialog }
import ./parts { dollars, ExtraTitle, once }

fn columns(stage: Stage, may_order: Bool, verb: Str) -> List<data_table.Column> {
  var all: List<data_table.Column> = [
    data_table.column("quote.name", "Extra", cell_class: "wrap"),
    data_table.column("quote.unit_price", "Today"),
  ]

  for later in stage.later() {
    all.push(data_table.column("prices.{later.name}", once(later)))
  }

  if may_order { all.push(data_table.actions_column(verb, width: 128)) }
  all
}

pub view OfferTable(room: Room, offers: List<Offer>, may_order: Bool) {
  live timer = deadline.countdown(room.deadline)
  live verb = if @timer.has_passed { "Request" } else { "Add" }
  live table = data_table.table(
    offers,
    it => it.quote.extra_id,
    columns(room.stage, may_order, @verb),
    is_paged: false,
  )
  var chosen: Offer? = none

  if may_order and @timer.has_passed {
    <p class="alert warning">
      "Orders for this room have closed. You can still make a request, which the foreman may accept or decline."
    </p>
  }
  <data_table.Table
    table={@table}
    label="Extras"
    empty="The contractor hasn't listed any extras yet."
  >
    view cell(offer, field) {
      quote = offer.quote
      if Stage.all.first_where(stage => field == "prices.{stage.name}") is some(later) {
        <LaterPrice today={quote.unit_price} later={offer.prices.at(later)}/>
      } else if field == "quote.unit_price" {
        <strong class="today">{dollars(quote.unit_price)}</strong>
      } else if field == "actions" {
        <button aria-label="{@verb} {quote.name}" on.click={@chosen = offer}>
          <Icon name={if @timer.has_passed { icons.hand } else { icons.plus }}/>
          {@verb}
        </button>
      } else {
        <ExtraTitle category={offer.category} name={quote.name} note={quote.description}/>
      }
    }
  </data_table.Table>
  if @chosen is some(chosen) {
    <OrderDialog
      room={room}
      offer={chosen}
      latest={offers.first_where(it => it.quote.extra_id == chosen.quote.extra_id)}
      is_late={@timer.has_passed}
      on.renew={@chosen = value}
      on.close={@chosen = none}
    />
  }
}

view LaterPrice(today: Usd, later: Usd) {
  <span class="later">
    <span>{dollars(later)}</span>
    <small class="muted">
      if later > today {
        "{dollars(later - today)} more"
      } else if later < today {
        "{dollars(today - later)} less"
      } else {
        "no change"
      }
    </small>
  </span>
}
