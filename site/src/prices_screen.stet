// The price list. Everyone can read it, and the contractor can change it.
import icons { Icon }
import extra/data_table
import widgets/menus
import ../../share/pricing { Stage }
import ../../src/extras { Listing }
import ./extra_forms { EditExtraDialog, NewExtraDialog }
import ./layout { Shell }
import ./parts { dollars, Empty, ExtraTitle }
import ../../src/account

view PricesScreen() at "/prices" in Shell {
  live me = await Server.account.profile()
  live listings = await Server.extras.list()
  live may_edit = @me.may.has(:set_prices)
  var is_adding = false

  <title>"Price list"</title>
  <header>
    <hgroup>
      <h1>"Price list"</h1>
      <p>"Each price is for one, installed. An order keeps the price at which it was accepted."</p>
    </hgroup>
    if @may_edit {
      <button class="primary" on.click={@is_adding = true}>
        <Icon name={icons.plus}/>
        "New extra"
      </button>
    }
  </header>
  if @listings.is_empty() {
    <Empty icon={icons.tags} title="There are no extras yet">
      if @may_edit {
        <p>"Add your own, or begin with the usual ones and adjust their prices."</p>
        <button on.click={await Server.extras.add_common()}>"Start with common extras"</button>
      }
    </Empty>
  } else {
    <PriceTable listings={@listings} may_edit={@may_edit}/>
  }
  if @is_adding { <NewExtraDialog on.close={@is_adding = false}/> }
}

fn price_field(stage: Stage) -> Text { "details.prices.{stage.name}" }

fn columns(may_edit: Bool) -> List<data_table.Column> {
  var all: List<data_table.Column> = [
    data_table.column("details.name", "Extra", cell_class: "wrap"),
  ]
  for stage in Stage.all { all.push(data_table.column(price_field(stage), stage.label)) }

  if may_edit { all.push(data_table.actions_column("Actions")) }
  all
}

view PriceTable(listings: List<Listing>, may_edit: Bool) {
  live table = data_table.table(listings, it => it.id, columns(may_edit), is_paged: false)
  var edited_id: Text? = none

  <data_table.Table table={@table} label="Price list">
    view cell(listing, field) {
      details = listing.details
      if Stage.all.first_where(stage => price_field(stage) == field) is some(stage) {
        <span class.muted={not listing.is_offered}>{dollars(details.prices.at(stage))}</span>
      } else if field == "actions" {
        <ListingMenu listing={listing} on.edit={@edited_id = listing.id}/>
      } else {
        <ExtraTitle category={details.category} name={details.name} note={details.description}>
          if not listing.is_offered { <span class="badge">"Not offered"</span> }
        </ExtraTitle>
      }
    }
  </data_table.Table>
  if listings.first_where(it => it.id == @edited_id) is some(listing) {
    <EditExtraDialog listing={listing} key={listing.id} on.close={@edited_id = none}/>
  }
}

view ListingMenu(listing: Listing, on.edit) {
  <menus.Menu class="ghost icon" aria-label="Change {listing.details.name}">
    view label() { <Icon name={icons.ellipsis}/> }
    <menus.MenuItem on.click={on.edit()}>"Edit"</menus.MenuItem>
    <menus.MenuItem on.click={Server.extras.set_offered(listing.id, not listing.is_offered)}>
      if listing.is_offered { "Stop offering" } else { "Offer again" }
    </menus.MenuItem>
  </menus.Menu>
}
