// The dialogs in which the contractor adds an extra to the price list, or edits one.
import editing { Draft }
import widgets/dialog
import ../../share/pricing { Stage }
import ../../src/extras { Details, Listing }
import ../../src/state { Category }
import ./parts { DialogButtons, Field }

pub view NewExtraDialog(on.close) {
  var draft = Draft<Details>.blank().preset((edit new) => new.category.set(:power))

  <dialog.Dialog aria-label="New extra" on.close={on.close()}>
    <form
      edits={edit @draft}
      key={1}
      on.submit={
        await Server.extras.add(form)
        await on.close()
      }
    >
      <h2>"New extra"</h2>
      <ExtraFields extra={edit @draft}/>
      <DialogButtons submit="Add extra" on.cancel={on.close()}/>
    </form>
  </dialog.Dialog>
}

pub view EditExtraDialog(listing: Listing, on.close) {
  var draft = Draft.of(listing.details)

  <dialog.Dialog aria-label="Edit extra" on.close={on.close()}>
    <form
      edits={edit @draft}
      key={listing.id}
      on.submit={
        await Server.extras.update(listing.id, form)
        await on.close()
      }
    >
      <h2>"Edit extra"</h2>
      <ExtraFields extra={edit @draft}/>
      <p class="muted">"Orders that have been accepted keep their name and price."</p>
      <DialogButtons submit="Save" on.cancel={on.close()}/>
    </form>
  </dialog.Dialog>
}

view ExtraFields(edit extra: Draft<Details>) {
  <Field label="Name" value={edit @extra.name} required autofocus/>
  <Field label="Description" value={edit @extra.description}/>
  <label>
    "Category"
    <select value={edit @extra.category}>
      for category in Category.all { <option value={category.name}>{category.label}</option> }
    </select>
  </label>
  <fieldset class="price-fields">
    <legend>"Price in dollars, at each stage"</legend>
    <PriceField stage={:open_walls} value={edit @extra.prices.open_walls}/>
    <PriceField stage={:closed_walls} value={edit @extra.prices.closed_walls}/>
    <PriceField stage={:painted} value={edit @extra.prices.painted}/>
  </fieldset>
}

view PriceField(stage: Stage, edit value: Draft<pricing.Price>) {
  <Field label={stage.label} value={edit @value} inputmode="decimal" required/>
}
