// Small pieces that many screens use.
import icons { Icon }
import locale
import ../../share/pricing { Stage, Usd }
import ../../src/houses { House }
import ../../src/state { Category }

// Whole dollars are shown without their cents.
pub fn dollars(amount: Usd) -> Text {
  locale.money(amount, "USD", decimals: if amount.units % 100 == 0 { 0 } else { 2 })
}

// As in "2 × Outlet".
pub fn counted(quantity: Int, name: Str) -> Text { "{quantity} × {name}" }

// Heads the price that a buyer would pay by waiting until this stage.
pub table once(stage: Stage) -> Str {
  :open_walls   => "While walls are open"
  :closed_walls => "Once walls close"
  :painted      => "Once painted"
}

// A house's address and its buyers, as in "12 Alder Lane · Ann and Bo".
pub fn byline(house: House) -> Text {
  buyers = if house.buyers.is_empty() { "No buyer yet" } else { locale.list(house.buyers) }
  if house.address.is_blank() { buyers } else { "{house.address} · {buyers}" }
}

// An input and its label. If what's typed is refused, Stet puts the reason after the label, inside
// the div.
pub view Field(label: Str, ...input) {<div><label>{label} <input .../></label></div>}

// Takes the place of a list that has no rows.
pub view Empty(icon: icons.Drawing, title: Str, children: view()) {
  <div class="empty">
    <Icon name={icon}/>
    <h2>{title}</h2>
    children()
  </div>
}

pub view DialogButtons(submit: Str, on.cancel) {
  <footer>
    <button type="button" on.click={on.cancel()}>"Cancel"</button>
    <button class="primary">{submit}</button>
  </footer>
}

pub table icon_of(category: Category) -> icons.Drawing {
  :power    => icons.plug
  :lighting => icons.lightbulb
  :network  => icons.ethernet_port
  :comfort  => icons.fan
}

// An extra's icon and name, with a note below. The children go beside the name.
pub view ExtraTitle(category: Category, name: Str, note: Str, children: view()) {
  <div class="extra">
    <span class="symbol"><Icon name={icon_of(category)}/></span>
    <div>
      <span class="name"><span>{name}</span>children()</span>
      if not note.is_blank() { <small class="muted">{note}</small> }
    </div>
  </div>
}
