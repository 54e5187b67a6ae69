// The price list.
import locale
import ../../src/extras
import ./layout { Layout }

view PricesScreen() at "/" in Layout {
  live listings = await Server.extras.list()

  <h1>"Price list"</h1>
  <ul class="list">
    for listing in @listings {
      <li>"{listing.details.name}: {locale.money(listing.details.prices.open_walls, "USD")}"</li>
    }
  </ul>
  <button on.click={Server.sign_out("/")}>"Sign out"</button>
}
