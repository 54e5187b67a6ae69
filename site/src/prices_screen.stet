// The price list.
import ../../src/extras
import ./layout { Shell }
import ./parts { dollars }

view PricesScreen() at "/prices" in Shell {
  live listings = await Server.extras.list()

  <h1>"Price list"</h1>
  <ul class="list">
    for listing in @listings {
      <li>"{listing.details.name}: {dollars(listing.details.prices.open_walls)}"</li>
    }
  </ul>
}

view HomeScreen() at "/" in Shell { <h1>"Welcome"</h1> }
