// Every price and amount has to show whole and clear of its neighbors, from 320 pixels wide.
import calls { Edit }
import test_tabs { BrowserTab, css, open_blank_tab }
import server/scenarios { TestClient }
import ../share/pricing { Price, Prices }
import ./extras { Details }
import ./helpers { add_extra, outlet }
import ./main { play }
import ./site { Site, as_shown }
import ./wiring
import ./state { Name }
import ./setup

with scenarios

fn list_extra(site: Site, name: Name, price: Price) {
  prices = Prices { open_walls: price, closed_walls: 1_000_000, painted: 0.01 }
  _ = add_extra(site.contractor, Details { ..outlet(), name, prices })
}

// Lot 1 owes $99,125,168.91, all for its kitchen.
fn dear_site() -> Site {
  (site, _) = Site.with_outlets()
  list_extra(site, "Chandelier", 1_299.99)
  list_extra(site, "Generator", 12_499.99)
  list_extra(site, "Substation", 999_999.99)
  _ = site.order(site.kitchen, 10, extra: "Generator")
  _ = site.order(site.kitchen, 99, extra: "Substation")
  site
}

fn tab_speaking(language: Str, person: TestClient, browser: Str) -> BrowserTab {
  open_blank_tab(browser: browser).set_language(language)
  person.open_tab("/", browser: browser)
}

// A table's frame sticks out of what it's in on purpose, so only its box and its cells count.
fn is_cut_off(tab: BrowserTab, text: Str, inside: Str = "main") -> Bool {
  boxes = "html, {inside} .data-table, {inside} :not(table, tbody, tr, :has(table))"
  tab.overflows_horizontally(css(boxes, showing: text))
}

// Each text is the whole of some element, and nothing that shows it is too narrow for it.
fn check_whole(tab: BrowserTab, width: Int, texts: [Text]) {
  for text in texts {
    expect (width, text, tab.is_visible(text)) == (width, text, true)
    expect (width, text, is_cut_off(tab, text)) == (width, text, false)
  }
}

test "a room, a statement, Orders and the price list show large amounts whole" with test_tabs {
  set_time_limit(3m)
  play(() => {
    site = dear_site()
    (language, sign) = each(("en-US", "$"), ("en-GB", "US$"))
    ann = tab_speaking(language, site.ann, "Ann's")
    office = tab_speaking(language, site.contractor, "the office's")
    prices: List<Text> = ["{sign}1,299.99", "{sign}12,499.99", "{sign}999,999.99"]
    amounts: List<Text> = ["{sign}124,999.90", "{sign}98,999,999.01", "{sign}99,125,168.91"]
    for (tab, address, texts) in [
      (ann, "/houses/{site.house.id}/rooms/{site.kitchen.id}", prices),
      (ann, "/houses/{site.house.id}/statement", amounts + ["10 × {sign}12,499.99"]),
      (office, "/orders", amounts),
      (office, "/prices", prices),
    ] {
      tab.visit(address)
      for width in [320, 390, 800, 1280] {
        tab.resize(width, 2400)
        check_whole(tab, width, texts)
      }
    }

    expect ann.texts(css(".subtotal")) + ann.texts(css(".stats dd"))[..1]
      == [amounts[2], amounts[2]]
  })
}

// ## Every screen

// The commonest phones, and each side of the widths at which a layout changes.
const widths: List<Int> = [320, 360, 390, 600, 768, 769, 895, 896, 991, 992, 1199, 1200, 1920]

// This goes by the dollar sign, so it also covers an amount that's added to a screen later.
fn check_amounts(tab: BrowserTab, screen: Str, inside: Str = "main") {
  innermost = css("{inside} :is(span, strong, small, dd, td):not(:has(*))", showing: "$")
  inline = css("{inside} :is(span, strong):not(:has(*))", showing: "$")
  for width in widths {
    tab.resize(width, 2400)
    var faults = List<Text>()
    if is_cut_off(tab, "$", inside) { faults.push("something is cut off") }
    if tab.count(innermost) > 0 {
      boxes = tab.bounding_boxes(innermost)
      for at, text in tab.texts(innermost) {
        if boxes[..at].any(box => box.overlaps(boxes[at])) { faults.push("{text} overlaps") }
      }
    }

    if tab.count(inline) > 0 {
      boxes = tab.bounding_boxes(inline)
      for at, text in tab.texts(inline) {
        if not text.has(' ') and boxes[at].height > 30.0 { faults.push("{text} is on two lines") }
      }
    }

    expect (screen, width, faults) == (screen, width, [])
  }
}

test "no screen or dialog cuts off an amount, breaks it or runs it into another" with test_tabs {
  set_time_limit(5m)
  play(() => {
    site = dear_site()
    site.electrician.send(Server.wiring.set_wired(as_shown(site.orders()[1]), true))
    site.close_orders(site.den)
    _ = site.ask(site.den, 99, extra: "Substation")
    long_name = Edit<Name>.of("Kitchen", "Kitchen, breakfast nook, walk-in pantry and laundry")
    _ = site.contractor.send(Server.setup.rename_room(site.house.id, site.kitchen.id, long_name))

    house: Text = "/houses/{site.house.id}"
    (person, address, button) = each<(TestClient, Text, Text?)>(
      (site.ann, house, none),
      (site.ann, "{house}/rooms/{site.kitchen.id}", "Add Substation"),
      (site.ann, "{house}/rooms/{site.den.id}", "Request Substation"),
      (site.ann, "{house}/statement", "Remove 99 × Substation"),
      (site.ann, "{house}/history", none),
      (site.foreman, "/requests", "Accept 99 × Substation in Den"),
      (site.contractor, "{house}/statement", "Cancel 99 × Substation"),
      (site.contractor, "/orders", none),
      (site.contractor, "/prices", none),
    )

    tab = tab_speaking("en-GB", person, "theirs")
    tab.visit(address)
    expect tab.screen().contains("US$")
    check_amounts(tab, address)
    if button is some(label) {
      tab.click(label)
      if tab.count(css("input[name=how_many]")) > 0 { tab.type("How many", "99") }
      check_amounts(tab, label, inside: "dialog[open]")
    }
  })
}

test "the form for an extra shows its prices whole" with test_tabs {
  set_time_limit(2m)
  play(() => {
    tab = dear_site().contractor.open_tab("/prices")
    tab.click("Change Substation")
    tab.click("Edit")
    for width in widths {
      tab.resize(width, 2400)
      expect (width, tab.overflows_horizontally(css(".price-fields input"))) == (width, false)
    }
  })
}

test "on a phone's statement, a room's subtotal is on one line with its name" with test_tabs {
  play(() => {
    (site, _) = Site.with_outlets()
    tab = site.ann.open_tab("/houses/{site.house.id}/statement")
    for width in [320, 390, 768] {
      tab.resize(width, 2400)
      (name, subtotal) =
        (tab.bounding_box(css(".table-group button")), tab.bounding_box(css(".subtotal")))
      expect (name.y + name.height / 2.0 - subtotal.y - subtotal.height / 2.0).abs() < 1.0
      expect name.x + name.width < subtotal.x and name.height < 2.5 * subtotal.height
    }
  })
}
