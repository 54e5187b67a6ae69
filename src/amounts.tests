// Every price and amount has to show whole and clear of its neighbors, from 320 pixels wide.
import test_tabs { BrowserTab, css, open_blank_tab }
import server/scenarios { TestClient }
import ../share/pricing { Price, Prices }
import ./extras { Details, add_extra, outlet }
import ./lots { Lots, order }
import ./main { play }
import ./state { Name }

with scenarios

fn list_extra(lots: Lots, name: Name, price: Price) {
  prices = Prices { open_walls: price, closed_walls: 1_000_000, painted: 0.01 }
  _ = add_extra(lots.contractor, Details { ..outlet(), name, prices })
}

// Lot 1 owes $99,125,168.91, all for its kitchen.
fn dear_lots() -> Lots {
  lots = Lots.open()
  list_extra(lots, "Chandelier", 1_299.99)
  list_extra(lots, "Generator", 12_499.99)
  list_extra(lots, "Substation", 999_999.99)
  order(lots.ann, 10, "Generator")
  order(lots.ann, 99, "Substation")
  lots
}

fn tab_speaking(language: Str, person: TestClient, browser: Str) -> BrowserTab {
  open_blank_tab(browser: browser).set_language(language)
  person.open_tab("/", browser: browser)
}

// Each text is the whole of some element, and nothing that shows it is too narrow for it.
fn check_whole(tab: BrowserTab, width: Int, texts: [Text]) {
  for text in texts {
    expect (width, text, tab.is_visible(text)) == (width, text, true)
    is_cut_off = tab.overflows_horizontally(css("html, main *", showing: text))
    expect (width, text, is_cut_off) == (width, text, false)
  }
}

test "a room, a statement, Orders and the price list show large amounts whole" with test_tabs {
  set_time_limit(3m)
  play(() => {
    lots = dear_lots()
    (language, sign) = each(("en-US", "$"), ("en-GB", "US$"))
    ann = tab_speaking(language, lots.ann, "Ann's")
    office = tab_speaking(language, lots.contractor, "the office's")
    prices: List<Text> = ["{sign}1,299.99", "{sign}12,499.99", "{sign}999,999.99"]
    amounts: List<Text> = ["{sign}124,999.90", "{sign}98,999,999.01", "{sign}99,125,168.91"]
    for (tab, address, texts) in [
      (ann, "/houses/{lots.lot_1}/rooms/{lots.room("Kitchen").id}", prices),
      (ann, "/houses/{lots.lot_1}/statement", amounts + ["10 × {sign}12,499.99"]),
      (office, "/orders", amounts),
      (office, "/prices", prices),
    ] {
      tab.visit(address)
      for width in [320, 390, 800, 1280] {
        tab.resize(width, 2400)
        check_whole(tab, width, texts)
      }
    }

    expect ann.texts(css(".subtotal")) + ann.texts(css(".stats dd"))[..1]
      == [amounts[2], amounts[2]]
  })
}
