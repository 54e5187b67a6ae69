// The search of Orders, which the contractor bills from.
import test_tabs { BrowserTab, css }
import server/scenarios { wait }
import ./lots { Lots, add_lot, order }
import ./main { play }
import ./orders
import ./people { invited }
import ./site { as_shown }

with scenarios

// Besides Lot 1's outlets for $170, each of three houses has one order in its kitchen.
fn four_houses() -> Lots {
  lots = Lots.open()
  order(lots.bo, 1, "Ceiling light")
  order(invited("cy", :buyer, add_lot(lots.contractor, "Lot 3")).0, 1, "240-volt outlet")
  order(invited("di", :buyer, add_lot(lots.contractor, "Lot 12")).0, 1, "USB outlet")
  lots
}

fn search(tab: BrowserTab, typed: Str) {
  tab.type(css("input[type=search]"), typed)
  wait(1s)
}

fn listed_houses(tab: BrowserTab) -> List<Text> { tab.texts(css("tbody a")).sorted() }

fn total(tab: BrowserTab) -> Text { copy tab.texts(css(".stats dd"))[0] }

// The lines of a new download, without its headings.
fn download(tab: BrowserTab) -> List<Text> {
  tab.click("Download CSV")
  file = tab.downloads().last() else panic("nothing was downloaded")
  file.text().replace("\"", "").lines()[1..].map(line => Text(line))
}

test "a house's name finds just that house, and anything else is one phrase" with test_tabs {
  set_time_limit(2m)
  play(() => {
    lots = four_houses()
    tab = lots.contractor.open_tab("/orders")
    for typed in ["Lot 2", " lot  2 "] {
      search(tab, typed)
      expect (listed_houses(tab), total(tab)) == (["Lot 2"], "$140")
      expect download(tab)
        == ["Lot 2,Kitchen,Ceiling light,,2027-03-01,Open walls,1,140.00,140.00,no"]
    }

    for (typed, rows, amount) in [
      ("Lot 1", 1, "$170"),
      ("Lot", 4, "$910"),
      ("kitchen", 4, "$910"),
      ("outlet", 3, "$770"),
      ("volt out", 1, "$480"),
      ("Lot 7", 0, "$0"),
      ("outlet kitchen", 0, "$0"),
      ("", 4, "$910"),
    ] {
      search(tab, typed)
      expect (typed, listed_houses(tab).size, total(tab)) == (typed, rows, amount)
    }

    search(tab, "Lot 1")
    lots.ann.send(Server.orders.remove(as_shown(lots.orders()[0])))
    wait(15s)
    expect (listed_houses(tab), total(tab)) == ([], "$0") and tab.is_disabled("Download CSV")
  })
}
