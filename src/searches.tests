// The search of Orders, which the contractor bills from.
import random
import test_tabs { BrowserTab, css }
import server/scenarios { wait }
import ./helpers { pick }
import ./main { play }
import ./orders
import ./orders { Order }
import ./site { Site, as_shown }
import ./state { Name }
import ./houses

with scenarios

// Besides Lot 1's outlets for $170, each of three houses has one order in its kitchen.
fn four_houses() -> Site {
  (site, _) = Site.with_outlets()
  for (name, lot, extra) in [
    ("bo", "Lot 2", "Ceiling light"),
    ("cy", "Lot 3", "240-volt outlet"),
    ("di", "Lot 12", "USB outlet"),
  ] {
    (buyer, house) = site.add_neighbor(name, lot)
    _ = site.order(house.rooms[0], 1, extra: extra, buyer: buyer)
  }

  site
}

fn search(tab: BrowserTab, typed: Str) {
  tab.type(css("input[type=search]"), typed)
  wait(1s)
}

fn filter(tab: BrowserTab, column: Str, choice: Str) {
  tab.click(css("button[popovertarget]", text: column))
  tab.click(css("[popover] label span", text: choice))
  tab.press("escape")
}

fn listed_houses(tab: BrowserTab) -> List<Text> { tab.texts(css("tbody a")).sorted() }

fn total(tab: BrowserTab) -> Text { copy tab.texts(css(".stats dd"))[0] }

// The lines of a new download, without its headings.
fn download(tab: BrowserTab) -> List<Text> {
  tab.click("Download CSV")
  file = tab.downloads().last() else panic("nothing was downloaded")
  file.text().replace("\"", "").lines()[1..].map(line => Text(line))
}

test "a house's name finds just that house, and anything else is one phrase" with test_tabs {
  set_time_limit(2m)
  play(() => {
    site = four_houses()
    tab = site.contractor.open_tab("/orders")
    for typed in ["Lot 2", " lot  2 "] {
      search(tab, typed)
      expect (listed_houses(tab), total(tab)) == (["Lot 2"], "$140")
      expect download(tab)
        == ["Lot 2,Kitchen,Ceiling light,,2027-03-01,Open walls,1,140.00,140.00,no"]
    }

    for (typed, rows, amount) in [
      ("Lot 1", 1, "$170"),
      ("Lot", 4, "$910"),
      ("kitchen", 4, "$910"),
      ("outlet", 3, "$770"),
      ("volt out", 1, "$480"),
      ("Lot 7", 0, "$0"),
      ("outlet kitchen", 0, "$0"),
      ("", 4, "$910"),
    ] {
      search(tab, typed)
      expect (typed, listed_houses(tab).size, total(tab)) == (typed, rows, amount)
    }

    search(tab, "Lot 2")
    filter(tab, "Status", "Wired")
    expect (listed_houses(tab), total(tab)) == ([], "$0")
    tab.click("Reset")
    expect total(tab) == "$910" and tab.value(css("input[type=search]")) == ""

    // A filter still applies when the search finds nothing that it would let through.
    filter(tab, "House", "Lot 3")
    search(tab, "Lot 2")
    expect listed_houses(tab).is_empty()
    tab.click("Clear filters")

    search(tab, "Lot 1")
    site.ann.send(Server.orders.remove(as_shown(site.orders()[0])))
    wait(15s)
    expect (listed_houses(tab), total(tab)) == ([], "$0") and tab.is_disabled("Download CSV")
  })
}

test "a house is found by any spelling of its name that would count as a duplicate" with test_tabs {
  play(() => {
    (site, _) = Site.with_outlets()
    for n, name in ["Bay café, 50%", "Bay café, 50% off", "\u{3164}"] {
      (buyer, house) = site.add_neighbor("buyer{n}", name)
      _ = site.order(house.rooms[0], n + 1, extra: "Ceiling light", buyer: buyer)
    }

    tab = site.contractor.open_tab("/orders")
    for (typed, amount) in [
      ("BAY\u{a0}CAFÉ, 50%", "$140"),
      ("B\u{ad}ay cafe\u{301}, 50% ", "$140"),
      ("café, 50%", "$420"),
      (" ", "$1,010"),  // A blank search isn't the name of the house that looks blank.
    ] {
      search(tab, typed)
      expect (typed, total(tab)) == (typed, amount)
    }
  })
}

// ## Drawn searches

// Each has a part of another's name, or of a room's or an extra's.
const more_houses: List<Name> = ["Lot 12", "Lot  1 East", "Plot 2", "Den", "Outlet Row", "USB"]
const rooms: List<Text> = ["Kitchen", "Office", "Den"]
const extras: List<Text> = ["Outlet", "USB outlet", "240-volt outlet", "Ceiling light"]

// A row has these too, but not in a name.
const other_words: List<Text> = ["2027", "Mar", "170", "2", "wired", "sink"]

fn draw_search(edit rng: random.Rng, houses: [Text]) -> Text {
  names = houses + rooms + extras
  name = pick(edit rng, names)
  phrase: Text = match rng.below(6) {
    0 => "{name} {pick(edit rng, names)}"
    1 => pick(edit rng, other_words)
    2 => name.first_bytes(1 + rng.below(name.size))
    3 => name
    else => pick(edit rng, houses)
  }

  pick(edit rng, [phrase, phrase.upper_ascii(), " {phrase.lower_ascii().replace(" ", "  ")} "])
}

// The rule that README.md gives, for names in plain letters.
fn is_found(order: Order, typed: Str, houses: [Text]) -> Bool {
  if houses.any(name => plain(name) == plain(typed)) {
    return plain(order.house_name) == plain(typed)
  }

  [order.name, order.house_name, order.room_name].any(name => plain(name).contains(plain(typed)))
}

fn plain(name: Str) -> Text { name.lower_ascii().words().list().join(" ") }

test "any search and filter lists, totals and downloads just what the rule says" (seed: u32)
    with test_tabs {
  set_time_limit(3m)
  play(() => {
    (site, _) = Site.with_outlets()
    _ = site.add_neighbor()
    var rng = random.new(seed)
    for n, name in more_houses {
      (buyer, house) = site.add_neighbor("buyer{n}", name)
      for _ in 0..rng.below(4) {
        extra = pick(edit rng, extras)
        _ = site.order(pick(edit rng, house.rooms), 1, extra: extra, buyer: buyer)
      }
    }

    all = site.contractor.send(Server.orders.on_site())
    houses = site.contractor.send(Server.houses.list()).map(it => it.name)
    tab = site.contractor.open_tab("/orders")
    only_extra = if rng.below(2) == 0 { some(pick(edit rng, all).name) } else { none }
    if only_extra is some(name) { filter(tab, "Extra", name) }
    for _ in 0..12 {
      typed = draw_search(edit rng, houses)
      search(tab, typed)
      found = all.filter(it => is_found(it, typed, houses) and (only_extra else it.name) == it.name)
      expect (typed, listed_houses(tab))
        == (typed, found.map(it => it.house_name.replace("  ", " ")).sorted())
      expect "{total(tab).replace(",", "")}.00" == "${found.sum(it => it.total)}"
      if found.is_empty() {
        expect tab.is_disabled("Download CSV")
      } else {
        expect download(tab).map(line => line.split(',').list()[..3].join(",")).sorted()
          == found.map(it => "{it.house_name},{it.room_name},{it.name}").sorted()
      }
    }
  })
}
