// Disabling a buyer who has a house.
import calls { Edit }
import test_tabs { BrowserTab, css }
import server/scenarios { move_clock, wait }
import ./account { signed_in }
import ./deadlines { server_time, setting }
import ./houses
import ./lots { Lots, quote }
import ./main { play }
import ./people { Assignment, Person, id_of, invited }
import ./requests

with scenarios

// The den is past its deadline, and Ann has asked for $4,800 of outlets there.
fn lots_with_request() -> Lots {
  lots = Lots.open()
  _ = lots.fay.send(setting(lots.room("Den"), server_time() + 1m))
  move_clock(1m)
  _ = lots.ann.send(Server.requests.ask(quote(lots.ann, "240-volt outlet", "Den"), 10, ""))
  lots
}

fn press_disable(lots: Lots, name: Str) -> BrowserTab {
  office = lots.contractor.open_tab("/people")
  office.click("Change {name}")
  office.click("Disable")
  office
}

fn person(lots: Lots, name: Str) -> Person {
  copy lots.contractor.send(Server.people.list()).filter(it => it.name == name)[0]
}

// Whether they're disabled, which house they have, and how many requests are waiting on the site.
fn standing(lots: Lots, name: Str) -> (Bool, Text?, Int) {
  Person { is_disabled, assignment, .. } = person(lots, name)
  (is_disabled, assignment.house_id, lots.fay.send(Server.requests.count()))
}

test "a buyer whose sale fell through is disabled and loses the house together" with test_tabs {
  play(() => {
    lots = lots_with_request()
    request = copy lots.fay.send(Server.requests.on_site())[0]
    office = press_disable(lots, "ann")
    expect standing(lots, "ann") == (false, some(lots.lot_1), 1)
    expect office.texts(css("dialog h2")) == ["Is ann still buying Lot 1?"]
    office.click("No longer buying")
    expect standing(lots, "ann") == (true, none, 0) and office.count(css("dialog[open]")) == 0
    expect lots.ann.send(Server.houses.list()) fails e and e.kind is :signed_out
    expect lots.fay.send(Server.requests.accept(request.id)) fails e and e.kind is :not_found

    tab = invited("cy", :buyer, lots.lot_1).0.open_tab("/")
    expect tab.is_visible("al and cy") and tab.texts(css(".amount")) == ["$170"]
    tab.click("History")
    expect tab.texts(css(".event strong")) == ["A previous buyer", "fay", "A previous buyer"]

    office.click("Change ann")
    office.click("Enable")
    expect signed_in("ann").send(Server.houses.list()).is_empty()
  })
}
