// Disabling a buyer who has a house.
import calls { Edit, ExportCall }
import tasks
import test_tabs { BrowserTab, css }
import server/scenarios { move_clock, wait }
import ./helpers { buying, invited, reassign, reassigning, server_time, setting, signed_in }
import ./houses
import ./lots { Lots, quote }
import ./main { play }
import ./people { Assignment, Person }
import ./requests

with scenarios

// The den is past its deadline, and Ann has asked for $4,800 of outlets there.
fn lots_with_request() -> Lots {
  lots = Lots.open()
  _ = lots.fay.send(setting(lots.room("Den"), server_time() + 1m))
  move_clock(1m)
  _ = lots.ann.send(Server.requests.ask(quote(lots.ann, "240-volt outlet", "Den"), 10, ""))
  lots
}

fn press_disable(lots: Lots, name: Str) -> BrowserTab {
  office = lots.contractor.open_tab("/people")
  office.click("Change {name}")
  office.click("Disable")
  office
}

fn person(lots: Lots, name: Str) -> Person {
  copy lots.contractor.send(Server.people.list()).filter(it => it.name == name)[0]
}

// Whether they're disabled, which house they have, and how many requests are waiting on the site.
fn standing(lots: Lots, name: Str) -> (Bool, Text?, Int) {
  Person { is_disabled, assignment, .. } = person(lots, name)
  (is_disabled, assignment.house_id, lots.fay.send(Server.requests.count()))
}

test "a buyer whose sale fell through is disabled and loses the house together" with test_tabs {
  play(() => {
    lots = lots_with_request()
    request = copy lots.fay.send(Server.requests.on_site())[0]
    office = press_disable(lots, "ann")
    expect standing(lots, "ann") == (false, some(lots.lot_1), 1)
    expect office.texts(css("dialog h2")) == ["Is ann still buying Lot 1?"]
    office.click("No longer buying")
    expect standing(lots, "ann") == (true, none, 0) and office.count(css("dialog[open]")) == 0
    expect lots.ann.send(Server.houses.list()) fails e and e.kind is :signed_out
    expect lots.fay.send(Server.requests.accept(request.id)) fails e and e.kind is :not_found

    tab = invited("cy", :buyer, lots.lot_1).0.open_tab("/")
    expect tab.is_visible("al and cy") and tab.texts(css(".amount")) == ["$170"]
    tab.click("History")
    expect tab.texts(css(".event strong")) == ["A previous buyer", "fay", "A previous buyer"]

    office.click("Change ann")
    office.click("Enable")
    expect signed_in("ann").send(Server.houses.list()).is_empty()
  })
}

test "backing out changes nothing, and a buyer who is still buying is only disabled"
    with test_tabs {
  play(() => {
    lots = lots_with_request()
    office = press_disable(lots, "ann")
    if each(true, false) { office.click("Cancel") } else { office.press("escape") }
    expect standing(lots, "ann") == (false, some(lots.lot_1), 1)

    office.click("Change ann")
    office.click("Disable")
    office.click("Still buying")
    expect standing(lots, "ann") == (true, some(lots.lot_1), 1)
    expect lots.ann.send(Server.houses.list()) fails e and e.kind is :signed_out
  })
}

test "disabling the crew, or a buyer who has no house, asks nothing" with test_tabs {
  play(() => {
    lots = Lots.open()
    _ = invited("cy")
    for name in ["eli", "cy"] {
      expect press_disable(lots, name).count(css("dialog[open]")) == 0
      expect person(lots, name).is_disabled
    }
  })
}

// ## Two contractors at once

test "“No longer buying” is refused if their role or house changed during the question"
    with test_tabs {
  set_time_limit(2m)
  play(() => {
    lots = lots_with_request()
    office = press_disable(lots, "ann")
    moved = each(
      Assignment { role: :buyer, house_id: lots.lot_2 },
      Assignment { role: :buyer },
      Assignment { role: :electrician },
    )

    reassign(invited("pat", :contractor).0, "ann", from: buying(lots.lot_1), to: moved)
    wait(15s)
    before = person(lots, "ann")
    expect office.texts(css("dialog h2")) == ["Is ann still buying Lot 1?"]
    office.click("No longer buying")
    expect office.has_text(css("dialog"), "Their role or house has changed")
    expect person(lots, "ann") == before and before.assignment == moved and not before.is_disabled

    office.click("Still buying")
    expect person(lots, "ann") == Person { ..before, is_disabled: true }
  })
}

test "a screen that's too old to show a buyer's house can't disable them unasked" with test_tabs {
  play(() => {
    lots = Lots.open()
    _ = invited("cy")
    office = lots.contractor.open_tab("/people")
    office.click("Change cy")
    office.set_network(:late_request(3s))
    office.click("Disable")
    reassign(lots.contractor, "cy", from: buying(none), to: buying(lots.lot_2))
    wait(5s)
    expect office.screen().contains("That buyer now has a house")
      and not person(lots, "cy").is_disabled
  })
}

test "of ending a sale and giving its buyer another house at once, exactly one goes through" {
  set_time_limit(2m)
  play(() => {
    lots = lots_with_request()
    (pat, _) = invited("pat", :contractor)
    ending = Server.people.disable_buyer(person(lots, "ann").id, lots.lot_1, false)
    moving = reassigning(pat, "ann", from: buying(lots.lot_1), to: buying(lots.lot_2))
    endings_turn = each(0, 1)
    simulate(only: [], () => {
      replies = tasks.map_index(2, turn => {
        if turn == endings_turn { lots.contractor.post_call(ending) } else { pat.post_call(moving) }
      })

      expect replies.count(reply => reply.status() == 200) == 1
      has_ended = replies[endings_turn].status() == 200
      expect standing(lots, "ann")
        == (has_ended, if has_ended { none } else { some(lots.lot_2) }, 0)
    })
  })
}

test "a crash can't disable a buyer without taking the house, or take it without disabling them" {
  set_time_limit(2m)
  play(() => {
    lots = lots_with_request()
    ending = Server.people.disable_buyer(person(lots, "ann").id, lots.lot_1, false)
    _ = simulate(() => lots.contractor.post_call(ending))
    after = standing(lots, "ann")
    expect after == (true, none, 0) or after == (false, some(lots.lot_1), 1)
  })
}
