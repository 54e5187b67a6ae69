import test_tabs { css }
import server/scenarios { kill, move_clock, start, wait }
import ../share/pricing { Stage }
import ./handover
import ./helpers { id_of, position, server_time, setting, tab_in }
import ./houses
import ./main { play }
import ./orders
import ./people
import ./site { Site }
import ./stages

with scenarios

fn deadlines_of(site: Site) -> List<Moment?> {
  site.ann.send(Server.houses.one(site.house.id)).rooms.map(room => room.deadline)
}

fn events(site: Site) -> List<history.ShownEvent> {
  site.ann.send(Server.history.page(site.house.id, none)).lines.map(line => copy line.event)
}

test "only the foreman sets a deadline, at any stage, and not one that has passed" {
  play(() => {
    (site, friday) = (Site.open(), server_time() + 100h)
    site.advance(site.kitchen, to: each(Stage.all))
    kitchen = site.room("Kitchen")
    for person in [copy site.ann, copy site.contractor, copy site.electrician] {
      expect person.send(setting(kitchen, friday)) fails e and e.kind is :forbidden
    }

    expect site.foreman.send(setting(kitchen, server_time())) fails e
      and e.message == "That time has passed."
    _ = site.foreman.send(setting(kitchen, friday))
    expect deadlines_of(site) == [some(friday), none, none]
  })
}

test "a foreman who has been disabled can't set a deadline" {
  play(() => {
    site = Site.open()
    site.contractor.send(Server.people.set_disabled(id_of(site.contractor, "fay"), true))
    expect site.foreman.send(setting(site.kitchen, server_time() + 1h)) fails e
      and e.kind is :signed_out
  })
}

test "a press writes one entry with the rooms that it changed, or none if it changed none" {
  play(() => {
    (site, friday) = (Site.open(), server_time() + 100h)
    _ = site.foreman.send(setting(site.den, friday))
    for _ in 0..2 {
      _ = site.foreman.send(setting(site.room("Kitchen"), friday, is_for_all: true))
    }

    for _ in 0..2 {
      _ = site.foreman.send(setting(site.room("Kitchen"), none, is_for_all: true))
    }

    expect events(site) == [
      :set_deadline(["Kitchen", "Office", "Den"], none),
      :set_deadline(["Kitchen", "Office"], friday),
      :set_deadline(["Den"], friday),
    ]
  })
}

test "a press on an old screen doesn't undo a newer deadline, or reach a room that has moved" {
  play(() => {
    (site, friday) = (Site.open(), server_time() + 100h)
    _ = site.foreman.send(setting(site.kitchen, friday))
    site.advance(site.den, to: :closed_walls)
    for room in [site.kitchen, site.den] {
      expect site.foreman.send(setting(room, friday + 1h)) fails _
    }

    expect deadlines_of(site) == [some(friday), none, none]
  })
}

test "past its deadline a room takes no order until that's lifted, but one can be removed" {
  play(() => {
    site = Site.open()
    _ = site.foreman.send(setting(site.kitchen, server_time() + 1h))
    order = site.order(site.kitchen, 1)
    move_clock(1h)
    kill()
    start([])
    expect site.order(site.kitchen, 1) fails e
      and e.message == "Kitchen is past its deadline for orders. Nothing was ordered."
    site.ann.send(Server.orders.remove(order))
    _ = site.order(site.den, 2)
    _ = site.foreman.send(setting(site.room("Kitchen"), each(none, some(server_time() + 1h))))
    _ = site.order(site.kitchen, 3)
    expect site.orders().map(it => it.quantity) == [3, 2]
  })
}

test "a move either way clears its room's deadline, and a handover clears them all" {
  play(() => {
    (site, friday) = (Site.open(), server_time() + 100h)
    for room in site.house.rooms { site.advance(room, to: :painted) }
    _ = site.foreman.send(setting(site.room("Kitchen"), friday, is_for_all: true))
    site.foreman.send(Server.stages.move_back(position(site.kitchen, :painted)))
    expect deadlines_of(site) == [none, some(friday), some(friday)]
    _ = site.foreman.send(setting(site.room("Kitchen"), friday))
    site.foreman.send(Server.stages.advance(position(site.kitchen, :closed_walls)))
    expect deadlines_of(site) == [none, some(friday), some(friday)]

    site.foreman.send(Server.handover.hand_over(site.house.id))
    expect site.foreman.send(setting(site.room("Kitchen"), friday)) fails e
      and e.message.contains("has been handed over")
    expect deadlines_of(site) == [none, none, none]
  })
}

// ## Through the page
// A scene starts on Monday, March 1, 2027, just after 09:00 UTC.

test "the foreman sets a deadline, each person sees it in their zone, and she lifts it"
    with test_tabs {
  play(() => {
    site = Site.open()
    _ = site.order(site.kitchen, 1)
    tab = tab_in("America/Chicago", site.foreman, "/houses/{site.house.id}/work")
    tab.click("Order deadline for Kitchen")
    tab.type(css("dialog input[type=datetime-local]"), "2027-03-01T02:59")
    tab.click("Save")
    expect tab.is_visible("That time has passed.")
    tab.type(css("dialog input[type=datetime-local]"), "2027-03-05T17:00")
    tab.click(css("input[name=is_for_all]"))
    tab.click("Save")
    tab.click("Wiring list")
    expect tab.texts(css(".deadline")) == ["Orders close Fri, Mar 5, 2027, 5:00 PM"]

    home = tab_in("America/New_York", site.ann, "/")
    at_six = "Orders close Fri, Mar 5, 2027, 6:00 PM"
    expect home.texts(css(".cutaway .deadline")) == [at_six, at_six, at_six]
    home.click("Kitchen")
    expect home.texts(css(".deadline")) == [at_six]

    tab.click("Order deadline for Kitchen")
    tab.click("Lift the deadline")
    expect tab.count(css(".deadline, dialog form")) == 0
    home.click("History")
    expect home.texts(css(".event"))[..2] == [
      "fay lifted the ordering deadline for Kitchen.",
      "fay set the ordering deadline for Kitchen, Office, and Den to Mar 5, 2027, 6:00 PM.",
    ]
  })
}

test "an open screen shows a deadline pass" with test_tabs {
  play(() => {
    site = Site.open()
    _ = site.foreman.send(setting(site.kitchen, server_time() + 1m))
    tab = site.ann.open_tab("/")
    wait(55s)
    expect tab.has_text(css(".deadline"), "Orders close ")
    wait(6s)
    expect tab.has_text(css(".deadline"), "Orders closed ")
  })
}
