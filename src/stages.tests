import test_tabs { css }
import time
import server/scenarios { wait }
import ./helpers { position }
import ./houses
import ./main { play }
import ./site { Site }

with scenarios

test "the foreman moves one room on to the last stage, and then back one" with test_tabs {
  play(() => {
    site = Site.open()
    tab = site.foreman.open_tab("/houses/{site.house.id}/work")
    stages = css("article [aria-current=step]")
    tab.click("Close the walls in Kitchen")
    tab.click(css("dialog button", text: "Close the walls"))
    expect tab.texts(stages) == ["Closed walls", "Open walls", "Open walls"]
    tab.click("Mark as painted in Kitchen")
    tab.click(css("dialog button", text: "Mark as painted"))
    expect tab.texts(stages) == ["Painted", "Open walls", "Open walls"]
    expect site.ann.open_tab("/").texts(css(".cutaway .stage"))
      == ["Painted", "Open walls", "Open walls"]

    tab.click("More for Kitchen")
    tab.click("Move back to closed walls")
    tab.click("Move back")
    expect tab.texts(stages) == ["Closed walls", "Open walls", "Open walls"]
  })
}

test "a second press from an old screen doesn't move a room twice" {
  play(() => {
    site = Site.open()
    closing = Server.stages.advance(position(site.kitchen, :open_walls))
    site.foreman.send(closing)
    expect site.foreman.send(closing) fails e
      and e.message
        == "Someone has already moved Kitchen to “Closed walls”, so nothing was changed."
    expect site.room("Kitchen").stage is :closed_walls
  })
}

test "a room can't go before the first stage, or past the last" {
  play(() => {
    site = Site.open()
    expect site.foreman.send(Server.stages.move_back(position(site.kitchen, :open_walls))) fails e
      and e.message == "Kitchen is still at the first stage."
    site.advance(site.kitchen, to: :painted)
    expect site.foreman.send(Server.stages.advance(position(site.kitchen, :painted))) fails e
      and e.message == "Kitchen is already at the last stage."
  })
}

test "nobody but the foreman is offered a move, or can make one" with test_tabs {
  play(() => {
    site = Site.open()
    site.advance(site.kitchen, to: :closed_walls)
    for person in [copy site.ann, copy site.contractor, copy site.electrician] {
      tab = person.open_tab("/houses/{site.house.id}/work")
      expect tab.count(css("article button")) == 0
      seen = position(site.kitchen, :closed_walls)
      expect person.send(Server.stages.advance(seen)) fails e and e.kind is :forbidden
      expect person.send(Server.stages.move_back(seen)) fails e and e.kind is :forbidden
    }
  })
}

// ## Dates
// A scene starts on March 1, 2027.

fn plan_for_march(room: houses.Room, day: Int) -> calls.ExportCall<time.Date?> {
  change = Edit<time.Date?>.of(none, time.Date.of(2027, 3, day))
  Server.stages.plan(position(room, :open_walls), change, false)
}

test "the foreman sets a date for a whole house, and moving a room clears its own" with test_tabs {
  play(() => {
    site = Site.open()
    tab = site.foreman.open_tab("/houses/{site.house.id}/work")
    tab.click("Due date for Kitchen")
    tab.type("Date", "2027-02-27")
    tab.click("Save")
    expect tab.is_visible("That date has passed.")
    tab.type("Date", "2027-03-05")
    tab.click(css("input[name=is_for_all]"))
    tab.click("Save")
    soon = "Walls close in 4 days"
    expect tab.texts(css(".due")) == [soon, soon, soon]

    site.advance(site.kitchen, to: :closed_walls)
    expect site.room("Kitchen").due is none
    expect site.ann.open_tab("/").texts(css(".due")) == [soon, soon]
  })
}

test "a date for a whole house leaves out the rooms that are at another stage" {
  play(() => {
    site = Site.open()
    site.advance(site.kitchen, to: :closed_walls)
    change = Edit<time.Date?>.of(none, time.Date.of(2027, 3, 5))
    _ = site.foreman.send(Server.stages.plan(position(site.den, :open_walls), change, true))
    expect site.room("Kitchen").due is none
    expect site.foreman.send(plan_for_march(site.kitchen, 9)) fails e
      and e.message.contains("already moved")
  })
}

test "a date is accepted until it's over everywhere" {
  play(() => {
    site = Site.open()
    wait(26h)  // It's now 11:00 UTC on March 2, and still March 1 in the far west.
    _ = site.foreman.send(plan_for_march(site.kitchen, 1))
    wait(1h)
    expect site.foreman.send(plan_for_march(site.den, 1)) fails e
      and e.message == "That date has passed."
  })
}

test "a date counts down, and one that goes by doesn't change the price" with test_tabs {
  play(() => {
    site = Site.open()
    _ = site.foreman.send(plan_for_march(site.kitchen, 2))
    _ = site.foreman.send(plan_for_march(site.den, 25))
    for expected in ["Walls close tomorrow", "Walls close today", "Walls close any day now"] {
      tab = site.ann.open_tab("/")
      expect tab.texts(css(".due")) == [expected, "Walls close Mar 25"]
      tab.close()
      wait(24h)
    }

    _ = site.order(site.kitchen, 1)
    expect site.orders()[0].unit_price == 85
  })
}

test "a date for painting is counted down for two weeks, and has its year if that's another"
    with test_tabs {
  play(() => {
    (site, _) = Site.with_outlets()
    site.advance(site.office, to: :closed_walls)
    crew = site.foreman.open_tab("/houses/{site.house.id}/work")
    for (typed, shown) in [
      ("2027-03-02", "Paint goes on tomorrow"),
      ("2027-03-15", "Paint goes on in 14 days"),
      ("2027-03-16", "Paint goes on Mar 16"),
      ("2028-01-05", "Paint goes on Jan 5, 2028"),
    ] {
      crew.click("Due date for Office")
      crew.type("Date", typed)
      crew.click("Save")
      expect site.ann.open_tab("/").texts(css(".cutaway .due")) == [shown]
    }
  })
}

test "the room that's due soonest leads the wiring list and its house's card" with test_tabs {
  play(() => {
    site = Site.open()
    _ = (site.order(site.kitchen, 1), site.order(site.den, 1))
    _ = site.foreman.send(plan_for_march(site.den, 9))
    tab = site.foreman.open_tab("/wiring")
    expect tab.texts(css("article h2")) == ["Lot 1 · Den", "Lot 1 · Kitchen"]

    _ = site.foreman.send(plan_for_march(site.kitchen, 20))
    tab.click("Site")
    expect tab.texts(css(".next > *")) == ["Next: Den", "Walls close in 8 days"]
    expect site.contractor.send(plan_for_march(site.kitchen, 3)) fails e and e.kind is :forbidden
  })
}

test "a card's due date and order deadline are buttons side by side, at any width" with test_tabs {
  play(() => {
    site = Site.open()
    site.advance(site.kitchen, to: :closed_walls)
    for room in [site.office, site.den] { site.advance(room, to: :painted) }
    tab = site.foreman.open_tab("/houses/{site.house.id}/work")
    buttons = css(".dates button:not(.ghost)")
    expect tab.texts(buttons) == ["Due date", "Order deadline", "Order deadline", "Order deadline"]
    for width in [1280, 800, 390, 320] {
      tab.resize(width, 800)
      boxes = tab.bounding_boxes(buttons)
      expect boxes[0].y == boxes[1].y and boxes[0].x + boxes[0].width < boxes[1].x
    }
  })
}
