import test_tabs { css }
import server/scenarios { TestClient }
import ./houses
import ./main { play }
import ./site { Site }

with scenarios

pub fn position(room: houses.Room, stage: Stage) -> Seen<Position> {
  Seen.of(Position { house_id: room.house_id, room_id: room.id, stage })
}

test "the foreman moves one room on to the last stage, and then back one" with test_tabs {
  play(() => {
    site = Site.open()
    tab = site.foreman.open_tab("/houses/{site.house.id}/work")
    stages = css("article [aria-current=step]")
    tab.click("Close the walls in Kitchen")
    tab.click(css("dialog button", text: "Close the walls"))
    expect tab.texts(stages) == ["Closed walls", "Open walls"]
    tab.click("Mark as painted in Kitchen")
    tab.click(css("dialog button", text: "Mark as painted"))
    expect tab.texts(stages) == ["Painted", "Open walls"]
    expect site.ann.open_tab("/").texts(css(".cutaway .stage")) == ["Painted", "Open walls"]

    tab.click("More for Kitchen")
    tab.click("Move back to closed walls")
    tab.click("Move back")
    expect tab.texts(stages) == ["Closed walls", "Open walls"]
  })
}

test "a second press from an old screen doesn't move a room twice" {
  play(() => {
    site = Site.open()
    closing = Server.stages.advance(position(site.kitchen, :open_walls))
    site.foreman.send(closing)
    expect site.foreman.send(closing) fails e
      and e.message
        == "Someone has already moved Kitchen to “Closed walls”, so nothing was changed."
    expect site.kitchen_now().stage is :closed_walls
  })
}

test "a room can't go before the first stage, or past the last" {
  play(() => {
    site = Site.open()
    expect site.foreman.send(Server.stages.move_back(position(site.kitchen, :open_walls))) fails e
      and e.message == "Kitchen is still at the first stage."
    site.advance(site.kitchen, to: :painted)
    expect site.foreman.send(Server.stages.advance(position(site.kitchen, :painted))) fails e
      and e.message == "Kitchen is already at the last stage."
  })
}

test "nobody but the foreman is offered a move, or can make one" with test_tabs {
  play(() => {
    site = Site.open()
    site.advance(site.kitchen, to: :closed_walls)
    for person in [copy site.ann, copy site.contractor, site.electrician()] {
      tab = person.open_tab("/houses/{site.house.id}/work")
      expect tab.count(css("article button")) == 0
      seen = position(site.kitchen, :closed_walls)
      expect person.send(Server.stages.advance(seen)) fails e and e.kind is :forbidden
      expect person.send(Server.stages.move_back(seen)) fails e and e.kind is :forbidden
    }
  })
}
