import test_tabs { css }
import server/scenarios { anonymous }
import ../share/pricing { Stage }
import ./helpers { invited, new_house, signed_in }
import ./main { play }
import ./setup
import ./site { Site }

with scenarios

test "the crew sees every house, and a stranger sees none" {
  play(() => {
    contractor = signed_in("admin")
    (house, _) = (new_house(contractor, "Lot 4"), new_house(contractor, "Lot 5"))
    (worker, _) = invited("fay", each(:electrician, :foreman))
    expect worker.send(Server.houses.list()).map(it => it.name) == ["Lot 4", "Lot 5"]

    stranger = invited("mal").0
    expect stranger.send(Server.houses.list()).is_empty()
    expect stranger.send(Server.houses.one(house.id)) fails e and e.kind is :not_found
    expect anonymous().send(Server.houses.one(house.id)) fails e and e.kind is :signed_out
  })
}

test "a buyer arrives at their own house, and can't open another by its address" with test_tabs {
  play(() => {
    contractor = signed_in("admin")
    (other, own) = (new_house(contractor, "Lot 4"), new_house(contractor, "Lot 5"))
    tab = invited("ann", :buyer, own.id).0.open_tab("/")
    expect tab.texts(css("h1")) == ["Lot 5"] and tab.is_visible("Alder Lane · ann")
    expect tab.texts(css(".cutaway strong")) == ["Kitchen", "Bedroom"]

    tab.visit("/houses/{other.id}")
    expect tab.is_visible("We can't find that house.") and not tab.screen().contains("Lot 4")
  })
}

test "a buyer who has no house yet is told what to wait for" with test_tabs {
  play(() => {
    expect invited("ann").0.open_tab("/").is_visible("Your house isn't here yet")
  })
}

test "each room is drawn and labeled at its own stage, for the buyer and the crew" with test_tabs {
  play(() => {
    site = Site.open()
    (stage, drawn_with) = each((Stage.closed_walls, ".board"), (Stage.painted, ".paint"))
    site.advance(site.den, to: stage)
    for (person, room) in [(copy site.ann, ".cutaway li"), (copy site.foreman, ".rooms li")] {
      tab = person.open_tab("/")
      expect tab.count(css("{room}:has(.timber)")) == 2
      expect tab.has_text(css("{room}:has(.timber)", showing: "Kitchen"), "Open walls")
      expect tab.has_text(css("{room}:has({drawn_with})"), "Den")
      expect tab.has_text(css("{room}:has({drawn_with})"), stage.label)
    }
  })
}

test "a seven-room house has its rooms drawn equally wide" with test_tabs {
  play(() => {
    site = Site.open()
    for n in 4..=7 {
      site.contractor.send(Server.setup.add_room(site.house.id, "Room {n}"))
    }

    tab = site.ann.open_tab("/")
    for width in [1280, 390] {
      tab.resize(width, 800)
      widths = tab.bounding_boxes(css(".cutaway li")).map(box => box.width)
      expect widths.size == 7 and widths.all(it => (it - widths[0]).abs() < 1)
    }
  })
}
