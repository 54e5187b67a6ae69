import test_tabs { css }
import server/scenarios { TestClient }
import ./account { signed_in }
import ./houses
import ./main { play }

with scenarios

// Adds a house that has a kitchen and a bedroom.
pub fn new_house(contractor: TestClient, name: Str) -> houses.House {
  details = Details { name, address: "Alder Lane" }
  id = contractor.send(Server.setup.add_house(details, ["Kitchen", "Bedroom"]))
  contractor.send(Server.houses.one(id))
}

test "the contractor adds a house, whose rooms all start with open walls" with test_tabs {
  play(() => {
    tab = signed_in("admin").open_tab("/")
    expect tab.is_visible("There are no houses yet")
    tab.click("New house")
    tab.type("Name", "Lot 4")
    tab.type("Address", "12 Alder Lane")
    tab.press_in("Rooms", "backspace")  // This takes the garage off the usual rooms.
    tab.type("Rooms", "Studio")
    tab.press("enter")
    tab.click("Add house")

    expect tab.texts(css("article h2")) == ["Lot 4"]
      and tab.is_visible("12 Alder Lane · No buyer yet")
    expect tab.texts(css("[data-stage=open_walls] .room-name"))
      == ["Kitchen", "Living room", "Main bedroom", "Bedroom 2", "Bathroom", "Studio"]
  })
}

test "a house needs rooms, and names that tell it and them apart" {
  play(() => {
    contractor = signed_in("admin")
    _ = new_house(contractor, "Lot 4")
    (taken, free) = (Details { name: "lot 4", address: "" }, Details { name: "Lot 5", address: "" })
    expect contractor.send(Server.setup.add_house(taken, ["Hall"])) fails e
      and e.message == "There's already a house with that name."
    expect contractor.send(Server.setup.add_house(free, [])) fails e
      and e.message == "List at least one room."
    expect contractor.send(Server.setup.add_house(free, ["Hall", "HALL"])) fails e
      and e.message == "A house can't have two rooms called “HALL”."
    expect contractor.send(Server.houses.list()).size == 1
  })
}
