import test_tabs { css }
import server/scenarios
import ./helpers { new_house, signed_in }
import ./houses
import ./main { play }
import ./site { Site }
import ./orders

with scenarios

test "the contractor adds a house, whose rooms all start with open walls" with test_tabs {
  play(() => {
    tab = signed_in("admin").open_tab("/")
    expect tab.is_visible("There are no houses yet")
    tab.click("New house")
    tab.type("Name", "Lot 4")
    tab.type("Address", "12 Alder Lane")
    tab.press_in("Rooms", "backspace")  // This takes the garage off the usual rooms.
    tab.type("Rooms", "Studio")
    tab.press("enter")
    tab.click("Add house")

    expect tab.texts(css("article h2")) == ["Lot 4"]
      and tab.is_visible("12 Alder Lane · No buyer yet")
    expect tab.texts(css("[data-stage=open_walls] .room-name"))
      == ["Kitchen", "Living room", "Main bedroom", "Bedroom 2", "Bathroom", "Studio"]
  })
}

test "a house needs rooms, and names that tell it and them apart" {
  play(() => {
    contractor = signed_in("admin")
    _ = new_house(contractor, "Lot 4")
    (taken, free) = (Details { name: "lot 4", address: "" }, Details { name: "Lot 5", address: "" })
    expect contractor.send(Server.setup.add_house(taken, ["Hall"])) fails e
      and e.message == "There's already a house with that name."
    expect contractor.send(Server.setup.add_house(free, [])) fails e
      and e.message == "List at least one room."
    expect contractor.send(Server.setup.add_house(free, ["Hall", "HALL"])) fails e
      and e.message == "A house can't have two rooms called “HALL”."
    expect contractor.send(Server.houses.list()).size == 1
  })
}

test "a second space doesn't make a house's name a new one" {
  play(() => {
    contractor = signed_in("admin")
    _ = new_house(contractor, "Lot 4")
    twin = Details { name: "Lot  4", address: "" }
    expect contractor.send(Server.setup.add_house(twin, ["Hall"])) fails e
      and e.message == "There's already a house with that name."
  })
}

test "the contractor corrects a house's address and its rooms" with test_tabs {
  play(() => {
    contractor = signed_in("admin")
    tab = contractor.open_tab("/houses/{new_house(contractor, "Lot 4").id}")
    tab.click("Setup")
    tab.type("Address", "3 Heron Court")
    tab.click("Save")
    expect tab.is_visible("3 Heron Court · No buyer yet")

    tab.type("Another room", "Loft")
    tab.click("Add room")
    tab.click("Rename Bedroom")
    tab.type("Room's name", "loft")
    tab.click("Rename")
    expect tab.is_visible("A house can't have two rooms called “loft”.")
    tab.type("Room's name", "Nursery")
    tab.click("Rename")
    tab.click("Delete Kitchen")
    tab.click(css("dialog button", text: "Delete"))
    expect tab.texts(css(".room-name")) == ["Nursery", "Loft"]

    tab.click("Delete this house")
    tab.click(css("dialog button", text: "Delete"))
    expect tab.is_visible("There are no houses yet")
  })
}

test "nothing that a buyer relies on can be deleted" {
  play(() => {
    site = Site.open()
    (contractor, house_id) = (copy site.contractor, copy site.house.id)
    expect contractor.send(Server.setup.remove_house(house_id)) fails e
      and e.message == "Lot 1 has a buyer. Take them off it under People first."

    order = site.order(site.kitchen, 1)
    removing_kitchen = Server.setup.remove_room(house_id, site.kitchen.id)
    expect contractor.send(removing_kitchen) fails e
      and e.message == "Kitchen has orders, so it can't be deleted."

    site.ann.send(Server.orders.remove(order))
    contractor.send(removing_kitchen)
    contractor.send(Server.setup.remove_room(house_id, site.office.id))
    expect contractor.send(Server.setup.remove_room(house_id, site.den.id)) fails e
      and e.message == "A house needs at least one room."
    expect contractor.send(Server.setup.remove_house(house_id)) fails e
      and e.message == "Work on Lot 1 has begun, so it stays on record."
  })
}
