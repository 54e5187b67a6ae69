// Each way of giving a name has to refuse one that looks like another.
import calls { Edit }
import server/scenarios { TestClient }
import ./extras
import ./helpers { add_extra, new_house, outlet, signed_in }
import ./main { play }
import ./setup
import ./state { Name }
import ./houses

with scenarios

type Naming =
  | add_house
  | rename_house
  | add_with_house
  | add_room
  | rename_room
  | add_extra
  | rename_extra

const look_alikes: List<Name> = [
  "Bay café", "BAY CAFÉ", " Bay café ", "Bay  café", "Bay\tcafé", "Bay\ncafé", "Bay\u{a0}café",
  "Bay \u{200b} café", "B\u{ad}ay café", "Bay cafe\u{301}", "Bay cafe\u{200b}\u{301}",
]

const others: List<Name> = ["Baycafé", "Bay cafe", "Bay café 2", "Bay-café"]

test "a house, a room or an extra is refused a name exactly when it looks like one that's taken" {
  play(() => {
    (contractor, naming) = (signed_in("admin"), each(Naming.all))
    house_id = contractor.send(Server.setup.add_house(place("Bay café"), ["Bay café", "Hall"]))
    _ = add_extra(contractor, extras.Details { ..outlet(), name: "Bay café" })
    for n, name in look_alikes + others {
      is_taken = not give_name(contractor, naming, house_id, name, spare: "Spare {n}")
      expect (name, is_taken) == (name, look_alikes.has(name))
    }
  })
}

fn place(name: Name) -> setup.Details { setup.Details { name, address: "Alder Lane" } }

// Returns whether the name was accepted. What's renamed is first added under the `spare` name.
fn give_name(
  contractor: TestClient,
  naming: Naming,
  house_id: Str,
  name: Name,
  spare: Name,
) -> Bool {
  extra = extras.Details { ..outlet(), name }
  match naming {
    :add_house => _ = contractor.send(Server.setup.add_house(place(name), ["Hall"]))
    :rename_house => {
      id = new_house(contractor, spare).id
      _ = contractor.send(Server.setup.update_house(id, Edit.of(place(spare), place(name))))
    }
    :add_with_house => _ = contractor.send(Server.setup.add_house(place(spare), ["Bay café", name]))
    :add_room => contractor.send(Server.setup.add_room(house_id, name))
    :rename_room => {
      contractor.send(Server.setup.add_room(house_id, spare))
      rooms = contractor.send(Server.houses.one(house_id)).rooms
      id = rooms[rooms.size - 1].id
      _ = contractor.send(Server.setup.rename_room(house_id, id, Edit.of(spare, name)))
    }
    :add_extra => contractor.send(Server.extras.add(extra))
    :rename_extra => {
      was = extras.Details { ..extra, name: spare }
      _ = contractor.send(Server.extras.update(add_extra(contractor, was), Edit.of(was, extra)))
    }
  } catch refusal {
    expect refusal.message.contains("with that name")
      or refusal.message.contains("two rooms called")
    return false
  }

  true
}
