// How the contractor sets up a house and its rooms.
import calls
import unicode
import server/backend { Tx }
import ./access
import ./state { House, Name, Note, Room, State }

pub data Details { name: Name, address: Note }

// Returns the new house's id.
export mutation add_house(
  edit db: State,
  edit tx: Tx,
  details: Details,
  rooms: List<Name>,
) -> Text {
  access.permit(tx, :set_up_houses)
  if rooms.is_empty() {
    fail calls.invalid("List at least one room.", field: "rooms")
  }

  house_id = tx.new_id()
  check_house_name(db, house_id, details.name)
  db.houses.insert(house_id, House { name: details.name, address: details.address })
  for name in rooms {
    room_id = tx.new_id()
    check_room_name(db, house_id, room_id, name)
    db.rooms.insert((house_id, room_id), Room { name })
  }

  house_id
}

// The crew goes by names, so two houses can't share one, and nor can two rooms in a house.
fn check_house_name(db: State, house_id: Str, name: Str) {
  for row in db.houses.all() {
    if row.key() != house_id and is_same_name(row.value().name, name) {
      fail calls.invalid("There's already a house with that name.", field: "name")
    }
  }
}

fn check_room_name(db: State, house_id: Str, room_id: Str, name: Str) {
  for row in db.rooms.all().under(house_id) {
    if row.key().1 != room_id and is_same_name(row.value().name, name) {
      fail calls.invalid("A house can't have two rooms called “{name}”.")
    }
  }
}

fn is_same_name(a: Str, b: Str) -> Bool { unicode.name_key(a) == unicode.name_key(b) }
