// How the contractor sets up a house and its rooms.
import calls { Edit }
import server/backend { Tx, User }
import ./access
import ./names
import ./state { House, Name, Note, Room, RoomKey, State }

pub data Details { name: Name, address: Note }

fn Details.new(house: House) -> Details { Details { name: house.name, address: house.address } }

// ## Houses

// Returns the new house's id.
export mutation add_house(
  edit db: State,
  edit tx: Tx,
  details: Details,
  rooms: List<Name>,
) -> Text {
  access.permit(tx, :set_up_houses)
  if rooms.is_empty() {
    fail calls.invalid("List at least one room.", field: "rooms")
  }

  house_id = tx.new_id()
  check_house_name(db, house_id, details.name)
  db.houses.insert(house_id, House { name: details.name, address: details.address })
  for name in rooms { insert_room(edit db, edit tx, house_id, name) }
  house_id
}

export query details(user: User, db: State, house_id: Text) -> Details {
  access.permit_reading(user, :set_up_houses)
  Details(access.visit(db, user, house_id).house)
}

export mutation update_house(
  edit db: State,
  edit tx: Tx,
  house_id: Text,
  change: Edit<Details>,
) -> Details {
  saved = access.visit_to(db, tx, :set_up_houses, house_id).house
  Details { name, address } = change.over(Details(saved))
  check_house_name(db, house_id, name)
  db.houses.put(house_id, House { ..saved, name, address })
  Details { name, address }
}

// This is for a house that was added by mistake.
export mutation remove_house(edit db: State, edit tx: Tx, house_id: Text) {
  visit = access.visit_to(db, tx, :set_up_houses, house_id)
  if db.history.count_under(house_id) > 0
      or db.orders.count_under(house_id) > 0
      or db.requests.count_under(house_id) > 0 {
    fail calls.invalid("Work on {visit.house.name} has begun, so it stays on record.")
  }

  if not visit.buyer_ids(db).is_empty() {
    fail calls.invalid("{visit.house.name} has a buyer. Take them off it under People first.")
  }

  _ = db.rooms.remove_range(:under(house_id))
  db.houses.remove(house_id)
}

// ## Rooms

export mutation add_room(edit db: State, edit tx: Tx, house_id: Text, name: Name) {
  _ = access.visit_to(db, tx, :set_up_houses, house_id)
  insert_room(edit db, edit tx, house_id, name)
}

export mutation rename_room(
  edit db: State,
  edit tx: Tx,
  house_id: Text,
  room_id: Text,
  change: Edit<Name>,
) -> Name {
  saved = access.visit_to(db, tx, :set_up_houses, house_id).room(db, room_id)
  name = change.over(saved.name)
  check_room_name(db, house_id, room_id, name)
  db.rooms.put((house_id, room_id), Room { ..saved, name })
  name
}

export mutation remove_room(edit db: State, edit tx: Tx, house_id: Text, room_id: Text) {
  room = access.visit_to(db, tx, :set_up_houses, house_id).room(db, room_id)
  if db.rooms.count_under(house_id) == 1 { fail calls.invalid("A house needs at least one room.") }
  delete_room(edit db, (house_id, room_id), room.name)
}

fn insert_room(edit db: State, edit tx: Tx, house_id: Str, name: Name) {
  room_id = tx.new_id()
  check_room_name(db, house_id, room_id, name)
  db.rooms.insert((house_id, room_id), Room { name })
}

fn delete_room(edit db: State, key: RoomKey, name: Str) {
  if db.orders.count_under(key) > 0 {
    fail calls.invalid("{name} has orders, so it can't be deleted.")
  }

  if db.requests.count_under(key) > 0 {
    fail calls.invalid("{name} has a waiting request, so it can't be deleted.")
  }

  db.rooms.remove(key)
}

// ## Names

fn check_house_name(db: State, house_id: Str, name: Str) {
  if names.is_taken(name, db.houses.all(), house_id, house => house.name) {
    fail calls.invalid("There's already a house with that name.", field: "name")
  }
}

fn check_room_name(db: State, house_id: Str, room_id: Str, name: Str) {
  if names.is_taken(name, db.rooms.all().under(house_id), (house_id, room_id), room => room.name) {
    fail calls.invalid("A house can't have two rooms called “{name}”.")
  }
}
