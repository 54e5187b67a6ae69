// How the foreman moves a room from stage to stage.
import calls { Seen }
import server/backend { Tx }
import ../share/pricing { Stage }
import ./access
import ./state { Room, State }

// A room as the foreman saw it. A press on an old screen mustn't move it a second stage.
pub data Position { house_id: Text, room_id: Text, stage: Stage }

export mutation advance(edit db: State, edit tx: Tx, seen: Seen<Position>) {
  room = room_to_move(db, tx, seen)
  next = room.stage.next() else fail calls.invalid("{room.name} is already at the last stage.")
  move(edit db, seen.value, room, next)
}

// This is for putting a mistake right.
export mutation move_back(edit db: State, edit tx: Tx, seen: Seen<Position>) {
  room = room_to_move(db, tx, seen)
  previous =
    room.stage.previous() else fail calls.invalid("{room.name} is still at the first stage.")
  move(edit db, seen.value, room, previous)
}

fn room_to_move(db: State, tx: Tx, seen: Seen<Position>) -> Room {
  room = access.visit_to(db, tx, :move_rooms, seen.value.house_id).room(db, seen.value.room_id)
  seen.check_unchanged(
    Position { ..seen.value, stage: room.stage },
    message: "Someone has already moved {room.name} to “{room.stage.label}”, so nothing was changed.",
  )

  room
}

fn move(edit db: State, from: Position, room: Room, to: Stage) {
  db.rooms.put((from.house_id, from.room_id), Room { ..room, stage: to })
}
