// How the foreman says when a room stops taking orders.
import calls { Edit, Seen }
import server/backend { Now, Tx, User }
import server/private_rows
import ./access { Visit }
import ./history
import ./notices
import ./stages
import ./stages { Position }
import ./state { Room, RoomKey, RoomTable, State }

// A deadline of none lifts it. With `is_for_all`, the same goes for every room in the house that's
// at the same stage. `zone_name` is the foreman's time zone, for the buyers' mail.
export mutation set(
  edit db: State,
  edit tx: Tx,
  seen: Seen<Position>,
  zone_name: Text,
  change: Edit<Moment?>,
  is_for_all: Bool,
) -> Moment? {
  spec at = seen.value

  // The rooms that the press covers have the new deadline, and nothing else about any room changes.
  claim if succeeds {
    stages.may_move(old db, old tx, at) and every key: RoomKey {
      was = old db.rooms.row(key)
      is_covered =
        key.0 == at.house_id and (key.1 == at.room_id or (is_for_all and was?.stage == at.stage))
      db.rooms.row(key)
        == if is_covered and was is some(room) {
          some(Room { ..room, deadline: result })
        } else {
          was
        }
    }
  }

  // The rules check that its entry has each room that changed. It has no other.
  claim if succeeds {
    every key: (Text, Text) {
      if old db.history.row(key) is none and db.history.row(key) is some(row) {
        row.read(private_rows.read_as(key.0))?.event is some(:set_deadline(names, _))
          and have_changed(old db.rooms, db.rooms, key.0, names)
      }
    }
  }

  claim identical(db.requests, old db.requests) and identical(db.orders, old db.orders)

  (visit, room) = stages.room_as_seen(db, tx, :set_deadlines, seen)
  deadline = change.over(room.deadline)
  if deadline is some(at) and at <= tx.now { fail calls.invalid("That time has passed.") }

  changing = visit.rooms(db).filter(((id, other)) => {
    is_covered = id == seen.value.room_id or (is_for_all and other.stage == room.stage)
    is_covered and other.deadline != deadline
  })

  if changing.is_empty() { return deadline }
  put_deadline(edit db.rooms, visit.house_id, changing, deadline)
  room_names = changing.map(((_, other)) => Text(other.name))

  // These steps lead the prover to the rules about the entry.
  prove changing[0].1.deadline != deadline
  prove every key: RoomKey {
    db.rooms.row(key) == old db.rooms.row(key)
      or (key.0 == visit.house_id
        and db.rooms.row(key) is some(now)
        and now.deadline == deadline
        and room_names.has(Text(now.name)))
  }

  prove every (id, other) in changing {
    old db.rooms.row((visit.house_id, id)) == other
      and db.rooms.row((visit.house_id, id)) == Room { ..other, deadline }
      and other.deadline != deadline
  }

  prove have_changed(old db.rooms, db.rooms, visit.house_id, room_names)
  history.record(edit db, edit tx, visit, :set_deadline(room_names, deadline))
  notices.tell_buyers(db, edit tx, visit, notices.of_deadline(room_names, deadline, zone_name))
  deadline
}

spec fn have_changed(before: RoomTable, after: RoomTable, house_id: Text, names: [Text]) -> Bool {
  every name in names {
    any id: Text {
      after.row((house_id, id)) is some(room)
        and room.name == name
        and before.row((house_id, id))?.deadline != room.deadline
    }
  }
}

// The page goes by this to tell whether a deadline has passed, since a device's clock may be wrong.
export query clock(_: User, now: Now) -> Moment { now }

// For a house that's being handed over.
pub fn clear_all(edit db: State, visit: Visit) {
  changing = visit.rooms(db).filter(((_, room)) => room.deadline is not none)
  put_deadline(edit db.rooms, visit.house_id, changing, none)
}

fn put_deadline(edit all: RoomTable, house_id: Text, rooms: [(Text, Room)], deadline: Moment?) {
  proved require every (id, room) in rooms { all.row((house_id, id)) == room }
  claim has_deadline_in(old all, all, house_id, rooms, deadline)

  for done, (id, room) in rooms {
    invariant has_deadline_in(old all, all, house_id, rooms[..done], deadline)

    all.put((house_id, id), Room { ..room, deadline })
  }
}

// Those rooms have that deadline, and nothing else has changed.
spec fn has_deadline_in(
  before: RoomTable,
  after: RoomTable,
  house_id: Text,
  rooms: [(Text, Room)],
  deadline: Moment?,
) -> Bool {
  every key: RoomKey {
    if key.0 == house_id and rooms.any(it => it.0 == key.1) {
      before.row(key) is some(room) and after.row(key) == Room { ..room, deadline }
    } else {
      after.row(key) == before.row(key)
    }
  }
}

pub fn has_passed(room: Room, now: Moment) -> Bool { room.deadline is some(at) and at <= now }
