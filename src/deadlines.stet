// How the foreman says when a room stops taking orders.
import calls { Edit, Seen }
import server/backend { Now, Tx, User }
import ./access { Visit }
import ./history
import ./notices
import ./stages
import ./stages { Position }
import ./state { Room, State }

// A deadline of none lifts it. With `is_for_all`, the same goes for every room in the house that's
// at the same stage. `zone_name` is the foreman's time zone, for the buyers' mail.
export mutation set(
  edit db: State,
  edit tx: Tx,
  seen: Seen<Position>,
  zone_name: Text,
  change: Edit<Moment?>,
  is_for_all: Bool,
) -> Moment? {
  (visit, room) = stages.room_as_seen(db, tx, :set_deadlines, seen)
  deadline = change.over(room.deadline)
  if deadline is some(at) and at <= tx.now { fail calls.invalid("That time has passed.") }

  changing = visit.rooms(db).filter(((id, other)) => {
    is_covered = id == seen.value.room_id or (is_for_all and other.stage == room.stage)
    is_covered and other.deadline != deadline
  })

  if changing.is_empty() { return deadline }
  for (id, other) in changing {
    db.rooms.put((visit.house_id, id), Room { ..other, deadline })
  }

  room_names = changing.map(((_, other)) => Text(other.name))
  history.record(edit db, edit tx, visit, :set_deadline(room_names, deadline))
  notices.tell_buyers(db, edit tx, visit, notices.of_deadline(room_names, deadline, zone_name))
  deadline
}

// The page goes by this to tell whether a deadline has passed, since a device's clock may be wrong.
export query clock(_: User, now: Now) -> Moment { now }

// For a house that's being handed over.
pub fn clear_all(edit db: State, visit: Visit) {
  for (id, room) in visit.rooms(db) {
    if room.deadline is not none {
      db.rooms.put((visit.house_id, id), Room { ..room, deadline: none })
    }
  }
}

pub fn has_passed(room: Room, now: Moment) -> Bool { room.deadline is some(at) and at <= now }
