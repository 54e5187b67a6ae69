// How the foreman moves a room from stage to stage, and says when that's due.
import calls { Edit, Seen }
import time
import server/backend { Tx }
import ../share/pricing { Stage }
import ./access
import ./access { Action, Visit }
import ./history
import ./orders
import ./requests
import ./roles
import ./state { Order, OrderKey, OrderTable, Room, RoomKey, State }

// A room as the foreman saw it. A press on an old screen mustn't move it a second stage.
pub data Position { house_id: Text, room_id: Text, stage: Stage }

export mutation advance(edit db: State, edit tx: Tx, seen: Seen<Position>) {
  // Nothing holds a room up but an unwired extra.
  claim succeeds
    == (may_move(old db, old tx, seen.value)
      and seen.value.stage is not :painted
      and old db.has_nothing_unwired((seen.value.house_id, seen.value.room_id)))
  claim if succeeds { has_moved(old db, db, seen.value, steps: 1) }

  (visit, room) = room_as_seen(db, tx, :move_rooms, seen)
  next = room.stage.next() else fail calls.invalid("{room.name} is already at the last stage.")
  if not db.is_all_wired((visit.house_id, seen.value.room_id)) {
    count = orders.count_unwired(orders.in_room(db, visit, seen.value.room_id))
    fail calls.invalid(
      "{room.name} can't move on until its extras are wired. It's waiting for {count}."
    )
  }

  settle(edit db.orders, (visit.house_id, seen.value.room_id), room.stage)
  move(edit db, seen.value, room, next)
  history.record(edit db, edit tx, visit, :advanced(room.name, next))
  requests.lapse_in_room(edit db, edit tx, visit, seen.value.room_id)
}

// This only changes an order that was accepted at a later stage, before its room went back.
fn settle(edit all: OrderTable, room: RoomKey, from: Stage) {
  claim every key: OrderKey {
    if (key.0, key.1) == room and (old all).row(key) is some(order) {
      all.row(key) == order.settled_from(from)
    } else {
      all.row(key) == (old all).row(key)
    }
  }

  found = all.all().under(room).to_list()
  for done, (key, order) in found {
    invariant every other: OrderKey {
      if found[..done].any(it => it.0 == other) and (old all).row(other) is some(was) {
        all.row(other) == was.settled_from(from)
      } else {
        all.row(other) == (old all).row(other)
      }
    }

    settled = order.settled_from(from)
    if settled != order { all.put(key, settled) }
  }
}

// This is for putting a mistake right.
export mutation move_back(edit db: State, edit tx: Tx, seen: Seen<Position>) {
  claim succeeds == (may_move(old db, old tx, seen.value) and seen.value.stage is not :open_walls)
  claim if succeeds { has_moved(old db, db, seen.value, steps: -1) }

  (visit, room) = room_as_seen(db, tx, :move_rooms, seen)
  previous =
    room.stage.previous() else fail calls.invalid("{room.name} is still at the first stage.")
  move(edit db, seen.value, room, previous)
  history.record(edit db, edit tx, visit, :moved_back(room.name, previous))
  requests.lapse_in_room(edit db, edit tx, visit, seen.value.room_id)
}

// The foreman is asking, the house is open, and the room is still at the stage that they saw.
pub spec fn may_move(db: State, tx: Tx, seen: Position) -> Bool {
  roles.with_rank(tx.role) is :foreman
    and db.houses.row(seen.house_id)?.is_handed_over == false
    and db.rooms.row((seen.house_id, seen.room_id))?.stage == seen.stage
}

// That room has moved and lost its date and its deadline, and no other has changed.
spec fn has_moved(before: State, after: State, from: Position, steps: Int) -> Bool {
  key = (from.house_id, from.room_id)
  after.rooms.row(key) is some(room)
    and room.stage.step == from.stage.step + steps
    and room.due is none
    and room.deadline is none
    and after.rooms.differs_only_at(before.rooms, key)
}

// With `is_for_all`, the date goes to every room in the house that's at the same stage.
export mutation plan(
  edit db: State,
  edit tx: Tx,
  seen: Seen<Position>,
  change: Edit<time.Date?>,
  is_for_all: Bool,
) -> time.Date? {
  (visit, room) = room_as_seen(db, tx, :move_rooms, seen)
  if room.stage.next() is none {
    fail calls.invalid("{room.name} is already at the last stage.")
  }

  due = change.over(room.due)
  if due is some(day) and is_over_everywhere(day, tx.now) {
    fail calls.invalid("That date has passed.")
  }

  for (id, other) in visit.rooms(db) {
    if id == seen.value.room_id or (is_for_all and other.stage == room.stage) {
      _ = db.rooms.update((visit.house_id, id), planned => { planned.due = due })
    }
  }

  due
}

// The server doesn't know the site's time zone, so a day has passed once it's over everywhere.
fn is_over_everywhere(day: time.Date, now: Moment) -> Bool { day < time.date(now - 12h) }

pub fn room_as_seen(db: State, tx: Tx, action: Action, seen: Seen<Position>) -> (Visit, Room) {
  visit = access.visit_to(db, tx, action, seen.value.house_id)
  room = visit.room(db, seen.value.room_id)
  seen.check_unchanged(
    Position { ..seen.value, stage: room.stage },
    message: "Someone has already moved {room.name} to “{room.stage.label}”, so nothing was changed.",
  )

  (visit, room)
}

fn move(edit db: State, from: Position, room: Room, to: Stage) {
  db.rooms.put((from.house_id, from.room_id), Room { ..room, stage: to, due: none, deadline: none })
}
