// The rules about when a room stops taking orders.
part of state

fn deadline_rules(before: State, after: State, edit tx: saved_state.Tx) {
  State { houses, rooms, orders, .. } = after
  role = roles.with_rank(tx.role)

  kept_deadlines = tx.keeps_rule(
    "only the foreman changes a deadline, and a new one is in the future",
    rooms.all_changes(before.rooms, (_, was, now) => {
      now is none
        or was?.deadline == now?.deadline
        or (role is :foreman and not is_past_deadline(now, tx.now))
    }),
  )
  proved require kept_deadlines

  kept_clearing = tx.keeps_rule(
    "a move clears its room's deadline, and a handover all of its house's",
    rooms.all_changes(before.rooms, (_, was, now) => not is_move(was, now) or now?.deadline is none)
      and houses.all_changes(before.houses, (id, _, _) => {
        not is_handover(before, after, id) or after.has_no_deadline(id)
      }),
  )
  proved require kept_clearing

  kept_final = tx.keeps_rule(
    "past its deadline, a room gains no order unless the foreman accepts a request",
    orders.all_changes(before.orders, (key, was, now) => {
      was is not none
        or not is_past_deadline(before.rooms.get((key.0, key.1)), tx.now)
        or (role is :foreman and is_acceptance(before, after, key, now))
    }),
  )
  proved require kept_final

  kept_deadline_entries = tx.keeps_rule(
    "a press that changes deadlines writes one entry, with each of its rooms and the new time",
    rooms.all_changes(before.rooms, (key, was, now) => {
      if not is_new_deadline(was, now) or is_handover(before, after, key.0) { return true }
      has_one_new_entry(before, after, key.0)
        and all_new_events(before, after, key.0, event => tells_of_deadline(event, now))
    }),
  )
  proved require kept_deadline_entries
}

// This doesn't call `deadlines.has_passed`, or a mistake there would change the rules too.
fn is_past_deadline(room: Room?, now: Moment) -> Bool {
  room?.deadline is some(deadline) and now >= deadline
}

fn State.has_no_deadline(self, house_id: Str) -> Bool {
  claim result == every id: Text { @rooms.row((house_id, id))?.deadline is none }

  found = @rooms.all().under(house_id).to_list()
  prove every (key, room) in found { @rooms.row((house_id, key.1)) == room }
  found.all(((_, room)) => room.deadline is none)
}

// A move has its own entry, and always clears the deadline.
fn is_new_deadline(was: Room?, now: Room?) -> Bool {
  was is some(from) and now is some(to) and from.stage == to.stage and from.deadline != to.deadline
}

fn tells_of_deadline(event: Event, now: Room?) -> Bool {
  (:set_deadline(names, to), some(room)) = (event, now) else return false
  names.has(room.name) and to == room.deadline
}
