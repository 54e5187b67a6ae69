// The rules about a room's stage and its due date. wiring.stet has what holds a room up.
part of state

fn room_rules(before: State, after: State, edit tx: saved_state.Tx) {
  State { rooms, .. } = after
  role = roles.with_rank(tx.role)

  kept_moves = tx.keeps_rule(
    "a room starts with open walls, and only the foreman moves it, one stage at a time",
    rooms.all_changes(before.rooms, (_, was, now) => is_fair_move(role, was, now)),
  )
  proved require kept_moves

  kept_dates = tx.keeps_rule(
    "only the foreman says when a room is due to move on",
    rooms.all_changes(before.rooms, (_, was, now) => {
      role is :foreman or now is none or was?.due == now?.due
    }),
  )
  proved require kept_dates

  kept_move_entries = tx.keeps_rule(
    "an entry says which room moved, which way, and to which stage",
    rooms.all_changes(before.rooms, (key, was, now) => {
      not is_move(was, now)
        or all_new_events(before, after, key.0, event => tells_of_move(event, was, now))
    }),
  )
  proved require kept_move_entries
}

fn is_fair_move(role: Role, was: Room?, now: Room?) -> Bool {
  to = now?.stage else return true
  from = was?.stage else return to is :open_walls
  from == to or (role is :foreman and (to.step - from.step).abs() == 1)
}

fn is_move(was: Room?, now: Room?) -> Bool {
  was is some(from) and now is some(to) and from.stage != to.stage
}

fn is_advance(was: Room?, now: Room?) -> Bool {
  was is some(from) and now is some(to) and to.stage.step > from.stage.step
}

fn tells_of_move(event: Event, was: Room?, now: Room?) -> Bool {
  (some(from), some(to)) = (was, now) else return false
  match event {
    :advanced(name, stage) => (name, stage) == (to.name, to.stage) and stage.step > from.stage.step
    :moved_back(name, stage) =>
      (name, stage) == (to.name, to.stage) and stage.step < from.stage.step
    else => false
  }
}
