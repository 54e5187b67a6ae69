// The rules about handing a house over, and reopening it.
part of state

fn handover_rules(before: State, after: State, edit tx: saved_state.Tx) {
  State { houses, rooms, orders, .. } = after
  role = roles.with_rank(tx.role)

  kept_handover = tx.keeps_rule(
    "only the foreman hands a house over or reopens it, and it has to be finished first",
    houses.all_changes(before.houses, (id, _, _) => {
      (was, now) = (before.is_handed_over(id), after.is_handed_over(id))
      was == now or (role is :foreman and (was or after.is_finished(id)))
    }),
  )
  proved require kept_handover

  kept_closed = tx.keeps_rule(
    "the rooms and orders of a house that's been handed over don't change",
    rooms.all_changes(before.rooms, (key, _, _) => not before.is_handed_over(key.0))
      and orders.all_changes(before.orders, (key, _, _) => not before.is_handed_over(key.0)),
  )
  proved require kept_closed

  kept_handover_entries = tx.keeps_rule(
    "an entry says whether a house was handed over or reopened",
    houses.all_changes(before.houses, (id, _, _) => {
      is_closed = after.is_handed_over(id)
      before.is_handed_over(id) == is_closed
        or all_new_events(before, after, id, event => if is_closed {
          event is :handed_over
        } else {
          event is :reopened
        })
    }),
  )
  proved require kept_handover_entries
}

fn State.is_handed_over(self, house_id: Str) -> Bool {
  @houses.get(house_id)?.is_handed_over == true
}

fn is_handover(before: State, after: State, house_id: Str) -> Bool {
  not before.is_handed_over(house_id) and after.is_handed_over(house_id)
}
