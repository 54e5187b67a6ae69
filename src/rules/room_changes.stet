// The rules about changing an order's room. The other rules see that as one row that's removed and
// one that's added. So they say who may do it, that the order is unwired, and that its new room
// isn't past its deadline.
part of state

fn room_change_rules(before: State, after: State, edit tx: saved_state.Tx) {
  State { orders, history, .. } = after

  kept_whole = tx.keeps_rule(
    "an order changes room whole, to one room at the same stage, and no other order changes",
    all_room_changes(before, after, (from, to) => {
      is_same_but_for_place(before.orders.get(from), orders.get(to), to.0)
        and after.stage_of(from) == after.stage_of(to)
        and orders.all_changes(before.orders, (key, _, _) => key == from or key == to)
    }),
  )
  proved require kept_whole

  kept_entry_limit = tx.keeps_rule(
    "no change of room takes a house's history past its limit",
    all_room_changes(before, after, (_, to) => history.count_under(to.0) <= max_entries),
  )
  proved require kept_entry_limit

  kept_room_change_entries = tx.keeps_rule(
    "an entry says which order changed room, with both rooms",
    all_room_changes(before, after, (from, to) => {
      item = item_of(after, from, before.orders.get(from)) else return false
      room = after.rooms.get((to.0, to.1)) else return false
      all_new_events(before, after, to.0, event => event == :changed_room(item, room.name))
    }),
  )
  proved require kept_room_change_entries
}

// An order has left one room, and appeared under the same id in another of its house.
fn is_room_change(before: State, after: State, from: OrderKey, to: OrderKey) -> Bool {
  (from.0, from.2) == (to.0, to.2)
    and (before.orders.has(from) and not after.orders.has(from))
    and (after.orders.has(to) and not before.orders.has(to))
}

fn all_room_changes(before: State, after: State, is_fair: fn(OrderKey, OrderKey) -> Bool) -> Bool {
  after.orders.all_changes(before.orders, (to, was, _) => {
    was is not none or after.orders.all_changes(before.orders, (from, _, _) => {
      not is_room_change(before, after, from, to) or is_fair(from, to)
    })
  })
}

// Whether this key is either end of a change of room. A rule that lets such a key off has to say
// which of the rules above covers it instead.
fn changes_room(before: State, after: State, key: OrderKey) -> Bool {
  any_change(before.orders, after.orders, (other, _, _) => {
    is_room_change(before, after, key, other) or is_room_change(before, after, other, key)
  })
}

fn is_same_but_for_place(was: Order?, now: Order?, house_id: Str) -> Bool {
  (some(from), some(to)) = (was, now) else return false
  agreed = from.terms.read(private_rows.read_as(house_id)) else return false
  terms = to.terms.read(private_rows.read_as(house_id)) else return false
  to == Order { ..from, terms: to.terms }
    and terms == Terms { ..agreed, placement: terms.placement }
}
