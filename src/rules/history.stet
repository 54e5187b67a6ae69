// The rules about every entry in a house's history. A change does one thing to a house, and writes
// one entry there. What that entry has to say is among the rules of its own subject.
part of state

fn history_rules(before: State, after: State, edit tx: saved_state.Tx) {
  State { houses, rooms, orders, history, .. } = after

  kept_record = tx.keeps_rule(
    "every change to an order or a stage, and every handover, is written once in the history",
    orders.all_changes(before.orders, (key, _, _) => has_one_new_entry(before, after, key.0))
      and rooms.all_changes(before.rooms, (key, was, now) => {
        not is_move(was, now) or has_one_new_entry(before, after, key.0)
      })
      and houses.all_changes(before.houses, (id, _, _) => {
        before.is_handed_over(id) == after.is_handed_over(id)
          or has_one_new_entry(before, after, id)
      }),
  )
  proved require kept_record

  kept_authors = tx.keeps_rule(
    "an entry belongs to its house, and has its true author and time",
    history.all_changes(before.history, (key, was, now) => {
      (none, some(row)) = (was, now) else return true
      entry = row.read(private_rows.read_as(key.0)) else return false
      entry.author_id == tx.user_id and entry.at == tx.now
    }),
  )
  proved require kept_authors

  kept_real = tx.keeps_rule(
    "no entry is written for a house in which nothing happened",
    history.all_changes(before.history, (key, was, _) => {
      was is not none or not is_quiet(before, after, key.0)
    }),
  )
  proved require kept_real

  kept_history =
    tx.keeps_rule("the history is never edited", history.all_old_rows(before.history, _ => false))
  proved require kept_history
}

fn has_one_new_entry(before: State, after: State, house_id: Str) -> Bool {
  after.history.count_under(house_id) == before.history.count_under(house_id) + 1
}

fn all_new_events(before: State, after: State, house_id: Str, is_true: fn(Event) -> Bool) -> Bool {
  after.history.all_changes(before.history, (key, _, now) => {
    row = now else return true
    key.0 != house_id
      or (row.read(private_rows.read_as(house_id)) is some(entry) and is_true(entry.event))
  })
}

fn is_quiet(before: State, after: State, house_id: Str) -> Bool {
  before.is_handed_over(house_id) == after.is_handed_over(house_id)
    and after.orders.all_changes(before.orders, (key, _, _) => key.0 != house_id)
    and after.requests.all_changes(
      before.requests,
      (key, was, now) => key.0 != house_id or is_lapse(before, after, key, was, now),
    )
    and after.rooms.all_changes(
      before.rooms,
      (key, was, now) => key.0 != house_id or not is_move(was, now),
    )
    and has_no_new_deadline(before, after, house_id)
}

fn has_no_new_deadline(before: State, after: State, house_id: Str) -> Bool {
  claim result == every key: RoomKey {
    key.0 != house_id or not is_new_deadline(before.rooms.row(key), after.rooms.row(key))
  }

  found = after.rooms.all().under(house_id).to_list()
  found.all(((key, room)) => not is_new_deadline(before.rooms.get(key), room))
}
