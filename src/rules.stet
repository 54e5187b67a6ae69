// The rules about saved data. They run after every change, and one that breaks a rule saves
// nothing. Each `proved require` has `stet prove` show that no mutation can break that rule.
part of state

pub State is saved_state.Stored {
  keeps_members = true
  keeps_jobs = true
  staff_role = Role.contractor.rank  // Only a contractor can call an export that takes `Staff`.

  fn rules(before: State, after: State, edit tx: saved_state.Tx) {
    // A new table won't compile until it's listed here.
    State { names, extras, houses, rooms, homes } = after
    role = roles.with_rank(tx.role)

    only_own_name = names.all_changes(before.names, (user_id, _, _) => user_id == tx.user_id)
    tx.guard_rule(
      "only the contractor can set someone else's name",
      only_own_name or role is :contractor,
    )

    kept_price_list = tx.keeps_rule(
      "only the contractor changes the price list",
      extras.all_changes(before.extras, (_, _, _) => role is :contractor),
    )
    proved require kept_price_list

    kept_setup = tx.keeps_rule(
      "only the contractor sets up houses and rooms",
      role is :contractor
        or (houses.all_changes(before.houses, (_, _, _) => false)
          and rooms.all_changes(before.rooms, (_, was, now) => was?.name == now?.name)),
    )
    proved require kept_setup

    kept_homes = tx.keeps_rule(
      "only the contractor says who is buying a house",
      homes.all_changes(before.homes, (_, _, _) => role is :contractor),
    )
    proved require kept_homes

    kept_moves = tx.keeps_rule(
      "a room starts with open walls, and only the foreman moves it, one stage at a time",
      rooms.all_changes(before.rooms, (_, was, now) => is_fair_move(role, was, now)),
    )
    proved require kept_moves
  }
}

// In each of these, `was` is none for a row that's being added, and `now` for one that's being
// removed.

fn is_fair_move(role: Role, was: Room?, now: Room?) -> Bool {
  to = now?.stage else return true
  from = was?.stage else return to is :open_walls
  from == to or (role is :foreman and (to.step - from.step).abs() == 1)
}
