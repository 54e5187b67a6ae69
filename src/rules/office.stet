// The rules about what the contractor keeps: names, the price list, houses and who is buying them.
part of state

fn office_rules(before: State, after: State, edit tx: saved_state.Tx) {
  State { names, extras, houses, rooms, homes, arrivals, .. } = after
  role = roles.with_rank(tx.role)

  only_own_name = names.all_changes(before.names, (user_id, _, _) => user_id == tx.user_id)
  tx.guard_rule(
    "only the contractor can set someone else's name",
    only_own_name or role is :contractor,
  )

  kept_price_list = tx.keeps_rule(
    "only the contractor changes the price list",
    extras.all_changes(before.extras, (_, _, _) => role is :contractor),
  )
  proved require kept_price_list

  kept_setup = tx.keeps_rule(
    "only the contractor sets up houses and rooms",
    role is :contractor
      or (houses.all_changes(before.houses, (_, was, now) => {
        was?.name == now?.name and was?.address == now?.address
      }) and rooms.all_changes(before.rooms, (_, was, now) => was?.name == now?.name)),
  )
  proved require kept_setup

  kept_homes = tx.keeps_rule(
    "only the contractor says who is buying a house",
    homes.all_changes(before.homes, (_, _, _) => role is :contractor),
  )
  proved require kept_homes

  kept_arrivals = tx.keeps_rule(
    "a buyer arrives at the end of a house's history, and only when they're given that house",
    homes.all_changes(before.homes, (id, _, _) => is_fair_arrival(before, after, id))
      and arrivals.all_changes(before.arrivals, (id, _, _) => is_fair_arrival(before, after, id)),
  )
  proved require kept_arrivals
}

fn is_fair_arrival(before: State, after: State, buyer_id: Str) -> Bool {
  arrival = after.arrivals.get(buyer_id)
  home = after.homes.get(buyer_id) else return arrival is none
  if before.homes.get(buyer_id) == home { return arrival == before.arrivals.get(buyer_id) }
  arrival == after.newest_entry_id(home)
}
