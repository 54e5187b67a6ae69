// The rules about saved data. They run after every change, and one that breaks a rule saves
// nothing. Each `proved require` has `stet prove` show that no mutation can break that rule.
part of state

pub State is saved_state.Stored {
  keeps_members = true
  keeps_jobs = true
  staff_role = Role.contractor.rank  // Only a contractor can call an export that takes `Staff`.

  fn rules(before: State, after: State, edit tx: saved_state.Tx) {
    // A new table won't compile until it's listed here.
    State { names, extras, houses, rooms, orders, homes } = after
    role = roles.with_rank(tx.role)

    only_own_name = names.all_changes(before.names, (user_id, _, _) => user_id == tx.user_id)
    tx.guard_rule(
      "only the contractor can set someone else's name",
      only_own_name or role is :contractor,
    )

    kept_price_list = tx.keeps_rule(
      "only the contractor changes the price list",
      extras.all_changes(before.extras, (_, _, _) => role is :contractor),
    )
    proved require kept_price_list

    kept_setup = tx.keeps_rule(
      "only the contractor sets up houses and rooms",
      role is :contractor
        or (houses.all_changes(before.houses, (_, _, _) => false)
          and rooms.all_changes(before.rooms, (_, was, now) => was?.name == now?.name)),
    )
    proved require kept_setup

    kept_homes = tx.keeps_rule(
      "only the contractor says who is buying a house",
      homes.all_changes(before.homes, (_, _, _) => role is :contractor),
    )
    proved require kept_homes

    kept_moves = tx.keeps_rule(
      "a room starts with open walls, and only the foreman moves it, one stage at a time",
      rooms.all_changes(before.rooms, (_, was, now) => is_fair_move(role, was, now)),
    )
    proved require kept_moves

    kept_own_orders = tx.keeps_rule(
      "only a house's buyers add or remove its orders",
      orders.all_changes(before.orders, (key, was, now) => {
        (was is none) == (now is none) or (role is :buyer and homes.get(tx.user_id) == key.0)
      }),
    )
    proved require kept_own_orders

    kept_pricing = tx.keeps_rule(
      "an order is accepted at the listed price for its room's stage",
      orders.all_changes(before.orders, (key, was, now) => {
        if was is not none { return true }
        order = now else return true
        terms = order.terms.read(private_rows.read_as(key.0)) else return false
        after.stage_of(key) == order.stage and after.is_listed_price(terms, order.stage)
      }),
    )
    proved require kept_pricing

    kept_terms = tx.keeps_rule(
      "an order keeps the stage, the price and the terms at which it was accepted",
      orders.all_changes(before.orders, (_, was, now) => keeps_terms(was, now)),
    )
    proved require kept_terms
  }
}

fn State.stage_of(self, order: OrderKey) -> Stage? { @rooms.get((order.0, order.1))?.stage }

// This doesn't call `Prices.at`, or a mistake there would change the rule along with the code.
fn State.is_listed_price(self, terms: Terms, stage: Stage) -> Bool {
  extra = @extras.get(terms.extra_id) else return false
  extra.is_offered and match stage {
    :open_walls => terms.unit_price == extra.prices.open_walls
    :closed_walls => terms.unit_price == extra.prices.closed_walls
    :painted => terms.unit_price == extra.prices.painted
  }
}

// In each of these, `was` is none for a row that's being added, and `now` for one that's being
// removed.

fn is_fair_move(role: Role, was: Room?, now: Room?) -> Bool {
  to = now?.stage else return true
  from = was?.stage else return to is :open_walls
  from == to or (role is :foreman and (to.step - from.step).abs() == 1)
}

fn keeps_terms(was: Order?, now: Order?) -> Bool {
  (some(accepted), some(changed)) = (was, now) else return true
  changed.stage == accepted.stage and changed.terms == accepted.terms
}
