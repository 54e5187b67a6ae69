// The rules about who places and removes an order, and on what terms.
part of state

fn order_rules(before: State, after: State, edit tx: saved_state.Tx) {
  State { orders, requests, homes, .. } = after
  role = roles.with_rank(tx.role)

  kept_own_orders = tx.keeps_rule(
    "each order is placed or asked for by its house's buyers, and only they or the contractor remove one",
    orders.all_changes(before.orders, (key, was, now) => {
      is_its_buyer = role is :buyer and homes.get(tx.user_id) == key.0
      if was is none {
        return is_its_buyer or (role is :foreman and is_acceptance(before, after, key, now))
      }

      is_its_buyer or now is not none or role is :contractor
    }),
  )
  proved require kept_own_orders

  // An order that changes room isn't accepted anew. `kept_whole`, in room_changes.stet, has it keep
  // its price.
  kept_pricing = tx.keeps_rule(
    "an order is accepted at the listed price for its room's stage",
    orders.all_changes(before.orders, (key, was, now) => {
      if was is not none or changes_room(before, after, key) { return true }
      order = now else return true
      terms = order.terms.read(private_rows.read_as(key.0)) else return false
      after.stage_of(key) == order.stage
        and after.is_listed_price(terms.extra_id, terms.unit_price, order.stage)
    }),
  )
  proved require kept_pricing

  kept_terms = tx.keeps_rule(
    "an order keeps the stage, the price and the terms at which it was accepted",
    orders.all_changes(before.orders, (_, was, now) => keeps_terms(was, now)),
  )
  proved require kept_terms

  // Removing one writes an entry too, but each can be removed only once. A change of room adds no
  // order, by `kept_whole` in room_changes.stet, where `kept_entry_limit` limits its entries.
  kept_limits = tx.keeps_rule(
    "no order or request takes a house past its limits",
    orders.all_changes(before.orders, (key, was, _) => {
      was is not none or changes_room(before, after, key) or after.is_in_limits(key.0)
    })
      and requests.all_changes(
        before.requests,
        (key, was, _) => was is not none or after.is_in_limits(key.0),
      ),
  )
  proved require kept_limits

  // A move has its own entry, by `kept_move_entries` in rooms.stet, and so does a change of room,
  // by `kept_room_change_entries` in room_changes.stet.
  kept_order_entries = tx.keeps_rule(
    "an entry says what was done to an order, with its room, name, quantity and price",
    orders.all_changes(before.orders, (key, was, now) => {
      if is_settled_by_move(before, after, key, was, now) { return true }
      if changes_room(before, after, key) { return true }
      item = item_of(after, key, now else was) else return false
      all_new_events(before, after, key.0, event => tells_of_order(event, role, item, was, now))
    }),
  )
  proved require kept_order_entries
}

// This doesn't call `Prices.at`, or a mistake there would change the rule along with the code.
fn State.is_listed_price(self, extra_id: Str, price: Price, stage: Stage) -> Bool {
  extra = @extras.get(extra_id) else return false
  extra.is_offered and match stage {
    :open_walls => price == extra.prices.open_walls
    :closed_walls => price == extra.prices.closed_walls
    :painted => price == extra.prices.painted
  }
}

fn keeps_terms(was: Order?, now: Order?) -> Bool {
  (some(accepted), some(changed)) = (was, now) else return true
  changed.stage == accepted.stage and changed.terms == accepted.terms
}

fn State.is_in_limits(self, house_id: Str) -> Bool {
  @orders.count_under(house_id) <= max_orders - @requests.count_under(house_id)
    and @history.count_under(house_id) <= max_entries
}

// Its room has moved on over the order, and nothing else about it has changed.
fn is_settled_by_move(
  before: State,
  after: State,
  key: OrderKey,
  was: Order?,
  now: Order?,
) -> Bool {
  (some(from), some(to)) = (was, now) else return false
  is_advance(before.rooms.get((key.0, key.1)), after.rooms.get((key.0, key.1)))
    and to == Order { ..from, wired_by: to.wired_by }
}

// This doesn't call `history.item`, or a mistake there would change the rule along with the code.
fn item_of(db: State, key: OrderKey, order: Order?) -> Item? {
  saved = (try order).terms
  Terms { name, quantity, unit_price, .. } = try saved.read(private_rows.read_as(saved.owner))
  Item { room_name: (try db.rooms.get((key.0, key.1))).name, name, quantity, unit_price }
}

fn tells_of_order(event: Event, role: Role, item: Item, was: Order?, now: Order?) -> Bool {
  match event {
    :ordered(told) => told == item and was is none and role is :buyer
    :accepted(told) => told == item and was is none and role is :foreman
    :removed(told) => told == item and now is none and role is :buyer
    :canceled(told, _) => told == item and now is none and role is :contractor
    :wired(told) => told == item and was?.is_wired == false and now?.is_wired == true
    :unticked(told) => told == item and was?.is_wired == true and now?.is_wired == false
    else => false
  }
}
