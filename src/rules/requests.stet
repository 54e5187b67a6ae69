// The rules about late requests.
part of state

fn request_rules(before: State, after: State, edit tx: saved_state.Tx) {
  State { houses, rooms, homes, requests, .. } = after
  role = roles.with_rank(tx.role)

  kept_asking = tx.keeps_rule(
    "only an open house's buyers ask, in their own name, for a room that's past its deadline",
    requests.all_changes(before.requests, (key, was, now) => {
      was is not none
        or (role is :buyer
          and homes.get(tx.user_id) == key.0
          and now?.asker_id == tx.user_id
          and not after.is_handed_over(key.0)
          and is_past_deadline(rooms.get((key.0, key.1)), tx.now))
    }),
  )
  proved require kept_asking

  kept_quoting = tx.keeps_rule(
    "a request is made at the listed price for its room's stage, and never changes",
    requests.all_changes(before.requests, (key, was, now) => {
      request = now else return true
      if was is not none { return now == was }
      wish = request.wish.read(private_rows.read_as(key.0)) else return false
      after.stage_of(key) == request.stage
        and after.is_listed_price(wish.extra_id, wish.unit_price, request.stage)
    }),
  )
  proved require kept_quoting

  kept_withdrawals = tx.keeps_rule(
    "unless it lapses, only its house's buyers or the foreman take a request away",
    requests.all_changes(before.requests, (key, was, now) => {
      now is not none
        or is_lapse(before, after, key, was, now)
        or role is :foreman
        or (role is :buyer and homes.get(tx.user_id) == key.0)
    }),
  )
  proved require kept_withdrawals

  kept_lapsing = tx.keeps_rule(
    "no request outlasts a move of its room, a handover, or its asker's having the house",
    rooms.all_changes(before.rooms, (key, was, now) => {
      not is_move(was, now) or requests.count_under(key) == 0
    })
      and houses.all_changes(before.houses, (id, _, _) => {
        not is_handover(before, after, id) or requests.count_under(id) == 0
      })
      and homes.all_changes(before.homes, (id, was, now) => {
        was == now or was is not some(house_id) or after.has_no_request_from(house_id, id)
      }),
  )
  proved require kept_lapsing

  kept_request_entries = tx.keeps_rule(
    "but for a lapse, one entry says what was done to a request, with what an order's entry has",
    requests.all_changes(before.requests, (key, was, now) => {
      if is_lapse(before, after, key, was, now) { return true }
      item = item_asked_for(after, key, now else was) else return false
      is_ordered = after.orders.count_under(key.0) > before.orders.count_under(key.0)
      has_one_new_entry(before, after, key.0)
        and all_new_events(
          before,
          after,
          key.0,
          event => tells_of_request(event, role, item, was, is_ordered),
        )
    }),
  )
  proved require kept_request_entries
}

fn State.has_no_request_from(self, house_id: Str, asker_id: Str) -> Bool {
  claim result == every key: RequestKey {
    key.0 != house_id or @requests.row(key)?.asker_id != asker_id
  }

  @requests.all().under(house_id).to_list().all(((_, request)) => request.asker_id != asker_id)
}

// The house gains just this order, and loses a request that had the same room, stage and terms.
fn is_acceptance(before: State, after: State, key: OrderKey, now: Order?) -> Bool {
  order = now else return false
  after.orders.all_changes(before.orders, (other, _, _) => other == key)
    and any_change(before.requests, after.requests, (asked, was, left) => {
      (some(request), none) = (was, left) else return false
      (asked.0, asked.1) == (key.0, key.1) and is_as_asked(order, request, key.0)
    })
}

fn is_as_asked(order: Order, request: Request, house_id: Str) -> Bool {
  terms = order.terms.read(private_rows.read_as(house_id)) else return false
  wish = request.wish.read(private_rows.read_as(house_id)) else return false
  order.stage == request.stage
    and (terms.extra_id, terms.name, terms.unit_price)
      == (wish.extra_id, wish.name, wish.unit_price)
    and (terms.quantity, terms.placement) == (wish.quantity, wish.placement)
}

// Its room has moved, its house has been handed over, or whoever asked has stopped buying that.
fn is_lapse(before: State, after: State, key: RequestKey, was: Request?, now: Request?) -> Bool {
  (some(request), none) = (was, now) else return false
  before.stage_of(key) != after.stage_of(key)
    or is_handover(before, after, key.0)
    or before.homes.get(request.asker_id) != after.homes.get(request.asker_id)
}

fn item_asked_for(db: State, key: RequestKey, request: Request?) -> Item? {
  saved = (try request).wish
  Wish { name, quantity, unit_price, .. } = try saved.read(private_rows.read_as(saved.owner))
  Item { room_name: (try db.rooms.get((key.0, key.1))).name, name, quantity, unit_price }
}

fn tells_of_request(event: Event, role: Role, item: Item, was: Request?, is_ordered: Bool) -> Bool {
  match event {
    :requested(told) => told == item and was is none
    :withdrew(told) => told == item and was is not none and role is :buyer
    :accepted(told) => told == item and was is not none and role is :foreman and is_ordered
    :declined(told, _) => told == item and was is not none and role is :foreman and not is_ordered
    else => false
  }
}
