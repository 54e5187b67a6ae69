// The rules about saved data. They run after every change, and one that breaks a rule saves
// nothing. Each `proved require` has `stet prove` show that no mutation can break that rule.
//
// Throughout, `was` is none for a row that's being added, and `now` for one that's being removed.
part of state

pub State is saved_state.Stored {
  keeps_members = true
  keeps_jobs = true
  staff_role = Role.contractor.rank  // Only a contractor can call an export that takes `Staff`.

  fn rules(before: State, after: State, edit tx: saved_state.Tx) {
    // A new table won't compile until it's listed here, which is a reminder to give it a rule.
    State {
      orders,
      requests,
      names: _,
      extras: _,
      houses: _,
      rooms: _,
      history: _,
      homes: _,
      arrivals: _,
      invitations: _,
      removals: _,
    } = after

    office_rules(before, after, edit tx)
    invitation_rules(before, after, edit tx)
    room_rules(before, after, edit tx)
    deadline_rules(before, after, edit tx)
    order_rules(before, after, edit tx)
    room_change_rules(before, after, edit tx)
    request_rules(before, after, edit tx)
    handover_rules(before, after, edit tx)
    history_rules(before, after, edit tx)

    // main.stet lets this function, and those that it calls, look inside an order or an entry.
    kept_pricing = tx.keeps_rule(
      "an order is accepted at the listed price for its room's stage",
      orders.all_changes(before.orders, (key, was, now) => {
        if was is not none or changes_room(before, after, key) { return true }
        order = now else return true
        terms = order.terms.read(private_rows.read_as(key.0)) else return false
        after.stage_of(key) == order.stage
          and after.is_listed_price(terms.extra_id, terms.unit_price, order.stage)
      }),
    )
    proved require kept_pricing

    kept_quoting = tx.keeps_rule(
      "a request is made at the listed price for its room's stage, and never changes",
      requests.all_changes(before.requests, (key, was, now) => {
        request = now else return true
        if was is not none { return now == was }
        wish = request.wish.read(private_rows.read_as(key.0)) else return false
        after.stage_of(key) == request.stage
          and after.is_listed_price(wish.extra_id, wish.unit_price, request.stage)
      }),
    )
    proved require kept_quoting

    if not tx.skips_proof {
      proved require if before.buries_nothing() { after.buries_nothing() }
      proved require if before.counts_are_in_order() { after.counts_are_in_order() }
    }
  }

  // These are true of all the rows, and a new release tests them on the rows that it starts with.
  fn invariants(before: State, after: State, edit checks: saved_state.Checks) {
    State { houses, rooms, orders, requests, history, .. } = after

    kept_in_reach = checks.keeps_rule(
      "an order's room exists, and hasn't moved on if the order is unwired",
      orders.all_changes(before.orders, (key, _, now) => {
        now is not some(order) or after.is_in_reach(key, order)
      }),
    )
    proved require kept_in_reach

    kept_rooms = checks.keeps_rule(
      "a room that has orders or requests isn't removed",
      rooms.all_changes(before.rooms, (key, _, now) => {
        now is not none or (orders.count_under(key) == 0 and requests.count_under(key) == 0)
      }),
    )
    proved require kept_rooms

    kept_in_room = checks.keeps_rule(
      "a request's room exists, and is at the stage at which it was made",
      requests.all_changes(before.requests, (key, _, now) => {
        now is not some(request) or after.stage_of(key) == request.stage
      }),
    )
    proved require kept_in_room

    // Every screen gets to a room or an entry through its house, so it would be lost without one.
    kept_in_house = checks.keeps_rule(
      "a room's house exists",
      rooms.all_changes(before.rooms, (key, _, now) => now is none or houses.has(key.0)),
    )
    proved require kept_in_house

    kept_houses = checks.keeps_rule(
      "a house that has rooms or a history isn't removed",
      houses.all_changes(before.houses, (id, _, now) => {
        now is not none or (rooms.count_under(id) == 0 and history.count_under(id) == 0)
      }),
    )
    proved require kept_houses
  }
}

// The harm that the rules about wiring are there to prevent: an extra that a buyer has been
// promised, left unwired behind a wall that has since been closed or painted.
spec fn State.buries_nothing(self) -> Bool {
  every key: OrderKey {
    if @orders.row(key) is some(order) and not order.is_wired {
      @rooms.row((key.0, key.1)) is some(room) and room.stage.step <= order.stage.step
    }
  }
}

pub proof fn new_site_buries_nothing() { claim State {}.buries_nothing() }

pub proof fn new_site_has_counts_in_order() { claim State {}.counts_are_in_order() }

fn State.is_in_reach(self, key: OrderKey, order: Order) -> Bool {
  @stage_of(key) is some(stage) and (order.is_wired or stage.step <= order.stage.step)
}

fn State.stage_of(self, order: OrderKey) -> Stage? { @rooms.get((order.0, order.1))?.stage }

// This doesn't call `Prices.at`, or a mistake there would change the rule along with the code.
fn State.is_listed_price(self, extra_id: Str, price: Price, stage: Stage) -> Bool {
  extra = @extras.get(extra_id) else return false
  extra.is_offered and match stage {
    :open_walls => price == extra.prices.open_walls
    :closed_walls => price == extra.prices.closed_walls
    :painted => price == extra.prices.painted
  }
}

// ## The contractor's office

fn office_rules(before: State, after: State, edit tx: saved_state.Tx) {
  State { names, extras, houses, rooms, homes, arrivals, .. } = after
  role = roles.with_rank(tx.role)

  only_own_name = names.all_changes(before.names, (user_id, _, _) => user_id == tx.user_id)
  tx.guard_rule(
    "only the contractor can set someone else's name",
    only_own_name or role is :contractor,
  )

  kept_price_list = tx.keeps_rule(
    "only the contractor changes the price list",
    extras.all_changes(before.extras, (_, _, _) => role is :contractor),
  )
  proved require kept_price_list

  kept_setup = tx.keeps_rule(
    "only the contractor sets up houses and rooms",
    role is :contractor
      or (houses.all_changes(before.houses, (_, was, now) => {
        was?.name == now?.name and was?.address == now?.address
      }) and rooms.all_changes(before.rooms, (_, was, now) => was?.name == now?.name)),
  )
  proved require kept_setup

  kept_homes = tx.keeps_rule(
    "only the contractor says who is buying a house",
    homes.all_changes(before.homes, (_, _, _) => role is :contractor),
  )
  proved require kept_homes

  kept_arrivals = tx.keeps_rule(
    "a buyer arrives at the end of a house's history, and only when they're given that house",
    homes.all_changes(before.homes, (id, _, _) => is_fair_arrival(before, after, id))
      and arrivals.all_changes(before.arrivals, (id, _, _) => is_fair_arrival(before, after, id)),
  )
  proved require kept_arrivals
}

fn is_fair_arrival(before: State, after: State, buyer_id: Str) -> Bool {
  arrival = after.arrivals.get(buyer_id)
  home = after.homes.get(buyer_id) else return arrival is none
  if before.homes.get(buyer_id) == home { return arrival == before.arrivals.get(buyer_id) }
  arrival == after.newest_entry_id(home)
}

// ## Invitations

fn invitation_rules(before: State, after: State, edit tx: saved_state.Tx) {
  State { invitations, removals, .. } = after
  role = roles.with_rank(tx.role)

  kept_senders = tx.keeps_rule(
    "only a contractor changes an invitation, and it's then theirs until they're next removed",
    invitations.all_changes(before.invitations, (_, _, now) => {
      theirs = Invitation { contractor_id: tx.user_id, removals: removals.get(tx.user_id) else 0 }
      role is :contractor and (now is none or now == theirs)
    }),
  )
  proved require kept_senders

  kept_removals = tx.keeps_rule(
    "only a contractor removes another, and that's never forgotten",
    removals.all_changes(before.removals, (_, was, now) => {
      role is :contractor and now == (was else 0) + 1
    }),
  )
  proved require kept_removals
}

// ## Rooms

fn room_rules(before: State, after: State, edit tx: saved_state.Tx) {
  State { rooms, .. } = after
  role = roles.with_rank(tx.role)

  kept_moves = tx.keeps_rule(
    "a room starts with open walls, and only the foreman moves it, one stage at a time",
    rooms.all_changes(before.rooms, (_, was, now) => is_fair_move(role, was, now)),
  )
  proved require kept_moves

  kept_wired_first = tx.keeps_rule(
    "a room can't advance while an extra in it is unwired",
    rooms.all_changes(before.rooms, (key, was, now) => {
      not is_advance(was, now) or after.is_all_wired(key)
    }),
  )
  proved require kept_wired_first

  // With the rule that a settled order doesn't change, this keeps an extra that's behind a wall
  // ticked, and so on the statement, until the foreman moves the room back.
  kept_settling = tx.keeps_rule(
    "a room that moves on settles every order in it",
    rooms.all_changes(before.rooms, (key, was, now) => {
      room = now else return true
      not is_advance(was, now) or after.is_all_settled(key, room.stage)
    }),
  )
  proved require kept_settling

  kept_dates = tx.keeps_rule(
    "only the foreman says when a room is due to move on",
    rooms.all_changes(before.rooms, (_, was, now) => {
      role is :foreman or now is none or was?.due == now?.due
    }),
  )
  proved require kept_dates
}

fn State.is_all_settled(self, room: RoomKey, stage: Stage) -> Bool {
  claim result == every id: Text {
    @orders.row((room.0, room.1, id))?.is_settled(stage) != false
  }

  found = @orders.all().under(room).to_list()
  prove every (key, order) in found { @orders.row((room.0, room.1, key.2)) == order }
  found.all(((_, order)) => order.is_settled(stage))
}

fn is_fair_move(role: Role, was: Room?, now: Room?) -> Bool {
  to = now?.stage else return true
  from = was?.stage else return to is :open_walls
  from == to or (role is :foreman and (to.step - from.step).abs() == 1)
}

fn is_advance(was: Room?, now: Room?) -> Bool {
  was is some(from) and now is some(to) and to.stage.step > from.stage.step
}

// ## Deadlines

fn deadline_rules(before: State, after: State, edit tx: saved_state.Tx) {
  State { houses, rooms, orders, .. } = after
  role = roles.with_rank(tx.role)

  kept_deadlines = tx.keeps_rule(
    "only the foreman changes a deadline, and a new one is in the future",
    rooms.all_changes(before.rooms, (_, was, now) => {
      now is none
        or was?.deadline == now?.deadline
        or (role is :foreman and not is_past_deadline(now, tx.now))
    }),
  )
  proved require kept_deadlines

  kept_clearing = tx.keeps_rule(
    "a move clears its room's deadline, and a handover all of its house's",
    rooms.all_changes(before.rooms, (_, was, now) => not is_move(was, now) or now?.deadline is none)
      and houses.all_changes(before.houses, (id, _, _) => {
        not is_handover(before, after, id) or after.has_no_deadline(id)
      }),
  )
  proved require kept_clearing

  kept_final = tx.keeps_rule(
    "past its deadline, a room gains no order unless the foreman accepts a request",
    orders.all_changes(before.orders, (key, was, now) => {
      was is not none
        or not is_past_deadline(before.rooms.get((key.0, key.1)), tx.now)
        or (role is :foreman and is_acceptance(before, after, key, now))
    }),
  )
  proved require kept_final
}

// This doesn't call `deadlines.has_passed`, or a mistake there would change the rules too.
fn is_past_deadline(room: Room?, now: Moment) -> Bool {
  room?.deadline is some(deadline) and now >= deadline
}

fn State.has_no_deadline(self, house_id: Str) -> Bool {
  claim result == every id: Text { @rooms.row((house_id, id))?.deadline is none }

  found = @rooms.all().under(house_id).to_list()
  prove every (key, room) in found { @rooms.row((house_id, key.1)) == room }
  found.all(((_, room)) => room.deadline is none)
}

// ## Orders

fn order_rules(before: State, after: State, edit tx: saved_state.Tx) {
  State { orders, requests, homes, .. } = after
  role = roles.with_rank(tx.role)

  kept_own_orders = tx.keeps_rule(
    "each order is placed or asked for by its house's buyers, and only they or the contractor remove one",
    orders.all_changes(before.orders, (key, was, now) => {
      is_its_buyer = role is :buyer and homes.get(tx.user_id) == key.0
      if was is none {
        return is_its_buyer or (role is :foreman and is_acceptance(before, after, key, now))
      }

      is_its_buyer or now is not none or role is :contractor
    }),
  )
  proved require kept_own_orders

  // Removing one writes an entry too, but each can be removed only once.
  kept_limits = tx.keeps_rule(
    "no order or request takes a house past its limits",
    orders.all_changes(before.orders, (key, was, _) => {
      was is not none or changes_room(before, after, key) or after.is_in_limits(key.0)
    })
      and requests.all_changes(
        before.requests,
        (key, was, _) => was is not none or after.is_in_limits(key.0),
      ),
  )
  proved require kept_limits

  kept_terms = tx.keeps_rule(
    "an order keeps the stage, the price and the terms at which it was accepted",
    orders.all_changes(before.orders, (_, was, now) => keeps_terms(was, now)),
  )
  proved require kept_terms

  kept_ticks = tx.keeps_rule(
    "only the crew says what's wired, and an extra that's wired can't be removed",
    orders.all_changes(before.orders, (_, was, now) => is_fair_tick(role, was, now)),
  )
  proved require kept_ticks

  kept_settled = tx.keeps_rule(
    "an order that's wired and settled doesn't change",
    orders.all_changes(before.orders, (key, was, now) => {
      (some(order), some(stage)) = (was, before.stage_of(key)) else return true
      not (order.is_wired and order.is_settled(stage)) or now == was
    }),
  )
  proved require kept_settled
}

fn State.is_in_limits(self, house_id: Str) -> Bool {
  @orders.count_under(house_id) <= max_orders - @requests.count_under(house_id)
    and @history.count_under(house_id) <= max_entries
}

fn keeps_terms(was: Order?, now: Order?) -> Bool {
  (some(accepted), some(changed)) = (was, now) else return true
  changed.stage == accepted.stage and changed.terms == accepted.terms
}

fn is_fair_tick(role: Role, was: Order?, now: Order?) -> Bool {
  match (was?.is_wired, now?.is_wired) {
    (some(true), none) | (none, some(true)) => false
    (some(from), some(to)) => from == to or role is not :buyer
    else => true
  }
}

// ## Changing an order's room
// The other rules see this as one row that's removed and one that's added. So they say who may do
// it, that the order is unwired, and that its new room isn't past its deadline.

fn room_change_rules(before: State, after: State, edit tx: saved_state.Tx) {
  State { orders, history, .. } = after

  kept_whole = tx.keeps_rule(
    "an order changes room whole, to one room at the same stage, and no other order changes",
    all_room_changes(before, after, (from, to) => {
      is_same_but_for_place(before.orders.get(from), orders.get(to), to.0)
        and after.stage_of(from) == after.stage_of(to)
        and orders.all_changes(before.orders, (key, _, _) => key == from or key == to)
    }),
  )
  proved require kept_whole

  kept_entry_limit = tx.keeps_rule(
    "no change of room takes a house's history past its limit",
    all_room_changes(before, after, (_, to) => history.count_under(to.0) <= max_entries),
  )
  proved require kept_entry_limit
}

// An order has left one room, and appeared under the same id in another of its house.
fn is_room_change(before: State, after: State, from: OrderKey, to: OrderKey) -> Bool {
  (from.0, from.2) == (to.0, to.2)
    and (before.orders.has(from) and not after.orders.has(from))
    and (after.orders.has(to) and not before.orders.has(to))
}

fn all_room_changes(before: State, after: State, is_fair: fn(OrderKey, OrderKey) -> Bool) -> Bool {
  after.orders.all_changes(before.orders, (to, was, _) => {
    was is not none or after.orders.all_changes(before.orders, (from, _, _) => {
      not is_room_change(before, after, from, to) or is_fair(from, to)
    })
  })
}

fn changes_room(before: State, after: State, key: OrderKey) -> Bool {
  not after.orders.all_changes(before.orders, (other, _, _) => {
    not (is_room_change(before, after, key, other) or is_room_change(before, after, other, key))
  })
}

fn is_same_but_for_place(was: Order?, now: Order?, house_id: Str) -> Bool {
  (some(from), some(to)) = (was, now) else return false
  agreed = from.terms.read(private_rows.read_as(house_id)) else return false
  terms = to.terms.read(private_rows.read_as(house_id)) else return false
  to == Order { ..from, terms: to.terms }
    and terms == Terms { ..agreed, placement: terms.placement }
}

// ## Requests

fn request_rules(before: State, after: State, edit tx: saved_state.Tx) {
  State { houses, rooms, homes, requests, .. } = after
  role = roles.with_rank(tx.role)

  kept_asking = tx.keeps_rule(
    "only an open house's buyers ask, in their own name, for a room that's past its deadline",
    requests.all_changes(before.requests, (key, was, now) => {
      was is not none
        or (role is :buyer
          and homes.get(tx.user_id) == key.0
          and now?.asker_id == tx.user_id
          and not after.is_handed_over(key.0)
          and is_past_deadline(rooms.get((key.0, key.1)), tx.now))
    }),
  )
  proved require kept_asking

  kept_withdrawals = tx.keeps_rule(
    "unless it lapses, only its house's buyers or the foreman take a request away",
    requests.all_changes(before.requests, (key, was, now) => {
      now is not none
        or is_lapse(before, after, key, was, now)
        or role is :foreman
        or (role is :buyer and homes.get(tx.user_id) == key.0)
    }),
  )
  proved require kept_withdrawals

  kept_lapsing = tx.keeps_rule(
    "no request outlasts a move of its room, a handover, or its asker's having the house",
    rooms.all_changes(before.rooms, (key, was, now) => {
      not is_move(was, now) or requests.count_under(key) == 0
    })
      and houses.all_changes(before.houses, (id, _, _) => {
        not is_handover(before, after, id) or requests.count_under(id) == 0
      })
      and homes.all_changes(before.homes, (id, was, now) => {
        was == now or was is not some(house_id) or after.has_no_request_from(house_id, id)
      }),
  )
  proved require kept_lapsing
}

fn State.has_no_request_from(self, house_id: Str, asker_id: Str) -> Bool {
  claim result == every key: RequestKey {
    key.0 != house_id or @requests.row(key)?.asker_id != asker_id
  }

  @requests.all().under(house_id).to_list().all(((_, request)) => request.asker_id != asker_id)
}

// The house gains just this order, and loses a request that had the same room, stage and terms.
fn is_acceptance(before: State, after: State, key: OrderKey, now: Order?) -> Bool {
  order = now else return false
  after.orders.all_changes(before.orders, (other, _, _) => other == key)
    and not after.requests.all_changes(before.requests, (asked, was, left) => {
      (some(request), none) = (was, left) else return true
      not ((asked.0, asked.1) == (key.0, key.1) and is_as_asked(order, request, key.0))
    })
}

fn is_as_asked(order: Order, request: Request, house_id: Str) -> Bool {
  terms = order.terms.read(private_rows.read_as(house_id)) else return false
  wish = request.wish.read(private_rows.read_as(house_id)) else return false
  order.stage == request.stage
    and (terms.extra_id, terms.name, terms.unit_price)
      == (wish.extra_id, wish.name, wish.unit_price)
    and (terms.quantity, terms.placement) == (wish.quantity, wish.placement)
}

// Its room has moved, its house has been handed over, or whoever asked has stopped buying that.
fn is_lapse(before: State, after: State, key: RequestKey, was: Request?, now: Request?) -> Bool {
  (some(request), none) = (was, now) else return false
  before.stage_of(key) != after.stage_of(key)
    or is_handover(before, after, key.0)
    or before.homes.get(request.asker_id) != after.homes.get(request.asker_id)
}

// ## Handing over

fn handover_rules(before: State, after: State, edit tx: saved_state.Tx) {
  State { houses, rooms, orders, .. } = after
  role = roles.with_rank(tx.role)

  kept_handover = tx.keeps_rule(
    "only the foreman hands a house over or reopens it, and it has to be finished first",
    houses.all_changes(before.houses, (id, _, _) => {
      (was, now) = (before.is_handed_over(id), after.is_handed_over(id))
      was == now or (role is :foreman and (was or after.is_finished(id)))
    }),
  )
  proved require kept_handover

  kept_closed = tx.keeps_rule(
    "the rooms and orders of a house that's been handed over don't change",
    rooms.all_changes(before.rooms, (key, _, _) => not before.is_handed_over(key.0))
      and orders.all_changes(before.orders, (key, _, _) => not before.is_handed_over(key.0)),
  )
  proved require kept_closed
}

fn State.is_handed_over(self, house_id: Str) -> Bool {
  @houses.get(house_id)?.is_handed_over == true
}

fn is_handover(before: State, after: State, house_id: Str) -> Bool {
  not before.is_handed_over(house_id) and after.is_handed_over(house_id)
}

// ## History

// A change does one thing to a house, and writes one entry there that says what it was.
fn history_rules(before: State, after: State, edit tx: saved_state.Tx) {
  State { houses, rooms, orders, requests, history, .. } = after
  role = roles.with_rank(tx.role)

  kept_record = tx.keeps_rule(
    "every change to an order or a stage, and every handover, is written once in the history",
    orders.all_changes(before.orders, (key, _, _) => has_one_new_entry(before, after, key.0))
      and rooms.all_changes(before.rooms, (key, was, now) => {
        not is_move(was, now) or has_one_new_entry(before, after, key.0)
      })
      and houses.all_changes(before.houses, (id, _, _) => {
        before.is_handed_over(id) == after.is_handed_over(id)
          or has_one_new_entry(before, after, id)
      }),
  )
  proved require kept_record

  kept_authors = tx.keeps_rule(
    "an entry belongs to its house, and has its true author and time",
    history.all_changes(before.history, (key, was, now) => {
      (none, some(row)) = (was, now) else return true
      entry = row.read(private_rows.read_as(key.0)) else return false
      entry.author_id == tx.user_id and entry.at == tx.now
    }),
  )
  proved require kept_authors

  kept_order_entries = tx.keeps_rule(
    "an entry says what was done to an order, with its room, name, quantity and price",
    orders.all_changes(before.orders, (key, was, now) => {
      if is_settled_by_move(before, after, key, was, now) { return true }
      if changes_room(before, after, key) { return true }
      item = item_of(after, key, now else was) else return false
      all_new_events(before, after, key.0, event => tells_of_order(event, role, item, was, now))
    }),
  )
  proved require kept_order_entries

  kept_room_change_entries = tx.keeps_rule(
    "an entry says which order changed room, with both rooms",
    all_room_changes(before, after, (from, to) => {
      item = item_of(after, from, before.orders.get(from)) else return false
      room = after.rooms.get((to.0, to.1)) else return false
      all_new_events(before, after, to.0, event => event == :changed_room(item, room.name))
    }),
  )
  proved require kept_room_change_entries

  kept_request_entries = tx.keeps_rule(
    "but for a lapse, one entry says what was done to a request, with what an order's entry has",
    requests.all_changes(before.requests, (key, was, now) => {
      if is_lapse(before, after, key, was, now) { return true }
      item = item_asked_for(after, key, now else was) else return false
      is_ordered = after.orders.count_under(key.0) > before.orders.count_under(key.0)
      has_one_new_entry(before, after, key.0)
        and all_new_events(
          before,
          after,
          key.0,
          event => tells_of_request(event, role, item, was, is_ordered),
        )
    }),
  )
  proved require kept_request_entries

  kept_move_entries = tx.keeps_rule(
    "an entry says which room moved, which way, and to which stage",
    rooms.all_changes(before.rooms, (key, was, now) => {
      not is_move(was, now)
        or all_new_events(before, after, key.0, event => tells_of_move(event, was, now))
    }),
  )
  proved require kept_move_entries

  kept_deadline_entries = tx.keeps_rule(
    "a press that changes deadlines writes one entry, with each of its rooms and the new time",
    rooms.all_changes(before.rooms, (key, was, now) => {
      if not is_new_deadline(was, now) or is_handover(before, after, key.0) { return true }
      has_one_new_entry(before, after, key.0)
        and all_new_events(before, after, key.0, event => tells_of_deadline(event, now))
    }),
  )
  proved require kept_deadline_entries

  kept_handover_entries = tx.keeps_rule(
    "an entry says whether a house was handed over or reopened",
    houses.all_changes(before.houses, (id, _, _) => {
      is_closed = after.is_handed_over(id)
      before.is_handed_over(id) == is_closed
        or all_new_events(before, after, id, event => if is_closed {
          event is :handed_over
        } else {
          event is :reopened
        })
    }),
  )
  proved require kept_handover_entries

  kept_real = tx.keeps_rule(
    "no entry is written for a house in which nothing happened",
    history.all_changes(before.history, (key, was, _) => {
      was is not none or not is_quiet(before, after, key.0)
    }),
  )
  proved require kept_real

  kept_history =
    tx.keeps_rule("the history is never edited", history.all_old_rows(before.history, _ => false))
  proved require kept_history
}

fn has_one_new_entry(before: State, after: State, house_id: Str) -> Bool {
  after.history.count_under(house_id) == before.history.count_under(house_id) + 1
}

fn all_new_events(before: State, after: State, house_id: Str, is_true: fn(Event) -> Bool) -> Bool {
  after.history.all_changes(before.history, (key, _, now) => {
    row = now else return true
    key.0 != house_id
      or (row.read(private_rows.read_as(house_id)) is some(entry) and is_true(entry.event))
  })
}

fn is_quiet(before: State, after: State, house_id: Str) -> Bool {
  before.is_handed_over(house_id) == after.is_handed_over(house_id)
    and after.orders.all_changes(before.orders, (key, _, _) => key.0 != house_id)
    and after.requests.all_changes(
      before.requests,
      (key, was, now) => key.0 != house_id or is_lapse(before, after, key, was, now),
    )
    and after.rooms.all_changes(
      before.rooms,
      (key, was, now) => key.0 != house_id or not is_move(was, now),
    )
    and has_no_new_deadline(before, after, house_id)
}

fn has_no_new_deadline(before: State, after: State, house_id: Str) -> Bool {
  claim result == every key: RoomKey {
    key.0 != house_id or not is_new_deadline(before.rooms.row(key), after.rooms.row(key))
  }

  found = after.rooms.all().under(house_id).to_list()
  found.all(((key, room)) => not is_new_deadline(before.rooms.get(key), room))
}

fn is_move(was: Room?, now: Room?) -> Bool {
  was is some(from) and now is some(to) and from.stage != to.stage
}

// A move has its own entry, and always clears the deadline.
fn is_new_deadline(was: Room?, now: Room?) -> Bool {
  was is some(from) and now is some(to) and from.stage == to.stage and from.deadline != to.deadline
}

// The move has its own entry, and nothing else about the order has changed.
fn is_settled_by_move(
  before: State,
  after: State,
  key: OrderKey,
  was: Order?,
  now: Order?,
) -> Bool {
  (some(from), some(to)) = (was, now) else return false
  is_advance(before.rooms.get((key.0, key.1)), after.rooms.get((key.0, key.1)))
    and to == Order { ..from, wired_by: to.wired_by }
}

// This doesn't call `history.item`, or a mistake there would change the rule along with the code.
fn item_of(db: State, key: OrderKey, order: Order?) -> Item? {
  saved = (try order).terms
  Terms { name, quantity, unit_price, .. } = try saved.read(private_rows.read_as(saved.owner))
  Item { room_name: (try db.rooms.get((key.0, key.1))).name, name, quantity, unit_price }
}

fn tells_of_order(event: Event, role: Role, item: Item, was: Order?, now: Order?) -> Bool {
  match event {
    :ordered(told) => told == item and was is none and role is :buyer
    :accepted(told) => told == item and was is none and role is :foreman
    :removed(told) => told == item and now is none and role is :buyer
    :canceled(told, _) => told == item and now is none and role is :contractor
    :wired(told) => told == item and was?.is_wired == false and now?.is_wired == true
    :unticked(told) => told == item and was?.is_wired == true and now?.is_wired == false
    else => false
  }
}

fn item_asked_for(db: State, key: RequestKey, request: Request?) -> Item? {
  saved = (try request).wish
  Wish { name, quantity, unit_price, .. } = try saved.read(private_rows.read_as(saved.owner))
  Item { room_name: (try db.rooms.get((key.0, key.1))).name, name, quantity, unit_price }
}

fn tells_of_request(event: Event, role: Role, item: Item, was: Request?, is_ordered: Bool) -> Bool {
  match event {
    :requested(told) => told == item and was is none
    :withdrew(told) => told == item and was is not none and role is :buyer
    :accepted(told) => told == item and was is not none and role is :foreman and is_ordered
    :declined(told, _) => told == item and was is not none and role is :foreman and not is_ordered
    else => false
  }
}

fn tells_of_move(event: Event, was: Room?, now: Room?) -> Bool {
  (some(from), some(to)) = (was, now) else return false
  match event {
    :advanced(name, stage) => (name, stage) == (to.name, to.stage) and stage.step > from.stage.step
    :moved_back(name, stage) =>
      (name, stage) == (to.name, to.stage) and stage.step < from.stage.step
    else => false
  }
}

fn tells_of_deadline(event: Event, now: Room?) -> Bool {
  (:set_deadline(names, to), some(room)) = (event, now) else return false
  names.has(room.name) and to == room.deadline
}
