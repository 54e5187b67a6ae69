// The rules about saved data. They run after every change, and one that breaks a rule saves
// nothing. Each `proved require` has `stet prove` show that no mutation can break that rule.
// This file runs them all, and rules/ has a file for each subject.
//
// Throughout, `was` is none for a row that's being added, and `now` for one that's being removed.
part of state

pub State is saved_state.Stored {
  keeps_members = true
  keeps_jobs = true
  staff_role = Role.contractor.rank  // Only a contractor can call an export that takes `Staff`.

  // main.stet lets this function, and those that it calls, look inside a house's private rows.
  fn rules(before: State, after: State, edit tx: saved_state.Tx) {
    // A new table won't compile until it's listed here, which is a reminder to give it a rule.
    State {
      names: _,
      extras: _,
      houses: _,
      rooms: _,
      orders: _,
      history: _,
      homes: _,
      arrivals: _,
      invitations: _,
      removals: _,
      requests: _,
    } = after

    history_rules(before, after, edit tx)
    office_rules(before, after, edit tx)
    invitation_rules(before, after, edit tx)
    room_rules(before, after, edit tx)
    wiring_rules(before, after, edit tx)
    deadline_rules(before, after, edit tx)
    order_rules(before, after, edit tx)
    room_change_rules(before, after, edit tx)
    request_rules(before, after, edit tx)
    handover_rules(before, after, edit tx)

    if not tx.skips_proof {
      proved require if before.buries_nothing() { after.buries_nothing() }
      proved require if before.counts_are_in_order() { after.counts_are_in_order() }
    }
  }

  // These are true of all the rows, and a new release tests them on the rows that it starts with.
  fn invariants(before: State, after: State, edit checks: saved_state.Checks) {
    State { houses, rooms, orders, requests, history, .. } = after

    kept_in_reach = checks.keeps_rule(
      "an order's room exists, and hasn't moved on if the order is unwired",
      orders.all_changes(before.orders, (key, _, now) => {
        now is not some(order) or after.is_in_reach(key, order)
      }),
    )
    proved require kept_in_reach

    kept_rooms = checks.keeps_rule(
      "a room that has orders or requests isn't removed",
      rooms.all_changes(before.rooms, (key, _, now) => {
        now is not none or (orders.count_under(key) == 0 and requests.count_under(key) == 0)
      }),
    )
    proved require kept_rooms

    kept_in_room = checks.keeps_rule(
      "a request's room exists, and is at the stage at which it was made",
      requests.all_changes(before.requests, (key, _, now) => {
        now is not some(request) or after.stage_of(key) == request.stage
      }),
    )
    proved require kept_in_room

    // Every screen gets to a room or an entry through its house, so it would be lost without one.
    kept_in_house = checks.keeps_rule(
      "a room's house exists",
      rooms.all_changes(before.rooms, (key, _, now) => now is none or houses.has(key.0)),
    )
    proved require kept_in_house

    kept_houses = checks.keeps_rule(
      "a house that has rooms or a history isn't removed",
      houses.all_changes(before.houses, (id, _, now) => {
        now is not none or (rooms.count_under(id) == 0 and history.count_under(id) == 0)
      }),
    )
    proved require kept_houses
  }
}

fn State.is_in_reach(self, key: OrderKey, order: Order) -> Bool {
  @stage_of(key) is some(stage) and (order.is_wired or stage.step <= order.stage.step)
}

// An order's key or a request's, since both begin with their room's.
type KeyInRoom = (Text, Text, Text)

// The stage that its room is at.
fn State.stage_of(self, key: KeyInRoom) -> Stage? { @rooms.get((key.0, key.1))?.stage }

// Whether some row that changed passes the test. The store can only say whether all of them pass
// one, so this asks it whether they all fail.
fn any_change<K: store.SavedKey, V: Copy + Owned + Equal, By: store.Indexes<K, V>>(
  before: store.Table<K, V, store.InMemory, By>,
  after: store.Table<K, V, store.InMemory, By>,
  passes: fn(K, V?, V?) -> Bool,
) -> Bool {
  not after.all_changes(before, (key, was, now) => not passes(key, was, now))
}
