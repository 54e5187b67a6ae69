// The rules about ticks, and about the unwired extras that hold a room up.
part of state

fn wiring_rules(before: State, after: State, edit tx: saved_state.Tx) {
  State { rooms, orders, .. } = after
  role = roles.with_rank(tx.role)

  kept_ticks = tx.keeps_rule(
    "only the crew says what's wired, and an extra that's wired can't be removed",
    orders.all_changes(before.orders, (_, was, now) => is_fair_tick(role, was, now)),
  )
  proved require kept_ticks

  kept_wired_first = tx.keeps_rule(
    "a room can't advance while an extra in it is unwired",
    rooms.all_changes(before.rooms, (key, was, now) => {
      not is_advance(was, now) or after.is_all_wired(key)
    }),
  )
  proved require kept_wired_first

  // With the rule that a settled order doesn't change, this keeps an extra that's behind a wall
  // ticked, and so on the statement, until the foreman moves the room back.
  kept_settling = tx.keeps_rule(
    "a room that moves on settles every order in it",
    rooms.all_changes(before.rooms, (key, was, now) => {
      room = now else return true
      not is_advance(was, now) or after.is_all_settled(key, room.stage)
    }),
  )
  proved require kept_settling

  kept_settled = tx.keeps_rule(
    "an order that's wired and settled doesn't change",
    orders.all_changes(before.orders, (key, was, now) => {
      (some(order), some(stage)) = (was, before.stage_of(key)) else return true
      not (order.is_wired and order.is_settled(stage)) or now == was
    }),
  )
  proved require kept_settled
}

fn is_fair_tick(role: Role, was: Order?, now: Order?) -> Bool {
  match (was?.is_wired, now?.is_wired) {
    (some(true), none) | (none, some(true)) => false
    (some(from), some(to)) => from == to or role is not :buyer
    else => true
  }
}

fn State.is_all_settled(self, room: RoomKey, stage: Stage) -> Bool {
  claim result == every id: Text {
    @orders.row((room.0, room.1, id))?.is_settled(stage) != false
  }

  found = @orders.all().under(room).to_list()
  prove every (key, order) in found { @orders.row((room.0, room.1, key.2)) == order }
  found.all(((_, order)) => order.is_settled(stage))
}

// The harm that the rules about wiring are there to prevent: an extra that a buyer has been
// promised, left unwired behind a wall that has since been closed or painted.
spec fn State.buries_nothing(self) -> Bool {
  every key: OrderKey {
    if @orders.row(key) is some(order) and not order.is_wired {
      @rooms.row((key.0, key.1)) is some(room) and room.stage.step <= order.stage.step
    }
  }
}

pub proof fn new_site_buries_nothing() { claim State {}.buries_nothing() }
