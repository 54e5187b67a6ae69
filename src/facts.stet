// The saved data as the claims see it. These go by whole tables, where the code goes by ranges and
// indexes. None of this is built into the server.
part of state

// A house's rooms, with their ids.
pub spec fn State.rooms_in(self, house_id: Str) -> List<(Text, Room)> {
  @rooms.entries().filter(((key, _)) => key.0 == house_id).map(((key, room)) => (key.1, room))
}

pub spec fn State.orders_in(self, room: RoomKey) -> List<(OrderKey, Order)> {
  @orders.entries().filter(((key, _)) => (key.0, key.1) == room)
}

pub spec fn State.requests_in(self, room: RoomKey) -> List<(RequestKey, Request)> {
  @requests.entries().filter(((key, _)) => (key.0, key.1) == room)
}

pub spec fn State.buyers_of(self, house_id: Str) -> List<Text> {
  @homes.entries().filter(((_, home)) => home == house_id).map(((user_id, _)) => user_id)
}

// An owner can always read its own row, so the `else` is never reached.
pub spec fn Order.agreed(self) -> Terms {
  @terms.read(private_rows.read_as(@terms.owner)) else no_terms
}

const no_terms = Terms {
  extra_id: "",
  name: "None",
  category: :power,
  unit_price: 0,
  quantity: 1,
  placement: "",
  accepted_at: Moment.epoch(),
}

pub spec fn Request.asked(self) -> Wish {
  @wish.read(private_rows.read_as(@wish.owner)) else no_wish
}

const no_wish = Wish {
  extra_id: "",
  name: "None",
  description: "",
  unit_price: 0,
  quantity: 1,
  placement: "",
  asked_at: Moment.epoch(),
}

// An order that holds its room up.
pub spec fn State.is_unwired(self, key: OrderKey) -> Bool { @orders.row(key)?.is_wired == false }

// An order whose tick can't be taken back.
pub spec fn Order.stays_ticked(self, room: Room) -> Bool {
  @is_wired
    and (@stage.step < room.stage.step
      or (@wired_by is some(stage) and stage.step < room.stage.step))
}

pub spec fn State.has_nothing_unwired(self, room: RoomKey) -> Bool {
  every id: Text { not @is_unwired((room.0, room.1, id)) }
}

pub spec fn State.is_painted_and_wired(self, house_id: Str) -> Bool {
  every id: Text {
    if @rooms.row((house_id, id)) is some(room) {
      room.stage is :painted and @has_nothing_unwired((house_id, id))
    }
  }
}

// No invitation is ahead of its contractor's count, so their next removal stops it.
pub spec fn State.counts_are_in_order(self) -> Bool {
  every id: Text {
    if @invitations.row(id) is some(it) { it.removals <= (@removals.row(it.contractor_id) else 0) }
  }
}

// The house's history ends with this entry, or is empty if that's none.
pub spec fn State.is_newest_entry(self, house_id: Str, newest: Text?) -> Bool {
  (newest is not some(last) or @history.row((house_id, last)) is not none) and every id: Text {
    if @history.row((house_id, id)) is not none { newest is some(last) and id <= last }
  }
}

// Two lists of rows that are in the order of their keys are the same if they have the same rows.
pub proof fn same_rows<K: Ordered + Exact, V: Exact>(a: [(K, V)], b: [(K, V)]) {
  require a.strictly_sorted((x, y) => x.0 < y.0), b.strictly_sorted((x, y) => x.0 < y.0)
  require every row in a { b.has(row) }
  require every row in b { a.has(row) }
  claim identical(a, b)

  same_members_sorted(a, b, (x, y) => x.0 < y.0)
}

pub proof fn key_comes_once<K: Ordered + Exact, V: Exact>(rows: [(K, V)], key: K) {
  require rows.strictly_sorted((x, y) => x.0 < y.0)
  claim rows.count(row => row.0 == key) == if rows.any(row => row.0 == key) { 1 } else { 0 }

  if rows.size > 0 { key_comes_once(rows[..rows.size - 1], key) }
}
