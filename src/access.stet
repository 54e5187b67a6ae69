// Who may see and do what. Queries and mutations get their rows from these functions, and don't
// test the user themselves.
import calls
import server/backend { Tx, User }
import server/members
import server/private_rows { Private, Reader }
import ./account
import ./history { Line, ShownEvent }
import ./roles
import ./roles { Role }
import ./state { Entry, House, Order, OrderKey, Request, RequestKey, Room, State, Terms, Wish }

pub table Action | refusal: Str {
  set_prices     | "Only the contractor can change the price list."
  set_up_houses  | "Only the contractor can set up houses and rooms."
  see_site       | "That's only for people who work on the site."
  move_rooms     | "Only the foreman can say how far a room has got."
  set_deadlines  | "Only the foreman can set or lift a deadline."
  hand_over      | "Only the foreman can hand a house over, or reopen it."
  order_extras   | "Only a house's buyers can add or remove its extras."
  change_room    | "Only a house's buyers can change an order's room."
  ask_late       | "Only a house's buyers can make a request, or withdraw one."
  answer_late    | "Only the foreman can accept or decline a request."
  manage_orders  | "Only the contractor can list the site's orders, or cancel one."
  tick_off       | "Only people who work on the site can say what's wired."
}

// The first row that matches wins.
table may(role: Role, action: Action) -> Bool {
  :contractor | :set_prices or :set_up_houses or :manage_orders => true
  :foreman    | :move_rooms or :set_deadlines or :answer_late or :hand_over => true
  :buyer      | :order_extras or :change_room or :ask_late => true
  :buyer      | _                      => false
  _           | :see_site or :tick_off => true
  _           | _                      => false
}

// The page offers only what's in this list.
pub fn allowed_actions(role: Role) -> List<Action> {
  Action.all.filter(action => may(role, action))
}

pub fn allows(user: User, action: Action) -> Bool { may(roles.with_rank(user.role), action) }

pub fn permit_reading(user: User, action: Action) {
  if not allows(user, action) { fail calls.forbidden(action.refusal) }
}

pub fn permit(tx: Tx, action: Action) {
  if not may(roles.with_rank(tx.role), action) { fail calls.forbidden(action.refusal) }
}

// Whether this account may be mailed about the press that wrote this entry.
pub fn may_be_mailed(db: State, member: members.Member, house_id: Str, entry_id: Str) -> Bool {
  claim if result {
    db.buyers_of(house_id).has(member.id) and not (member.invited or member.disabled)
  }

  not member.invited
    and not member.disabled
    and db.homes.get(member.id) == house_id
    and not arrived_after(db, member.id, entry_id)
}

// Whether this buyer was given their house after this entry was written.
fn arrived_after(db: State, buyer_id: Str, entry_id: Str) -> Bool {
  db.arrivals.get(buyer_id) is some(newest) and entry_id <= newest
}

// ## Houses

// Permission to look inside one house. Only this module can make one, so an export can't skip the
// test.
pub check Visit {
  pub readonly house_id: Text,
  pub readonly house: House,
  reader: Reader,
  buyer_id: Text?,  // This is none for someone who works on the site.
}

pub fn visit(db: State, user: User, house_id: Str) -> Visit {
  admit(db, user.id, roles.with_rank(user.role), house_id) else fail no_such_house()
}

// A mutation says what it has come to do.
pub fn visit_to(db: State, tx: Tx, action: Action, house_id: Str) -> Visit {
  permit(tx, action)
  granted = admit(db, tx.user_id, roles.with_rank(tx.role), house_id) else fail no_such_house()
  if granted.house.is_handed_over and action is not :hand_over {
    fail calls.invalid("{granted.house.name} has been handed over, so it can't be changed.")
  }

  granted
}

// A stranger is told the same whether or not the house exists.
pub fn no_such_house() -> calls.CallError { calls.not_found("We can't find that house.") }

pub fn visit_all(db: State, user: User) -> List<Visit> {
  claim identical(result.map(it => (it.house_id, it.house)), houses_for(db, user))

  db.houses.all().keys().filter_map(id => admit(db, user.id, roles.with_rank(user.role), id))
}

// A buyer may look inside their own house and no other, and everyone else inside any.
pub spec fn may_enter(db: State, user: User, house_id: Str) -> Bool {
  db.houses.row(house_id) is not none
    and (roles.with_rank(user.role) is not :buyer or db.homes.row(user.id) == house_id)
}

pub spec fn is_stranger(db: State, tx: Tx, house_id: Str) -> Bool {
  roles.with_rank(tx.role) is :buyer and db.homes.row(tx.user_id) != house_id
}

pub spec fn houses_for(db: State, user: User) -> List<(Text, House)> {
  db.houses.entries().filter(((id, _)) => may_enter(db, user, id))
}

fn admit(db: State, user_id: Str, role: Role, house_id: Str) -> Visit? {
  // A buyer is let into their own house and no other, and everyone else into any.
  claim (result is not none)
    == (db.houses.row(house_id) is not none
      and (role is not :buyer or db.homes.row(user_id) == house_id))
  claim if result is some(granted) {
    granted.house_id == house_id
      and granted.reader.owner == house_id
      and granted.house == db.houses.row(house_id)
      and granted.buyer_id == (if role is :buyer { user_id } else { none })
  }

  if not may(role, :see_site) and db.homes.get(user_id) != house_id { return none }
  Visit {
    house_id,
    house: try db.houses.get(house_id),
    reader: private_rows.read_as(house_id),
    buyer_id: if may(role, :see_site) { none } else { user_id },
  }
}

// The house's rooms with their ids, in the order that they were added.
pub fn Visit.rooms(self, db: State) -> List<(Text, Room)> {
  claim identical(result, db.rooms_in(@house_id))

  found = db.rooms.all().under(@house_id).to_list()
  spec wanted = db.rooms.entries().filter(((key, _)) => key.0 == @house_id)
  prove every row in found { db.rooms.entries().has(row) }
  prove every row in found { wanted.has(row) }
  proof state.same_rows(found, wanted)
  found.map(((key, room)) => (key.1, room))
}

pub fn Visit.room(self, db: State, room_id: Str) -> Room {
  db.rooms.get((@house_id, room_id)) else fail calls.not_found("We can't find that room.")
}

pub fn Visit.orders(self, db: State, room_id: Str) -> List<(OrderKey, Order)> {
  claim identical(result, db.orders_in((@house_id, room_id)))

  found = db.orders.all().under((@house_id, room_id)).to_list()
  prove every row in found { db.orders.entries().has(row) }
  prove every row in found { db.orders_in((@house_id, room_id)).has(row) }
  proof state.same_rows(found, db.orders_in((@house_id, room_id)))
  found
}

pub fn Visit.order(self, db: State, room_id: Str, order_id: Str) -> Order? {
  db.orders.get((@house_id, room_id, order_id))
}

pub fn Visit.requests(self, db: State, room_id: Str) -> List<(RequestKey, Request)> {
  claim identical(result, db.requests_in((@house_id, room_id)))

  found = db.requests.all().under((@house_id, room_id)).to_list()
  prove every row in found { db.requests.entries().has(row) }
  prove every row in found { db.requests_in((@house_id, room_id)).has(row) }
  proof state.same_rows(found, db.requests_in((@house_id, room_id)))
  found
}

pub fn Visit.request(self, db: State, room_id: Str, request_id: Str) -> Request {
  db.requests.get((@house_id, room_id, request_id))
    else fail calls.not_found("That request is no longer waiting.")
}

pub fn Visit.buyer_ids(self, db: State) -> List<Text> {
  claim identical(result, db.buyers_of(@house_id))

  found = db.homes.all_with_key(it => it.house, @house_id).to_list()
  spec wanted = db.homes.entries().filter(((_, home)) => home == @house_id)
  prove every row in found { wanted.has(row) }
  proof state.same_rows(found, wanted)
  found.map(((user_id, _)) => user_id)
}

pub fn Visit.terms(self, order: Order) -> Terms { @read(order.terms) }

pub fn Visit.wish(self, request: Request) -> Wish { @read(request.wish) }

// This is the only way to read an entry, so no query can show a buyer their house's past buyers.
pub fn Visit.line(self, db: State, id: Str, row: Private<Entry>) -> Line {
  Entry { at, author_id, event } = @read(row)
  is_by_past_buyer = event is :ordered(_)
      | :removed(_)
      | :changed_room(_, _)
      | :requested(_)
      | :withdrew(_)
    and db.homes.get(author_id) != @house_id
  author: Text = if @buyer_id is not none and is_by_past_buyer {
    "A previous buyer"
  } else {
    account.name_of(db, author_id)
  }

  Line { id, at, author, event: ShownEvent(event, shows_reason: not @came_after(db, id)) }
}

fn Visit.came_after(self, db: State, entry_id: Str) -> Bool {
  @buyer_id is some(buyer_id) and arrived_after(db, buyer_id, entry_id)
}

fn Visit.read<T: Copy + Owned>(self, row: Private<T>) -> T {
  row.read(@reader) else panic("a row that's saved under a house belongs to it")
}
