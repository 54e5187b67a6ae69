// What the server saves. rules.stet has the rules that every change to it must follow.
part facts
part rules
part rules/deadlines, rules/handover, rules/history, rules/invitations, rules/office
part rules/orders, rules/requests, rules/room_changes, rules/rooms, rules/wiring

import time
import server/members
import server/private_rows { Private }
import server/saved_state
import server/store
import ../share/pricing { Price, Prices, Stage }
import ./roles
import ./roles { Role }

// A form shows the message that follows each `where`.
pub type UserName = Text
  where not it.is_blank() and it.char_count() <= 100, "Enter a name of up to 100 characters."

pub type Name = Text
  where not it.is_blank() and it.char_count() <= 60, "Enter a name of up to 60 characters."

pub type Note = Text where it.char_count() <= 300, "Keep this to 300 characters."

pub type Reason = Text
  where not it.is_blank() and it.char_count() <= 300, "Say why, in up to 300 characters."

pub type Quantity = Int where 1 <= it <= 99, "Choose a number from 1 to 99."

// The crew's screens have every house's orders, and a history is kept for good. So a house takes no
// order or request once it has this many of either, or one buyer could stop the site from working.
// A waiting request counts as an order. A change of room adds only an entry, so only those stop it.
pub const max_orders = 500
pub const max_entries = 10_000

pub table Category | label: Str {
  power            | "Power"
  lighting         | "Lighting"
  network          | "Network and TV"
  comfort          | "Comfort"
}

// Something that the contractor sells. One that's no longer offered stays here for its orders.
pub data Extra {
  name: Name,
  description: Note,
  category: Category,
  prices: Prices,
  is_offered: Bool = true,
}

pub data House { name: Name, address: Note, is_handed_over: Bool = false }

pub data Room {
  name: Name,
  stage: Stage = :open_walls,
  due: time.Date? = none,    // the day on which the foreman expects it to move on
  deadline: Moment? = none,  // the instant from which its buyers can't order
}

// A house's id, and then the room's.
pub type RoomKey = (Text, Text)

pub type RoomTable = store.Table<RoomKey, Room>

// What was agreed when an order was accepted. It has its own copy of what the price list said then.
// Only `placement` ever changes, and only along with the order's room.
pub data Terms {
  extra_id: Text,
  name: Name,
  category: Category,
  unit_price: Price,
  quantity: Quantity,
  placement: Note,
  accepted_at: Moment,
}

pub data Order {
  stage: Stage,           // the one at which it was accepted
  terms: Private<Terms>,  // whose owner is the house
  is_wired: Bool = false,

  // A room may go back, and then move on from a stage that's earlier than the order's own. This is
  // the earliest such stage.
  wired_by: Stage? = none,
}

// Whether its room, which is now at this stage, has moved on over it.
pub fn Order.is_settled(self, room_is_at: Stage) -> Bool { room_is_at.step > @earliest_step() }

// The order as it's left when its room moves on from this stage.
pub fn Order.settled_from(self, stage: Stage) -> Order {
  if stage.step < @earliest_step() { Order { ..self, wired_by: stage } } else { self }
}

fn Order.earliest_step(self) -> Int { min(@stage.step, (@wired_by else @stage).step) }

// The ids of a house, a room and an order.
pub type OrderKey = (Text, Text, Text)

pub data OrderIndexes { unwired: store.Index<RoomKey> }

pub OrderIndexes is store.Indexes<OrderKey, Order> {
  fn add_keys(edit self, key: OrderKey, order: Order) {
    if not order.is_wired { @unwired.add((key.0, key.1)) }
  }
}

pub type OrderTable = store.Table<OrderKey, Order, store.InMemory, OrderIndexes>

// What a buyer asked for, as their screen showed it.
pub data Wish {
  extra_id: Text,
  name: Name,
  description: Note,
  unit_price: Price,
  quantity: Quantity,
  placement: Note,
  asked_at: Moment,
}

// A late request that's waiting for the foreman. Its row goes when it's answered or withdrawn, or
// when it lapses.
pub data Request {
  asker_id: Text,
  stage: Stage,
  wish: Private<Wish>,  // whose owner is the house
}

// The ids of a house, a room and a request.
pub type RequestKey = (Text, Text, Text)

pub type RequestTable = store.Table<RequestKey, Request>

// The history has its own copy of each name, so that it still makes sense after a change.
pub data Item { room_name: Text, name: Name, quantity: Quantity, unit_price: Price }

pub type Event =
  | ordered(Item)
  | removed(Item)
  | canceled(Item, Reason)
  | wired(Item)
  | unticked(Item)
  | advanced(room_name: Text, to: Stage)
  | moved_back(room_name: Text, to: Stage)
  | handed_over
  | reopened
  | set_deadline(room_names: List<Text>, to: Moment?)
  | requested(Item)
  | withdrew(Item)
  | accepted(Item)
  | declined(Item, Reason)
  | changed_room(from: Item, to: Text)

pub data Entry { at: Moment, author_id: Text, event: Event }

pub data HomeIndexes { house: store.Index<Text> }

pub HomeIndexes is store.Indexes<Text, Text> {
  fn add_keys(edit self, _buyer_id: Text, house_id: Text) { @house.add(house_id) }
}

// An invitation belongs to the last contractor who sent it, or changed its role or house.
// `removals` is how often they had been removed by then.
pub data Invitation { contractor_id: Text, removals: Int }

pub type State {
  // By user id. Show these to others, and not email addresses.
  pub names: store.Table<Text, UserName> = store.Table(),
  pub extras: store.Table<Text, Extra> = store.Table(),  // by id
  pub houses: store.Table<Text, House> = store.Table(),  // by id
  pub rooms: RoomTable = store.Table(),
  pub orders: OrderTable = store.Table(),
  pub history: store.Table<(Text, Text), Private<Entry>> = store.Table(),  // by house and id

  // The id of the house that each buyer is buying, by user id. A house may have several buyers.
  pub homes: store.Table<Text, Text, store.InMemory, HomeIndexes> = store.Table(),

  // By buyer's id, the id of the newest entry that their house's history had when they got it.
  // There's no row if it had none, or if they got it before this table came.
  pub arrivals: store.Table<Text, Text> = store.Table(),

  // By invitee's id. One that was sent before this table came has no row.
  pub invitations: store.Table<Text, Invitation> = store.Table(),

  // How often each contractor has been disabled or given another role, if ever.
  pub removals: store.Table<Text, Int> = store.Table(),

  pub requests: RequestTable = store.Table(),
}

pub State is store.Tables

pub fn State.is_all_wired(self, room: RoomKey) -> Bool {
  // The rules and the mutations both call this, so only this claim would notice a mistake in it.
  claim result == @has_nothing_unwired(room)

  @orders.count_by(it => it.unwired, room) == 0
}

pub fn State.is_finished(self, house_id: Str) -> Bool {
  claim result == @is_painted_and_wired(house_id)

  rooms = @rooms.all().under(house_id).to_list()
  prove every (key, room) in rooms { @rooms.row((house_id, key.1)) == room }
  rooms.all(((key, room)) => room.stage is :painted and @is_all_wired(key))
}

pub fn State.removals_of(self, contractor_id: Str) -> Int { @removals.get(contractor_id) else 0 }

// Only ask this of someone who hasn't accepted. An invitation with no known sender could be
// anyone's.
pub fn State.is_stopped(self, invitee_id: Str) -> Bool {
  invitation = @invitations.get(invitee_id) else return @removals.size() > 0
  @removals_of(invitation.contractor_id) > invitation.removals
}

// An entry's id sorts after those of all earlier ones, even if the clock has been set back.
pub fn State.newest_entry_id(self, house_id: Str) -> Text? {
  claim @is_newest_entry(house_id, result)

  @history.all().under(house_id).reversed().limit(1).keys().first().map(key => copy key.1)
}

pub const database = saved_state.Database<State>.new()

// Users sign in with an email address that they've shown is theirs. Their session is in a cookie.
pub const store_options: saved_state.Options = saved_state.Options {
  members: members.Options {
    token_transport: :cookie,
    names: :confirmed_emails,
    top_role: Role.contractor.rank,  // so that a contractor who leaves can be removed by another
  },
}
