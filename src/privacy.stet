// Proves that buyers see only their own house. Nothing calls this code.
import calls { CallError }
import error
import server/backend { User }
import ./access
import ./account
import ./expected
import ./extras
import ./history
import ./houses
import ./ordering
import ./orders
import ./requests
import ./roles
import ./setup
import ./state { House, OrderKey, RequestKey, RoomKey, State }
import ./wiring

// All that a buyer is meant to know: the price list, their own account, and their house with its
// buyers' names, its rooms, its orders and its requests. This doesn't call access.stet, or a
// mistake there would change the claims along with the code.
spec fn look_alike(a: State, b: State, user: User) -> Bool {
  user.role == roles.Role.buyer.rank
    and identical(a.extras, b.extras)
    and a.names.row(user.id) == b.names.row(user.id)
    and a.homes.row(user.id) == b.homes.row(user.id)
    and (a.homes.row(user.id) is not some(home) or agree_on_house(a, b, home))
}

spec fn agree_on_house(a: State, b: State, home: Text) -> Bool {
  a.houses.row(home) == b.houses.row(home)
    and (every key: RoomKey {
      if key.0 == home { a.rooms.row(key) == b.rooms.row(key) }
    })
    and (every key: OrderKey {
      if key.0 == home { a.orders.row(key) == b.orders.row(key) }
    })
    and (every key: RequestKey {
      if key.0 == home { a.requests.row(key) == b.requests.row(key) }
    })
    and (every id: Text { (a.homes.row(id) == home) == (b.homes.row(id) == home) })
    and (every id: Text {
      if a.homes.row(id) == home { a.names.row(id) == b.names.row(id) }
    })
}

// Every query that reads the site and that a buyer's call can reach, with its arguments. Add a case
// for each new one.
pub type Query =
  | profile
  | price_list
  | all_houses
  | house(house_id: Text)
  | statement(house_id: Text)
  | offers(house_id: Text, room_id: Text)
  | history_page(house_id: Text, before: Text?)
  | house_requests(house_id: Text)
  | site_requests
  | request_count
  | site_orders
  | site_wiring
  | house_wiring(house_id: Text)
  | house_details(house_id: Text)

type Reply =
  | profile(account.Profile)
  | listings(List<extras.Listing>)
  | houses(List<houses.House>)
  | orders(List<orders.Order>)
  | offers(List<ordering.Offer>)
  | requests(List<requests.Request>)
  | count(Int)
  | checklists(List<wiring.Checklist>)
  | details(setup.Details)
  | some_page
  | refused(CallError)
  | broke(error.Error)

fn reply_to(db: State, user: User, query: Query) -> Reply fails nothing {
  claim if result is :houses(shown) {
    every it in shown {
      access.may_enter(db, user, it.id)
        and db.houses.row(it.id) is some(house)
        and expected.is_house(db, it, it.id, house)
    }
  }

  match query {
    :profile => Reply.profile(account.profile(user, db))
    :price_list => :listings(extras.list(user, db))
    :all_houses => :houses(houses.list(user, db))
    :house(id) => :houses([houses.one(user, db, id)])
    :statement(id) => :orders(orders.in_house(user, db, id))
    :offers(id, room_id) => :offers(ordering.offers(user, db, id, room_id))
    :house_requests(id) => :requests(requests.in_house(user, db, id))
    :site_requests => :requests(requests.on_site(user, db))
    :request_count => :count(requests.count(user, db))
    :site_orders => :orders(orders.on_site(user, db))
    :site_wiring => :checklists(wiring.on_site(user, db))
    :house_wiring(id) => :checklists(wiring.in_house(user, db, id))
    :house_details(id) => :details(setup.details(user, db, id))

    // A proof can't tell which rows are on a page, so this compares only whether there is one.
    // `history.page` claims that each of its lines is from the house that was asked for.
    :history_page(id, before) => {
      _ = history.page(user, db, id, before)
      :some_page
    }
  } catch failure {
    match failure {
      CallError(refusal) => :refused(refusal)
      error.Error(e) => :broke(e)
    }
  }
}

// Take any two sites that look alike to a buyer, however they differ in other houses. That buyer
// gets the same reply, or the same refusal, from both.
pub fn neighbors_change_no_reply(a: State, b: State, user: User, query: Query) -> ProofOnly<Bool>
    fails nothing {
  claim if look_alike(a, b, user) { result }

  (from_a, from_b) = (reply_to(a, user, query), reply_to(b, user, query))
  prove if look_alike(a, b, user) { identical(from_a, from_b) } by {
    state.same_rows(access.houses_for(a, user), access.houses_for(b, user))
    if a.homes.row(user.id) is some(home) and a.houses.row(home) is some(house) {
      same_lines(a, b, home, house)
      same_request_lines(a, b, home, house)
      if (from_a, from_b) is (:houses(in_a), :houses(in_b)) and in_a.size == in_b.size {
        prove every i in 0..in_a.size { in_a[i] == in_b[i] } by {
          same_summary(a, b, home, house, in_a[i], in_b[i])
        }
      }
    }

    cases query
  }

  proof_only(identical(from_a, from_b))
}

// ## Lemmas

proof fn same_lines(a: State, b: State, home: Text, house: House) {
  require agree_on_house(a, b, home)
  claim identical(expected.house_lines(a, home, house), expected.house_lines(b, home, house))

  same_contents(a, b, home)
  flat_map_same(
    a.rooms_in(home),
    ((id, room)) => expected.room_lines(a, house, (home, id), room),
    b.rooms_in(home),
    ((id, room)) => expected.room_lines(b, house, (home, id), room),
  )
}

proof fn same_request_lines(a: State, b: State, home: Text, house: House) {
  require agree_on_house(a, b, home)
  claim identical(expected.house_requests(a, home, house), expected.house_requests(b, home, house))

  same_contents(a, b, home)
  flat_map_same(
    a.rooms_in(home),
    ((id, room)) => expected.room_requests(a, house, (home, id), room),
    b.rooms_in(home),
    ((id, room)) => expected.room_requests(b, house, (home, id), room),
  )
}

proof fn same_summary(
  a: State,
  b: State,
  home: Text,
  house: House,
  in_a: houses.House,
  in_b: houses.House,
) {
  require agree_on_house(a, b, home)
  require expected.is_house(a, in_a, home, house), expected.is_house(b, in_b, home, house)
  claim identical(in_a, in_b)

  same_contents(a, b, home)
}

proof fn same_contents(a: State, b: State, home: Text) {
  require agree_on_house(a, b, home)
  claim identical(a.rooms_in(home), b.rooms_in(home))
  claim identical(a.buyers_of(home), b.buyers_of(home))
  claim every id: Text { identical(a.orders_in((home, id)), b.orders_in((home, id))) } by {
    same_orders(a, b, (home, id))
  }

  claim every id: Text {
    identical(a.requests_in((home, id)), b.requests_in((home, id)))
  } by {
    same_requests(a, b, (home, id))
  }

  (in_a, in_b) = (
    a.rooms.entries().filter(((key, _)) => key.0 == home),
    b.rooms.entries().filter(((key, _)) => key.0 == home),
  )
  prove every row in in_a { b.rooms.entries().has(row) }
  prove every row in in_b { a.rooms.entries().has(row) }
  state.same_rows(in_a, in_b)
  (of_a, of_b) = (
    a.homes.entries().filter(((_, id)) => id == home),
    b.homes.entries().filter(((_, id)) => id == home),
  )
  prove every row in of_a { b.homes.entries().has(row) }
  prove every row in of_b { a.homes.entries().has(row) }
  state.same_rows(of_a, of_b)
}

proof fn same_orders(a: State, b: State, room: RoomKey) {
  require agree_on_house(a, b, room.0)
  claim identical(a.orders_in(room), b.orders_in(room))

  prove every row in a.orders_in(room) { b.orders.entries().has(row) }
  prove every row in b.orders_in(room) { a.orders.entries().has(row) }

  state.same_rows(a.orders_in(room), b.orders_in(room))
}

proof fn same_requests(a: State, b: State, room: RoomKey) {
  require agree_on_house(a, b, room.0)
  claim identical(a.requests_in(room), b.requests_in(room))

  prove every row in a.requests_in(room) { b.requests.entries().has(row) }
  prove every row in b.requests_in(room) { a.requests.entries().has(row) }

  state.same_rows(a.requests_in(room), b.requests_in(room))
}
