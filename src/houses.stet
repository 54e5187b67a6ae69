// The houses on the site, as each person may see them.
import time
import server/backend { User }
import ../share/pricing { Stage, Usd }
import ./access
import ./access { Visit }
import ./account
import ./expected
import ./orders
import ./state { Name, State }

// `ordered` and `unwired` count an order for three outlets as three, and `requests` counts a
// waiting request once.
pub data Room {
  key id: Text,
  house_id: Text,
  name: Name,
  stage: Stage,
  due: time.Date?,
  deadline: Moment?,
  ordered: Int,
  unwired: Int,
  total: Usd,
  requests: Int,
}

pub data House {
  key id: Text,
  name: Text,
  address: Text,
  is_handed_over: Bool,
  buyers: List<Text>,
  rooms: List<Room>,
}

// A buyer gets only their own house, if they have one.
export query list(user: User, db: State) -> List<House> {
  spec theirs = access.houses_for(db, user)
  claim succeeds and result.size == theirs.size
  claim if succeeds {
    every i, (id, house) in theirs { expected.is_house(db, result[i], id, house) }
  }

  access.visit_all(db, user).map(visit => describe(db, visit))
}

export query one(user: User, db: State, house_id: Text) -> House {
  claim succeeds == access.may_enter(db, user, house_id)
  claim if succeeds {
    db.houses.row(house_id) is some(house) and expected.is_house(db, result, house_id, house)
  }

  describe(db, access.visit(db, user, house_id))
}

fn describe(db: State, visit: Visit) -> House {
  claim succeeds and expected.is_house(db, result, visit.house_id, visit.house)

  House {
    id: visit.house_id,
    name: visit.house.name,
    address: visit.house.address,
    is_handed_over: visit.house.is_handed_over,
    buyers: visit.buyer_ids(db).map(id => account.name_of(db, id)),
    rooms: visit.rooms(db).map(((id, room)) => describe_room(db, visit, id, room)),
  }
}

pub fn describe_room(db: State, visit: Visit, id: Str, room: state.Room) -> Room {
  claim succeeds == (db.rooms.row((visit.house_id, id)) is not none)
  claim if succeeds { expected.is_room(db, result, (visit.house_id, id), room) }

  accepted = orders.in_room(db, visit, id)
  Room {
    id,
    house_id: visit.house_id,
    name: room.name,
    stage: room.stage,
    due: room.due,
    deadline: room.deadline,
    ordered: accepted.sum(order => order.quantity),
    unwired: orders.count_unwired(accepted),
    total: accepted.sum(order => order.total),
    requests: visit.requests(db, id).size,
  }
}
