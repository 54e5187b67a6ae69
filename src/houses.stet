// The houses on the site, as each person may see them.
import server/backend { User }
import ../share/pricing { Stage }
import ./access
import ./access { Visit }
import ./account
import ./state { State }

pub data Room { key id: Text, house_id: Text, name: Text, stage: Stage }

pub data House { key id: Text, name: Text, address: Text, buyers: List<Text>, rooms: List<Room> }

// A buyer gets only their own house, if they have one.
export query list(user: User, db: State) -> List<House> {
  access.visit_all(db, user).map(visit => describe(db, visit))
}

export query one(user: User, db: State, house_id: Text) -> House {
  describe(db, access.visit(db, user, house_id))
}

fn describe(db: State, visit: Visit) -> House {
  House {
    id: visit.house_id,
    name: visit.house.name,
    address: visit.house.address,
    buyers: visit.buyer_ids(db).map(id => account.name_of(db, id)),
    rooms: visit.rooms(db).map(((id, room)) => {
      Room { id, house_id: visit.house_id, name: room.name, stage: room.stage }
    }),
  }
}
