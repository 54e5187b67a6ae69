// The contractor's price list, which everyone who is signed in may read.
import server/backend { Tx, User }
import ../share/pricing { Prices }
import ./access
import ./state { Category, Extra, Name, Note, State }

// The part of an extra that its form edits.
pub data Details { name: Name, description: Note, category: Category, prices: Prices }
pub data Listing { key id: Text, details: Details, is_offered: Bool }

fn Details.new(extra: Extra) -> Details {
  Extra { name, description, category, prices, .. } = extra
  Details { name, description, category, prices }
}

export query list(_: User, db: State) -> List<Listing> {
  db.extras.all().to_list().map(((id, extra)) => {
    Listing { id, details: Details(extra), is_offered: extra.is_offered }
  })
}

export mutation add(edit db: State, edit tx: Tx, details: Details) {
  access.permit(tx, :set_prices)
  Details { name, description, category, prices } = details
  db.extras.insert(tx.new_id(), Extra { name, description, category, prices })
}
