// The contractor's price list, which everyone who is signed in may read.
import calls { Edit }
import fields
import server/backend { Tx, User }
import ../share/pricing { Prices }
import ./access
import ./common_extras
import ./names
import ./state { Category, Extra, Name, Note, State }

// The part of an extra that its form edits.
pub data Details { name: Name, description: Note, category: Category, prices: Prices }
pub data Listing { key id: Text, details: Details, is_offered: Bool }

pub Listing is fields.Fields

fn Details.new(extra: Extra) -> Details {
  Extra { name, description, category, prices, .. } = extra
  Details { name, description, category, prices }
}

fn Details.to_extra(self, is_offered: Bool) -> Extra {
  Details { name, description, category, prices } = self
  Extra { name, description, category, prices, is_offered }
}

// Only the contractor is shown the extras that are no longer offered.
export query list(user: User, db: State) -> List<Listing> {
  sees_all = access.allows(user, :set_prices)
  db.extras.all()
    .to_list()
    .map(((id, extra)) => Listing { id, details: Details(extra), is_offered: extra.is_offered })
    .filter(listing => listing.is_offered or sees_all)
}

export mutation add(edit db: State, edit tx: Tx, details: Details) {
  access.permit(tx, :set_prices)
  id = tx.new_id()
  check_extra_name(db, id, details.name)
  db.extras.insert(id, details.to_extra(is_offered: true))
}

// This gives a new contractor something to start from.
export mutation add_common(edit db: State, edit tx: Tx) {
  access.permit(tx, :set_prices)
  if db.extras.size() > 0 {
    fail calls.invalid("The price list has already been started.")
  }

  for extra in common_extras.all { db.extras.insert(tx.new_id(), extra) }
}

export mutation update(edit db: State, edit tx: Tx, id: Text, change: Edit<Details>) -> Details {
  access.permit(tx, :set_prices)
  saved = find(db, id)
  details = change.over(Details(saved))
  check_extra_name(db, id, details.name)
  db.extras.put(id, details.to_extra(saved.is_offered))
  details
}

export mutation set_offered(edit db: State, edit tx: Tx, id: Text, is_offered: Bool) {
  access.permit(tx, :set_prices)
  db.extras.put(id, Extra { ..find(db, id), is_offered })
}

pub fn find(db: State, id: Str) -> Extra {
  db.extras.get(id) else fail calls.not_found("That extra isn't on the price list.")
}

fn check_extra_name(db: State, id: Str, name: Str) {
  if names.is_taken(name, db.extras.all(), id, extra => extra.name) {
    fail calls.invalid("There's already an extra with that name.", field: "name")
  }
}
