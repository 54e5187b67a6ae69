// Who may see and do what. Queries and mutations get their rows from these functions, and don't
// test the user themselves.
import calls
import server/backend { Tx, User }
import ./roles
import ./roles { Role }

pub table Action | refusal: Str {
  set_prices     | "Only the contractor can change the price list."
}

// The first row that matches wins.
table may(role: Role, action: Action) -> Bool {
  :contractor | :set_prices => true
  _           | _           => false
}

// The page offers only what's in this list.
pub fn allowed_actions(role: Role) -> List<Action> {
  Action.all.filter(action => may(role, action))
}

pub fn allows(user: User, action: Action) -> Bool { may(roles.with_rank(user.role), action) }

pub fn permit(tx: Tx, action: Action) {
  if not may(roles.with_rank(tx.role), action) { fail calls.forbidden(action.refusal) }
}
