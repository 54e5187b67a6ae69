// How the foreman hands a finished house over, which closes it to orders.
import calls
import server/backend { Tx }
import ./access
import ./deadlines
import ./history
import ./requests
import ./roles
import ./state { House, State }

export mutation hand_over(edit db: State, edit tx: Tx, house_id: Text) {
  // The foreman can always hand a finished house over, and a second press does no harm.
  claim succeeds
    == (roles.with_rank(old tx.role) is :foreman
      and old db.houses.row(house_id) is some(house)
      and (house.is_handed_over or old db.is_painted_and_wired(house_id)))
  claim if succeeds { db.houses.row(house_id)?.is_handed_over == true }

  visit = access.visit_to(db, tx, :hand_over, house_id)
  if visit.house.is_handed_over { return }
  if not db.is_finished(house_id) {
    fail calls.invalid(
      "A house can't be handed over until every room is painted and every extra is wired."
    )
  }

  db.houses.put(house_id, House { ..visit.house, is_handed_over: true })
  deadlines.clear_all(edit db, visit)
  history.record(edit db, edit tx, visit, :handed_over)
  requests.lapse_in_house(edit db, edit tx, visit)
}

export mutation reopen(edit db: State, edit tx: Tx, house_id: Text) {
  claim succeeds
    == (roles.with_rank(old tx.role) is :foreman and old db.houses.row(house_id) is not none)
  claim if succeeds { db.houses.row(house_id)?.is_handed_over == false }

  visit = access.visit_to(db, tx, :hand_over, house_id)
  if not visit.house.is_handed_over { return }
  db.houses.put(house_id, House { ..visit.house, is_handed_over: false })
  history.record(edit db, edit tx, visit, :reopened)
}
