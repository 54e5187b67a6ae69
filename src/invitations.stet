// Whose each invitation is, so that none outlasts the contractor who is behind it.
//
// Someone whose invitation has stopped is disabled. That ends their link, and any mail that's still
// on its way, and they can't ask for another.
import server/backend { Staff, Tx }
import server/members
import server/password_reset
import ./roles
import ./state { database, State }

pub fn is_stopped(db: State, id: Str) -> Bool { db.invitations.get(id) is some(:stopped) }

// Mails a new link in place of any old one. Nothing else makes a stopped invitation work again.
pub fn send_again(edit db: State, edit tx: Tx, staff: Staff, invitee: members.Member) {
  if is_stopped(db, invitee.id) {
    members.enable(edit tx, invitee.id, members.as_staff(staff), database)
  }

  _ = password_reset.invite(edit tx, invitee.name, members.as_staff(staff), database)
  db.invitations.put(invitee.id, :belongs_to(tx.user_id))
}

// For a contractor who has just sent an invitation, or changed its role or house.
pub fn take_over(edit db: State, tx: Tx, id: Str) {
  if not is_stopped(db, id) { db.invitations.put(id, :belongs_to(tx.user_id)) }
}

// For someone who is being disabled or given another role. `leaver` has the role that they had.
pub fn stop_all_from(edit db: State, edit tx: Tx, staff: Staff, leaver: members.Member) {
  // Someone who has only been invited as a contractor can't have sent any.
  if leaver.invited or roles.with_rank(leaver.role) is not :contractor { return }

  theirs = tx.members.list().items.filter(it => it.invited and may_be_from(db, it.id, leaver.id))
  for invitee in theirs {
    members.disable(edit tx, invitee.id, members.as_staff(staff), database)
    db.invitations.put(invitee.id, :stopped)
  }
}

// An invitation that was saved before senders were could be anyone's.
fn may_be_from(db: State, id: Str, contractor_id: Str) -> Bool {
  invitation = db.invitations.get(id) else return true
  invitation is :belongs_to(owner_id) and owner_id == contractor_id
}
