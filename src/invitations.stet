// Whose each invitation is, so that none outlasts the contractor who is behind it.
//
// Someone whose invitation has stopped is disabled. That ends their link, and any mail that's still
// on its way, and they can't ask for another.
import server/backend { Staff, Tx }
import server/members
import server/password_reset
import ./roles
import ./state { database, State }

pub fn is_stopped(db: State, id: Str) -> Bool { db.invitations.get(id) is some(:stopped) }

pub spec fn revives_none(before: State, after: State) -> Bool {
  every id: Text {
    if before.invitations.row(id) is some(:stopped) { after.invitations.row(id) is some(:stopped) }
  }
}

// Mails a new link in place of any old one. Nothing else makes a stopped invitation work again.
pub fn send_again(edit db: State, edit tx: Tx, staff: Staff, invitee: members.Member) {
  claim if succeeds {
    db.invitations.row(invitee.id) == some(:belongs_to(tx.user_id))
      and db.invitations.differs_only_at(old db.invitations, invitee.id)
  }

  if is_stopped(db, invitee.id) {
    members.enable(edit tx, invitee.id, members.as_staff(staff), database)
  }

  _ = password_reset.invite(edit tx, invitee.name, members.as_staff(staff), database)
  db.invitations.put(invitee.id, :belongs_to(tx.user_id))
}

// For a contractor who has just sent an invitation, or changed its role or house.
pub fn take_over(edit db: State, tx: Tx, id: Str) {
  if not is_stopped(db, id) { db.invitations.put(id, :belongs_to(tx.user_id)) }
}

// For someone who is being disabled or given another role. `leaver` has the role that they had.
pub fn stop_all_from(edit db: State, edit tx: Tx, staff: Staff, leaver: members.Member) {
  // None that's unaccepted is left with a contractor who is removed, or with no known sender.
  claim if succeeds and not leaver.invited and roles.with_rank(leaver.role) is :contractor {
    every member in old tx.members.list().items {
      if member.invited {
        db.invitations.row(member.id) is some(invitation) and invitation != :belongs_to(leaver.id)
      }
    }
  }

  // Other contractors' are untouched, and nothing is done to any but to stop it.
  claim every id: Text {
    (was, now) = (old db.invitations.row(id), db.invitations.row(id))
    now == was or (now is some(:stopped) and (was is none or was == some(:belongs_to(leaver.id))))
  }

  // Someone who has only been invited as a contractor can't have sent any.
  if leaver.invited or roles.with_rank(leaver.role) is not :contractor { return }

  theirs = tx.members.list().items.filter(it => it.invited and may_be_from(db, it.id, leaver.id))
  for invitee in theirs {
    members.disable(edit tx, invitee.id, members.as_staff(staff), database)
    db.invitations.put(invitee.id, :stopped)
  }
}

// An invitation that was saved before senders were could be anyone's.
fn may_be_from(db: State, id: Str, contractor_id: Str) -> Bool {
  invitation = db.invitations.get(id) else return true
  invitation is :belongs_to(owner_id) and owner_id == contractor_id
}
