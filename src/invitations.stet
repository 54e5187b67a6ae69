// Whose each invitation is, so that none outlasts the contractor who is behind it. state.stet says
// when one has stopped.
import error
import server/backend { Staff, Tx }
import server/members
import server/password_reset
import ./roles
import ./state { database, Invitation, State }

pub spec fn revives_none(before: State, after: State) -> Bool {
  every id: Text {
    if before.is_stopped(id) { after.is_stopped(id) }
  }
}

// Makes it the caller's. Nothing else makes a stopped invitation work again.
pub fn record_sender(edit db: State, tx: Tx, id: Str) {
  claim not db.is_stopped(id) and db.invitations.row(id)?.contractor_id == tx.user_id
  claim every other: Text {
    other == id or db.is_stopped(other) == old db.is_stopped(other)
  }

  db.invitations.put(id, Invitation {
    contractor_id: tx.user_id,
    removals: db.removals_of(tx.user_id),
  })
}

// Mails a new link in place of any old one.
pub fn send_again(edit db: State, edit tx: Tx, staff: Staff, invitee: members.Member) {
  // The page can't enable an invitee, but whoever left may have disabled this one.
  if invitee.invited and db.is_stopped(invitee.id) {
    members.enable(edit tx, invitee.id, members.as_staff(staff), database)
  }

  _ = password_reset.invite(edit tx, invitee.name, members.as_staff(staff), database)
  record_sender(edit db, tx, invitee.id)
}

// For someone who is being disabled or given another role. `leaver` has the role that they had.
pub fn stop_all_from(edit db: State, edit tx: Tx, staff: Staff, leaver: members.Member) {
  // Someone who has only been invited as a contractor can't have sent any.
  spec is_contractor = not leaver.invited and roles.with_rank(leaver.role) is :contractor
  claim if old db.counts_are_in_order() {
    every id: Text {
      may_be_theirs = db.invitations.row(id) is not some(it) or it.contractor_id == leaver.id
      db.is_stopped(id) == (old db.is_stopped(id) or (is_contractor and may_be_theirs))
    }
  }

  if leaver.invited or roles.with_rank(leaver.role) is not :contractor { return }
  db.removals.put(leaver.id, db.removals_of(leaver.id) + 1)

  // `check_open` now refuses their links. Ending them too means that no more are mailed. That's
  // bounded, or a contractor could invite so many that the change which removes them won't fit.
  for member in tx.members.list(limit: 10_000).items {
    if member.invited and db.is_stopped(member.id) {
      members.end_sessions(edit tx, member.id, members.as_staff(staff), database)
    }
  }
}

// For an invitee who is choosing their password.
pub fn check_open(db: State, id: Str) {
  claim fails == db.is_stopped(id)

  if db.is_stopped(id) { fail error.forbidden(code: "stopped") }
}
