// What the contractor does to other people's accounts. One contractor can demote or disable
// another, but nobody can change their own account, so a contractor is always left.
//
// Nothing here sets a password or an address, since whoever can do that can sign in as anyone, and
// read what's private to them. People choose their own passwords, by a link that's mailed to them.
import calls { Edit }
import server/backend { After, Staff, Tx }
import server/members
import server/password_reset
import ./access
import ./account
import ./account { UserName }
import ./account_mail
import ./invitations
import ./requests
import ./roles
import ./roles { Role }
import ./state { database, RequestKey, State }

// If the role went to whoever joined first, a stranger could take over a new server. If no
// contractor can sign in, a new ADMIN_EMAIL adds another, who can then disable the old ones.
pub fn add_first_contractor() {
  members.add_admin_from_env_with(
    "ADMIN_EMAIL",
    "ADMIN_PASSWORD",
    database,
    Role.contractor.rank,
    (draft, first) => { draft.state.names.insert(first.id, "Contractor") },
  )
}

// Only a buyer has a house, and they may not have one yet.
pub data Assignment { role: Role, house_id: Text? = none }

pub data Person {
  key id: Text,
  name: Text,
  email: Text,
  assignment: Assignment,
  is_invited: Bool,
  is_stopped: Bool,  // of an invitation
  is_disabled: Bool,
  may_change: Bool,
}

export query list(staff: Staff) -> List<Person> {
  db = database.state()
  database.members().list().items.map(member => Person {
    id: member.id,
    name: account.name_of(db, member.id),
    email: member.name,
    assignment: assignment_of(db, member),
    is_invited: member.invited,
    is_stopped: member.invited and db.is_stopped(member.id),
    is_disabled: member.disabled,
    may_change: member.id != staff.id,
  })
}

// Adds a member, and mails them a link. Checking the mail settings needs a port, which a
// transaction can't use. So this returns `After`, and NewInvitation's `save` is the transaction.
export mutation invite(
  _: Staff,
  name: UserName,
  email: Text,
  assignment: Assignment,
) -> After<NewInvitation, ()> {
  account_mail.check_can_send()
  After(NewInvitation { name, email, assignment })
}

data NewInvitation { name: UserName, email: Text, assignment: Assignment }

NewInvitation is backend.Change {
  fn save(self, staff: Staff, edit db: State, edit tx: Tx) {
    // Only `assign` checks what the contractor was looking at, so an invitation changes nobody who
    // is already listed.
    claim if succeeds {
      every id: Text {
        if old db.names.row(id) is some(name) {
          db.names.row(id) == name and db.homes.row(id) == old db.homes.row(id)
        }
      }
    }

    member = password_reset.invite(edit tx, @email, members.as_staff(staff), database)
    if db.names.has(member.id) {
      fail calls.invalid(
        "That address has already been invited. Find it in the list to send a new link.",
        field: "email",
      )
    }

    members.set_role(edit tx, member.id, @assignment.role.rank, members.as_staff(staff), database)
    db.names.insert(member.id, @name)
    set_home(edit db, member.id, @assignment)
    invitations.record_sender(edit db, tx, member.id)
  }
}

// Mails a new link to someone who hasn't accepted, and ends their old one.
export mutation invite_again(_: Staff, id: Text) -> After<NewLink, ()> {
  account_mail.check_can_send()
  After(NewLink { id })
}

data NewLink { id: Text }

NewLink is backend.Change {
  fn save(self, staff: Staff, edit db: State, edit tx: Tx) {
    invitee = find_member(tx, @id)
    invitations.send_again(edit db, edit tx, staff, invitee)
  }
}

// Removes someone who hasn't accepted, which ends their link and frees their address.
export mutation withdraw(staff: Staff, edit db: State, edit tx: Tx, id: Text) {
  members.withdraw_invitation(edit tx, id, members.as_staff(staff), database)
  db.names.remove(id)
  leave_home(edit db, id)
  db.invitations.remove(id)
}

// Gives someone their role and, if they're a buyer, their house.
export mutation assign(
  staff: Staff,
  edit db: State,
  edit tx: Tx,
  id: Text,
  change: Edit<Assignment>,
) -> Assignment {
  claim invitations.revives_none(old db, db)

  member = find_member(tx, id)
  was = assignment_of(db, member)
  assignment = change.over(was)
  members.set_role(edit tx, id, assignment.role.rank, members.as_staff(staff), database)
  set_home(edit db, id, assignment)
  saved = Assignment { role: assignment.role, house_id: db.homes.get(id) }
  if member.invited and saved != was and not db.is_stopped(id) {
    invitations.record_sender(edit db, tx, id)
  }

  if saved.role != was.role { invitations.stop_all_from(edit db, edit tx, staff, member) }
  saved
}

fn find_member(tx: Tx, id: Str) -> members.Member {
  tx.members.get(id) else fail calls.not_found("That person's account has been removed.")
}

fn assignment_of(db: State, member: members.Member) -> Assignment {
  Assignment { role: roles.with_rank(member.role), house_id: db.homes.get(member.id) }
}

fn set_home(edit db: State, user_id: Str, assignment: Assignment) {
  // The privacy proof starts from this table, so it wouldn't notice a buyer left in an old house.
  claim if succeeds {
    db.homes.row(user_id) == (if assignment.role is :buyer { assignment.house_id } else { none })
      and db.homes.differs_only_at(old db.homes, user_id)
  }

  (:buyer, some(house_id)) =
    (assignment.role, assignment.house_id) else return leave_home(edit db, user_id)
  if not db.houses.has(house_id) { fail access.no_such_house() }
  if db.homes.get(user_id) == house_id { return }

  leave_home(edit db, user_id)
  db.homes.put(user_id, house_id)
  if db.newest_entry_id(house_id) is some(entry_id) { db.arrivals.put(user_id, entry_id) }
}

// They lose their house, if they have one, and their requests there lapse.
fn leave_home(edit db: State, user_id: Str) {
  requests.lapse_all_from(edit db, user_id)
  db.homes.remove(user_id)
  db.arrivals.remove(user_id)
}

// Disables an account, or enables it again. To disable a buyer who has a house, use
// `disable_buyer`.
export mutation set_disabled(
  staff: Staff,
  edit db: State,
  edit tx: Tx,
  id: Text,
  is_disabled: Bool,
) {
  claim invitations.revives_none(old db, db)

  // The harm: a buyer who is disabled and keeps a house, though nobody has said that they should.
  claim if succeeds and is_disabled { db.homes.row(id) is none }
  claim identical(db.homes, old db.homes) and identical(db.requests, old db.requests)

  if is_disabled {
    if db.homes.has(id) {
      fail calls.invalid(
        "That buyer now has a house, so nothing was changed. Choose “Disable” again."
      )
    }

    disable(edit db, edit tx, staff, id)
  } else {
    members.enable(edit tx, id, members.as_staff(staff), database)
  }
}

// `house_id` is the one that the contractor was asked about.
export mutation disable_buyer(
  staff: Staff,
  edit db: State,
  edit tx: Tx,
  id: Text,
  house_id: Text,
  is_still_buying: Bool,
) {
  claim invitations.revives_none(old db, db)
  claim if succeeds { disable(id: id) returned _ }
  claim if is_still_buying {
    identical(db.homes, old db.homes) and identical(db.requests, old db.requests)
  }

  // They lose just the house that was asked about, and just their own requests there lapse.
  claim if succeeds and not is_still_buying {
    old db.homes.row(id) == house_id
      and db.homes.row(id) is none
      and db.homes.differs_only_at(old db.homes, id)
      and every key: RequestKey {
        was = old db.requests.row(key)
        db.requests.row(key) == if key.0 == house_id and was?.asker_id == id { none } else { was }
      }
  }

  // The house owes what it did.
  claim identical(db.orders, old db.orders)

  if not is_still_buying {
    if assignment_of(db, find_member(tx, id)) != (Assignment { role: :buyer, house_id }) {
      fail calls.invalid(
        "Their role or house has changed since you were asked, so nothing was changed."
      )
    }

    leave_home(edit db, id)
  }

  disable(edit db, edit tx, staff, id)
}

// They're signed out and can't sign in, and their rows stay.
fn disable(edit db: State, edit tx: Tx, staff: Staff, id: Str) {
  claim invitations.revives_none(old db, db)

  members.disable(edit tx, id, members.as_staff(staff), database)
  leaver = find_member(tx, id)
  invitations.stop_all_from(edit db, edit tx, staff, leaver)
}
