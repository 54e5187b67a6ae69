// The rules about whose each invitation is.
part of state

fn invitation_rules(before: State, after: State, edit tx: saved_state.Tx) {
  State { invitations, removals, .. } = after
  role = roles.with_rank(tx.role)

  kept_senders = tx.keeps_rule(
    "only a contractor changes an invitation, and it's then theirs until they're next removed",
    invitations.all_changes(before.invitations, (_, _, now) => {
      theirs = Invitation { contractor_id: tx.user_id, removals: removals.get(tx.user_id) else 0 }
      role is :contractor and (now is none or now == theirs)
    }),
  )
  proved require kept_senders

  kept_removals = tx.keeps_rule(
    "only a contractor removes another, and that's never forgotten",
    removals.all_changes(before.removals, (_, was, now) => {
      role is :contractor and now == (was else 0) + 1
    }),
  )
  proved require kept_removals
}

pub proof fn new_site_has_counts_in_order() { claim State {}.counts_are_in_order() }
