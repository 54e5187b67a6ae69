// Each account has one role, which is saved as its rank (`user.role`). A higher rank doesn't
// include a lower one, so access.stet says what each role may do.

// The gap is for roles that are added later, since a saved rank can't change its meaning.
pub table Role | rank: Int | label: Str {
  buyer        | 0         | "Buyer"
  electrician  | 1         | "Electrician"
  foreman      | 2         | "Foreman"
  contractor   | 5         | "Contractor"
}

// A rank that no role has counts as the next one down.
pub fn with_rank(rank: Int) -> Role {
  if rank >= Role.contractor.rank { return :contractor }
  if rank >= Role.foreman.rank { return :foreman }
  if rank >= Role.electrician.rank { :electrician } else { :buyer }
}

claim every role: Role { with_rank(role.rank) == role }
