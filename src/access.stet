// Who may do what. Everyone works for one charity, so rows have no owners, and a caller's role is
// all that counts.

import server/http
import server/verbs

// Each role may do all that the ones before it may. An account stores its role's rank.
pub table Role | rank: Int {
  technician   | 0
  curator      | 1
  coordinator  | 2
  admin        | 3
}

pub fn Role.of_rank(rank: Int) -> Role {
  Role.all.first_where(role => role.rank == rank) else panic("an account's rank comes from a Role")
}

// A handler's first parameter is one of these, and names the lowest role that may call it.
pub type Curator = verbs.HasRole<Text, 1>
pub type Coordinator = verbs.HasRole<Text, 2>
pub type Admin = http.Staff<Text>
