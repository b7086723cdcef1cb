// Who may do what. Everyone works for one charity, so rows have no owners, and a caller's role is
// all that counts.

import server/verbs

// Each role may do all that the ones before it may. An account stores its role's rank.
pub table Role | rank: Int {
  technician   | 0
  curator      | 1
  coordinator  | 2
  admin        | 3
}

// A handler's first parameter is one of these, and names the lowest role that may call it.
pub type Coordinator = verbs.HasRole<Text, 2>
