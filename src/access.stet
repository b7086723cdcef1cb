// Who may do what. Everyone works for one charity, so rows have no owners, and a caller's role is
// all that counts.

import error
import server/http
import server/verbs
import ./edition { Edition }

// Each role may do all that the ones before it may. An account stores its role's rank.
pub table Role | rank: Int {
  technician   | 0
  curator      | 1
  coordinator  | 2
  admin        | 3
}

pub fn Role.of_rank(rank: Int) -> Role {
  Role.all.first_where(role => role.rank == rank) else panic("an account's rank comes from a Role")
}

// A handler's first parameter is one of these, and names the lowest role that may call it.
pub type Curator = verbs.HasRole<Text, 1>
pub type Coordinator = verbs.HasRole<Text, 2>
pub type Admin = http.Staff<Text>

pub fn may_see(role: Role, found: Edition) -> Bool {
  // Technicians and curators see just what has been released.
  claim if role is :technician | :curator {
    result == (found.released_at is not none)
  } else {
    result
  }

  found.released_at is not none or role.rank >= Role.coordinator.rank
}

// An edition that the caller may not see gets 404, as if it didn't exist.
pub fn visible_edition(take stored: Edition?, role: Role) -> Edition {
  found = error.found(stored)
  if not may_see(role, found) { fail error.not_found() }
  found
}

// Who may have an edition's contents list and pages.
pub spec fn may_fetch(stored: Edition?, role: Role) -> Bool {
  stored is some(it)
    and it.recalled_for is none
    and (it.released_at is not none or role is :coordinator | :admin)
}

pub fn permit_copying(stored: Edition?, role: Role) {
  claim succeeds == may_fetch(stored, role)

  found = visible_edition(stored, role)
  if found.status() is not :recalled { return }
  fail match found.recall_reason {
    :permission =>
      error.new(410, "permission to copy one of its items was withdrawn", code: "recalled")
    :size =>
      error.new(410, "one of its files is larger than the size that it lists", code: "recalled")
  }
}
