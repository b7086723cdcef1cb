// Removing an admin, which only the server's settings can do.

import settings
import server/members
import server/rules
import ./access { Role }
import ./state { database }

// Removes the admin who has this name, and ends their sessions. Fails if no other admin remains.
pub fn remove(name: Str) {
  is_removed = database.change(rules.no_caller(), (_, tx) => {
    // `by_name` would miss an admin whose name is an email address.
    leaving = tx.members.any_by_name(name) else return false
    if leaving.role != Role.admin.rank { return false }

    if not tx.members.list().items.any(it => it.role == Role.admin.rank and it.id != leaving.id) {
      fail settings.invalid(
        "REMOVE_ADMIN",
        "names the only admin, so add another with ADMIN_NAME and ADMIN_PASSWORD",
      )
    }

    tx.allow_when_full()
    members.remove_account(edit tx, leaving.id, members.allowed_by_app(), database)
    true
  })

  if is_removed {
    Log.line("removed the admin {name}")
  } else {
    Log.line("warning: REMOVE_ADMIN is {name}, which isn't an admin's name, so nobody was removed")
  }
}
