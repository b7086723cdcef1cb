// The rules that every change to the tables has to follow.
part of state

pub State is saved_state.Stored {
  keeps_members = true

  fn rules(before: State, after: State, edit tx: Tx) {
    // A new table won't compile until it's listed here, so give it a rule as you do that.
    State { schools: _, items: _, revisions: _, sharing_changes: _, editions: _, assemblies: _ } =
      after

    check_roles(before, after, edit tx)
    check_revisions(before, after, edit tx)
    check_assemblies(before, after, edit tx)
    check_releases(before, after, edit tx)
    check_recalls(before, after, edit tx)

    if not tx.skips_proof {
      proved require if before.is_valid() { after.is_valid() }
    }
  }
}

// These are inline so that their `proved require`s are proved for each route, as those above are.

inline fn check_roles(before: State, after: State, edit tx: Tx) {
  is_coordinator = tx.role >= Role.coordinator.rank
  tx.guard_rule(
    "only a coordinator changes a school",
    after.schools.all_changes(before.schools, (_, _, _) => is_coordinator),
  )

  tx.guard_rule(
    "only a curator changes an item",
    after.items.all_changes(before.items, (_, _, _) => tx.role >= Role.curator.rank),
  )

  tx.guard_rule(
    "only a coordinator adds or removes an edition",
    after.editions.all_changes(before.editions, (_, was, now) => {
      is_coordinator or (was is not none and now is not none)
    }),
  )

  tx.guard_rule(
    "only a coordinator releases an edition",
    after.editions.all_new_values(
      before.editions,
      it => it.released_at,
      at => at is none or is_coordinator,
    ),
  )
}

inline fn check_revisions(before: State, after: State, edit tx: Tx) {
  revisions_fixed = tx.keeps_rule(
    "a saved revision never changes",
    after.revisions.all_old_rows(before.revisions, _ => false)
      and after.sharing_changes.all_old_rows(before.sharing_changes, _ => false),
  )
  proved require revisions_fixed

  if not tx.skips_proof {
    // So whatever was backed still is. That covers a collection that's still to be stored, as well
    // as those of the editions.
    proved require after.keeps_revisions(before)
  }
}

inline fn check_assemblies(before: State, after: State, edit tx: Tx) {
  tx.guard_rule(
    "a new edition keeps the minimums that it was assembled with",
    after.assemblies.all_changes(before.assemblies, (_, _, now) => {
      now is none or now?.assembly.minimums is not none
    }),
  )

  contents_fixed = tx.keeps_rule(
    "an edition keeps the contents that it was assembled with",
    after.assemblies.all_changes(before.assemblies, (id, _, _) => {
      not (before.editions.has(id) and after.editions.has(id))
    }),
  )
  proved require contents_fixed
}

inline fn check_releases(before: State, after: State, edit tx: Tx) {
  stays_released = tx.keeps_rule(
    "a released edition stays released, and for the same school",
    after.editions.all_changes(before.editions, (_, was, now) => {
      was?.released_at is none
        or (now?.released_at == was?.released_at and now?.school == was?.school)
    }),
  )
  proved require stays_released

  released_as_asked = tx.keeps_rule(
    "a draft is released only against the minimums that its school has now",
    after.editions.all_changes(before.editions, (id, was, now) => {
      if now is some(found) and found.released_at is not none and was?.released_at is none {
        kept = after.assemblies.get(id)?.assembly.minimums
        kept is none or kept == after.schools.get(found.school)?.minimums
      } else {
        true
      }
    }),
  )
  proved require released_as_asked
}

inline fn check_recalls(before: State, after: State, edit tx: Tx) {
  recall_is_final = tx.keeps_rule(
    "a recall is final",
    after.editions.all_changes(before.editions, (_, was, now) => {
      was?.recalled_for is none or now is none or now == was
    }),
  )
  proved require recall_is_final

  // This can be broken by changing an edition, or by changing an item.
  editions_permitted = after.editions.all_changes(before.editions, (id, _, now) => {
    if now is some(found) and found.recalled_for is none {
      after.assembly(id).collection.ids.all(item_id => after.may_copy(item_id, found.school))
    } else {
      true
    }
  })

  items_permitted = after.items.all_changes(before.items, (id, _, _) => {
    after.editions_with(id).all(((_, found)) => after.may_copy(id, found.school))
  })

  tx.guard_rule(
    "an edition is recalled unless its school may copy all of it",
    editions_permitted and items_permitted,
  )

  // A new edition has current sizes. One from before this rule may not, until its item is saved.
  sizes_hold = after.items.all_changes(before.items, (id, _, _) => {
    file = after.item(id)?.saved.draft.file
    after.editions_with(id).all(((edition_id, _)) => not after.is_outgrown(edition_id, id, file))
  })

  tx.guard_rule("a save recalls each edition that lists its file as smaller", sizes_hold)

  if not tx.skips_proof {
    proved require if before.is_valid() { editions_permitted and items_permitted }
    proved require if before.is_valid() { sizes_hold }
  }
}
