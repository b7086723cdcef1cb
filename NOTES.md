# Notes

## Open questions
None.

## Rules that must always hold
1. An edition fits its disk. Its pages, index pages and files never add up to more than its budget, and
   an attachment that several lessons share is counted once.
2. No lesson arrives incomplete. Whatever an included item requires is included too.
3. Nothing is handed out for a school that has no permission to copy it. Once a withdrawal or a larger
   size is saved, no edition that it affects is handed out.
4. No link is dead. A link to omitted material is plain text, the others still work, and an index page
   names nothing that's left out. With a start page, links lead from `index.html` to every item.
5. Subject minimums come before priority, so saving room for priority never serves them worse. Every one
   that's unmet is reported.
6. When an edition says that its search is complete, no collection that fits would serve the school's
   minimums better, in the order that README.md gives. So where both searches are complete, raising a
   school's only minimum never lowers the number of items that count toward it, up to that minimum.
7. Technicians get only what a coordinator has released. An edition's contents and pages, index pages
   included, never change: later edits to items and schools reach it only by a recall.
8. No released edition is recalled unless someone confirmed it.
9. A draft is released only against the minimums that its school has at that moment. Drafts that were
   stored before editions kept their minimums are exempt.
10. Where a lesson shows an attachment's title, it's the one that heads the page that the link opens.
    Showing it changes nothing else on the lesson's page.
11. An assembly that's refused for lack of memory makes no edition. Accepting one never costs the ability
    to withdraw a permission, even after a restart, apart from the four cases in README.md.

## Other rules
Choosing
- A minimum counts the items that carry its subject, attachments included. An item with two subjects
  counts for both.
- The room that the minimums take includes their lists on a start page. A tie for the least room goes to
  the lessons whose priorities add up to more, and then to the earlier ids. An attachment's priority has
  no say, unless it counts toward a minimum.
- A lesson that the minimums could do without, given the others that were taken for them, has to go in
  by its own priority.
- Of two lessons with the same size, subjects, attachments and links (to them and from them), the
  lower priority goes in without the higher only if an included item requires it. With a start page,
  their lines in the lists have to be the same size too.
- Equal priorities go in order of id. A lesson that doesn't fit is skipped, and smaller ones still go in.
- Priority skips only lessons that don't fit, with one exception. If it has spent about a second on
  large lessons that were just too big, it counts the later ones with all their links working.
- With a start page, a lesson may have to pay for a new subject's page, or may free room by taking its
  attachment off Other material. Then the lessons that were skipped get another turn, ahead of any of
  lower priority. No room is held back for a lesson that would only fit after a lower one.
- Any item may be added by its own priority, even one that's meant only as an attachment.
- Items may require each other, and then go in together.
- An item may require or link to one that doesn't exist yet. Until it does, the item stays out, or the
  link is plain text.

Sizes
- Every item has a page, which counts toward the budget along with its file. The contents list and the
  file system's overhead aren't counted, so leave room for them.
- A link that becomes plain text saves 25 bytes and the length of its id.
- An attachment's title is counted as it's escaped, on every page that shows it.
- The `bytes` that the item routes give is an item's size with all its links working, and its
  attachments named by their ids.

Index pages
- They don't count toward `item_count` or a minimum.
- Where one title has a number and the other doesn't, the number sorts where the digits do in Unicode.
  Leading zeros don't count, and a number may be of any length.
- A title is escaped as on its own page, so a line break in it is kept in its link.

Recalls
- A recalled edition's summary names the item in `recalled_for`, and its `recall_reason` is `"size"` or
  `"permission"`, which wins if one save gives both. Later saves change neither. Its contents and pages
  get 410. Computers that were already loaded are beyond the service's reach.
- A larger file recalls even an edition with room to spare. One that was outgrown before larger files
  recalled anything is served, and can be released, until the item's next save by either route.
- Sharing may name a school that doesn't exist. A mistyped one still recalls drafts, with no warning.
- On a full server, a change of sharing that recalls many editions recalls ten at a time, and saves
  the sharing last. If a crash or another save stops it, those recalls stand, so send it again. Its
  reply isn't kept for an `idempotency-key`, so a repeat gets 409 `stale_revision`.

Refusals
- Removing an item gets 409 `in_use` while an edition that hasn't been recalled has it, even a draft.
- If a chosen item is saved whole or withdrawn during assembly, the request gets 409 `library_changed`.
  Send it again.
- With no memory for an edition, a bad order still gets its 400, and a repeated `idempotency-key` its
  first reply. Assemblies that run at once share the memory, so a 507 among them may not last.

Accounts
- An admin chooses each account's first password.
- `ADMIN_NAME` never adds the same name twice, so an admin who returns needs a new one.

Limits
- Ids and subjects are 1 to 64 lower-case letters, digits or hyphens. A title or a name has 300 bytes.
- The library holds 10,000 items. Each has at most 100,000 bytes of body, 10 subjects, 100 attachments
  and 1,000 named schools. A school has at most 50 minimums. A file or a budget is at most 10 TB.
- A list's `limit` is 1 to 1,000, and is 100 unless it's given.
