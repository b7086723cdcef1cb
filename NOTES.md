# Notes

## Open questions
None.

## Rules that must always hold
1. An edition fits its disk. Its pages, index pages and files never add up to more than its budget, and
   an attachment that several lessons share is counted once.
2. No lesson arrives incomplete. Whatever an included item requires is included too.
3. Nothing is handed out for a school that has no permission to copy it. Once a withdrawal or a larger
   size is saved, no edition that it affects is handed out.
4. No page has a dead link. A link to omitted material is plain text, and the others still work.
5. Subject minimums come before priority, and every one that's unmet is reported.
6. Technicians get only what a coordinator has released, and it never changes afterward.
7. When an edition says that its search is complete, no collection that fits would serve the school's
   minimums better, in the order that README.md gives.
8. Where both searches are complete, raising a school's only minimum never lowers the number of items
   that count toward it, up to that minimum.
9. No released edition is recalled unless someone confirmed it.
10. A draft is released only against the minimums that its school has at that moment. Drafts that were
    stored before editions kept their minimums are exempt.
11. On a disk with a start page, a pupil can reach every item from `index.html` by following links, and
    no link is dead.
12. An index page names nothing that the edition leaves out, and never changes.
13. Where a lesson shows an attachment's title, it's the one that heads the page that the link opens.
    Showing it changes nothing else on the lesson's page.
14. An assembly that's refused for lack of room makes no edition. Accepting one never costs the ability
    to withdraw a permission, even after a restart, apart from the four cases in README.md.
15. Saving room for priority never serves the minimums worse.

## Other rules
Choosing
- A minimum counts the items that carry its subject, attachments included. An item with two subjects
  counts for both.
- Priority only breaks ties among the ways that serve the minimums in the least room, so a small lesson
  of priority 0 can keep out a large one of priority 100. With a start page, that room includes the lists.
- Such a tie goes to the lessons whose priorities add up to more, and then to the earlier ids. An
  attachment's priority has no say, unless it counts toward a minimum.
- A lesson that the minimums could do without, given the others that were taken for them, has to go in
  by its own priority.
- Of two lessons with the same size, subjects, attachments and links (to them and from them), the
  lower priority goes in without the higher only if an included item requires it. With a start page,
  their lines in the lists have to be the same size too.
- Equal priorities go in order of id. A lesson that doesn't fit is skipped, and smaller ones still go in.
- With a start page, a lesson fits if the whole edition fits with it, index pages and all. It may have
  to pay for a new subject's page, or may free room by taking its attachment off Other material. Then
  the lessons that were skipped get another turn, ahead of any of lower priority. No room is held back
  for a lesson that would only fit after a lower one.
- Any item may be added by its own priority, even one that's meant only as an attachment.
- Items may require each other, and then go in together.
- An item may require or link to one that doesn't exist yet. Until it does, the item stays out, or the
  link is plain text.

Sizes
- The service doesn't hold a resource's file. Its record gives the file's size and where to find it,
  and the budget trusts that size.
- Every item has a page, which counts toward the budget along with its file.
- A link that becomes plain text saves 25 bytes and the length of its id.
- An edition counts each attachment's title, as it's escaped, on every page that shows it. So a longer
  title can keep a lesson off a disk that it used to fit.
- The `bytes` that the item routes give is an item's size with all its links working, and its
  attachments named by their ids. It doesn't depend on other items, so an edition may count more or less.
- Priority skips only lessons that don't fit, with one exception. If it has spent about a second on
  large lessons that were just too big, it counts the later ones with all their links working.
- Index pages count toward the budget and `total_bytes`, but not toward `item_count` or a minimum.
- The contents list and the file system's overhead aren't counted, so leave room for them.

Index pages
- Where one title has a number and the other doesn't, the number sorts where the digits do in Unicode.
  Leading zeros don't count, and a number may be of any length.
- A title is escaped as on its own page, so a line break in it is kept in its link.
- An edition shows the school's name as it was at assembly. Renaming the school doesn't stop a release.

Changes
- An edition is a snapshot. Later edits to items and schools don't reach it, except by a recall. So it
  shows an attachment's title as it was at assembly.
- An edition that was assembled before attachments had titles goes on showing their ids, whether it's
  released or a draft, since its pages were counted that way (rules 1 and 6). Assemble another to get them.
- Withdrawing a permission recalls every edition that relied on it, for good, even a released one.
  Computers that were already loaded are beyond the service's reach.
- A save also recalls every edition that lists that item with the same `source` and fewer `bytes`, even
  one with room to spare. One that was outgrown before this rule is served, and can be released, until
  the item's next save by either route.
- Each record answers only for its own size. If two name the same `source`, correcting one doesn't
  recall an edition that has just the other.
- A recalled edition's summary names the item in `recalled_for`, and its `recall_reason` is `"size"` or
  `"permission"`, which wins if one save gives both. Later saves change neither. Its contents and pages
  get 410.
- An item can't be removed while an edition that hasn't been recalled has it. So `in_use` may tell a
  curator of a draft.
- If a chosen item is saved whole or withdrawn during assembly, the request gets 409 `library_changed`.
  Send it again.
- On a full server, a change of sharing that recalls many editions recalls ten at a time, and saves
  the sharing last. If a crash or another save stops it, those recalls stand, so send it again. Its
  reply isn't kept for an `idempotency-key`, so a repeat gets 409 `stale_revision`.
- With no room for an edition, a bad order still gets its 400, and a repeated `idempotency-key` its
  first reply. Assemblies that run at once share the room, so a 507 among them may not last.
- Old revisions are kept for good, with no quota, even of an item that's removed.
- Sharing may name a school that doesn't exist. A mistyped one still recalls drafts, with no warning.
- An admin chooses each account's first password, and admins are added and removed only by the server's
  settings. `ADMIN_NAME` never adds the same name twice, so an admin who returns needs a new one.

Limits
- Ids and subjects are 1 to 64 lower-case letters, digits or hyphens. A title or a name has 300 bytes.
- The library holds 10,000 items. Each has at most 100,000 bytes of body, 10 subjects, 100 attachments
  and 1,000 named schools. A school has at most 50 minimums. A file or a budget is at most 10 TB.
