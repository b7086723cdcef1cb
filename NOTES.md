# Notes

## Open questions
The spec is silent on these. Each has the answer that the program gives today.

- **What does a subject minimum count?** Items that carry the subject, attachments included. An
  item with two subjects counts for both.
- **Which minimum gives way when they don't all fit?** The one that the school lists later.
- **Does the service hold the resources' files?** No. A record gives the file's size and where to
  find it, and the budget trusts that size.
- **What if a permission is withdrawn after an edition is assembled?** The edition is recalled for
  good, even if it was released. Computers that were already loaded are beyond the service's reach.

## Rules that must always hold
1. An edition fits its disk. Its pages and files never add up to more than its budget, and an
   attachment that several lessons share is counted once.
2. No lesson arrives incomplete. Whatever an included item requires is included too.
3. Nothing is handed out for a school that has no permission to copy it.
4. No page has a dead link. A link to omitted material is plain text, and the others still work.
5. Subject minimums come before priority, and every one that's unmet is reported.
6. Technicians get only what a coordinator has released, and it never changes afterward.
