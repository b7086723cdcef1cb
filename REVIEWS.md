# Reviews

## 2027-01-08, at c03edf4
Two bugs, both seen in the built program.

### Bug 1. With the memory that README.md advises, 161 editions and a restart stop withdrawals and logins
**Input.** Start with `STET_MEMORY=1G`, and do all of this as a coordinator.
1. Save a school with no minimums, and `lesson-number-0` to `lesson-number-9999`. Item n has the title
   "Lesson n", `any_school` sharing, the subjects `s(n mod 50)`, `s((n+1) mod 50)` and `s((n+2) mod 50)`,
   a pdf of 1,000 bytes, and "word " 1,000 times as its body. There are no links or attachments.
2. Assemble and release editions of 1,000,000,000 bytes with a start page, until one is refused.
3. Restart with the same settings. With the same token, send `{"sharing": "nobody"}` to
   `PUT /items/lesson-number-9/sharing?replaces=…&recall=true`.

**Right answer.** The withdrawal gets 200, the editions get 410, and staff can still log in. README.md
says to allow 1 GB for a full library, that a full server's saves get 507, and that a permission can still
be withdrawn. None of its four exceptions fits: no admin saved an item, nothing is link-heavy, the disk has
room, and its "very many editions" is over 3,000 in 300 MB. This is one edition each for 161 schools, and
a released one can't be removed.

**What it did.** The 162nd assembly, and each after it, got 500 `unsure` ("it may have been done"). Logins,
contents lists and the withdrawal still worked then. After the restart, the withdrawal got 507, the edition
stayed released, and the lesson's page was still served. Logins and contents lists got 503, while
`/healthz` got 200. It was the same two minutes later. Restarting with 2 GB let the withdrawal through.

### Bug 2. A small, ordinary library gives a school no science, on a disk with 13 MB more than it needs
**Input.** There are 119 items, each with the title "T" and `any_school` sharing. An MB is 1,000,000 bytes.
Each cell below is a textbook, such as `maths-p1`, with no subject and a pdf of that size. Its lessons
(`maths-p1-l0` and on) require it, and have a pdf of 0.1 MB. Each cell also has five sheets (`maths-p1-s0`
and on) of 3 MB, which require nothing. Lessons and sheets carry two subjects: the row's and the column's.

| | p1 | p2 | p3 |
|-|-|-|-|
| maths | 18 MB, 11 lessons | 11 MB, 5 lessons | 16 MB, 6 lessons |
| english | 14 MB, 3 lessons | 13 MB, 4 lessons | 19 MB, 3 lessons |
| science | 11 MB, 5 lessons | 18 MB, 14 lessons | 14 MB, 14 lessons |

The minimums are 10 each of p1, p2, p3, maths, english and science, in that order. The budget is 82 MB.

**Right answer.** Nothing is unmet, since SPEC.md has minimums met where they can be. The program itself
meets all six at every other whole MB from 69 to 89. At 70 MB it uses 68,906,942 bytes, with the books
`maths-p1`, `english-p2` and `science-p3`. README.md excuses only a large or tangled library, or one with
many links, and the owner called this a fault at 121 items and seven books (the ticket in e830c2e).

**What it did.** It took the three maths books, and reported science unmet with `included: 0`, or 1 with a
start page. It did say `is_search_complete: false`. Among random libraries of 80 to 183 items that were
tagged by subject and class, five more left a minimum at 0 where the same or a smaller disk could meet all.

### For the owner to decide
- **Should a withdrawal work after a server full of link-heavy items restarts?** README.md names this gap,
  and it's real. With 300 MB, about 70 articles of 20,000 links filled it. After a restart, the withdrawal
  got 507, the edition was still served, and a login got 503. Doubling the memory mended it. Servers filled
  with prose, or with 400 links to an article, were fine.
- **Should a withdrawal reach other records of the same file?** Two records named one `source`, and one was
  set to `"nobody"`. The next edition still told the technician to copy that file, through the other.
  That each record answers only for itself was settled for sizes, but not for permissions.
- **Should an edition be served once its file has moved and grown?** A record went from 5,000 bytes to 10 MB
  at a new `source`. Its released edition still listed 5,000 bytes at the old one, as NOTES.md allows. If the
  old file is gone, the technician has either a dead link or a file that doesn't fit.

### What else was tried, with nothing wrong
- 29,000 editions of 2,900 random libraries of up to 10 items, against a separate model of every subset:
  minimums, priority, totals, and each page to the byte. They mixed cycles, links, long escaped titles
  and start pages, with budgets that a byte decides.
- Libraries of 10,000 items with long chains of attachments, or 12 million links, and 50 minimums. Each
  assembly took under 8 seconds.
- Odd titles, bodies, JSON, queries and paths; strangers, removed staff, and a technician paging past drafts;
  repeats with an `idempotency-key`, even eight at once; and README.md's example.
- Three curators racing three coordinators through 16,000 editions, and then a kill and a restart.
- A second server on the same data (refused), data behind a link, and a journal that was cut or missing
  (refused). If a kill is followed by a cut in just its last change, that change is dropped with a line in
  the log, as a torn write is.
