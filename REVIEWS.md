# Reviews

## 2027-01-08, at c03edf4
Two bugs, both seen in the built program.

### Bug 1. With the memory that README.md advises, 161 editions and a restart stop withdrawals and logins
**Input.** Start with `STET_MEMORY=1G`, and do all of this as a coordinator.
1. Save a school with no minimums, and `lesson-number-0` to `lesson-number-9999`. Item n has the title
   "Lesson n", `any_school` sharing, the subjects `s(n mod 50)`, `s((n+1) mod 50)` and `s((n+2) mod 50)`,
   a pdf of 1,000 bytes, and "word " 1,000 times as its body. There are no links or attachments.
2. Assemble and release editions of 1,000,000,000 bytes with a start page, until one is refused.
3. Restart with the same settings. With the same token, send `{"sharing": "nobody"}` to
   `PUT /items/lesson-number-9/sharing?replaces=…&recall=true`.

**Right answer.** The withdrawal gets 200, the editions get 410, and staff can still log in. README.md
says to allow 1 GB for a full library, that a full server's saves get 507, and that a permission can still
be withdrawn. None of its four exceptions fits: no admin saved an item, nothing is link-heavy, the disk has
room, and its "very many editions" is over 3,000 in 300 MB. This is one edition each for 161 schools, and
a released one can't be removed.

**What it did.** The 162nd assembly, and each after it, got 500 `unsure` ("it may have been done"). Logins,
contents lists and the withdrawal still worked then. After the restart, the withdrawal got 507, the edition
stayed released, and the lesson's page was still served. Logins and contents lists got 503, while
`/healthz` got 200. It was the same two minutes later. Restarting with 2 GB let the withdrawal through.

### Bug 2. A small, ordinary library gives a school no science, on a disk with 13 MB more than it needs
**Input.** There are 119 items, each with the title "T" and `any_school` sharing. An MB is 1,000,000 bytes.
Each cell below is a textbook, such as `maths-p1`, with no subject and a pdf of that size. Its lessons
(`maths-p1-l0` and on) require it, and have a pdf of 0.1 MB. Each cell also has five sheets (`maths-p1-s0`
and on) of 3 MB, which require nothing. Lessons and sheets carry two subjects: the row's and the column's.

| | p1 | p2 | p3 |
|-|-|-|-|
| maths | 18 MB, 11 lessons | 11 MB, 5 lessons | 16 MB, 6 lessons |
| english | 14 MB, 3 lessons | 13 MB, 4 lessons | 19 MB, 3 lessons |
| science | 11 MB, 5 lessons | 18 MB, 14 lessons | 14 MB, 14 lessons |

The minimums are 10 each of p1, p2, p3, maths, english and science, in that order. The budget is 82 MB.

**Right answer.** Nothing is unmet, since SPEC.md has minimums met where they can be. The program itself
meets all six at every other whole MB from 69 to 89. At 70 MB it uses 68,906,942 bytes, with the books
`maths-p1`, `english-p2` and `science-p3`. README.md excuses only a large or tangled library, or one with
many links, and the owner called this a fault at 121 items and seven books (the ticket in e830c2e).

**What it did.** It took the three maths books, and reported science unmet with `included: 0`, or 1 with a
start page. It did say `is_search_complete: false`. Among random libraries of 80 to 183 items that were
tagged by subject and class, five more left a minimum at 0 where the same or a smaller disk could meet all.

### For the owner to decide
- **Should a withdrawal work after a server full of link-heavy items restarts?** README.md names this gap,
  and it's real. With 300 MB, about 70 articles of 20,000 links filled it. After a restart, the withdrawal
  got 507, the edition was still served, and a login got 503. Doubling the memory mended it. Servers filled
  with prose, or with 400 links to an article, were fine.
- **Should a withdrawal reach other records of the same file?** Two records named one `source`, and one was
  set to `"nobody"`. The next edition still told the technician to copy that file, through the other.
  That each record answers only for itself was settled for sizes, but not for permissions.
- **Should an edition be served once its file has moved and grown?** A record went from 5,000 bytes to 10 MB
  at a new `source`. Its released edition still listed 5,000 bytes at the old one, as NOTES.md allows. If the
  old file is gone, the technician has either a dead link or a file that doesn't fit.

### What else was tried, with nothing wrong
- 29,000 editions of 2,900 random libraries of up to 10 items, against a separate model of every subset:
  minimums, priority, totals, and each page to the byte. They mixed cycles, links, long escaped titles
  and start pages, with budgets that a byte decides.
- Libraries of 10,000 items with long chains of attachments, or 12 million links, and 50 minimums. Each
  assembly took under 8 seconds.
- Odd titles, bodies, JSON, queries and paths; strangers, removed staff, and a technician paging past drafts;
  repeats with an `idempotency-key`, even eight at once; and README.md's example.
- Three curators racing three coordinators through 16,000 editions, and then a kill and a restart.
- A second server on the same data (refused), data behind a link, and a journal that was cut or missing
  (refused). If a kill is followed by a cut in just its last change, that change is dropped with a line in
  the log, as a torn write is.

## 2027-01-08, second review, at 3ea22b9
Two more bugs, both seen in the built program. No code has changed, so bugs 1 and 2 are still open.

### Bug 3. A minimum takes 90 MB where 11 MB would do, so a larger disk loses the highest priorities
**Input.** There are 123 items, each with the title "T" and `any_school` sharing. An MB is 1,000,000 bytes.
The school's only minimum is maths 10, and the budget is 100 MB.

| Items | Subject | File, each | Requires | Priority |
|-|-|-|-|-|
| `film` | health | 50 MB | | 100 |
| `primer-l0` to `primer-l9` | maths | | `primer` | 50 |
| `primer` | | 11 MB | | 0 |
| `course-l0` to `course-l99` | maths | | `course` | 0 |
| `course` | | 90 MB | | 0 |
| `video-0` to `video-9` | maths | 10 MB | | 0 |

**Right answer.** The primer, its ten lessons and the film, with the rest filled by priority. NOTES.md says
that minimums are met with lessons that take little room, and the owner settled on that. The primer is
both the smallest way to meet the minimum and the highest in priority. The program itself chooses it, with
the film, at 62, 80 and 90 MB.

**What it did.** It took the course and its 100 lessons, all of priority 0, and nothing else. It reported
nothing unmet and `is_search_complete: true`, so the coordinator has no warning. The film was left out at
91, 100, 101, 102 and 140 MB, with or without a start page, and came back at 141 MB.

Milder cases are common. In 299 random libraries of 3 to 12 maths textbooks, each disk had room for a film
of priority 100, and a quarter more than the minimum needed. In 18 of them, the film was left out.

### Bug 4. The 3 GB that README.md advises doesn't hold a full library of prose
**Input.** Start with `STET_MEMORY=3G`. As a coordinator, save a school, one item with no body and an
edition of it. Then save 9,999 articles, each with the subject maths and "Word " 20,000 times as its body,
and assemble an edition of 10,000,000,000 bytes with a start page. Nothing is edited or linked.

**Right answer.** Every save and the edition get 201. README.md says to allow "3 GB if every article is
100,000 bytes of prose". Unlike bug 1, this needs no pile of editions.

**What it did.** It saved 9,870 articles. The other saves got 507 or 503, and the edition got 507. With one
short sentence to a line, it saved 9,238. Nothing was lost, a withdrawal worked after a restart, and 4 GB
held 10,000 articles of paragraphs and their edition.

The "1 GB for a full library" gives no length of article. It held at 20,000 bytes each. At 35,000 it saved
9,249, and an edition of them got 500 `unsure`, both before and after a restart.

### For the owner to decide
- **Should a full server take a file's corrected size?** With 300 MB full, saving a chart at 999,999 bytes
  in place of 5,000 got 507, even with `recall=true`, and its released edition for a 20,000-byte disk was
  still served. Withdrawing the chart would stop that, but README.md doesn't tell a curator to.
- **Should a loader that runs in a browser be able to fetch pages?** A page that's asked for with the headers
  of a browser's `fetch` (`sec-fetch-dest: empty`) gets 406, "it can't be done now". A browser can't send
  the token by following a link either. README.md doesn't mention it, and scripts aren't affected.

### What else was tried, with nothing wrong
- 190,000 editions of 9,000 random libraries, from 15 items to over 800: courses, shared books, figures,
  topics and links. Each was compared with those for other budgets and minimums. None failed, and none that
  was called complete was bettered. 26 that weren't called complete were bettered, mostly by 1 to 3 items.
  In all of those, each lesson required both a book and a shared figure.
- Up to 64 assemblies at once on a full library, in 1 GB. Withdrawals still took about 0.1 s at most, and the
  server stayed up. At 64, half got 503 after two minutes. Where all 10,000 items formed one chain, a few
  got 500 for lack of memory, from 16 at once.
- Changing a school's minimums, and removing the coordinator, in the middle of an assembly.
- 10,000 items that each name 1,000 schools. Like bug 4, they need more than 1 GB if the ids are long.
- Data from an early version (0beda7e): its 7,980 page fetches were the same to the byte, and recalls worked.
- 25 kills and stops during saves and withdrawals, with up to 700 MB of data, and a journal that couldn't
  grow. No save or recall that had been answered was lost.
- On a full server: logins, a new password, a release, a discard, and removing an item, staff and an admin.
- Odd staff names and admin settings, line endings and invisible text, and repeats after a recall or a restart.

## Since then
Bugs 1 to 4 were fixed on 2027-01-08. The owner settled all five questions as the program stands, and
README.md says what to do about them.
