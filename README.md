# Offline Library Editions

This HTTP service assembles reading collections for donated computers that are rarely online.

Curators draft *items*, each of which is an article or the record of a file that's kept elsewhere. An item
may require others as its attachments, and together they make a *lesson*. For a school and a disk size,
the service chooses whole lessons that meet the school's subject minimums where it can, and then adds
material by priority. A coordinator releases that *edition*, and technicians fetch its contents list and
its pages.

## Making an edition
Build the server and start it. It listens on 127.0.0.1:8080, and saves in data/.

    stet build
    ADMIN_NAME=root ADMIN_PASSWORD='a long password' tmp/main

In another shell, describe a school, draft three items, and release an edition for a 1 MB disk:

```sh
field() { python3 -c "import json, sys; print(json.load(sys.stdin)['$1'])"; }
api() { method=$1 route=$2; shift 2
        curl -s -X "$method" "127.0.0.1:8080$route" -H "Authorization: Bearer $TOKEN" "$@"; echo; }
TOKEN=$(curl -s 127.0.0.1:8080/login --json '{"name": "root", "password": "a long password"}' | field token)

api POST /staff --json '{"name": "tendo", "password": "a first password", "role": "technician"}'
api PUT /schools/gulu --json '{"name": "Gulu Primary",
  "minimums": [{"subject": "maths", "items": 1}, {"subject": "health", "items": 2}]}'
api PUT /items/chart --json '{"title": "Fraction chart", "sharing": {"schools": ["gulu"]},
  "file": {"source": "master/chart.pdf", "extension": "pdf", "bytes": 40000}}'
api PUT /items/film --json '{"title": "Cutting a pawpaw", "sharing": "any_school",
  "file": {"source": "master/pawpaw.mp4", "extension": "mp4", "bytes": 90000000}}'
api PUT /items/fractions --json '{"title": "Fractions", "sharing": "any_school",
  "subjects": ["maths"], "priority": 80, "requires": ["chart"],
  "body": "# Halves\nStudy [[chart|the chart]], or watch [[film|a film]]."}'

ID=$(api POST /editions --json '{"school": "gulu", "budget_bytes": 1000000, "start_page": true}' | field id)
api POST /editions/$ID/release                   # reports that health is unmet
api GET /editions/$ID/contents                   # the chart and the lesson, but not the film
api GET /editions/$ID/pages/index.html           # the start page, which links to maths
api GET /editions/$ID/pages/subject-maths.html   # the list of maths lessons
api GET /editions/$ID/pages/item-fractions.html  # "a film" is plain text, and it ends with "Fraction chart"
```

To load a disk, go through the contents list, and put everything in one folder:
1. Fetch each of its `index_pages`, and save it at its `path`.
2. Fetch each item's page, and save it at its `page.path`.
3. Copy each file from its `file.source` to its `file.path`.

Pupils then begin at `index.html`. Do the fetching with a script, since a browser's `fetch` of a page
gets 406.

Before you use it for a real library, read [Operating a server](#operating-a-server).

## Routes
The roles are technician, curator, coordinator and admin. Each may do all that those before it may.

| Route | Lowest role | What it does |
|-|-|-|
| `POST /login`, `GET /healthz` | anyone | Gives a token for a `name` and `password`; says that it's up |
| `POST /logout`, `POST /password` | technician | Ends a session; replaces `old_password` with `password` |
| `GET /schools`, `GET /schools/:id` | technician | Shows schools |
| `GET /editions?school=`, `GET /editions/:id` | technician | Shows status, size, `unmet_minimums`, `has_start_page` and any `recall_reason` |
| `GET /editions/:id/contents` | technician | Lists what goes on the disk |
| `GET /editions/:id/pages/:path` | technician | Sends an item's rewritten page, or an index page |
| `GET /items`, `GET`, `DELETE /items/:id` | curator | Shows or removes items |
| `PUT /items/:id?replaces=&recall=` | curator | Saves an item. To edit one, give its current `revision` as `replaces` |
| `PUT /items/:id/sharing?replaces=&recall=` | curator | Saves a new revision that changes only the `sharing` |
| `PUT /schools/:id` | coordinator | Saves a school, with its most important minimum first |
| `POST /editions` | coordinator | Assembles a draft edition, which only coordinators and admins see |
| `GET /editions/:id/unavailable` | coordinator | Lists items that lacked a permission or an attachment |
| `POST /editions/:id/release` | coordinator | Releases a draft |
| `DELETE /editions/:id` | coordinator | Discards an edition that was never released |
| `GET`, `POST /staff`, `DELETE /staff/:id` | admin | Lists accounts, and adds and removes any but an admin's |

The lists of schools, items and editions take `limit` and `from`, which is the previous page's `next`.
A failure is `{"error": code, "message": text}`. A write may carry an `idempotency-key` header.

Releasing a draft gets 409 `school_changed` if the school's minimums differ, in subjects, counts or
order, from those that it was assembled with. It stays a draft. A recalled one gets 409 `recalled`.

## Items
An item's `sharing` is `"any_school"`, `"nobody"` or `{"schools": [ids]}`. Its `priority` is 0 (the
default) to 100, highest first. Each line of its `body` is a paragraph, or a heading if it begins with
`# `. `[[id]]` and `[[id|label]]` are optional links. To show `[[` as text, write `[[[[`, as in
`A = [[[[1, 2], [3, 4]]`. That's read from the left, and doesn't work inside a link. Any other `[[` gets
400 `bad_link`.

Saving an item or its sharing recalls, for good, the editions whose school it no longer allows, and those
that list its file at the same `source` with fewer `bytes`. If any of them is released, the save gets 409
`would_recall`, with their count, and changes nothing. Add `recall=true` to its query to confirm it.
Bad input and `stale_revision` are reported first.

## Attachments
An item's page ends with a heading, Attachments, and a link to each item in its `requires`, in that
order. Each link shows the attachment's whole title, which is the one that heads its page in that
edition. Titles are taken at assembly, so a lesson needn't be saved again when one changes. A link in a
body isn't affected: `[[id]]` shows the id.

The titles count toward an edition's budget, but not toward the `bytes` that the item routes give.
Editions that were assembled before attachments had titles still show ids, even if they're drafts.

## Start pages
With `"start_page": true`, an edition has these index pages beside its items' pages. Without it,
`has_start_page` is false and `index_pages` is empty.

| Path | Heading | What it links to |
|-|-|-|
| `index.html` | The school's name | The pages below: the subjects of the school's minimums in their order, then the rest in byte order, then Other material |
| `subject-S.html` | S | Each included item that carries the subject S |
| `other.html` | Other material | Each included item with no subject, unless an included item that has one requires it, directly or not |

A list exists only if it has an item. Items go by title, in Unicode order, with A–Z read as a–z and
each run of digits as one number, and then by id. The pages show everything as it was at assembly.

They count toward the budget and `total_bytes`. A budget that can't hold an `index.html` with no links
gets 400 `budget_too_small`.

## How items are chosen
1. The school's minimums are met. When they don't all fit, the one that's listed later gives way.
2. The first unmet minimum gets as many items as it can, then the next, and so on. A minimum that can
   be met is never given up for that, but it may be met with different lessons.
3. Of the ways to serve the minimums that well, it takes the one that needs the least room. Priority
   breaks a tie.
4. Priority fills the remaining room.

A page counts at its rewritten size, so the room that a plain-text link saves goes to other items. The
same library, school, budget and `start_page` always give the same collection. With a start page, a
lesson fits if the whole edition fits with it, index pages and all.

The search for steps 1 and 2 has a limit on its work, which a large or tangled library can reach, as
can one of short articles with many links. The edition then has the best collection that was found,
and says `is_search_complete: false`. That field is true only if neither the minimums met nor the
counts of the unmet ones could be bettered.

A library of up to 200 items with a textbook for each subject and class, whose lessons each carry one
of both, has a search of its own. That usually finishes in a few milliseconds, and may take up to 20
seconds. In 10,000 trials it stopped early just four times, each with 35 or more textbooks of one size.

Step 3 has a limit of its own, and `is_search_complete` says nothing about it. It's exact for one minimum
in up to 400 items with no links, where each lesson requires at most one of 12 textbooks. The exception is
a start page where lessons each carry two or more other subjects. That search is cut off after a few
seconds, and might then miss by the size of some lists. Elsewhere step 3 stops after about a tenth of a
second, and keeps the smallest way that it has found.

## Operating a server
Set `HOST`, `PORT` or `DATA` to change where it listens and saves. Set `HOSTS` to the names that it's
reached by, and put it behind TLS.

### Admins
Admins are added and removed only by the server's settings. To add one, start it with `ADMIN_NAME` and
`ADMIN_PASSWORD`. To remove one and end their sessions, start it with `REMOVE_ADMIN=name`. That happens
after any new `ADMIN_NAME` is added. If no admin would remain, it removes nobody, says why and exits
with 2. A name that isn't an admin's only logs a warning.

### Records and files
The service never sees a file itself, so the budget trusts the size that its record gives.
- Each record answers only for its own permission and size. To stop a file from being copied, withdraw
  every record that names it. If the file grows, correct every one.
- Giving a record a new `source` recalls nothing. Keep the old file for as long as editions list it, or
  withdraw the item.

### Memory
The server keeps its data in memory too. Set `STET_MEMORY` to at least this for a library of 10,000 articles:

| Bytes in each article | Up to 10 editions | 100 editions | 1,000 editions |
|-|-|-|-|
| Up to 5,000 | 1G | 2G | 7G |
| 20,000 | 2G | 2G | 7G |
| 35,000 | 3G | 3G | 8G |
| 100,000 | 6G | 7G | 12G |

That's 250 MB, 6 MB for each MB of articles, and 6 MB for each edition. It was measured with prose in
very short lines, ids of 20 bytes and three subjects an item, where each edition has every item and a
start page. Allow more for these:
- Each edit adds a whole revision, unless it's sent to the sharing route. None is ever freed, even if its
  item is removed, and nor is a released edition.
- An article takes up to ten times as much if it's all links.
- With the longest ids and ten subjects an item, allow 18 MB an edition, or 75 MB if no subject repeats.

### When memory is full
An assembly gets 507, and makes nothing, if there's no memory to choose it, or if keeping it would fill
over two thirds of the memory. That comes sooner if the library's titles and sources are very long, to
leave enough for sending a contents list. Discard editions that were never released, or raise `STET_MEMORY`.

When its memory is three quarters full, saves get 507 until you raise `STET_MEMORY`. A permission
can still be withdrawn: send `"nobody"`, or up to 20 schools, to `PUT /items/:id/sharing`. That uses
a small reserve, and works however long the item is. It can still get 507 or 503 in these cases, and
**until it gets 200, the editions may still be served:**

- The reserve is used up. An admin's small saves go on into it, so draft as a curator. Every change
  of sharing on a full server takes a little too.
- The server was restarted when it was nearly full of link-heavy items. Those take up to twice the
  memory once they're read back, so it may not even start.
- The server has very many editions. With 300 MB, it worked with 3,000 and not with 10,000.
- The server's own disk is full.

For the first three, restart with twice the `STET_MEMORY`. For the last, make room on the disk. Then
send the withdrawal again.

A full server may refuse a file's corrected size, and then goes on serving the editions that list the old
one. Withdraw the item until there's memory to save it.

## What's proved, checked and tested
### Proved
The proofs take Stet's store and libraries on trust, and don't rule out a request that fails with 500 or
runs out of memory. They also rely on the steps in the first list under [Only tested](#only-tested).

- **Choosing.** The chosen items' pages and files fit the budget, with each item counted once. Each item
  has all that it requires, and permission for the school. An empty edition would keep these rules too.
  Checking the items against a list of minimums finds just those that are unmet. An edition doesn't call
  its search complete unless the search said so.
- **Index pages.** An edition has them just if a start page was asked for. Their links lead only to
  included items and to each other. Every item is two links from the start page, or is required by one
  that is, directly or not.
- **Every route.** None can change a saved revision or an edition's contents, or remove a released
  edition, undo its release or give it to another school. A new edition has the latest saved text and file
  of each item. A draft is released only if its school still has the minimums that it was assembled with,
  unless it's from before editions kept them.
- **Recalls.** An edition is recalled unless its school may still copy all of it, and a recall is final.
  Once an item is saved, every edition that lists it with the same source and fewer bytes is recalled.
  This trusts that an earlier version's data kept the rule on permissions, which that version checked.
- **Saving an item or its sharing.** A save recalls just the editions that lose a permission or list its
  file as smaller, each with the right reason, and no released one unless it's confirmed. It stores the
  sharing that the route passes on, and a change of sharing leaves the text and the file alone. A refused
  save changes nothing, except on a full server that has begun to recall in steps (NOTES.md).
- **Fetching.** Contents lists and pages are refused for a recalled edition, and for a draft to
  technicians and curators, and are given otherwise. The list has each item and index page once, and its
  sizes add up to `total_bytes`, within the budget. The rule that names files gives no two items one path.
- **An item's page.** It's the one that was laid out for the edition's revision. A link to an omitted item
  is just its label, and a link to an included one leads to a page that's served. Its last links lead to
  what it requires, in order, labeled from their titles in the edition, or with their ids in one from
  before attachments had titles. Nothing else is changed.

### Checked as it runs
A request that fails one of these checks gets 500, and changes nothing.
- **On every assembly,** the items and the index pages fit the budget together.
- **On every fetch,** a page has exactly the size that's listed, and a file is listed at the size that was
  counted. For an item, that's also proved, if the edition was stored as it was chosen.
- **On every change to the data,** only the right roles change schools and items, and add, release or
  remove editions, and a new edition has its minimums stored. The rules under Every route and Recalls are
  checked too, apart from the one on the latest text and file.

### Only tested
These steps come before or after what's proved:
- A valid save or withdrawal is accepted, and stores what the curator sent. Only `recall=true` confirms
  it, and a refusal counts the editions rightly.
- A page is laid out rightly, with its text, its escaping and its links. An attachment's label reads the
  same as the heading of its page. The list and the pages use the files' paths.
- The edition that's stored is the one that was chosen, for the school, minimums, budget and `start_page`
  that were asked for, and it reports that school's unmet minimums.
- The items leave just enough room for the index pages. Those are written rightly as HTML, list the right
  items in the right order, and keep their headings and titles after an edit.
- The routes pass on the right role and sharing, and send the right summaries, refusals, titles, sources
  and unavailable items. The whole server is compared with a plain model of its editions.

That the choice is a good one is tested against every subset of thousands of small libraries, and against
plain models of hundreds of larger ones and of one full one:
- The search never panics, and one that's called complete can't be bettered. Where both searches are
  complete, raising a school's only minimum never gets it fewer items.
- The minimums need all that's taken for them, and take the least room. Saving room never serves them worse.
- Priority fills the remaining room, and breaks a tie between equal lessons.

The server's other behavior is tested too:
- Tests cover sign-in, removing an admin, crashes, disk faults, races, and data from earlier versions.
- No reply tells a technician of a draft. A curator may learn of one, when an item is `in_use`.
- When memory is full, an assembly gets 507 and makes nothing, and a permission can be withdrawn. Staff can
  sign in, fetch and withdraw after editions have filled a server and it has restarted.
- `slow/memory_advice.py` tries each figure in the table of memory, and is run by hand.
- Assembling an edition of a full library of 10,000 items took up to 7 seconds, or 16 where lessons had
  thousands of parts that link to each other. With a start page, it took up to 20 seconds and 3.3 GB where
  each lesson had thousands of parts, with tens of thousands of subjects among them.
