# Offline Library Editions

An HTTP service that assembles reading collections for donated computers that are rarely online.
Curators draft articles and resource records. For a school and a disk size, the service chooses whole
lessons that meet the school's subject minimums where it can, and then adds material by priority. A
coordinator releases that edition, and technicians fetch its contents list and its pages.

## Running it

    stet build
    ADMIN_NAME=root ADMIN_PASSWORD='a long password' tmp/main

It listens on 127.0.0.1:8080 and saves in data/, unless you set `HOST`, `PORT` or `DATA`. Set `HOSTS`
to the names that it's reached by, and put it behind TLS.

It keeps its data in memory too. Set `STET_MEMORY` to at least this for a library of 10,000 articles:

| Bytes in each article | Up to 10 editions | 100 editions | 1,000 editions |
|-|-|-|-|
| Up to 5,000 | 1G | 2G | 7G |
| 20,000 | 2G | 2G | 7G |
| 35,000 | 3G | 3G | 8G |
| 100,000 | 6G | 7G | 12G |

That's 250 MB, 6 MB for each MB of articles, and 6 MB for each edition. It was measured with prose in
very short lines, ids of 20 bytes and three subjects an item, where each edition has every item and a
start page. Allow more for these:
- Each edit adds a whole revision, unless it's sent to the sharing route. None is ever freed, and nor is
  a released edition.
- An article takes up to ten times as much if it's all links.
- With the longest ids and ten subjects an item, allow 18 MB an edition, or 75 MB if no subject repeats.

To remove an admin and end their sessions, start it with `REMOVE_ADMIN=name`. That happens after any new
`ADMIN_NAME` is added. If no admin would remain, it removes nobody, says why and exits with 2. A name
that isn't an admin's only logs a warning. No route can remove an admin.

An assembly gets 507, and makes nothing, if there's no room to choose it, or if keeping it would fill
over two thirds of the memory. That comes sooner if the library's titles and sources are very long, to
leave room for sending a contents list. Discard editions that were never released, or raise `STET_MEMORY`.

When its memory is three quarters full, saves get 507 until you raise `STET_MEMORY`. A permission
can still be withdrawn: send `"nobody"`, or up to 20 schools, to `PUT /items/:id/sharing`. That uses
a small reserve, and works however long the item is. It can still get 507 or 503 in these cases, and
**until it gets 200, the editions may still be served:**

- The reserve is used up. An admin's small saves go on into it, so draft as a curator. Every change
  of sharing on a full server takes a little too.
- The server was restarted when it was nearly full of link-heavy items. Those take up to twice the
  room once they're read back, so it may not even start.
- The server has very many editions. With 300 MB, it worked with 3,000 and not with 10,000.
- The server's own disk is full.

For the first three, restart with twice the `STET_MEMORY`. For the last, make room on the disk. Then
send the withdrawal again.

A full server may refuse a file's corrected size, and then goes on serving the editions that list the old
one. Withdraw the item until there's room to save it.

In another shell:

```sh
field() { python3 -c "import json, sys; print(json.load(sys.stdin)['$1'])"; }
api() { method=$1 route=$2; shift 2
        curl -s -X "$method" "127.0.0.1:8080$route" -H "Authorization: Bearer $TOKEN" "$@"; echo; }
TOKEN=$(curl -s 127.0.0.1:8080/login --json '{"name": "root", "password": "a long password"}' | field token)

api POST /staff --json '{"name": "tendo", "password": "a first password", "role": "technician"}'
api PUT /schools/gulu --json '{"name": "Gulu Primary",
  "minimums": [{"subject": "maths", "items": 1}, {"subject": "health", "items": 2}]}'
api PUT /items/chart --json '{"title": "Fraction chart", "sharing": {"schools": ["gulu"]},
  "file": {"source": "master/chart.pdf", "extension": "pdf", "bytes": 40000}}'
api PUT /items/film --json '{"title": "Cutting a pawpaw", "sharing": "any_school",
  "file": {"source": "master/pawpaw.mp4", "extension": "mp4", "bytes": 90000000}}'
api PUT /items/fractions --json '{"title": "Fractions", "sharing": "any_school",
  "subjects": ["maths"], "priority": 80, "requires": ["chart"],
  "body": "# Halves\nStudy [[chart|the chart]], or watch [[film|a film]]."}'

ID=$(api POST /editions --json '{"school": "gulu", "budget_bytes": 1000000, "start_page": true}' | field id)
api POST /editions/$ID/release                   # reports that health is unmet
api GET /editions/$ID/contents                   # the chart and the lesson, but not the film
api GET /editions/$ID/pages/index.html           # the start page, which links to maths
api GET /editions/$ID/pages/subject-maths.html   # the list of maths lessons
api GET /editions/$ID/pages/item-fractions.html  # "a film" is plain text, and it ends with "Fraction chart"
```

To load a disk, go through the contents list, and put everything in one folder:
1. Fetch each of its `index_pages`, and save it at its `path`.
2. Fetch each item's page, and save it at its `page.path`.
3. Copy each file from its `file.source` to its `file.path`.

Pupils then begin at `index.html`. Do the fetching with a script, since a browser's `fetch` of a page
gets 406.

## Routes
The roles are technician, curator, coordinator and admin. Each may do all that those before it may.

| Route | Lowest role | What it does |
|-|-|-|
| `POST /login`, `GET /healthz` | anyone | Gives a token for a `name` and `password`; says that it's up |
| `POST /logout`, `POST /password` | technician | Ends a session; replaces `old_password` with `password` |
| `GET /schools`, `GET /schools/:id` | technician | Shows schools |
| `GET /editions?school=`, `GET /editions/:id` | technician | Shows status, size, `unmet_minimums`, `has_start_page` and any `recall_reason` |
| `GET /editions/:id/contents` | technician | Lists what goes on the disk |
| `GET /editions/:id/pages/:path` | technician | Sends an item's rewritten page, or an index page |
| `GET /items`, `GET`, `DELETE /items/:id` | curator | Shows or removes items |
| `PUT /items/:id?replaces=&recall=` | curator | Saves an item. To edit one, give its current `revision` as `replaces` |
| `PUT /items/:id/sharing?replaces=&recall=` | curator | Saves a new revision that changes only the `sharing` |
| `PUT /schools/:id` | coordinator | Saves a school, with its most important minimum first |
| `POST /editions` | coordinator | Assembles a draft edition, which only coordinators and admins see |
| `GET /editions/:id/unavailable` | coordinator | Lists items that lacked a permission or an attachment |
| `POST /editions/:id/release` | coordinator | Releases a draft |
| `DELETE /editions/:id` | coordinator | Discards an edition that was never released |
| `GET`, `POST /staff`, `DELETE /staff/:id` | admin | Lists accounts, and adds and removes any but an admin's |

The lists of schools, items and editions take `limit` and `from`, which is the previous page's `next`.
A failure is `{"error": code, "message": text}`. A write may carry an `idempotency-key` header.

A save by either route recalls, for good, the editions whose school it no longer allows, and those that
list its file at the same `source` with fewer `bytes`. If any of them is released, the save gets 409
`would_recall`, with their count, and changes nothing. Add `recall=true` to its query to confirm it.
Bad input and `stale_revision` are reported first.

- Each record answers only for its own permission. To stop a file from being copied, withdraw every
  record that names it.
- Giving a record a new `source` recalls nothing. Keep the old file for as long as editions list it, or
  withdraw the item.

Releasing a draft gets 409 `school_changed` if the school's minimums differ, in subjects, counts or
order, from those that it was assembled with. It stays a draft. A recalled one gets 409 `recalled`.

An item's `sharing` is `"any_school"`, `"nobody"` or `{"schools": [ids]}`. Its `priority` is 0 (the
default) to 100, highest first. Each line of its `body` is a paragraph, or a heading if it begins with
`# `. `[[id]]` and `[[id|label]]` are optional links. To show `[[` as text, write `[[[[`, as in
`A = [[[[1, 2], [3, 4]]`. That's read from the left, and doesn't work inside a link. Any other `[[` gets
400 `bad_link`.

## Attachments
An item's page ends with a heading, Attachments, and a link to each item in its `requires`, in that
order. Each link shows the attachment's whole title, which is the one that heads its page in that
edition. Titles are taken at assembly, so a lesson needn't be saved again when one changes. A link in a
body isn't affected: `[[id]]` shows the id.

The titles count toward an edition's budget, but not toward the `bytes` that the item routes give.
Editions that were assembled before attachments had titles still show ids.

## Start pages
With `"start_page": true`, an edition has these index pages beside its items' pages. Without it,
`has_start_page` is false and `index_pages` is empty.

| Path | Heading | What it links to |
|-|-|-|
| `index.html` | The school's name | The pages below: the subjects of the school's minimums in their order, then the rest in byte order, then Other material |
| `subject-S.html` | S | Each included item that carries the subject S |
| `other.html` | Other material | Each included item with no subject, unless an included item that has one requires it, directly or not |

A list exists only if it has an item. Items go by title, in Unicode order, with A–Z read as a–z and
each run of digits as one number, and then by id. The pages show everything as it was at assembly.

They count toward the budget and `total_bytes`. A budget that can't hold an `index.html` with no links
gets 400 `budget_too_small`.

## How items are chosen
1. The school's minimums are met. When they don't all fit, the one that's listed later gives way.
2. The first unmet minimum gets as many items as it can, then the next, and so on. A minimum that can
   be met is never given up for that, but it may be met with different lessons.
3. Of the ways to serve the minimums that well, it takes the one that needs the least room. Priority
   breaks a tie.
4. Priority fills the remaining room.

A page counts at its rewritten size, so the room that a plain-text link saves goes to other items. The
same library, school, budget and `start_page` always give the same collection. With a start page, a
lesson fits if the whole edition fits with it, index pages and all.

The search for steps 1 and 2 has a limit on its work, which a large or tangled library can reach, as
can one of short articles with many links. The edition then has the best collection that was found,
and says `is_search_complete: false`. That field is true only if neither the minimums met nor the
counts of the unmet ones could be bettered.

A library of up to 200 items with a textbook for each subject and class, whose lessons each carry one
of both, has a search of its own. That usually finishes in a few milliseconds, and may take up to 20
seconds. In 10,000 trials it stopped early just four times, each with 35 or more textbooks of one size.

Step 3 has a limit of its own, and `is_search_complete` says nothing about it. It's exact for one minimum
in up to 400 items with no links, where each lesson requires at most one of 12 textbooks. The exception is
a start page where lessons each carry two or more other subjects. That search is cut off after a few
seconds, and might then miss by the size of some lists. Elsewhere step 3 stops after about a tenth of a
second, and keeps the smallest way that it has found.

## What's proved, checked and tested
The proofs take Stet's store and libraries on trust, and don't rule out a request that fails with 500
or runs out of memory. Three steps that the rules below rely on are only tested:
- That a save stores the title, body, subjects, attachments and file that the curator sent.
- That a page is laid out rightly from those: its text, its escaping, and which links it has in its body
  and to its file.
- That the edition which is stored is the one that was chosen, for the school, minimums, budget and
  `start_page` that were asked for.

**Proved of choosing**
- The chosen items' pages and files fit the budget, with each item counted once.
- Each has all that it requires, and permission for the school. An empty edition would keep these rules
  too: that the choice is a good one is only tested.
- Checking the chosen items against a list of minimums finds every one that's unmet, and no other. That
  an edition reports this for its school's minimums is only tested.
- An edition doesn't call its search complete unless the search said so. That the search is right to
  say so is only tested.

**Proved of index pages**
- An edition has them just if a start page was asked for.
- Each of their links leads to an included item, or to another index page.
- Every item is two links from the start page, or is required by one that is, directly or not.

Writing those links as HTML is only tested.

**Checked on every assembly**
- The items and the index pages fit the budget together. If they didn't, the request would get 500 and
  no edition would be made. That the items leave just enough room for the index pages is only tested.

**Proved for every route**
- No route can change a saved revision or an edition's contents, or remove a released edition, undo
  its release or give it to another school.
- An edition is recalled unless its school may still copy all of it, and a recall is final.
- Once an item is saved, every edition that lists it with the same source and fewer bytes is recalled.
- A draft is released only if its school still has the minimums that it was assembled with. Drafts from
  before editions kept their minimums are exempt.
- A new edition has the latest saved text and file of each of its items.

All but the last are checked on every change to the data as well. The proof of recalls trusts that data
from an earlier version kept the rule on permissions, which that version checked on every change.

**Proved of saving an item or its sharing**
- It recalls just the editions that lose a permission or list its file as smaller, each with the right reason.
- Unless it's confirmed, it leaves every released edition as it was. That only `recall=true` confirms it,
  and that a refusal counts the editions rightly, is only tested.
- It stores the sharing that the route passes on, and a change of sharing leaves the text and the file alone.
- One that's refused changes nothing, except on a full server that has begun to recall in steps (NOTES.md).

That a valid save or withdrawal is accepted at all is only tested.

**Proved of what's fetched**
- Contents lists and pages are refused for a recalled edition, and for a draft to technicians and
  curators. Otherwise the list and each of its pages are given.
- The list has each of the edition's items and index pages once, and its sizes add up to `total_bytes`,
  within the budget.
- An item's page is the one that was laid out for the edition's revision of it. A link to an omitted item
  is just its label, and a link to an included one leads to a page that's served. Nothing else is
  changed but the labels of its attachments.
- Its last links lead to what it requires, in order. Each is labeled from that attachment's title in the
  edition, or with its id in an edition from before attachments had titles. That the label reads the same
  as the heading of the attachment's page is only tested.
- The rule that names files never gives two items the same path. That the list and the pages use those
  paths is only tested.

**Checked on every fetch**
- A page has exactly the size that's listed, and a file is listed at the size that was counted. A mismatch
  gets 500. For an item, it's proved that there's none if the edition was stored as it was chosen. The
  service never sees a file itself, so nothing checks its real size.

**Checked on every change to the data**
- Only the right roles change schools and items, and add, release or remove editions.
- A new edition has its minimums stored.

**Only tested**
- The choice of items, that the search never panics, and that one that's called complete can't be
  bettered. It's compared with every subset of 6,000 small libraries, every choice of textbooks in 300
  libraries of about 150 items, and a model of one full library.
- Libraries of subjects and classes: 60 against a plain model, and 200 on 41 sizes of disk each.
- That the minimums need all that's taken for them, in 3,000 small libraries.
- That they take the least room, against every subset of 2,500 small libraries and every set of textbooks
  in 320 larger ones, and that saving room never serves them worse.
- That priority fills the remaining room, against every subset of 3,500, and that it breaks a tie
  between equal lessons, in 25,000.
- With a start page, the search against every subset of 1,500 small libraries, priority against a plain
  model in 4,000, and ties in 5,000.
- Which list an item is on, the order of the lists and their links, and that index pages keep their
  headings and titles after an edit.
- That raising a school's only minimum never gets it fewer items, where both searches are complete.
- That the routes pass on the right role and sharing, and send the right summaries, refusals, titles, sources
  and unavailable items. The whole server is compared with a plain model of its editions.
- That no reply tells a technician of a draft. A curator may learn of one, when an item is `in_use`.
- Sign-in, removing an admin, crashes, disk faults, races, and withdrawing a permission when memory is full.
- That an assembly with no room gets 507 and makes nothing, and that staff can sign in, fetch and withdraw
  after editions have filled a server and it has restarted.
- The table of memory. `slow/memory_advice.py` tries each figure, and is run by hand.
- That the previous version's data opens, and follows these rules from its next save.
- Full libraries of 10,000 items. Assembling an edition of one took up to 7 seconds, or 16 where
  lessons had thousands of parts that link to each other. With a start page, it took up to 20 seconds
  and 3.3 GB where each lesson had thousands of parts, with tens of thousands of subjects among them.
