#!/usr/bin/env python3
"""Runs the built server on a full library, and checks a whole edition as a technician fetches it."""
import functools
import html
import http.client
import json
import math
import os
import random
import re
import subprocess
import threading
import time
from concurrent.futures import ThreadPoolExecutor

ITEMS = 10_000
SUBJECTS = [f"subject-{n}" for n in range(50)]
LOGIN = {"name": "root", "password": "a long password"}

local = threading.local()
token = None


def start(data, **settings):
    env = dict(os.environ, DATA=data, ADMIN_NAME=LOGIN["name"], ADMIN_PASSWORD=LOGIN["password"], **settings)
    server = subprocess.Popen([os.environ["PROGRAM"]], env=env, stdout=subprocess.PIPE,
                              stderr=open("server.log", "a"))
    assert server.stdout.readline(), "the server didn't start"
    local.__dict__.clear()
    return server


def kill(server):
    """Waits for it to end, so that the next server finds the port free."""
    server.kill()
    server.wait()


def send(method, path, body=None):
    if not hasattr(local, "connection"):
        local.connection = http.client.HTTPConnection("127.0.0.1", int(os.environ["PORT"]))
    headers = {"content-type": "application/json"}
    if token:
        headers["authorization"] = f"Bearer {token}"
    local.connection.request(method, path, body and json.dumps(body).encode(), headers)
    reply = local.connection.getresponse()
    return reply, reply.read()


def call(method, path, body=None, status=200):
    reply, data = send(method, path, body)
    assert reply.status == status, (method, path, reply.status, data[:300])
    return json.loads(data) if "json" in reply.getheader("content-type", "") else data


def in_parallel(function, inputs):
    with ThreadPoolExecutor(16) as pool:
        return list(pool.map(function, inputs))


def assemble(budget, start_page=False):
    began = time.monotonic()
    edition = call("POST", "/editions", {"school": "gulu", "budget_bytes": budget, "start_page": start_page}, 201)
    print(f"{budget:,} bytes{' with a start page' * start_page}: {edition['item_count']} items, {len(edition['unmet_minimums'])} unmet,",
          f"complete: {edition['is_search_complete']}, {time.monotonic() - began:.1f} s")
    return edition


def title_key(title):
    return [(ord("0"), int(digits)) if digits else (ord(other.lower() if other.isascii() else other), 0)
            for digits, other in re.findall(r"([0-9]+)|(.)", title, re.S)]


@functools.cache
def escaped(text):
    return html.escape(text).replace("&#x27;", "&#39;")


def index_page(heading, links):
    head = f"<!doctype html>\n<meta charset='utf-8'>\n<title>{escaped(heading)}</title>\n<h1>{escaped(heading)}</h1>\n"
    return (head + "".join(f'<p><a href="{path}">{escaped(label)}</a></p>\n' for path, label in links)).encode()


def reached_from(starts, next_of):
    reached, pending = set(starts), list(starts)
    while pending:
        new = set(next_of(pending.pop())) - reached
        reached |= new
        pending += new
    return reached


def index_pages(included, drafts, minimums):
    """The index pages that these items should have, in order."""
    reached = reached_from([id for id in included if drafts[id]["subjects"]], lambda id: drafts[id]["requires"])
    by_subject, others = {}, []
    for id in sorted(included, key=lambda id: (title_key(drafts[id]["title"]), id)):
        link = f"item-{id}.html", drafts[id]["title"]
        for subject in drafts[id]["subjects"]:
            by_subject.setdefault(subject, []).append(link)
        if id not in reached:
            others.append(link)

    first = [minimum["subject"] for minimum in minimums if minimum["subject"] in by_subject]
    lists = [(f"subject-{subject}.html", subject, by_subject[subject])
             for subject in first + sorted(by_subject.keys() - first)]
    if others:
        lists.append(("other.html", "Other material", others))
    return ([("index.html", index_page("Gulu", [(path, heading) for path, heading, _ in lists]))]
            + [(path, index_page(heading, links)) for path, heading, links in lists])


def links_in(page):
    return set(re.findall(r'<a href="(.*?)">', page.decode()))


def check(edition, drafts, minimums):
    """Checks an edition against the spec, using only what was sent and what's fetched."""
    path = f"/editions/{edition['id']}"
    contents = call("GET", f"{path}/contents")
    entries = contents["items"]
    pages = in_parallel(lambda entry: call("GET", f"{path}/pages/{entry['page']['path']}"), entries)
    included = {entry["id"] for entry in entries}
    on_disk = {entry[part]["path"] for entry in entries for part in ("page", "file") if part in entry}

    index = index_pages(included, drafts, minimums) if edition["has_start_page"] else []
    assert contents["index_pages"] == [{"path": name, "bytes": len(page)} for name, page in index]
    assert all(call("GET", f"{path}/pages/{name}") == page for name, page in index)
    if index:
        # A pupil can get to everything on the disk, and to nothing that isn't there.
        by_path = dict(index) | {entry["page"]["path"]: page for entry, page in zip(entries, pages)}
        assert reached_from(["index.html"], lambda name: links_in(by_path.get(name, b""))) == on_disk | set(by_path)

    file_bytes = sum(drafts[id]["file"]["bytes"] for id in included if "file" in drafts[id])
    index_bytes = sum(len(page) for _, page in index)
    assert file_bytes + sum(map(len, pages)) + index_bytes == edition["total_bytes"] <= edition["budget_bytes"]
    for entry, page in zip(entries, pages):
        draft = drafts[entry["id"]]
        assert draft["sharing"] != "nobody" and included.issuperset(draft["requires"])
        assert page.decode().partition("<h2>Attachments</h2>\n")[2] == "".join(
            f'<p><a href="item-{id}.html">{escaped(drafts[id]["title"])}</a></p>\n' for id in draft["requires"])
        links = links_in(page)
        wanted = included.intersection(re.findall(r"\[\[(.*?)\]\]", draft["body"]) + draft["requires"])
        assert {f"item-{id}.html" for id in wanted} <= links <= on_disk

    unmet = []
    for minimum in minimums:
        count = sum(minimum["subject"] in drafts[id]["subjects"] for id in included)
        if count < minimum["items"]:
            unmet.append({"subject": minimum["subject"], "minimum": minimum["items"], "included": count})
    assert edition["unmet_minimums"] == unmet


def ordinary_library():
    """Lessons that share a textbook with their neighbors, and the largest draft that's allowed."""
    rng = random.Random(1)
    drafts = {}
    for n in range(ITEMS - 1):
        draft = {"title": f"Item {n}", "sharing": "nobody" if n % 97 == 96 else "any_school",
                 "priority": rng.randrange(101), "subjects": [], "requires": [], "body": ""}
        if n % 10 == 0:
            draft["file"] = {"source": f"books/{n}", "extension": "pdf", "bytes": rng.randrange(10**6, 10**8)}
        else:
            draft["subjects"] = rng.sample(SUBJECTS, rng.randint(1, 2))
            draft["requires"] = [str(n - n % 10)]
            draft["body"] = "".join(f"{'Omusomo ŋ <&> ' * 20}[[{rng.randrange(ITEMS)}]]\n" for _ in range(5))
        drafts[str(n)] = draft

    drafts["x" * 64] = {
        "title": "\x01" * 300, "priority": 100, "body": "[[1]]" * 20_000, "subjects": SUBJECTS[:10],
        "sharing": {"schools": ["gulu"] + [f"{n:064}" for n in range(999)]},
        "requires": [str(n) for n in range(101) if n != 96],
        "file": {"source": "s" * 1000, "extension": "e" * 10, "bytes": 10**9},
    }
    return drafts


def log_in(login):
    global token
    token = None
    token = call("POST", "/login", login)["token"]


def load(drafts, minimums):
    log_in(LOGIN)
    call("PUT", "/schools/gulu", {"name": "Gulu", "minimums": minimums}, 201)
    return in_parallel(lambda id: call("PUT", f"/items/{id}", drafts[id], 201), drafts)


def test_ordinary_library(start_page=False):
    drafts = ordinary_library()
    minimums = [{"subject": subject, "items": 20} for subject in SUBJECTS]
    server = start("ordinary")
    try:
        saved = load(drafts, minimums)
        assert call("PUT", "/items/more", drafts["1"], 409)["error"] == "library_full"
        call("PUT", f"/items/1?replaces={saved[1]['revision']}", drafts["1"])  # A full library can be edited.
        assert len(call("GET", "/items?limit=1000")["results"]) == 1000

        small, medium, large = [assemble(budget, start_page) for budget in (200 * 10**6, 2 * 10**9, 10**13)]
        assert small["unmet_minimums"] and not medium["unmet_minimums"]
        for edition in small, medium, large:
            call("POST", f"/editions/{edition['id']}/release")

        kill(server)
        server = start("ordinary")
        for edition in small, medium, large:
            check(edition, drafts, minimums)

        server.terminate()
        assert server.wait() == 0
    finally:
        kill(server)


def test_tangled_library(start_page=False):
    """The most work for the search: every item has 10 subjects, and needs all the items before it."""
    rng = random.Random(2)
    drafts = {
        str(n): {"title": "T", "sharing": "any_school", "body": "", "subjects": rng.sample(SUBJECTS, 10),
                 "requires": [str(earlier) for earlier in range(max(0, n - 100), n)]}
        for n in range(ITEMS)
    }
    minimums = [{"subject": subject, "items": rng.randint(1, 2000)} for subject in SUBJECTS]
    server = start("tangled")
    try:
        load(drafts, minimums)
        whole = assemble(10**13, start_page)
        assert whole["item_count"] == ITEMS
        check(assemble(whole["total_bytes"] // 2, start_page), drafts, minimums)
    finally:
        kill(server)


def test_linked_library(start_page=False):
    """The most wasted work: nearly every lesson seems to fit, until the links among its parts are counted."""
    rng = random.Random(4)
    course = ITEMS // 2
    drafts = {
        str(n): {"title": "T", "sharing": "any_school", "priority": 50, "subjects": rng.sample(SUBJECTS, 10),
                 "body": "".join(f"[[{rng.randrange(course)}]]" for _ in range(50)),
                 "requires": [str((n + 1) % course)]}
        for n in range(ITEMS - 1)
    }
    drafts["poem"] = {"title": "T", "sharing": "any_school", "subjects": [], "body": "[[0]]", "requires": []}
    minimums = [{"subject": subject, "items": rng.randint(1, 4000)} for subject in SUBJECTS]
    server = start("linked")
    try:
        load(drafts, minimums)
        edition = assemble(5 * 10**6, start_page)
        assert edition["item_count"] == 1
        check(edition, drafts, minimums)
    finally:
        kill(server)


def least_bytes(shelves, sizes):
    """The fewest bytes that hold 0, 1, 2 … lessons. A shelf is some lessons and what they all require."""
    least = [0]
    for requires, lessons in shelves:
        before, cost = least, sum(sizes[id] for id in requires)
        least = before + [math.inf] * len(lessons)
        for taken, size in enumerate(sorted(sizes[id] for id in lessons), 1):
            cost += size
            for count, others in enumerate(before, taken):
                least[count] = min(least[count], others + cost)
    return least


def test_textbook_library():
    """Each textbook serves one subject, so even a full library has to get the best collection."""
    rng = random.Random(3)
    drafts, shelves = {}, {subject: [] for subject in SUBJECTS[:5]}

    def add(size, subjects, requires):
        id = str(len(drafts))
        drafts[id] = {"title": "T", "sharing": "any_school", "body": "", "priority": rng.randrange(101),
                      "subjects": subjects, "requires": requires,
                      "file": {"source": "shelf", "extension": "pdf", "bytes": rng.randint(size, 2 * size)}}
        return id

    while len(drafts) < ITEMS:
        subject = rng.choice(list(shelves))
        if len(drafts) < 0.8 * ITEMS:
            book = add(10**7, [], [])
            shelves[subject].append(([book], [add(10**5, [subject], [book]) for _ in range(rng.randint(1, 30))]))
        else:
            shelves[subject].append(([], [add(2 * 10**6, [subject], [])]))

    minimums = [{"subject": subject, "items": items} for subject, items in zip(shelves, [300, 10_000, 900, 1500, 40])]
    server = start("textbooks")
    try:
        # An item's `bytes` counts its attachments by their ids, and an edition by their titles.
        sizes = {id: saved["bytes"] + sum(len("T") - len(book) for book in drafts[id]["requires"])
                 for id, saved in zip(drafts, load(drafts, minimums))}
        least = {subject: least_bytes(shelves[subject], sizes) for subject in shelves}
        just_enough = least[SUBJECTS[0]][300] + least[SUBJECTS[2]][900]
        for budget in 10**8, just_enough - 1, just_enough, 4 * 10**9:
            room, unmet = budget, []
            for minimum in minimums:
                costs, items = least[minimum["subject"]], minimum["items"]
                if items < len(costs) and costs[items] <= room:
                    room -= costs[items]
                else:
                    unmet.append({"subject": minimum["subject"], "minimum": items})
            for shortfall in unmet:
                costs = least[shortfall["subject"]]
                shortfall["included"] = max(count for count, cost in enumerate(costs) if cost <= room)
                room -= costs[shortfall["included"]]

            edition = assemble(budget)
            assert edition["is_search_complete"] and edition["unmet_minimums"] == unmet, (edition, unmet)
    finally:
        kill(server)


if __name__ == "__main__":
    test_ordinary_library()
    test_tangled_library()
    test_linked_library()
    test_textbook_library()
