"""Fills a server's memory, with drafts or with editions, and checks what still works then."""
import itertools

from .drafts import draft
from .server import path_of

filler_ids = itertools.count()


def save_fillers(server, words, size):
    """Saves 100 drafts, or stops at a refusal for lack of memory. Returns the last status."""
    filler = draft(body=words * (size // len(words)))
    for _ in range(100):
        status, _ = server.send("PUT", f"/items/filler-{next(filler_ids)}", filler)
        if status != 201:
            assert status in (503, 507), status
            break
    return status


def fill_with_drafts(server, words='"'):
    """Saves drafts, from large to tiny, until every size is refused, and even tiny ones get 507.

    Near the limit a refusal may not last, so each round tries the large ones again. Tiny drafts alone
    would fill the library before they filled the memory.
    """
    for _ in range(20):
        statuses = [save_fillers(server, words, size) for size in (100_000, 1_000, 500, 0)]
        if 201 not in statuses and statuses[-1] == 507:
            return
    raise AssertionError(f"the memory never filled: {statuses}")


def listed_editions(server):
    """The path of every edition, sorted."""
    paths, query = [], ""
    while True:
        page = server.call("GET", f"/editions?limit=100{query}")
        paths += [path_of(edition) for edition in page["results"]]
        if not page.get("next"):
            return sorted(paths)
        query = f"&from={page['next']}"


def fill_with_editions(server, editions, start_page=True, most=1000):
    """Assembles and releases editions until one is refused, and adds their paths to `editions`."""
    while len(editions) < most and (edition := server.assemble(10**9, start_page, may_be_full=True)):
        editions.append(server.release(edition))
    assert listed_editions(server) == sorted(editions)


def check_staff_can_work(server, editions, item):
    """The coordinator can sign in, fetch a contents list, and withdraw an item that all the editions have."""
    server.log_in("coordinator")
    server.call("GET", f"{editions[0]}/contents")
    server.share(server.call("GET", f"/items/{item}"), "nobody")
    for path in editions:
        server.call("GET", f"{path}/contents", status=410)
