#!/usr/bin/env python3
"""Runs the built server on the libraries that give the largest index pages, and the most of them."""
import random
import string
import time

from full_library import ITEMS, assemble, call, check, index_pages, kill, load, start


def draft(title, subjects=(), requires=(), priority=0):
    return {"title": title, "sharing": "any_school", "body": "", "subjects": list(subjects),
            "requires": list(requires), "priority": priority}


def within(seconds, action):
    began = time.monotonic()
    result = action()
    assert time.monotonic() - began < seconds
    return result


def test_long_list():
    rng = random.Random(1)
    drafts = {str(n): draft("".join(rng.choices(string.ascii_letters, k=300)), ["maths"]) for n in range(ITEMS)}
    server = start("long")
    try:
        load(drafts, [])
        edition = within(10, lambda: assemble(100 * 10**6, True))
        page = within(10, lambda: call("GET", f"/editions/{edition['id']}/pages/subject-maths.html"))
        assert page.count(b"<a href=") == ITEMS and edition["is_search_complete"]
        check(edition, drafts, [])
    finally:
        kill(server)


def test_largest_lists():
    """Every item has ten subjects, the longest id, and a title that's six times as long once it's escaped."""
    rng = random.Random(2)
    for name, subject_count in ("few", 10), ("shared", 5 * ITEMS), ("many", 10 * ITEMS):
        drafts = {
            f"{n:064}": draft('"' * 296 + "".join(rng.choices("019aZ_", k=4)),
                              [f"{(10 * n + k) % subject_count:064}" for k in range(10)])
            for n in range(ITEMS)
        }
        server = start(name)
        try:
            load(drafts, [])
            edition = assemble(10**13, True)
            kill(server)
            server = start(name)

            path, expected = f"/editions/{edition['id']}", index_pages(drafts, drafts, [])
            listed = call("GET", f"{path}/contents")["index_pages"]
            assert listed == [{"path": name, "bytes": len(page)} for name, page in expected]
            assert all(call("GET", f"{path}/pages/{name}") == page for name, page in expected[:3] + expected[-3:])
            assert assemble(edition["total_bytes"], True)["item_count"] == ITEMS
            assert assemble(edition["total_bytes"] - 1, True)["item_count"] == ITEMS - 1
        finally:
            kill(server)


if __name__ == "__main__":
    test_long_list()
    test_largest_lists()
