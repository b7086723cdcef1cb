#!/usr/bin/env python3
"""Runs the built server on the libraries that give the largest index pages, and the most of them."""
import random
import string

from support.drafts import ITEMS, draft
from support.model import check_edition, index_pages
from support.server import Server, path_of, within


def test_long_list():
    rng = random.Random(1)
    drafts = {str(n): draft("".join(rng.choices(string.ascii_letters, k=300)), subjects=["maths"]) for n in range(ITEMS)}
    with Server("long") as server:
        server.load(drafts)
        edition = within(10, lambda: server.assemble(100 * 10**6, start_page=True))
        page = within(10, lambda: server.call("GET", f"{path_of(edition)}/pages/subject-maths.html"))
        assert page.count(b"<a href=") == ITEMS and edition["is_search_complete"]
        check_edition(server, edition, drafts, [])


def test_largest_lists():
    """Every item has ten subjects, the longest id, and a title that's six times as long once it's escaped."""
    rng = random.Random(2)
    for name, subject_count in ("few", 10), ("shared", 5 * ITEMS), ("many", 10 * ITEMS):
        drafts = {
            f"{n:064}": draft('"' * 296 + "".join(rng.choices("019aZ_", k=4)),
                              subjects=[f"{(10 * n + k) % subject_count:064}" for k in range(10)])
            for n in range(ITEMS)
        }
        with Server(name) as server:
            server.load(drafts)
            edition = server.assemble(10**13, start_page=True)
            server.restart()

            path, expected = path_of(edition), index_pages(drafts, drafts, [])
            listed = server.call("GET", f"{path}/contents")["index_pages"]
            assert listed == [{"path": name, "bytes": len(page)} for name, page in expected]
            assert all(server.call("GET", f"{path}/pages/{name}") == page for name, page in expected[:3] + expected[-3:])
            assert server.assemble(edition["total_bytes"], start_page=True)["item_count"] == ITEMS
            assert server.assemble(edition["total_bytes"] - 1, start_page=True)["item_count"] == ITEMS - 1


if __name__ == "__main__":
    test_long_list()
    test_largest_lists()
