#!/usr/bin/env python3
"""Runs the built server on the library whose attachments' titles take the most room."""
from support.drafts import ITEMS, draft
from support.model import escaped
from support.server import Server, path_of, within


def test_longest_titles():
    """Every item has 100 attachments, and a title that's six times as long once it's escaped."""
    drafts = {str(n): draft('"' * 296 + f"{n:04}", requires=[str(n - n % 100 + k) for k in range(100)])
              for n in range(ITEMS)}
    drafts["0"]["body"] = "[[1]]" * 20_000
    with Server("titles") as server:
        server.load(drafts)
        for start_page in False, True:
            edition = within(20, lambda: server.assemble(10**13, start_page))
            assert edition["item_count"] == ITEMS and edition["total_bytes"] > 1800 * 100 * ITEMS
            for id in "0", str(ITEMS - 1):
                page = server.call("GET", f"{path_of(edition)}/pages/item-{id}.html").decode()
                assert page.partition("<h2>Attachments</h2>\n")[2] == "".join(
                    f'<p><a href="item-{other}.html">{escaped(drafts[other]["title"])}</a></p>\n'
                    for other in drafts[id]["requires"])

            assert server.assemble(edition["total_bytes"], start_page)["item_count"] == ITEMS
            assert server.assemble(edition["total_bytes"] - 1, start_page)["item_count"] == ITEMS - 100


if __name__ == "__main__":
    test_longest_titles()
