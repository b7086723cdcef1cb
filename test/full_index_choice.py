#!/usr/bin/env python3
"""Runs the built server on the libraries whose index pages are the most work for the chooser."""
from support.drafts import ITEMS, SUBJECTS, draft
from support.model import check_edition
from support.server import Server


def test_largest_lessons():
    """Each item needs all the items before it, and so the pages of up to 45,000 subjects."""
    drafts = {str(n): draft(subjects=[SUBJECTS[n % 50]] + [f"pair-{n // 2}-{k}" for k in range(9)],
                            requires=[str(max(n - 1, 0))])
              for n in range(ITEMS)}
    minimums = [{"subject": subject, "items": 150} for subject in SUBJECTS]
    with Server("lessons") as server:
        server.load(drafts, minimums)
        edition = server.assemble(2 * 10**6, start_page=True)
        assert edition["item_count"] > 1000 and edition["is_search_complete"]
        check_edition(server, edition, drafts, minimums)


def test_freed_room():
    """A large course is skipped, and then each of 2,000 lessons frees a little, until the course fits.

    A lesson pays for its own attachment's title, so the long title is on a figure that its sheet requires.
    """
    lessons = 2000
    size = ITEMS - 3 * lessons
    drafts = {f"part-{n}": draft(requires=[f"part-{(n + 1) % size}"], priority=90) for n in range(size)}
    for n in range(lessons):
        drafts[f"figure-{n}"] = draft("&" * 80, priority=100)
        drafts[f"sheet-{n}"] = draft(requires=[f"figure-{n}"], priority=100)
        drafts[f"lesson-{n}"] = draft(subjects=["maths"], requires=[f"sheet-{n}"], priority=50)
    with Server("freed") as server:
        server.load(drafts)
        whole = server.assemble(10**13, start_page=True)["total_bytes"]
        edition = server.assemble(whole, start_page=True)
        assert edition["item_count"] == ITEMS
        check_edition(server, edition, drafts, [])
        assert server.assemble(whole - 1, start_page=True)["item_count"] == 3 * lessons


if __name__ == "__main__":
    test_largest_lessons()
    test_freed_room()
