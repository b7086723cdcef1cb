#!/usr/bin/env python3
"""Runs the built server on the libraries whose index pages are the most work for the chooser."""
from full_index import draft
from full_library import ITEMS, SUBJECTS, assemble, check, kill, load, start


def test_largest_lessons():
    """Each item needs all the items before it, and so the pages of up to 45,000 subjects."""
    drafts = {str(n): draft("T", [SUBJECTS[n % 50]] + [f"pair-{n // 2}-{k}" for k in range(9)], [str(max(n - 1, 0))])
              for n in range(ITEMS)}
    minimums = [{"subject": subject, "items": 150} for subject in SUBJECTS]
    server = start("lessons")
    try:
        load(drafts, minimums)
        edition = assemble(2 * 10**6, True)
        assert edition["item_count"] > 1000 and edition["is_search_complete"]
        check(edition, drafts, minimums)
    finally:
        kill(server)


def test_freed_room():
    """A large course is skipped, and then each of 2,000 lessons frees a little, until the course fits.

    A lesson pays for its own attachment's title, so the long title is on a figure that its sheet requires.
    """
    lessons = 2000
    size = ITEMS - 3 * lessons
    drafts = {f"part-{n}": draft("T", [], [f"part-{(n + 1) % size}"], 90) for n in range(size)}
    for n in range(lessons):
        drafts[f"figure-{n}"] = draft("&" * 80, priority=100)
        drafts[f"sheet-{n}"] = draft("T", [], [f"figure-{n}"], 100)
        drafts[f"lesson-{n}"] = draft("T", ["maths"], [f"sheet-{n}"], 50)
    server = start("freed")
    try:
        load(drafts, [])
        whole = assemble(10**13, True)["total_bytes"]
        edition = assemble(whole, True)
        assert edition["item_count"] == ITEMS
        check(edition, drafts, [])
        assert assemble(whole - 1, True)["item_count"] == 3 * lessons
    finally:
        kill(server)


if __name__ == "__main__":
    test_largest_lessons()
    test_freed_room()
