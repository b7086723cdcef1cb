#!/usr/bin/env python3
"""Runs the built server on a full library of textbooks, and compares its choice with a model's."""
import math
import random

from support.drafts import ITEMS, SUBJECTS, draft, pdf
from support.server import Server


def least_bytes(shelves, sizes):
    """The fewest bytes that hold 0, 1, 2 … lessons. A shelf is some lessons and what they all require."""
    least = [0]
    for requires, lessons in shelves:
        before, cost = least, sum(sizes[id] for id in requires)
        least = before + [math.inf] * len(lessons)
        for taken, size in enumerate(sorted(sizes[id] for id in lessons), 1):
            cost += size
            for count, others in enumerate(before, taken):
                least[count] = min(least[count], others + cost)
    return least


def test_textbook_library():
    """Each textbook serves one subject, so even a full library has to get the best collection."""
    rng = random.Random(3)
    drafts, shelves = {}, {subject: [] for subject in SUBJECTS[:5]}

    def add(size, subjects, requires):
        id = str(len(drafts))
        drafts[id] = draft(priority=rng.randrange(101), subjects=subjects, requires=requires,
                           file=pdf(rng.randint(size, 2 * size)))
        return id

    while len(drafts) < ITEMS:
        subject = rng.choice(list(shelves))
        if len(drafts) < 0.8 * ITEMS:
            book = add(10**7, [], [])
            shelves[subject].append(([book], [add(10**5, [subject], [book]) for _ in range(rng.randint(1, 30))]))
        else:
            shelves[subject].append(([], [add(2 * 10**6, [subject], [])]))

    minimums = [{"subject": subject, "items": items} for subject, items in zip(shelves, [300, 10_000, 900, 1500, 40])]
    with Server("textbooks") as server:
        # An item's `bytes` counts its attachments by their ids, and an edition by their titles.
        sizes = {id: saved["bytes"] + sum(len("T") - len(book) for book in drafts[id]["requires"])
                 for id, saved in zip(drafts, server.load(drafts, minimums))}
        least = {subject: least_bytes(shelves[subject], sizes) for subject in shelves}
        just_enough = least[SUBJECTS[0]][300] + least[SUBJECTS[2]][900]
        for budget in 10**8, just_enough - 1, just_enough, 4 * 10**9:
            room, unmet = budget, []
            for minimum in minimums:
                costs, items = least[minimum["subject"]], minimum["items"]
                if items < len(costs) and costs[items] <= room:
                    room -= costs[items]
                else:
                    unmet.append({"subject": minimum["subject"], "minimum": items})
            for shortfall in unmet:
                costs = least[shortfall["subject"]]
                shortfall["included"] = max(count for count, cost in enumerate(costs) if cost <= room)
                room -= costs[shortfall["included"]]

            edition = server.assemble(budget)
            assert edition["is_search_complete"] and edition["unmet_minimums"] == unmet, (edition, unmet)


if __name__ == "__main__":
    test_textbook_library()
