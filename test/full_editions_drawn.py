#!/usr/bin/env python3
"""Whatever its editions hold, and whatever is saved after them, a full server lets staff work."""
import random

from support.drafts import draft
from support.memory import check_staff_can_work, fill_with_drafts, fill_with_editions
from support.server import Server


def drawn_library(rng):
    """Its lists are often just over a power of two long, where one that grew by doubling has most to spare."""
    id_length, subject_count = rng.choice([5, 20, 64]), rng.choice([1, 50, 5000])
    per_item, withheld = min(rng.choice([0, 1, 3, 10]), subject_count), rng.choice([0, 0.5])
    return {
        f"{n}-".ljust(id_length, "x"): draft(
            sharing="nobody" if n and rng.random() < withheld else "any_school",
            subjects=[f"s{k}" for k in rng.sample(range(subject_count), per_item)])
        for n in range(rng.choice([1100, 2100, 3000, 4200]))
    }


def test_restart_when_full(seed):
    rng = random.Random(seed)
    drafts, start_page, editions = drawn_library(rng), seed % 3 > 0, []
    with Server(f"drawn-{seed}", memory="200M") as server:
        server.become("coordinator")
        server.load(drafts)
        fill_with_editions(server, editions, start_page, most=10_000)
        fill_with_drafts(server, "Word ")
        fill_with_editions(server, editions, start_page, most=10_000)

        server.restart()
        check_staff_can_work(server, editions, next(iter(drafts)))


if __name__ == "__main__":
    for seed in range(6):
        test_restart_when_full(seed)
