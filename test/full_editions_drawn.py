#!/usr/bin/env python3
"""Whatever its editions hold, and whatever is saved after them, a full server lets staff work."""
import random

from full_editions import check_staff_can_work, fill_with_editions, listed_editions, load_as_coordinator, try_assembling
from full_library import in_parallel, kill, start
from full_memory import fill_memory

MEMORY = "200M"


def drawn_library(rng):
    """Its lists are often just over a power of two long, where one that grew by doubling has most to spare."""
    id_length, subject_count = rng.choice([5, 20, 64]), rng.choice([1, 50, 5000])
    per_item, withheld = min(rng.choice([0, 1, 3, 10]), subject_count), rng.choice([0, 0.5])
    return {
        f"{n}-".ljust(id_length, "x"): {
            "title": "T", "sharing": "nobody" if n and rng.random() < withheld else "any_school",
            "subjects": [f"s{k}" for k in rng.sample(range(subject_count), per_item)]}
        for n in range(rng.choice([1100, 2100, 3000, 4200]))
    }


def test_restart_when_full(seed):
    rng = random.Random(seed)
    drafts, start_page, editions = drawn_library(rng), seed % 3 > 0, []
    server = start(f"drawn-{seed}", STET_MEMORY=MEMORY)
    try:
        load_as_coordinator(drafts)
        fill_with_editions(editions, start_page, most=10_000)
        fill_memory("Word ")
        fill_with_editions(editions, start_page, most=10_000)

        kill(server)
        server = start(f"drawn-{seed}", STET_MEMORY=MEMORY)
        check_staff_can_work(editions, next(iter(drafts)))
    finally:
        kill(server)


def test_long_contents_list():
    """Every title, subject and source is as long as it can be, so a contents list is far larger than its edition."""
    drafts = {
        f"{n:064}": {"title": "\x01" * 300, "sharing": "any_school", "subjects": [f"{k:064}" for k in range(10)],
                     "file": {"source": "s" * 1000, "extension": "pdf", "bytes": 1}}
        for n in range(3000)
    }
    server, editions = start("long", STET_MEMORY=MEMORY), []
    try:
        load_as_coordinator(drafts)
        fill_with_editions(editions, start_page=False)
        kill(server)
        server = start("long", STET_MEMORY=MEMORY)
        check_staff_can_work(editions, next(iter(drafts)))
    finally:
        kill(server)


def test_racing_assemblies():
    """Coordinators assemble at once until there's no room, and each is told rightly whether theirs was kept."""
    drafts = {str(n): {"title": "T", "sharing": "any_school", "subjects": ["maths"]} for n in range(5000)}
    server, editions = start("racing", STET_MEMORY=MEMORY), []
    try:
        load_as_coordinator(drafts)
        while made := [id for id in in_parallel(lambda _: try_assembling(10**9, True), range(32)) if id]:
            editions += made
        assert listed_editions() == sorted(editions)
        check_staff_can_work(editions, "0")
    finally:
        kill(server)


def test_no_room_to_choose():
    """The library fits, but each item needs all those before it, and their lessons don't."""
    drafts = {str(n): {"title": "T", "sharing": "any_school", "requires": [str(max(n - 1, 0))]} for n in range(10_000)}
    server = start("chain", STET_MEMORY="120M")
    try:
        load_as_coordinator(drafts)
        assert try_assembling(10**9, False) is None and listed_editions() == []
    finally:
        kill(server)


if __name__ == "__main__":
    for seed in range(6):
        test_restart_when_full(seed)
    test_long_contents_list()
    test_racing_assemblies()
    test_no_room_to_choose()
