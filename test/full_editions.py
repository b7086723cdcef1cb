#!/usr/bin/env python3
"""Runs the built server until it has no memory for another edition."""
from support.drafts import ITEMS, draft, pdf
from support.memory import check_staff_can_work, fill_with_editions, listed_editions
from support.server import Server, in_parallel, path_of


def test_editions_of_a_full_library():
    drafts = {
        f"lesson-number-{n}": draft(f"Lesson {n}", body="word " * 1000, file=pdf(1000),
                                    subjects=[f"s{(n + k) % 50}" for k in range(3)])
        for n in range(ITEMS)
    }
    editions = []
    with Server("editions", memory="1G") as server:
        server.become("coordinator")
        server.load(drafts)
        fill_with_editions(server, editions)
        assert len(editions) >= 100

        server.restart()
        fill_with_editions(server, editions)
        check_staff_can_work(server, editions, "lesson-number-9")


def test_long_contents_list():
    """Every title, subject and source is as long as it can be, so a contents list is far larger than its edition."""
    longest = draft("\x01" * 300, subjects=[f"{k:064}" for k in range(10)], file=pdf(1, "s" * 1000))
    drafts, editions = {f"{n:064}": longest for n in range(3000)}, []
    with Server("long", memory="200M") as server:
        server.become("coordinator")
        server.load(drafts)
        fill_with_editions(server, editions, start_page=False)
        server.restart()
        check_staff_can_work(server, editions, next(iter(drafts)))


def test_racing_assemblies():
    """Coordinators assemble at once until the memory is full, and each is told rightly whether theirs was kept."""
    editions = []
    with Server("racing", memory="200M") as server:
        server.become("coordinator")
        server.load({str(n): draft(subjects=["maths"]) for n in range(5000)})
        while any(replies := in_parallel(lambda _: server.assemble(10**9, True, may_be_full=True), range(32))):
            editions += [path_of(edition) for edition in replies if edition]
        assert listed_editions(server) == sorted(editions)
        check_staff_can_work(server, editions, "0")


def test_no_memory_to_choose():
    """The library fits, but each item needs all those before it, and their lessons don't."""
    with Server("chain", memory="120M") as server:
        server.become("coordinator")
        server.load({str(n): draft(requires=[str(max(n - 1, 0))]) for n in range(ITEMS)})
        assert server.assemble(10**9, may_be_full=True) is None and listed_editions(server) == []


if __name__ == "__main__":
    test_editions_of_a_full_library()
    test_long_contents_list()
    test_racing_assemblies()
    test_no_memory_to_choose()
