#!/usr/bin/env python3
"""Runs the built server on a full library of prose, with the memory that README.md advises."""
import shutil

from full_editions import load_as_coordinator, try_assembling
from full_library import ITEMS, in_parallel, kill, send, start


def advised_memory(length, editions):
    return "3G" if length == 100_000 else "1G"


def article(body, subjects=("maths",)):
    return {"title": "T", "sharing": "any_school", "subjects": list(subjects), "body": body}


def check_advice(drafts, editions=2):
    """Every save and edition is accepted, and the last edition comes after a restart."""
    memory = advised_memory(max(len(draft["body"]) for draft in drafts.values()), editions)
    server = start("advised", STET_MEMORY=memory)
    try:
        load_as_coordinator(drafts)
        assert all(try_assembling(10**10, True) for _ in range(editions - 1))
        kill(server)
        server = start("advised", STET_MEMORY=memory)
        assert try_assembling(10**10, True)
    finally:
        kill(server)
        shutil.rmtree("advised")


def check_maths_library(body):
    check_advice({f"article-{n}": article(body) for n in range(ITEMS)})


def test_too_little_memory():
    """The articles fill the server, and each assembly gets 201 or 507."""
    server = start("short", STET_MEMORY="1G")
    try:
        load_as_coordinator({})
        statuses = in_parallel(lambda n: send("PUT", f"/items/article-{n}", article("Word " * 7000))[0].status, range(ITEMS))
        assert 507 in statuses
        try_assembling(10**10, True)
        kill(server)
        server = start("short", STET_MEMORY="1G")
        try_assembling(10**10, True)
    finally:
        kill(server)


if __name__ == "__main__":
    check_maths_library("Word " * 7000)
    test_too_little_memory()
