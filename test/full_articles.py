#!/usr/bin/env python3
"""Runs the built server on a full library of prose, with the memory that README.md advises."""
import re
import shutil
from pathlib import Path

from full_editions import load_as_coordinator, try_assembling
from full_library import ITEMS, in_parallel, kill, send, start


def advice():
    """README.md's table, as the STET_MEMORY for each length of article and number of editions."""
    readme = (Path(__file__).resolve().parent.parent / "README.md").read_text()
    table = re.search(r"^\| Bytes in each article .*?\n\n", readme, re.M | re.S)
    assert table, "README.md gives no memory by length of article and number of editions"
    heading, _, *rows = [re.findall(r"\d+", line.replace(",", "")) for line in table[0].strip().splitlines()]
    return {(int(length), int(editions)): f"{gigabytes}G"
            for length, *cells in rows for editions, gigabytes in zip(heading, cells, strict=True)}


def advised_memory(length, editions):
    return next(memory for most, memory in advice().items() if length <= most[0] and editions <= most[1])


def article(body, subjects=("maths",)):
    return {"title": "T", "sharing": "any_school", "subjects": list(subjects), "body": body}


def check_advice(drafts, editions=2):
    """Every save and edition is accepted, and the last edition comes after a restart."""
    memory = advised_memory(max(len(draft["body"]) for draft in drafts.values()), editions)
    server = start("advised", STET_MEMORY=memory)
    try:
        load_as_coordinator(drafts)
        assert all(try_assembling(10**10, True) for _ in range(editions - 1))
        kill(server)
        server = start("advised", STET_MEMORY=memory)
        assert try_assembling(10**10, True)
    finally:
        kill(server)
        shutil.rmtree("advised")


def check_maths_library(body):
    check_advice({f"article-{n}": article(body) for n in range(ITEMS)})


def test_too_little_memory():
    """The articles fill the server, and each assembly gets 201 or 507."""
    server = start("short", STET_MEMORY="1G")
    try:
        load_as_coordinator({})
        statuses = in_parallel(lambda n: send("PUT", f"/items/article-{n}", article("Word " * 7000))[0].status, range(ITEMS))
        assert 507 in statuses
        try_assembling(10**10, True)
        kill(server)
        server = start("short", STET_MEMORY="1G")
        try_assembling(10**10, True)
    finally:
        kill(server)


if __name__ == "__main__":
    check_maths_library("Word " * 7000)
    test_too_little_memory()
