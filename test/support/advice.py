"""Checks that the memory which README.md advises is enough."""
import re
import shutil
from pathlib import Path

from .drafts import ITEMS, draft
from .server import Server


def advice():
    """README.md's table, as the STET_MEMORY for each length of article and number of editions."""
    readme = (Path(__file__).resolve().parents[2] / "README.md").read_text()
    table = re.search(r"^\| Bytes in each article .*?\n\n", readme, re.M | re.S)
    assert table, "README.md gives no memory by length of article and number of editions"
    heading, _, *rows = [re.findall(r"\d+", line.replace(",", "")) for line in table[0].strip().splitlines()]
    return {(int(length), int(editions)): f"{gigabytes}G"
            for length, *cells in rows for editions, gigabytes in zip(heading, cells, strict=True)}


def advised_memory(length, editions):
    return next(memory for most, memory in advice().items() if length <= most[0] and editions <= most[1])


def maths_library(body):
    return {f"article-{n}": draft(body=body, subjects=["maths"]) for n in range(ITEMS)}


def check_advice(drafts, editions=2):
    """Every save and edition is accepted, and the last edition comes after a restart."""
    memory = advised_memory(max(len(it["body"]) for it in drafts.values()), editions)
    try:
        with Server("advised", memory) as server:
            server.become("coordinator")
            server.load(drafts)
            for _ in range(editions - 1):
                server.assemble(10**10, start_page=True)
            server.restart()
            server.assemble(10**10, start_page=True)
    finally:
        shutil.rmtree("advised")
