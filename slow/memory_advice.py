#!/usr/bin/env python3
"""Checks each figure in README.md's table of memory. It needs 12 GB, so the gate doesn't run it.

Run it in an empty folder, with the built program's path in PROGRAM and a free port in PORT.
"""
import sys
from pathlib import Path

sys.path.insert(0, str(Path(__file__).resolve().parent.parent / "test"))
from full_articles import advice, article, check_advice, check_maths_library
from full_library import ITEMS


def check_figure(length, editions):
    """Its lines are as short, and its ids and subjects as many, as the table allows for."""
    body = ("We eat.\n" * length)[:length]
    check_advice({f"{n:020}": article(body, [f"subject-{(n + k) % 50}" for k in range(3)]) for n in range(ITEMS)}, editions)
    print(f"{length:,} bytes and {editions:,} editions fit", flush=True)


if __name__ == "__main__":
    check_maths_library("Word " * 20_000)
    check_maths_library("This is a sentence.\n" * 5_000)
    for length, editions in advice():
        check_figure(length, editions)
