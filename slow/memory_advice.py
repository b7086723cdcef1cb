#!/usr/bin/env python3
"""Checks each figure in README.md's table of memory. It needs 12 GB, so the gate doesn't run it.

Run it in an empty folder, with the built program's path in PROGRAM and a free port in PORT.
"""
import sys
from pathlib import Path

sys.path.insert(0, str(Path(__file__).resolve().parent.parent / "test"))
from support.advice import advice, check_advice, maths_library
from support.drafts import ITEMS, SUBJECTS, draft


def check_figure(length, editions):
    """Its lines are as short, and its ids and subjects as many, as the table allows for."""
    body = ("We eat.\n" * length)[:length]
    drafts = {f"{n:020}": draft(body=body, subjects=[SUBJECTS[(n + k) % 50] for k in range(3)]) for n in range(ITEMS)}
    check_advice(drafts, editions)
    print(f"{length:,} bytes and {editions:,} editions fit", flush=True)


if __name__ == "__main__":
    check_advice(maths_library("Word " * 20_000))
    check_advice(maths_library("This is a sentence.\n" * 5_000))
    for length, editions in advice():
        check_figure(length, editions)
