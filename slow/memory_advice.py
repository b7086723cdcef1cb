#!/usr/bin/env python3
"""Checks README.md's advice on memory for the longest articles. The gate doesn't run this.

Run it in an empty folder, with the built program's path in PROGRAM and a free port in PORT.
"""
import sys
from pathlib import Path

sys.path.insert(0, str(Path(__file__).resolve().parent.parent / "test"))
from full_articles import check_maths_library

if __name__ == "__main__":
    check_maths_library("Word " * 20_000)
    check_maths_library("This is a sentence.\n" * 5_000)
