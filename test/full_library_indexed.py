#!/usr/bin/env python3
"""Runs full_library.py's libraries again, with a start page."""
from full_library import test_linked_library, test_ordinary_library, test_tangled_library

if __name__ == "__main__":
    test_ordinary_library(start_page=True)
    test_tangled_library(start_page=True)
    test_linked_library(start_page=True)
