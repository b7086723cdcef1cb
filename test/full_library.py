#!/usr/bin/env python3
"""Runs the built server on full libraries, and checks whole editions without a start page."""
from support.libraries import check_linked_library, check_ordinary_library, check_tangled_library

if __name__ == "__main__":
    check_ordinary_library(start_page=False)
    check_tangled_library(start_page=False)
    check_linked_library(start_page=False)
