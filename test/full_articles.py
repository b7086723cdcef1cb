#!/usr/bin/env python3
"""Runs the built server on a full library of prose, with the memory that README.md advises and with less."""
from support.advice import check_advice, maths_library
from support.server import Server, in_parallel

ARTICLES = maths_library("Word " * 7000)


def test_too_little_memory():
    """The articles fill the server, and each assembly gets 201 or 507."""
    with Server("short", memory="1G") as server:
        server.become("coordinator")
        server.load({})
        statuses = in_parallel(lambda id: server.send("PUT", f"/items/{id}", ARTICLES[id])[0], ARTICLES)
        assert 507 in statuses
        server.assemble(10**10, start_page=True, may_be_full=True)
        server.restart()
        server.assemble(10**10, start_page=True, may_be_full=True)


if __name__ == "__main__":
    check_advice(ARTICLES)
    test_too_little_memory()
