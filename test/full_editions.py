#!/usr/bin/env python3
"""Runs the built server until editions have filled its memory, and then restarts it."""
import json

from full_library import ITEMS, LOGIN, call, in_parallel, kill, log_in, send, start

COORDINATOR = dict(LOGIN, name="okello")


def load_as_coordinator(drafts):
    """An admin's small saves go on into the reserve, so these tests use a coordinator."""
    log_in(LOGIN)
    call("POST", "/staff", dict(COORDINATOR, role="coordinator"), 201)
    log_in(COORDINATOR)
    call("PUT", "/schools/gulu", {"name": "Gulu"}, 201)
    in_parallel(lambda id: call("PUT", f"/items/{id}", drafts[id], 201), drafts)


def listed_editions():
    ids, query = [], ""
    while True:
        page = call("GET", f"/editions?limit=100{query}")
        ids += [edition["id"] for edition in page["results"]]
        if not page.get("next"):
            return sorted(ids)
        query = f"&from={page['next']}"


def try_assembling(budget, start_page):
    """Returns the new edition's id, or none if there was no room for it."""
    reply, data = send("POST", "/editions", {"school": "gulu", "budget_bytes": budget, "start_page": start_page})
    assert reply.status in (201, 507), (reply.status, data)
    return json.loads(data).get("id")


def fill_with_editions(editions, start_page=True, most=1000):
    """Assembles and releases editions until one is refused, and adds their ids to `editions`."""
    while len(editions) < most and (id := try_assembling(10**9, start_page)):
        call("POST", f"/editions/{id}/release")
        editions.append(id)
    assert listed_editions() == sorted(editions)


def check_staff_can_work(editions, item):
    """They can sign in, fetch a contents list, and withdraw an item that all the editions have."""
    log_in(COORDINATOR)
    call("GET", f"/editions/{editions[0]}/contents")
    revision = call("GET", f"/items/{item}")["revision"]
    call("PUT", f"/items/{item}/sharing?replaces={revision}&recall=true", {"sharing": "nobody"})
    for id in editions:
        call("GET", f"/editions/{id}/contents", status=410)


def test_editions_of_a_full_library():
    drafts = {
        f"lesson-number-{n}": {"title": f"Lesson {n}", "sharing": "any_school", "body": "word " * 1000,
                               "subjects": [f"s{(n + k) % 50}" for k in range(3)],
                               "file": {"source": "shelf", "extension": "pdf", "bytes": 1000}}
        for n in range(ITEMS)
    }
    server, editions = start("editions", STET_MEMORY="1G"), []
    try:
        load_as_coordinator(drafts)
        fill_with_editions(editions)
        assert len(editions) >= 100

        kill(server)
        server = start("editions", STET_MEMORY="1G")
        fill_with_editions(editions)
        check_staff_can_work(editions, "lesson-number-9")
    finally:
        kill(server)


if __name__ == "__main__":
    test_editions_of_a_full_library()
