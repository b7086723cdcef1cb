#!/usr/bin/env python3
"""Runs the built server until its memory is full, and then withdraws permissions."""
import itertools
import random
import time

from full_library import LOGIN, call, in_parallel, kill, load, log_in, send, start

CURATOR = dict(LOGIN, name="amina")

filler_ids = itertools.count()


def save_fillers(words, size):
    """Saves 100 drafts, or stops at a refusal for lack of memory. Returns the last status."""
    filler = {"title": "T", "sharing": "any_school", "body": words * (size // len(words))}
    for _ in range(100):
        status = send("PUT", f"/items/filler-{next(filler_ids)}", filler)[0].status
        if status != 201:
            assert status in (503, 507), status
            break
    return status


def fill_memory(words='"'):
    """Saves drafts, from large to tiny, until every size is refused, and even tiny ones get 507.

    Near the limit a refusal may not last, so each round tries the large ones again. Tiny drafts alone
    would fill the library before they filled the memory.
    """
    for _ in range(20):
        statuses = [save_fillers(words, size) for size in (100_000, 1_000, 500, 0)]
        if 201 not in statuses and statuses[-1] == 507:
            return
    raise AssertionError(f"the memory never filled: {statuses}")


def overfill_memory():
    """Has the admin save 2 MB into the reserve, so that the server stays full.

    At the limit itself it now and then finds room, and it may refuse even an admin until it's past it.
    """
    log_in(LOGIN)
    deadline = time.monotonic() + 60
    while save_fillers("[[a]]", 1_000) != 201:
        assert time.monotonic() < deadline, "the admin's saves never reached the reserve"
        time.sleep(0.1)


def release(school):
    path = "/editions/" + call("POST", "/editions", {"school": school, "budget_bytes": 10**6}, 201)["id"]
    call("POST", f"{path}/release")
    return path


def become_curator():
    call("POST", "/staff", dict(CURATOR, role="curator"), 201)
    log_in(CURATOR)


def share(saved, sharing, status=200):
    path = f"/items/{saved['id']}/sharing?replaces={saved['revision']}&recall=true"
    return call("PUT", path, {"sharing": sharing}, status)


def test_full_memory():
    """A curator can still withdraw a permission when there's no room for anything else."""
    lesson = {"title": "T", "sharing": "any_school", "body": "Words " * 10_000}
    server = start("full", STET_MEMORY="300M")
    try:
        [saved] = load({"lesson": lesson}, [])
        call("PUT", "/schools/lira", {"name": "Lira"}, 201)
        gulu, lira = release("gulu"), release("lira")
        become_curator()
        fill_memory()
        for sharing, edition in ({"schools": ["lira"]}, gulu), ("nobody", lira):
            call("GET", f"{edition}/contents")
            path = f"/items/lesson?replaces={saved['revision']}&recall=true"
            saved = call("PUT", path, {"title": "T", "sharing": sharing})
            call("GET", f"{edition}/contents", status=410)
    finally:
        kill(server)


def test_withdrawal_keeps_the_lesson():
    """A long lesson is withdrawn from one school on a full server, and loses none of its text."""
    chart = {"title": "A", "sharing": "any_school",
             "file": {"source": "master/chart.pdf", "extension": "pdf", "bytes": 5000}}
    lesson = {"title": "T", "sharing": "any_school", "body": "Word " * 20_000, "subjects": ["maths"],
              "priority": 80, "requires": ["chart"]}
    server = start("kept", STET_MEMORY="300M")
    try:
        _, before = load({"chart": chart, "lesson": lesson}, [])
        call("PUT", "/schools/lira", {"name": "Lira"}, 201)
        gulu, lira = release("gulu"), release("lira")
        paths = [f"{lira}/{part}" for part in ("contents", "pages/item-chart.html", "pages/item-lesson.html")]
        sent = [call("GET", path) for path in paths]

        become_curator()
        fill_memory()
        after = share(before, {"schools": ["lira"]})
        assert after["revision"] > before["revision"]
        assert after == dict(before, revision=after["revision"], draft=dict(lesson, sharing={"schools": ["lira"]}))

        def check_withdrawn():
            call("GET", f"{gulu}/contents", status=410)
            assert call("GET", gulu)["recall_reason"] == "permission"
            assert [call("GET", path) for path in paths] == sent
            assert call("GET", "/items/lesson") == after

        check_withdrawn()
        kill(server)
        server = start("kept", STET_MEMORY="300M")
        check_withdrawn()
    finally:
        kill(server)


def test_any_withdrawal():
    """Whatever an item holds, and however many editions have it, a full server lets it be withdrawn."""
    rng = random.Random(5)
    server = start("any", STET_MEMORY="300M")
    try:
        log_in(LOGIN)
        items = []
        kinds = itertools.product(["Word ", "\x01", "[[a]]"], [0, 1_500, 100_000], [0, 1, 200])
        for n, (words, size, edition_count) in enumerate(kinds):
            # Each item has a school of its own, so that no other withdrawal recalls its editions.
            id = f"{n}-".ljust(rng.choice([3, 20, 64]), "x")
            schools = [id] + [f"{at:064}" for at in range(rng.choice([0, 999]))]
            draft = {"title": "T", "sharing": {"schools": schools}, "body": words * (size // len(words))}
            call("PUT", f"/schools/{id}", {"name": "School"}, 201)
            items.append((call("PUT", f"/items/{id}", draft, 201), [release(id) for _ in range(edition_count)]))

        become_curator()
        fill_memory()
        overfill_memory()
        log_in(CURATOR)
        for saved, editions in items:
            # A list that's too long for the store's reserve recalls nothing.
            too_long = {"schools": [f"{at:064}" for at in range(1000)]}
            share(saved, too_long, status=507)
            for edition in editions[:1]:
                call("GET", f"{edition}/contents")

            sharing = rng.choice(["nobody", {"schools": [f"{at:064}" for at in range(20)]}])
            assert share(saved, sharing)["draft"] == dict(saved["draft"], sharing=sharing)
            for edition in editions:
                call("GET", f"{edition}/contents", status=410)
    finally:
        kill(server)


def test_racing_withdrawals():
    """Curators withdraw the same revision at once, on a full server that has to recall in steps."""
    server = start("racing", STET_MEMORY="300M")
    try:
        [saved] = load({"lesson": {"title": "T", "sharing": "any_school"}}, [])
        editions = [release("gulu") for _ in range(500)]
        become_curator()
        fill_memory()
        path = f"/items/lesson/sharing?replaces={saved['revision']}"
        assert "500 released" in call("PUT", path, {"sharing": "nobody"}, 409)["message"]
        statuses = in_parallel(lambda _: send("PUT", f"{path}&recall=true", {"sharing": "nobody"})[0].status, range(4))
        assert sorted(statuses) == [200, 409, 409, 409], statuses
        for edition in editions:
            call("GET", f"{edition}/contents", status=410)
    finally:
        kill(server)


def test_doubled_memory():
    """README.md's remedy, for a server that an admin has filled with links, reserve and all."""
    server = start("doubled", STET_MEMORY="300M")
    try:
        [saved] = load({"lesson": {"title": "T", "sharing": "any_school"}}, [])
        edition = release("gulu")
        fill_memory("[[a]]")
        kill(server)
        server = start("doubled", STET_MEMORY="600M")
        become_curator()
        share(saved, "nobody")
        call("GET", f"{edition}/contents", status=410)
    finally:
        kill(server)


if __name__ == "__main__":
    test_full_memory()
    test_withdrawal_keeps_the_lesson()
    test_any_withdrawal()
    test_racing_withdrawals()
    test_doubled_memory()
