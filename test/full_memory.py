#!/usr/bin/env python3
"""Runs the built server until its memory is full, and then withdraws permissions."""
import itertools
import random
import time

from support.drafts import draft, pdf
from support.memory import fill_with_drafts, save_fillers
from support.server import Server, in_parallel

BUDGET = 10**6


def overfill(server):
    """Has the admin save 2 MB into the reserve, so that the server stays full.

    At the limit itself it now and then finds some memory, and it may refuse even an admin until it's past it.
    """
    server.log_in("admin")
    deadline = time.monotonic() + 60
    while save_fillers(server, "[[a]]", 1_000) != 201:
        assert time.monotonic() < deadline, "the admin's saves never reached the reserve"
        time.sleep(0.1)


def test_full_memory():
    """A curator can still withdraw a permission when there's no memory for anything else."""
    lesson = draft(body="Words " * 10_000)
    with Server("full", memory="300M") as server:
        [saved] = server.load({"lesson": lesson})
        server.call("PUT", "/schools/lira", {"name": "Lira"}, 201)
        gulu, lira = [server.release(server.assemble(BUDGET, school=id)) for id in ("gulu", "lira")]
        server.become("curator")
        fill_with_drafts(server)
        for sharing, edition in ({"schools": ["lira"]}, gulu), ("nobody", lira):
            server.call("GET", f"{edition}/contents")
            path = f"/items/lesson?replaces={saved['revision']}&recall=true"
            saved = server.call("PUT", path, draft(sharing=sharing))
            server.call("GET", f"{edition}/contents", status=410)


def test_withdrawal_keeps_the_lesson():
    """A long lesson is withdrawn from one school on a full server, and loses none of its text."""
    chart = draft("A", file=pdf(5000, "master/chart.pdf"))
    lesson = draft(body="Word " * 20_000, subjects=["maths"], priority=80, requires=["chart"])
    with Server("kept", memory="300M") as server:
        _, before = server.load({"chart": chart, "lesson": lesson})
        server.call("PUT", "/schools/lira", {"name": "Lira"}, 201)
        gulu, lira = [server.release(server.assemble(BUDGET, school=id)) for id in ("gulu", "lira")]
        paths = [f"{lira}/{part}" for part in ("contents", "pages/item-chart.html", "pages/item-lesson.html")]
        sent = [server.call("GET", path) for path in paths]

        server.become("curator")
        fill_with_drafts(server)
        after = server.share(before, {"schools": ["lira"]})
        assert after["revision"] > before["revision"]
        assert after == dict(before, revision=after["revision"], draft=dict(lesson, sharing={"schools": ["lira"]}))

        def check_withdrawn():
            server.call("GET", f"{gulu}/contents", status=410)
            assert server.call("GET", gulu)["recall_reason"] == "permission"
            assert [server.call("GET", path) for path in paths] == sent
            assert server.call("GET", "/items/lesson") == after

        check_withdrawn()
        server.restart()
        check_withdrawn()


def test_any_withdrawal():
    """Whatever an item holds, and however many editions have it, a full server lets it be withdrawn."""
    rng = random.Random(5)
    with Server("any", memory="300M") as server:
        items = []
        kinds = itertools.product(["Word ", "\x01", "[[a]]"], [0, 1_500, 100_000], [0, 1, 200])
        for n, (words, size, edition_count) in enumerate(kinds):
            # Each item has a school of its own, so that no other withdrawal recalls its editions.
            id = f"{n}-".ljust(rng.choice([3, 20, 64]), "x")
            schools = [id] + [f"{at:064}" for at in range(rng.choice([0, 999]))]
            lesson = draft(sharing={"schools": schools}, body=words * (size // len(words)))
            server.call("PUT", f"/schools/{id}", {"name": "School"}, 201)
            saved = server.call("PUT", f"/items/{id}", lesson, 201)
            items.append((saved, [server.release(server.assemble(BUDGET, school=id)) for _ in range(edition_count)]))

        server.become("curator")
        fill_with_drafts(server)
        overfill(server)
        server.log_in("curator")
        for saved, editions in items:
            # A list that's too long for the store's reserve recalls nothing.
            too_long = {"schools": [f"{at:064}" for at in range(1000)]}
            server.share(saved, too_long, status=507)
            for edition in editions[:1]:
                server.call("GET", f"{edition}/contents")

            sharing = rng.choice(["nobody", {"schools": [f"{at:064}" for at in range(20)]}])
            assert server.share(saved, sharing)["draft"] == dict(saved["draft"], sharing=sharing)
            for edition in editions:
                server.call("GET", f"{edition}/contents", status=410)


def test_racing_withdrawals():
    """Curators withdraw the same revision at once, on a full server that has to recall in steps."""
    with Server("racing", memory="300M") as server:
        [saved] = server.load({"lesson": draft()})
        editions = [server.release(server.assemble(BUDGET)) for _ in range(500)]
        server.become("curator")
        fill_with_drafts(server)
        path = f"/items/lesson/sharing?replaces={saved['revision']}"
        assert "500 released" in server.call("PUT", path, {"sharing": "nobody"}, 409)["message"]
        statuses = in_parallel(lambda _: server.send("PUT", f"{path}&recall=true", {"sharing": "nobody"})[0], range(4))
        assert sorted(statuses) == [200, 409, 409, 409], statuses
        for edition in editions:
            server.call("GET", f"{edition}/contents", status=410)


def test_doubled_memory():
    """README.md's remedy, for a server that an admin has filled with links, reserve and all."""
    with Server("doubled", memory="300M") as server:
        [saved] = server.load({"lesson": draft()})
        edition = server.release(server.assemble(BUDGET))
        fill_with_drafts(server, "[[a]]")
        server.restart(memory="600M")
        server.become("curator")
        server.share(saved, "nobody")
        server.call("GET", f"{edition}/contents", status=410)


if __name__ == "__main__":
    test_full_memory()
    test_withdrawal_keeps_the_lesson()
    test_any_withdrawal()
    test_racing_withdrawals()
    test_doubled_memory()
