"""Three full libraries, whose editions are checked both with a start page and without one."""
import random

from .drafts import ITEMS, SUBJECTS, draft, pdf
from .model import check_edition
from .server import Server


def ordinary_library():
    """Lessons that share a textbook with their neighbors, and the largest draft that's allowed."""
    rng = random.Random(1)
    drafts = {}
    for n in range(ITEMS - 1):
        it = draft(f"Item {n}", sharing="nobody" if n % 97 == 96 else "any_school", priority=rng.randrange(101))
        if n % 10 == 0:
            it["file"] = pdf(rng.randrange(10**6, 10**8), f"books/{n}")
        else:
            it["subjects"] = rng.sample(SUBJECTS, rng.randint(1, 2))
            it["requires"] = [str(n - n % 10)]
            it["body"] = "".join(f"{'Omusomo ŋ <&> ' * 20}[[{rng.randrange(ITEMS)}]]\n" for _ in range(5))
        drafts[str(n)] = it

    drafts["x" * 64] = {
        "title": "\x01" * 300, "priority": 100, "body": "[[1]]" * 20_000, "subjects": SUBJECTS[:10],
        "sharing": {"schools": ["gulu"] + [f"{n:064}" for n in range(999)]},
        "requires": [str(n) for n in range(101) if n != 96],
        "file": {"source": "s" * 1000, "extension": "e" * 10, "bytes": 10**9},
    }
    return drafts


def check_ordinary_library(start_page):
    drafts = ordinary_library()
    minimums = [{"subject": subject, "items": 20} for subject in SUBJECTS]
    with Server("ordinary") as server:
        saved = server.load(drafts, minimums)
        assert server.call("PUT", "/items/more", drafts["1"], 409)["error"] == "library_full"
        server.call("PUT", f"/items/1?replaces={saved[1]['revision']}", drafts["1"])  # A full library can be edited.
        assert len(server.call("GET", "/items?limit=1000")["results"]) == 1000

        small, medium, large = [server.assemble(budget, start_page) for budget in (200 * 10**6, 2 * 10**9, 10**13)]
        assert small["unmet_minimums"] and not medium["unmet_minimums"]
        for edition in small, medium, large:
            server.release(edition)

        server.restart()
        for edition in small, medium, large:
            check_edition(server, edition, drafts, minimums)

        assert server.terminate() == 0


def check_tangled_library(start_page):
    """The most work for the search: every item has 10 subjects, and needs all the items before it."""
    rng = random.Random(2)
    drafts = {
        str(n): draft(subjects=rng.sample(SUBJECTS, 10), requires=map(str, range(max(0, n - 100), n)))
        for n in range(ITEMS)
    }
    minimums = [{"subject": subject, "items": rng.randint(1, 2000)} for subject in SUBJECTS]
    with Server("tangled") as server:
        server.load(drafts, minimums)
        whole = server.assemble(10**13, start_page)
        assert whole["item_count"] == ITEMS
        check_edition(server, server.assemble(whole["total_bytes"] // 2, start_page), drafts, minimums)


def check_linked_library(start_page):
    """The most wasted work: nearly every lesson seems to fit, until the links among its parts are counted."""
    rng = random.Random(4)
    course = ITEMS // 2
    drafts = {
        str(n): draft(priority=50, subjects=rng.sample(SUBJECTS, 10), requires=[str((n + 1) % course)],
                      body="".join(f"[[{rng.randrange(course)}]]" for _ in range(50)))
        for n in range(ITEMS - 1)
    }
    drafts["poem"] = draft(body="[[0]]")
    minimums = [{"subject": subject, "items": rng.randint(1, 4000)} for subject in SUBJECTS]
    with Server("linked") as server:
        server.load(drafts, minimums)
        edition = server.assemble(5 * 10**6, start_page)
        assert edition["item_count"] == 1
        check_edition(server, edition, drafts, minimums)
