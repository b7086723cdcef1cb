#!/usr/bin/env python3
"""Runs the built server on old_data/, which was written before editions kept their minimums or why
they were recalled.

It has an edition of a 5,000-byte chart for each of gulu, lira and arua, and only lira's is a draft.
Then lira gained a minimum, and the chart grew to 999,999 bytes and was withdrawn from arua.

old_data_2/ was written before there were start pages. It has four items, and a released edition of them.

old_data_3/ was written before attachments were named by their titles, and has a lesson with two of them.
old_data_4/ adds a released edition, and a draft with a start page. Each fills its budget to the byte.
"""
import shutil
from pathlib import Path

from full_library import LOGIN, assemble, call, kill, log_in, start


def start_on_copy(folder):
    shutil.rmtree("data", ignore_errors=True)
    shutil.copytree(Path(__file__).parent / folder, "data")
    return start("data")


def check_upgrade(route, body_of):
    server = start_on_copy("old_data")
    try:
        log_in(LOGIN)
        paths = {it["school"]: f"/editions/{it['id']}" for it in call("GET", "/editions")["results"]}
        assert call("GET", paths["arua"])["recall_reason"] == "permission"
        assert "permission" in call("GET", f"{paths['arua']}/contents", status=410)["message"]
        assert call("POST", f"{paths['lira']}/release")["unmet_minimums"] == []
        assert call("GET", f"{paths['gulu']}/contents")["items"][0]["file"]["bytes"] == 5000

        chart = call("GET", "/items/chart")
        path, unchanged = f"{route}?replaces={chart['revision']}", body_of(chart["draft"])
        refusal = call("PUT", path, unchanged, 409)
        assert refusal["error"] == "would_recall" and " 2 released" in refusal["message"]
        call("GET", f"{paths['gulu']}/contents")

        call("PUT", f"{path}&recall=true", unchanged)
        reasons = {school: call("GET", path)["recall_reason"] for school, path in paths.items()}
        assert reasons == {"gulu": "size", "lira": "size", "arua": "permission"}
        call("GET", f"{paths['gulu']}/contents", status=410)
    finally:
        kill(server)


def check_start_pages():
    server = start_on_copy("old_data_2")
    try:
        log_in(LOGIN)
        [old] = call("GET", "/editions")["results"]
        assert (old["status"], old["total_bytes"], old["has_start_page"]) == ("released", 5446, False)
        path = f"/editions/{old['id']}"
        assert call("GET", f"{path}/contents")["index_pages"] == []
        call("GET", f"{path}/pages/index.html", status=404)
        for id, title, rest in [
            ("chart", "Chart", '<p><a href="files/item-chart.pdf">Open the file</a></p>\n'),
            ("fractions", "Fractions", '<h2>Attachments</h2>\n<p><a href="item-chart.html">chart</a></p>\n'),
            ("map", "Map", ""),
            ("soap", "Soap &amp; water", ""),
        ]:
            head = f"<!doctype html>\n<meta charset='utf-8'>\n<title>{title}</title>\n<h1>{title}</h1>\n"
            assert call("GET", f"{path}/pages/item-{id}.html").decode() == head + rest

        new = call("POST", "/editions", {"school": "gulu", "budget_bytes": 100_000, "start_page": True}, 201)
        assert (new["item_count"], new["total_bytes"], new["has_start_page"]) == (4, 6230, True)
        listed = call("GET", f"/editions/{new['id']}/contents")["index_pages"]
        assert [(page["path"], page["bytes"]) for page in listed] == [
            ("index.html", 264), ("subject-maths.html", 126), ("subject-health.html", 130),
            ("subject-science.html", 132), ("other.html", 132)]
    finally:
        kill(server)


def fractions_page(chart, book):
    return ("<!doctype html>\n<meta charset='utf-8'>\n<title>Fractions</title>\n<h1>Fractions</h1>\n"
            "<p>Study the chart.</p>\n<h2>Attachments</h2>\n"
            f'<p><a href="item-p4-fig2.html">{chart}</a></p>\n<p><a href="item-moe-bk-17.html">{book}</a></p>\n').encode()


def check_old_lessons_get_titles():
    server = start_on_copy("old_data_3")
    try:
        log_in(LOGIN)
        for start_page in False, True:
            edition = assemble(100_000, start_page)
            assert edition["item_count"] == 3
            page = call("GET", f"/editions/{edition['id']}/pages/item-fractions.html")
            assert page == fractions_page("Fraction chart", "Primary Maths 4")
        lesson = call("GET", "/items/fractions")
        assert (lesson["revision"], lesson["bytes"]) == (3, 226)
    finally:
        kill(server)


def check_old_editions_keep_their_ids():
    server = start_on_copy("old_data_4")
    try:
        log_in(LOGIN)
        editions = call("GET", "/editions")["results"]
        assert [(it["status"], it["total_bytes"]) for it in editions] == [("draft", 25_777), ("released", 25_532)]
        for edition in editions:
            path = f"/editions/{edition['id']}"
            call("POST", f"{path}/release")
            assert call("GET", f"{path}/pages/item-fractions.html") == fractions_page("p4-fig2", "moe-bk-17")
            contents = call("GET", f"{path}/contents")
            assert contents["items"][0]["page"] == {"path": "item-fractions.html", "bytes": 226}
            assert contents["total_bytes"] == edition["budget_bytes"]
    finally:
        kill(server)


if __name__ == "__main__":
    check_old_lessons_get_titles()
    check_old_editions_keep_their_ids()
    check_start_pages()
    check_upgrade("/items/chart", lambda draft: draft)
    check_upgrade("/items/chart/sharing", lambda draft: {"sharing": draft["sharing"]})
