#!/usr/bin/env python3
"""Runs the built server on data from earlier versions. Each folder in old_data/ says what it predates."""
import shutil
from pathlib import Path

from support.server import Server, path_of


def copy_of(folder):
    shutil.rmtree("data", ignore_errors=True)
    return shutil.copytree(Path(__file__).parent / "old_data" / folder, "data")


def test_recalls_from_the_next_save(route, body_of):
    """The data was written before editions kept their minimums, or why they were recalled.

    It has an edition of a 5,000-byte chart for each of gulu, lira and arua, and only lira's is a draft.
    Then lira gained a minimum, and the chart grew to 999,999 bytes and was withdrawn from arua.
    """
    with Server(copy_of("before_kept_minimums")) as server:
        paths = {it["school"]: f"/editions/{it['id']}" for it in server.call("GET", "/editions")["results"]}
        assert server.call("GET", paths["arua"])["recall_reason"] == "permission"
        assert "permission" in server.call("GET", f"{paths['arua']}/contents", status=410)["message"]
        assert server.call("POST", f"{paths['lira']}/release")["unmet_minimums"] == []
        assert server.call("GET", f"{paths['gulu']}/contents")["items"][0]["file"]["bytes"] == 5000

        chart = server.call("GET", "/items/chart")
        path, unchanged = f"{route}?replaces={chart['revision']}", body_of(chart["draft"])
        refusal = server.call("PUT", path, unchanged, 409)
        assert refusal["error"] == "would_recall" and " 2 released" in refusal["message"]
        server.call("GET", f"{paths['gulu']}/contents")

        server.call("PUT", f"{path}&recall=true", unchanged)
        reasons = {school: server.call("GET", path)["recall_reason"] for school, path in paths.items()}
        assert reasons == {"gulu": "size", "lira": "size", "arua": "permission"}
        server.call("GET", f"{paths['gulu']}/contents", status=410)


def test_start_pages():
    """The data has four items, and a released edition of them."""
    with Server(copy_of("before_start_pages")) as server:
        [old] = server.call("GET", "/editions")["results"]
        assert (old["status"], old["total_bytes"], old["has_start_page"]) == ("released", 5446, False)
        path = path_of(old)
        assert server.call("GET", f"{path}/contents")["index_pages"] == []
        server.call("GET", f"{path}/pages/index.html", status=404)
        for id, title, rest in [
            ("chart", "Chart", '<p><a href="files/item-chart.pdf">Open the file</a></p>\n'),
            ("fractions", "Fractions", '<h2>Attachments</h2>\n<p><a href="item-chart.html">chart</a></p>\n'),
            ("map", "Map", ""),
            ("soap", "Soap &amp; water", ""),
        ]:
            head = f"<!doctype html>\n<meta charset='utf-8'>\n<title>{title}</title>\n<h1>{title}</h1>\n"
            assert server.call("GET", f"{path}/pages/item-{id}.html").decode() == head + rest

        new = server.assemble(100_000, start_page=True)
        assert (new["item_count"], new["total_bytes"], new["has_start_page"]) == (4, 6230, True)
        listed = server.call("GET", f"{path_of(new)}/contents")["index_pages"]
        assert [(page["path"], page["bytes"]) for page in listed] == [
            ("index.html", 264), ("subject-maths.html", 126), ("subject-health.html", 130),
            ("subject-science.html", 132), ("other.html", 132)]


def fractions_page(chart, book):
    return ("<!doctype html>\n<meta charset='utf-8'>\n<title>Fractions</title>\n<h1>Fractions</h1>\n"
            "<p>Study the chart.</p>\n<h2>Attachments</h2>\n"
            f'<p><a href="item-p4-fig2.html">{chart}</a></p>\n<p><a href="item-moe-bk-17.html">{book}</a></p>\n').encode()


def test_old_lessons_get_titles():
    """The data has a lesson with two attachments."""
    with Server(copy_of("before_attachment_titles")) as server:
        for start_page in False, True:
            edition = server.assemble(100_000, start_page)
            assert edition["item_count"] == 3
            page = server.call("GET", f"{path_of(edition)}/pages/item-fractions.html")
            assert page == fractions_page("Fraction chart", "Primary Maths 4")
        lesson = server.call("GET", "/items/fractions")
        assert (lesson["revision"], lesson["bytes"]) == (3, 226)


def test_old_editions_keep_their_ids():
    """The same lesson is in a released edition, and a draft with a start page. Each fills its budget to the byte."""
    with Server(copy_of("before_attachment_titles_with_editions")) as server:
        editions = server.call("GET", "/editions")["results"]
        assert [(it["status"], it["total_bytes"]) for it in editions] == [("draft", 25_777), ("released", 25_532)]
        for edition in editions:
            path = server.release(edition)
            assert server.call("GET", f"{path}/pages/item-fractions.html") == fractions_page("p4-fig2", "moe-bk-17")
            contents = server.call("GET", f"{path}/contents")
            assert contents["items"][0]["page"] == {"path": "item-fractions.html", "bytes": 226}
            assert contents["total_bytes"] == edition["budget_bytes"]


if __name__ == "__main__":
    test_old_lessons_get_titles()
    test_old_editions_keep_their_ids()
    test_start_pages()
    test_recalls_from_the_next_save("/items/chart", lambda draft: draft)
    test_recalls_from_the_next_save("/items/chart/sharing", lambda draft: {"sharing": draft["sharing"]})
