#!/usr/bin/env python3
"""Runs the built server on old_data/, which was written before editions kept their minimums or why
they were recalled.

It has an edition of a 5,000-byte chart for each of gulu, lira and arua, and only lira's is a draft.
Then lira gained a minimum, and the chart grew to 999,999 bytes and was withdrawn from arua.
"""
import shutil
from pathlib import Path

from full_library import LOGIN, call, kill, log_in, start


def check_upgrade(route, body_of):
    shutil.rmtree("data", ignore_errors=True)
    shutil.copytree(Path(__file__).parent / "old_data", "data")
    server = start("data")
    try:
        log_in(LOGIN)
        paths = {it["school"]: f"/editions/{it['id']}" for it in call("GET", "/editions")["results"]}
        assert call("GET", paths["arua"])["recall_reason"] == "permission"
        assert "permission" in call("GET", f"{paths['arua']}/contents", status=410)["message"]
        assert call("POST", f"{paths['lira']}/release")["unmet_minimums"] == []
        assert call("GET", f"{paths['gulu']}/contents")["items"][0]["file"]["bytes"] == 5000

        chart = call("GET", "/items/chart")
        path, unchanged = f"{route}?replaces={chart['revision']}", body_of(chart["draft"])
        refusal = call("PUT", path, unchanged, 409)
        assert refusal["error"] == "would_recall" and " 2 released" in refusal["message"]
        call("GET", f"{paths['gulu']}/contents")

        call("PUT", f"{path}&recall=true", unchanged)
        reasons = {school: call("GET", path)["recall_reason"] for school, path in paths.items()}
        assert reasons == {"gulu": "size", "lira": "size", "arua": "permission"}
        call("GET", f"{paths['gulu']}/contents", status=410)
    finally:
        kill(server)


if __name__ == "__main__":
    check_upgrade("/items/chart", lambda draft: draft)
    check_upgrade("/items/chart/sharing", lambda draft: {"sharing": draft["sharing"]})
