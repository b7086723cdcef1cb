"""A plain model of what goes on a disk, and a check of a whole edition against it."""
import functools
import html
import re

from .server import in_parallel, path_of


def title_key(title):
    return [(ord("0"), int(digits)) if digits else (ord(other.lower() if other.isascii() else other), 0)
            for digits, other in re.findall(r"([0-9]+)|(.)", title, re.S)]


@functools.cache
def escaped(text):
    return html.escape(text).replace("&#x27;", "&#39;")


def index_page(heading, links):
    head = f"<!doctype html>\n<meta charset='utf-8'>\n<title>{escaped(heading)}</title>\n<h1>{escaped(heading)}</h1>\n"
    return (head + "".join(f'<p><a href="{path}">{escaped(label)}</a></p>\n' for path, label in links)).encode()


def reached_from(starts, next_of):
    reached, pending = set(starts), list(starts)
    while pending:
        new = set(next_of(pending.pop())) - reached
        reached |= new
        pending += new
    return reached


def index_pages(included, drafts, minimums):
    """The index pages that these items should have, in order."""
    reached = reached_from([id for id in included if drafts[id]["subjects"]], lambda id: drafts[id]["requires"])
    by_subject, others = {}, []
    for id in sorted(included, key=lambda id: (title_key(drafts[id]["title"]), id)):
        link = f"item-{id}.html", drafts[id]["title"]
        for subject in drafts[id]["subjects"]:
            by_subject.setdefault(subject, []).append(link)
        if id not in reached:
            others.append(link)

    first = [minimum["subject"] for minimum in minimums if minimum["subject"] in by_subject]
    lists = [(f"subject-{subject}.html", subject, by_subject[subject])
             for subject in first + sorted(by_subject.keys() - first)]
    if others:
        lists.append(("other.html", "Other material", others))
    return ([("index.html", index_page("Gulu", [(path, heading) for path, heading, _ in lists]))]
            + [(path, index_page(heading, links)) for path, heading, links in lists])


def links_in(page):
    return set(re.findall(r'<a href="(.*?)">', page.decode()))


def check_edition(server, edition, drafts, minimums):
    """Checks an edition against the spec, using only what was sent and what's fetched."""
    path = path_of(edition)
    contents = server.call("GET", f"{path}/contents")
    entries = contents["items"]
    pages = in_parallel(lambda entry: server.call("GET", f"{path}/pages/{entry['page']['path']}"), entries)
    included = {entry["id"] for entry in entries}
    on_disk = {entry[part]["path"] for entry in entries for part in ("page", "file") if part in entry}

    index = index_pages(included, drafts, minimums) if edition["has_start_page"] else []
    assert contents["index_pages"] == [{"path": name, "bytes": len(page)} for name, page in index]
    assert all(server.call("GET", f"{path}/pages/{name}") == page for name, page in index)
    if index:
        # A pupil can get to everything on the disk, and to nothing that isn't there.
        by_path = dict(index) | {entry["page"]["path"]: page for entry, page in zip(entries, pages)}
        assert reached_from(["index.html"], lambda name: links_in(by_path.get(name, b""))) == on_disk | set(by_path)

    file_bytes = sum(drafts[id]["file"]["bytes"] for id in included if "file" in drafts[id])
    index_bytes = sum(len(page) for _, page in index)
    assert file_bytes + sum(map(len, pages)) + index_bytes == edition["total_bytes"] <= edition["budget_bytes"]
    for entry, page in zip(entries, pages):
        draft = drafts[entry["id"]]
        assert draft["sharing"] != "nobody" and included.issuperset(draft["requires"])
        assert page.decode().partition("<h2>Attachments</h2>\n")[2] == "".join(
            f'<p><a href="item-{id}.html">{escaped(drafts[id]["title"])}</a></p>\n' for id in draft["requires"])
        links = links_in(page)
        wanted = included.intersection(re.findall(r"\[\[(.*?)\]\]", draft["body"]) + draft["requires"])
        assert {f"item-{id}.html" for id in wanted} <= links <= on_disk

    unmet = []
    for minimum in minimums:
        count = sum(minimum["subject"] in drafts[id]["subjects"] for id in included)
        if count < minimum["items"]:
            unmet.append({"subject": minimum["subject"], "minimum": minimum["items"], "included": count})
    assert edition["unmet_minimums"] == unmet
