"""What a curator sends to save an item."""
ITEMS = 10_000  # The most that a library holds.
SUBJECTS = [f"subject-{n}" for n in range(50)]  # As many as a school may have minimums for.


def draft(title="T", *, sharing="any_school", body="", subjects=(), requires=(), priority=0, file=None):
    fields = {"title": title, "sharing": sharing, "body": body, "subjects": list(subjects),
              "requires": list(requires), "priority": priority}
    return dict(fields, file=file) if file else fields


def pdf(size, source="shelf"):
    return {"source": source, "extension": "pdf", "bytes": size}
