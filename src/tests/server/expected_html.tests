// The pages that the scenes expect, written out apart from the server's code.

// Each link is a path and a label.
pub fn index_html(heading: Str, links: [(Str, Str)]) -> Text {
  "<!doctype html>\n<meta charset='utf-8'>\n<title>{heading}</title>\n<h1>{heading}</h1>\n"
    + links.map(((path, label)) => link_html(path, label)).join("")
}

pub fn link_html(path: Str, label: Str) -> Text { "<p><a href=\"{path}\">{label}</a></p>\n" }

// The page of an item that has only attachments. Each is an id and an escaped title.
pub fn lesson_html(title: Str, attachments: [(Str, Str)]) -> Text {
  index_html(title, [])
    + "<h2>Attachments</h2>\n"
    + attachments.map(((id, label)) => link_html("item-{id}.html", label)).join("")
}
