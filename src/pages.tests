const opening = "<!doctype html>\n<meta charset='utf-8'>\n<title>T</title>\n<h1>T</h1>\n"

// The HTML that follows the title.
fn body_of(body: Str, included: List<Text> = []) -> Text {
  Page("T", body, none, []).rewritten(Set.of(included)).trim_prefix(opening)
}

expect body_of("") == ""

expect body_of("# Halves\r\n\r\nCut it.\nShare it.")
  == "<h2>Halves</h2>\n<p>Cut it.</p>\n<p>Share it.</p>\n"

test "a link works if its target is included, and is otherwise plain text" {
  body = "See [[a|this]] or [[b]]."
  expect body_of(body, ["a"]) == "<p>See <a href=\"item-a.html\">this</a> or b.</p>\n"
  expect body_of(body, ["b"]) == "<p>See this or <a href=\"item-b.html\">b</a>.</p>\n"
}

test "a page links to its file and its attachments" {
  expect Page("T", "", "files/item-a.pdf", ["b"]).rewritten(Set.of(["b"]))
    == opening
      + "<p><a href=\"files/item-a.pdf\">Open the file</a></p>\n"
      + "<h2>Attachments</h2>\n<p><a href=\"item-b.html\">b</a></p>\n"
}

test "only the attachments that end a page are given labels, whatever its body has" {
  body = each("", "[[a]]", "# Attachments\n[[b]]\n[[a]]")
  file_path: Str? = each(none, "files/item-t.pdf")
  included: Set<Text> = Set.of(["a", "b"])
  page = Page("T", body, file_path, ["b", "a"]).with_labels(["b", "a"], ["Sheet b", "Sheet a"])
  expect page.rewritten(included)
    == Page("T", body, file_path, []).rewritten(included)
      + "<h2>Attachments</h2>\n"
      + "<p><a href=\"item-b.html\">Sheet b</a></p>\n<p><a href=\"item-a.html\">Sheet a</a></p>\n"

  plain = Page("T", body, file_path, [])
  expect plain.with_labels([], []) == plain
}

test "a title is escaped in a label as it is in a heading" (title: Text) {
  expect head(title).ends_with("<title>{escaped(title)}</title>\n<h1>{escaped(title)}</h1>\n")
}

test "what a curator writes is never markup" {
  expect body_of("<b> & [[a|<i>]]") == "<p>&lt;b&gt; &amp; &lt;i&gt;</p>\n"
  expect not Page("<script>", "", none, []).rewritten(Set()).contains("<script>")
}

test "a heading has links and is escaped, as a paragraph is" {
  expect body_of("# <b> [[a]] [[b]]", ["a"])
    == "<h2>&lt;b&gt; <a href=\"item-a.html\">a</a> b</h2>\n"
}

test "a malformed link is refused, with its line" {
  link = each("[[a", "[[]]", "[[A]]", "[[a| ]]", "[[a\"b]]", "[[[a]]", "[[a\n]]")
  expect body_of("fine\n{link}") fails BadLink { line_number: 2 }
}

test "a link that isn't closed doesn't swallow the next one" {
  expect body_of("See [[a|the chart], and then [[b]].") fails BadLink { line_number: 1 }
}

type Target = a | b | c
type Part = words(Text) | link(Target, Text) | anchor | new_line | new_heading

test "every href leads to an included page, and every link to one is kept" (
  parts: List<Part>,
  targets: List<Target>,
) {
  var body = "", working_links = 0
  for part in parts {
    match part {
      :words(words) => body.add(words.replace("[", "("))
      :anchor => body.add(`<a href="item-a.html">`)
      :new_line => body.add("\n")
      :new_heading => body.add("\n# ")
      :link(target, label) => {
        body.add("[[{target.name}|x{label.replace("]", ")").replace("\n", " ")}]]")
        if targets.has(target) { working_links += 1 }
      }
    }
  }

  if parts.any(part => part is :link(_, label) and label.contains("[[")) {
    expect body_of(body) fails BadLink { .. }
    return
  }

  included = targets.map(target => "{target.name}")
  html = body_of(body, included)
  expect html.count("<a ") == working_links
  expect Set.of(included).keys().sum(id => html.count("<a href=\"item-{id}.html\">"))
    == working_links
}

test "however its brackets are typed, a body is refused or has a link for each that it opens" {
  body = List.filled_by(5, _ => each("", "[[a", "[[a|x", "[", "]", "]]")).join("")
  html = body_of(body, ["a"]) catch BadLink(_) { return }
  expect html.count("<a ") == body.count("[[") - 2 * body.count("[[[[")
  expect html.count("[[") == body.count("[[[[")
}

// Brackets that are meant as text

test "four opening brackets show as two, and open no link" {
  expect body_of("A = [[[[1, 2], [3, 4]]") == "<p>A = [[1, 2], [3, 4]]</p>\n"
  expect body_of("[[[[b]] and [[b|B]]", ["b"]) == "<p>[[b]] and <a href=\"item-b.html\">B</a></p>\n"
  expect body_of("[[[[b]] and [[b|B]]") == "<p>[[b]] and B</p>\n"
  expect body_of("# [[[[[[b]][[[[[", ["b"]) == "<h2>[[<a href=\"item-b.html\">b</a>[[[</h2>\n"
}

test "two or three opening brackets still need a link, and so do four inside one" {
  expect body_of(each("[[1, 2], [3, 4]]", "[[[b]]]", "[[b|x[[[[y]]")) fails BadLink {
    line_number: 1,
  }
}

test "any line can be shown as it is, by writing each pair of opening brackets twice" (
  words: List<Text>,
) {
  line = "x" + words.join(each("[", "[[", "[[[", "]]", "[[a]]")).replace("\n", "").replace("\r", "")
  expect body_of(line.replace("[[", "[[[["), ["a"]) == "<p>{escaped(line)}</p>\n"
}
