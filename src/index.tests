import ./names { Slug }
import ./samples { article, library_of }

// The HTML of each index page, by its path.
fn written(items: [Item], minimums: List<Slug> = [], name: Str = "Gulu") -> Map<Text, Text> {
  wanted = minimums.map(subject => Minimum { subject, items: 1 })
  library = library_of(items)
  all = lay_out(library, Set.of(library.keys()), name, wanted)
  Map.of_pairs(all.map((path, page) => {
    text = html(page.heading, page.links, all, id => library[id].saved.draft.title)
    expect text.size == page.bytes
    (copy path, text)
  }))
}

// The ids that a list links to, in order.
fn listed(page: Str) -> Text {
  page.split_text("href=\"item-").list()[1..].map(rest => rest.cut('.').0).join(" ")
}

test "the start page leads to the school's subjects, then the rest, then other material" {
  items = [
    article("fractions", "Fractions", ["maths"], requires: ["chart"]),
    article("chart", "Chart"),
    article("soap", "Soap & water", ["science", "health"]),
    article("map", "Map"),
  ]

  texts = written(items, ["art", "maths"])
  expect texts.map((path, page) => "{path} {page.size}") == [
    "index.html 264",
    "subject-maths.html 126",
    "subject-health.html 130",
    "subject-science.html 132",
    "other.html 132",
  ]

  expect texts["index.html"] == """
    <!doctype html>
    <meta charset='utf-8'>
    <title>Gulu</title>
    <h1>Gulu</h1>
    <p><a href="subject-maths.html">maths</a></p>
    <p><a href="subject-health.html">health</a></p>
    <p><a href="subject-science.html">science</a></p>
    <p><a href="other.html">Other material</a></p>

    """
  for subject in ["health", "science"] {
    expect texts["subject-{subject}.html"]
      == pages.head(subject) + "<p><a href=\"item-soap.html\">Soap &amp; water</a></p>\n"
  }

  expect listed(texts["other.html"]) == "map"
}

test "subjects go in the order of the minimums, and then by their own bytes and not their paths'" {
  items = [article("a", "A", ["p10", "a-b", "p9", "a", "maths", "other"])]
  expect written(items, ["p9", "maths"]).keys()[1..]
    == ["p9", "maths", "a", "a-b", "other", "p10"].map(subject => "subject-{subject}.html")
}

test "a list goes by title, and then by id" {
  titled = [
    ("a", "Lesson 10"),
    ("c", "Lesson 02"),
    ("b", "lesson 2"),
    ("d", "Zero"),
    ("e", "angles"),
    ("f", "Lesson"),
  ]

  texts = written(titled.map(((id, title)) => article(id, title, ["maths"])))
  expect texts.keys() == ["index.html", "subject-maths.html"]
  expect texts["subject-maths.html"].size == 321
  expect listed(texts["subject-maths.html"]) == "e f b c a d"
  expect listed(written(titled.map(((id, title)) => article(id, title)))["other.html"])
    == "e f b c a d"
}

test "titles are sorted as they were typed, and escaped as on an item's page" {
  texts =
    written([article("a", "<i>"), article("b", "\"Q\""), article("c", "; 'x'")], name: "A & B")
  expect listed(texts["other.html"]) == "b c a"
  expect texts["other.html"].contains(">&lt;i&gt;</a>")
    and texts["other.html"].contains("&#39;x&#39;")
  expect texts["index.html"].contains("<title>A &amp; B</title>\n<h1>A &amp; B</h1>\n")
}

test "other material leaves out only what an item with a subject requires, directly or not" {
  pair = [article("x", "X", requires: ["y"]), article("y", "Y", requires: ["x"])]
  expect listed(written(pair)["other.html"]) == "x y"

  sums = article("sums", "Sums", ["maths"], requires: ["x"])
  expect not written(pair + [sums]).has("other.html")
  expect listed(written(pair + [sums, article("z", "Z", requires: ["sums"])])["other.html"]) == "z"
}

expect written([]).map((path, page) => "{path} {page.size}") == ["index.html 73"]
