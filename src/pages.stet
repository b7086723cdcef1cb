// An item's page. It's laid out once, when the item is saved, and only its optional links and the
// labels of its attachments are left to be decided by each edition. So a later change to the layout
// can't alter a released edition.

import markup
import server/store
import ./names { Slug }

// `label` is already escaped.
type Piece = fixed(Text) | link(target: Slug, label: Text)

pub type Page { pieces: List<Piece> = [] }
pub Page is store.Row

pub data BadLink { line_number: Int }

// Where an item's page goes on the disk. Without the prefix, an item named "con" or "aux" would
// have a name that Windows refuses.
pub fn path_of(id: Str) -> Text {
  claim id_in(result) == id

  "item-{id}.html"
}

pub fn id_in(path: Str) -> Str? { (try path.strip_prefix("item-")).strip_suffix(".html") }

// Laying out

// Each line of `body` is a paragraph, or a heading if it begins with "# ". `[[id]]` and
// `[[id|label]]` are optional links, and `[[[[` shows as `[[`. The page ends with links to the
// item's own file, if it has one, and to the items that it requires.
pub fn Page.new(title: Str, body: Str, file_path: Str?, requires: [Slug]) -> Page {
  claim if succeeds { result.ends_with(requires) }

  var page = Page {}
  page.add_fixed(head(title))
  for index, line in body.lines() {
    if line.is_blank() { continue }

    heading = line.strip_prefix("# ")
    page.add_fixed(if heading is none { "<p>" } else { "<h2>" })
    page.add_line(heading else line, line_number: index + 1)
    page.add_fixed(if heading is none { "</p>\n" } else { "</h2>\n" })
  }

  if file_path is some(path) { page.add("<p><a href=\"{path}\">Open the file</a></p>\n") }

  if not requires.is_empty() {
    page.add_fixed("<h2>Attachments</h2>\n")
    for id in requires {
      page.add_fixed("<p>")
      page.pieces.push(:link(id, id))
      page.add_fixed("</p>\n")
    }
  }

  page
}

// The four lines that every page on a disk begins with.
pub fn head(title: Str) -> Text {
  html: Html = "<!doctype html>\n<meta charset='utf-8'>\n<title>{title}</title>\n<h1>{title}</h1>\n"
  html.into_text()
}

fn Page.add_line(edit self, line: Str, line_number: Int) {
  var rest = line
  loop {
    (words, after_opening) = rest.cut_text("[[")
    @add_fixed(escaped(words))
    rest = after_opening else return
    if rest.strip_prefix("[[") is some(after_brackets) {
      @add_fixed("[[")
      rest = after_brackets
      continue
    }

    (link, after_link) = rest.cut_text("]]")
    rest = after_link else fail BadLink { line_number }
    if link.contains("[[") { fail BadLink { line_number } }

    (id, given_label) = link.cut('|')
    label = given_label else id
    if not names.is_slug(id) or label.is_blank() { fail BadLink { line_number } }
    @pieces.push(:link(id, escaped(label)))
  }
}

fn Page.add(edit self, html: Html) { @add_fixed(html.text()) }

fn Page.add_fixed(edit self, html: Str) {
  if edit @pieces.last() is some(:fixed(last)) {
    last.add(html)
  } else {
    @pieces.push(:fixed(html))
  }
}

pub fn escaped(words: Str) -> Text {
  html: Html = "{words}"
  html.into_text()
}

// Whether its last lines link to these items, and name them by their ids. Each such line is a link
// and one fixed piece. A link in the body may look just the same, so only its place tells them
// apart.
pub fn Page.ends_with(self, attachments: [Slug]) -> Bool {
  2 * attachments.size <= @pieces.size and every at, id in attachments {
    @pieces[@pieces.size - 2 * (attachments.size - at)] is :link(target, label)
      and target == id
      and label == id
      and @pieces[@pieces.size - 2 * (attachments.size - at) + 1] is :fixed(_)
  }
}

// Rewriting for an edition

// The same page, with these labels in place of its attachments' ids. They're already escaped.
pub fn Page.with_labels(self, attachments: [Slug], labels: [Text]) -> Page {
  proved require @ends_with(attachments) and labels.size == attachments.size
  spec start = @pieces.size - 2 * attachments.size

  // Each attachment's link leads where it did, and no other piece is changed.
  claim every at, id in attachments {
    result.pieces.get(start + 2 * at) is some(:link(target, label))
      and target == id
      and label == labels[at]
  }

  claim result.pieces.size == @pieces.size and every at, piece in @pieces {
    result.pieces[at] == piece or (at >= start and piece is :link(_, _))
  }

  claim if labels == attachments { result.pieces == @pieces }
  claim every included: Set<Text> {
    result.bytes_in(included)
      == @bytes_in(included) + labels.sum(label => label.size) - attachments.sum(id => id.size)
  }

  var page = copy self
  first = @pieces.size - 2 * attachments.size
  for at, id in attachments {
    invariant page.pieces.size == @pieces.size
    invariant every i, piece in @pieces {
      page.pieces[i] == piece or (first <= i < first + 2 * at and piece is :link(_, _))
    }

    invariant every done in 0..at {
      page.pieces[first + 2 * done] is :link(target, label)
        and target == attachments[done]
        and label == labels[done]
    }

    invariant every included: Set<Text> {
      page.bytes_in(included)
        == @bytes_in(included)
          + labels[..at].sum(label => label.size)
          - attachments[..at].sum(it => it.size)
    }

    page.pieces[first + 2 * at] = :link(id, labels[at])
  }

  page
}

// So no labels, however short, can make a page's size negative.
pub proof fn ids_are_counted(page: Page, attachments: [Slug], included: Set<Text>, count: Int) {
  require page.ends_with(attachments), 0 <= count <= attachments.size
  claim attachments[..count].sum(id => id.size)
    <= page.pieces[..page.pieces.size - 2 * (attachments.size - count)].sum(
      piece => piece.size(included)
    )
  decreases count

  if count > 0 { ids_are_counted(page, attachments, included, count - 1) }
}

// Returns the page's HTML in an edition that has the items in `included`.
pub fn Page.rewritten(self, included: Set<Text>) -> Text {
  claim result.size == @bytes_in(included)
  claim result.bytes == @pieces.flat_map(piece => piece.rewritten(included).bytes)

  var html = ""
  for piece in @pieces { html.add(piece.rewritten(included)) }

  html
}

// The size of what `rewritten` returns.
pub fn Page.size(self, included: Set<Text>) -> Int {
  claim result == @bytes_in(included)

  @pieces.sum(piece => piece.size(included))
}

// The page's size when all of its links work.
pub fn Page.full_size(self) -> Int {
  claim result == @most_bytes()

  @pieces.sum(piece => piece.full_size())
}

// The same two sizes for claims, where a sum can't overflow.
pub spec fn Page.bytes_in(self, included: Set<Text>) -> Int {
  // Leaving material out never makes a page larger.
  claim 0 <= result <= @most_bytes()

  @pieces.sum(piece => piece.size(included))
}

pub spec fn Page.most_bytes(self) -> Int { @pieces.sum(piece => piece.full_size()) }

// The item that each of its links leads to.
pub fn Page.targets(self) -> List<Slug> {
  claim every included: Set<Text> {
    @most_bytes() - @bytes_in(included)
      == result.sum(target => if included.has(target) { 0 } else { anchor_size(target) })
  }

  @pieces.filter_map(piece => piece.target())
}

fn Piece.target(self) -> Slug? {
  if self is :link(target, _) { target } else { none }
}

// How much more room a link takes if it works than if it's plain text.
pub fn anchor_size(target: Slug) -> Int { `<a href="item-.html"></a>`.size + target.size }

fn Piece.rewritten(self, included: Set<Text>) -> Text {
  claim result.size == @size(included)
  claim if self is :fixed(html) { result == html }
  claim if self is :link(target, label) {
    result
      == if included.has(target) { "<a href=\"item-{target}.html\">{label}</a>" } else { label }
  }

  match self {
    :fixed(html) => html
    :link(target, label) if included.has(target) => "<a href=\"{path_of(target)}\">{label}</a>"
    :link(_, label) => label
  }
}

fn Piece.size(self, included: Set<Text>) -> Int {
  if self is :link(target, label) and not included.has(target) { label.size } else { @full_size() }
}

fn Piece.full_size(self) -> Int {
  match self {
    :fixed(html) => html.size
    :link(target, label) => anchor_size(target) + label.size
  }
}
