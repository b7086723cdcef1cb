// An edition's index pages: its start page, and the lists of items that the start page leads to.
//
// An edition stores each page's links in order, and the HTML is written when it's fetched. So the
// HTML that's written here can't be changed without altering released editions.

import ./item { Item }
import ./pages
import ./school { Minimum }
import ./titles

pub const start_path = "index.html"
const other_path = "other.html"
const other_heading = "Other material"

fn subject_path(subject: Str) -> Text { "subject-{subject}.html" }

// A link leads to the item with this id, or to the index page at this path.
pub type Target = item(Text) | list(Text)

pub data IndexPage { heading: Text, links: List<Target>, bytes: Size }

// Each page by its path. The start page is first, and the rest are in the order of its links.
pub type IndexPages = Map<Text, IndexPage>

type ItemsById = Map<Text, Frozen<Item>>

// `items` has to hold all that they require.
pub fn lay_out(items: [Frozen<Item>], school_name: Str, minimums: [Minimum]) -> IndexPages {
  by_title = items.sorted_by(it => (titles.sort_key(it.draft.title), it.id[..]))
  var by_subject = Map<Text, List<Target>>()
  for it in by_title {
    for subject in it.draft.subjects { by_subject.get_or_insert(subject, []).push(:item(it.id)) }
  }

  by_id = Map.of(items, it => ("{it.id}", copy it))
  var lists = IndexPages()
  for subject in in_school_order(by_subject.keys(), minimums) {
    lists[subject_path(subject)] = measured(subject, by_subject[subject], lists, by_id)
  }

  reached = reached_from_subjects(by_id)
  others = by_title.filter(it => not reached.has(it.id)).map(it => Target.item(it.id))
  if not others.is_empty() {
    lists[other_path] = measured(other_heading, others, lists, by_id)
  }

  var all = IndexPages()
  all[start_path] = measured(school_name, lists.map((path, _) => Target.list(path)), lists, by_id)
  for path, page in lists { all[path] = page }

  all
}

fn measured(heading: Str, links: [Target], lists: IndexPages, items: ItemsById) -> IndexPage {
  bytes = html(heading, links, lists, id => items[id].draft.title).size
  IndexPage { heading, links: copy links, bytes }
}

// Those that the school's minimums name come first.
fn in_school_order(subjects: [Text], minimums: [Minimum]) -> List<Text> {
  subjects.sorted_by(subject => {
    (minimums.find_where(it => it.subject == subject) else minimums.size, subject[..])
  })
}

// The items that have a subject, and all that those require, directly or not.
fn reached_from_subjects(items: ItemsById) -> Set<Text> {
  var reached = Set<Text>(), pending = items.values().filter(it => not it.draft.subjects.is_empty())
  for it in pending { reached.add(it.id) }
  while pending.pop() is some(it) {
    for id in it.draft.requires {
      if reached.add(id) { pending.push(items[id]) }
    }
  }

  reached
}

// Writing

// `lists` has the index pages that it links to, and `title_of` gives the title of an item by its
// id.
pub fn html(heading: Str, links: [Target], lists: IndexPages, title_of: fn(Str) -> Text) -> Text {
  var page = pages.head(heading)
  for link in links {
    page.add(match link {
      :item(id) => line(pages.path_of(id), title_of(id))
      :list(path) => line(path, lists[path].heading)
    })
  }

  page
}

fn line(path: Str, label: Str) -> Text { "<p><a href=\"{path}\">{pages.escaped(label)}</a></p>\n" }

// Sizes, for choosing

// The size of a start page that has no links.
pub fn start_page_size(school_name: Str) -> Size { pages.head(school_name).size }

// The room that a subject's page takes apart from its lines, with its link on the start page.
pub fn subject_page_size(subject: Str) -> Size { list_size(subject_path(subject), subject) }

// The same for Other material.
pub const other_page_size = list_size(other_path, other_heading)

fn list_size(path: Str, heading: Str) -> Size {
  pages.head(heading).size + line(path, heading).size
}

// The room that an item takes on each list that has it.
pub fn line_size(it: Item) -> Size { line(pages.path_of(it.id), it.draft.title).size }
