// An edition's index pages: its start page, and the lists of items that the start page leads to.
//
// An edition stores each page's links in order, and the HTML is written when it's fetched. So the
// HTML that's written here can't be changed without altering released editions.

import ./item { Item }
import ./pages
import ./school { School }
import ./titles

pub const start_path = "index.html"
const other_path = "other.html"
const other_heading = "Other material"

fn subject_path(subject: Str) -> Text { "subject-{subject}.html" }

// A link leads to the item with this id, or to the index page at this path.
pub type Target = item(Text) | list(Text)

pub data IndexPage { heading: Text, links: List<Target> }

// Each page by its path. The start page is first, and the rest are in the order of its links.
pub type IndexPages = Map<Text, IndexPage>

// `items` has to hold all that they require.
pub fn lay_out(items: [Frozen<Item>], school: School) -> IndexPages {
  by_title = items.sorted_by(it => (titles.sort_key(it.draft.title), it.id[..]))
  var by_subject = Map<Text, List<Target>>()
  for it in by_title {
    for subject in it.draft.subjects { by_subject.get_or_insert(subject, []).push(:item(it.id)) }
  }

  var lists = IndexPages()
  for subject in in_school_order(by_subject.keys(), school) {
    lists[subject_path(subject)] = IndexPage { heading: subject, links: by_subject[subject] }
  }

  reached = reached_from_subjects(items)
  others = by_title.filter(it => not reached.has(it.id)).map(it => Target.item(it.id))
  if not others.is_empty() {
    lists[other_path] = IndexPage { heading: other_heading, links: others }
  }

  var all = IndexPages()
  all[start_path] = IndexPage {
    heading: school.name,
    links: lists.map((path, _) => Target.list(path)),
  }

  for path, page in lists { all[path] = page }

  all
}

// Those that the school's minimums name come first.
fn in_school_order(subjects: [Text], school: School) -> List<Text> {
  subjects.sorted_by(subject => {
    (school.minimums.find_where(it => it.subject == subject) else school.minimums.size, subject[..])
  })
}

// The items that have a subject, and all that those require, directly or not.
fn reached_from_subjects(items: [Frozen<Item>]) -> Set<Text> {
  by_id = Map.of(items, it => ("{it.id}", copy it))
  var reached = Set<Text>(), pending = items.filter(it => not it.draft.subjects.is_empty())
  for it in pending { reached.add(it.id) }
  while pending.pop() is some(it) {
    for id in it.draft.requires {
      if reached.add(id) { pending.push(by_id[id]) }
    }
  }

  reached
}

// Writing

// `all` has the page's fellow index pages, and `title_of` gives the title of an item by its id.
pub fn IndexPage.html(self, all: IndexPages, title_of: fn(Str) -> Text) -> Text {
  var html = pages.head(@heading)
  for link in @links {
    html.add(match link {
      :item(id) => line(pages.path_of(id), title_of(id))
      :list(path) => line(path, all[path].heading)
    })
  }

  html
}

fn line(path: Str, label: Str) -> Text { "<p><a href=\"{path}\">{pages.escaped(label)}</a></p>\n" }
