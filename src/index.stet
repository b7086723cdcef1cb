// An edition's index pages: its start page, and the lists of items that the start page leads to.
//
// An edition stores each page's links in order, and the HTML is written when it's fetched. So the
// HTML that's written here can't be changed without altering released editions.

import ./item { Item, Library }
import ./pages
import ./school { Minimum }
import ./titles

pub const start_path = "index.html"
const other_path = "other.html"
const other_heading = "Other material"

fn subject_path(subject: Str) -> Text { "subject-{subject}.html" }

// A link leads to the item with this id, or to the index page at this path.
pub type Target = item(Text) | list(Text)

pub data IndexPage { heading: Text, links: List<Target>, bytes: Size }

// Each page by its path. The start page is first, and the rest are in the order of its links.
pub type IndexPages = Map<Text, IndexPage>

// Each link leads to one of these items, or to another of the index pages.
pub spec fn are_live(all: IndexPages, ids: Set<Text>) -> Bool {
  every _, page in all {
    every link in page.links {
      match link {
        :item(id) => ids.has(id)
        :list(path) => all.has(path)
      }
    }
  }
}

// Whoever has opened each item that's two links from the start page, and each attachment of an item
// that they opened, has seen them all.
pub spec fn lead_to_all(all: IndexPages, library: Library, ids: Set<Text>) -> Bool {
  every seen: Set<Text> {
    if has_attachments(seen, library)
        and every id in ids { seen.has(id) or not leads_to(all, id) } {
      every id in ids { seen.has(id) }
    }
  }
}

pub spec fn leads_to(all: IndexPages, id: Text) -> Bool {
  all.get(start_path) is some(start) and any link in start.links {
    link is :list(path) and all.get(path) is some(list) and list.links.has(:item(id))
  }
}

pub spec fn has_attachments(seen: Set<Text>, library: Library) -> Bool {
  every id in seen {
    if library.get(id) is some(it) {
      every required in it.saved.draft.requires { seen.has(required) }
    }
  }
}

// The index pages for these items of the library.
pub fn lay_out(
  library: Library,
  ids: Set<Text>,
  school_name: Str,
  minimums: [Minimum],
) -> IndexPages {
  claim result.has(start_path)
  claim every path, _ in result { pages.id_in(path) is none }
  claim are_live(result, ids)
  claim lead_to_all(result, library, ids)

  lists = lists_of(library, ids, minimums)
  var all = IndexPages()
  all[start_path] =
    measured(school_name, lists.keys().map(path => Target.list(path)), lists, library)
  spec start = all[start_path]
  for path, page in lists {
    invariant every key: Text {
      all.get(key)
        == if key == start_path {
          some(start)
        } else if _rest.has(key) {
          none
        } else {
          lists.get(key)
        }
    }

    all[path] = page
  }

  prove every path, page in lists {
    start.links.has(:list(path))
      and every id in ids { leads_to(all, id) or not page.links.has(:item(id)) }
  }

  all
}

// All the index pages but the start page.
fn lists_of(library: Library, ids: Set<Text>, minimums: [Minimum]) -> IndexPages {
  claim every path, _ in result { path != start_path and pages.id_in(path) is none }
  claim every _, page in result {
    every link in page.links { link is :item(id) and ids.has(id) }
  }

  claim every id in ids {
    if has_subject(library, id) or not reached_from_subjects(library, ids).has(id) {
      any _, page in result { page.links.has(:item(id)) }
    }
  }

  by_title = ids.keys().sorted_by(id => (titles.sort_key(library[id].saved.draft.title), id[..]))
  by_subject = links_by_subject(library, by_title)
  var lists = IndexPages()
  subjects = in_school_order(by_subject.keys(), minimums)
  for at, subject in subjects {
    invariant every earlier in subjects[..at] {
      lists.get(subject_path(earlier)) is some(page) and page.links == by_subject[earlier]
    }

    lists[subject_path(subject)] = measured(subject, by_subject[subject], lists, library)
  }

  reached = reached_from_subjects(library, ids)
  others = by_title.filter(id => not reached.has(id)).map(id => Target.item(id))
  if not others.is_empty() {
    lists[other_path] = measured(other_heading, others, lists, library)
  }

  prove every subject, links in by_subject {
    lists.get(subject_path(subject)) is some(page) and page.links == links
  }

  prove every id in ids {
    if has_subject(library, id) {
      lists.get(subject_path(library[id].saved.draft.subjects[0])) is some(page)
        and page.links.has(:item(id))
    }
  }

  prove every id in ids {
    reached.has(id) or (lists.get(other_path) is some(page) and page.links.has(:item(id)))
  }

  lists
}

fn links_by_subject(library: Library, ids: [Text]) -> Map<Text, List<Target>> {
  claim every _, links in result {
    every link in links { link is :item(id) and ids.has(id) }
  }

  claim every id in ids {
    every subject in library[id].saved.draft.subjects {
      result.get(subject) is some(links) and links.has(:item(id))
    }
  }

  var by_subject = Map<Text, List<Target>>()
  for id in ids {
    for subject in library[id].saved.draft.subjects {
      by_subject.get_or_insert(subject, []).push(:item(id))
    }
  }

  by_subject
}

fn measured(heading: Str, links: [Target], lists: IndexPages, library: Library) -> IndexPage {
  claim result.links == links

  bytes = html(heading, links, lists, id => library[id].saved.draft.title).size
  IndexPage { heading, links: copy links, bytes }
}

// Those that the school's minimums name come first.
fn in_school_order(subjects: [Text], minimums: [Minimum]) -> List<Text> {
  subjects.sorted_by(subject => {
    (minimums.find_where(it => it.subject == subject) else minimums.size, subject[..])
  })
}

fn has_subject(library: Library, id: Str) -> Bool {
  library.get(id) is some(it) and not it.saved.draft.subjects.is_empty()
}

// Whoever has opened each of `ids` that has a subject, and every attachment, has seen these.
spec fn are_reached(reached: Set<Text>, library: Library, ids: Set<Text>) -> Bool {
  every seen: Set<Text> {
    if has_attachments(seen, library)
        and every id in ids { seen.has(id) or not has_subject(library, id) } {
      every id in reached { seen.has(id) }
    }
  }
}

// Those of the items that have a subject, and all that they require, directly or not.
fn reached_from_subjects(library: Library, ids: Set<Text>) -> Set<Text> {
  claim are_reached(result, library, ids)

  var pending = ids.keys().filter(id => has_subject(library, id)), reached = Set.of(pending)
  while pending.pop() is some(id) {
    invariant every waiting in pending { reached.has(waiting) }
    invariant are_reached(reached, library, ids)

    for required in library[id].saved.draft.requires {
      invariant reached.has(id) and every waiting in pending { reached.has(waiting) }
      invariant are_reached(reached, library, ids)

      if reached.add(required) { pending.push(required) }
    }
  }

  reached
}

// Writing

// `lists` has the index pages that it links to, and `title_of` gives the title of an item by its
// id.
pub fn html(heading: Str, links: [Target], lists: IndexPages, title_of: fn(Str) -> Text) -> Text {
  var page = pages.head(heading)
  for link in links {
    page.add(match link {
      :item(id) => line(pages.path_of(id), title_of(id))
      :list(path) => line(path, lists[path].heading)
    })
  }

  page
}

fn line(path: Str, label: Str) -> Text { "<p><a href=\"{path}\">{pages.escaped(label)}</a></p>\n" }

// Sizes, for choosing

// The size of a start page that has no links.
pub fn start_page_size(school_name: Str) -> Size { pages.head(school_name).size }

// The room that a subject's page takes apart from its lines, with its link on the start page.
pub fn subject_page_size(subject: Str) -> Size { list_size(subject_path(subject), subject) }

// The same for Other material.
pub const other_page_size = list_size(other_path, other_heading)

fn list_size(path: Str, heading: Str) -> Size {
  pages.head(heading).size + line(path, heading).size
}

// The room that an item takes on each list that has it.
pub fn line_size(it: Item) -> Size { line(pages.path_of(it.id), it.draft.title).size }
