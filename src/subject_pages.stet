// The room that the subjects' lists take, in the terms that the chooser works in.
//
// A subject's page is like an attachment: the items that carry the subject all need it, and it's
// paid for once. So is its link on the start page. Each item pays for its own lines.

import ./index
import ./item { Item }

// What an item adds to the lists.
pub data Needs {
  // Its lines, and the pages of the subjects that no other item carries.
  bytes: Size = 0,

  // The positions of its other subjects' pages, which are numbered on from the items.
  pages: List<Int> = [],
}

// `shared` has the size of each page that several items need. A library has at most 50,000 of
// those, so they and its items can be numbered in a u16.
pub data SubjectPages { needs: List<Needs>, shared: List<Size> = [] }

// For an edition with no start page.
pub fn SubjectPages.left_out(items: [Frozen<Item>]) -> SubjectPages {
  SubjectPages { needs: List.filled(items.size, Needs {}) }
}

pub fn SubjectPages.new(items: [Frozen<Item>]) -> SubjectPages {
  var carriers = Map<Text, List<Int>>()
  for at, it in items {
    for subject in it.draft.subjects { carriers.get_or_insert(subject, []).push(at) }
  }

  var needs = items.map(it => Needs { bytes: it.draft.subjects.size * index.line_size(it) })
  var shared = List<Size>()
  for subject, positions in carriers {
    if positions is [only] {
      needs[only].bytes += index.subject_page_size(subject)
    } else {
      for at in positions { needs[at].pages.push(items.size + shared.size) }
      shared.push(index.subject_page_size(subject))
    }
  }

  SubjectPages { needs, shared }
}
