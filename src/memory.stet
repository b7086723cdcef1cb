// Whether the server has the memory for another edition.

import error
import json
import serving
import tasks
import server/http { Response }
import ./item { Item, Library }

// Past this much of the memory, the store refuses saves, and a request may use very little.
const store_percent = 75

// Editions stop short of that, which leaves enough to sign in and to recall them all.
const editions_percent = 66

// `serving.lasts_past` counts memory in pages of this size.
const page_bytes = 4096

// Whether what's in use is within the share of the memory that editions may fill.
pub fn admits_editions() -> Bool { not serving.lasts_past(editions_percent, 0) }

// Whether a request could use this many bytes more, and leave the store short of full.
pub fn can_spare(bytes: Int) -> Bool {
  not serving.lasts_past(store_percent, bytes.ceil_div(page_bytes))
}

// Sending a contents list was measured to take up to this many times its size.
const listing_factor = 5

// The memory to leave for sending the contents list of any edition of this library.
pub fn listing_bytes(library: Library) -> Int {
  listing_factor * library.values().sum(it => listed_size(it.saved))
}

// About the most JSON that an item adds to a contents list. Each subject may have an index page.
fn listed_size(it: Item) -> Int {
  texts = json.quote(it.draft.title).size + json.quote(it.draft.file?.source else "").size
  150 + 3 * it.id.size + texts + it.draft.subjects.sum(subject => 40 + 2 * subject.size)
}

pub fn refusal() -> error.Error {
  error.with_client_message(error.new(507, code: "memory"), "there's no room for another edition")
}

// A write that runs out of memory usually gets 500, as if it might have been saved. This sends 507
// for one that can't have been.
pub fn refusing_if_short(write: concurrent fn() -> Response fails error.Error) -> Response {
  tasks.isolated(write) catch tasks.StopReport(report) {
    if report.had_side_effect {
      fail error.other("it was stopped by {report}").as_partly_done()
    }

    fail match report.reason {
      :memory => refusal()
      :canceled | :shutdown => error.stopped("it was stopped before it saved anything")
      :panic | :cpu => error.other("it was stopped by {report}")
    }
  }
}
