// Whether the server has the memory for another edition.

import error
import json
import serving
import tasks
import server/http { Response }
import ./item { Item, Library }

// Past this much of the memory, the store refuses saves, and a request may use very little.
const store_percent = 75

// Editions stop short of that, which leaves room to sign in and to recall them all.
const editions_percent = 66

// Whether editions have had their share of the memory, or haven't left a request these bytes.
pub fn is_full(request_bytes: Int = 0) -> Bool {
  serving.lasts_past(editions_percent, 0)
    or serving.lasts_past(store_percent, request_bytes.ceil_div(4096))
}

// Sending a contents list was measured to take up to this many times its size.
const listing_factor = 5

// The memory to leave for sending the contents list of any edition of this library.
pub fn listing_bytes(library: Library) -> Int {
  listing_factor * library.values().sum(it => listed_size(it.saved))
}

// About the most JSON that an item adds to a contents list. Each subject may have an index page.
fn listed_size(it: Item) -> Int {
  texts = json.quote(it.draft.title).size + json.quote(it.draft.file?.source else "").size
  150 + 3 * it.id.size + texts + it.draft.subjects.sum(subject => 40 + 2 * subject.size)
}

pub fn refusal() -> error.Error {
  error.with_client_message(error.new(507, code: "memory"), "there's no room for another edition")
}

// A write that runs out of memory usually gets 500, as if it might have been saved. This sends 507
// for one that can't have been.
pub fn refusing_if_short(write: concurrent fn() -> Response fails error.Error) -> Response {
  tasks.isolated(write) catch tasks.StopReport(report) {
    if report.had_side_effect {
      fail error.other("it was stopped by {report}").as_partly_done()
    }

    fail match report.reason {
      :memory => refusal()
      :canceled | :shutdown => error.stopped("it was stopped before it saved anything")
      :panic | :cpu => error.other("it was stopped by {report}")
    }
  }
}
