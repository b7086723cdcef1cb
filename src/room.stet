// Whether the server has the memory for another edition.

import error
import serving
import tasks
import server/http { Response }

// The store takes saves up to 75%, and just past that a request may use very little. Editions stop
// short of it, which leaves room to sign in, to write out a contents list and to recall them all.
const max_percent_used = 66

pub fn is_full() -> Bool { serving.lasts_past(max_percent_used, 0) }

pub fn refusal() -> error.Error {
  error.with_client_message(error.new(507, code: "memory"), "there's no room for another edition")
}

// A write that runs out of memory usually gets 500, as if it might have been saved. This sends 507
// for one that can't have been.
pub fn refusing_if_short(write: concurrent fn() -> Response fails error.Error) -> Response {
  tasks.isolated(write) catch tasks.StopReport(report) {
    if report.had_side_effect {
      fail error.other("it was stopped by {report}").as_partly_done()
    }

    fail match report.reason {
      :memory => refusal()
      :canceled | :shutdown => error.stopped("it was stopped before it saved anything")
      :panic | :cpu => error.other("it was stopped by {report}")
    }
  }
}
