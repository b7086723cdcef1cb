// These tests break each rule in `State.rules` on purpose. The routes never do, so nothing else
// would notice if a rule were weakened or removed.

import sim
import tasks
import ./disk
import ./item { File }

const lesson = Draft { title: "Lesson", sharing: :any_school }

fn resource(body: Str, bytes: Int) -> Draft {
  Draft { ..lesson, body, file: File { source: "shelf", extension: "pdf", bytes } }
}

fn example() -> State {
  var state = State {}
  state.schools.put("gulu", School { name: "Gulu" })
  state.save_item("lesson", resource("", 100))
  add_edition(edit state, "draft")
  add_edition(edit state, "released")
  state.release_edition("released", Moment.epoch())
  state.save_item("withdrawn", lesson)
  add_edition(edit state, "recalled")
  state.share_item("withdrawn", :nobody)
  state.save_item("withdrawn", lesson)
  state
}

fn assembled(state: State, budget: Int) -> Packed {
  Packed(edition.assemble(state.library(), "gulu", [], budget))
}

fn add_edition(edit state: State, id: Str) {
  state.add_edition(id, "gulu", Moment.epoch(), assembled(state, 1_000))
}

fn is_allowed(role: Role, make_edit: fn(edit State)) -> Bool {
  before = example()
  var after = copy before, tx = saved_state.fake_tx("someone", Moment.epoch(), role.rank)
  make_edit(edit after)
  saved_state.run_rules(before, after, edit tx)
  tx.broken_rule is none
}

test "only a coordinator changes a school" {
  expect is_allowed(:coordinator, state => state.schools.put("gulu", School { name: "New" }))
  expect not is_allowed(:curator, state => state.schools.put("gulu", School { name: "New" }))
}

test "only a curator changes an item" {
  expect is_allowed(:curator, state => state.save_item("lesson", lesson))
  expect not is_allowed(:technician, state => state.save_item("lesson", lesson))
  expect is_allowed(:curator, state => state.share_item("lesson", :nobody, may_recall: true))
  expect not is_allowed(:technician, state => state.share_item("lesson", :nobody, may_recall: true))
  expect not is_allowed(:technician, state => state.remove_item("withdrawn"))
}

test "a saved revision never changes" {
  other = Frozen.of(Item("lesson", 1, Draft { ..lesson, body: "Changed" }))
  expect not is_allowed(:admin, state => state.revisions.put(1, other))
  expect not is_allowed(:admin, state => state.revisions.remove(1))
  expect not is_allowed(:admin, state => state.sharing_changes.remove(3))
}

test "only a coordinator adds or removes an edition" {
  expect is_allowed(:coordinator, state => add_edition(edit state, "new"))
  expect not is_allowed(:curator, state => add_edition(edit state, "new"))
  expect is_allowed(:coordinator, state => state.remove_edition("draft"))
  expect not is_allowed(:curator, state => state.remove_edition("draft"))
}

test "an edition keeps the contents that it was assembled with" {
  expect not is_allowed(:admin, state => state.assemblies.put("draft", assembled(state, 0)))
  expect not is_allowed(:admin, state => state.assemblies.remove("draft"))
}

test "only a coordinator releases an edition" {
  expect is_allowed(:coordinator, state => state.release_edition("draft", Moment.epoch()))
  expect not is_allowed(:curator, state => state.release_edition("draft", Moment.epoch()))
}

test "a released edition stays released, and for the same school" {
  expect not is_allowed(:admin, state => state.remove_edition("released"))
  expect not is_allowed(:admin, state => {
    _ = state.editions.update("released", it => { it.released_at = none })
  })

  expect not is_allowed(:admin, state => {
    _ = state.editions.update("released", it => { it.school = "lira" })
  })
}

test "a draft is released only against the minimums that its school has now" {
  health = [Minimum { subject: "health", items: 1 }]
  expect not is_allowed(:coordinator, state => {
    state.schools.put("gulu", School { name: "Gulu", minimums: health })
    state.release_edition("draft", Moment.epoch())
  })
}

test "a new edition keeps the minimums that it was assembled with" {
  expect not is_allowed(:coordinator, state => {
    without = Packed(Assembly { ..assembled(state, 1_000).assembly.value, minimums: none })
    state.add_edition("new", "gulu", Moment.epoch(), without)
  })
}

test "a recall is final" {
  expect example().editions.get("recalled")?.recalled_for == "withdrawn"
  expect not is_allowed(:admin, state => state.release_edition("recalled", Moment.epoch()))
  expect not is_allowed(:admin, state => {
    _ = state.editions.update("recalled", it => { it.recalled_for = none })
  })
}

test "an edition is recalled unless its school may copy all of it" {
  private = Draft { ..lesson, sharing: :schools(["lira"]) }
  expect is_allowed(:curator, state => state.save_item("lesson", private, may_recall: true))
  expect not is_allowed(:curator, state => state.remove_item("lesson"))
  expect not is_allowed(:curator, state => {
    state.revisions.insert(99, Frozen.of(Item("lesson", 99, private)))
    state.items.put("lesson", 99)
  })

  expect not is_allowed(:curator, state => {
    state.sharing_changes.insert(99, Frozen.of(SharingChange { base: 1, sharing: :nobody }))
    state.items.put("lesson", 99)
  })

  expect not is_allowed(:admin, state => {
    state.save_item("private", private)
    for_lira = Packed(edition.assemble(state.library(), "lira", [], 1_000))
    state.add_edition("new", "gulu", Moment.epoch(), for_lira)
  })
}

test "a save recalls each edition that lists its file as smaller" {
  bytes = each(99, 100, 101)
  expect is_allowed(
    :curator,
    state => state.save_item("lesson", resource("", bytes), may_recall: true),
  )
  expect (bytes <= 100) == is_allowed(:curator, state => {
    state.revisions.insert(99, Frozen.of(Item("lesson", 99, resource("", bytes))))
    state.items.put("lesson", 99)
  })
}

// The assembly's route relies on this, since the library may change while it's choosing.
test "a collection is current until one of its items is replaced, withdrawn or removed" {
  var state = State {}
  state.save_item("lesson", Draft { ..lesson, sharing: :schools(["gulu"]) })
  collection = copy assembled(state, 1_000).assembly.collection
  state.save_item("other", lesson)
  expect state.is_current(collection, "gulu") and not state.is_current(collection, "lira")

  match each(0..3) {
    0 => state.save_item("lesson", lesson)
    1 => state.share_item("lesson", :schools(["lira"]))
    else => state.remove_item("lesson")
  }

  expect not state.is_current(collection, "gulu")
}

test "recalling ahead keeps to its limit, and ends where a change of sharing would" {
  var in_steps = example(), at_once = example()
  expect in_steps.recall_ahead("lesson", :nobody, may_recall: false, limit: 1) fails WouldRecall {
    released: 1,
  }

  expect in_steps.recall_ahead("lesson", :schools(["gulu"]), may_recall: true, limit: 1) == 0
  expect in_steps.recall_ahead("lesson", :nobody, may_recall: true, limit: 1) == 1
  expect in_steps.editions_with("lesson").size == 1
  expect in_steps.recall_ahead("lesson", :nobody, may_recall: true, limit: 5) == 1

  at_once.share_item("lesson", :nobody, may_recall: true)
  expect in_steps.editions.all().to_list() == at_once.editions.all().to_list()
}

// What's sent

// Whether an edition's contents list and its page are sent, if it was chosen from another library.
// No route stores such an edition.
fn is_sent(chosen_from: Draft, stored: Draft) -> (Bool, Bool) {
  var theirs = State {}, ours = State {}
  theirs.save_item("a", chosen_from)
  ours.save_item("a", stored)
  ours.add_edition("first", "gulu", Moment.epoch(), assembled(theirs, 1_000))
  (
    tasks.isolated(() => disk.contents(ours, :admin, "first").total_bytes > 0) catch _ { false },
    tasks.isolated(() => disk.page(ours, :admin, "first", "item-a.html").size > 0) catch _ {
      false
    },
  )
}

test "a page or a file that's larger than was counted is never sent" {
  sim.allow_panics(2)
  counted = resource("Short", 100)
  expect is_sent(counted, counted) == (true, true)
  expect is_sent(counted, resource("Short", 101)) == (false, true)
  expect is_sent(counted, resource("Longer", 100)) == (true, false)
}
