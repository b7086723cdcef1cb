import ./item { Item }
import ./samples { library_of, room_for, sample }

// The ids that are chosen for the school "gulu", in alphabetical order.
fn chosen(items: [Item], budget: Int) -> Text {
  choose(library_of(items), "gulu", budget).keys().sorted().join(" ")
}

// Priority, attachments and permissions

expect chosen([], 0) == ""

test "material is added by priority, then by id, skipping what doesn't fit" {
  items = [sample("d", 1), sample("c", 1), sample("b", 5, priority: 8), sample("a", 6, priority: 9)]
  expect chosen(items, room_for(7)) == "a c"
  expect chosen(items, room_for(11)) == "a b"
}

test "a budget is used to its last byte" {
  it = sample("a", 1)
  expect chosen([it], it.bytes()) == "a"
  expect chosen([it], it.bytes() - 1) == ""
}

test "a shared attachment is counted once" {
  items = [
    sample("a", 1, priority: 9, requires: ["atlas"]),
    sample("b", 1, priority: 9, requires: ["atlas"]),
    sample("atlas", 10),
  ]

  expect chosen(items, room_for(12)) == "a atlas b"
}

test "a lesson comes whole or not at all, even if its parts require each other" {
  items = [
    sample("a", 1, requires: ["a", "b"]),
    sample("b", 1, requires: ["c"]),
    sample("c", 1, requires: ["b"]),
  ]

  expect chosen(items, room_for(3)) == "a b c"
  expect chosen(items, room_for(2)) == "b c"
  expect chosen(items, room_for(1)) == ""
}

test "an item stays out if it, or anything it requires, is missing or not permitted" {
  items = [
    sample("ours", 1, sharing: :schools(["lira", "gulu"])),
    sample("theirs", 1, sharing: :schools(["lira"])),
    sample("private", 1, sharing: :nobody),
    sample("near", 1, requires: ["ours", "private"]),
    sample("far", 1, requires: ["near"]),
    sample("broken", 1, requires: ["missing"]),
  ]

  expect chosen(items, room_for(99)) == "ours"
}
