// Random libraries that are small enough for the model to try every subset.

import random
import /src/item { Draft, Item }
import /src/names { Slug }
import /src/samples { sample }

pub const subjects: List<Slug> = ["art", "health", "maths"]

// Any priority may be drawn, and ties are common.
pub fn random_priority(edit rng: random.Rng) -> Int {
  if rng.chance(0.5) { 50 * rng.below(3) } else { rng.below(101) }
}

// Id 9 may be required, but is never in the library.
pub fn random_items(edit rng: random.Rng) -> List<Item> {
  List.filled_by(
    rng.below(10),
    id => sample(
      "{id}",
      rng.below(9),
      priority: random_priority(edit rng),
      subjects: subjects.filter(_ => rng.below(5) < 2),
      requires: List.filled_by<Slug>(10, other => "{other}").filter(_ => rng.below(10) == 0),
      sharing: if rng.below(12) == 0 { :nobody } else { :any_school },
    ),
  )
}

// Three textbooks, and six lessons that may each require any of them, or an earlier lesson.
pub fn random_shelf(edit rng: random.Rng) -> List<Item> {
  List.filled_by(
    9,
    id => sample(
      "{id}",
      if id < 3 { 3 + rng.below(7) } else { rng.below(2) * rng.below(5) },
      priority: random_priority(edit rng),
      subjects: subjects.filter(_ => rng.chance(if id < 3 { 0.1 } else { 0.5 })),
      requires: List
        .filled_by(id, other => other)
        .filter(other => rng.chance(if other < 3 { 0.3 } else { 0.1 }))
        .map(other => "{other}"),
    ),
  )
}

// Short articles, whose links take much of their room. Id 8 is never in the library.
pub fn random_articles(edit rng: random.Rng) -> List<Item> {
  List.filled_by(
    8,
    id => sample(
      "{id}",
      0,
      priority: random_priority(edit rng),
      subjects: subjects.filter(_ => rng.chance(0.5)),
      requires: List.filled_by<Slug>(8, other => "{other}").filter(_ => rng.chance(0.08)),
      sharing: if rng.chance(0.05) { :nobody } else { :any_school },
      body: "x".repeat(rng.below(40)) + random_links(edit rng, rng.below(9)),
    ),
  )
}

pub fn random_links(edit rng: random.Rng, count: Int) -> Text {
  List.filled_by(count, _ => "[[{rng.below(9)}]]").join("")
}

// Short articles with many attachments, whose titles may be far longer or shorter than their ids.
pub fn random_titled(edit rng: random.Rng) -> List<Item> {
  ids = List.filled_by<Slug>(8, at => "{at}" + "x".repeat(rng.below(64)))
  ids.map(id => Item(id, 1, Draft {
    title: "T" + "&".repeat(rng.below(2) * rng.below(30)),
    sharing: :any_school,
    body: "[[{ids[rng.below(8)]}]]".repeat(rng.below(3)),
    subjects: subjects.filter(_ => rng.chance(0.5)),
    priority: random_priority(edit rng),
    requires: ids.filter(_ => rng.chance(0.15)),
  }))
}

// Short articles, for which the index pages take much of the room. Half have no subject, and some
// of those have a line that's larger than a whole lesson.
pub fn random_listed(edit rng: random.Rng) -> List<Item> {
  (tangle, spread) = (0.05 + 0.15 * rng.float(), 0.2 + 0.3 * rng.float())
  List.filled_by(8, id => {
    own = if rng.chance(0.4) {
      []
    } else {
      (subjects + ["p5", "p6"]).filter(_ => rng.chance(spread))
    }

    Item("{id}", 1, Draft {
      title: "T" + "&".repeat(
        if own.is_empty() and rng.chance(0.6) { rng.below(150) } else { rng.below(3) }
      ),
      sharing: if rng.chance(0.03) { :nobody } else { :any_school },
      body: random_links(edit rng, rng.below(2) * rng.below(5)),
      subjects: own,
      priority: random_priority(edit rng),
      requires: List.filled_by<Slug>(8, other => "{other}").filter(_ => rng.chance(tangle)),
    })
  })
}
