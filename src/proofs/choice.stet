// Why the ids of some whole lessons pass `Collection.new`'s check.
part of choice

import ../candidates { Candidates, anchors_to, are_from, are_linked, is_whole }
import ../collection { is_usable, room_taken }
import ../selection { total_of }
import ../names { Slug }
import ../pages

proof fn whole_lessons_are_sound(
  library: Library,
  school_id: Str,
  all: Candidates,
  parts: [u16],
  ids: Set<Text>,
) {
  require are_from(all, library, school_id), are_linked(all), is_whole(all, parts)
  require every part in parts { all[part].item is none or ids.has(id_at(all, part)) }
  require every id in ids {
    any part in parts { all[part].item is not none and id_at(all, part) == id }
  }

  claim every id in ids { is_usable(library, ids, school_id, id) }
  claim ids.keys().sum(id => room_taken(library, ids, id)) <= total_of(all, parts)

  counted_once(
    ids.keys(),
    parts,
    part => id_at(all, part),
    id => room_taken(library, ids, id),
    part => room_taken(library, ids, id_at(all, part)),
  )

  prove every part in parts {
    room_taken(library, ids, id_at(all, part)) <= linked_size(all, parts, part)
  } by {
    part_is_paid(library, school_id, all, parts, ids, part)
  }

  links_are_paid_once(all, parts)
}

// A subject's page has an id that no item can have.
spec fn id_at(all: Candidates, part: u16) -> Text { all.get(part)?.item?.id else "" }

spec fn link_between(all: Candidates, from: u16, to: u16) -> Int {
  if all.get(from) is some(one) and all.get(to) is some(other) {
    one.bytes_linking(other)
  } else {
    0
  }
}

// A part's size, with its own links to the others.
spec fn linked_size(all: Candidates, parts: [u16], part: u16) -> Int {
  (all.get(part)?.bytes else 0) + parts.sum(other => link_between(all, part, other))
}

proof fn part_is_paid(
  library: Library,
  school_id: Str,
  all: Candidates,
  parts: [u16],
  ids: Set<Text>,
  part: u16,
) {
  require are_from(all, library, school_id), part < all.size
  require every other in parts { other < all.size }
  require every id in ids {
    any other in parts { all[other].item is not none and id_at(all, other) == id }
  }

  claim room_taken(library, ids, id_at(all, part)) <= linked_size(all, parts, part)

  if all[part].item is some(it) {
    anchors_are_paid(all, parts, ids, it.optional_links())
    prove every other in parts {
      link_between(all, part, other) == anchors_to(it.optional_links(), id_at(all, other))
    }
  } else {
    prove not library.has("")
  }
}

// Each link that works leads to one of the parts.
proof fn anchors_are_paid(all: Candidates, parts: [u16], ids: Set<Text>, targets: [Slug]) {
  require every part in parts { part < all.size }
  require every id in ids {
    any part in parts { all[part].item is not none and id_at(all, part) == id }
  }

  claim targets.sum(target => pages.anchor_size(target))
      - targets.sum(target => if ids.has(target) { 0 } else { pages.anchor_size(target) })
    <= parts.sum(part => anchors_to(targets, id_at(all, part)))
  decreases targets.size

  if targets.last() is some(last) {
    rest = targets[..targets.size - 1]
    anchors_are_paid(all, parts, ids, rest)
    prove parts.sum(part => anchors_to(targets, id_at(all, part)))
      == parts.sum(part => anchors_to(rest, id_at(all, part)))
        + parts.sum(part => if id_at(all, part) == last { pages.anchor_size(last) } else { 0 })
  }
}

// The total is the same whether a link is paid for by its page, or by whichever end came later.
proof fn links_are_paid_once(all: Candidates, parts: [u16]) {
  require are_linked(all), every part in parts { part < all.size }
  claim parts.sum(part => linked_size(all, parts, part)) == total_of(all, parts)
  decreases parts.size

  if parts.last() is some(last) {
    rest = parts[..parts.size - 1]
    links_are_paid_once(all, rest)
    prove link_between(all, last, last) == 0
    prove every part in parts {
      linked_size(all, parts, part) == linked_size(all, rest, part) + link_between(all, part, last)
    }

    prove rest.sum(part => selection.bytes_between(all, part, last))
      == rest.sum(part => link_between(all, part, last))
        + rest.sum(part => link_between(all, last, part))
  }
}

// If each of some distinct ids has a part that's at least as large, so is the parts' total.
proof fn counted_once(
  ids: [Text],
  parts: [u16],
  id_of: fn(u16) -> Text,
  size: fn(Text) -> Int,
  bound: fn(u16) -> Int,
) {
  require ids.all_distinct(id => id)
  require every id in ids {
    any part in parts { id_of(part) == id and size(id) <= bound(part) }
  }

  require every part in parts { bound(part) >= 0 }
  claim ids.sum(size) <= parts.sum(bound)
  decreases ids.size

  if ids.last() is some(last)
      and parts.find_where(part => id_of(part) == last and size(last) <= bound(part)) is some(at) {
    counted_once(ids[..ids.size - 1], parts.without(at), id_of, size, bound)
  }
}
