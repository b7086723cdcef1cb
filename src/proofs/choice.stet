// Why the ids of some whole lessons pass `Collection.new`'s check.
part of choice

import ../candidates { Candidates, are_from, is_whole }
import ../collection { is_usable, room_taken }
import ../selection { bytes_at }

proof fn whole_lessons_are_sound(
  library: Library,
  school_id: Str,
  all: Candidates,
  parts: [u16],
  ids: Set<Text>,
) {
  require are_from(all, library, school_id), is_whole(all, parts)
  require every part in parts { ids.has(all[part].item.id) }
  require every id in ids {
    any part in parts { all[part].item.id == id }
  }

  claim every id in ids { is_usable(library, ids, school_id, id) }
  claim ids.keys().sum(id => room_taken(library, ids, id)) <= parts.sum(part => bytes_at(all, part))

  counted_once(
    ids.keys(),
    parts,
    part => all.get(part)?.item.id else "",
    id => room_taken(library, ids, id),
    part => bytes_at(all, part),
  )
}

// If each of some distinct ids has a part that's at least as large, so is the parts' total.
proof fn counted_once(
  ids: [Text],
  parts: [u16],
  id_of: fn(u16) -> Text,
  size: fn(Text) -> Int,
  bound: fn(u16) -> Int,
) {
  require ids.all_distinct(id => id)
  require every id in ids {
    any part in parts { id_of(part) == id and size(id) <= bound(part) }
  }

  require every part in parts { bound(part) >= 0 }
  claim ids.sum(size) <= parts.sum(bound)
  decreases ids.size

  if ids.last() is some(last)
      and parts.find_where(part => id_of(part) == last and size(last) <= bound(part)) is some(at) {
    counted_once(ids[..ids.size - 1], parts.without(at), id_of, size, bound)
  }
}
