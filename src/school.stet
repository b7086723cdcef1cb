// A school, and what it asks of its editions.

import json { Json }
import ./names { Slug, Title }

pub type ItemCount = Int where 1 <= it <= 10_000

// An edition should have at least this many items on this subject.
pub data Minimum is Json { subject: Slug, items: ItemCount }

// The most important minimum comes first.
pub type Minimums = List<Minimum>
  where it.size <= 50 and not names.has_repeats(it.map(minimum => minimum.subject)),
    "must name at most 50 subjects, each once"

pub data School is Json { name: Title, minimums: Minimums = [] }
