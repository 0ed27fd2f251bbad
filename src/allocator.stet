// Chooses a range of the parent's ids, which a namespace can have as both of its maps.
must only panic explicitly

import ./id_map { IdMap, Line, reserved_id }
import ./id_set { IdSet, Span }

// A host asks for `length` ids in a row, from among the parent's ids in `pool`.
pub data Wish { length: Int, pool: Span } where length >= 1

// Returns none if a number is out of range.
pub fn Wish.from_numbers(length: Int, pool_start: Int, pool_length: Int) -> Wish? {
  claim (result is none)
    == (length < 1 or pool_length < 1 or pool_start < 0 or pool_start + pool_length > 1 << 32)
  claim if result is some(wish) {
    wish.length == length
      and wish.pool.start == pool_start
      and wish.pool.end == pool_start + pool_length
  }

  if length < 1 or pool_length < 1 or pool_start < 0 { return none }
  if pool_start > id_map.id_count - pool_length { return none }
  Wish { length, pool: Span { start: pool_start, end: pool_start + pool_length } }
}

// Whether this line is what was asked for, whoever else has its ids.
pub fn Wish.is_met_by(self, line: Line) -> Bool {
  line.inside == 0 and line.length == @length and @pool.start <= line.outside <= @pool.end - @length
}

// Returns the lowest line that meets the wish, that both of the parent's maps allow, and that has
// no id that's taken.
pub fn lowest_free_line(wish: Wish, parent_uids: IdMap, parent_gids: IdMap, taken: IdSet) -> Line? {
  var lowest: Int? = none

  // A range has to lie within one line of each map. No two pairs of lines have an id in common, so
  // the searches together pass over `taken` once.
  for uids in parent_uids.lines {
    for gids in parent_gids.lines {
      start = max(wish.pool.start, max(uids.inside, gids.inside))
      lines_end = min(uids.inside + uids.length, gids.inside + gids.length)
      end = min(wish.pool.end, min(lines_end, reserved_id))
      if start >= end { continue }

      found = taken.first_gap(Span { start, end }, wish.length) else continue
      lowest = min(found, lowest else found)
    }
  }

  Line { inside: 0, outside: try lowest, length: wish.length }
}
