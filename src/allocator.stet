// Chooses a range of the parent's ids, which a namespace can have as both of its maps.
must only panic explicitly

import ./id_map { IdMap, Line, reserved_id }
import ./id_set { IdSet, Span }

// A host asks for `length` ids in a row, from among the parent's ids in `pool`.
pub data Wish { length: Int, pool: Span } where length >= 1

// Returns none if a number is out of range.
pub fn Wish.from_numbers(length: Int, pool_start: Int, pool_length: Int) -> Wish? {
  claim (result is none)
    == (length < 1 or pool_length < 1 or pool_start < 0 or pool_start + pool_length > 1 << 32)
  claim if result is some(wish) {
    wish.length == length
      and wish.pool.start == pool_start
      and wish.pool.end == pool_start + pool_length
  }

  if length < 1 or pool_length < 1 or pool_start < 0 { return none }
  if pool_start > id_map.id_count - pool_length { return none }
  Wish { length, pool: Span { start: pool_start, end: pool_start + pool_length } }
}

// Whether this line is what was asked for, whoever else has its ids.
pub fn Wish.is_met_by(self, line: Line) -> Bool {
  claim result == @asks_for(line)

  line.inside == 0 and line.length == @length and @pool.start <= line.outside <= @pool.end - @length
}

// Returns the lowest line that meets the wish, that both of the parent's maps allow, and that has
// no id that's taken.
pub fn lowest_free_line(wish: Wish, parent_uids: IdMap, parent_gids: IdMap, taken: IdSet) -> Line? {
  claim if result is some(line) { is_free(line, wish, parent_uids, parent_gids, taken) }
  claim every other: Line {
    if is_free(other, wish, parent_uids, parent_gids, taken) {
      result is some(line) and line.outside <= other.outside
    }
  }

  var lowest: Int? = none

  // A range has to lie within one line of each map. No two pairs of lines have an id in common, so
  // the searches together pass over `taken` once.
  for uids_at, uids in parent_uids.lines {
    for gids_at, gids in parent_gids.lines {
      invariant every other: Line {
        if is_free(other, wish, parent_uids, parent_gids, taken)
            and (lies_in_any(other, parent_uids.lines[..uids_at])
              or (lies_in(other, uids) and lies_in_any(other, parent_gids.lines[..gids_at]))) {
          lowest is some(best) and best <= other.outside
        }
      }

      start = max(wish.pool.start, max(uids.inside, gids.inside))
      lines_end = min(uids.inside + uids.length, gids.inside + gids.length)
      end = min(wish.pool.end, min(lines_end, reserved_id))
      if start >= end { continue }

      found = taken.first_gap(Span { start, end }, wish.length) else continue
      lowest = min(found, lowest else found)
    }
  }

  Line { inside: 0, outside: try lowest, length: wish.length }
}

// ## For claims

pub spec fn Wish.asks_for(self, line: Line) -> Bool {
  line.inside == 0
    and line.length == @length
    and line.outside >= @pool.start
    and line.outside + line.length <= @pool.end
}

pub spec fn is_free(line: Line, wish: Wish, uids: IdMap, gids: IdMap, taken: IdSet) -> Bool {
  wish.asks_for(line)
    and id_map.is_allowed([line], uids)
    and id_map.is_allowed([line], gids)
    and taken.has_none_of(line.outside, line.outside + line.length)
}

spec fn lies_in(line: Line, outer: Line) -> Bool {
  outer.inside <= line.outside and line.outside + line.length <= outer.inside + outer.length
}

spec fn lies_in_any(line: Line, outers: [Line]) -> Bool {
  any outer in outers { lies_in(line, outer) }
}
