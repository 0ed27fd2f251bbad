// The judge: whether a proposed uid_map or gid_map is allowed under its parent's.
must only panic explicitly

import json { Json }
import server/store

const max_lines = 340
const id_count = 4_294_967_296  // 2^32

// Maps `length` ids of a namespace, from `inside` on, to its parent's ids from `outside` on. A
// proposed line may hold any numbers, so that the judge can say what's wrong with them.
pub data Line is Json { inside: Int, outside: Int, length: Int }

pub type Side = inside | outside

// A map that was accepted. Only this module can make one.
pub type IdMap { pub readonly lines: List<Line> }
pub IdMap is store.Row
pub IdMap is Equal

// What's wrong with one line.
pub type Fault =
  | no_length
  | negative_start(Side)
  | past_last_id(Side)
  | overlap(Side, Size)  // with the earlier line at this index
  | not_in_parent(Int)   // the first outside id that the parent doesn't have

pub type Rejection = no_lines | too_many_lines | bad_line(Size, Fault)  // by index

pub type Verdict = accepted(IdMap) | rejected(Rejection)

// The map of a host's initial namespace, which has every id.
pub fn every_id() -> IdMap {
  IdMap { lines: [Line { inside: 0, outside: 0, length: id_count }] }
}

pub fn judge(lines: [Line], parent: IdMap) -> Verdict {
  if lines.is_empty() { return :rejected(:no_lines) }
  if lines.size > max_lines { return :rejected(:too_many_lines) }

  for at, line in lines {
    if find_fault(line, lines[..at], parent) is some(fault) {
      return :rejected(:bad_line(at, fault))
    }
  }

  :accepted(IdMap { lines })
}

fn find_fault(line: Line, earlier: [Line], parent: IdMap) -> Fault? {
  if line.length < 1 { return :no_length }
  if line.inside < 0 { return :negative_start(:inside) }
  if line.outside < 0 { return :negative_start(:outside) }
  if line.inside > id_count - line.length { return :past_last_id(:inside) }
  if line.outside > id_count - line.length { return :past_last_id(:outside) }

  // A map is short enough to compare every pair, which keeps the lines in the order they were sent.
  for at, other in earlier {
    if overlap(line.inside, line.length, other.inside, other.length) {
      return :overlap(:inside, at)
    }

    if overlap(line.outside, line.length, other.outside, other.length) {
      return :overlap(:outside, at)
    }
  }

  :not_in_parent(try parent.first_missing_id(line.outside, line.outside + line.length))
}

fn overlap(start: Int, length: Int, other_start: Int, other_length: Int) -> Bool {
  start < other_start + other_length and other_start < start + length
}

// Returns the first id in `start..end` that the namespace with this map doesn't have. The range may
// span several lines, in any order.
fn IdMap.first_missing_id(self, start: Int, end: Int) -> Int? {
  var id = start
  while id < end {
    line = @lines.first_where(it => it.inside <= id < it.inside + it.length) else return id
    id = line.inside + line.length
  }

  none
}
