// The judge: whether a proposed uid_map or gid_map is allowed under its parent's.
must only panic explicitly

import json { Json }
import server/store
import ./id_set { Span, covers }

pub const max_lines = 340
pub const max_text_size = 4_095        // Linux takes less than a page, which is at least 4 KiB.
pub const id_count = 4_294_967_296     // 2^32
pub const reserved_id = 4_294_967_295  // To Linux, this is -1, which means no id.

// Maps `length` ids of a namespace, from `inside` on, to its parent's ids from `outside` on. A
// proposed line may hold any numbers, so that the judge can say what's wrong with them.
pub data Line is Json { inside: Int, outside: Int, length: Int }

// The bytes that this line takes when a host writes it.
fn Line.text_size(self) -> Size {
  claim result == written_size(self)
  claim result <= 63  // An Int takes up to 20.

  "{@inside} {@outside} {@length}\n".size
}

pub fn Line.outside_span(self) -> Span {
  require @length >= 1 and 0 <= @outside <= id_count - @length

  Span { start: @outside, end: @outside + @length }
}

pub type Side = inside | outside

// A map that was accepted. Only this module can make one.
pub type IdMap { pub readonly lines: List<Line> }
  claim 1 <= @lines.size <= 340
  claim every line in @lines { is_in_range(line) }
  // allow(slow-guard): there are at most 340 lines, and only the store reads this type.
  claim every at in 0..@lines.size {
    every earlier in 0..at { are_apart(@lines[at], @lines[earlier]) }
  }

pub IdMap is store.Row
pub IdMap is Equal

// What's wrong with one line.
pub type Fault =
  | no_length
  | negative_start(Side)
  | past_last_id(Side)
  | overlap(Side, Size)  // with the earlier line at this index
  | not_in_parent(Int)   // the first outside id that the parent doesn't have
  | reserved(Side)
  | spans_parent_lines(Int)  // the first outside id past the parent's line in which it starts
  | text_too_long            // with the lines before it

// What's wrong with a map under its parent's, whatever its siblings have.
pub type MapFault = no_lines | too_many_lines | bad_line(Size, Fault)  // by index

pub type Judgment = accepted(IdMap) | rejected(MapFault)

// The map of a host's initial namespace, which has every id, even the reserved one.
pub fn every_id() -> IdMap {
  IdMap { lines: [Line { inside: 0, outside: 0, length: id_count }] }
}

pub fn judge(lines: [Line], parent: IdMap) -> Judgment {
  claim (result is :accepted(_)) == is_allowed(lines, parent)
  claim if result is :accepted(map) { map.lines == lines and is_within(map, parent) }
  claim if result is :accepted(_) { linux_takes(lines, parent) }
  claim if result is :rejected(why) { is_true_map_fault(why, lines, parent) }

  if lines.is_empty() { return :rejected(:no_lines) }
  if lines.size > max_lines { return :rejected(:too_many_lines) }

  var text_size = 0
  for at, line in lines {
    invariant text_size == total_size(lines[..at]) and text_size <= max_text_size

    text_size += line.text_size()
    if find_fault(line, lines[..at], text_size, parent) is some(fault) {
      return :rejected(:bad_line(at, fault))
    }
  }

  :accepted(IdMap { lines })
}

// `text_size` is the size of the map's text up to the end of this line.
fn find_fault(line: Line, earlier: [Line], text_size: Int, parent: IdMap) -> Fault? {
  proved require every other in earlier { is_in_range(other) }
  proved require text_size == total_size(earlier) + written_size(line)
  claim (result is none) == is_good(line, earlier, parent)
  claim if result is some(fault) { is_first_fault(fault, line, earlier, parent) }

  if line.length < 1 { return :no_length }
  if line.inside < 0 { return :negative_start(:inside) }
  if line.outside < 0 { return :negative_start(:outside) }
  if line.inside > id_count - line.length { return :past_last_id(:inside) }
  if line.outside > id_count - line.length { return :past_last_id(:outside) }

  // A map is short enough to compare every pair, which keeps the lines in the order they were sent.
  for at, other in earlier {
    if overlap(line.inside, line.length, other.inside, other.length) {
      return :overlap(:inside, at)
    }
  }

  for at, other in earlier {
    if overlap(line.outside, line.length, other.outside, other.length) {
      return :overlap(:outside, at)
    }
  }

  outside_end = line.outside + line.length
  if parent.first_missing_id(line.outside, outside_end) is some(id) { return :not_in_parent(id) }
  if line.inside + line.length > reserved_id { return :reserved(:inside) }
  if outside_end > reserved_id { return :reserved(:outside) }

  if parent.end_of_line_with(line.outside) is some(end) and end < outside_end {
    return :spans_parent_lines(end)
  }

  if text_size > max_text_size { :text_too_long } else { none }
}

fn overlap(start: Int, length: Int, other_start: Int, other_length: Int) -> Bool {
  proved require 0 <= start < start + length <= id_count
  proved require 0 <= other_start < other_start + other_length <= id_count

  start < other_start + other_length and other_start < start + length
}

// Returns whether Linux would take this map under the parent's. That isn't a claim on IdMap, since
// a stored map stays even if it would be rejected today.
pub fn IdMap.is_writable_under(self, parent: IdMap) -> Bool {
  claim result == linux_takes(@lines, parent)
  claim if result { is_within(self, parent) }

  @lines.sum(line => line.text_size()) <= max_text_size and @lines.all(line => {
    parent.end_of_line_with(line.outside) is some(end)
      and line.outside + line.length <= end
      and max(line.inside, line.outside) + line.length <= reserved_id
  })
}

// The order doesn't matter.
pub fn IdMap.has_same_lines(self, lines: [Line]) -> Bool {
  claim result == are_lines_of(lines, self)

  if lines == @lines { return true }  // This is the usual repeat, and needs no search.
  lines.all(line => @lines.has(line)) and @lines.all(own => lines.count(line => line == own) == 1)
}

pub fn IdMap.add_outside_spans(self, edit spans: List<Span>) {
  claim every id: Int {
    covers(spans, id) == (covers(old spans, id) or uses(@lines, id))
  }

  for line in @lines { spans.push(line.outside_span()) }
}

pub fn IdMap.has_outside_id(self, id: Int) -> Bool {
  claim result == uses(@lines, id)

  @lines.any(line => line.outside <= id < line.outside + line.length)
}

// Returns the first id past the line whose inside range has `id`, or none if no line's does.
fn IdMap.end_of_line_with(self, id: Int) -> Int? {
  line = try @lines.first_where(it => it.inside <= id < it.inside + it.length)
  line.inside + line.length
}

// Returns the first id in `start..end` that the namespace with this map doesn't have. The range may
// span several lines, in any order.
fn IdMap.first_missing_id(self, start: Int, end: Int) -> Int? {
  claim if result is some(missing) {
    start <= missing < end and not has_id(self, missing) and has_ids(self, start, missing)
  } else {
    has_ids(self, start, end)
  }

  var id = start
  while id < end {
    // The namespace has every id that's been passed, and each step jumps to the end of one line.
    invariant start <= id and has_ids(self, start, id)
    decreases end - id

    id = @end_of_line_with(id) else return id
  }

  none
}

// ## The rules, as the spec words them
// These are only for claims. They share no code or constant with the judge.

spec fn Line.start(self, side: Side) -> Int {
  if side is :inside { @inside } else { @outside }
}

pub spec fn Line.holds(self, side: Side, id: Int) -> Bool {
  @start(side) <= id < @start(side) + @length
}

spec fn is_in_range(line: Line) -> Bool {
  line.length >= 1
    and line.inside >= 0
    and line.inside + line.length <= 1 << 32
    and line.outside >= 0
    and line.outside + line.length <= 1 << 32
}

spec fn are_apart_on(side: Side, a: Line, b: Line) -> Bool {
  a.start(side) + a.length <= b.start(side) or b.start(side) + b.length <= a.start(side)
}

spec fn are_apart(a: Line, b: Line) -> Bool {
  are_apart_on(:inside, a, b) and are_apart_on(:outside, a, b)
}

spec fn has_id(map: IdMap, id: Int) -> Bool {
  any line in map.lines { line.holds(:inside, id) }
}

// One of these lines maps an id to this id of the parent's.
pub spec fn uses(lines: [Line], id: Int) -> Bool {
  any line in lines { line.holds(:outside, id) }
}

spec fn has_ids(map: IdMap, start: Int, end: Int) -> Bool {
  every id in start..end { has_id(map, id) }
}

pub spec fn is_within(map: IdMap, parent: IdMap) -> Bool {
  every line in map.lines { has_ids(parent, line.outside, line.outside + line.length) }
}

spec fn is_in_one_line(line: Line, parent: IdMap) -> Bool {
  any outer in parent.lines {
    outer.inside <= line.outside and line.outside + line.length <= outer.inside + outer.length
  }
}

spec fn has_reserved_id(line: Line) -> Bool {
  line.holds(:inside, 0xFFFF_FFFF) or line.holds(:outside, 0xFFFF_FFFF)
}

// Three numbers in decimal, two spaces and a newline.
spec fn written_size(line: Line) -> Int {
  signed_decimal(line.inside).size
    + signed_decimal(line.outside).size
    + signed_decimal(line.length).size
    + 3
}

spec fn total_size(lines: [Line]) -> Int { lines.sum(line => written_size(line)) }

// What Linux asks of a map, beyond what every IdMap has.
spec fn linux_takes(lines: [Line], parent: IdMap) -> Bool {
  total_size(lines) < 4_096
    and every line in lines { is_in_one_line(line, parent) and not has_reserved_id(line) }
}

spec fn is_good(line: Line, earlier: [Line], parent: IdMap) -> Bool {
  is_in_range(line)
    and every other in earlier { are_apart(line, other) }
    and not has_reserved_id(line)
    and is_in_one_line(line, parent)
    and total_size(earlier) + written_size(line) <= 4_095
}

spec fn are_good_before(end: Int, lines: [Line], parent: IdMap) -> Bool {
  0 <= end <= lines.size and every at in 0..end { is_good(lines[at], lines[..at], parent) }
}

pub spec fn is_allowed(lines: [Line], parent: IdMap) -> Bool {
  1 <= lines.size <= 340 and are_good_before(lines.size, lines, parent)
}

spec fn is_true_fault(fault: Fault, line: Line, earlier: [Line], parent: IdMap) -> Bool {
  match fault {
    :no_length => line.length <= 0
    :negative_start(side) => line.start(side) < 0
    :past_last_id(side) => line.start(side) + line.length > 1 << 32
    :overlap(side, at) => at < earlier.size and not are_apart_on(side, line, earlier[at])
    :not_in_parent(id) =>
      line.holds(:outside, id) and not has_id(parent, id) and has_ids(parent, line.outside, id)
    :reserved(side) => line.holds(side, 0xFFFF_FFFF)
    :spans_parent_lines(id) => line.holds(:outside, id) and any outer in parent.lines {
      outer.holds(:inside, line.outside) and id == outer.inside + outer.length
    }
    :text_too_long => total_size(earlier) + written_size(line) > 4_095
  }
}

// A fault's place in README.md's table of reasons.
spec fn Fault.rank(self) -> Int {
  match self {
    :no_length => 1
    :negative_start(:inside) => 2
    :negative_start(:outside) => 3
    :past_last_id(:inside) => 4
    :past_last_id(:outside) => 5
    :overlap(:inside, _) => 6
    :overlap(:outside, _) => 7
    :not_in_parent(_) => 8
    :reserved(:inside) => 9
    :reserved(:outside) => 10
    :spans_parent_lines(_) => 11
    :text_too_long => 12
  }
}

// Of two overlaps on the same side, the one with the earlier line comes first.
spec fn Fault.comes_before(self, other: Fault) -> Bool {
  if @rank() != other.rank() { return @rank() < other.rank() }
  self is :overlap(_, at) and other is :overlap(_, other_at) and at < other_at
}

spec fn is_first_fault(fault: Fault, line: Line, earlier: [Line], parent: IdMap) -> Bool {
  is_true_fault(fault, line, earlier, parent) and every other: Fault {
    if other.comes_before(fault) { not is_true_fault(other, line, earlier, parent) }
  }
}

pub spec fn is_true_map_fault(why: MapFault, lines: [Line], parent: IdMap) -> Bool {
  match why {
    :no_lines => lines.size == 0
    :too_many_lines => lines.size > 340
    :bad_line(at, fault) => at < lines.size <= 340
      and are_good_before(at, lines, parent)
      and is_first_fault(fault, lines[at], lines[..at], parent)
  }
}

// These are the map's lines, each once, in any order, and no others.
pub spec fn are_lines_of(lines: [Line], map: IdMap) -> Bool {
  every line: Line {
    lines.count_of(line) == if map.lines.has(line) { 1 } else { 0 }
  }
}

// The harm that the rule on overlaps is there to prevent: one user with two identities in the
// parent, or two users who can act as each other there. `a` and `b` are ids inside the namespace.
pub proof fn ids_match_one_to_one(map: IdMap, i: Size, a: Int, j: Size, b: Int) {
  require i < map.lines.size and map.lines[i].holds(:inside, a)
  require j < map.lines.size and map.lines[j].holds(:inside, b)
  claim (a == b) == (in_parent(map.lines[i], a) == in_parent(map.lines[j], b))
}

// The other harm: a user of an accepted map who is, in the parent, someone that it wasn't given.
pub proof fn no_id_escapes(lines: [Line], parent: IdMap, line: Line, id: Int) {
  require lines.has(line) and line.holds(:inside, id)
  claim if judge(lines, parent) is :accepted(_) { has_id(parent, in_parent(line, id)) }
}

spec fn in_parent(line: Line, id: Int) -> Int { id - line.inside + line.outside }

// With this map, the namespace's `id` is the parent's `parent_id`.
pub spec fn sends(map: IdMap, id: Int, parent_id: Int) -> Bool {
  any line in map.lines { line.holds(:inside, id) and in_parent(line, id) == parent_id }
}
