import ./sample_maps { lines_of, map_of, single_ids }

fn fault_in(rows: [(Int, Int, Int)], parent: IdMap = every_id()) -> MapFault? {
  match judge(lines_of(rows), parent) {
    :accepted(_) => none
    :rejected(why) => why
  }
}

test "an accepted map keeps its lines in the order they were sent" {
  rows = [(1, 100_000, 65_536), (0, 1_000, 1)]
  expect map_of(rows).lines == lines_of(rows)
}

test "ranges may touch, but may not share an id" {
  expect fault_in([(0, 100, 10), (10, 110, 10)]) is none
  expect fault_in([(10, 110, 10), (0, 100, 10)]) is none
  expect fault_in([(0, 100, 10), (9, 200, 10)]) == :bad_line(1, :overlap(:inside, 0))
  expect fault_in([(0, 100, 10), (50, 91, 10)]) == :bad_line(1, :overlap(:outside, 0))
  expect fault_in([(0, 100, 10), (0, 100, 10)]) == :bad_line(1, :overlap(:inside, 0))
}

test "an overlap is found between lines that are far apart, or when one range holds the other" {
  expect fault_in([(0, 0, 1), (50, 50, 1), (2, 2, 1), (10, 200, 99)])
    == :bad_line(3, :overlap(:inside, 1))
}

test "one line's inside range may overlap another's outside range" {
  expect fault_in([(0, 10, 10), (10, 0, 10)]) is none
}

test "a range has to end before the reserved id, and one that passes 2^32 overflows" {
  top = 1 << 32
  expect fault_in([(0, 0, top - 1)]) is none
  expect fault_in([(top - 2, top - 2, 1)]) is none
  expect fault_in([(0, 0, top)]) == :bad_line(0, :reserved(:inside))
  expect fault_in([(top - 1, top - 1, 1)]) == :bad_line(0, :reserved(:inside))
  expect fault_in([(0, top - 2, 2)]) == :bad_line(0, :reserved(:outside))
  expect fault_in([(top - 1, 0, 2)]) == :bad_line(0, :past_last_id(:inside))
  expect fault_in([(0, top, 1)]) == :bad_line(0, :past_last_id(:outside))

  huge = Int.max_value()
  expect fault_in([(huge, huge, huge)]) == :bad_line(0, :past_last_id(:inside))
}

test "a start can't be negative, and a length has to be positive" {
  expect fault_in([(-1, 0, 1)]) == :bad_line(0, :negative_start(:inside))
  expect fault_in([(0, Int.min_value(), 1)]) == :bad_line(0, :negative_start(:outside))
  expect fault_in([(0, 0, each(0, -1, Int.min_value()))]) == :bad_line(0, :no_length)
}

test "a map has 1 to 340 lines" {
  rows = single_ids(341)
  expect fault_in(rows[..0]) == :no_lines
  expect fault_in(rows[..340]) is none
  expect fault_in(rows) == :too_many_lines
  expect fault_in([(0, 0, 0)] + rows[..340]) == :too_many_lines
}

test "outside ranges are judged against the parent's inside ranges" {
  parent = map_of([(0, 100_000, 1_000)])
  expect fault_in([(0, 0, 1_000)], parent) is none
  expect fault_in([(0, 0, 1_001)], parent) == :bad_line(0, :not_in_parent(1_000))
  expect fault_in([(0, 100_000, 1)], parent) == :bad_line(0, :not_in_parent(100_000))
}

test "a range can't span adjacent lines of the parent, and a gap is named first" {
  parent = map_of([(21, 900, 9), (10, 700, 10), (0, 500, 10)])
  expect fault_in([(0, 5, 5), (5, 10, 10)], parent) is none
  expect fault_in([(0, 5, 15)], parent) == :bad_line(0, :spans_parent_lines(10))
  expect fault_in([(0, 9, 2)], parent) == :bad_line(0, :spans_parent_lines(10))
  expect fault_in([(0, 5, 20)], parent) == :bad_line(0, :not_in_parent(20))
}

test "a range over three of the parent's lines is told where the first ends" {
  parent = map_of([(20, 20, 10), (0, 0, 10), (10, 10, 10)])
  expect fault_in([(0, 5, 20)], parent) == :bad_line(0, :spans_parent_lines(10))
}

test "the first line that's at fault is the one that's named" {
  parent = map_of([(0, 0, 10)])
  expect fault_in([(0, 0, 1), (1, 10, 1), (0, 0, 0)], parent) == :bad_line(1, :not_in_parent(10))
}

test "a line with several faults gets the first in the README's table" {
  parent = map_of([(0, 0, 10)])
  top = 1 << 32
  cases: List<((Int, Int, Int), Fault)> = [
    ((-1, -1, 0), :no_length),
    ((-1, -1, top + 2), :negative_start(:inside)),
    ((0, -1, top + 2), :negative_start(:outside)),
    ((0, 0, top + 1), :past_last_id(:inside)),
    ((0, 1, top), :past_last_id(:outside)),
    ((0, 0, top), :overlap(:inside, 0)),
    ((5, 0, 20), :overlap(:outside, 0)),
    ((top - 20, 5, 20), :not_in_parent(10)),
    ((5, top - 1, 1), :not_in_parent(top - 1)),
  ]

  for (row, fault) in cases {
    expect fault_in([(0, 0, 5), row], parent) == :bad_line(1, fault)
  }
}

test "a reserved id is named before a span of the parent's lines" {
  top = 1 << 32
  parent = IdMap { lines: lines_of([(0, 0, 10), (10, 10, top - 10)]) }
  expect fault_in([(top - 20, 0, 20)], parent) == :bad_line(0, :reserved(:inside))
  expect fault_in([(0, 5, top - 5)], parent) == :bad_line(0, :reserved(:outside))
}

test "an inside overlap is named before an outside overlap with an earlier line" {
  expect fault_in([(0, 100, 1), (1, 101, 1), (1, 100, 1)]) == :bad_line(2, :overlap(:inside, 1))
}

test "a line that overlaps several names the first that was sent" {
  rows = [(50, 150, 1), (2, 102, 1), (1, 101, 1), (3, 103, 1)]
  expect fault_in(rows + [(0, 200, 9)]) == :bad_line(4, :overlap(:inside, 1))
  expect fault_in(rows + [(200, 100, 9)]) == :bad_line(4, :overlap(:outside, 1))
}

test "the line that takes the text past its limit is blamed for any other fault first" {
  parent = map_of([(0, 0, 200_000), (200_000, 200_000, 10)])
  rows = single_ids(323, outside: 100_000)  // 4,089 bytes
  cases: List<((Int, Int, Int), Fault)> = [
    ((400, 0, 1), :text_too_long),
    ((400, 199_999, 2), :spans_parent_lines(200_000)),
    ((4_294_967_295, 0, 1), :reserved(:inside)),
    ((400, 300_000, 1), :not_in_parent(300_000)),
    ((Int.min_value(), Int.min_value(), Int.min_value()), :no_length),
  ]

  for (row, fault) in cases {
    expect fault_in(rows + [row, (0, 0, 0)], parent) == :bad_line(323, fault)
  }
}

// This is for the store's rule. It's tested here, since only this module can make such a map.
test "a map whose text takes 4,096 bytes isn't writable" {
  rows = single_ids(322, outside: 100_000)
  for (length, is_writable) in [(1_000_000, true), (10_000_000, false)] {
    map = IdMap { lines: lines_of(rows + [(322, 100_322, length)]) }
    expect map.is_writable_under(every_id()) == is_writable
  }
}

// ## A model that goes through the ids one at a time

type SmallId = Int where 0 <= it <= 24
type SmallLength = Int where 1 <= it <= 6

// Returns the index of the first line that uses an id twice, an id that the parent lacks, or ids
// from two of the parent's lines. `line_of` gives each of the parent's ids the index of its line.
fn first_bad_line(lines: [Line], line_of: Map<Int, Int>) -> Int? {
  var inside = Set<Int>(), outside = Set<Int>()
  for at, line in lines {
    for step in 0..line.length {
      (own_id, parent_id) = (line.inside + step, line.outside + step)
      if inside.has(own_id) or outside.has(parent_id) or not line_of.has(parent_id) { return at }
      if line_of.get(parent_id) != line_of.get(line.outside) { return at }
      inside.add(own_id)
      outside.add(parent_id)
    }
  }

  none
}

// The parent has the ids up to 29 but for `gap`, in lines of up to `width + 1`, last first.
test "the judge agrees with the model" (
  rows: List<(SmallId, SmallId, SmallLength)>,
  gap: SmallId,
  width: SmallId,
) {
  ids = List.filled_by(30, id => Int(id)).filter(id => id != gap)
  var parent_rows = List<(Int, Int, Int)>(), line_of = Map<Int, Int>()
  for run in ids.chunks_by(id => (id / (width + 1), id < gap)) {
    for id in run { line_of[id] = parent_rows.size }
    parent_rows.push((run[0], run[0] + 100, run.size))
  }

  lines = rows.first_items(340).map(((inside, outside, length)) => Line { inside, outside, length })
  expected = first_bad_line(lines, line_of)
  match judge(lines, map_of(parent_rows.reversed())) {
    :accepted(_) => expect expected is none
    :rejected(:bad_line(at, _)) => expect expected == at
    :rejected(why) => expect why == :no_lines and lines.is_empty()
  }
}
