fn set_of(rows: [(Int, Int)]) -> IdSet { IdSet.of(rows.map(((start, end)) => Span { start, end })) }

test "spans that overlap, touch or hold each other leave no gap between them" {
  ids = set_of([(30, 40), (0, 20), (5, 10), (20, 31), (30, 40)])
  expect ids.first_gap(Span { start: 0, end: 50 }, 1) == 40
  expect ids.first_in(Span { start: 12, end: 50 }) == 12
  expect ids.first_in(Span { start: 40, end: 50 }) is none
}

test "a gap may fill its range, and any length can be asked for" {
  all = Span { start: 0, end: 1 << 32 }
  expect set_of([]).first_gap(all, 1 << 32) == 0
  expect set_of([(0, 1 << 32)]).first_gap(all, 1) is none
  expect set_of([(5, 6)]).first_gap(all, Int.max_value()) is none
}

type SmallId = Int where 0 <= it <= 40
type SmallLength = Int where 1 <= it <= 8

test "the set agrees with one that holds each id" (
  rows: List<(SmallId, SmallLength)>,
  low: SmallId,
  width: SmallId,
  length: SmallLength,
) {
  var model = Set<Int>()
  for (start, count) in rows {
    for id in start..start + count { model.add(id) }
  }

  ids = set_of(rows.map(((start, count)) => (Int(start), start + count)))
  range = Span { start: low, end: low + width + 1 }
  in_range = List.filled_by(width + 1, step => low + step)
  expect ids.first_in(range) == in_range.filter(id => model.has(id)).min()

  gaps = in_range.filter(start => {
    List.filled_by(length, step => start + step).all(id => in_range.has(id) and not model.has(id))
  })

  expect ids.first_gap(range, length) == gaps.min()
}
