import ./sample_maps { map_of }

fn wish_of(length: Int, pool_start: Int, pool_length: Int) -> Wish {
  Wish.from_numbers(length, pool_start, pool_length) else panic("the test's numbers are bad")
}

test "a pool may end at 2^32, and no length is too long to ask for" {
  (top, huge) = (1 << 32, Int.max_value())
  for (length, start, size) in [(1, 0, top), (1, top - 1, 1), (huge, 0, 1)] {
    expect Wish.from_numbers(length, start, size) is not none
  }

  for (length, start, size) in [(0, 0, 1), (1, 0, 0), (1, -1, 5), (1, 1, top), (1, huge, huge)] {
    expect Wish.from_numbers(length, start, size) is none
  }
}

test "the reserved id is never given out" {
  (root, nothing, top) = (id_map.every_id(), IdSet.of([]), 1 << 32)
  expect lowest_free_line(wish_of(top - 1, 0, top), root, root, nothing)?.outside == 0
  for wish in [wish_of(top, 0, top), wish_of(1, top - 1, 1), wish_of(Int.max_value(), 5, 5)] {
    expect lowest_free_line(wish, root, root, nothing) is none
  }
}

type SmallId = Int where 0 <= it <= 30
type SmallLength = Int where 1 <= it <= 6

// The ids up to 39 but for `gap`, in lines of up to `width + 1`, last first.
fn parent_map(gap: Int, width: Int) -> IdMap {
  ids = List.filled_by(40, id => Int(id)).filter(id => id != gap)
  var rows = List<(Int, Int, Int)>()
  for run in ids.chunks_by(id => (id / (width + 1), id < gap)) {
    rows.push((run[0], run[0] + 100, run.size))
  }

  map_of(rows.reversed())
}

test "the line is the first that the judge accepts, when each start is tried in turn" (
  used: List<(SmallId, SmallLength)>,
  uid_shape: (SmallId, SmallId),
  gid_shape: (SmallId, SmallId),
  pool: (SmallId, SmallId),
  length: SmallLength,
) {
  maps = [parent_map(uid_shape.0, uid_shape.1), parent_map(gid_shape.0, gid_shape.1)]
  spans = used.first_items(4).map(((start, count)) => Span { start, end: start + count })
  in_pool = List
    .filled_by(pool.1 + 1, step => Line { inside: 0, outside: pool.0 + step, length })
    .filter(line => line.outside + length <= pool.0 + pool.1 + 1)
  free = in_pool.filter(line => {
    maps.all(map => id_map.judge([line], map) is :accepted(_))
      and spans.all(span => span.end <= line.outside or line.outside + length <= span.start)
  })

  wish = wish_of(length, pool.0, pool.1 + 1)
  expect lowest_free_line(wish, maps[0], maps[1], IdSet.of(spans)) == free.first()
}
