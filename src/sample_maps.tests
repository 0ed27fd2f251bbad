// Lines and maps for the tests. A row is a line as it's written in a uid_map file: its inside
// start, its outside start and its length.
import ./id_map { IdMap, Line }

pub fn lines_of(rows: [(Int, Int, Int)]) -> List<Line> {
  rows.map(((inside, outside, length)) => Line { inside, outside, length })
}

pub fn map_of(rows: [(Int, Int, Int)]) -> IdMap {
  :accepted(map) =
    id_map.judge(lines_of(rows), id_map.every_id()) else panic("the test's map is bad")
  map
}

// Rows of one id each, which map the ids from 0 on to the parent's from `outside` on.
pub fn single_ids(count: Size, outside: Int = 0) -> List<(Int, Int, Int)> {
  List.filled_by(count, id => (Int(id), outside + id, 1))
}
