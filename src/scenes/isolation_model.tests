// Compares the server with a model of isolation and allocation that goes through the ids one at a
// time. The model shares no code with the server, and has to stay that way.
import json
import random
import server/scenarios { TestClient }
import ../id_map { Line }
import ../sample_maps { lines_of }
import ./helpers {
  allocate, expect_shared, host_with, log_in, path_of, propose, register, set_isolated, with_server,
}

// A slot is one of the namespaces n0 to n9. Five are under the root, four under n0 and one under
// n1.
const parents: [Int?; 10] = [none, none, none, none, none, 0, 0, 0, 0, 1]

// A map that hasn't been written has no lines.
data Modeled { isolated: Bool, maps: [List<Line>; 2] = [[], []] }
data Model { rows: List<Modeled> }

fn Model.parents_lines(self, slot: Int, kind: Int) -> List<Line> {
  @rows[parents[slot] else return [Line { inside: 0, outside: 0, length: 99 }]].maps[kind]
}

fn ids_of(line: Line) -> List<Int> { List.filled_by(line.length, step => line.outside + step) }

fn Model.parent_allows(self, slot: Int, kind: Int, line: Line) -> Bool {
  @parents_lines(slot, kind).any(outer => {
    ids_of(line).all(id => outer.inside <= id < outer.inside + outer.length)
  })
}

// The siblings whose map of this kind has this outside id, in the order of their names.
fn Model.holders(self, slot: Int, kind: Int, id: Int) -> List<Int> {
  List.filled_by(parents.size, other => Int(other)).filter(other => {
    other != slot
      and parents[other] == parents[slot]
      and @rows[other].maps[kind].any(line => ids_of(line).has(id))
  })
}

fn Model.propose(edit self, host: TestClient, slot: Int, kind: Int, rows: [(Int, Int, Int)]) {
  reply = propose(host, "n{slot}", rows, ["uid_map", "gid_map"][kind])
  lines = lines_of(rows)
  if not @rows[slot].maps[kind].is_empty() {
    stored = @rows[slot].maps[kind].sorted_by(line => line.inside)
    expect reply.status() == if lines.sorted_by(line => line.inside) == stored { 200 } else { 422 }
    return
  }

  ids = lines.flat_map(line => ids_of(line))
  if Set.of(ids).size < ids.size or not lines.all(line => @parent_allows(slot, kind, line)) {
    expect reply.status() == 422 and not reply.contains("sibling")
    return
  }

  for at, line in lines {
    for id in ids_of(line) {
      for other in @holders(slot, kind, id) {
        if @rows[slot].isolated or @rows[other].isolated {
          return expect_shared(reply, at + 1, id, "n{other}")
        }
      }
    }
  }

  expect reply.status() == 200
  @rows[slot].maps[kind] = lines
}

// Returns the reply's lines as JSON, or else its error.
fn Model.allocate(edit self, slot: Int, length: Int, pool_start: Int) -> Text {
  in_pool = List.filled_by(17 - length, i => Line { inside: 0, outside: pool_start + i, length })
  [uids, gids] = copy @rows[slot].maps
  if in_pool.any(line => uids == [line] and gids == [line]) { return json.encode(uids) }
  if not uids.is_empty() or not gids.is_empty() { return "already_written" }
  if [0, 1].any(kind => @parents_lines(slot, kind).is_empty()) { return "parent_has_no_map" }

  for line in in_pool {
    is_free = [0, 1].all(kind => {
      @parent_allows(slot, kind, line) and ids_of(line).all(id => @holders(slot, kind, id) == [])
    })

    if is_free {
      @rows[slot].maps = [[line], [line]]
      return json.encode([line])
    }
  }

  "no_free_range"
}

// The ids that this namespace has, as the root knows them.
fn Model.host_ids(self, slot: Int, kind: Int) -> List<Int> {
  @rows[slot].maps[kind].flat_map(line => ids_of(line)).map(id => {
    outer = @parents_lines(slot, kind).first_where(it => it.inside <= id < it.inside + it.length)
      else panic("the parent has each of its child's ids")
    id - outer.inside + outer.outside
  })
}

fn Model.expect_isolation(self) {
  for slot, row in @rows {
    for other in 0..parents.size {
      is_kin = other == slot or parents[other] == slot or parents[slot] == other
      if is_kin or not row.isolated { continue }
      for kind in 0..2 {
        expect not Set.of(@host_ids(slot, kind)).has_any(Set.of(@host_ids(other, kind)))
      }
    }
  }
}

// Returns whether it's isolated, which it is if that's asked for and its parent allows it.
fn Model.register(self, host: TestClient, slot: Int, isolated: Bool) -> Bool {
  parent = parents[slot].map(above => "n{above}") else "root"
  if isolated {
    is_allowed = parents[slot] is not some(above) or @rows[above].isolated
    expect register(host, "n{slot}", parent, isolated: true).status()
      == if is_allowed { 201 } else { 422 }
    if is_allowed { return true }
  }

  expect register(host, "n{slot}", parent).status() == 201
  false
}

// The value is set unless that would leave the tree as no other requests could have made it.
fn Model.set_isolated(edit self, host: TestClient, slot: Int, isolated: Bool) {
  var after = copy self
  after.rows[slot].isolated = isolated
  reply = set_isolated(host, "n{slot}", isolated)
  for other, row in after.rows {
    if row.isolated and parents[other] is some(above) and not after.rows[above].isolated {
      expect reply.text_at("error")
        == if isolated { "parent_not_isolated" } else { "has_isolated_children" }
      return
    }
  }

  for kind, map in ["uid_map", "gid_map"] {
    for id in @rows[slot].maps[kind].flat_map(line => ids_of(line)).sorted() {
      if isolated and not @holders(slot, kind, id).is_empty() {
        expect reply.text_at("message") == "its {map} shares outside id {id} with a sibling's"
        return
      }
    }
  }

  expect reply.status() == 200 and reply.json_at("isolated") == "{isolated}"
  self = after
}

fn Model.take_random_step(edit self, host: TestClient, edit rng: random.Rng) {
  (slot, first, length) = (rng.below(parents.size), rng.below(10), 1 + rng.below(4))
  name = "n{slot}"
  match rng.below(5) {
    0 => if not parents.has(slot) {
      expect host.delete(path_of(host, name)).status() == 204
      @rows[slot] = Modeled { isolated: @register(host, slot, rng.below(2) == 0) }
    }
    1 => {
      reply = allocate(host, name, length, first, 16)
      answer = if reply.status() == 200 { reply.json_at("lines") } else { reply.text_at("error") }
      expect answer == @allocate(slot, length, first)
    }
    2 => @set_isolated(host, slot, rng.below(2) == 0)
    else => {
      var rows: List<(Int, Int, Int)> = [(0, first, length)]
      if rng.below(2) == 0 { rows.push((length, rng.below(10), 1)) }
      kind = rng.below(2)
      @propose(host, slot, kind, rows)
      if rows.size > 1 { @propose(host, slot, kind, rows.reversed()) }
    }
  }
}

// The steps come from a seed, since generated lists are too short for siblings to meet often.
test "the server agrees with the model, and no isolated id is another's on the host" (seed: u32)
    with scenarios {
  with_server(() => {
    var rng = random.new(seed), model = Model { rows: [] }
    web = host_with(log_in(), "web", plain: ["padding"])

    // Siblings are found in another way when they're a small part of their host.
    for i in 0..40 * rng.below(2) { expect register(web, "pad-{i}", "padding").status() == 201 }
    for slot in 0..parents.size {
      model.rows.push(Modeled { isolated: model.register(web, slot, rng.below(2) == 0) })
    }

    // Mostly, n0 starts with room for its children, in lines that differ between its maps.
    for kind in 0..2 {
      if rng.below(8) == 0 { continue }
      model.propose(web, 0, kind, [(0, 12, 4 + kind), (4 + kind, 30, 8)])
    }

    for _ in 0..125 {
      model.take_random_step(web, edit rng)
      model.expect_isolation()
    }
  })
}
