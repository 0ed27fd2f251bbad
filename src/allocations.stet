// The route by which a host asks for a free range, as both of a namespace's maps.
import error
import json { Json }
import server/http { SignedIn }
import server/verbs { Verbs }
import ./access
import ./allocator { Wish }
import ./cpu_limits
import ./id_map { Line }
import ./state { database, Name }

pub fn add_routes(edit router: http.Router<Text>) {
  router.with(cpu_limits.among_siblings, group => {
    group.write("POST /hosts/:host/namespaces/:name/allocation", allocate)
  })
}

data AllocationRequest is Json { length: Int, pool_start: Int, pool_length: Int }
data Allocated is Json { verdict: Text = "accepted", lines: List<Line> }

// This ignores an idempotency key. A stored reply could give a range that's now another
// namespace's, and asking again without one gets the same line for as long as it's true.
fn allocate(caller: SignedIn<Text>, host: Name, name: Name, asked: AllocationRequest) -> Allocated {
  writer = access.writer(caller, host)
  wish = Wish.from_numbers(asked.length, asked.pool_start, asked.pool_length)
    else fail error.bad_request("both lengths have to be at least 1, and the pool within 0 to 2^32")

  Allocated { lines: [database.change(caller, (state, _) => state.allocate(writer, name, wish))] }
}
