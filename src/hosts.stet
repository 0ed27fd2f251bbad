// The routes for the list of container hosts.
import json { Json }
import server/http { Created, Reply, Request, Response, SignedIn, Staff }
import server/verbs { Verbs }
import ./access
import ./state { database, Name }

pub fn add_routes(edit router: http.Router<Text>) {
  router.write("POST /hosts", add)
  router.with(access.with_keys, group => group.read("GET /hosts", list))
}

data NewHost is Json { name: Name }
data HostView is Json { name: Text, added_at: Moment }

fn add(operator: Staff<Text>, request: Request, new: NewHost) -> Response {
  database.write(request, operator, (state, tx) => {
    state.add_host(new.name, tx.now)
    Created(HostView { name: new.name, added_at: tx.now }).respond()
  })
}

type PageSize = Int where 1 <= it <= 1_000
data PageQuery is http.Query { from: Text = "", limit: PageSize = 100 }

data HostList { hosts: List<HostView>, next: Text? }
HostList is Json { writes_null = true }

fn list(caller: SignedIn<Text>, request: Request, query: PageQuery) -> HostList {
  overseer = access.overseer(caller)
  database.read(request, state => {
    page = state.page_of_hosts(overseer, query.from, query.limit)
    hosts = page.items.map(((name, host)) => HostView { name, added_at: host.added_at })
    HostList { hosts, next: page.next }
  })
}
