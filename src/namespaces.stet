// The routes for one namespace in a host's tree.
import json { Json }
import server/http { Created, Reply, Request, Response, SignedIn }
import server/verbs { Verbs }
import ./access
import ./cpu_limits
import ./id_map { Line }
import ./state { database, Name, Namespace }

pub fn add_routes(edit router: http.Router<Text>) {
  router.with(access.with_keys, group => {
    group.write("POST /hosts/:host/namespaces", register)
    group.read("GET /hosts/:host/namespaces/:name", show)
    group.write("DELETE /hosts/:host/namespaces/:name", remove)
  })

  router.with(cpu_limits.among_siblings, group => {
    group.write("PUT /hosts/:host/namespaces/:name/isolated", set_isolated)
  })
}

pub data NamespaceView {
  name: Text,
  parent: Text?,
  uid_map: List<Line>?,
  gid_map: List<Line>?,
  isolated: Bool,
}

pub NamespaceView is Json { writes_null = true }

pub fn view(name: Str, namespace: Namespace) -> NamespaceView {
  NamespaceView {
    name,
    parent: namespace.parent,
    uid_map: namespace.uid_map?.lines,
    gid_map: namespace.gid_map?.lines,
    isolated: namespace.isolated,
  }
}

// The parent is required, since a namespace without one would have nothing to be judged against.
data NewNamespace is Json { name: Name, parent: Name, isolated: Bool = false }

fn register(caller: SignedIn<Text>, request: Request, host: Name, new: NewNamespace) -> Response {
  writer = access.writer(caller, host)
  database.write(request, caller, (state, _) => {
    namespace = state.register(writer, new.name, new.parent, new.isolated)
    Created(view(new.name, namespace)).respond()
  })
}

fn show(caller: SignedIn<Text>, request: Request, host: Name, name: Name) -> NamespaceView {
  reader = access.reader(caller, host)
  database.read(request, state => view(name, state.namespace(reader, name)))
}

fn remove(caller: SignedIn<Text>, request: Request, host: Name, name: Name) -> Response {
  writer = access.writer(caller, host)
  database.write(request, caller, (state, _) => {
    state.remove(writer, name)
    http.empty(204)
  })
}

data Isolation is Json { isolated: Bool }

// This ignores an idempotency key, since a stored reply could say that a namespace is isolated when
// it no longer is.
fn set_isolated(caller: SignedIn<Text>, host: Name, name: Name, new: Isolation) -> NamespaceView {
  writer = access.writer(caller, host)
  view(name, database.change(caller, (state, _) => state.set_isolated(writer, name, new.isolated)))
}
