// The route that sends a host's whole tree as one JSON document.
import json
import server/http { Request, SignedIn }
import server/verbs { Verbs }
import ./cpu_limits
import ./downloads
import ./namespaces
import ./state { Name }

pub fn add_routes(edit router: http.Router<Text>) {
  router.with(cpu_limits.whole_tree, group => group.stream("GET /hosts/:host/tree", download))
}

// It's a flat list, since JSON parsers limit how deeply values nest, and a tree's depth has no
// limit.
fn download(caller: SignedIn<Text>, edit out: http.Stream, request: Request, host: Name) {
  downloads.send(
    caller,
    edit out,
    request,
    host,
    :tree,
    opening: "\{\"host\":{json.quote(host)},\"namespaces\":",
    read_rows: (state, reader) => state.tree(reader),
    encode: ((name, namespace)) => json.encode(namespaces.view(name, namespace)),
  )
}
