// The route that sends a host's whole tree as one JSON document.
import json
import server/compression
import server/http { Request, SignedIn }
import server/verbs { Verbs }
import ./access
import ./cpu_limits
import ./downloads
import ./namespaces
import ./state { database, Name }

pub fn add_routes(edit router: http.Router<Text>) {
  router.with(cpu_limits.whole_tree, group => group.stream("GET /hosts/:host/tree", download))
}

fn download(caller: SignedIn<Text>, edit out: http.Stream, request: Request, host: Name) {
  downloads.in_turn(caller, host, :tree, () => send_tree(caller, edit out, request, host))
}

// The document can run to gigabytes, so it's written and compressed as the client reads it. It's a
// flat list, since JSON parsers limit how deeply values nest, and a tree's depth has no limit.
fn send_tree(caller: SignedIn<Text>, edit out: http.Stream, request: Request, host: Name) {
  reader = access.reader(caller, host)

  // These are the rows at one moment. Holding them, and not the whole State, means that a slow
  // client doesn't keep the rest of an old version of the store in memory.
  rows = database.read(request, state => state.tree(reader))

  // Compressed lengths can't give a secret away here: only this host wrote any of the document, and
  // it may read all of it.
  compression.send_gzipped(request, edit out, http.json(200, ""), add => {
    add("\{\"host\":{json.quote(host)},\"namespaces\":[")
    for at, (name, namespace) in rows {
      if at > 0 { add(",") }
      add(json.encode(namespaces.view(name, namespace)))
    }

    add("]}")
  })
}
