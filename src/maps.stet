// The routes by which a host proposes a namespace's maps.
import json { Json }
import server/http { Response, SignedIn }
import server/verbs { Verbs }
import ./access
import ./id_map { Line }
import ./state { database, Kind, Name }
import ./verdicts

pub fn add_routes(edit router: http.Router<Text>) {
  router.with(access.with_keys, group => {
    group.write(
      "PUT /hosts/:host/namespaces/:name/uid_map",
      (caller: SignedIn<Text>, host: Name, name: Name, proposal: Proposal) => {
        propose(caller, host, name, :uid_map, proposal.lines)
      },
    )

    group.write(
      "PUT /hosts/:host/namespaces/:name/gid_map",
      (caller: SignedIn<Text>, host: Name, name: Name, proposal: Proposal) => {
        propose(caller, host, name, :gid_map, proposal.lines)
      },
    )
  })
}

data Proposal is Json { lines: List<Line> }

// This needs no idempotency key, since the map that was accepted is accepted again.
fn propose(caller: SignedIn<Text>, host: Name, name: Name, kind: Kind, lines: [Line]) -> Response {
  writer = access.writer(caller, host)
  refusal = database.change(caller, (state, _) => state.propose(writer, name, kind, lines))
  match refusal {
    none => http.json(200, `{"verdict":"accepted"}`)
    some(why) => http.json(422, json.encode(verdicts.explain(why)))
  }
}
