// The routes by which a host proposes a namespace's maps.
import format
import json { Json }
import server/http { Response, SignedIn }
import server/verbs { Verbs }
import ./access
import ./cpu_limits
import ./id_map { Line }
import ./state { database, Kind, Name }
import ./verdicts { Explanation }

pub fn add_routes(edit router: http.Router<Text>) {
  router.with(cpu_limits.among_siblings, group => {
    group.write(
      "PUT /hosts/:host/namespaces/:name/uid_map",
      (caller: SignedIn<Text>, host: Name, name: Name, proposal: Proposal) => {
        propose(caller, host, name, :uid_map, proposal.lines)
      },
    )

    group.write(
      "PUT /hosts/:host/namespaces/:name/gid_map",
      (caller: SignedIn<Text>, host: Name, name: Name, proposal: Proposal) => {
        propose(caller, host, name, :gid_map, proposal.lines)
      },
    )
  })
}

data Proposal is Json { lines: List<Line> }

data Rejected is Json { explanation: format.Flat<Explanation>, recorded: Bool }

// This can't use database.write, which would discard the rejected proposal along with its 422. It
// needs no idempotency key, since the map that was accepted is accepted again.
fn propose(caller: SignedIn<Text>, host: Name, name: Name, kind: Kind, lines: [Line]) -> Response {
  writer = access.writer(caller, host)
  match database.change(caller, (state, tx) => state.propose(writer, name, kind, lines, tx.now)) {
    :accepted => http.json(200, `{"verdict":"accepted"}`)
    :rejected(reason, recorded) => {
      reply = Rejected { explanation: format.Flat(verdicts.explain(reason)), recorded }
      http.json(422, json.encode(reply))
    }
  }
}
