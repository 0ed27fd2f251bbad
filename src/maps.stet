// The routes by which a host gets a namespace's maps, and the history of those that were rejected.
import error
import format
import json { Json }
import server/http { Request, Response, SignedIn }
import server/verbs { Verbs }
import ./access
import ./allocator { Wish }
import ./downloads
import ./id_map { Line }
import ./state { database, Kind, Name, RejectedProposal }
import ./verdicts { Explanation }

// Going through the lines of a full host's siblings takes about the 250 ms that a request usually
// gets. The store takes hosts' changes in turn, so one host's queue doesn't hold up the others.
pub const among_siblings = http.Options { ..access.with_keys, cpu: 10s }

pub fn add_routes(edit router: http.Router<Text>) {
  router.with(among_siblings, group => {
    group.write(
      "PUT /hosts/:host/namespaces/:name/uid_map",
      (caller: SignedIn<Text>, host: Name, name: Name, proposal: Proposal) => {
        propose(caller, host, name, :uid_map, proposal.lines)
      },
    )

    group.write(
      "PUT /hosts/:host/namespaces/:name/gid_map",
      (caller: SignedIn<Text>, host: Name, name: Name, proposal: Proposal) => {
        propose(caller, host, name, :gid_map, proposal.lines)
      },
    )

    group.write("POST /hosts/:host/namespaces/:name/allocation", allocate)
  })

  router.with(access.with_keys, group => {
    group.stream("GET /hosts/:host/namespaces/:name/rejections", list_rejections)
  })
}

data Proposal is Json { lines: List<Line> }

data Rejected is Json { explanation: format.Flat<Explanation>, recorded: Bool }

// This can't use database.write, which would discard the rejected proposal along with its 422. It
// needs no idempotency key, since the map that was accepted is accepted again.
fn propose(caller: SignedIn<Text>, host: Name, name: Name, kind: Kind, lines: [Line]) -> Response {
  writer = access.writer(caller, host)
  match database.change(caller, (state, tx) => state.propose(writer, name, kind, lines, tx.now)) {
    :accepted => http.json(200, `{"verdict":"accepted"}`)
    :rejected(refusal, recorded) => {
      reply = Rejected { explanation: format.Flat(verdicts.explain(refusal)), recorded }
      http.json(422, json.encode(reply))
    }
  }
}

data Wanted is Json { length: Int, pool_start: Int, pool_length: Int }
data Allocated is Json { verdict: Text = "accepted", lines: List<Line> }

// This ignores an idempotency key. A stored reply could give a range that's now another
// namespace's, and asking again without one gets the same line for as long as it's true.
fn allocate(caller: SignedIn<Text>, host: Name, name: Name, wanted: Wanted) -> Allocated {
  writer = access.writer(caller, host)
  wish = Wish.from_numbers(wanted.length, wanted.pool_start, wanted.pool_length)
    else fail error.bad_request("both lengths have to be at least 1, and the pool within 0 to 2^32")

  Allocated { lines: [database.change(caller, (state, _) => state.allocate(writer, name, wish))] }
}

data RejectionView is Json {
  map: Kind,
  proposed_at: Moment,
  lines: List<Line>,
  explanation: format.Flat<Explanation>,
}

fn view(proposal: RejectedProposal) -> RejectionView {
  RejectionView {
    map: proposal.kind,
    proposed_at: proposal.proposed_at,
    lines: proposal.lines,
    explanation: format.Flat(verdicts.explain(proposal.refusal)),
  }
}

fn list_rejections(
  caller: SignedIn<Text>,
  edit out: http.Stream,
  request: Request,
  host: Name,
  name: Name,
) {
  downloads.in_turn(caller, host, :history, () => {
    // The key may have been revoked while the request waited.
    reader = access.reader(caller, host)
    proposals = database.read(request, state => state.rejections_of(reader, name))
    out.send_with(http.json(200, ""), to => {
      to.add(`{"rejections":[`)
      for at, proposal in proposals {
        if at > 0 { to.add(",") }
        to.add(json.encode(view(proposal)))
      }

      to.add("]}")
    })
  })
}
