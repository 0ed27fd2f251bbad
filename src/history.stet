// The route that sends a namespace's rejected proposals.
import format
import json { Json }
import server/http { Request, SignedIn }
import server/verbs { Verbs }
import ./access
import ./downloads
import ./id_map { Line }
import ./state { database, Kind, Name, RejectedProposal }
import ./verdicts { Explanation }

pub fn add_routes(edit router: http.Router<Text>) {
  router.with(access.with_keys, group => {
    group.stream("GET /hosts/:host/namespaces/:name/rejections", list_rejections)
  })
}

data RejectionView is Json {
  map: Kind,
  proposed_at: Moment,
  lines: List<Line>,
  explanation: format.Flat<Explanation>,
}

fn view(proposal: RejectedProposal) -> RejectionView {
  RejectionView {
    map: proposal.kind,
    proposed_at: proposal.proposed_at,
    lines: proposal.lines,
    explanation: format.Flat(verdicts.explain(proposal.refusal)),
  }
}

fn list_rejections(
  caller: SignedIn<Text>,
  edit out: http.Stream,
  request: Request,
  host: Name,
  name: Name,
) {
  downloads.in_turn(caller, host, :history, () => {
    // The key may have been revoked while the request waited.
    reader = access.reader(caller, host)
    proposals = database.read(request, state => state.rejections_of(reader, name))
    out.send_with(http.json(200, ""), to => {
      to.add(`{"rejections":[`)
      for at, proposal in proposals {
        if at > 0 { to.add(",") }
        to.add(json.encode(view(proposal)))
      }

      to.add("]}")
    })
  })
}
