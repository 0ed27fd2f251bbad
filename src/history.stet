// The route that sends a namespace's rejected proposals.
import format
import json { Json }
import server/http { Request, SignedIn }
import server/verbs { Verbs }
import ./access
import ./downloads
import ./id_map { Line }
import ./state { Kind, Name, RejectedProposal }
import ./verdicts { Explanation }

pub fn add_routes(edit router: http.Router<Text>) {
  router.with(access.with_keys, group => {
    group.stream("GET /hosts/:host/namespaces/:name/rejections", download)
  })
}

data RejectionView is Json {
  map: Kind,
  proposed_at: Moment,
  lines: List<Line>,
  explanation: format.Flat<Explanation>,
}

fn view(proposal: RejectedProposal) -> RejectionView {
  RejectionView {
    map: proposal.kind,
    proposed_at: proposal.proposed_at,
    lines: proposal.lines,
    explanation: format.Flat(verdicts.explain(proposal.reason)),
  }
}

fn download(
  caller: SignedIn<Text>,
  edit out: http.Stream,
  request: Request,
  host: Name,
  name: Name,
) {
  downloads.send(
    caller,
    edit out,
    request,
    host,
    :history,
    opening: `{"rejections":`,
    read_rows: (state, reader) => state.rejections_of(reader, name),
    encode: proposal => json.encode(view(proposal)),
  )
}
