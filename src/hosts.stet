// The routes for the list of container hosts.
import json { Json }
import server/http { Created, Reply, Request, Response, Staff }
import server/verbs { Verbs }
import ./state { database, Name }

pub fn add_routes(edit router: http.Router<Text>) { router.write("POST /hosts", add) }

data NewHost is Json { name: Name }
data HostView is Json { name: Text, added_at: Moment }

fn add(operator: Staff<Text>, request: Request, new: NewHost) -> Response {
  database.write(request, operator, (state, tx) => {
    state.add_host(new.name, tx.now)
    Created(HostView { name: new.name, added_at: tx.now }).respond()
  })
}
