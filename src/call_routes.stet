// The routes by which a supervisor or a client looks into single calls.
import error
import json { Json }
import server/http { Request }
import server/verbs { Verbs }
import ./access { ClientReader, Supervisor }
import ./call_id { CallId }
import ./call_log { Concern }
import ./call_view { CallView, ClientCall }
import ./state { database }

pub fn add_routes(edit router: http.Router<Text>) {
  router.read("GET /calls/:id*", show)
  router.read("GET /calls", list)
  router.read("GET /clients/:client/calls/:id*", show_to_client)
}

// This has to match just the routes above that take a `CallId`. Any that it leaves out would refuse
// an id such as `..;7`, and any other that it matches would let dots through (call_id.stet).
pub fn ends_with_call_id(path: Str) -> Bool {
  path.split('/').list() is ["", "calls", _] | ["", "clients", _, "calls", _]
}

fn show(_: Supervisor, request: Request, id: CallId) -> CallView {
  database.read(request, state => CallView.of(id.text, error.found(state.calls.get(id.text))))
}

fn show_to_client(reader: ClientReader, request: Request, id: CallId) -> ClientCall {
  now = Clock.now()
  database.read(request, state => call_view.for_client(state, reader.client, id.text, now))
}

data Search is http.Query { only: Concern, cursor: Text = "" }
data Calls is Json { calls: List<CallView>, next: Text? }

// The oldest come first, since a call that has waited for hours has probably lost its hang-up.
fn list(_: Supervisor, request: Request, search: Search) -> Calls {
  database.read(request, state => {
    found = state.calls.all_by(it => it.concern).under(search.only.name)
    page = found.page(search.cursor, 100, (id, log) => CallView.of(id, log))
    Calls { calls: page.items, next: page.next }
  })
}
