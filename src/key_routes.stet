// The routes by which an admin issues and revokes keys.
import codec
import error
import json { Json }
import server/auth
import server/http { Request, Response }
import server/verbs { Verbs }
import ./access { Admin, Grant, Key }
import ./state { database }

pub fn add_routes(edit router: http.Router<Text>) {
  // allow(mass-assignment): an admin decides all that a key grants
  router.write("POST /keys", issue)
  router.read("GET /keys", list)
  router.write("DELETE /keys/:id", revoke)
}

data KeyView is Json { id: Text, grant: Grant }
data Keys is Json { keys: List<KeyView> }

fn issue(admin: Admin, request: Request, grant: Grant) -> Response {
  token = auth.new_token()
  database.write(request, admin.caller, (state, tx) => {
    if grant is :client(only) and not state.clients.has(only.client) {
      fail error.bad_request("there is no such client", code: "unknown_client")
    }

    id = tx.new_id()
    state.keys.insert(id, Key { hash: codec.hex(token.hash), grant })
    http.json_of(201, KeyView { id, grant }).with_token("key", token)
  })
}

fn list(_: Admin, request: Request) -> Keys {
  database.read(request, state => {
    Keys { keys: state.keys.all().map(row => KeyView { id: row.key(), grant: row.value().grant }) }
  })
}

fn revoke(admin: Admin, request: Request, id: Str) -> Response {
  database.write(request, admin.caller, (state, _) => {
    if not state.keys.has(id) { fail error.not_found() }
    state.keys.remove(id)
    http.empty(204)
  })
}
