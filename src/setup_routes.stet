// The routes by which an admin describes the call center.
import error
import json { Json }
import server/http { Request, Response }
import server/verbs { Verbs }
import ./access { Admin, ClientReader, Supervisor }
import ./client { Client }
import ./names { Name }
import ./shift { Shift }
import ./state { database }

pub fn add_routes(edit router: http.Router<Text>) {
  // A definition with all the queues and changes that it may have is over the usual limit.
  router.with(http.Options { max_body: 1 << 20 }, group => {
    // allow(mass-assignment): an admin sets every field of a client
    group.write("PUT /clients/:client", put_client)
  })

  router.read("GET /clients/:client", get_client)

  // allow(mass-assignment): an admin sets every field of a shift
  router.write("PUT /shifts/:shift", put_shift)
  router.read("GET /shifts", list_shifts)
}

fn put_client(admin: Admin, request: Request, client: Name, definition: Client) -> Response {
  database.write(request, admin.caller, (state, _) => {
    if state.clients.has_conflict(client, definition) {
      fail error.conflict("one of these queues belongs to another client", code: "queue_taken")
    }

    state.clients.put(client, definition)
    http.json_of(200, definition)
  })
}

fn get_client(reader: ClientReader, request: Request) -> Client {
  error.found(database.read(request, state => state.clients.get(reader.client)))
}

fn put_shift(admin: Admin, request: Request, shift: Name, definition: Shift) -> Response {
  database.write(request, admin.caller, (state, _) => {
    state.shifts.put(shift, definition)
    http.json_of(200, definition)
  })
}

data Shifts is Json { shifts: Map<Text, Shift> }

fn list_shifts(_: Supervisor, request: Request) -> Shifts {
  database.read(request, state => Shifts { shifts: state.shifts.all().to_map() })
}
