// The routes by which an admin describes the call center.
import error
import json { Json }
import server/http { Request, Response }
import server/verbs { Verbs }
import ./access { Admin, ClientReader, Supervisor }
import ./client { Client }
import ./names { Name }
import ./shift { Shift }
import ./state { GivenUp, State, database }

pub fn add_routes(edit router: http.Router<Text>) {
  // A definition with all the queues and changes that it may have is over the usual limit.
  router.with(http.Options { max_body: 1 << 20 }, group => {
    // allow(mass-assignment): an admin sets every field of a client
    group.write("PUT /clients/:client", put_client)
  })

  router.read("GET /clients/:client", get_client)

  // allow(mass-assignment): an admin sets every field of a shift
  router.write("PUT /shifts/:shift", put_shift)
  router.read("GET /shifts", list_shifts)
}

data Consent is http.Query { take_history: Bool = false }

fn put_client(
  admin: Admin,
  request: Request,
  client: Name,
  definition: Client,
  consent: Consent,
) -> Response {
  database.write(request, admin.caller, (state, _) => {
    define_client(edit state, client, definition, consent.take_history)
    http.json_of(200, definition)
  })
}

fn define_client(edit state: State, id: Text, definition: Client, take_history: Bool) {
  claim if succeeds {
    identical(state.clients.row(id), some(definition))
      and state.clients.differs_only_at((old state).clients, id)
      and every queue in definition.queues { state.given_up.row(queue) is none }
  }

  // A queue that another client gave up is taken only on request.
  claim every queue in definition.queues {
    if succeeds and (old state).given_up.row(queue) is some(it) { it.by == id or take_history }
  }

  // Who gave a queue up is remembered until it has a client again.
  claim every queue: Name {
    if succeeds and not definition.queues.has(queue) {
      if (old state).clients.row(id) is some(earlier) and earlier.queues.has(queue) {
        state.given_up.row(queue)?.by == id
      } else {
        state.given_up.row(queue) == (old state).given_up.row(queue)
      }
    }
  }

  if state.clients.has_conflict(id, definition) {
    fail error.conflict("one of these queues belongs to another client", code: "queue_taken")
  }

  has_history =
    definition.queues.any(queue => state.given_up.get(queue) is some(it) and it.by != id)
  if has_history and not take_history {
    fail error.conflict("one of these queues was another client's", code: "queue_has_history")
  }

  if state.clients.get(id) is some(earlier) {
    for queue in earlier.queues.difference(definition.queues) {
      state.given_up.put(queue, GivenUp { by: id })
    }
  }

  for queue in definition.queues { state.given_up.remove(queue) }
  state.clients.put(id, definition)
}

fn get_client(reader: ClientReader, request: Request) -> Client {
  error.found(database.read(request, state => state.clients.get(reader.client)))
}

fn put_shift(admin: Admin, request: Request, shift: Name, definition: Shift) -> Response {
  database.write(request, admin.caller, (state, _) => {
    state.shifts.put(shift, definition)
    http.json_of(200, definition)
  })
}

data Shifts is Json { shifts: Map<Text, Shift> }

fn list_shifts(_: Supervisor, request: Request) -> Shifts {
  database.read(request, state => Shifts { shifts: state.shifts.all().to_map() })
}
