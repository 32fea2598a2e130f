// The access test in main.tests takes all the staff as one. This tells their roles apart.
import server/scenarios { TestClient, anonymous }
import ./sample_clients {
  define, define_night_shift, definition, manila, manila_night, shift_definition, utc,
  with_manila_center,
}
import ./sample_events { post_call }
import ./scene { admin, as_client, batch, client_key, phone, supervisor, with_server }

with scenarios

type Person = stranger | acme | zen | phone_system | supervisor | admin

fn Person.signed_in(self) -> TestClient {
  match self {
    :stranger => anonymous()
    :acme | :zen => as_client(@name)
    :phone_system => phone()
    :supervisor => supervisor()
    :admin => admin()
  }
}

// `refusal` is for someone who is signed in, and isn't allowed.
fn Person.status(self, is_allowed: Bool, success: Int = 200, refusal: Int = 403) -> Int {
  if is_allowed { success } else if self is :stranger { 401 } else { refusal }
}

test "each route lets in just those whom README.md lists" {
  who = each(Person.all)
  with_server(() => {
    define("acme", definition(["sales"]))
    define("zen", definition(["desk"]))
    define_night_shift(manila)
    post_call(phone(), "c", manila_night, [(3_600, "queued sales")])
    caller = who.signed_in()

    supervises = who is :supervisor | :admin
    for path in [
      "/clients/acme", "/clients/acme/days/2026-12-01",
      "/clients/acme/periods/2026-12-01/2026-12-02", "/clients/acme/calls/c",
    ] {
      expect caller.get(path).status() == who.status(supervises or who is :acme, refusal: 404)
    }

    for path in [
      "/shifts",
      "/shifts/night/days/2026-12-01",
      "/shifts/night/days/2026-12-01/shortfalls",
      "/calls/c",
      "/calls?only=waiting",
    ] {
      expect caller.get(path).status() == who.status(supervises)
    }

    is_admin = who is :admin
    shift = shift_definition(utc, "06:00", "14:00")
    spare_key = client_key("acme").text_at("id")
    expect caller.put("/clients/acme", definition([])).status() == who.status(is_admin)
    expect caller.put("/shifts/morning", shift).status() == who.status(is_admin)
    expect caller.get("/keys").status() == who.status(is_admin)
    expect caller.post("/keys", `{"role":"supervisor"}`).status() == who.status(is_admin, 201)
    expect caller.delete("/keys/{spare_key}").status() == who.status(is_admin, 204)

    expect caller.post("/events", batch([])).status() == who.status(who is :phone_system)
  })
}

test "anyone may ask whether the server is up" {
  with_manila_center(() => { expect anonymous().get("/healthz").status() == 200 })
}
