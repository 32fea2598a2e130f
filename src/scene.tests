// Helpers for the tests that run the real server on a simulated network, disk and clock. The clock
// starts on 2027-03-01, just after 09:00 UTC.
import json
import server/scenarios { Reply, TestClient, as_user }
import ./main

const admin_token = "an-admin-token-for-the-tests"

pub fn with_server(scene: fn()) {
  scenarios.run(main.main, settings: ["ADMIN_TOKENS=root:{admin_token}"], scene)
}

pub fn admin() -> TestClient {
  as_user("admin").with_header("authorization", "Bearer {admin_token}")
}

// Whoever holds the key in a reply from POST /keys.
pub fn holder(name: Str, issued: Reply) -> TestClient {
  as_user(name).with_header("authorization", "Bearer {issued.text_at("key")}")
}

pub fn phone() -> TestClient {
  holder("phone", admin().post("/keys", `{"role":"phone_system"}`))
}

pub fn supervisor() -> TestClient {
  holder("supervisor", admin().post("/keys", `{"role":"supervisor"}`))
}

pub fn client_key(client: Str) -> Reply {
  admin().post("/keys", json.object().put("role", "client").put("client", client).finish())
}

// Whoever holds a new key for that client.
pub fn as_client(client: Str) -> TestClient { holder(client, client_key(client)) }

// The body of POST /events.
pub fn batch(events: [Text]) -> Text { "\{\"events\":[{events.join(",")}]}" }
