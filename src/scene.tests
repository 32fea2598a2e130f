// Helpers for the tests that run the real server on a simulated network, disk and clock. The clock
// starts on 2027-03-01, just after 09:00 UTC.
import server/scenarios { TestClient, as_user }
import ./main

const admin_token = "an-admin-token-for-the-tests"

pub fn with_server(scene: fn()) {
  scenarios.run(main.main, settings: ["ADMIN_TOKENS=root:{admin_token}"], scene)
}

pub fn admin() -> TestClient {
  as_user("admin").with_header("authorization", "Bearer {admin_token}")
}
