// Reads the server's replies.
import server/scenarios { Reply }
import ./scene { admin }

pub fn read_day(client: Str, date: Str) -> Reply { admin().get("/clients/{client}/days/{date}") }

// Each pair is a path in the reply, and the JSON that's expected there.
pub fn expect_members(reply: Reply, expected: [(Str, Str)]) {
  for (path, value) in expected { expect "{path} {reply.json_at(path)}" == "{path} {value}" }
}
