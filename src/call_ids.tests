// Calls whose ids are awkward to put in a path.
import server/scenarios { Reply }
import ./replies { read_day }
import ./sample_clients { definition, manila_night, with_manila_center }
import ./sample_events { call_events }
import ./scene { admin, batch, phone }

with scenarios

// Acme has a prompt call with each of the ids.
fn with_calls(ids: [Text], scene: fn()) {
  with_manila_center(() => {
    pbx = phone()
    events = ids.flat_map(id => call_events(id, manila_night, [
      (300, "queued sales"),
      (312, "answered ann"),
    ]))
    for part in events.chunks(1_000) { expect pbx.post("/events", batch(part)).status() == 200 }

    day = read_day("acme", "2026-12-01")
    expect day.int_at("total.answering.verdicts.prompt") == ids.size
    scene()
  })
}

fn from_both_routes(id: Str) -> List<Reply> {
  ["/calls", "/clients/acme/calls"].map(route => admin().get("{route}/{id.percent_encode()}"))
}

const odd_ids: List<Text> = [
  "\u{FFFD}",
  `pbx\.\7`,
  `pbx\..\7`,
  `7\.`,
  ".;7",
  "..;7",
  `pbx\7`,
  "a\u{FFFD}",
]

test "a call with a garbled id, or one with dots, is found" {
  with_calls(odd_ids, () => {
    id = odd_ids[each(0..odd_ids.size)]
    for reply in from_both_routes(id) { expect reply.status() == 200 and reply.text_at("id") == id }
  })
}

// Every way to join up to three of the pieces that a path may take for something else, and every
// character up to U+00FF by itself.
fn awkward_ids() -> List<Text> {
  pieces: List<Text> = ["", "a", ".", "..", "/", `\`, ";", "?", "%2F", "\u{FFFD}"]
  joined = pieces.flat_map(a => pieces.flat_map(b => pieces.map(c => "{a}{b}{c}")))
  Set.of(joined.filter(id => not id.is_empty()) + List.filled_by(256, i => "{Char(u8(i))}")).keys()
}

// The ids that README.md says a path can't carry.
fn is_refused(id: Str) -> Bool {
  id.bytes.any(byte => byte < 0x20 or byte == 0x7f)
    or (id.has('/') and id.split_in(ascii_set(`/\;`)).any(part => part is "." | ".."))
}

test "every call that's counted is found, unless README.md says that its id is refused" {
  set_time_limit(120s)
  ids = awkward_ids()
  with_calls(ids, () => {
    for id in ids {
      for reply in from_both_routes(id) {
        if is_refused(id) {
          expect reply.status() == 400 and reply.text_at("error") == "odd_path"
        } else {
          expect reply.status() == 200 and reply.text_at("id") == id
        }
      }
    }
  })
}

test "no other part of a path may have a dot by itself, or a backslash that isn't escaped" {
  with_calls(odd_ids, () => {
    for name in [".", "..", "%2e%2E", "..%3B7", "..;7", "7%5C.", `a\b`] {
      for reply in [
        admin().put("/clients/{name}", definition([])),
        admin().get("/clients/{name}/calls/7"),
        admin().get("/shifts/{name}/days/2026-12-01"),
        admin().get("/calls/{name}/7"),
        admin().delete("/keys/{name}"),
      ] {
        expect reply.status() == 400 and reply.text_at("error") == "odd_path"
      }
    }
  })
}
