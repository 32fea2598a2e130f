// How a path carries a call's id. The phone system chooses those, so one may be any text.
import error
import server/http { Order, Request, Response }
import ./call_routes

// The last segment of the path. `http.WithSlashes` takes a lone U+FFFD for one that's unreadable.
pub data CallId { text: Text }

pub CallId is http.Input {
  source = :starred

  fn read(request: Request, _name: Str) -> CallId {
    (_, segment) = path_as_sent(request).cut_last('/')
    CallId { text: error.found(segment?.percent_decode()) }
  }
}

fn path_as_sent(request: Request) -> Str { request.target().cut('?').0 }

// An id such as `..;7` needs `Config.dot_segments`, which is for the whole server. This refuses
// whatever else that lets through.
pub data DotsOnlyInCallIds {}

pub DotsOnlyInCallIds is Order<Text> {
  fn answer(self, edit arrived: http.Arrived<Text>, steps: http.OrderSteps<Text>) -> Response {
    if is_ambiguous(path_as_sent(arrived.request())) {
      fail error.bad_request("the path is ambiguous", code: "odd_path")
    }

    http.UsualOrder {}.answer(edit arrived, steps)
  }
}

const separators = ascii_set(`/\;`)

// Whether a proxy might read the path differently, apart from any dots in a call's id.
fn is_ambiguous(path: Str) -> Bool {
  without_id = if call_routes.ends_with_call_id(path) { path.cut_last('/').0 } else { path }
  decoded = without_id.percent_decode() else return false  // The router refuses that itself.

  // Allowing dots also lets through a bare `\` or `#`, which a proxy may take for a slash or for
  // the path's end. No id needs that, since it can be sent escaped.
  path.has('\\') or path.has('#') or decoded.split_in(separators).any(part => part is "." | "..")
}
