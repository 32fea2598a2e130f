// The routes by which a supervisor looks into single calls.
import error
import json { Json }
import server/http { Request }
import server/verbs { Verbs }
import ./access { Supervisor }
import ./call { Call, Wait }
import ./call_log { CallLog, Concern }
import ./hundredths { Hundredths, seconds }
import ./names { Name }
import ./state { database }

pub fn add_routes(edit router: http.Router<Text>) {
  router.read("GET /calls/:id*", show)
  router.read("GET /calls", list)
}

// `rebuilt` is none for a call that never entered a queue, which no report counts.
data CallView { id: Text, rebuilt: Rebuilt? }
CallView is Json { writes_null = true }

data Rebuilt {
  outcome: Text,
  waits: List<Wait>,
  callback_returned_at: Moment?,
  was_transferred: Bool,
  began_with_transfer: Bool,
  talk_seconds: Hundredths,
  hold_seconds: Hundredths,
  events_set_aside: List<Name>,
}

fn CallView.of(id: Str, log: CallLog) -> CallView {
  CallView { id, rebuilt: call.rebuild(log.events).map(it => Rebuilt.of(it)) }
}

fn Rebuilt.of(whole: Call) -> Rebuilt {
  Rebuilt {
    outcome: match whole.outcome {
      :waiting => "waiting"
      :answered(_) => "answered"
      :abandoned(_) => "hung_up"
      :callback(_, _) => "asked_for_callback"
      :sent_outside => "sent_outside"
    },
    waits: whole.waits,
    callback_returned_at: if whole.outcome is :callback(_, returned) { returned } else { none },
    was_transferred: whole.was_transferred,
    began_with_transfer: whole.began_with_transfer,
    talk_seconds: seconds(whole.talk().micros()),
    hold_seconds: seconds(whole.hold().micros()),
    events_set_aside: whole.set_aside,
  }
}

fn show(_: Supervisor, request: Request, id: http.WithSlashes) -> CallView {
  database.read(request, state => CallView.of(id.text, error.found(state.calls.get(id.text))))
}

data Search is http.Query { only: Concern, cursor: Text = "" }
data Calls is Json { calls: List<CallView>, next: Text? }

// The oldest come first, since a call that has waited for hours has probably lost its hang-up.
fn list(_: Supervisor, request: Request, search: Search) -> Calls {
  database.read(request, state => {
    found = state.calls.all_by(it => it.concern).under(search.only.name)
    page = found.page(search.cursor, 100, (id, log) => CallView.of(id, log))
    Calls { calls: page.items, next: page.next }
  })
}
