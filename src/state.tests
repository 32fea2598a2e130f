// No route breaks a rule, so these tests make the bad changes by hand.
import json
import server/saved_state
import ./access { Key, admin_role, phone_role, supervisor_role }
import ./call_log { CallLog }
import ./sample_calls { events_of, second }
import ./sample_clients { definition }

const signed_out: StatusKey = ("ann", Moment.epoch(), 0, "1")
const start_of_2020 = 1_577_836_800

fn client_with(queues: [Str]) -> Client { json.decode<Client>(definition(queues)) }

fn rule_broken_by(role: Int, change: fn(edit State)) -> Text? {
  var before = State {}
  before.clients.insert("acme", client_with(["sales"]))
  before.given_up.insert("help", GivenUp { by: "acme" })
  before.calls.insert("c", CallLog { events: events_of([(0, :queued("q"))]) })
  before.statuses.insert(signed_out, StatusChange { status: :offline, queues: Set() })
  var after = copy before, tx = saved_state.fake_tx("someone", Moment.epoch(), role)
  change(edit after)
  saved_state.run_rules(before, after, edit tx)
  (tx.broken_rule?.text()).map(line => copy Str(line))
}

test "only an admin changes the setup" {
  key = Key { hash: "", grant: :supervisor }
  expect rule_broken_by(admin_role, state => state.keys.insert("k", key)) is none
  expect rule_broken_by(supervisor_role, state => state.keys.insert("k", key))
    == "only an admin changes the setup"
  expect rule_broken_by(supervisor_role, state => state.given_up.remove("help"))
    == "only an admin changes the setup"
}

test "a queue that's given up is marked until it has a client again" {
  rule = "a queue that's given up is marked until it has a client again"
  expect rule_broken_by(admin_role, state => state.clients.put("acme", client_with([]))) == rule
  expect rule_broken_by(admin_role, state => state.clients.remove("acme")) == rule
  expect rule_broken_by(admin_role, state => state.clients.put("bolt", client_with(["help"])))
    == rule
}

test "only the phone system adds events" {
  longer = CallLog { events: events_of([(0, :queued("q")), (start_of_2020, :answered("ann"))]) }
  expect rule_broken_by(phone_role, state => state.calls.put("c", longer)) is none
  expect rule_broken_by(admin_role, state => state.calls.put("c", longer))
    == "only the phone system adds events"
}

test "an event is never changed or removed" {
  rule = "an event is never changed or removed"
  altered = CallLog { events: events_of([(1, :queued("q"))]) }
  expect rule_broken_by(phone_role, state => state.calls.put("c", altered)) == rule
  expect rule_broken_by(phone_role, state => state.calls.put("c", CallLog {})) == rule
  expect rule_broken_by(phone_role, state => state.calls.remove("c")) == rule
  expect rule_broken_by(phone_role, state => state.statuses.remove(signed_out)) == rule
}

test "no event from before 2020 is added" {
  rule = "no event from before 2020 is added"
  longer = CallLog { events: events_of([(0, :queued("q")), (start_of_2020 - 1, :answered("ann"))]) }
  expect rule_broken_by(phone_role, state => state.calls.put(each("c", "new"), longer)) == rule

  key: StatusKey = ("bo", second(start_of_2020 - 1), 0, "1")
  change = StatusChange { status: :offline, queues: Set() }
  expect rule_broken_by(phone_role, state => state.statuses.insert(key, change)) == rule
}

test "a queue lists everyone who has served it" {
  change = StatusChange { status: :available, queues: Set.of(["q"]) }
  expect rule_broken_by(
    phone_role,
    state => state.statuses.insert(("bo", second(start_of_2020), 0, "1"), change),
  ) == "a queue lists everyone who has served it"
}
