// The stored data, and the rules that every change to it follows.
import error
import server/saved_state { Tx }
import server/store
import ./access { Key }
import ./agent { StatusChange, StatusIndexes, StatusKey }
import ./call_log { CallIndexes, CallLog }
import ./client { Client }
import ./event { earliest_time }
import ./shift { Shift }

pub type State {
  pub clients: store.Table<Text, Client, store.InMemory, ClientIndexes> = store.Table(),
  // by queue, until it has a client again
  pub given_up: store.Table<Text, GivenUp> = store.Table(),
  pub shifts: store.Table<Text, Shift> = store.Table(),
  pub keys: store.Table<Text, Key, store.InMemory, KeyIndexes> = store.Table(),
  pub calls: store.Table<Text, CallLog, store.OnDisk, CallIndexes> = store.Table(),
  pub queues: store.Table<Text, Seen> = store.Table(),  // every one that a call was sent to
  pub statuses: store.Table<StatusKey, StatusChange, store.OnDisk, StatusIndexes> = store.Table(),
  pub queue_agents: store.Table<(Text, Text), Seen> = store.Table(),  // by queue, and then agent
}

// The last client of a queue that has none now.
pub data GivenUp { by: Text }

// The row of a table whose keys say it all.
pub data Seen {}

pub State is store.Tables

pub const database = saved_state.Database<State>.new()

pub data ClientIndexes { pub queue: store.Index<Text> }

ClientIndexes is store.Indexes<Text, Client> {
  fn add_keys(edit self, _id: Text, client: Client) {
    for queue in client.queues { @queue.add_unique(queue) }
  }
}

pub data KeyIndexes { pub hash: store.Index<Text> }

KeyIndexes is store.Indexes<Text, Key> {
  fn add_keys(edit self, _id: Text, key: Key) { @hash.add_unique(key.hash) }
}

pub State is saved_state.Stored {
  // A key may be revoked while a request that used it is still running.
  fn check_caller(self, user: saved_state.AppUser, _now: Moment) {
    hash = user.key_hash else return
    if @keys.find(it => it.hash, hash) is none { fail error.new(401, code: "key_revoked") }
  }

  fn rules(before: State, after: State, edit tx: Tx) {
    // A new table won't compile until it's named here, as a reminder to give it rules.
    State {
      clients: _,
      given_up: _,
      shifts: _,
      keys: _,
      calls: _,
      queues: _,
      statuses: _,
      queue_agents: _,
    } = after

    tx.guard_rule("only an admin changes the setup", only_admin_sets_up(before, after, tx.role))

    kept_marks = tx.keeps_rule(
      "a queue that's given up is marked until it has a client again",
      given_up_queues_are_marked(before, after),
    )
    proved require kept_marks

    tx.guard_rule("only the phone system adds events", only_phone_adds(before, after, tx.role))

    kept_events = tx.keeps_rule("an event is never changed or removed", events_stay(before, after))
    proved require kept_events

    kept_times = tx.keeps_rule("no event from before 2020 is added", clocks_were_set(before, after))
    proved require kept_times

    kept_lists =
      tx.keeps_rule("a queue lists everyone who has served it", agents_are_listed(before, after))
    proved require kept_lists
  }
}

fn only_admin_sets_up(before: State, after: State, role: Int) -> Bool {
  is_admin = role == access.admin_role
  after.clients.all_changes(before.clients, (_, _, _) => is_admin)
    and after.given_up.all_changes(before.given_up, (_, _, _) => is_admin)
    and after.shifts.all_changes(before.shifts, (_, _, _) => is_admin)
    and after.keys.all_changes(before.keys, (_, _, _) => is_admin)
}

fn given_up_queues_are_marked(before: State, after: State) -> Bool {
  after.clients.all_changes(before.clients, (id, earlier, later) => {
    (had, has) = (earlier?.queues else Set(), later?.queues else Set())
    had.all(queue => has.has(queue) or after.given_up.get(queue)?.by == id)
      and has.all(queue => not after.given_up.has(queue))
  })
}

fn only_phone_adds(before: State, after: State, role: Int) -> Bool {
  is_phone = role == access.phone_role
  after.calls.all_changes(before.calls, (_, _, _) => is_phone)
    and after.statuses.all_changes(before.statuses, (_, _, _) => is_phone)
}

fn events_stay(before: State, after: State) -> Bool {
  calls_only_grow = after.calls.all_changes(before.calls, (_, earlier, later) => {
    later is some(log) and log.continues(earlier else CallLog {})
  })

  calls_only_grow and after.statuses.all_old_rows(before.statuses, _ => false)
}

// Older events that are saved already stay.
fn clocks_were_set(before: State, after: State) -> Bool {
  calls_are_recent = after.calls.all_changes(before.calls, (_, earlier, later) => {
    later is not some(log) or log.adds_nothing_before(earliest_time, earlier else CallLog {})
  })

  calls_are_recent and after.statuses.all_changes(before.statuses, (key, earlier, _) => {
    earlier is not none or key.1 >= earliest_time
  })
}

fn agents_are_listed(before: State, after: State) -> Bool {
  lists_grow = after.statuses.all_changes(before.statuses, (key, _, added) => {
    added is not some(change) or change.queues.all(queue => after.queue_agents.has((queue, key.0)))
  })

  lists_grow and after.queue_agents.all_old_rows(before.queue_agents, _ => false)
}
