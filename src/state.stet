// The stored data, and the rules that every change to it follows.
import server/saved_state { Tx }
import server/store
import ./access
import ./client { Client }

pub type State {
  pub clients: store.Table<Text, Client, store.InMemory, ClientIndexes> = store.Table(),
}

pub State is store.Tables

pub const database = saved_state.Database<State>.new()

pub data ClientIndexes { pub queue: store.Index<Text> }

ClientIndexes is store.Indexes<Text, Client> {
  fn add_keys(edit self, _id: Text, client: Client) {
    for queue in client.queues { @queue.add_unique(queue) }
  }
}

pub State is saved_state.Stored {
  fn rules(before: State, after: State, edit tx: Tx) {
    State { clients } = after

    is_admin = tx.role == access.admin_role
    tx.guard_rule(
      "only an admin changes a client",
      clients.all_changes(before.clients, (_, _, _) => is_admin),
    )
  }
}
