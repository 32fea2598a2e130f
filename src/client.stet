// A client of the call center, and its definitions.
import json { Json }
import ./names { Name }

pub type Queues = List<Name> where it.size <= 200

pub data Client is Json {
  queues: Queues,  // A call belongs to the client of the first queue that it enters.
}
