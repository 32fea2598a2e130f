// The ids that callers choose.

// Names a client, a queue, a shift, an agent, a call or an event.
pub type Name = Text where 1 <= it.size <= 100

pub type Names = Set<Name> where it.size <= 200
