// Why taking the stored calls one at a time gives those that a client's days count.
part of call_view

proof fn rows_are_judged(rows: [(Text, CallLog)], client: Client, now: Moment) {
  decreases rows.size

  spec all = rows.filter_map(((_, log)) => log.as_of(now))
  spec own = all.filter(call => client.queues.has(call.waits[0].queue))
  claim own.map(call => Judged.of(call, client, now))
    == rows.filter_map(((_, log)) => judged_for(log, client, now))

  if rows.size > 0 { rows_are_judged(rows[..rows.size - 1], client, now) }
}
