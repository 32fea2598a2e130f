# Notes

## Open questions
1. Should rule 18 cover a call's first stay? The ticket's simple rule leaves that out, and so does the
   program. So if a direct call is passed to a queue, and a transfer with no queue is stamped just after
   its `queued`, that wait is still cut short. It can't be told from a caller who was sent on at once.

## Rules that must always hold
1. A transferred call counts once as an incoming call.
2. For every interval, calls waiting at the start plus arrivals equal calls leaving the queue plus
   those still waiting.
3. Daily percentages come from call counts, never from averaging interval percentages.
4. Every call falls in exactly one of my business days, even when the clocks change, and the
   supervisors' shifts count it just as my day does.
5. My calls are judged by my own rules for prompt answers, very short hang-ups and callbacks.
6. An event that was acknowledged is never lost, and one that's sent late or twice gives the same
   figures as one that's sent once and on time.
7. No client sees another client's figures.
8. If a caller waits past the client's limit in a queue with nobody free, supervisors see that
   interval, however many agents are signed in.
9. A queue isn't listed as a shortfall when every wait is within the limit and callers never
   outnumber the agents staffing it.
10. My talk and hold times never include time on a call while it's with another client.
11. A call sent outside unanswered counts once, by my rule for it, whatever happens to it afterward.
12. Supervisors see every status of 12 hours or more, other than `offline`, on a client's queue during
    their shift.
13. My period counts each of my calls once, with the verdict that its day gives it, and its percentages
    come from those counts.
14. Adding a change of rules never alters my report for a day before its date.
15. A target is shown as met only when the exact counts meet it.
16. The verdict that I see on a call is the one that my day's report counts for it.
17. A queue never passes from one client to another unless an admin asks to move its history.
18. A caller's wait after a transfer is seen, even if the transfer is stamped up to 2 seconds after the
    queue entry.
19. A waiting call that has no hang-up can always be ended by posting one.

## Other rules
**Events**
- An event's id need only be unique within its call or its agent. A repeat is a duplicate if it says
  the same, and 409 `id_reused` if it doesn't. An event can't be corrected or removed.
- An event from before 2020 that's saved already stays, but sending it again is 400 `bad_time` too.
- Times are kept to the microsecond.
- Events with the same time go by `sequence`, which is optional. After that, their order is a guess. A
  call's go in their likeliest order (transfer with no queue, queue, transfer to a queue, answer or
  callback, hold, resume, transfer outside, hang-up). Any that are still tied, and an agent's, go by
  their ids as text.
- A name or an id has 1 to 100 bytes. A client or a status has at most 200 queues, and a clock 500
  changes. A rule's time is at most a week.
- A call takes 1,000 events besides one hang-up, in any order, and any more are 409 `call_full`. A second
  hang-up, such as a callback's, is one of the 1,000.

**Calls**
- A call that never entered a queue is in no report. An event that doesn't fit its call, such as a
  hold in the queue, is set aside. Both make the call irregular.
- A call arrives at its first entry to a queue, even if that's posted as `transferred`. Such a call
  is irregular too, since an earlier entry may have been lost. Events before that entry are set aside.
- A direct call that's transferred to a queue counts as incoming, and is judged from that entry.
- A call whose first queue has no client is nobody's incoming call, wherever it goes next.
- The wait for an answer runs from the first queue entry, through any transfers, to the first answer.
  Nothing after that changes the verdict.
- A call that's sent outside with no outcome yet is `sent_outside` for good, and never a very short
  hang-up. It's listed as waiting only while it's in a queue again. That event always ends a wait. In all
  else it's a transfer with no queue, so it's set aside before the first queue entry or after a hang-up.
- Entering another queue is a transfer, whether it's posted as `queued` or `transferred`. Entering the
  queue that the call is already waiting in changes nothing, so the 2 seconds in which a late transfer is
  ignored don't start again.
- A transfer keeps its call id. If the phone system gives each leg an id of its own, it has to post
  them all under the first, or each leg counts as an incoming call.
- A call that's transferred between two clients' queues is the first client's. The second sees it only
  as a stay in its queue.
- A transfer to another client's agent must be posted with that client's queue. Without one, the events
  don't say whose agent it is, so its talk and hold go on counting as before. That's where rule 10 stops.
- A caller who is still waiting is pending, and late once they can be neither prompt nor a very short
  hang-up. No wait expires, so a call whose hang-up was lost goes on waiting, in every later day,
  until that's posted.
- A hang-up says whether the caller asked for a callback, and a `called_back` event says when they
  were reached.
- A request for a callback leaves the queue, and is never a very short hang-up. Calling back someone who
  didn't ask for it leaves their call abandoned.
- Talk and hold go by the queue that the call last entered, even after a transfer with no queue or
  during a callback.
- Talk and hold times leave out a stretch that hasn't ended.

**A client's call**
- A client can look up just the calls that its days count as incoming, as they stand at the present.
  Any other id is 404 `not_found`, even that of a call that was transferred to one of its queues.
- Its waits, talk, hold and events set aside leave out whatever happened while the queue that the call
  last entered wasn't the client's own. Events before the first entry are shown.
- That goes for a queue with no client too, as in a day's talk and hold. Otherwise the reply would tell
  which queues have a client.
- Its outcome, verdict and `callback_returned_at` are those of the whole call, wherever it went.
- A supervisor or an admin gets the same reply there as the client.

**Dated rules and targets**
- A change of rules holds from the start of the client's business day `from`, until the next change.
  The client's `rules` hold before the first.
- In every report, a call is judged wholly by the rules of the business day in which it first arrived.
- A target is met if the exact prompt share is at least it, or the exact abandoned share at most it. It's
  null with no such target or no percentage. Shifts and whole periods have no targets.
- A target that's sent as null is left out, and one in quotes is read as its number.

**Staffing**
- No status expires. It lasts until the agent's next one, however long that is.
- A status is long by its own length. The agent's next one ends it even if that says the same, or
  names no client's queue. One that's stamped at the present or later hasn't ended it yet.
- An agent on several queues counts once in a client's figures, and once in a shift's total.

**Shortfalls**
- Each stay in a queue keeps the limit that the queue's client had when that stay began.
- A caller is no longer waiting at the moment that they leave, so a wait of just the limit isn't past it.
- A queue is listed however briefly it was outrun, even if its `outrun_seconds` rounds to 0.00.

**Days and shifts**
- A day, a shift or an interval includes its start and not its end. Intervals are counted from the start
  of the day or shift.
- A local time that the clock skips is reached as it jumps, and one that it repeats is reached the first
  time around. The last offset that was supplied applies from then on.
- A shift that ends at the time that it starts lasts a whole day. Shifts may overlap.
- A report stops at the present. A day or a shift that hasn't begun is 404 `not_begun`.
- A PUT replaces a client's whole definition, with its `rule_changes`, and so can restate past days. Only
  rules are dated. Every report goes by the client's current clock, queues, day's start and staffed
  statuses, and no day is ever closed.
- A queue belongs to one client at a time, along with all its past calls. One with no client is left out
  of a shift's totals and shortfalls, and listed under `unassigned_queues`.
- Only a queue's last client is remembered. So once its history has been moved, the client before has to
  ask for it too. `take_history` covers every queue in that PUT.
- Figures are rounded to hundredths, with a half going up, after they've been added up.

**Periods**
- A period is 1 to 92 of a client's business days, or else it's 400 `bad_period`. It stops at the
  present, and is 404 `not_begun` if its first day hasn't begun.
- Its parts are the days that have begun, split at each change of rules, even one that alters nothing.
  Each is judged on its own counts.
- A period's `to` is the date that was asked for, even if that hasn't begun.
