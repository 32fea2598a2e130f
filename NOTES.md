# Notes

## Open questions
1. Is a call ever passed straight to another client's agent, with no queue? The events don't say whose
   agent that is, so its talk and hold go on counting toward the queue that it last entered. That's
   where rule 10 stops. Posting such a transfer with the other client's queue avoids it.

## Rules that must always hold
1. A transferred call counts once as an incoming call.
2. For every interval, calls waiting at the start plus arrivals equal calls leaving the queue plus
   those still waiting.
3. Daily percentages come from call counts, never from averaging interval percentages.
4. Every call falls in exactly one of my business days, even when the clocks change, and the
   supervisors' shifts count it just as my day does.
5. My calls are judged by my own rules for prompt answers, very short hang-ups and callbacks.
6. An event that was acknowledged is never lost, and one that's sent late or twice gives the same
   figures as one that's sent once and on time.
7. No client sees another client's figures.
8. If a caller waits past the client's limit in a queue with nobody free, supervisors see that
   interval, however many agents are signed in.
9. A queue isn't listed as a shortfall when every wait is within the limit and callers never
   outnumber the agents staffing it.
10. My talk and hold times never include time on a call while it's with another client.
11. A call sent outside unanswered counts once, by my rule for it, whatever happens to it afterward.
12. Supervisors see every status of 12 hours or more, other than `offline`, on a client's queue during
    their shift.

## Other rules
**Events**
- An event's id need only be unique within its call or its agent. A repeat is a duplicate if it says
  the same, and 409 `id_reused` if it doesn't. An event can't be corrected or removed.
- A time before 1970, or over an hour ahead of the server's clock, is 400 `bad_time`. Times are kept
  to the microsecond.
- Events with the same time go by `sequence`, which is optional. After that, their order is a guess. A
  call's go in their likeliest order (transfer with no queue, queue, transfer to a queue, answer or
  callback, hold, resume, transfer outside, hang-up). Any that are still tied, and an agent's, go by
  their ids as text.
- A name or an id has 1 to 100 bytes. A call has at most 1,000 events, a client or a status 200 queues,
  and a clock 500 changes. A rule's time is at most a week.
- A call whose id has a control character, or a `.` or `..` between slashes, is counted and listed,
  but `GET /calls/:id` answers 400.

**Calls**
- A call that never entered a queue is in no report. An event that doesn't fit its call, such as a
  hold in the queue, is set aside. Both make the call irregular.
- A call arrives at its first entry to a queue, even if that's posted as `transferred`. Such a call
  is irregular too, since an earlier entry may have been lost. Events before that entry are set aside.
- A direct call that's transferred to a queue counts as incoming, and is judged from that entry.
- A call whose first queue has no client is nobody's incoming call, wherever it goes next.
- The wait for an answer runs from the first queue entry, through any transfers, to the first answer.
  Nothing after that changes the verdict.
- A call that's sent outside with no outcome yet is `sent_outside` for good, and never a very short
  hang-up. It's listed as waiting only while it's in a queue again. In all else, that event is a
  transfer with no queue, so it's set aside before the first queue entry or after a hang-up.
- Entering another queue is a transfer, whether it's posted as `queued` or `transferred`. Entering the
  queue that the call is already waiting in changes nothing.
- A transfer keeps its call id. If the phone system gives each leg an id of its own, it has to post
  them all under the first, or each leg counts as an incoming call.
- A call that's transferred between two clients' queues is the first client's. The second sees it only
  as a stay in its queue.
- A caller who is still waiting is pending, and late once they can be neither prompt nor a very short
  hang-up. No wait expires, so a call whose hang-up was lost goes on waiting, in every later day,
  until that's posted.
- A hang-up says whether the caller asked for a callback, and a `called_back` event says when they
  were reached.
- A request for a callback leaves the queue, and is never a very short hang-up. Calling back someone who
  didn't ask for it leaves their call abandoned.
- Talk and hold go by the queue that the call last entered, even after a transfer with no queue or
  during a callback.
- Talk and hold times leave out a stretch that hasn't ended.

**Staffing**
- No status expires. It lasts until the agent's next one, however long that is.
- A status is long by its own length. The agent's next one ends it even if that says the same, or
  names no client's queue. One that's stamped at the present or later hasn't ended it yet.
- An agent on several queues counts once in a client's figures, and once in a shift's total.

**Shortfalls**
- A caller is no longer waiting at the moment that they leave, so a wait of just the limit isn't past it.
- A queue is listed however briefly it was outrun, even if its `outrun_seconds` rounds to 0.00.

**Days and shifts**
- A period includes its start and not its end. Intervals are counted from the start of the day or shift.
- A local time that the clock skips is reached as it jumps, and one that it repeats is reached the first
  time around. The last offset that was supplied applies from then on.
- A shift that ends at the time that it starts lasts a whole day. Shifts may overlap.
- A report stops at the present. A day or a shift that hasn't begun is 404 `not_begun`.
- A change of definitions restates past days. Every report goes by the client's current rules, clock and
  queues, and no day is ever closed.
- A queue belongs to one client. Giving it to another gives them its past calls too. One with no client
  is left out of a shift's totals and shortfalls, and listed under `unassigned_queues`.
- Figures are rounded to hundredths, with a half going up, after they've been added up.
