# Notes

## Open questions
1. Should a client's figures stop where its call is transferred to another client? Today they don't,
   since the call stays the first one's, so it can see how long the other's agents talked on that
   call. That's where rule 7 stops, and README.md has the details under "Where clients meet". Cutting
   the call there would leave that talk in nobody's figures, and an unanswered call with no verdict.

## Rules that must always hold
1. A transferred call counts once as an incoming call.
2. For every interval, calls waiting at the start plus arrivals equal calls leaving the queue plus
   those still waiting.
3. Daily percentages come from call counts, never from averaging interval percentages.
4. Every call falls in exactly one of my business days, even when the clocks change, and the
   supervisors' shifts count it just as my day does.
5. My calls are judged by my own rules for prompt answers, very short hang-ups and callbacks.
6. An event that was acknowledged is never lost, and one that's sent late or twice gives the same
   figures as one that's sent once and on time.
7. No client sees another client's figures.
8. If a caller waits past the client's limit in a queue with nobody free, supervisors see that
   interval, however many agents are signed in.
9. A queue isn't listed as a shortfall when every wait is within the limit and callers never
   outnumber the agents staffing it.

## Other rules
**Events**
- An event's id need only be unique within its call or its agent. A repeat is a duplicate if it says
  the same, and 409 `id_reused` if it doesn't. An event can't be corrected or removed.
- A time before 1970, or over an hour ahead of the server's clock, is 400 `bad_time`. Times are kept
  to the microsecond.
- Events with the same time go by `sequence`. After that, a call's go in their likeliest order (queue,
  answer, hold, resume, hang-up), and an agent's by id.
- A name or an id has 1 to 100 bytes. A call has at most 1,000 events, a client or a status 200 queues,
  and a clock 500 changes. A rule's time is at most a week.

**Calls**
- A call that never entered a queue is in no report. An event that doesn't fit its call, such as a
  hold in the queue, is set aside. Both make the call irregular.
- A call arrives at its first entry to a queue, even if that's posted as `transferred`. Such a call
  is irregular too, since an earlier entry may have been lost. Events before that entry are set aside.
- The wait for an answer runs from the first queue entry, through any transfers, to the first answer.
  Nothing after that changes the verdict.
- Entering another queue is a transfer, whether it's posted as `queued` or `transferred`. Entering the
  queue that the call is already waiting in changes nothing.
- A transfer keeps its call id. If the phone system gives each leg an id of its own, it has to post
  them all under the first, or each leg counts as an incoming call.
- A call that's transferred between two clients' queues is the first client's. The second sees it only
  as a stay in its queue.
- A caller who is still waiting is pending, and late once they can be neither prompt nor a very short
  hang-up. A call whose hang-up was lost goes on waiting, in every later day, until that's posted.
- A hang-up says whether the caller asked for a callback, and a `called_back` event says when they
  were reached.
- A request for a callback leaves the queue, and is never a very short hang-up. Calling back someone who
  didn't ask for it leaves their call abandoned.
- Talk and hold times leave out a stretch that hasn't ended.

**Staffing**
- A status lasts until the agent's next one, however long that is.
- An agent on several queues counts once in a client's figures, and once in a shift's total.

**Shortfalls**
- A caller is no longer waiting at the moment that they leave, so a wait of just the limit isn't past it.
- A queue is listed however briefly it was outrun, even if its `outrun_seconds` rounds to 0.00.

**Days and shifts**
- A period includes its start and not its end. Intervals are counted from the start of the day or shift.
- A local time that the clock skips is reached as it jumps, and one that it repeats is reached the first
  time around. The last offset that was supplied applies from then on.
- A shift that ends at the time that it starts lasts a whole day. Shifts may overlap.
- A report stops at the present. A day or a shift that hasn't begun is 404 `not_begun`.
- A change of definitions restates past days. Every report goes by the client's current rules, clock and
  queues, and no day is ever closed.
- A queue belongs to one client. Giving it to another gives them its past calls too. One with no client
  is left out of a shift's totals and shortfalls, and listed under `unassigned_queues`.
- Figures are rounded to hundredths, with a half going up, after they've been added up.
