# Notes

## Rules that must always hold
1. A transferred call counts once as an incoming call.
2. For every interval, calls waiting at the start plus arrivals equal calls leaving the queue plus
   those still waiting.
3. A day's or a period's percentages come from its call counts, never from averaging other percentages.
4. Every call falls in exactly one of my business days, even when the clocks change, and the
   supervisors' shifts count it just as my day does.
5. My calls are judged by my own rules for prompt answers, very short hang-ups and callbacks.
6. An event that was acknowledged is never lost, and one that's sent late or twice gives the same
   figures as one that's sent once and on time.
7. No client sees another client's figures.
8. If a caller waits past the client's limit in a queue with nobody free, supervisors see that
   interval, however many agents are signed in.
9. A queue isn't listed as a shortfall when every wait is within the limit and callers never
   outnumber the agents staffing it.
10. My talk and hold times never include time on a call while it's with another client.
11. A call sent outside unanswered counts once, by my rule for it, whatever happens to it afterward.
12. Supervisors see every status of 12 hours or more, other than `offline`, on a client's queue during
    their shift.
13. My period counts each of my calls once, with the verdict that its day gives it.
14. Adding a change of rules never alters my report for a day before its date.
15. A target is shown as met only when the exact counts meet it.
16. The verdict that I see on a call is the one that my day's report counts for it.
17. A queue never passes from one client to another unless an admin asks to move its history.
18. A caller's wait after a transfer is seen, even if the transfer is stamped up to 2 seconds after the
    queue entry. The 2 seconds don't cover a call's first stay.
19. A waiting call that has no hang-up can always be ended by posting one.

## Other rules
These are the ones that neither SPEC.md nor README.md gives.

**Events**
- An event's id need only be unique within its call or its agent. A repeat is a duplicate if it says
  the same, and 409 `id_reused` if it doesn't. One from before 2020 is 400 `bad_time` even if it's saved.
- Times are kept to the microsecond.
- A call's events with the same time and `sequence` go in their likeliest order (transfer with no queue,
  queue, transfer to a queue, answer or callback, hold, resume, transfer outside, hang-up). Any that are
  still tied, and an agent's, go by their ids as text.
- A name or an id has 1 to 100 bytes. A client or a status has at most 200 queues, and a clock 500
  changes. A rule's time is at most a week.
- An event past a call's 1,000 and its one hang-up is 409 `call_full`. A second hang-up, such as a
  callback's, is one of the 1,000.

**Calls**
- A call arrives at its first entry to a queue, and is judged from then. It's irregular if that entry is
  posted as `transferred`, since an earlier one may have been lost. With no entry it's irregular, and in no
  report.
- An event that doesn't fit its call is set aside, and makes the call irregular. That's any event before
  the first entry, any after a hang-up until a `called_back`, and others such as a hold in the queue. A
  client is shown those from before the first entry too.
- Entering another queue is a transfer, whether it's posted as `queued` or `transferred`. Entering the
  queue that the call is already waiting in changes nothing, so rule 18's 2 seconds don't start again.
- A transfer keeps its call id. If the phone system gives each leg an id of its own, it has to post
  them all under the first, or each leg counts as an incoming call.
- The wait for an answer runs from the first queue entry, through any transfers, to the first answer.
  Nothing after that changes the verdict. A caller who is still waiting is pending, and late once they can
  be neither prompt nor a very short hang-up.
- A transfer outside always ends a wait, and so does a request for a callback. Neither is ever a very short
  hang-up. In all else, a transfer outside is one with no queue, but the call is then listed as waiting
  only while it's in a queue again.
- A `called_back` event says when the caller was reached. Calling back someone who didn't ask for it leaves
  their call abandoned.
- Talk and hold leave out a stretch that hasn't ended. A callback's go by the queue that the call last
  entered, like any other.

**Staffing and shortfalls**
- An agent's next status ends the last one even if it says the same, or names no client's queue. One
  that's stamped at the present or later hasn't ended it yet.
- An agent on several queues counts once in a client's staffing, and once in a shift's total.
- A caller is no longer waiting at the moment that they leave, so a wait of just the limit isn't past it.
- A queue is listed however briefly it was outrun, even if its `outrun_seconds` rounds to 0.00.

**Clients and queues**
- A target that's sent as null is left out, and one in quotes is read as its number.
- Only a queue's last client is remembered. So once its history has been moved, the client before has to
  ask for it too. `take_history` covers every queue in that PUT.
- A queue with no client is left out of a shift's totals and shortfalls, and listed under
  `unassigned_queues`.

**Days, shifts and periods**
- A day, a shift or an interval includes its start and not its end. Intervals are counted from the start
  of the day or shift.
- A local time that the clock skips is reached as it jumps, and one that it repeats is reached the first
  time around. The last offset that was supplied applies from then on.
- A shift that ends at the time that it starts lasts a whole day. Shifts may overlap, and have no targets.
- Every report stops at the present, and is 404 `not_begun` if its day, shift or first day hasn't begun. A
  period's `to` is still the date that was asked for.
- A period of no days, or of over 92, is 400 `bad_period`. It's split even at a change of rules that alters
  nothing, and each part is judged on its own counts.
- Figures are rounded to hundredths, with a half going up, after they've been added up.
