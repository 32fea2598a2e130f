# Reviews

## 2027-01-08, at 35e6464
One very small bug. Outside the gaps that README.md and NOTES.md name, no figure was wrong, no event was
lost, and no client saw another's data.

### What was tried
All of it was on the built server.
- 25 drawn call centers of 200 calls, with jumping clocks, dated rules, transfers between clients and times
  on each rule's edge. Their events were shuffled, partly repeated, and posted by eight callers at once.
  The verdicts, talk, hold, callers waiting and staffing of their days, periods, shifts and intervals agreed
  with a new model. So did long statuses and each client's look at each call. Shortfalls were tried only by hand.
- A call and its day, read as the call passed its limit and was then answered.
- Odd ids, paths, times, dates, fields and cursors. No key, a revoked one, the phone system's and another client's.
- Four kills during simultaneous posts, which lost no acknowledged batch. The server refused to start on a
  journal that was cut in half, or on data that another server was using.
- Paging through 27,880 waiting calls with the same time, 300 calls of 1,000 events each, and a period with
  240,000 statuses that each name 200 queues.

### Bugs
1. **A call whose whole id is the character U+FFFD is counted, but can't be looked up.** That's what a
   garbled byte turns into, so it's possible but very unlikely.
   - Input: post `queued` in one of Acme's queues, and `answered` 12 seconds later, with `"call": "\ufffd"`.
     Then `GET /clients/acme/calls/%EF%BF%BD`, and `GET /calls/%EF%BF%BD`.
   - Right answer: 200 with the call, since Acme's day counts it as prompt, and a client can look up the
     calls that its days count. NOTES.md doesn't list this id among those that are refused.
   - The program answers 404 `not_found` to both. Longer ids that have that character work.

### For the owner to decide
Each follows from a rule or a gap that's written down, and was seen. Each could hurt a user.
1. **A tie can give a call to the wrong client, with no warning.** A call enters Acme's queue by event "9",
   and Beta's in the same second by event "10", with no `sequence`. "10" goes first, so it's Beta's call,
   Acme gets 404 for it, and it isn't listed as irregular. A resume and a new hold in one second turned 60
   seconds of hold into talk, though that call is listed. Should `sequence` be required?
2. **Giving a queue to another client gives away its history.** After `sales` moved from Acme to Beta,
   Acme's past day had no calls. Beta's day counted Acme's old call, and Beta could look it up.
3. **A call that starts in a queue with no client is nobody's incoming call.** One that entered `menu`, and
   then gave up after 295 seconds in Acme's queue, has no verdict. Acme gets 404 for it.
4. **Some lost events leave no trace.** Without its `answered`, a served call is abandoned. Without its
   `hung_up`, an answered call has no talk. Neither is irregular or waiting. A lost `offline` staffs a
   queue all day for ever, though `long_statuses` shows that.
5. **A call with 1,000 events can't be ended.** One that looped between two queues had its hang-up refused
   with 409 `call_full`, along with the good events in that batch. It waits for ever, and five weeks later it
   made every interval with nobody free a shortfall. Posting the missing event, which is README.md's
   remedy, can't work here.
6. **A shared agent hides long waits.** With one free agent on two queues, and a caller waiting ten minutes
   in each, no shortfall is listed.
7. **A call that's passed on mixes two clients' work.** After a transfer with no queue, 600 seconds of talk
   with Beta's agent counted as Acme's. After a transfer to Beta's queue, Acme saw just when the callback
   that was asked for there was returned.
8. **The limits allow input that a shift can't report.** With 110 calls that each passed through 999
   different queues, the shift got 503 after 30 seconds. No real phone system is likely to send that. 300 calls
   that each looped 1,000 times between two queues took under a second.
