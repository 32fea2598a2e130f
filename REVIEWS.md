# Reviews

## 2027-01-08, at 35e6464
One very small bug. Outside the gaps that README.md and NOTES.md name, no figure was wrong, no event was
lost, and no client saw another's data.

### What was tried
All of it was on the built server.
- 25 drawn call centers of 200 calls, with jumping clocks, dated rules, transfers between clients and times
  on each rule's edge. Their events were shuffled, partly repeated, and posted by eight callers at once.
  The verdicts, talk, hold, callers waiting and staffing of their days, periods, shifts and intervals agreed
  with a new model. So did long statuses and each client's look at each call. Shortfalls were tried only by hand.
- A call and its day, read as the call passed its limit and was then answered.
- Odd ids, paths, times, dates, fields and cursors. No key, a revoked one, the phone system's and another client's.
- Four kills during simultaneous posts, which lost no acknowledged batch. The server refused to start on a
  journal that was cut in half, or on data that another server was using.
- Paging through 27,880 waiting calls with the same time, 300 calls of 1,000 events each, and a period with
  240,000 statuses that each name 200 queues.

### Bugs
1. **A call whose whole id is the character U+FFFD is counted, but can't be looked up.** That's what a
   garbled byte turns into, so it's possible but very unlikely.
   - Input: post `queued` in one of Acme's queues, and `answered` 12 seconds later, with `"call": "\ufffd"`.
     Then `GET /clients/acme/calls/%EF%BF%BD`, and `GET /calls/%EF%BF%BD`.
   - Right answer: 200 with the call, since Acme's day counts it as prompt, and a client can look up the
     calls that its days count. NOTES.md doesn't list this id among those that are refused.
   - The program answers 404 `not_found` to both. Longer ids that have that character work.

### For the owner to decide
Each follows from a rule or a gap that's written down, and was seen. Each could hurt a user.
1. **A tie can give a call to the wrong client, with no warning.** A call enters Acme's queue by event "9",
   and Beta's in the same second by event "10", with no `sequence`. "10" goes first, so it's Beta's call,
   Acme gets 404 for it, and it isn't listed as irregular. A resume and a new hold in one second turned 60
   seconds of hold into talk, though that call is listed. Should `sequence` be required?
2. **Giving a queue to another client gives away its history.** After `sales` moved from Acme to Beta,
   Acme's past day had no calls. Beta's day counted Acme's old call, and Beta could look it up.
3. **A call that starts in a queue with no client is nobody's incoming call.** One that entered `menu`, and
   then gave up after 295 seconds in Acme's queue, has no verdict. Acme gets 404 for it.
4. **Some lost events leave no trace.** Without its `answered`, a served call is abandoned. Without its
   `hung_up`, an answered call has no talk. Neither is irregular or waiting. A lost `offline` staffs a
   queue all day for ever, though `long_statuses` shows that.
5. **A call with 1,000 events can't be ended.** One that looped between two queues had its hang-up refused
   with 409 `call_full`, along with the good events in that batch. It waits for ever, and five weeks later it
   made every interval with nobody free a shortfall. Posting the missing event, which is README.md's
   remedy, can't work here.
6. **A shared agent hides long waits.** With one free agent on two queues, and a caller waiting ten minutes
   in each, no shortfall is listed.
7. **A call that's passed on mixes two clients' work.** After a transfer with no queue, 600 seconds of talk
   with Beta's agent counted as Acme's. After a transfer to Beta's queue, Acme saw just when the callback
   that was asked for there was returned.
8. **The limits allow input that a shift can't report.** With 110 calls that each passed through 999
   different queues, the shift got 503 after 30 seconds. No real phone system is likely to send that. 300 calls
   that each looped 1,000 times between two queues took under a second.

## 2027-01-08, second review, at 95466b7
One more very small bug, of the same kind as the one above. Outside the gaps below, no figure was wrong and
no event was lost.

### What was tried
All of it was on the built server, and was chosen to go where the review above didn't.
- Shortfalls against a new model, on 150 drawn shifts at all three interval lengths. All 15,384 entries
  agreed, as did arrivals, callers waiting, staffing, long statuses and unassigned queues. Times were on and a
  microsecond beside each edge, limits changed during the shift, and names had NULs or began with one another.
- An upgrade. 20,000 calls that were saved by the first version (29abd49) gave the same reports and lists as
  a fresh load. That version then refused to start on the newer data.
- A year of 3,000 calls a day, with 1% never ended and 3,200 agents coming and going. A day or a shift took
  under 0.5 s, and 92 days under 10 s. Forty reports at once all came within 27 s, and posts didn't wait.
- Misspelled, null, doubled and out-of-range fields in definitions and events, repeated idempotency keys,
  odd client ids, and a period across a date that the clock skips and a day of 50 hours.
- Eight callers racing to take one queue, or to post different events with one id. One won each time.
- Damaged, cut and missing data files, a data folder behind a link or deleted in use, and a file that couldn't
  grow. The linked folder worked. The rest were refused or got an error, and never gave a wrong figure.

### Bugs
1. **A call is counted but can't be looked up if its id has a `.` or `..` set off by backslashes, or
   before a semicolon.** A real phone system is unlikely to send such an id.
   - Input: post `queued` in one of Acme's queues, and `answered` 12 seconds later, for the call `pbx\.\7`.
     Then `GET /clients/acme/calls/pbx%5C.%5C7`, and `GET /calls/pbx%5C.%5C7`. The ids `pbx\..\7`, `7\.`,
     `.;7` and `..;7` do the same.
   - Right answer: 200 with the call, since Acme's day counts it as prompt. NOTES.md says that only a
     control character, or a `.` or `..` between slashes, is refused.
   - The program answers 400 to both.

### For the owner to decide
These are new, and each was seen. Each follows from a rule that's written down, but could hurt a user.
1. **A call id that's used again swallows the later call.** Nothing says that ids must be unique for ever.
   Acme's call was answered, and a week later its id was used, with new event ids, for a caller who gave up in
   Beta's queue. Beta's day had no incoming call. If the first call had hung up, it's listed as irregular. If
   that hang-up was lost, nothing is listed, and Acme's day gains 604,790 seconds of talk.
2. **One wrong time spoils past reports for good.** A phone with an unset clock stamps `queued` at
   1970-01-01T00:00:05Z, and the call is answered on 2026-12-20. It's missing from that day, and waits through
   every day between, so the empty night of 12-15 went from no shortfalls to all 18 intervals. It isn't listed as
   waiting or irregular. Posting the right time is 409 under the same id, and changes nothing under a new
   one. Should there be a way to void an event, or a list of very long waits?
3. **A caller who overflows from queue to queue is never a shortfall.** With a limit of 20 seconds, one was
   moved between Acme's two queues every 15 seconds, and gave up after ten minutes. Both agents were on calls
   throughout. No interval is listed, since each transfer starts a new wait.
4. **A day that's over can show a target as met while most of its calls are undecided.** With two days allowed
   for a callback, yesterday had 1 prompt call and 9 callbacks still owed. It showed `is_over` true, 100%
   prompt, and its target of 80% met. Only `pending` warns of that, and no list shows the callbacks owed.
5. **A callback that's asked for after an answer is never shown as returned.** A call was answered,
   transferred to a queue, left it for a callback, and was called back 100 seconds later. The day has
   `left_for_callback` 1 and `callbacks_returned` 0, and the call has no `callback_returned_at`.
