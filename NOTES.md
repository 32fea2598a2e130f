# Notes

## Open questions
SPEC.md is a brief, so these were decided without the owner.

1. **When has a queue outrun its staffing?** Taken as: whenever more callers are waiting in it than
   agents are staffing it, by the client's definition of staffing. An agent who serves several
   queues counts in full on each, so shared agents can hide a shortfall.
2. **How does the phone system report a callback?** The brief lists no event for one. Taken as: the
   hang-up says that the caller asked for one, and a `called_back` event says when they were reached.
3. **Does a transfer keep its call id?** Taken as yes. If the phone system gives each leg an id of
   its own, it has to post them all under the first, or each leg counts as an incoming call.
4. **Whose call is one that's transferred between two clients' queues?** Taken as the first
   client's. The second sees it only as an arrival in its queue.
5. **Should a change of definitions restate past days?** Taken as yes: every report is worked out
   from the events, by the client's current rules, clock and queues. No day is ever closed.

## Rules that must always hold
1. A transferred call counts once as an incoming call.
2. For every interval, calls waiting at the start plus arrivals equal calls leaving the queue plus
   those still waiting.
3. Daily percentages come from call counts, never from averaging interval percentages.
4. Every call falls in exactly one of my business days, even when the clocks change, and the
   supervisors' shifts count it just as my day does.
5. My calls are judged by my own rules for prompt answers, very short hang-ups and callbacks.
6. An event that was acknowledged is never lost, and one that's sent late or twice gives the same
   figures as one that's sent once and on time.
7. No client sees another client's figures.
