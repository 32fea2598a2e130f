// How quickly the calls that arrived during a span of time were answered.
import json { Json }
import ./call { Call, Outcome }
import ./client { Client }
import ./counting
import ./hundredths { Hundredths, ratio, micros_per_second, seconds }
import ./judging { Verdict }
import ./local_clock { Day }
import ./span { Span }

// An incoming call, as its client sees it.
pub data Judged {
  arrived: Moment,
  outcome: Outcome,
  verdict: Verdict,
  is_short_hang_up: Bool,
  was_transferred: Bool,
  talk: Duration,  // These two leave out what followed an entry to a queue that isn't the client's.
  hold: Duration,
}

pub fn Judged.of(call: Call, client: Client, now: Moment) -> Judged {
  claim never panics
  claim result.arrived == call.waits[0].entered
  claim result.verdict == client.rules_at(call.waits[0].entered).judge(call, now)
  claim result.talk == call.waits.filter(it => client.queues.has(it.queue)).sum(it => it.talk)
  claim result.hold == call.waits.filter(it => client.queues.has(it.queue)).sum(it => it.hold)

  rules = client.rules_at(call.arrived())
  Judged {
    arrived: call.arrived(),
    outcome: call.outcome,
    verdict: rules.judge(call, now),
    is_short_hang_up: rules.is_short_hang_up(call),
    was_transferred: call.was_transferred,
    talk: call.waits.sum(wait => if client.queues.has(wait.queue) { wait.talk } else { 0s }),
    hold: call.waits.sum(wait => if client.queues.has(wait.queue) { wait.hold } else { 0s }),
  }
}

// Adding a change of rules alters nothing about a call that arrived on a day before its date.
pub proof fn earlier_calls_stay(
  before: Client,
  after: Client,
  position: Int,
  day: Day,
  call: Call,
  now: Moment,
) {
  require after.adds_change(before, position), day < after.rule_changes[position].from
  require before.business_day(day).has(call.arrived())

  claim Judged.of(call, after, now) == Judged.of(call, before, now)

  client.earlier_rules_stay(before, after, position, day)
  client.rules_hold_all_day(before, day, call.arrived())
  client.rules_hold_all_day(after, day, call.arrived())
}

fn Judged.answer_wait(self) -> Duration? {
  :answered(at) = @outcome else return none
  at - @arrived
}

pub data Outcomes {
  answered: Size,
  hung_up: Size,
  asked_for_callback: Size,
  sent_outside: Size,
  waiting: Size,
}

pub data Verdicts { prompt: Size, late: Size, abandoned: Size, excluded: Size, pending: Size }

// A percentage or an average of no calls is none.
pub data Answering {
  incoming: Size,
  outcomes: Outcomes,
  verdicts: Verdicts,
  prompt_percent: Hundredths?,
  abandoned_percent: Hundredths?,
  short_hang_ups: Size,
  callbacks_returned: Size,
  transferred: Size,
  average_answer_seconds: Hundredths?,
  longest_answer_seconds: Hundredths?,
  talk_seconds: Hundredths,
  hold_seconds: Hundredths,
}

pub Answering is Json { writes_null = true }

spec fn incoming(calls: [Judged], span: Span) -> Int {
  calls.count(call => span.start <= call.arrived < span.end)
}

spec fn judged_as(calls: [Judged], span: Span, verdict: Verdict) -> Int {
  calls.count(call => span.start <= call.arrived < span.end and call.verdict == verdict)
}

// Whether `percent` is `part` out of `whole`, to the nearest hundredth with a half rounded up.
spec fn is_percent(percent: Hundredths?, part: Int, whole: Int) -> Bool {
  shown = percent else return whole == 0
  (2 * shown.units - 1) * whole <= 20_000 * part < (2 * shown.units + 1) * whole
}

spec fn percent_base(calls: [Judged], span: Span) -> Int {
  judged_as(calls, span, :prompt)
    + judged_as(calls, span, :late)
    + judged_as(calls, span, :abandoned)
}

spec fn talk_micros(calls: [Judged], span: Span) -> Int {
  calls.sum(call => if span.has(call.arrived) { call.talk.micros() } else { 0 })
}

spec fn hold_micros(calls: [Judged], span: Span) -> Int {
  calls.sum(call => if span.has(call.arrived) { call.hold.micros() } else { 0 })
}

pub spec fn is_rounded(shown: Hundredths, micros: Int) -> Bool {
  -5_000 <= micros - 10_000 * shown.units < 5_000
}

spec fn Verdicts.counts(self, span: Span, calls: [Judged]) -> Bool {
  @prompt == judged_as(calls, span, :prompt)
    and @late == judged_as(calls, span, :late)
    and @abandoned == judged_as(calls, span, :abandoned)
    and @excluded == judged_as(calls, span, :excluded)
    and @pending == judged_as(calls, span, :pending)
}

// Whether the verdicts, percentages, talk and hold are those of the calls that arrived during the
// span.
pub spec fn Answering.counts(self, span: Span, calls: [Judged]) -> Bool {
  @incoming == incoming(calls, span)
    and @verdicts.counts(span, calls)
    and is_percent(@prompt_percent, judged_as(calls, span, :prompt), percent_base(calls, span))
    and is_percent(
      @abandoned_percent,
      judged_as(calls, span, :abandoned),
      percent_base(calls, span),
    )
    and is_rounded(@talk_seconds, talk_micros(calls, span))
    and is_rounded(@hold_seconds, hold_micros(calls, span))
}

// Exact counts and times, before anything is divided or rounded.
pub data Tally {
  incoming: Size,
  outcomes: Outcomes,
  verdicts: Verdicts,
  short_hang_ups: Size,
  callbacks_returned: Size,
  transferred: Size,
  answer_micros: i128,
  longest_answer_micros: Int?,
  talk_micros: i128,
  hold_micros: i128,
}

pub spec fn Tally.counts(self, span: Span, calls: [Judged]) -> Bool {
  @incoming == incoming(calls, span)
    and @verdicts.counts(span, calls)
    and @talk_micros == talk_micros(calls, span)
    and @hold_micros == hold_micros(calls, span)
}

// A day, a shift and an interval are each counted straight from their calls.
pub fn Tally.during(span: Span, calls: [Judged]) -> Tally {
  claim result.counts(span, calls)

  arrived = calls.filter(call => span.has(call.arrived))
  verdicts = Verdicts {
    prompt: arrived.count(call => call.verdict is :prompt),
    late: arrived.count(call => call.verdict is :late),
    abandoned: arrived.count(call => call.verdict is :abandoned),
    excluded: arrived.count(call => call.verdict is :excluded),
    pending: arrived.count(call => call.verdict is :pending),
  }

  prove verdicts.prompt == judged_as(calls, span, :prompt)
  prove verdicts.late == judged_as(calls, span, :late)
  prove verdicts.abandoned == judged_as(calls, span, :abandoned)
  prove verdicts.excluded == judged_as(calls, span, :excluded)
  prove verdicts.pending == judged_as(calls, span, :pending)
  prove arrived.sum(call => call.talk.micros()) == talk_micros(calls, span)
  prove arrived.sum(call => call.hold.micros()) == hold_micros(calls, span)

  answer_micros = arrived.filter_map(call => call.answer_wait().map(wait => wait.micros()))
  Tally {
    incoming: arrived.size,
    outcomes: Outcomes {
      answered: answer_micros.size,
      hung_up: arrived.count(call => call.outcome is :abandoned(_)),
      asked_for_callback: arrived.count(call => call.outcome is :callback(_, _)),
      sent_outside: arrived.count(call => call.outcome is :sent_outside),
      waiting: arrived.count(call => call.outcome is :waiting),
    },
    verdicts,
    short_hang_ups: arrived.count(call => call.is_short_hang_up),
    callbacks_returned: arrived.count(call => call.outcome is :callback(_, some(_))),
    transferred: arrived.count(call => call.was_transferred),
    answer_micros: answer_micros.sum(micros => i128(micros)),
    longest_answer_micros: answer_micros.max(),
    talk_micros: arrived.sum(call => i128(call.talk.micros())),
    hold_micros: arrived.sum(call => i128(call.hold.micros())),
  }
}

pub fn Tally.plus(self, other: Tally) -> Tally {
  Tally {
    incoming: @incoming + other.incoming,
    outcomes: Outcomes {
      answered: @outcomes.answered + other.outcomes.answered,
      hung_up: @outcomes.hung_up + other.outcomes.hung_up,
      asked_for_callback: @outcomes.asked_for_callback + other.outcomes.asked_for_callback,
      sent_outside: @outcomes.sent_outside + other.outcomes.sent_outside,
      waiting: @outcomes.waiting + other.outcomes.waiting,
    },
    verdicts: Verdicts {
      prompt: @verdicts.prompt + other.verdicts.prompt,
      late: @verdicts.late + other.verdicts.late,
      abandoned: @verdicts.abandoned + other.verdicts.abandoned,
      excluded: @verdicts.excluded + other.verdicts.excluded,
      pending: @verdicts.pending + other.verdicts.pending,
    },
    short_hang_ups: @short_hang_ups + other.short_hang_ups,
    callbacks_returned: @callbacks_returned + other.callbacks_returned,
    transferred: @transferred + other.transferred,
    answer_micros: @answer_micros + other.answer_micros,
    longest_answer_micros: [self, other].filter_map(it => it.longest_answer_micros).max(),
    talk_micros: @talk_micros + other.talk_micros,
    hold_micros: @hold_micros + other.hold_micros,
  }
}

pub fn Answering.of(tally: Tally) -> Answering {
  verdicts = tally.verdicts
  base = verdicts.prompt + verdicts.late + verdicts.abandoned
  answered = i128(tally.outcomes.answered)
  Answering {
    incoming: tally.incoming,
    outcomes: tally.outcomes,
    verdicts,
    prompt_percent: percent(verdicts.prompt, base),
    abandoned_percent: percent(verdicts.abandoned, base),
    short_hang_ups: tally.short_hang_ups,
    callbacks_returned: tally.callbacks_returned,
    transferred: tally.transferred,
    average_answer_seconds: if answered == 0 {
      none
    } else {
      ratio(tally.answer_micros, answered * micros_per_second)
    },
    longest_answer_seconds: tally.longest_answer_micros.map(micros => seconds(micros)),
    talk_seconds: seconds(tally.talk_micros),
    hold_seconds: seconds(tally.hold_micros),
  }
}

fn percent(part: Int, whole: Int) -> Hundredths? {
  require 0 <= part <= whole

  claim is_percent(result, part, whole)

  if whole == 0 { none } else { ratio(i128(part) * 100, whole) }
}

// A day's counts are the sums of its intervals' counts, and so are a shift's, wherever they're cut.
pub proof fn counts_add_up(whole: Span, first: Span, rest: Span, calls: [Judged]) {
  require whole.start == first.start, first.end == rest.start, rest.end == whole.end

  claim incoming(calls, whole) == incoming(calls, first) + incoming(calls, rest)
  claim every verdict: Verdict {
    judged_as(calls, whole, verdict)
      == judged_as(calls, first, verdict) + judged_as(calls, rest, verdict)
  }

  claim talk_micros(calls, whole) == talk_micros(calls, first) + talk_micros(calls, rest)
  claim hold_micros(calls, whole) == hold_micros(calls, first) + hold_micros(calls, rest)
}

// Neither the order of the calls matters, nor those that arrived at other times.
pub proof fn same_calls_count_alike(span: Span, a: [Judged], b: [Judged]) {
  require every call: Judged {
    not span.has(call.arrived) or a.count_of(call) == b.count_of(call)
  }

  claim every answering: Answering { answering.counts(span, a) == answering.counts(span, b) }
  claim every tally: Tally { tally.counts(span, a) == tally.counts(span, b) }

  counting.same_sum(
    a,
    b,
    call => span.has(call.arrived),
    call => if span.has(call.arrived) { call.talk.micros() } else { 0 },
  )
  counting.same_sum(
    a,
    b,
    call => span.has(call.arrived),
    call => if span.has(call.arrived) { call.hold.micros() } else { 0 },
  )
  prove every verdict: Verdict { judged_as(a, span, verdict) == judged_as(b, span, verdict) } by {
    counting.same_count(
      a,
      b,
      call => span.start <= call.arrived < span.end and call.verdict == verdict,
    )
  }
}
