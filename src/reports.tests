// Checks whole reports against a model. The model starts from the story of each call and counts
// straight from that. The server gets only the stories' events, shuffled and with some sent twice.
import json
import time
import ./agent_stories { Stint }
import ./answering { Answering, Outcomes, Verdicts }
import ./call_stories { Doing, Length, Nudge, Queue, Scene, hour }
import ./call_view { ClientCall }
import ./day_report { client_day }
import ./drawn_center { Account, Center, Terms, dates, long_after, owner }
import ./flow { Flow }
import ./hundredths { Hundredths }
import ./judging { Verdict }
import ./period
import ./shift_report { Unassigned, shift_day }
import ./staffing { Staffing }
import ./targets { TargetsMet }
import ./state

// A call, as the client of its first queue sees it `now`.
data Incoming { id: Text, scenes: List<Scene>, account: Account, terms: Terms, now: Moment }

fn Incoming.arrived(self) -> Moment { @scenes[0].from }

// The scenes from when the caller first spoke to an agent, was sent outside or hung up.
fn Incoming.after_wait(self) -> List<Scene> {
  copy @scenes[
    @scenes.find_where(it => it.doing is :talking | :outside | :gone(_)) else @scenes.size..
  ]
}

fn Incoming.ending(self) -> Doing? { @after_wait().first()?.doing }

fn Incoming.waited(self) -> Duration { (@after_wait().first()?.from else @now) - @arrived() }

fn Incoming.is_short_hang_up(self) -> Bool {
  @ending() is some(:gone(false)) and @waited() < 1s * @terms.short_under.seconds
}

fn Incoming.verdict(self) -> Verdict {
  is_in_time = @waited() <= 1s * @terms.prompt_within.seconds
  match @ending() {
    none => if is_in_time or @waited() < 1s * @terms.short_under.seconds { :pending } else { :late }
    some(:talking) => if is_in_time { :prompt } else { :late }
    some(:gone(false)) if @is_short_hang_up() =>
      Verdict.from_name(@terms.short_counts_as.name) else panic("it's named for a verdict")
    some(:gone(false)) => :abandoned
    some(:outside) =>
      Verdict.from_name(@terms.outside_counts_as.name) else panic("it's named for a verdict")
    some(_) => @callback_verdict()
  }
}

fn Incoming.callback_verdict(self) -> Verdict {
  match @terms.callbacks {
    :excluded => :excluded
    :abandoned => :abandoned
    :prompt_within(limit) => {
      deadline = @after_wait()[0].from + 1s * limit.seconds
      reached = @after_wait().get(1) else return if @now <= deadline { :pending } else { :late }
      if reached.from <= deadline { :prompt } else { :late }
    }
  }
}

// Only the time while the last queue that it entered was one of its own client's.
fn Incoming.micros_spent(self, doing: Doing) -> Int {
  var micros = 0, is_at_home = true
  for i in 1..@scenes.size {
    scene = @scenes[i - 1]
    if scene.doing is :waiting(queue) { is_at_home = owner(queue) == @account }
    if is_at_home and scene.doing == doing { micros += (@scenes[i].from - scene.from).micros() }
  }

  micros
}

fn Incoming.check(self, shown: ClientCall) {
  var own_stays = List<(Text, Moment, Moment?)>()
  for i, scene in @scenes {
    if scene.doing is :waiting(queue) and owner(queue) == @account {
      own_stays.push((queue.name, scene.from, @scenes.get(i + 1)?.from))
    }
  }

  expect shown.id == @id and shown.verdict == @verdict()
  expect shown.rebuilt.waits.map(it => ("{it.queue}", it.entered, it.exit?.at)) == own_stays
  expect shown.rebuilt.talk_seconds == in_seconds(@micros_spent(:talking))
  expect shown.rebuilt.hold_seconds == in_seconds(@micros_spent(:on_hold))
}

// Rounds a half upward, and is none if there's nothing to divide by.
fn share(part: Int, whole: Int) -> Hundredths? {
  if whole == 0 { return none }
  Hundredths.units(100 * part / whole + Int(2 * (100 * part % whole) >= whole))
}

fn in_seconds(micros: Int) -> Hundredths { share(micros, 1_000_000) else panic("it's not 0") }

fn answering_of(calls: [Incoming]) -> Answering {
  [prompt, late, abandoned, excluded, pending] =
    Verdict.all.map(verdict => calls.count(it => it.verdict() == verdict)) else panic("there are 5")
  waits = calls.filter(it => it.ending() is some(:talking)).map(it => it.waited().micros())
  callbacks = calls.filter(it => it.ending() is some(:gone(true)))
  Answering {
    incoming: calls.size,
    outcomes: Outcomes {
      answered: waits.size,
      hung_up: calls.count(it => it.ending() is some(:gone(false))),
      asked_for_callback: callbacks.size,
      sent_outside: calls.count(it => it.ending() is some(:outside)),
      waiting: calls.count(it => it.ending() is none),
    },
    verdicts: Verdicts { prompt, late, abandoned, excluded, pending },
    prompt_percent: share(100 * prompt, calls.size - excluded - pending),
    abandoned_percent: share(100 * abandoned, calls.size - excluded - pending),
    short_hang_ups: calls.count(it => it.is_short_hang_up()),
    callbacks_returned: callbacks.count(it => it.after_wait().size > 1),
    transferred: calls.count(
      it => it.scenes[1..].any(at => at.doing is :waiting(_) | :in_transit | :outside)
    ),
    average_answer_seconds: share(waits.sum(), 1_000_000 * waits.size),
    longest_answer_seconds: waits.max().map(micros => in_seconds(micros)),
    talk_seconds: in_seconds(calls.sum(it => it.micros_spent(:talking))),
    hold_seconds: in_seconds(calls.sum(it => it.micros_spent(:on_hold))),
  }
}

// Targets are whole hundredths, so it cuts each share to those, toward the side that misses.
fn targets_met(calls: [Incoming], terms: Terms) -> TargetsMet {
  base = calls.count(it => it.verdict() is not :excluded | :pending)
  if base == 0 { return TargetsMet { prompt: none, abandoned: none } }

  prompt = (10_000 * calls.count(it => it.verdict() is :prompt)).floor_div(base)
  abandoned = (10_000 * calls.count(it => it.verdict() is :abandoned)).ceil_div(base)
  TargetsMet {
    prompt: terms.prompt_target.map(target => prompt >= target.percent.units),
    abandoned: terms.abandoned_target.map(target => abandoned <= target.percent.units),
  }
}

data Stay { queue: Queue, is_first: Bool, entered: Moment, next: Scene? }

fn Stay.is_waiting_before(self, at: Moment) -> Bool {
  @entered < at and (@next is not some(next) or next.from >= at)
}

fn check_flow(flow: Flow, stays: [Stay], start: Moment, end: Moment) {
  arrivals = stays.filter(it => start <= it.entered < end)
  exits = stays.filter_map(it => it.next).filter(it => start <= it.from < end).map(it => it.doing)
  expect flow.waiting_at_start == stays.count(it => it.is_waiting_before(start))
  expect flow.arrived_new == arrivals.count(it => it.is_first)
  expect flow.arrived_by_transfer == arrivals.count(it => not it.is_first)
  expect flow.left_answered == exits.count(it => it is :talking)
  expect flow.left_abandoned == exits.count(it => it is :gone(false))
  expect flow.left_for_callback == exits.count(it => it is :gone(true))
  expect flow.left_by_transfer == exits.count(it => it is :waiting(_) | :in_transit | :outside)
  expect flow.waiting_at_end == stays.count(it => it.is_waiting_before(end))
}

// Each day, and the hours at which it starts and ends, worked out by hand.
const days: List<(Account, Day, Int, Int)> = [
  (:acme, dates[0], -20, 4),
  (:acme, dates[1], 4, 29),
  (:acme, dates[2], 29, 53),
  (:zen, dates[0], -21, 3),
  (:zen, dates[1], 3, 27),
  (:zen, dates[2], 27, 51),
]

fn day_of(at: Moment, account: Account) -> Day {
  for (whose, date, first_hour, end_hour) in days {
    if whose == account and hour(first_hour) <= at < hour(end_hour) { return date }
  }

  panic("every story begins in one of the days")
}

data Model {
  center: Center,
  now: Moment,
  calls: List<Incoming> = [],
  stays: List<Stay> = [],
  stints: List<Stint>,
}

fn Model.of(center: Center, now: Moment) -> Model {
  var model = Model { center, now, stints: center.agents.flat_map(agent => agent.stints()) }
  for id, story in center.stories {
    scenes = story.scenes().filter(it => it.from < now)
    if not scenes.is_empty() and owner(story.queue) is some(account) {
      terms = center.contract(account).terms_on(day_of(scenes[0].from, account))
      model.calls.push(Incoming { id: "{id}", scenes, account, terms, now })
    }

    for i, scene in scenes {
      :waiting(queue) = scene.doing else continue
      model.stays.push(Stay {
        queue,
        is_first: i == 0,
        entered: scene.from,
        next: scenes.get(i + 1),
      })
    }
  }

  model
}

fn Model.staffing(self, accounts: [Account], start: Moment, end: Moment) -> Staffing {
  worked = @stints.sum(stint => {
    counts = stint.queues.any(queue => {
      owner(queue) is some(account)
        and accounts.has(account)
        and @center.contract(account).staffed_statuses.has(stint.status)
    })

    time_in = min(stint.to else end, end) - max(stint.from, start)
    if counts and time_in > 0s { time_in.micros() } else { 0 }
  })

  Staffing {
    staffed_seconds: in_seconds(worked),
    average_agents: share(worked, (end - start).micros()),
  }
}

fn Model.incoming(self, accounts: [Account], start: Moment, end: Moment) -> List<Incoming> {
  @calls.filter(it => accounts.has(it.account) and start <= it.arrived() < end)
}

fn Model.check(self, figures: Figures, accounts: [Account], start: Moment, end: Moment) {
  stays = @stays.filter(it => owner(it.queue) is some(account) and accounts.has(account))
  expect time.parse(figures.start) == start and time.parse(figures.end) == end
  expect figures.answering == answering_of(@incoming(accounts, start, end))
  check_flow(figures.queue, stays, start, end)
  expect figures.staffing == @staffing(accounts, start, end)
}

fn Model.check_hours(self, intervals: [Figures], accounts: [Account], start: Moment, end: Moment) {
  expect intervals.size == (end - start).micros().ceil_div(1h.micros())
  for i, figures in intervals {
    @check(figures, accounts, start + 1h * i, min(start + 1h * (i + 1), end))
  }
}

fn Model.check_unassigned(self, listed: [Unassigned], start: Moment, end: Moment) {
  stays = @stays.filter(it => it.queue is :spare)
  was_used = stays.any(it => it.is_waiting_before(start) or start <= it.entered < end)
  expect listed.map(it => it.name) == if was_used { ["spare"] } else { [] }
  for spare in listed { check_flow(spare.queue, stays, start, end) }
}

fn Model.asked(self, day: Day) -> Asked { Asked { day, interval: 1h, now: @now } }

// Returns how many incoming calls were reported in all.
fn Model.check_days(self, state: state.State) -> Int {
  var incoming = 0
  for (account, date, first_hour, end_hour) in days {
    (start, end) = (hour(first_hour), min(hour(end_hour), @now))
    if @now < start {
      expect client_day(state, account.name, @asked(date)) fails error.Error { status: 404, .. }
      continue
    }

    report = client_day(state, account.name, @asked(date))
    expect report.is_over == (@now >= hour(end_hour))
    terms = @center.contract(account).terms_on(date)
    expect report.rules == terms.rules()
    expect report.targets_met == targets_met(@incoming([account], start, end), terms)
    @check(report.total, [account], start, end)
    @check_hours(report.intervals, [account], start, end)
    incoming += report.total.answering.incoming
  }

  incoming
}

// `covered` is some of one client's `days`, in a row.
fn Model.check_period(self, state: state.State, covered: [(Account, Day, Int, Int)]) {
  (account, from, first_hour, _) = covered[0]
  (_, to, _, end_hour) = covered[covered.size - 1]
  if @now < hour(first_hour) {
    expect period.report(state, account.name, from, to, @now) fails error.Error { status: 404, .. }
    return
  }

  report = period.report(state, account.name, from, to, @now)
  expect report.is_over == (@now >= hour(end_hour))
  @check(report.total, [account], hour(first_hour), min(hour(end_hour), @now))

  begun = covered.filter(((_, _, starts, _)) => hour(starts) <= @now)
  expect report.days == begun.map(((_, day, _, _)) => {
    own = client_day(state, account.name, @asked(day))
    period.PeriodDay { day, is_over: own.is_over, total: own.total, targets_met: own.targets_met }
  })

  // Days are in the same part if as many changes have come by each.
  contract = @center.contract(account)
  parts = begun.chunks_by(((_, day, _, _)) => {
    contract.changes[..dates.count(date => date <= day)].count(it => it is not none)
  })

  expect report.parts.size == parts.size
  for i, part in report.parts {
    (first, last) = (parts[i][0], parts[i][parts[i].size - 1])
    (start, end) = (hour(first.2), min(hour(last.3), @now))
    terms = contract.terms_on(last.1)
    expect part.from == first.1 and part.to == last.1 and part.rules == terms.rules()
    expect part.targets_met == targets_met(@incoming([account], start, end), terms)
    @check(part.total, [account], start, end)
  }
}

fn Model.check_periods(self, state: state.State) {
  for own in days.chunks_by(it => it.0) {
    for first in 0..own.size {
      for last in first..own.size { @check_period(state, own[first..last + 1]) }
    }
  }
}

fn Model.check_night(self, state: state.State) {
  (start, end) = (hour(14), min(hour(23), @now))
  if @now < start {
    expect shift_day(state, "night", @asked(dates[1])) fails error.Error { status: 404, .. }
    return
  }

  night = shift_day(state, "night", @asked(dates[1]))
  expect night.is_over == (@now >= hour(23))
  @check(night.total, Account.all, start, end)
  @check_hours(night.intervals, Account.all, start, end)
  @check_unassigned(night.unassigned_queues, start, end)
  expect night.clients.map(it => it.client) == ["acme", "zen"]
  for i, part in night.clients { @check(part.total, [Account.all[i]], start, end) }
}

// Each client asks for every call, and gets just those that its days were checked against.
fn Model.check_calls(self, state: state.State) {
  for account in Account.all {
    for number in 0..@center.stories.size {
      id = "{number}"
      if @calls.first_where(it => it.id == id and it.account == account) is some(own) {
        own.check(call_view.for_client(state, account.name, id, @now))
      } else {
        expect call_view.for_client(state, account.name, id, @now) fails error.Error {
          status: 404,
          ..,
        }
      }
    }
  }
}

fn check_reports(center: Center, seed: u64, now: Moment) {
  state = center.state(seed)
  model = Model.of(center, now)
  model.check_night(state)
  model.check_periods(state)
  model.check_calls(state)

  // However it was transferred, each call was counted on one day, for one client.
  expect model.check_days(state)
    == center.stories.count(it => it.queue is not :spare and it.arrives.moment() < now)
}

test "days and shifts agree with the calls' stories" (center: Center, seed: u64) {
  check_reports(center, seed, long_after)
}

// It's read near one of the scenes, since that's where a caller stops being pending.
test "a day or a shift that's under way agrees with the stories so far" (
  center: Center,
  seed: u64,
  scene: Size,
  after: Length,
  nudge: Nudge,
) {
  times = center.stories.flat_map(story => story.scenes().map(it => it.from)) + [hour(14)]
  check_reports(center, seed, times[scene % times.size] + after.time + 1us * nudge)
}

test "adding a change of rules alters no day before its date" (center: Center, terms: Terms) {
  for changed in 1..dates.size {
    var without = center, added = center
    without.acme.changes[changed] = none
    added.acme.changes[changed] = terms
    (before, after) = (without.state(0), added.state(0))
    for day in dates[..changed] {
      asked = Asked { day, interval: 1h, now: long_after }
      expect json.encode(client_day(after, "acme", asked))
        == json.encode(client_day(before, "acme", asked))
    }
  }
}
