import ./names { Name }
import ./sample_calls { second }

fn change(at: Int, status: Status, queues: [Name]) -> (Moment, StatusChange) {
  (second(at), StatusChange { status, queues: Set.of(queues) })
}

fn post(queue: Str, statuses: [Status]) -> Post {
  Post { queue, staffed_statuses: Set.of(statuses) }
}

fn span(start: Int, end: Int) -> Span { Span { start: second(start), end: second(end) } }

// Takes one agent's changes, in order of time.
fn roster_of(changes: [(Moment, StatusChange)], during: Span) -> Roster {
  var sheet = Timesheet(during), roster = Roster()
  for (at, status) in reverse changes { sheet.add_earlier(at, status) }
  roster.add_agent(sheet)
  roster
}

test "a status lasts until the next, and is cut to the span" {
  roster = roster_of(
    [change(0, :available, ["q"]), change(20, :away, ["q"]), change(30, :available, ["q"])],
    span(10, 60),
  )

  expect roster.staffed([post("q", [:available])]).sorted_by(it => it.start)
    == [span(10, 20), span(30, 60)]
  expect roster.staffed([post("q", [:away])]) == [span(20, 30)]
  expect roster.staffed([post("other", [:available])]).is_empty()
}

test "of two changes at one moment, the second stands" {
  roster = roster_of([change(5, :available, ["q"]), change(5, :offline, ["q"])], span(0, 60))
  expect roster.staffed([post("q", [:available])]).is_empty()
}

test "an agent on two queues counts once, if either of them counts the status" {
  roster =
    roster_of([change(0, :available, ["a", "b"]), change(9, :wrap_up, ["a", "b"])], span(0, 60))
  posts = [post("a", [:available]), post("b", [:available, :wrap_up])]
  expect roster.staffed(posts).sorted_by(it => it.start) == [span(0, 9), span(9, 60)]
}
