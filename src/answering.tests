import json
import ./call { Action }
import ./sample_calls { call_of, second }
import ./sample_clients { definition }

fn judged(arrived: Int, steps: List<(Int, Action)>) -> Judged {
  entry: List<(Int, Action)> = [(arrived, :queued("sales"))]
  Judged.of(
    call_of(entry + steps),
    json.decode<Client>(definition(["sales", "help"])),
    second(1_000),
  )
}

fn during(start: Int, end: Int, calls: [Judged]) -> Answering {
  Answering.of(Tally.during(Span { start: second(start), end: second(end) }, calls))
}

test "a quiet interval weighs less in the day than a busy one" {
  calls =
    [judged(0, [(1, :answered("ana"))])] + List.filled(9, judged(100, [(160, :answered("ana"))]))

  expect during(0, 100, calls).prompt_percent == 100
  expect during(100, 200, calls).prompt_percent == 0
  expect during(0, 200, calls).prompt_percent == 10
}

test "with no calls to count there's no percentage" {
  answering = during(0, 100, [judged(0, [(1, :hung_up(false))])])
  expect answering.incoming == 1 and answering.prompt_percent is none
  expect answering.average_answer_seconds is none
}

test "each kind of call is counted where it arrived" {
  calls = [
    judged(0, [(10, :answered("ana")), (20, :held), (25, :transferred("help"))]),
    judged(99, [(124, :answered("ana")), (224, :hung_up(false))]),
    judged(1, [(2, :hung_up(false))]),
    judged(2, [(50, :hung_up(false))]),
    judged(3, [(50, :hung_up(true)), (500, :called_back("ana"))]),
    judged(4, [(900, :hung_up(true))]),
    judged(5, []),
    judged(6, []),
    judged(100, []),
  ]

  expect during(0, 100, calls) == Answering {
    incoming: 8,
    outcomes: Outcomes {
      answered: 2,
      hung_up: 2,
      asked_for_callback: 2,
      sent_outside: 0,
      waiting: 2,
    },
    verdicts: Verdicts { prompt: 2, late: 3, abandoned: 1, excluded: 1, pending: 1 },
    prompt_percent: 33.33,
    abandoned_percent: 16.67,
    short_hang_ups: 1,
    callbacks_returned: 1,
    transferred: 1,
    average_answer_seconds: 17.5,
    longest_answer_seconds: 25,
    talk_seconds: 110,
    hold_seconds: 5,
  }
}
