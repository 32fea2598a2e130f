import ./call { Action }
import ./sample_calls { call_of, second, usual_rules }

// Judges a call that entered a queue at second 0.
fn verdict(rules: Rules, steps: List<(Int, Action)>, now: Int = 10_000) -> Verdict {
  entry: List<(Int, Action)> = [(0, :queued("sales"))]
  rules.judge(call_of(entry + steps), second(now))
}

test "an answer right at the limit is prompt" {
  expect verdict(usual_rules(), [(20, :answered("ana"))]) == :prompt
  expect verdict(usual_rules(), [(21, :answered("ana"))]) == :late
}

test "a move to another queue doesn't restart the wait" {
  expect verdict(usual_rules(), [(15, :transferred("help")), (25, :answered("ana"))]) == :late
}

test "a hang-up right at the limit isn't short" {
  var rules = usual_rules()
  expect verdict(rules, [(4, :hung_up(false))]) == :excluded
  expect verdict(rules, [(5, :hung_up(false))]) == :abandoned
  rules.short_hang_ups.count_as = :prompt
  expect verdict(rules, [(4, :hung_up(false))]) == :prompt
  rules.short_hang_ups.count_as = :abandoned
  expect verdict(rules, [(4, :hung_up(false))]) == :abandoned
}

test "a callback's deadline runs from when the caller asked" {
  rules = usual_rules()
  expect verdict(rules, [(2, :hung_up(true)), (602, :called_back("ana"))]) == :prompt
  expect verdict(rules, [(2, :hung_up(true)), (603, :called_back("ana"))]) == :late
  expect verdict(rules, [(2, :hung_up(true))], now: 602) == :pending
  expect verdict(rules, [(2, :hung_up(true))], now: 603) == :late
}

test "a client may leave callbacks out, or count them as abandoned" {
  steps: List<(Int, Action)> = [(2, :hung_up(true)), (9, :called_back("ana"))]
  expect verdict(Rules { ..usual_rules(), callbacks: :excluded }, steps) == :excluded
  expect verdict(Rules { ..usual_rules(), callbacks: :abandoned }, steps) == :abandoned
}

test "a caller who's still waiting is late once the limit has passed" {
  expect verdict(usual_rules(), [], now: 20) == :pending
  expect verdict(usual_rules(), [], now: 21) == :late
}
