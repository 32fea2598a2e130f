// Acme's definition, with the rules and the dated changes that a test gives it.
import ./sample_clients { utc }

fn rules(limit: Int, callback_within: Int) -> Text {
  """
    \{
      "prompt_within_seconds": {limit},
      "short_hang_ups": \{"under_seconds": 5, "count_as": "excluded"},
      "callbacks": \{"count_as": "prompt_if_returned", "within_seconds": {callback_within}}
    }
    """
}

pub const old_rules = rules(20, 600)
pub const new_rules = rules(10, 60)

pub fn with_targets(targets: Str) -> Text {
  old_rules.replace(`"callbacks"`, "\"targets\": {targets}, \"callbacks\"")
}

pub fn change(from: Str, to: Str = new_rules) -> Text { "\{\"from\":\"{from}\",\"rules\":{to}}" }

pub fn contract(
  first_rules: Str = old_rules,
  changes: [Text] = [],
  clock: Str = utc,
  day_starts_at: Str = "00:00",
) -> Text {
  """
    \{
      "queues": ["sales"],
      "clock": {clock},
      "day_starts_at": "{day_starts_at}",
      "staffed_statuses": ["available", "on_call"],
      "rules": {first_rules},
      "rule_changes": [{changes.join(",")}]
    }
    """
}
