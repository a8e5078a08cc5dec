// How the model's whole numbers are shown.

// It's rounded down, so that a force that's just short of a limit never seems to reach it.
pub fn kilonewtons(force: Int) -> Text { tenths(force / 100) }

// A loss is never shown as nothing.
pub fn lost_kilonewtons(loss: Int) -> Text { kilonewtons(max(100, loss)) }

pub fn tenths(count: Int) -> Text { "{count / 10}.{count % 10}" }

pub fn listed(items: [Text]) -> Text {
  if items.size <= 2 { return items.join(" and ") }
  "{items[..items.size - 1].join(", ")} and {items[items.size - 1]}"
}

expect [1, 2, 3].map(count => listed(List.filled_by(count, i => "{i}")))
  == ["0", "0 and 1", "0, 1 and 2"]

expect [0, 99, 6600, 11_999, 12_000].map(kilonewtons) == ["0.0", "0.0", "6.6", "11.9", "12.0"]
expect [1, 199, 200].map(lost_kilonewtons) == ["0.1", "0.1", "0.2"]
