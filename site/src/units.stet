// How the model's whole numbers are shown.

// It's rounded down, so that a force that's just short of a limit never seems to reach it.
pub fn kilonewtons(force: Int) -> Text { tenths(force / 100) }

pub fn tenths(count: Int) -> Text { "{count / 10}.{count % 10}" }

expect [0, 99, 6600, 11_999, 12_000].map(kilonewtons) == ["0.0", "0.0", "6.6", "11.9", "12.0"]
