// What tests of several kinds share. The slow versions of the package's work are in plain.tests.

// Returns what a user is told when a call is refused.
pub fn message_of<R, E: Shown>(call: fn() -> R fails E) -> Text {
  _ = call() catch refusal { return "{refusal}" }
  panic("not refused")
}
