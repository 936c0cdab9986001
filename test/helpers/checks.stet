// What the programs that test large maps have in common.

pub data Wrong { what: Text }

pub Wrong is Shown {
  fn text(self) -> Text { @what }
}

// Prints how long the work took, and fails if it took `limit` or more.
pub fn timed<T, E>(what: Str, limit: Duration? = none, work: fn() -> T fails E) -> T
    fails Wrong | E {
  start = Clock.monotonic()
  outcome = work()
  taken = Clock.monotonic() - start
  Console.print("  {what}: {taken.ms()} ms")
  if limit is some(allowed) and taken >= allowed {
    fail Wrong { what: "it took {taken} to {what}" }
  }

  outcome
}
