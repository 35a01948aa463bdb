// Prints how each check came out, and remembers whether any failed.
pub type Checks { has_failed: Bool = false }

pub fn Checks.new() -> Checks { Checks {} }

pub fn Checks.check(edit self, what: Str, holds: Bool) {
  Console.print("{if holds { "ok" } else { "FAILED" }}: {what}")
  if not holds { @has_failed = true }
}

pub fn Checks.exit_code(self) -> u8 {
  if @has_failed { 1 } else { 0 }
}
