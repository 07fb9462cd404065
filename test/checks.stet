// How a script in this folder fails. This file has no main, so it isn't run as one.

pub data Broken { problem: Text }

pub fn check(holds: Bool, problem: Str) {
  if not holds { fail Broken { problem } }
}
