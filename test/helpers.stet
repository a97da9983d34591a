// What the scripts in this folder share. It has no `main`, so it isn't run as a script itself.
import blame { Frame }

// README.md promises a few seconds at most for each long chain. The rest is for a slow machine.
const time_limit = 30s

pub data Failed { check: Text }

pub fn check(name: Str, has_passed: Bool) {
  if not has_passed { fail Failed { check: name } }
}

pub fn frame(function: Str) -> Frame { Map.of_pairs([("function", function)]) }

// Returns what the analysis finds in this chain, or fails if that took too long.
pub fn timed<Found: Owned>(chain: [Frame], analysis: fn([Frame]) -> Found) -> Found {
  began = Clock.monotonic()
  found = analysis(chain)
  took = Clock.monotonic() - began
  check("{chain.size} frames take under {time_limit}, and not {took}", took < time_limit)
  found
}
