// A helper for tests of what a refusal says.
import error
import ./refusal

// Returns the code and the quoted part of what `attempt` fails with, as in "bad_syntax: )".
pub fn outcome(attempt: fn() fails error.Error) -> Text {
  attempt() catch failure {
    part = refusal.detail(failure, "part") else return failure.code
    return "{failure.code}: {part}"
  }

  "accepted"
}
