// A helper for testing the checks that stop a run, which no input should reach.
import runtime
import sim
import tasks

// Returns the message that `work` panics with, or "ok" if it doesn't.
pub fn outcome_of(work: concurrent fn()) -> Text {
  sim.allow_panics(1)
  tasks.isolated(work) catch _ { return runtime.last_stop()?.message else "no message" }
  "ok"
}
