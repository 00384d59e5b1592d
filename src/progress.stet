// Tells the user how the race is going, on standard error.
import io
import printf
import ./space { Candidate }
import ./trial { Fault, Outcome }

// A line may quote what a command printed, so it's made safe for a terminal.
pub fn say(line: Str) { io.print_error(printf.replace_control_chars(line)) }

pub fn seconds(time: Duration) -> Text { "{time.float_seconds().to_fixed(3)}s" }

pub fn describe(fault: Fault) -> Text {
  match fault {
    :over_memory(bytes) => "over the memory ceiling, at {(F64(bytes) / 1048576.0).to_fixed(1)} MiB"
    :wrong_output(detail) => "failed the output check: {detail}"
    :failed(detail) | :crashed(detail) => detail
  }
}

pub fn outcome(candidate: Candidate, ending: Outcome, allowance: Duration) {
  summary = match ending {
    :finished(time) => seconds(time)
    :cut_off => "cut off at {seconds(allowance)}"
    :rejected(scene, fault) => "rejected on {scene}: {describe(fault)}"
  }

  say("  {candidate}: {summary}")
}
