import exec { RunResult }

fn verdict(status: exec.ExitStatus, stop_result: exec.StopResult? = none) -> Verdict? {
  delivery_verdict(RunResult { status, stop_result }, can_check: false)
}

expect verdict(:exited(0)) == :delivered
expect verdict(:exited(3)) == :undelivered
expect verdict(:killed(11)) == :undelivered
expect verdict(:killed(each(9, 15))) is none
expect verdict(:failed(:missing)) == :undelivered
expect verdict(:failed(:other)) is none
expect verdict(:timed_out, :killed(15)) == :undelivered
expect verdict(:timed_out, :exited(0)) is none
expect verdict(:timed_out, :timed_out) is none

expect check_verdict(:exited(0), "delivered\n") == :delivered
expect check_verdict(:exited(0), "undelivered") == :undelivered
expect check_verdict(each(:exited(1), :timed_out), "undelivered\n") is none
expect check_verdict(:exited(0), each("", "not delivered", "delivered\nundelivered")) is none
expect check_verdict(:exited(0), "delivered{" ".repeat(max_answer_bytes)}") is none
