fn verdict(status: exec.ExitStatus) -> Verdict? { delivery_verdict(status, can_check: false) }

expect verdict(:exited(0)) == :delivered
expect verdict(:exited(each(1, 3, 128, 193, 255))) == :undelivered
expect verdict(:exited(each(129, 143, 192))) is none
expect verdict(:killed(each(9, 11, 13, 15))) is none
expect verdict(each(:not_runnable, :failed(:missing))) == :undelivered
expect verdict(:failed(:other)) is none
expect verdict(each(:timed_out, :needs_terminal, :canceled)) is none

expect check_verdict(:exited(0), "delivered\n") == :delivered
expect check_verdict(:exited(0), "undelivered") == :undelivered
expect check_verdict(each(:exited(1), :timed_out), "undelivered\n") is none
expect check_verdict(:exited(0), each("", "not delivered", "delivered\nundelivered")) is none
expect check_verdict(:exited(0), "delivered{" ".repeat(max_answer_bytes)}") is none
