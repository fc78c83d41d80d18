import exec { RunResult }

expect outcome_of(RunResult { status: :exited(0) }) == :delivered
expect outcome_of(RunResult { status: :exited(3) }) == :failed
expect outcome_of(RunResult { status: :killed(9) }) == :failed
expect outcome_of(RunResult { status: :failed(:missing) }) == :failed
expect outcome_of(RunResult { status: :failed(:other) }) == :unknown
expect outcome_of(RunResult { status: :timed_out, stop_result: :killed(15) }) == :failed
expect outcome_of(RunResult { status: :timed_out, stop_result: :exited(0) }) == :unknown
expect outcome_of(RunResult { status: :timed_out, stop_result: :timed_out }) == :unknown
