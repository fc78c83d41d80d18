# Notes

## Open questions about the spec

1. **What if the collector is killed, or the power fails, while a delivery command runs?** Nobody
   here can know whether billing took the batch, so "exactly once" can't be kept without help.
   The collector never guesses: the batch is *in doubt*, and it holds that one and all later ones
   until a `--check` command or the operator says what happened. It goes on collecting meanwhile.
2. **Is a command that timed out a failure?** It's taken as one and retried, like one that exits
   with an error or crashes. So with no `--check`, such a command has to leave nothing in billing.
   One that someone else stopped (SIGHUP, SIGINT, SIGKILL or SIGTERM) leaves its batch in doubt, and
   so does one that exits with 0 after its timeout.
3. **When does a gap's timeout begin?** When the missing number is the next to deliver and a later
   batch is waiting. It begins again after a restart. A skip can't be undone, so this errs toward
   waiting too long.

## Rules that must always hold

1. Billing gets batches in strictly increasing order, and never gets one twice, even across restarts.
2. A batch counts as delivered only once its command has succeeded. Until then it's retried, and no
   later batch goes ahead of it.
3. A number is skipped only if it's missing, and only after the gap timeout has passed.
4. Every skip is reported.
5. A batch that arrives after its number was skipped is set aside, and is never delivered.
6. A file is read only after its final rename.
7. A batch that has been collected isn't lost when the hub rotates it away.
