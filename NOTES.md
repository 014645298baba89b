# Notes

## Open questions
- **Should a filter with a thread on a timer ever be taken for deadlocked?** /proc can't tell a runtime's housekeeping from a filter that's slow. We never guess, so a deadlock through a Go program, say, waits with a notice until the patch says `only-pipes`.
- **Is a loop that never ends a "runaway"?** It needs no more memory, so the ceiling never stops it, and it would fill the disk. We give up on a patch with a loop after an hour of audio, unless `--max-length` says otherwise. The spec gives no such limit.
- **Does the ceiling cover the filters' own memory?** We take it to cover only the runner's buffers, with their priming. The kernel's pipes, and one byte read ahead from each filter, aren't counted.

## Rules that must always hold
1. **My patch always renders the same bytes,** whatever the timing or the buffer sizes. No connection loses, repeats or reorders a byte.
2. **A slow filter is never mistaken for a deadlock.**
3. **A buffer grows only when it's really blocking the render,** and only that buffer grows.
4. **A starved loop is named, and the render stops.**
5. **The buffers never pass the memory ceiling.** A patch that needs more stops, and says why.
6. **A good render is never overwritten** by one that failed or was interrupted.
7. **No process is left behind,** however the render ends.

## Other rules
- A signal ends only when its filter has exited with 0. Closing standard output isn't enough, so no reader takes a failed filter's output for the whole.
- Any filter's failure fails the render. So does a filter that leaves a process running for a second after it exits.
- A filter may stop reading an input early. Its source never gets SIGPIPE: one that nobody needs any more is left to block, and is stopped at the end.
- When the output has ended, filters that are still busy get a second in which a failure counts. Then they get SIGTERM, and SIGKILL a second later.
- Every filter has to lead to the output, or the patch is refused.
- A filter can open each named pipe once. To read a signal twice, mention it twice.
- One deadlock may grow several buffers in turn, if they're all on the cycle. Buffers never shrink, and one that's no longer read gives its share of the ceiling back.
- /proc doesn't say which descriptors a `poll` or `select` is waiting for, so such a filter is taken to wait for all that it has open. If that includes a file or a socket, it needs `only-pipes`.
- A filter that's asleep on one of its pipes counts as blocked even if it has set an alarm signal, as `timeout` does.
- A primed signal starts with its silence for every reader, including the render. A primed buffer starts with that much more room.
- A WAV render has to end on a whole frame and be under 4 GiB. A bare one may have any bytes.
- If the runner gets SIGKILL, its filters still end, but its named pipes and its hidden unfinished render stay behind.
