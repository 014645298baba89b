# Notes

## Open questions
There are none.

## Rules that must always hold
1. **My patch always renders the same bytes,** whatever the timing or the buffer sizes. No connection repeats or reorders a byte, or loses one that its reader could still take, whatever room is moved or buffer given up. A render that succeeds has the same bytes even if a filter opens a pipe again, so no filter ever gets a false end.
2. **A slow filter is never mistaken for a deadlock.** One with a thread on a timer is never taken for deadlocked, unless the patch says `only-pipes` or it has opened a named pipe again. An alarm doesn't make a filter slow: one that's asleep on its pipes is blocked even under `timeout`, and what it would do after the alarm doesn't count. A filter that's only waiting for someone to read its messages is never called starved or deadlocked, even with `only-pipes`.
3. **A buffer grows only when it's really blocking the render,** however fast the render gets, and only that buffer grows. If a busy filter might make that needless by exiting, the render waits, with a notice. There are two exceptions: a named pipe that's opened and closed within a few milliseconds, and audio past the longest length that's still in a deadlocked filter's pipe.
4. **A starved loop that the render needs is named, and the render stops.** It never makes a buffer grow for a reader that it has stopped for good.
5. **The buffers never pass the memory ceiling.** A patch stops at it only when no grown buffer has room to spare, and says why. The ceiling covers only the runner's own buffers, with their priming.
6. **A good render is never overwritten** by one that failed or was interrupted.
7. **No process is left behind,** however the render ends, short of a SIGKILL aimed at one of patchrun's own helpers.
8. **A loop that never ends, and that the render needs all of, is stopped with an explanation.** It's a runaway, and by default it gets an hour plus the longest recording.
9. **Whether a patch is stopped for its length never depends on timing or buffer sizes, if its filters try to read the same amount each time.** `sh -c 'cat | head -c 882000'` doesn't, so near the limit it may exit with 0 or 4.
10. **A notice says only what's true of the filter that it names.** A filter is said to wait for a timer or for something outside the patch only if it was seen doing so. One that's polling with a file or a socket open "may be" waiting for the outside. Only those filters get the advice to add `only-pipes`, and never one that has it already. README.md's Limits has two known exceptions.
11. **Every reader of an input gets the same audio,** whatever the timing or buffer sizes: my recording, converted as README.md says, with nothing from its header or other chunks. If the file changes before they've all been given it, the render fails.
12. **No buffer that a recording feeds directly ever grows,** and memory doesn't rise with a recording's length.
13. **A render never replaces one of its own recordings.**
14. **What I hear with `--first` is exactly how the whole render starts,** and it's exactly that long unless the signal is shorter.

## Other rules
**Failures and endings**
- A filter fails if it exits with anything but 0, is killed, or leaves a process running for a second after it exits. That fails the render, unless the filter has been stopped by then. Once the output has ended, or has given all that `--first` asks for, filters that are still busy get a second in which to fail, and one that has exited by then is waited for. The rest get SIGTERM, and SIGKILL a second later. If the patch is also too long, whichever is seen first is reported.
- Closing standard output doesn't end a signal, so no reader takes a failed filter's output for the whole.
- A filter may stop reading an input early. Its source never gets SIGPIPE: one that nobody needs any more is left to block, and is stopped at the end.
- An interrupt that comes just after the complete render has replaced the old one is too late to undo that, though the runner still ends by the signal.
- Pressing Ctrl-C again does nothing while the filters are being stopped. At any other time it ends the runner at once, as SIGKILL does. The filters then still end, but the named pipes and the hidden unfinished render stay behind.

**Patches**
- Inputs and filters share one set of names, and each has to lead to the output. `only-pipes` is refused for an input, and an empty FILE counts as none.
- Mistakes in the patch and in `--in` are reported before any recording is opened.
- A primed signal starts with its silence for every reader, including the render. Silence past the longest length of a loop is never made.
- The render "needs" more of a loop's signal if it's waiting for a filter that's trying to read more, even if that won't use it. The signal that's named is the one that ran out. In an echo that's usually the primed one, even if the render is another signal of the same loop.
- The named pipes are in TMPDIR, or in /tmp if that path would need quotes in a script.
- Opening a named pipe again counts even if the first descriptor is still open, or was read to its end. If the render doesn't need any more from that filter, it succeeds with no message. If it's waiting behind a filter that never counts as blocked, that's only a long wait.

**Buffers**
- A buffer that's no longer read gives its share of the ceiling back.
- At the ceiling, each growth takes up to half the spare room of the buffer that has most, and prints a line. So a render may print many more before it fits or stops. Room for a byte that a buffer's source has already handed over isn't spare.
- A buffer is dropped for a starved or runaway loop only once it's full and holding up the render, and with no message. That doesn't wait for a busy filter to exit, as growth does. Its reader gets what's already in its pipe, and no end. If an alarm or a signal wakes that reader after all, it goes on until it needs more from the buffer, and then counts as stopped for the reason that the buffer was dropped.
- A loop isn't starved yet while a full buffer is holding back audio that it has written.

**What a filter is waiting for**
- A filter that's in `poll` or `select` is taken to wait for all that it has open. If that includes both a starved loop and a signal that's too long, the length is blamed.
- A thread that's waiting for a lock or a semaphore in shared memory may be woken by any program. So a filter that uses those itself, as Python's multiprocessing does, needs `only-pipes`.
- On a kernel whose /proc/PID/wchan just says 0, a filter counts as waiting for something outside the patch while it's splicing a file, or is in a `poll` that was stopped and continued.

**Notices**
- If audio moves after a notice, and then stands still for five seconds, there's a second notice. The same words aren't repeated until the render has grown, or a full buffer has been dealt with.
- A filter "is taking in audio" if it's known to have read some in the last half second. That comes before anything else that it's doing, such as waiting for a timer. Audio that only gathers in its pipe doesn't count.
- A filter that's writing to a full standard error, or polling while that's full, "may be waiting for its messages to be read".
- A filter that's waiting only for its own threads, processes or pipes "is asleep". One in `pause` "is waiting for a signal", even if it has set an alarm.

**Recordings and WAV files**
- A WAV render has to end on a whole frame and be under 4 GiB. A bare one may have any bytes.
- A recording may have a higher rate or more channels than a patch can. The patch then needs a `rate` or `channels` line, and exits with 2 without one.
- A WAV file's audio is its first `data` chunk, which may be empty, and may come before `fmt `. The size of the whole file in its header is ignored, and so is damage after both chunks, except as README.md says. An extensible header's valid bits and speaker positions are ignored too.
- Channels are averaged in 64-bit floats. That's exact for integers, and for floats unless a frame's channels differ vastly in size, which takes over 160 dB in stereo.
- Resampling takes a recording to have silence before and after it. "The ends" are 32 frames at the lower rate.
- A recording counts as changed if its size or its modification or status time is. So renaming it, linking to it or changing its permissions fails a render that's still reading it.
- `-o` is compared with the recordings again just before it's replaced, and the render exits with 2 if it has become one. That can't see a recording that's moved there while the render is being synced to disk. A file that `--in` has taken the place of isn't one of the render's recordings.
- The longest recording is measured in the patch's format, without its priming.
