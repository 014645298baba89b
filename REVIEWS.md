# Reviews

## 2027-01-06, at 75ed670
Two bugs. Neither gives wrong audio or loses a render.

### Bugs
**1. A slow filter is called a starved loop, if it's waiting in `select` to write to standard error.** The patch is:

    a(a) = python3 log.py
    prime a 100ms
    output a

and log.py is:

    import os, select
    for _ in range(100):
        select.select([], [2], [])
        os.write(2, b"x" * 999 + b"\n")
        os.write(1, os.read(0, 2))

Give the messages a slow reader, such as a pager: `patchrun render p -o out 2>&1 | (sleep 2; tail -3)`.
- **Right:** it waits for the reader, renders 9,020 bytes and exits with 0, as it does with `2> log`. SPEC.md and rule 2 of NOTES.md say that a slow filter isn't mistaken for a deadlock, and this one has no alarm and no `only-pipes`. Without the `select` line, the same command succeeds.
- **Seen,** in five runs of five: exit code 3, with `starved loop: a -> a` and `Its priming has run out`, though nearly all the priming was unread.

**2. A delay with many taps takes minutes to grow its buffers, for seconds of work.** This prints the patch:

    n = 128
    print("dry = @pluck 10s A3 C4 E4")
    for i in range(n): print(f"t{i}(dry) = @delay {i * 250}ms")
    taps = [f"t{i}" for i in range(n)]
    print(f"all({', '.join(taps)}) = @mix", *("{%s}" % tap for tap in taps))
    print("output all")

- **Right:** a few seconds. The render is a minute of mono, it fits under the default ceiling, and with `--buffer 3M --ceiling 1G` it takes 1.8 s.
- **Seen,** with the default options on four idle cores: 115 s and 743 growths, for the same bytes. 100 taps take 64 s, 64 take 14 s and 32 take 1.7 s, so only large patches suffer.

### For the owner to decide
README.md or NOTES.md allows each of these, and each was seen.
1. **Should a filter fail for leaving a process running, when patchrun is what's holding that process up?** `a = bash -c 'head -c 180000 /dev/zero > >(cat)'` renders whole, but with `--first 100ms` it exits with 1: `a exited, but left processes running`. And `a = sh -c 'head -c 1000000 /dev/zero &'`, read by `sh -c 'sleep 2; cat'`, fails that way by default but renders with `--buffer 4M`.
2. **Should a failure count if it comes after all the audio that the render uses?** Now it depends on `--buffer`. `a = sh -c 'head -c 1000000 /dev/zero; exit 5'`, read by `sh -c 'sleep 0.1; cat'`, with `--first 1s`, exits with 0 by default and with 1 at `--buffer 4M`. NOTES.md says this of `--first`, but it happens without that too, if the reader has `head -c 100` in place of `cat`.
3. **Should a recording be refused if its header says that it has no audio, but audio follows?** A recorder that was cut short can leave one. It plays as empty, with no warning and exit code 0, so an empty render replaces the old one.
4. **Should opening an input twice be an error?** Now it's a race. `sh -c 'cat /dev/stdin < {a}'` on a four-byte signal finished in 76 runs of 100, and stuck in the rest. A filter that loses the race waits forever, with a notice.
5. **Should `--first` raise a loop's default hour, or shorten priming?** `--first 2h` on a drone renders an hour, throws it away and exits with 4. That's NOTES.md's open question. `prime a 1h` with `--first 1s` exits with 4, at the ceiling.

The owner has already accepted these limits, which are still there:
- A deadlock or a starved loop is only a long wait if it's behind a filter that never counts as blocked, such as a Go program or one that polls with a file open.
- A loop that only an alarm would start is called starved.
- A named pipe that's opened and closed at once can grow to the ceiling.
- A SIGKILL to a helper leaves a process behind.
- A change to a recording that leaves its size and times alone isn't seen. A second write through a shared memory map gave two readers different audio, with exit code 0.

### What else was tried, with nothing found
- **Whole renders.** About 27,000 real renders of 3,353 generated patches, against a model written for this review. They had loops, priming, recordings, `@mix`, `@delay`, pipelines, and filters that poll, sleep, work in blocks or stop early. Buffers were from 333 bytes to 1M, with `--max-length`, and with `--first` absent, before the signal's last frame, at it and one past it. The bytes and exit codes all matched, and each failure kept the old render.
- **Text.** Odd, tiny and huge LENGTHs, and patches with a byte-order mark, CR LF, quotes in comments and a keyword as a name.
- **Files.** `-o`, `--in`, the patch and TMPDIR through links and `..`, with long and non-UTF-8 names, or as pipes and folders. Two renders to one file, a render inside a filter, and limits on file size and open files.
- **Recordings.** Integers against exact arithmetic, ten pairs of rates against true tones, and takes of 0 to 2 frames. Takes that were rewritten, cut, replaced or removed during a render.
- **Stalls.** Deadlocks and starved loops through Node, Perl, Python's threads and subprocesses, `flock`, and Go with `only-pipes`. Runaways peaked at 276 to 279 MiB of memory under the default ceiling.
- **Interrupts.** 400 at random moments, sent to the runner, its group or all its processes. None left a process or a file, or touched the old render.

## 2027-01-06, second review, at 36c30e7
Four more bugs. The first can replace a good render with part of one. The code hasn't changed since the review above.

### Bugs
**1. A filter that opens its named pipe a second time can get a false end, and the cut-short render replaces the old one.** The patch is:

    a = head -c 1000000 /dev/zero
    b(a) = python3 b.py {a}
    output b

and b.py looks at the start of its input before it reads the rest:

    import sys
    with open(sys.argv[1], "rb", 0) as f: start = f.read(4096)
    with open(sys.argv[1], "rb", 0) as f: sys.stdout.buffer.write(start + f.read())

- **Right:** all 1,000,000 bytes, or else no render. NOTES.md says that a pipe can be opened once, which would excuse a failure or the wait in question 4 above. It doesn't excuse a success whose bytes depend on timing (SPEC.md and rule 1).
- **Seen,** in 1,000 runs of `patchrun render p -o out`: **212 exited with 0 and no message, with only 65,536 or 69,632 bytes.** 312 were whole, and 476 were still waiting when stopped after half a second. The odds vary widely: with `a = @pluck 10s A3`, 9 of 1,000 were cut short.

**2. A patch that plays many clips in turn into a short loop takes minutes, for seconds of work.** hit.wav is a render of `@pluck 250ms A3`. This prints a patch that plays it for two minutes through a comb filter:

    print("input hit hit.wav")
    print("dry(hit) = cat", *["{hit}"] * 480)
    print("wet(dry, back) = @mix {dry} {back}")
    print("heard(dry, wet) = @tail {dry} {wet}")
    print("back(heard) = @gain 0.5")
    print("prime back 5ms")
    print("output heard")

- **Right:** about 6 s. Rendering `dry` alone takes 4.0 s, and playing that file through the same loop takes 1.6 s.
- **Seen,** with the default options on four idle cores: 385 s, for the same bytes. 256 clips take 81 s, and 128 take 20 s. No buffer grows, so this isn't bug 2 above.

**3. Timing can decide whether a patch is stopped for its length.** Render this with `--max-length 10.1s`. It keeps ten seconds of a loop.

    l(l) = cat
    prime l 100ms
    b(l) = sh -c 'cat | head -c 882000'
    output b

- **Right:** the same exit code every time, by rule 9. NOTES.md gives this very kind of filter as one that reads ahead, and makes no exception to the rule for it.
- **Seen,** in 100 runs: 73 exited with 0, and 27 with 4. It only happens near the limit: at `10s` all exited with 4, and at `10.5s` all with 0.

**4. Two notices say what isn't so,** against rule 10. The renders aren't affected.

    a = sh -c 'sleep 7 & sleep 0.2; kill -STOP $!; sleep 0.2; kill -CONT $!; wait'
    output a

- **Right:** `is waiting for a timer`, as for a `sleep` that wasn't paused.
- **Seen:** `still waiting for a, which is waiting for something outside the patch`.

The other filter enlarges its pipe, and never reads it:

    a = sh -c 'while head -c 2000 /dev/zero; do sleep 0.1; done'
    b(a) = python3 -c 'import fcntl, time; fcntl.fcntl(0, fcntl.F_SETPIPE_SZ, 1 << 20); time.sleep(7)'
    output b

- **Right:** `is waiting for a timer`, as it says without the `fcntl` call. NOTES.md says that audio that only gathers in a pipe doesn't count.
- **Seen:** `still waiting for b, which is taking in audio`.

### For the owner to decide
Each of these was seen.
1. **Should there be a warning if a filter exits without opening a named pipe?** A script's own braces can match an input's name. In `y(x) = sh -c 'x=1; echo pass ${x} >&2; cat'`, the `{x}` becomes a pipe's path, as README.md says. So standard input is empty, and an empty render replaces the old one with exit code 0. Python's `f"{x}"` does the same.
2. **Should a WAV file of over 4 GiB be refused, if its header's sizes have wrapped round?** One with 4 GiB and a second of audio plays as one second, with no warning and exit code 0. This is like question 3 above.
3. **Should an interrupt clean up even if nobody is reading the messages,** as under a pager? With `a = sh -c 'yes >&2'` and standard error on an unread pipe, a SIGINT after six seconds took 15 s to end the runner. It left the hidden unfinished render and the pipes' folder, though no process. README.md says that it cleans up, but this is how Stet's library stops a program that's stuck on a print.
4. **Should filters be able to print under `stty tostop`?** Now `a = @pluck 1s H9` is stopped as it prints its error. The render waits, and says only that `a` `has been stopped by a signal`.
5. **Should the growth messages be limited?** NOTES.md expects "a few dozen more" at the ceiling. A filter that read two copies of a 200 MB signal by turns, 2 MB at a time, gave 798 lines with `--ceiling 1200K`, and then succeeded.

### What else was tried, with nothing found
- **Low ceilings.** 9,928 real renders of 1,241 generated patches, searching for the lowest ceiling at which each fits. They had loops with `@tail`, delays, pipelines, a resampled recording and filters that read all their input first, some with `--first` or `--max-length`. About half ran on one core, and in 2,925 the runner, helpers and filters were stopped and continued at random. 2,762 didn't fit, and kept the old render. The rest had the same bytes and exit code as with 1G buffers. None hung or left a file.
- **Commands.** 1,500 oddly quoted commands against `sh`. Empty, huge and unrunnable ones, relative programs, and a filter's environment. `--in` and `-o` with commas, `=`, newlines and braces in their names. Extreme arguments to the demonstration filters.
- **The surroundings.** Closed standard streams, a full standard error, an ignored SIGCHLD, `nohup`, a filter's `kill 0`, and a SIGKILL to the runner's group.
- **Stalls.** Deadlocks through Java and through Node's children, with `only-pipes`. `@mix` in a loop, waiting for a slow pipe from outside the patch.
- **Sizes.** The largest WAV render, played back as a recording, and one frame more. A chain of 1,000 filters took 10 s, and examples/echo.patch with a delay of one frame took 11 s.

Neither review tried arm64, or a user other than root.
