# Reviews

## 2027-01-06, at 75ed670
Two bugs. Neither gives wrong audio or loses a render.

### Bugs
**1. A slow filter is called a starved loop, if it's waiting in `select` to write to standard error.** The patch is:

    a(a) = python3 log.py
    prime a 100ms
    output a

and log.py is:

    import os, select
    for _ in range(100):
        select.select([], [2], [])
        os.write(2, b"x" * 999 + b"\n")
        os.write(1, os.read(0, 2))

Give the messages a slow reader, such as a pager: `patchrun render p -o out 2>&1 | (sleep 2; tail -3)`.
- **Right:** it waits for the reader, renders 9,020 bytes and exits with 0, as it does with `2> log`. SPEC.md and rule 2 of NOTES.md say that a slow filter isn't mistaken for a deadlock, and this one has no alarm and no `only-pipes`. Without the `select` line, the same command succeeds.
- **Seen,** in five runs of five: exit code 3, with `starved loop: a -> a` and `Its priming has run out`, though nearly all the priming was unread.

**2. A delay with many taps takes minutes to grow its buffers, for seconds of work.** This prints the patch:

    n = 128
    print("dry = @pluck 10s A3 C4 E4")
    for i in range(n): print(f"t{i}(dry) = @delay {i * 250}ms")
    taps = [f"t{i}" for i in range(n)]
    print(f"all({', '.join(taps)}) = @mix", *("{%s}" % tap for tap in taps))
    print("output all")

- **Right:** a few seconds. The render is a minute of mono, it fits under the default ceiling, and with `--buffer 3M --ceiling 1G` it takes 1.8 s.
- **Seen,** with the default options on four idle cores: 115 s and 743 growths, for the same bytes. 100 taps take 64 s, 64 take 14 s and 32 take 1.7 s, so only large patches suffer.

### For the owner to decide
README.md or NOTES.md allows each of these, and each was seen.
1. **Should a filter fail for leaving a process running, when patchrun is what's holding that process up?** `a = bash -c 'head -c 180000 /dev/zero > >(cat)'` renders whole, but with `--first 100ms` it exits with 1: `a exited, but left processes running`. And `a = sh -c 'head -c 1000000 /dev/zero &'`, read by `sh -c 'sleep 2; cat'`, fails that way by default but renders with `--buffer 4M`.
2. **Should a failure count if it comes after all the audio that the render uses?** Now it depends on `--buffer`. `a = sh -c 'head -c 1000000 /dev/zero; exit 5'`, read by `sh -c 'sleep 0.1; cat'`, with `--first 1s`, exits with 0 by default and with 1 at `--buffer 4M`. NOTES.md says this of `--first`, but it happens without that too, if the reader has `head -c 100` in place of `cat`.
3. **Should a recording be refused if its header says that it has no audio, but audio follows?** A recorder that was cut short can leave one. It plays as empty, with no warning and exit code 0, so an empty render replaces the old one.
4. **Should opening an input twice be an error?** Now it's a race. `sh -c 'cat /dev/stdin < {a}'` on a four-byte signal finished in 76 runs of 100, and stuck in the rest. A filter that loses the race waits forever, with a notice.
5. **Should `--first` raise a loop's default hour, or shorten priming?** `--first 2h` on a drone renders an hour, throws it away and exits with 4. That's NOTES.md's open question. `prime a 1h` with `--first 1s` exits with 4, at the ceiling.

The owner has already accepted these limits, which are still there:
- A deadlock or a starved loop is only a long wait if it's behind a filter that never counts as blocked, such as a Go program or one that polls with a file open.
- A loop that only an alarm would start is called starved.
- A named pipe that's opened and closed at once can grow to the ceiling.
- A SIGKILL to a helper leaves a process behind.
- A change to a recording that leaves its size and times alone isn't seen. A second write through a shared memory map gave two readers different audio, with exit code 0.

### What else was tried, with nothing found
- **Whole renders.** About 27,000 real renders of 3,353 generated patches, against a model written for this review. They had loops, priming, recordings, `@mix`, `@delay`, pipelines, and filters that poll, sleep, work in blocks or stop early. Buffers were from 333 bytes to 1M, with `--max-length`, and with `--first` absent, before the signal's last frame, at it and one past it. The bytes and exit codes all matched, and each failure kept the old render.
- **Text.** Odd, tiny and huge LENGTHs, and patches with a byte-order mark, CR LF, quotes in comments and a keyword as a name.
- **Files.** `-o`, `--in`, the patch and TMPDIR through links and `..`, with long and non-UTF-8 names, or as pipes and folders. Two renders to one file, a render inside a filter, and limits on file size and open files.
- **Recordings.** Integers against exact arithmetic, ten pairs of rates against true tones, and takes of 0 to 2 frames. Takes that were rewritten, cut, replaced or removed during a render.
- **Stalls.** Deadlocks and starved loops through Node, Perl, Python's threads and subprocesses, `flock`, and Go with `only-pipes`. Runaways peaked at 276 to 279 MiB of memory under the default ceiling.
- **Interrupts.** 400 at random moments, sent to the runner, its group or all its processes. None left a process or a file, or touched the old render.
