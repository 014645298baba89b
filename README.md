# Feedback Patch Runner
`patchrun` connects audio filter commands into a patch, loops and all, and renders it to a file. It carries every connection through a buffer of its own. When the audio stops, it looks at the pipes and /proc to see why: it waits for a slow filter, grows a full buffer that's to blame, or names a starved loop and stops.

It needs Linux 5.14 or later, on x86-64. (It has arm64's system calls too, but hasn't been run there.)

    stet build -o tmp/patchrun
    tmp/patchrun render examples/echo.patch -o tmp/echo.wav     # a feedback loop that winds down
    tmp/patchrun render examples/round.patch -o tmp/round.wav   # a deadlock that growth resolves
    tmp/patchrun render examples/starved.patch -o tmp/no.wav    # stops, and names the loop
    tmp/patchrun render examples/runaway.patch -o tmp/no.wav    # stops at the ceiling

| Option | Default | Meaning |
|-|-|-|
| `-o FILE` | | The render: a WAV file if it ends in .wav, and otherwise bare samples. It's replaced only by a complete render |
| `--buffer SIZE` | 64K | What each connection holds at first |
| `--ceiling SIZE` | 256M | The most that all of them may hold together. It covers only patchrun's own buffers, and not the filters' memory or the kernel's pipes |
| `--max-length LENGTH` | 1h with a loop, or else none | Give up on a render that's longer, or that needs more than this of a signal on a loop |

It exits with 1 if a filter or a file fails, 2 for a mistake in the patch or the options, 3 for a starved loop, and 4 at the ceiling or the longest length. After an interrupt it cleans up, and ends by that signal.

## Patches
    dry             = @pluck 200ms A3 C4 E4
    wet(dry, back)  = @mix {dry} {back}
    heard(dry, wet) = @tail {dry} {wet} --hold 500ms
    back(heard)     = @gain 0.5
    prime back 300ms
    output heard

| Line | Meaning |
|-|-|
| `NAME(INPUT, ...) = COMMAND` | A filter. Its standard output is the signal NAME, which any number of filters may read. Each `{INPUT}` in the command becomes the path of a named pipe. One input may be left unmentioned, and comes on standard input |
| `output NAME` | The signal to render |
| `prime NAME LENGTH` | Start that signal with silence. A loop needs some to get going, and it's also the loop's delay |
| `rate 44100`, `channels 1` | The format. Samples are always signed, 16-bit and little-endian |
| `only-pipes NAME` | See Stalls, below |

Lines may come in any order, and `#` starts a comment. A LENGTH is a time such as `250ms`, or a count of frames such as `64f`.

Any program can be a filter, such as `cat voice.raw`. A command is quoted as in a shell, but nothing is expanded, so write `sh -c '…'` for a pipeline. It runs in the patch's folder, with the format in PATCH_RATE and PATCH_CHANNELS. **A patch runs programs, so trust it as you would a script.**

| Demonstration filter | What it does |
|-|-|
| `@pluck LENGTH NOTE...` | Plays notes such as A3 and F#4. A `.` is a rest |
| `@gain FACTOR`, `@lowpass HZ`, `@delay LENGTH` | Change standard input |
| `@mix {a} {b} ...` | Adds its inputs, until they've all ended |
| `@tail {key} {signal}` | Winds a loop down |

**Tails.** A loop feeds itself, so it never ends unless a filter in it does. `@tail` copies its signal for as long as its key lasts, and the key is usually the dry source. It then lets the loop ring until it has been quiet for `--hold` (1s by default, and it should be longer than the loop's delay). A loop that doesn't die away is faded out, and ends `--limit` (30s) after the key. All this is counted in frames, so timing can't change it.

**Runaways.** A signal that's on a loop is cut off at `--max-length`, counting its priming. Its readers get all of it up to there, and no end. If the render can be finished with that, it is. Otherwise patchrun names the signal and stops. A signal that's neither on a loop nor the render may be of any length.

## Stalls
When the render stops growing, patchrun looks at every thread of every filter, tries every pipe, and looks again. A filter is blocked only if it slept throughout, waiting for nothing but the patch's pipes. Then patchrun follows the waits back from the output.

- **If they lead to a filter that isn't blocked,** it waits, however long that takes. After five seconds it says which filter, and what that was seen doing, such as taking in audio, running or waiting for a timer.
- **If they're held up by full buffers whose readers can never go on,** it doubles the smallest of those.
- **If they lead to the last of a signal that was cut off,** the loop is a runaway. A full buffer whose reader is waiting for such a signal is dropped, and doesn't grow.
- **If they only lead round a loop of empty buffers,** that loop is starved.

A thread that waits for a timer, a socket or anything else might get its filter going again, so that filter never counts as blocked. Some runtimes, such as Go's, always have such a thread, and a deadlock through them, or their wait for a signal that was cut off, is only reported as a long wait. `only-pipes NAME` tells patchrun to disregard those threads.

## What's proved, and what's tested
Proved:
- The buffers give each reader the bytes that they were handed, in order, through any splitting and growth, until that reader's connection is closed or the signal is cut off. Moving those bytes in and out of the real pipes is only tested.
- No buffer holds more than its capacity, and the capacities never add up to more than the ceiling. A growth changes only the chosen buffer, at most doubles it, and is refused only at the ceiling.
- Each write by a filter counts against what's left of its signal's longest length, and cuts the signal off just if nothing was left. A signal that's cut off is never taken to have ended, and only such a signal is named as too long. Finding the loops, counting their priming, and keeping the count between writes are only tested.
- A buffer is chosen to grow, or to be dropped, only if it's full, its source has more to give, and its reader was seen to be blocked.
- A loop is called starved only if each filter in it was seen to be blocked on an empty buffer from the one before.
- Given what was seen of a filter, the reason that's chosen for its notice is one that was seen. The advice to add `only-pipes` is never chosen for a filter that has it, or that's taking in audio. The seeing, and the notice's words, are only tested.
- The step that stops the filters is run whether a render succeeds or fails. That it leaves no process is only tested.

Only tested:
- That every deadlock is found, that nothing grows unless the render couldn't otherwise go on, and that the result is what endless buffers would give. Also that a render is stopped just when it needs too much of a loop. src/network.tests compares generated networks with a plain model, under random schedules.
- Reading /proc, and so whether a filter really is blocked, or is taking in audio. The scripts in test/ use real shells, threads, polls, timers and signals.
- That a failure or an interrupt keeps the old render.
- Reading patches, priming, tails, WAV files and the demonstration filters.
