# Feedback Patch Runner
`patchrun` connects audio filter commands into a patch, loops and all, and renders it to a file. It carries every connection through a buffer of its own. When the audio stops, it looks at the pipes and /proc to see why: it waits for a slow filter, grows a full buffer that's to blame, or names a starved loop and stops.

It needs Linux 5.14 or later, on x86-64. (It has arm64's system calls too, but hasn't been run there.) In one case it uses Perl: see Waiting to print, in Limits.

    stet build -o tmp/patchrun
    tmp/patchrun render examples/echo.patch -o tmp/echo.wav     # a feedback loop that winds down
    tmp/patchrun render examples/round.patch -o tmp/round.wav   # a deadlock that growth resolves
    tmp/patchrun render examples/starved.patch -o tmp/no.wav    # stops, and names the loop
    tmp/patchrun render examples/runaway.patch -o tmp/no.wav    # stops at the ceiling

| Option | Default | Meaning |
|-|-|-|
| `-o FILE` | | The render: a WAV file if it ends in .wav, and otherwise bare samples. It's replaced only by a complete render |
| `--in NAME=FILE` | | The recording for the input NAME, in place of the patch's. Each input may have one |
| `--first LENGTH` | All of it | Render only the start. See The first seconds, below |
| `--buffer SIZE` | 64K | What each connection holds at first |
| `--ceiling SIZE` | 256M | The most that all of them may hold together. It covers only patchrun's own buffers, and not the filters' memory or the kernel's pipes |
| `--max-length LENGTH` | With a loop, 1h plus the longest recording. Otherwise none | Give up on a render that's longer, or that needs more than this of a signal on a loop |

It exits with 1 if a filter or a file fails, 2 for a mistake in the patch or the options, 3 for a starved loop, and 4 at the ceiling or the longest length. After an interrupt it cleans up, and ends by that signal.

## Patches
    dry             = @pluck 200ms A3 C4 E4
    wet(dry, back)  = @mix {dry} {back}
    heard(dry, wet) = @tail {dry} {wet} --hold 500ms
    back(heard)     = @gain 0.5
    prime back 300ms
    output heard

| Line | Meaning |
|-|-|
| `NAME(INPUT, ...) = COMMAND` | A filter. Its standard output is the signal NAME, which any number of filters may read. Each `{INPUT}` in the command becomes the path of a named pipe. One input may be left unmentioned, and comes on standard input |
| `input NAME FILE` | A WAV file, as the signal NAME. See Recordings, below |
| `output NAME` | The signal to render |
| `prime NAME LENGTH` | Start that signal with silence. A loop needs some to get going, and it's also the loop's delay |
| `rate 44100`, `channels 1` | The format, which is otherwise the recordings', or as shown if there are none. Samples are always signed, 16-bit and little-endian |
| `only-pipes NAME` | See Stalls, below |

Lines may come in any order, and `#` starts a comment. A LENGTH is a time such as `250ms`, or a count of frames such as `64f`.

Any program can be a filter, such as `cat voice.raw`. A command is quoted as in a shell, but nothing is expanded, so write `sh -c '…'` for a pipeline. It runs in the patch's folder, with the format in PATCH_RATE and PATCH_CHANNELS. **A patch runs programs, so trust it as you would a script.**

| Demonstration filter | What it does |
|-|-|
| `@pluck LENGTH NOTE...` | Plays notes such as A3 and F#4. A `.` is a rest |
| `@gain FACTOR`, `@lowpass HZ`, `@delay LENGTH` | Change standard input |
| `@mix {a} {b} ...` | Adds its inputs, until they've all ended |
| `@tail {key} {signal}` | Winds a loop down |

In a patch, `--help` or `-h` fails a demonstration filter, as an unknown option does. To see the help, run `patchrun filter gain --help`.

**Opening a pipe again.** A filter can open each named pipe once. To read a signal twice, mention it twice, as in `cat {a} {a}`. A second opening gets no audio and no end. If the render comes to wait for that filter, patchrun names it and the input, and exits with 1. Limits, below, has the openings that it can't notice.

**Tails.** A loop feeds itself, so it never ends unless a filter in it does. `@tail` copies its signal for as long as its key lasts, and the key is usually the dry source. It then lets the loop ring until it has been quiet for `--hold` (1s by default, and it should be longer than the loop's delay). A loop that doesn't die away is faded out, and ends `--limit` (30s) after the key. All this is counted in frames, so timing can't change it.

**Runaways.** A signal that's on a loop is cut off at `--max-length`, counting its priming. Its readers get all of it up to there, and no end. If the render can be finished with that, it is. Otherwise patchrun names the signal and stops. A signal that's neither on a loop nor the render may be of any length.

Whether a patch is stopped for its length is independent of timing only if its filters try to read the same amount each time. `sh -c 'cat | head -c 882000'` doesn't, since its `cat` reads ahead by as much as it has time for. So near the limit it may exit with 0 or 4.

## Recordings
`input NAME FILE` makes a signal from a WAV file. It can be read, primed or rendered like any other, and has to lead to the output. FILE is relative to the patch's folder, and is quoted as in a command. `--in NAME=FILE` is relative to the working folder, and takes the place of the line's file, which may then be left out.

examples/take.patch is the echo above, with `input dry` as its source. To run it over a folder of recordings:

    mkdir -p echoed
    for file in recordings/*.wav; do
      tmp/patchrun render examples/take.patch --in dry="$file" -o "echoed/${file##*/}" || break
    done

**Files.** A recording may have 8, 16, 24 or 32-bit integers or 32-bit floats, and a plain or an extensible header. Other chunks are skipped. If it's missing, isn't a regular file, is of another kind, has less audio than its header says or ends inside a frame, patchrun says so and exits with 1 before any filter starts. It does the same for two headers that give too little audio:
- The audio chunk is empty, and is followed by anything but whole chunks, each named by four printable ASCII characters. (The last may lack its padding.) A recorder that lost power leaves such a file.
- 4 GiB or more of the file lies past the end of the audio that the header gives, as when its sizes have wrapped round.

Any other header is believed, so one that gives only part of the audio plays only that part.

**Format.** With no `rate` line, a patch takes its recordings' highest rate, and with no `channels` line, their most channels. Every length, every filter and the render use that format, and each recording is converted to it.
- Mono is copied to every channel, and for a mono patch the channels are averaged. Any other mismatch exits with 2.
- Full scale stays full scale, and a float that isn't finite counts as 0. Samples are rounded once, at the end, to the nearest with halves upward, and then clipped. There's no dither.
- Another rate is resampled, with no shift in time or pitch, and the length is rounded up to a whole frame. Away from the ends, a tone below 40% of the lower rate keeps its level within 0.1 dB, and aliasing or anything else that's added stays 70 dB below full scale. Rates more than 32 times apart exit with 2.

**Long recordings.** Each reader's audio is read from the disk and converted as it's needed. So readers may be any distance apart, a buffer that a recording feeds directly never grows, and memory doesn't rise with its length. A buffer further on, such as one from a filter that copies the recording, grows as usual.

**Safety.** If `-o` is one of the recordings, by any path or link, patchrun exits with 2. If a recording is rewritten or replaced during a render, either every reader gets it as it was, or the render fails with 1. That goes by the open file's size and times.

## The first seconds
To hear a patch's opening without waiting for the rest, or to get so much of a drone:

    tmp/patchrun render examples/echo.patch -o tmp/opening.wav --first 1.5s

The render is the first LENGTH of the output signal, in the patch's format, counting its priming and with no fade. If the signal ends sooner, the render is all of it, with no padding. A LENGTH that's malformed, or that comes to no frames, exits with 2 before any filter starts.

Once it has that much, the render is complete, so this works on an endless source or loop, and on a loop that would starve later. It finishes as any other does: filters that are still busy get a second in which a failure counts, and are then stopped.

`--max-length` still applies, to the shortened render and to as much of a loop as that needs. `--first` doesn't raise its default, so a drone of over an hour needs both options.

## Stalls
When the render stops growing, patchrun looks at every thread of every filter, tries every pipe, and looks again. A filter is blocked only if it slept throughout, waiting for nothing but the patch's pipes. Then patchrun follows the waits back from the output.

- **If they lead to a filter that isn't blocked,** it waits, however long that takes. After five seconds it says which filter, and what that was seen doing, such as taking in audio, running or waiting for a timer.
- **If they're held up by full buffers whose readers are deadlocked,** it doubles the smallest of those. If the filters that this can't wake are still deadlocked, it goes straight on to the next. It waits instead if another filter could still have them closed by exiting.
- **If they lead to the last of a signal that was cut off,** the loop is a runaway.
- **If they lead to a filter that has opened a named pipe again,** the render fails. That filter counts as blocked for good, whatever else it's doing.
- **If they only lead round a loop of empty buffers,** that loop is starved.

A full buffer doesn't grow if its reader can never go on because of a starved or runaway loop, whether it's in that loop or waiting behind it. The same goes for a pipe that was opened again. The buffer is dropped, and the render goes on without it. If the render comes to need the loop, the loop is named, and if it doesn't, it succeeds.

A thread that waits for a timer, a socket or anything else might get its filter going again, so that filter never counts as blocked. Some runtimes, such as Go's, always have such a thread, and a deadlock through them, or their wait for a signal that was cut off, is only reported as a long wait. `only-pipes NAME` tells patchrun to disregard those threads. A filter that's waiting for its messages to be read, as under a pager, isn't blocked even then.

## The ceiling
When a buffer has to grow and there's no room left, it gets room that other buffers gained by growing and aren't using, from several in turn if need be. None is left with less than it holds, or than it started with, and one that gave up room may grow again. The render stops at the ceiling only when no such room is left.

Close to the ceiling, whether a patch fits can still depend on `--buffer` and on timing. A render that does fit has the same bytes.
- Every open connection keeps what it started with, which is `--buffer` and its priming, even if it's empty. So a smaller `--buffer` leaves more for the others.
- A source fills whatever room its buffers have, even with audio that could have waited, and that room is then in use. How much that is depends on the sizes that they doubled from, and on which filled first.
- patchrun doesn't wait for a slow reader to empty a buffer, or to exit and give its room back.
- The kernel's pipes and the filters themselves hold some audio outside the ceiling, and how much depends on how it was written and read.

## Limits
- **Polling.** /proc doesn't say which descriptors a filter is polling. If it has a file or a socket open as well as an input, it never counts as blocked. The notice says that it "may be" waiting for something outside the patch, and advises `only-pipes`.
- **Waiting to print.** For the same reason, no polling filter counts as blocked while standard error is full. If it's really starved or deadlocked, that's found once the messages are read. Unless they go to a file, patchrun runs `perl` to ask whether there's room, just before it would act. Without Perl, such a stall is only a long wait, and `2> log` gets round that.
- **A busy filter.** A full buffer doesn't grow while a busy filter might make that needless by exiting. If that filter never exits or blocks, the render waits forever, with a notice, though growing would have finished it.
- **Alarms.** A filter that's asleep on its pipes is blocked even if it has set an alarm, so deadlocks are found through `timeout`. A loop that only an alarm would get going, as with `sh -c 'timeout 1 head -c 1; echo go'`, is called starved, and a buffer in front of it may be dropped. If the render then needs what was dropped, the loop is named, even if the alarm has gone off by then.
- **Needless growth.** In two cases a buffer may grow that didn't have to, even to the ceiling. A render that fits has the same bytes.
  - A filter opens a named pipe and closes it within a few milliseconds, without reading. That can look just like a pipe that has yet to be opened.
  - A deadlocked filter on a loop has already written past the longest length, but that audio is still in its pipe.
- **A second opening that isn't noticed.** If a filter opens a named pipe again within a few milliseconds of first opening it, or closed it again that soon without reading, it may read on. It also reads on if it goes by way of a descriptor that's still open, as with /dev/stdin. Nothing is lost, and it never gets a false end.
- **Killing a helper.** patchrun tracks each filter with a helper process. If that gets SIGKILL, as from `kill -9 $PPID`, the render fails, but the filter's descendants run on.

## What's proved, and what's tested
The proofs are about calls that return, and they rely on the claims of Stet's own libraries.

**Proved of the audio**
- A connection starts with its signal's priming and nothing else. It then gives its reader the bytes that it was handed, in order, through any splitting and growth, until it's closed.
- Just what's read from a filter is handed to its connections, and just what a reader's pipe took leaves one. What the pipes do with it, and that each is joined to the right filter, are only tested.
- A reader counts as having had its whole signal exactly when that has ended, wasn't cut off, and none of it is left. A filter's signal ends only once it has exited with 0 and its output has been read to the end.
- The render's connection is never closed, which is checked on every call. Another is closed only if its reader has had the whole signal, has closed it, has exited, has been cut off or no longer leads to the render, or else if it's dropped, in a stall as below or because its pipe was seen to be opened again.
- The step that gives a running filter the end of an input is run only once that connection's whole signal has been handed over. That it ends the right pipe, and that a second opening gets no false end, are only tested.
- No buffer holds more than its capacity, and the capacities never add up to more than the ceiling. Outside the buffers, at most one byte of each signal is held back. This counts audio, and patchrun's memory is somewhat more.
- A growth enlarges only the chosen buffer, and at most doubles it. It takes room from another only at the ceiling, and never leaves that with less than it holds or started with. It's refused exactly when the buffers are at the ceiling and no other has room to spare.
- A signal on a loop is cut off exactly when it goes past the longest length, counting its priming. No other signal is cut off. Finding the loops, and limiting the render's own length, are only tested.

**Proved of recordings**
- No buffer that a recording feeds directly grows, or is dropped for being full. That rests on each reader having a signal of its own, which is checked as every render starts.
- Each reader has its own place in the recording. Each piece that it's handed was converted for that place, and moves the place on by as much. Its signal ends only when the place is at the recording's end, rounded up to a frame. The conversion itself, and that the pieces add up to the whole of the right recording, are only tested.
- The audio that a header is taken to describe lies within the file, with less than 4 GiB after it, and playing reads nothing outside it. That it's the right part of the file is only tested, and so is what may follow empty audio.
- After each read, the file is looked at again, and the audio is used only if it looks unchanged. That this notices a rewrite or a replacement since it was opened is only tested.

**Proved of `--first`**
- The render starts with a count of the audio that it wants: the given length in the patch's format, which is never 0. Without the option it wants its whole signal.
- Each piece that's handed to the render is the next audio of the output signal, is no more than is still wanted, and comes off that count. Once the count is 0, the runner doesn't wait for audio or look for a stall.
- That the finished file has exactly that length, and is the start of what a run without the option gives, is only tested. src/network.tests compares generated networks with a plain model, and test/first_limits.sh compares real renders.

**Proved of stalls**

These rules start from what each filter was seen doing. Seeing that correctly is only tested, so it isn't proved that a slow filter is never mistaken for a deadlock.

A *deadlock* here is a group of blocked filters that the render is waiting for. Each waits only for the others, for a signal that was cut off or for a buffer that was dropped. Each also leads to the render by way of the others, so filters that are stuck behind a busy one don't count (see Limits). src/deadlock.stet has the exact words.
- A check finds every such deadlock. The runner then grows a buffer, drops one or stops.
- A buffer grows only in a deadlock, and only if it's full, its source has more to give, its reader is in the deadlock, and the render is waiting for its signal.
- One check may grow several buffers, each on a verdict of its own. A filter whose held-back audio a growth let through, or whose empty buffer it added to, no longer counts as blocked in the verdicts that follow.
- No other filter can end a deadlock: whatever it reads, writes or closes, and even if it exits, the render gets nothing. This assumes that each filter reads only its own inputs. It leaves out audio that's still in a deadlocked filter's pipe (see Needless growth, in Limits).
- No buffer grows for a reader whose waits all lead, by empty buffers, to a starved loop, a signal that was cut off or a buffer that was dropped. A buffer is dropped for being full only for such a reader, which no larger buffer would let go on.
- The render is stopped for a starved or runaway loop only if no larger buffer would let it go on.
- A signal that's named as too long was cut off, and the render is waiting for it. In a loop that's called starved, each filter was blocked on an empty buffer from the one before. That it's the loop that the render is waiting for is only tested. If the render is waiting for a buffer that was dropped, the reason for the drop may be given instead.
- A filter counts as blocked only if two looks at it were the same, and neither noted a reason to wait for it, such as a timer. Between them, the step that tries the pipes was run, and none of its signals was noted as moving. A look at a filter that has opened a named pipe again says just that it's waiting for that pipe.
- Before a stall is acted on, a filter that was noted as perhaps waiting to print stays blocked only if the test for room in standard error passed, and a further look found it unchanged. That test itself is only tested.
- The reason that's chosen for a notice is one that was seen. The advice to add `only-pipes` is never chosen for a filter that has it, or that's taking in audio. Gathering those facts for the right filter is only tested.

**Proved of the ending**
- The old render is replaced only after the whole output signal, or as much as `--first` wants, has been handed over to be written.
- It isn't replaced if a write of the audio failed, a filter was seen to fail, or a last test found an interrupt. Each filter that was seen to have exited did so cleanly. One that's still running is stopped, and how it ends doesn't count.
- It isn't replaced unless, once the render was complete, it was compared with each recording and found to be none of them. The comparison itself is only tested, and can't see a recording that's moved there while the render is being synced to disk.
- The runner writes no other file, except to make and open the named pipes, and to start the filters and Perl's test for room. A filter can still write wherever it likes.
- The step that stops the filters is run whether a render succeeds or fails. That it's given all of them is only tested.

**Only tested**
- That a whole render gives what endless buffers would, that it comes to an end, and that it's stopped just when it needs too much of a loop. Also that at the ceiling it has rendered a true start of that. src/network.tests compares generated networks with a plain model, under random schedules and low ceilings, and with recordings.
- That the checks for a stall keep coming while the render stands still, that the smallest buffer is the one to grow, that sharing out the last of the room takes few growths, and which filters a notice names.
- Speed. test/clips.sh, idlers.sh, taps.sh and many_buffers.sh compare the processor time of wide patches with that of the same work done another way.
- Reading /proc and noting what has moved, and so whether a filter really is blocked, or is taking in audio. The scripts in test/ use real shells, threads, polls, splices, locks, timers and signals.
- That a reader's closing of an input is noticed before a buffer grows for it. Limits, above, has an exception.
- That an interrupt or a filter's failure is noticed, and that no process or file is left behind. test/terminal.sh sends Ctrl-C, Ctrl-\ and a hang-up from a real terminal.
- Converting recordings. src/convert.tests compares integers with exact arithmetic and resampled tones with true ones, and checks that the audio is the same in pieces of any size. Also the choice of the format, of each input's file and of the default longest length, and the memory that a long recording takes.
- Reading patches and options, with their LENGTHs and SIZEs, and listing a patch's connections. Also the words of messages, tails, reading and writing WAV headers, and the demonstration filters, with their refusal to give help in a patch.
