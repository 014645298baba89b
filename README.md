# Feedback Patch Runner
`patchrun` lets you wire audio commands together like studio gear, and renders the result to a file. You can split a signal, delay one branch and mix it back in, or feed a filter's output round to its own input. The wiring is called a *patch*, and each command in it is a *filter*.

Patches like that tend to hang when they're built from shell pipes. patchrun carries every connection through a buffer of its own, and when the audio stops it finds out why. It waits for a filter that's only slow, grows a buffer that's too small, or names a loop that has no audio to start on. If a render fails or is interrupted, your last good one is kept.

## Render a patch
You need Linux 5.14 or later on x86-64, and the Stet compiler. Run this in the project's folder. It builds the program, writes a patch that plays three notes into an echo, and renders that to tmp/echo.wav.

```sh
stet build -o tmp/patchrun

cat > tmp/echo.patch <<'END'
dry             = @pluck 200ms A3 C4 E4
wet(dry, back)  = @mix {dry} {back}
heard(dry, wet) = @tail {dry} {wet} --hold 500ms
back(heard)     = @gain 0.5
prime back 300ms
output heard
END

tmp/patchrun render tmp/echo.patch -o tmp/echo.wav
```

Each of the first four lines names a signal, lists the signals that it's made from, and gives the command that makes it. `wet` mixes the notes with `back`, which is the result again at half its level. `prime` starts that loop with 300 ms of silence, which becomes the echo's delay, and `@tail` ends it once it has died away.

The patches in examples/ show what happens when the audio stops. The last two are meant to fail.

```sh
tmp/patchrun render examples/round.patch -o tmp/round.wav   # grows the buffers that it needs
tmp/patchrun render examples/starved.patch -o tmp/no.wav    # names a loop that isn't primed
tmp/patchrun render examples/runaway.patch -o tmp/no.wav    # stops at the memory ceiling
```

`patchrun render` has these options.

| Option | Default | Meaning |
|-|-|-|
| `-o FILE` | | The render: a WAV file if it ends in .wav, and otherwise bare samples. It's replaced only by a complete render |
| `--in NAME=FILE` | | The recording for the input NAME, in place of the patch's. Each input may have one |
| `--first LENGTH` | All of it | Render only the start. See The first seconds, below |
| `--buffer SIZE` | 64K | What each connection holds at first |
| `--ceiling SIZE` | 256M | The most that all of them may hold together. It covers only patchrun's own buffers, and not the filters' memory or the kernel's pipes |
| `--max-length LENGTH` | With a loop, 1h plus the longest recording. Otherwise none | Give up on a render that's longer, or that needs more than this of a signal on a loop |

It exits with 1 if a filter or a file fails, 2 for a mistake in the patch or the options, 3 for a starved loop, and 4 at the ceiling or the longest length. After an interrupt it cleans up, and ends by that signal.

## Patches
A patch is a text file made of these lines.

| Line | Meaning |
|-|-|
| `NAME(INPUT, ...) = COMMAND` | A filter. Its standard output is the signal NAME, which any number of filters may read. Each `{INPUT}` in the command becomes the path of a named pipe. One input may be left unmentioned, and comes on standard input |
| `input NAME FILE` | A WAV file, as the signal NAME. See Recordings, below |
| `output NAME` | The signal to render |
| `prime NAME LENGTH` | Start that signal with silence. A loop needs some to get going, and it's also the loop's delay |
| `rate 44100`, `channels 1` | The format, which is otherwise the recordings', or as shown if there are none. Samples are always signed, 16-bit and little-endian |
| `only-pipes NAME` | See Stalls, below |

Lines may come in any order, and `#` starts a comment. A LENGTH is a time such as `250ms`, or a count of frames such as `64f`.

Any program can be a filter, such as `cat voice.raw`. A command is quoted as in a shell, but nothing is expanded, so write `sh -c '…'` for a pipeline. It runs in the patch's folder, with the format in PATCH_RATE and PATCH_CHANNELS. **A patch runs programs, so trust it as you would a script.**

| Demonstration filter | What it does |
|-|-|
| `@pluck LENGTH NOTE...` | Plays notes such as A3 and F#4. A `.` is a rest |
| `@gain FACTOR`, `@lowpass HZ`, `@delay LENGTH` | Change standard input |
| `@mix {a} {b} ...` | Adds its inputs, until they've all ended |
| `@tail {key} {signal}` | Winds a loop down |

In a patch, `--help` or `-h` fails a demonstration filter, as an unknown option does. To see the help, run `patchrun filter gain --help`.

**Opening a pipe again.** A filter can open each named pipe once. To read a signal twice, mention it twice, as in `cat {a} {a}`. A second opening gets no audio and no end. If the render comes to wait for that filter, patchrun names it and the input, and exits with 1. Limits, below, has the openings that it can't notice.

**Tails.** A loop feeds itself, so it never ends unless a filter in it does. `@tail` copies its signal for as long as its key lasts, and the key is usually the dry source. It then lets the loop ring until it has been quiet for `--hold` (1s by default, and it should be longer than the loop's delay). A loop that doesn't die away is faded out, and ends `--limit` (30s) after the key. All this is counted in frames, so timing can't change it.

**Runaways.** A signal that's on a loop is cut off at `--max-length`, counting its priming. Its readers get all of it up to there, and no end. If the render can be finished with that, it is. Otherwise patchrun names the signal and stops. A signal that's neither on a loop nor the render may be of any length.

Whether a patch is stopped for its length is independent of timing only if its filters try to read the same amount each time. `sh -c 'cat | head -c 882000'` doesn't, since its `cat` reads ahead by as much as it has time for. So near the limit it may exit with 0 or 4.

## Recordings
`input NAME FILE` makes a signal from a WAV file. It can be read, primed or rendered like any other, and has to lead to the output. FILE is relative to the patch's folder, and is quoted as in a command. `--in NAME=FILE` is relative to the working folder, and takes the place of the line's file, which may then be left out.

examples/take.patch is the echo above, with `input dry` as its source. This runs it over a folder of your recordings.

    mkdir -p echoed
    for file in recordings/*.wav; do
      tmp/patchrun render examples/take.patch --in dry="$file" -o "echoed/${file##*/}" || break
    done

**Files.** A recording may have 8, 16, 24 or 32-bit integers or 32-bit floats, and a plain or an extensible header. Other chunks are skipped. If it's missing, isn't a regular file, is of another kind, has less audio than its header says or ends inside a frame, patchrun says so and exits with 1 before any filter starts. It does the same for two headers that give too little audio:
- The audio chunk is empty, and is followed by anything but whole chunks, each named by four printable ASCII characters. (The last may lack its padding.) A recorder that lost power leaves such a file.
- 4 GiB or more of the file lies past the end of the audio that the header gives, as when its sizes have wrapped round.

Any other header is believed, so one that gives only part of the audio plays only that part.

**Format.** With no `rate` line, a patch takes its recordings' highest rate, and with no `channels` line, their most channels. Every length, every filter and the render use that format, and each recording is converted to it.
- Mono is copied to every channel, and for a mono patch the channels are averaged. Any other mismatch exits with 2.
- Full scale stays full scale, and a float that isn't finite counts as 0. Samples are rounded once, at the end, to the nearest with halves upward, and then clipped. There's no dither.
- Another rate is resampled, with no shift in time or pitch, and the length is rounded up to a whole frame. Away from the ends, a tone below 40% of the lower rate keeps its level within 0.1 dB, and aliasing or anything else that's added stays 70 dB below full scale. Rates more than 32 times apart exit with 2.

**Long recordings.** Each reader's audio is read from the disk and converted as it's needed. So readers may be any distance apart, a buffer that a recording feeds directly never grows, and memory doesn't rise with its length. A buffer further on, such as one from a filter that copies the recording, grows as usual.

**Safety.** If `-o` is one of the recordings, by any path or link, patchrun exits with 2. If a recording is rewritten or replaced during a render, either every reader gets it as it was, or the render fails with 1. That goes by the open file's size and times.

## The first seconds
Use `--first` to hear a patch's opening without waiting for the rest, or to get a set length of an endless drone.

    tmp/patchrun render examples/echo.patch -o tmp/opening.wav --first 1.5s

The render is the first LENGTH of the output signal, in the patch's format, counting its priming and with no fade. If the signal ends sooner, the render is all of it, with no padding. A LENGTH that's malformed, or that comes to no frames, exits with 2 before any filter starts.

Once it has that much, the render is complete, so this works on an endless source or loop, and on a loop that would starve later. It finishes as any other does: filters that are still busy get a second in which a failure counts, and are then stopped.

`--max-length` still applies, to the shortened render and to as much of a loop as that needs. `--first` doesn't raise its default, so a drone of over an hour needs both options. However short the render, every filter is started, and all the priming has to fit under the ceiling.

## Stalls
When the render stops growing, patchrun looks at every thread of every filter, tries every pipe, and looks again. A filter is blocked only if it slept throughout, waiting for nothing but the patch's pipes. Then patchrun follows the waits back from the output.

- **If they lead to a filter that isn't blocked,** it waits, however long that takes. After five seconds it says which filter, and what that was seen doing, such as taking in audio, running or waiting for a timer.
- **If they're held up by full buffers whose readers are deadlocked,** it doubles the smallest of those. If the filters that this can't wake are still deadlocked, it goes straight on to the next. It waits instead if another filter could still have them closed by exiting.
- **If they lead to the last of a signal that was cut off,** the loop is a runaway.
- **If they lead to a filter that has opened a named pipe again,** the render fails. That filter counts as blocked for good, whatever else it's doing.
- **If they only lead round a loop of empty buffers,** that loop is starved.

A full buffer doesn't grow if its reader can never go on because of a starved or runaway loop, whether it's in that loop or waiting behind it. The same goes for a pipe that was opened again. The buffer is dropped, and the render goes on without it. If the render comes to need the loop, the loop is named, and if it doesn't, it succeeds.

A thread that waits for a timer, a socket or anything else might get its filter going again, so that filter never counts as blocked. Some runtimes, such as Go's, always have such a thread, and a deadlock through them, or their wait for a signal that was cut off, is only reported as a long wait. `only-pipes NAME` tells patchrun to disregard those threads. A filter that's waiting for its messages to be read, as under a pager, isn't blocked even then.

## The ceiling
When a buffer has to grow and there's no room left, it gets room that other buffers gained by growing and aren't using, from several in turn if need be. None is left with less than it holds, or than it started with, and one that gave up room may grow again. The render stops at the ceiling only when no such room is left.

Close to the ceiling, whether a patch fits can still depend on `--buffer` and on timing. A render that does fit has the same bytes.
- Every open connection keeps what it started with, which is `--buffer` and its priming, even if it's empty. So a smaller `--buffer` leaves more for the others.
- A source fills whatever room its buffers have, even with audio that could have waited, and that room is then in use. How much that is depends on the sizes that they doubled from, and on which filled first.
- patchrun doesn't wait for a slow reader to empty a buffer, or to exit and give its room back.
- The kernel's pipes and the filters themselves hold some audio outside the ceiling, and how much depends on how it was written and read.

## Limits
- **Other machines.** patchrun has arm64's system calls too, but hasn't been run there. It has only been tested as root.
- **Polling.** /proc doesn't say which descriptors a filter is polling. If it has a file or a socket open as well as an input, it never counts as blocked. The notice says that it "may be" waiting for something outside the patch, and advises `only-pipes`.
- **Waiting to print.** For the same reason, no polling filter counts as blocked while standard error is full. If it's really starved or deadlocked, that's found once the messages are read. Unless they go to a file, patchrun runs `perl` to ask whether there's room, just before it would act. Without Perl, such a stall is only a long wait, and `2> log` gets round that.
- **A busy filter.** A full buffer doesn't grow while a busy filter might make that needless by exiting. If that filter never exits or blocks, the render waits forever, with a notice, though growing would have finished it.
- **Alarms.** A filter that's asleep on its pipes is blocked even if it has set an alarm, so deadlocks are found through `timeout`. A loop that only an alarm would get going, as with `sh -c 'timeout 1 head -c 1; echo go'`, is called starved, and a buffer in front of it may be dropped. If the render then needs what was dropped, the loop is named, even if the alarm has gone off by then.
- **Needless growth.** In two cases a buffer may grow that didn't have to, even to the ceiling. A render that fits has the same bytes.
  - A filter opens a named pipe and closes it within a few milliseconds, without reading. That can look just like a pipe that has yet to be opened.
  - A deadlocked filter on a loop has already written past the longest length, but that audio is still in its pipe.
- **A second opening that isn't noticed.** If a filter opens a named pipe again within a few milliseconds of first opening it, or closed it again that soon without reading, it may read on. It also reads on if it goes by way of a descriptor that's still open, as with /dev/stdin. Nothing is lost, and it never gets a false end.
- **Killing a helper.** patchrun tracks each filter with a helper process. If that gets SIGKILL, as from `kill -9 $PPID`, the render fails, but the filter's descendants run on.
- **Two notices can be untrue.** A `sleep` that was stopped and continued "is waiting for something outside the patch". A filter that enlarges its pipe and never reads "is taking in audio". Neither affects the render.
- **A script's own braces.** In `y(x) = sh -c 'x=1; echo ${x} >&2; cat'`, the script's `${x}` is taken for the input x. So its standard input is empty, and there's no warning. Give the variable another name.
- **A child that writes the last audio.** A filter that exits while its child is still writing, as `bash -c 'cat voice.raw > >(cat)'` does, can fail for leaving a process running. That happens with `--first` or a slow reader, which hold the child up.
- **A late failure.** Whether a filter's failure counts, if it comes after the last audio that the render needs, can depend on `--buffer`, even without `--first`. A larger buffer lets the filter get further before it's stopped.
- **An interrupt while messages are unread.** With standard error full and unread, an interrupt takes about 15 seconds. It leaves the pipes' folder and the hidden unfinished render behind.
- **`stty tostop`.** Under that setting, a filter that prints is stopped, and the render waits.

## What's proved, and what's tested
Stet's compiler proves some of patchrun's rules for every possible input. The proofs are about patchrun's own decisions. They assume that it doesn't crash, and that Stet's libraries do what they promise. What Linux does with the pipes and processes can only be tested.

**These are proved.** Each one also says what it leaves to the tests.
- **A connection never repeats, reorders or skips audio.** It passes on its priming and then just what its filter wrote, however it's split or grown. It's given up early only if its reader has closed it, has exited, has opened it again, can never go on or no longer matters to the render. That each pipe is joined to the right filter is only tested.
- **A filter is told that an input has ended only after it has had all of it,** and a filter's signal ends only if it exited with 0. That opening a pipe again gives no false end is only tested.
- **The buffers never pass the ceiling,** though patchrun's memory is somewhat more. A growth at most doubles one buffer, and is refused only when the ceiling is reached and no other has room to spare.
- **A filter counts as blocked only if two looks at it were the same,** neither showed a reason to wait for it, and none of its audio was seen to move in between. Seeing that correctly is only tested, so it isn't proved that a slow filter is never mistaken for a deadlock.
- **A buffer grows only in a deadlock among such filters,** and only if it's full and the render is waiting for its signal. None grows for a reader that a starved or runaway loop has stopped for good. Limits, above, has two ways in which a growth can still be needless.
- **Whenever patchrun checks, it finds any such deadlock that's holding up the render,** unless a busy filter could still end that by exiting. It stops for a starved or runaway loop only if no larger buffer would help. A loop that it calls starved is one, but that it's the one that the render is waiting for is only tested.
- **A signal on a loop is cut off exactly when it passes the longest length,** and no other signal is. Finding the loops, and limiting the render's own length, are only tested.
- **Your old render is replaced only by a complete one.** It's kept if a write failed, a filter was seen to fail, an interrupt was noticed, or the file was found to be one of the recordings. Noticing each of those is only tested.
- **patchrun writes no files but the render and its folder of named pipes.** A filter can still write wherever it likes.
- **A recording is played in order, never ends early, and is used only while its file looks unchanged.** No buffer that it feeds directly ever grows, which rests on a check that's made as each render starts. Finding the right part of the right file, converting it and noticing a change are only tested.
- **With `--first`, the render gets the start of its signal, and never more than you asked for.** That the finished file is just that long, and is how the whole render starts, is only tested.
- **A notice gives only a reason that was seen,** and never advises `only-pipes` for a filter that has it. That what was seen is true of the filter that it names is only tested, and Limits has two cases where it isn't.

**These are only tested.**
- A whole render comes to an end, and has the bytes that endless buffers would give. Generated patches are compared with a simple model, under random timing, small buffers and low ceilings.
- Slow filters are waited for, and stuck ones are found. The tests use real shells, threads, polls, locks, timers, signals and pagers.
- No process or file is left behind, whether a render succeeds, fails or is interrupted from a real terminal.
- Recordings are converted as described above, and long ones take little memory.
- The smallest buffer is the one that grows, and a patch with hundreds of filters or connections isn't much slower than the same work done another way.
- Patches, options and WAV headers are read and written correctly, messages have the right words, and the demonstration filters and tails do what they should.

To check all of this, run `stet prove --thorough`, and then `stet test --thorough --scripts`. The tests need Perl and Python 3.
