// The simulated machine has no /proc, so whole renders are tested by the scripts in test/.
import server/scenarios { CommandResult, read_file, run_command }

fn with_files(scene: fn()) {
  files = [
    ("good", "a = true\noutput a\n"),
    ("bad", "a = true\noutput b\n"),
    ("inputs", "input a gone.wav\ninput b\nc(a, b) = cat \{a} \{b}\noutput c\n"),
    ("slow", "rate 100\na = true\noutput a\n"),
    ("unheard", "dry = @pluck 100ms A3\nsoft(dry) = @gain 0.5\noutput dry\n"),
    ("a", "!!##$$"),
    ("b", "\"\"!!"),
    ("key", "xx"),
    ("signal", "@@@@@@@@@@@@@@@@"),
    ("out", "old"),
  ]

  scenarios.run(main, autostart: false, files: files.map(x => (x.0, x.1.bytes)), scene)
}

fn refusal(message: Str) -> CommandResult {
  CommandResult { exit_code: 2, stderr: "patchrun: {message}\n" }
}

test "a mistake is refused before anything is touched" with scenarios {
  with_files(() => {
    expect run_command("render bad -o out") == refusal("bad:2: no filter is named b")
    expect run_command("render unheard -o out")
      == refusal("unheard:2: soft doesn't lead to the output")
    expect run_command("render gone -o out") == refusal("gone: no such file or folder")
    expect run_command("render good -o good") == refusal("--out would overwrite the patch")
    expect run_command("render good -o out --buffer 0")
      == refusal("--buffer takes a size such as 4096, 64K or 1G")
    expect run_command("render good -o out --max-length 5")
      == refusal("5 isn't a length such as 250ms, 1.5s or 64f")
    expect read_file("out") == "old"
  })
}

test "--first needs a length of at least one of the patch's frames" with scenarios {
  with_files(() => {
    for length in ["5", "f", "1.5f", "-1s", "soon", "99999999999999999f"] {
      expect run_command("render slow -o out --first={length}")
        == refusal("{length} isn't a length such as 250ms, 1.5s or 64f")
    }

    for length in ["0f", "0s", "1ms", "5ms"] {
      expect run_command("render slow -o out --first {length}")
        == refusal("--first {length} comes to no frames at 100 Hz")
    }

    expect read_file("out") == "old"
    expect run_command("render --help").stdout.contains("--first LENGTH")
  })
}

test "each input needs one file, which isn't the render's" with scenarios {
  with_files(() => {
    expect run_command("render inputs -o out")
      == refusal("the input b has no file. Add: --in b=FILE")
    expect run_command("render inputs -o out --in b=x --in b=x")
      == refusal("--in b was given twice")
    expect run_command("render inputs -o out --in b=x --in c=x")
      == refusal("--in: no input is named c")
    expect run_command("render good -o out --in a=x") == refusal("--in: no input is named a")
    expect run_command("render inputs -o out --in {each("b", "b=", "=x")}").exit_code == 2
    expect run_command("render inputs -o out --in b=out")
      == refusal("--out would overwrite one of the render's recordings")
    expect read_file("out") == "old"
  })
}

test "a demonstration filter runs by itself" with scenarios {
  with_files(() => {
    expect run_command("filter delay 1f", input: "ab") == CommandResult { stdout: "\0\0ab" }
    expect run_command("filter gain 2", input: "!!") == CommandResult { stdout: "BB" }
    expect run_command("filter mix a b") == CommandResult { stdout: "CCDD$$" }
    expect run_command("filter tail key signal --limit 4f")
      == CommandResult { stdout: "@@@@@@  \0\0" }
    expect run_command("filter gain {each("nan", "inf", "x")}", input: "!!").exit_code == 2
  })
}
