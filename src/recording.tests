import system { FakeDisk }
import ./failure { Failure }
import ./wav_files { simple }

with Fs, Disk, FileInfo, FileControl = FakeDisk.new()

fn player_of(file: [u8], format: Format = Format {}) -> Player {
  io.save("voice.wav", file)
  Player(Recording.open("voice.wav"), format)
}

test "a recording can be read from any position, in any order" {
  player = player_of(simple(44_100, 1, "abcdef") + wav_files.chunk("LIST", "note"))
  expect player.size() == 6
  expect player.bytes_at(3, 100) == "def".bytes and player.bytes_at(0, 3) == "abc".bytes
}

test "a recording that can't be played is named" {
  expect Recording.open("gone.wav") fails io.Error { path: "./gone.wav", reason: :missing, .. }
  expect player_of("text") fails Failure {
    kind: :broken,
    message: "./voice.wav: it isn't a WAV file",
  }

  expect player_of(simple(44_100, 2, ""), Format { channels: 3 }) fails Failure {
    kind: :mistake,
    message: "./voice.wav: it has 2 channels, and the patch has 3",
  }
}

test "nothing is played from a recording once it has been rewritten" {
  player = player_of(simple(44_100, 1, "abcdef"))
  _ = tasks.sleep(1s)
  file = io.open_to_write("voice.wav")
  if each(true, false) { file.write_at(44, "x") } else { file.resize(each(46, 60)) }
  expect player.bytes_at(0, 6) fails Failure {
    kind: :broken,
    message: "./voice.wav: it was changed during the render",
  }
}
