// Saves a render, as bare samples or as a WAV file.
import file_changes
import system
import ./explain
import ./failure
import ./inlet
import ./patch { Patch }
import ./process
import ./recording { Player }
import ./runner
import ./wav

// The render goes to a hidden file, which takes the place of `out` only once it's complete.
pub fn save(out: Path, patch: Patch, options: runner.Options, is_wav: Bool) {
  claim before file_changes.save_by_writer(path, _, _) { path == out }
  claim before system.Disk.publish { write_render returned _ }
  claim before system.Disk.publish {
    after write_render returned _ { spare_recordings(out) returned _ }
  }

  claim before spare_recordings(_, players) { identical(players, options.players) }
  claim before runner.render(_, given, _) { given.first == options.first }
  claim if succeeds { write_render returned _ }
  claim write_render.calls.size <= 1
  claim never uses files except [files.read, file_changes.save_by_writer, write_render]

  file_changes.save_by_writer(out, (edit draft) => {
    write_render(edit draft, patch, options, is_wav)
    spare_recordings(out, options.players)
  })
}

// A recording may have been moved to `out` while it was being rendered.
fn spare_recordings(out: Path, players: [Player]) {
  claim if succeeds { Player.is_at.calls.size == players.size }
  claim before Player.is_at(player, _) { identical(player, players[Player.is_at.calls.size]) }
  claim every Player.is_at(_, path) returned is_there { path == out and (fails or not is_there) }

  for player in players {
    if player.is_at(out) { fail explain.out_is_a_recording() }
  }
}

fn write_render(
  edit draft: file_changes.Writer,
  patch: Patch,
  options: runner.Options,
  is_wav: Bool,
) {
  claim if succeeds {
    runner.render returned _
      and runner.render.calls.size == 1
      and file_changes.Writer.add never failed
  }

  // Apart from the draft, it writes only the named pipes and their folder. A filter may do
  // anything.
  claim never uses files except [
    files.read,
    file_changes.Writer.add,
    file_changes.Writer.rewrite,
    file_changes.with_temp_folder_in,
    inlet.Inlet.named,
    inlet.Inlet.connect,
    inlet.Inlet.let_opener_in,
    process.FilterProcess.start,
    process.has_room_for_messages,
  ]

  if is_wav { draft.add(wav.header_for(patch.format, 0)) }
  var size = 0
  runner.render(patch, options, bytes => {
    claim if succeeds {
      file_changes.Writer.add(data: bytes) returned _ and file_changes.Writer.add.calls.size == 1
    }

    size += bytes.size
    if options.limit is some(most) and size > most.bytes { fail explain.render_too_long(most.text) }
    if is_wav and size > wav.max_audio_bytes {
      fail failure.broken("a WAV file can't hold more than 4 GiB. Render to a .raw file")
    }

    draft.add(bytes)
  })

  if not is_wav { return }
  if size % patch.format.frame_bytes() != 0 {
    fail failure.broken("the render ends in the middle of a frame, so it can't be a WAV file")
  }

  draft.rewrite(0, wav.header_for(patch.format, u32(size)))
}
