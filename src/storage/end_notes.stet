// Looks after credit.end, the note of its own length that the log writes as it closes. The log
// refuses to open if it's shorter than a whole note says, which is how a copy that was cut short is
// noticed.
import crc
import io
import ./paths

// A note that's missing counts the same as an empty one, since neither vouches for any entry.
internal type Note = written(List<u8>) | missing_or_empty | unreadable

internal fn read(folder: Path) -> Note {
  contents = io.read(paths.end_note(folder)) catch e {
    return if e.reason is :missing { :missing_or_empty } else { :unreadable }
  }

  if contents.is_empty() { :missing_or_empty } else { :written(contents) }
}

internal fn exists(folder: Path) -> Bool { io.exists(paths.end_note(folder)) }

// Without a whole note, the log can't tell that it has lost its last entries. Call this during the
// command's turn, or a note that another command is still writing will look like a crash.
internal fn warn_unless_closed(folder: Path) {
  if read(folder) is :written(contents) and is_whole(contents) { return }
  Log.line(
    "conduct: warning: this ledger wasn't closed cleanly. If it's a copy, it may lack the latest entries"
  )
}

// A note is a line between two newlines, which begins with a checksum of the rest. The log ignores
// any other, such as one that a failed write left half old and half new.
fn is_whole(contents: [u8]) -> Bool {
  line = contents.strip_prefix("\n")?.cut('\n').0 else return false
  (checksum, some(rest)) = line.cut(' ') else return false
  contents.ends_with("\n") and checksum.parse_digits(10) == Int(crc.crc32c(0, rest))
}

// Call this once the log has taken a new record and closed, with the note that was read before
// that. The log doesn't sync its note, or say if it failed to write it. The earlier note would
// vouch for a copy that lacks the new record, so it has to go. The record is safe by now, so a
// failure here isn't the command's.
internal fn settle(folder: Path, earlier: Note) {
  if has_changed(folder, earlier) and sync(folder) { return }

  discard(folder) catch io.Error(_) {
    Log.line(
      "conduct: warning: the disk wouldn't update credit.end, so a copy can't be checked for lost entries until another change is recorded"
    )
  }
}

// Returns false if that can't be known.
fn has_changed(folder: Path, earlier: Note) -> Bool {
  if earlier is :unreadable { return false }
  now = read(folder)
  now is not :unreadable and now != earlier
}

// Returns false if a power cut could bring back the earlier note. One that's only lost brings the
// warning.
fn sync(folder: Path) -> Bool {
  io.sync(paths.end_note(folder)) catch io.Error(_) { return false }
  io.sync(folder) catch io.Error(_) {}
  true
}

// An empty note is better than none, since it still shows that the ledger was begun.
fn discard(folder: Path) {
  path = paths.end_note(folder)
  {
    io.open_to_write(path, create: false).resize(0)
    io.sync(path)
  } catch io.Error(_) {
    io.remove(path)
  }
}
