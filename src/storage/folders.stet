// Checks that a folder is fit to hold a ledger, or still has the one that it held. None of these
// changes anything in it.
import error
import file_details
import io
import unix { Process }
import server/wal
import ./end_notes
import ./failures { Failure }
import ./paths { log_name }

const new_ledger_bytes = 35  // the log's first line, and the header
const others_may_write = 0o022

// The log's files are private, but whoever can write to their folder can remove or replace them. A
// folder that was already there may have other uses, so it's refused and not changed.
internal fn check_is_private(folder: Path) {
  details = file_details.metadata(folder, follow: true) else fail io.error(folder, :missing)
  if details.user != Process.user() or (details.mode & others_may_write) != 0 {
    fail Failure.folder_not_private
  }
}

// Opening a log would create one, even in a folder that was named by mistake.
internal fn check_log_exists(folder: Path) {
  check_no_file_is_lost(folder)
  if not has_log_files(folder) { fail Failure.no_ledger }
}

// A crash in `create` can leave just one of the log's files, which is no ledger yet. But once the
// log holds a record or has noted its end, a missing file was lost. `has_log_files` is asked last,
// so that an `init` that's under way can't look like a loss.
internal fn check_no_file_is_lost(folder: Path) {
  was_begun = end_notes.exists(folder) or paths.log_files(folder).any(path => {
    io.stat(path) is some(file) and file.size >= new_ledger_bytes
  })

  if was_begun and not has_log_files(folder) { fail Failure.file_lost }
}

// A log with no records is taken for a new one, whatever its note says, and opening it for writing
// removes the note. So this only reads it, and leaves other damage for the opening to describe.
internal fn check_not_emptied(folder: Path) {
  if not end_notes.exists(folder) { return }
  var is_empty = true
  wal.read(folder, log_name, _ => {
    is_empty = false
    true
  }) catch error.Error { cause: :damaged, .. } {
    return
  }

  if is_empty { fail Failure.emptied }
}

fn has_log_files(folder: Path) -> Bool { paths.log_files(folder).all(path => io.exists(path)) }
