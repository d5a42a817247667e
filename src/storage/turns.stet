// How commands that run at once take turns. Histories share a turn, and a change has its own.
import io
import ./paths

// A turn is a lock on the folder, and histories that overlap would keep a change from ever getting
// it. So a command first takes a lock on one of the log's files, and holds that while it waits.
// That file is in every ledger, and a history needs no room and no right to write to lock it.
internal fn take_turn(folder: Path, shared: Bool = false) -> io.Lock {
  _place = take_place(folder, shared)
  io.lock("{folder}/", shared: shared)
}

// It only sets the order, so a command can do without it, as `init` does in a new folder.
fn take_place(folder: Path, shared: Bool) -> io.File? {
  path = paths.log_file_1(folder)
  {
    file = if shared { io.open(path) } else { io.open_to_write(path, create: false) }
    file.lock(shared: shared)
    some(file)
  } catch io.Error(_) {
    none
  }
}
