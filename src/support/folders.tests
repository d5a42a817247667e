// Ways for the tests to keep, cut and put back the files of the ledger in books/.
import server/scenarios { read_file_bytes, remove_file, write_file }

// What a ledger's folder holds. A file that's missing is none.
pub data Files { log_0: List<u8>?, log_1: List<u8>?, note: List<u8>? }

pub fn files() -> Files {
  Files {
    log_0: read_file_bytes("books/credit.0"),
    log_1: read_file_bytes("books/credit.1"),
    note: read_file_bytes("books/credit.end"),
  }
}

pub fn put(path: Str, contents: List<u8>?) {
  if contents is some(bytes) { write_file(path, bytes) } else { remove_file(path) }
}

pub fn Files.restore(self) {
  put("books/credit.0", @log_0)
  put("books/credit.1", @log_1)
  put("books/credit.end", @note)
}

// Leaves the file's first bytes, or removes it if `left` is none.
pub fn cut_down(path: Str, left: Int?) {
  contents = read_file_bytes(path) else panic("the file is missing")
  if left is some(size) { write_file(path, contents.first_items(size)) } else { remove_file(path) }
}

// The log has a line for each record, and then a mark that closes it. Each line is between two
// newlines. This gives the place in credit.0 where the line that holds the byte `at` begins.
fn start_of_line(log: [u8], at: Int) -> Int {
  log[..at].find_last('\n') else panic("a line begins with a newline")
}

// Leaves every entry, as a command does if it's killed just before it closes the log.
pub fn cut_closing_mark() {
  log = files().log_0 else panic("the log is missing")
  mark = log.find_last('=') else panic("the log isn't closed")
  cut_down("books/credit.0", start_of_line(log, mark))
}

// Leaves just the entries before the first one that has this id or month in it. The test runs once
// for each place that the cut can fall, from the start of that entry's line up to those words.
pub fn cut_log_in_entry(words: Str) {
  log = files().log_0 else panic("the log is missing")
  at = log.find_bytes(words) else panic("the entry is missing")
  cut_down("books/credit.0", each(start_of_line(log, at)..=at))
}

// The file whole, missing, empty, and cut before, at and after the end of each line.
pub fn cuts_of(file: List<u8>?) -> List<List<u8>?> {
  whole = file else return [none]
  var cuts: List<List<u8>?> = [none, some([])]
  for at, byte in whole {
    if byte == '\n' and whole.get(at + 1) != '\n' {
      for size in at..=at + 2 { cuts.push_unique(copy whole.first_items(size)) }
    }
  }

  cuts.push_unique(copy whole)
  cuts
}
