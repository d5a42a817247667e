// The files in a ledger's folder. The log library chooses these names.

internal const log_name = "credit"

// The log is two files, 0 and 1. A repair copies it from one to the other.
internal fn log_files(folder: Path) -> [Path; 2] { [log_file_0(folder), log_file_1(folder)] }

fn log_file_0(folder: Path) -> Path { "{folder}/{log_name}.0" }

internal fn log_file_1(folder: Path) -> Path { "{folder}/{log_name}.1" }

internal fn end_note(folder: Path) -> Path { "{folder}/{log_name}.end" }
