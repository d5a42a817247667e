// The good-conduct credit ledger. Its layers are command/, storage/ and rules/, and each uses only
// those after it.
import command/commands

fn main() -> u8 { commands.run() }
