// The good-conduct credit ledger. Its layers are command/, storage/ and rules/, and each uses only
// those after it.
import command/commands
import rules/hearings

// Only `hear` opens a hearing, so its claims cover them all.
claim never uses hearings.open except [commands.hear]

pub fn main() -> u8 { commands.run() }
