// The officers' command comes once there is a ledger for it to drive.
fn main() {}
