// Why a ledger couldn't be created, read or changed.
pub module

import system

pub type Failure =
  | no_ledger
  | ledger_exists
  | ledger_differs  // It exists, with another vesting period.
  | folder_not_private
  | file_lost
  | emptied
  | not_repaired
  | not_saved(system.FsError)
  | unconfirmed  // The record was written but not synced, so it may or may not last.
