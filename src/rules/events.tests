test "the vesting date is the first day on which credit is vested" (accrual: Accrual, months: u8) {
  if accrual.vesting_date(months) is some(first) {
    expect accrual.is_vested(first, months)
    expect not accrual.is_vested(first.plus_days(-1) else panic("a month precedes it"), months)
  } else {
    expect not accrual.is_vested(Date { year: 9999, month: 12, day: 31 }, months)
  }
}

test "a vesting period may outlast the calendar" (accrual: Accrual) {
  expect accrual.vesting_date(Int.max_value()) is none
}
