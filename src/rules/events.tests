test "the vesting date is the first day on which credit is vested" (
  posted: PostedMonth,
  months: u8,
) {
  if posted.vesting_date(months) is some(first) {
    expect posted.is_vested(first, months)
    expect not posted.is_vested(first.plus_days(-1) else panic("a month precedes it"), months)
  } else {
    expect not posted.is_vested(Date { year: 9999, month: 12, day: 31 }, months)
  }
}

test "a vesting period may outlast the calendar" (posted: PostedMonth) {
  expect posted.vesting_date(Int.max_value()) is none
}
