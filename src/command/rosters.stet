// Reads a month's roster, which has a line such as "A1042 4" for each prisoner.
import rules/events { Days }
import rules/ids { Id }

internal type BadRoster =
  | bad_line(line_number: Int)
  | listed_twice(line_number: Int, prisoner: Id)
  | empty

internal fn parse(text: Str) -> Map<Id, Days> {
  var earned = Map<Id, Days>()
  for index, line in text.trim_prefix("\u{feff}").lines() {
    if line.is_blank() { continue }
    (prisoner, days) = parse_line(line) else fail BadRoster.bad_line(index + 1)
    if earned.has(prisoner) { fail BadRoster.listed_twice(index + 1, prisoner) }
    earned[prisoner] = days
  }

  if earned.is_empty() { fail BadRoster.empty }
  earned
}

fn parse_line(line: Str) -> (Id, Days)? {
  [prisoner, days] = line.words().list() else return none
  (try Id.read(prisoner), try Days.of(try days.parse_digits(10)))
}

test "blank lines, tabs, CR LF and a byte-order mark are accepted" {
  earned = parse("\u{feff}a1\t4\r\n\r\n  B2  0")
  expect earned.map((prisoner, days) => "{prisoner}={days}") == ["A1=4", "B2=0"]
}

test "a line needs an id and a whole number of days" {
  line = each("B2", "B2 4 4", "B2 -1", "B2 1.5", "B,2 4", "B2 99999999999999999999")
  expect parse("A1 4\n\n{line}\n") fails :bad_line(3)
}

expect parse("A1 4\na1 4\n") fails :listed_twice(2, _)
expect parse("\n") fails :empty

test "each prisoner gets the days on their own line" (earned: Map<u16, Days>) {
  roster = earned.map((number, days) => "a{number} {days}\n").join("")
  if earned.is_empty() {
    expect parse(roster) fails :empty
  } else {
    expect parse(roster).map((prisoner, days) => "{prisoner} {days}\n").join("")
      == roster.upper_ascii()
  }
}
