// The prison's own numbers for prisoners, incidents and petitions.
pub module

// It's kept in capitals, so that "i-7" and "I-7" can't be punished as two incidents.
pub type Id { spelling: Text } where is_id(spelling)

const id_characters = ascii_set("ABCDEFGHIJKLMNOPQRSTUVWXYZ0123456789-_./")

fn is_id(spelling: Str) -> Bool {
  not spelling.is_empty() and spelling.bytes.all(byte => id_characters.has(byte))
}

pub Id is Equal

pub Id is Shown {
  fn text(self) -> Text { @spelling }
}

pub Id is FromText {
  misfit = "must be ASCII letters, digits or - _ . /"

  fn read(text: Str) -> Id? {
    spelling = text.upper_ascii()
    if is_id(spelling) { Id { spelling } } else { none }
  }
}

expect Id.read("a-12/b") == Id.read("A-12/B")
expect Id.read("a-12/b")?.text() == "A-12/B"

test "an id has no spaces, control characters or lookalike letters" {
  expect Id.read(each("", "A 1", "A1\n", "А1")) is none
}
