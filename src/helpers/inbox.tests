// Reads the mail that the relay has taken since a checkpoint. Only `mailed_code` waits for any.
import server/scenarios { Checkpoint, OutgoingCall, becomes_true }

// Gives the oldest first.
pub fn letters_to(name: Str, since: Checkpoint) -> List<OutgoingCall> {
  since.outgoing_calls("MAIL {name.lower_ascii()}@example.com")
}

pub fn all_letters(since: Checkpoint) -> List<OutgoingCall> { since.outgoing_calls("MAIL") }

pub fn subject(letter: OutgoingCall) -> Text { letter.header("subject") }

pub fn paragraphs(letter: OutgoingCall) -> List<Text> {
  letter.body.lines().filter(line => not line.is_blank()).map(line => Text(line))
}

// Checks that the only mail was one letter to each of these members, the greenkeeper and the
// secretary, and that they're all alike. Returns one of them.
pub fn only_letter(since: Checkpoint, members: [Str]) -> OutgoingCall {
  letters = (members + ["greenkeeper", "secretary"]).map(name => {
    [letter] = letters_to(name, since) else panic("there should be one")
    copy letter
  })

  expect all_letters(since).size == letters.size
  for letter in letters {
    expect subject(letter) == subject(letters[0]) and paragraphs(letter) == paragraphs(letters[0])
  }

  letters[0]
}

pub fn is_reminder(letter: OutgoingCall) -> Bool {
  subject(letter) == "Greens aeration: voting closes soon"
}

// Checks that the only reminders were one to each of these people.
pub fn expect_reminded(since: Checkpoint, names: [Text]) {
  for name in names { expect letters_to(name, since).count(is_reminder) == 1 }
  expect all_letters(since).count(is_reminder) == names.size
}

// Returns the code in the newest mail to them, which starts with that or with a link that ends in
// it.
pub fn mailed_code(name: Str, since: Checkpoint) -> Text {
  expect becomes_true(20s, () => not letters_to(name, since).is_empty())
  newest = letters_to(name, since).last() else panic("one has come")
  line = copy newest.body.lines()[0]
  Text(line.cut('#').1 else line)
}
