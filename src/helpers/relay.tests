// Plays the mail relay by hand, for a scene that has called `listen_at("relay", …)`.
import server/scenarios { write_bytes, write_bytes_until }

// What becomes of the ballot while the server waits for the relay's greeting.
pub type Meanwhile = nothing | withdrawal | closing

// Answers the server's commands, and returns all that it then sends of the letter.
pub fn take_letter() -> Text {
  for (answer, command) in [("220", "EHLO"), ("250", "MAIL"), ("250", "RCPT"), ("250", "DATA")] {
    expect write_bytes("relay", "{answer} ok\r\n", 2m).body.starts_with(command)
  }

  write_bytes_until("relay", "354 go on\r\n", 1m, reply => is_complete(reply.body)).body
}

// A relay discards a letter that lacks its last line.
pub fn is_complete(letter: Str) -> Bool { letter.ends_with("\r\n.\r\n") }
