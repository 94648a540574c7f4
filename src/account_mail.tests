// Helpers that read the mail that a scene has sent.
import server/scenarios { Checkpoint, becomes_true, last_as_reply, wait }
import ./account { address_of }

// Returns the code in their newest mail, which starts with that or with a link that ends in it.
pub fn mailed_code(who: Str, since: Checkpoint) -> Text {
  to_them: Text = "MAIL {address_of(who)}"
  expect becomes_true(20s, () => not since.outgoing_calls(to_them).is_empty())
  line = copy last_as_reply(since.outgoing_calls(to_them)).body.lines()[0]
  Text(line.cut('#').1 else line)
}

// Waits for the mail to go out, and returns the address of each one.
pub fn recipients(since: Checkpoint) -> List<Text> {
  wait(20s)
  since.outgoing_calls("MAIL").map(mail => Text(mail.text.words().list()[1]))
}
