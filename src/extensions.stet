// Who owns each extension, and how long a call that it parks should wait before ringing back.
import smtp
import ./rows

pub data Extension { owner: smtp.Mailbox, recall_timeout: Duration }

// An extension's number is text, so 0201 and 201 are different extensions.
pub type Directory = Map<Text, Extension>

pub fn parse(text: Str) -> Directory {
  var directory = Directory()
  rows.each_row(text, ["extension", "owner", "email", "timeout"], row => {
    number = row.filled_cell("extension")
    if directory.has(number) { fail row.bad("extension {number} is listed twice") }
    address = smtp.Address.parse(row.filled_cell("email"))
      else fail row.bad("the email must be one address, such as ann@example.com")
    recall_timeout = parse_timeout(row.filled_cell("timeout"))
      else fail row.bad("the timeout must be a whole number of seconds, 1 or more")
    owner = smtp.Mailbox { name: row.cell("owner"), address }
    directory[number] = Extension { owner, recall_timeout }
  })

  directory
}

fn parse_timeout(text: Str) -> Duration? {
  seconds = try u32.of(try text.parse_digits(10))
  if seconds == 0 { none } else { Duration.from_seconds(seconds) }
}
