const header = "extension,owner,email,timeout\n"

fn problem(text: Str) -> Text {
  _ = parse(text) catch e { return "{e.line}: {e.problem}" }
  "none"
}

test "each extension has its owner and its timeout" {
  directory = parse("{header}201,\"Lee, Ann\",ann@example.com,45\n0201,,desk@example.com,120\n")
  expect directory.keys() == ["201", "0201"]
  expect directory["201"].owner.name == "Lee, Ann"
  expect directory["201"].owner.address.as_str() == "ann@example.com"
  expect directory["201"].recall_timeout == 45s
  expect directory["0201"].recall_timeout == 2m
}

test "a spreadsheet's export is read, whatever its columns' order" {
  directory =
    parse("\u{feff}Timeout,Room, Email ,Owner,Extension\r\n30,4, bo@example.com ,Bo,7\r\n")
  expect directory["7"].owner.address.as_str() == "bo@example.com"
  expect directory["7"].recall_timeout == 30s
}

test "columns that aren't read may share a name" {
  directory =
    parse("extension,Phone,owner,{each("Phone", "phone")},email,timeout\n7,1,Bo,2,b@x.test,30\n")
  expect directory["7"].owner.name == "Bo"
}

test "a mistake is reported with its line" {
  expect problem("") == "1: the header has no column named extension"
  expect problem("extension,owner,email\n") == "1: the header has no column named timeout"
  expect problem("{header},Ann,a@x.test,5\n") == "2: the extension is missing"
  expect problem("{header}1,Ann,a@x.test,5\n\n1,Bo,b@x.test,5\n")
    == "4: extension 1 is listed twice"
  expect problem("{header}1,\"Ann\nBcc: eve@x.test\",a@x.test,5\n")
    == "2: the owner has a control character in it"
  expect problem("{header}1,Ann\n").starts_with("2: ")
}

test "an owner has exactly one address" {
  email = each("ann", "a@x.test b@x.test", "\"a@x.test,b@x.test\"", "Ann <a@x.test>")
  expect problem("{header}1,Ann,{email},5\n")
    == "2: the email must be one address, such as ann@example.com"
}

test "a timeout is a positive number of seconds" {
  timeout = each("0", "-5", "1.5", "45s", "99999999999999999999")
  expect problem("{header}1,Ann,a@x.test,{timeout}\n")
    == "2: the timeout must be a whole number of seconds, 1 or more"
}
