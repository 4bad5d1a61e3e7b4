import ./rows { BadLine }
import ./samples { directory, log, log_header }

fn problem(rows: Str) -> Text {
  _ = parse("{log_header}{rows}", directory()) catch BadLine(e) { return "{e.line}: {e.problem}" }
  "none"
}

test "each kind of event is read" {
  events =
    log([(0, "park,a,201,555-0101"), (1, "Recall,a,201,"), (2, "pickup,a,305,"), (3, "hangup,a,,")])
  expect events.map(event => event.action)
    == [:park(Park { parker: "201", caller: "555-0101" }), :recall, :pickup("305"), :hangup]
  expect events[3].call == "a" and events[3].line == 5
  expect "{events[3].at}" == "2027-01-05T09:00:03Z"
}

test "events are put in time order, and a tie keeps the file's" {
  rows: [(Int, Str)] = [(9, "hangup,d,,"), (5, "hangup,c,,"), (5, "hangup,b,,"), (1, "hangup,a,,")]
  expect parse(samples.log_file(rows), directory()) fails WrongOrder { is_newest_first: true }

  // One rise makes it a mixed log.
  events = log(rows + [(7, "hangup,e,,")])
  expect events.map(event => event.call) == ["a", "c", "b", "e", "d"]
}

test "a log that's all at one time is read in the direction that's asked for" {
  text = samples.log_file([(5, "hangup,a,,"), (5, "hangup,b,,")])
  expect parse(text, directory()).map(event => event.line) == [2, 3]
  expect parse(text, directory(), newest_first: true).map(event => event.line) == [3, 2]
}

test "a log's direction goes by the moment, and a repeated row is a tie" {
  rows = "2027-01-05T09:00:01Z,hangup,a,,\n2027-01-05T10:00:00+01:00,park,a,201,1\n"
    + "2027-01-05T09:00:00Z,park,a,201,1\n"
  expect parse("{log_header}{rows}", directory()) fails WrongOrder { is_newest_first: true }
}

test "times are compared across a clock change, and shown as they were written" {
  rows = "2026-10-25T02:00:10+01:00,hangup,a,,\n2026-10-25T02:59:50.5+02:00,recall,a,,\n"
  events = parse("{log_header}{rows}", directory())
  expect events.map(event => "{event.at}")
    == ["2026-10-25T02:59:50.5+02:00", "2026-10-25T02:00:10+01:00"]
}

test "a mistake is reported with its line" {
  expect problem("") == "none"
  expect problem("2027-01-05T09:00:00Z,ring,a,,\n")
    == "2: the event must be park, recall, pickup or hangup"
  expect problem("2027-01-05T09:00:00Z,hangup,,,\n") == "2: the call is missing"
  expect problem("2027-01-05T09:00:00Z,park,a,,1\n") == "2: the extension is missing"
  expect problem("2027-01-05T09:00:00Z,park,a,999,1\n")
    == "2: extension 999 isn't in the extensions file"
  expect problem("2027-01-05T09:00:00Z,park,a,201,\u{1b}[2J\n")
    == "2: the caller has a control character in it"
}

test "a time needs a real date and an offset" {
  written = each("09:00:00", "2027-01-05T09:00:00", "2027-02-30T09:00:00Z", "1799139600")
  expect problem("{written},hangup,a,,\n").starts_with("2: the time must look like")
}
