// Few names, so that they often repeat.
type Heading = call | time | note | blank

test "a file is read whenever it has each needed column once, whatever its other columns are" (
  headings: List<(Heading, Bool)>,
) {
  names = headings.map(((heading, is_upper)) => match heading {
    :blank => "\"\""
    else => if is_upper { " {heading.name.upper_ascii()}" } else { heading.name }
  })

  cells = headings.map(((heading, _)) => "the {heading.name}")
  text = "{names.join(",")}\n{cells.join(",")}\n"

  var found = List<Text>()
  each_row(
    text,
    ["time", "call"],
    row => found.push("{row.cell("time")}, {row.cell("call")}"),
  ) catch BadLine(bad) {
    found.push("line {bad.line}")
  }

  is_usable = [Heading.time, Heading.call].all(needed => headings.count(h => h.0 == needed) == 1)
  expect found == [if is_usable { "the time, the call" } else { "line 1" }]
}

test "a row with too few or too many cells is refused" {
  text = "time,call\n1,a\n\n{each("2", "2,b,", "2,b,c")}\n"
  expect each_row(text, ["time"], _ => {}) fails BadLine { line: 4, .. }
}
