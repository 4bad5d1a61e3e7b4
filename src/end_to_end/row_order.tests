// Logs that run either way, with and without --newest-first.
import net { Net }
import server/scenarios { CommandResult, read_file }
import ../samples { Drawn, file_of, log_file }
import ./tool { mail_counts, previewing, refusal, sending, with_tool }

// Call c1 rings back and hangs up in one second, and c3 is parked just after.
const busy_second: [(Int, Str)] = [
  (0, "park,c1,201,555-0101"),
  (10, "park,c2,202,555-0102"),
  (45, "recall,c1,201,"),
  (45, "hangup,c1,,"),
  (45, "park,c3,202,555-0103"),
  (55, "pickup,c2,201,"),
  (70, "pickup,c3,202,"),
]

const busy_second_output = """
  Call c1 from 555-0101
    2027-01-05T09:00:00Z  parked by 201 in orbit 701, recall timeout 45s
    2027-01-05T09:00:45Z  rang back after 45s
    2027-01-05T09:00:45Z  hung up after 45s
    => lost: rang back, and nobody answered

  Call c2 from 555-0102
    2027-01-05T09:00:10Z  parked by 202 in orbit 702, recall timeout 1m0s
    2027-01-05T09:00:55Z  picked up by 201 after 45s
    => picked up

  Call c3 from 555-0103
    2027-01-05T09:00:45Z  parked by 202 in orbit 701, recall timeout 1m0s
    2027-01-05T09:01:10Z  picked up by 202 after 25s
    => picked up

  3 parked calls
    2 picked up
    1 lost: rang back, and nobody answered

  From: Call park <pbx@example.com>
  To: Ann Lee <ann@example.com>
  Subject: Missed parked call from 555-0101

  A call parked from extension 201 rang back, and the caller
  hung up before anyone answered.

  Caller:     555-0101
  Parked:     2027-01-05T09:00:00Z in orbit 701
  Rang back:  2027-01-05T09:00:45Z
  Hung up:    2027-01-05T09:00:45Z after waiting 45s
  Call id:    c1

  Dry run: 1 of 1 notice would be sent.

  """

test "with --newest-first, rows that share a second are replayed from the bottom up"
    with scenarios {
  with_tool(() => {
    expect previewing.give(log_file(busy_second.reversed()), "--newest-first")
      == CommandResult { stdout: busy_second_output }
  })
}

test "a log that runs backwards and has a tie is refused before any report or mail" with scenarios {
  with_tool(() => {
    mode = each("", "--dry-run")
    expect sending.give(log_file(busy_second.reversed()), mode)
      == refusal("log.csv: the rows run newest first, so add --newest-first")

    expect sending.give(log_file(busy_second), "{mode} --newest-first")
      == refusal("log.csv: the rows run oldest first, so leave out --newest-first")
    expect Net.connect never called
    expect read_file("sent") is none
  })
}

test "a log that runs backwards with no tie is replayed" with scenarios {
  with_tool(() => {
    rows: [(Int, Str)] = [(0, "park,c1,201,555-0101"), (45, "recall,c1,201,"), (46, "hangup,c1,,")]
    forwards = previewing.give(log_file(rows))
    expect forwards.stdout.ends_with("Dry run: 1 of 1 notice would be sent.\n")
    expect previewing.give(log_file(rows.reversed())) == forwards
      and previewing.give(log_file(rows), "--newest-first") == forwards
  })
}

test "exports that are joined with the newest on top keep the file's line numbers" with scenarios {
  with_tool(() => {
    rows: [(Int, Str)] = [
      (80, "recall,c9,201,"),
      (60, "hangup,c1,,"),
      (60, "recall,c1,202,"),
      (30, "pickup,c2,202,"),
      (60, "recall,c1,202,"),
      (30, "pickup,c2,202,"),
      (30, "park,c2,201,"),
      (0, "park,c1,202,555-0101"),
    ]
    result = previewing.give(log_file(rows), "--newest-first")
    expect result == CommandResult {
      stdout: previewing.give(log_file(rows.reversed())).stdout,
      stderr: "call-park-recall: log.csv: line 2: ignored a recall of call c9, which isn't parked\n",
    }

    expect result.stdout.contains("2 parked calls\n  1 picked up\n  1 lost: rang back")
    expect result.stdout.contains("To: Bo Diaz <bo@example.com>")
  })
}

test "with --newest-first, the mistake that's named is the lowest, by its own line" with scenarios {
  with_tool(() => {
    upper = each("ring,a,,", "hangup,a")
    rows: [(Int, Str)] = [(3, upper), (2, "hangup,b,,"), (1, "hangup,,,"), (0, "hangup,c,,")]
    expect previewing.give(log_file(rows), "--newest-first")
      == refusal("log.csv: line 4: the call is missing")
  })
}

test "a notice isn't mailed again because the export's order changed" with scenarios {
  with_tool(() => {
    runs = [(log_file(busy_second), ""), (log_file(busy_second.reversed()), "--newest-first")]
    for (log, flags) in each(runs, [runs[1], runs[0]]) {
      expect sending.give(log, flags).exit_code == 0 and mail_counts() == (1, 0)
    }
  })
}

test "whichever way an export runs and is read, it's reported truly or refused" (drawn: List<Drawn>)
    with scenarios {
  with_tool(() => {
    happened = drawn.sorted_by(row => row.0)
    truth = previewing.give(file_of(happened))
    expect truth.exit_code == 0
    expect previewing.give(file_of(happened.reversed()), "--newest-first").stdout == truth.stdout

    // The order of rows that are all at one time can't be told, and is the administrator's to give.
    times = Set.of(drawn.map(row => row.0))
    if times.size == 1 { return }
    for misread in [
      previewing.give(file_of(happened.reversed())),
      previewing.give(file_of(happened), "--newest-first"),
    ] {
      expected = if times.size == drawn.size { (0, truth.stdout[..]) } else { (2, "") }
      expect (Int(misread.exit_code), misread.stdout[..]) == expected
    }
  })
}

test "any log gives what its opposite gives with --newest-first, and only a backward one is refused" (
  drawn: List<Drawn>,
) with scenarios {
  with_tool(() => {
    plain = previewing.give(file_of(drawn))
    opposite = previewing.give(file_of(drawn.reversed()), "--newest-first")
    expect (opposite.exit_code, opposite.stdout[..]) == (plain.exit_code, plain.stdout[..])

    times = drawn.map(row => row.0)
    is_refused = times.reversed().is_sorted() and 1 < Set.of(times).size < times.size
    expect plain.exit_code == if is_refused { 2 } else { 0 }
    if is_refused { return }

    // The warnings are the same, but for their line numbers, which count from the other end.
    mirrored = plain.stderr.lines().map(warning => {
      line = warning.split(' ').get(3)?.trim_suffix(":").to_int() else panic("it has a line")
      warning.replace("line {line}:", "line {drawn.size + 3 - line}:")
    })

    expect opposite.stderr.lines().join("\n") == mirrored.join("\n")
  })
}

test "with --newest-first, an unlisted parker is named before a bad event above it" with scenarios {
  with_tool(() => {
    log = log_file([
      (60, "hangup,c1,,"),
      (45, "transfer,c1,201,"),
      (10, "park,c2,299,555-0102"),
      (0, "park,c1,201,555-0101"),
    ])
    expect previewing.give(log, "--newest-first")
      == refusal("log.csv: line 4: extension 299 isn't in the extensions file")
  })
}
