// Exports that overlap, or are joined into one log, without --carry.
import server/scenarios { Checkpoint, read_file, write_file }
import ../samples { log_file }
import ./tool { mail_counts, previewing, sending, with_tool }

test "a call that two exports both hold in one second has one notice" with scenarios {
  with_tool(() => {
    export: [(Int, Str)] = [(0, "park,c1,201,555-0101"), (0, "recall,c1,201,"), (0, "hangup,c1,,")]
    joined = previewing.give(log_file(export + export))
    expect joined == previewing.give(log_file(export))
    expect joined.stdout.contains("\n1 parked call\n  1 lost: rang back, and nobody answered\n")
    expect joined.stdout.ends_with("Dry run: 1 of 1 notice would be sent.\n")
  })
}

test "a call that's picked up and parked again within a second keeps its orbit and its notice"
    with scenarios {
  with_tool(() => {
    write_file("log.csv", log_file([
      (0, "park,a,201,555-0101"),
      (0, "pickup,a,201,"),
      (0, "park,a,201,555-0101"),
      (5, "park,b,202,555-0102"),
      (45, "recall,a,201,"),
      (60, "hangup,a,,"),
    ]))
    result = sending.run()
    expect mail_counts() == (1, 0)
    expect result.exit_code == 0 and result.stdout.contains("parked by 202 in orbit 702")
  })
}

test "a notice isn't mailed again when an export has another call parked in that second"
    with scenarios {
  with_tool(() => {
    rows: [(Int, Str)] = [
      (0, "park,c1,201,555-0101"),
      (0, "park,c2,202,555-0102"),
      (45, "recall,c1,201,"),
      (60, "recall,c2,202,"),
      (65, "hangup,c2,,"),
      (90, "hangup,c1,,"),
    ]

    // The first export ends before c1 hangs up.
    expect sending.give(log_file(rows[..5])).exit_code == 0 and mail_counts() == (0, 1)
    id = "a1c29c5d62fcd4afc77f64a22dfb3003"
    expect read_file("sent") == "sending {id}\nsent {id}\n"

    shown = previewing.give(log_file(rows), "--sent sent").stdout
    expect shown.contains("To: Ann Lee") and not shown.contains("To: Bo Diaz")
    expect shown.ends_with("Dry run: 1 of 2 notices would be sent.\n")
    expect sending.run().exit_code == 0 and mail_counts() == (1, 1)
  })
}

// A call is parked by Ann or Bo, may ring, and may then end. Two ids, so that they're often reused.
type Finish = stays | pickup | hangup
data Visit { is_call_a: Bool, is_ann: Bool, rings: Bool, finish: Finish, is_exported: Bool }
type Visits = List<Visit> where it.size <= 10

test "as overlapping exports are joined and sent, each abandoned call is mailed once" (
  visits: Visits,
) with scenarios {
  with_tool(() => {
    var rows = List<Text>(), joined = List<Text>(), expected = List<Text>()
    for index, visit in visits {
      call = if visit.is_call_a { "a" } else { "b" }
      (parker, owner) = if visit.is_ann {
        ("201", "Ann Lee <ann@example.com>")
      } else {
        ("202", "Bo Diaz <bo@example.com>")
      }

      rows.push(samples.row(index * 60, "park,{call},{parker},555-{index}"))
      if visit.rings { rows.push(samples.row(index * 60 + 45, "recall,{call},,")) }
      if visit.finish is not :stays {
        rows.push(samples.row(index * 60 + 45, "{visit.finish.name},{call},,"))
      }

      if visit.rings and visit.finish is :hangup {
        expected.push("{owner}: Missed parked call from 555-{index}")
      }

      if visit.is_exported or index == visits.size - 1 {
        joined.extend(rows)
        expect sending.give(samples.export(joined), "--no-tls").exit_code == 0

        mails = Checkpoint {}.outgoing_calls("MAIL")
        expect mails.map(sent => "{sent.header("to")}: {sent.header("subject")}") == expected
      }
    }
  })
}
