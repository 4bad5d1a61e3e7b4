// How --carry takes calls and notices from one export into the next.
import server/scenarios { CommandResult, read_file, read_file_bytes, set_peer, write_file }
import ../samples { Drawn, extensions_file, file_of }
import ./exports {
  c2_notice, first_export, first_output, give_two_with_relay_down, repeated_report, second_export,
  second_report, third_export, upside_down,
}
import ./morning
import ./tool { Command, carrying, mail_counts, refusal, sending, with_tool }

test "a first run with --carry prints what it does without" with scenarios {
  with_tool(() => {
    expect carrying.give(first_export, "--dry-run").exit_code == 0
      and read_file_bytes("carry") is none
    expect carrying.give(first_export) == CommandResult { stdout: first_output }
  })
}

test "the next export goes on with the calls that were waiting, whichever way it runs"
    with scenarios {
  with_tool(() => {
    expect carrying.give(first_export).exit_code == 0
    saved = read_file_bytes("carry")
    expect carrying.give(second_export, "--dry-run") == CommandResult {
      stdout: "{second_report}{c2_notice}\nDry run: 1 of 1 notice would be sent.\n",
    }

    expect read_file_bytes("carry") == saved

    set_peer("smtp", :down)
    result = carrying.give(upside_down(second_export), "--newest-first")
    expect result.exit_code == 1 and result.stderr.contains("relay")
    expect result.stdout == "{second_report}\n0 of 1 notice sent.\n"
  })
}

test "the last export may be given again, and an unsent notice is carried without its call"
    with scenarios {
  with_tool(() => {
    give_two_with_relay_down()
    expect carrying.give(second_export, "--dry-run") == CommandResult {
      stdout: "{repeated_report}{c2_notice}\nDry run: 1 of 1 notice would be sent.\n",
    }
  })
}

test "a notice is carried until the sent file shows it as sent, by whichever run" with scenarios {
  with_tool(() => {
    give_two_with_relay_down()
    set_peer("smtp", :ok)
    if each(true, false) {
      expect carrying.give(samples.log_header).stdout.ends_with("\n1 of 1 notice sent.\n")
    } else {
      expect sending.give("{first_export}{second_export.trim_prefix(samples.log_header)}").exit_code
        == 0
    }

    result = carrying.give(third_export)
    expect result.exit_code == 0 and result.stdout.ends_with("\n1 of 1 notice sent.\n")
    expect mail_counts() == (1, 1)
  })
}

test "a carried notice needs a listed parker only until it's sent" with scenarios {
  with_tool(() => {
    set_peer("smtp", :down)
    expect carrying.give(morning.log()).exit_code == 1

    set_peer("smtp", :ok)
    write_file("ext.csv", extensions_file.replace("202,", "203,"))
    expect carrying.give(samples.log_header)
      == refusal("carried call c was parked by 202, which isn't in the extensions file")

    write_file("ext.csv", extensions_file)
    expect sending.give(morning.log()).exit_code == 0

    write_file("ext.csv", extensions_file.replace("202,", "203,"))
    expect carrying.give(samples.log_header).exit_code == 0 and mail_counts() == (1, 1)
  })
}

test "an unconfirmed notice is carried, and mailed again only on request" with scenarios {
  with_tool(() => {
    set_peer("smtp", :drop)
    expect carrying.give(morning.log()).exit_code == 1

    set_peer("smtp", :ok)
    result = carrying.give(samples.log_header)
    expect result.exit_code == 1 and result.stdout.ends_with("\n0 of 2 notices sent.\n")
    expect mail_counts() == (1, 1)
    expect carrying.give(samples.log_header, "--resend-unconfirmed").exit_code == 0
    expect mail_counts() == (2, 2)
  })
}

test "the carry doesn't grow with the number of exports, even if hangups go missing"
    with scenarios {
  with_tool(() => {
    var sizes = List<Int>()
    for day in 10..20 {
      export =
        "{morning.log()}{samples.row(130, "park,day{day},201,1")}\n".replace("-05T", "-{day}T")
      for _ in 0..2 {
        expect carrying.give(export).exit_code == 0
        sizes.push(read_file_bytes("carry")?.size else 0)
      }
    }

    expect Set.of(sizes).size == 1 and mail_counts() == (10, 10)
  })
}

// Compares what --carry mails with what runs without it do, on the first export and then on both.
fn check_mailed_as_joined(first: [Drawn], second: [Drawn]) {
  plain = Command { ..carrying, sent: "plain", carry: none }

  // Rows before the latest time are left out, and so are the very same rows at that time.
  latest = first.last()?.0 else 0
  at_latest = [first, second].map(rows => file_of(rows.filter(row => row.0 == latest)))
  new = second.filter(row => row.0 > latest or (row.0 == latest and at_latest[0] != at_latest[1]))
  for log in [copy first, first + new] { expect plain.give(file_of(log)).exit_code == 0 }
  for export in [first, second] { expect carrying.give(file_of(export)).exit_code == 0 }
  expect read_file("sent")?.lines().sorted() == read_file("plain")?.lines().sorted()
}

test "wherever two exports are cut, the same notices are mailed as from the joined log" (
  drawn: List<Drawn>,
  cuts: (u8, u8),
) with scenarios {
  with_tool(() => {
    // A log that starts at the earliest time can't run backwards, and this row changes no stay.
    rows = [(0, :hangup, :a, 201)] + drawn.sorted_by(row => row.0)
    end = cuts.0 % (rows.size + 1)
    check_mailed_as_joined(rows[..end], rows[cuts.1 % (end + 1)..])
  })
}

// The joined log drops Ann's second park and keeps her third. With --carry the second can't be
// undone, and stands for the third, so that notice goes out before Bo's.
test "a repeat that spans a cut may change the order of the notices, but not which are mailed"
    with scenarios {
  with_tool(() => {
    ann = samples.at_once([:park, :recall, :hangup])
    bo = ann.map(row => (row.0, row.1, row.2, samples.Parker(202)))
    check_mailed_as_joined(ann + ann[..1], ann[1..] + bo + ann)
    expect mail_counts() == (4, 2) and read_file("sent") != read_file("plain")
  })
}

// Joined to itself, this export has a stretch that isn't seen to come twice, and so another notice.
test "rows that overlap make no second notice, even if a joined log would miss the repeat"
    with scenarios {
  with_tool(() => {
    rows = samples.at_once(samples.kinds_of("hrhphrhprphpr")) + [(1, :hangup, :a, 201)]
    for _ in 0..2 { expect carrying.give(file_of(rows)).exit_code == 0 }
    expect mail_counts() == (1, 0)
  })
}
