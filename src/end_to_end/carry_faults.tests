// That the carry loses nothing to a failed write, a crash or another run.
import tasks
import server/scenarios { CommandResult, set_disk_fault, set_peer, write_file }
import ../samples
import ./exports {
  first_export, first_output, second_export, second_report, third_export, third_report,
}
import ./morning
import ./tool { Command, carrying, mail_counts, sending, with_tool }

test "a carry that can't be written gives exit code 3, and the export can be given again"
    with scenarios {
  with_tool(() => {
    expect sending.run("--carry gone/carry").exit_code == 3 and mail_counts() == (0, 0)

    write_file("sent", "")
    expect carrying.give(samples.log_header).exit_code == 0
    set_disk_fault(:full)
    result = carrying.give(first_export)
    expect result.exit_code == 3 and result.stderr.contains("the carry file can't be written")

    set_disk_fault(:ok)
    expect carrying.give(first_export) == CommandResult { stdout: first_output }
  })
}

test "a run whose report is lost doesn't move the carry on" with scenarios {
  with_tool(() => {
    write_file("log.csv", first_export)
    process = carrying.start()
    process.close_output()
    expect process.wait_for_exit(1m) == 3
    expect carrying.give(first_export) == CommandResult { stdout: first_output }
  })
}

test "whatever fails, giving the same export again loses no call and no notice" with scenarios {
  with_tool(() => {
    failing = each(0, 1)
    var printed = "", warned = ""
    for index, export in [first_export, second_export] {
      write_file("log.csv", export)
      if index == failing {
        result = simulate(() => carrying.run())
        printed.add(result.stdout)
        if result.exit_code == 0 { continue }
      }

      result = carrying.run()
      expect result.exit_code == if result.stderr.contains("didn't confirm") { 1 } else { 0 }
      printed.add(result.stdout)
      warned.add(result.stderr)
    }

    expect printed.contains(first_output.cut_text("\n0 of").0) and printed.contains(second_report)
    expect mail_counts().1 == 1 or (mail_counts().1 == 0 and warned.contains("didn't confirm"))

    last = carrying.give(third_export, "--resend-unconfirmed")
    expect last.exit_code == 0 and last.stdout.starts_with(third_report)
    expect mail_counts().0 == 1 and mail_counts().1 >= 1
  })
}

test "runs that share a carry take turns, even with different sent files" with scenarios {
  with_tool(() => {
    set_peer("smtp", :slow(2s))
    write_file("log.csv", morning.log())
    sent_files = each(["sent", "sent", "sent"], ["one", "two", "three"])
    results = simulate(only: [], () => tasks.map_index(3, index => {
      Command { ..carrying, sent: sent_files[index] }.run()
    }))

    expect results.all(result => result.exit_code == 0) and mail_counts() == (1, 1)
    expect results.count(result => result.stdout.starts_with("Continuing from")) == 2
  })
}
