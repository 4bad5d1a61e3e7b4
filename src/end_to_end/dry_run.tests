// What a dry run prints, and that it does nothing else.
import net { Net }
import server/scenarios { CommandResult, read_file, set_peer, wait, write_file }
import ../samples { log_file }
import ./morning
import ./tool { previewing, sending, with_tool }

test "a dry run prints the report and the notices" with scenarios {
  with_tool(() => {
    expect previewing.run() == CommandResult { stdout: "{morning.report}{morning.notices}" }
  })
}

test "a second replay gives the same orbits and notices" with scenarios {
  with_tool(() => {
    first = previewing.run()
    wait(48h)
    expect previewing.run() == first
  })
}

test "an event for a call that isn't parked gets a warning" with scenarios {
  with_tool(() => {
    expect previewing.give(log_file([(0, "recall,z,201,"), (5, "hangup,z,,")])) == CommandResult {
      stdout: "0 parked calls\n\nDry run: 0 of 0 notices would be sent.\n",
      stderr: "call-park-recall: log.csv: line 2: ignored a recall of call z, which isn't parked\n",
    }
  })
}

test "output that's lost is a failure" with scenarios {
  with_tool(() => {
    process = previewing.start()
    process.close_output()
    expect process.wait_for_exit(1m) == 3
  })
}

test "a dry run doesn't connect, even when it's given a relay" with scenarios {
  with_tool(() => {
    expect sending.run("--dry-run").stdout == "{morning.report}{morning.notices}"
    expect Net.connect never called
    expect read_file("sent") is none
  })
}

test "a dry run shows an unconfirmed notice only on request, and leaves the sent file alone"
    with scenarios {
  with_tool(() => {
    set_peer("smtp", :drop)
    expect sending.run().exit_code == 1

    // A real run would cut off this torn line.
    saved = "{read_file("sent") else ""}sen"
    write_file("sent", saved)
    expect sending.run("--dry-run").stdout
      == "{morning.report}\nDry run: 0 of 2 notices would be sent.\n"
    expect sending.run("--dry-run --resend-unconfirmed").stdout
      == "{morning.report}{morning.notices}"
    expect read_file("sent") == saved
  })
}
