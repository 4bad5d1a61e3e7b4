// What a dry run prints, and that it does nothing else.
import net { Net }
import server/scenarios { CommandResult, read_file, set_peer, wait, write_file }
import ../samples { log_file }
import ./morning
import ./tool { Command, previewing, sending, with_tool }

test "a dry run prints the report and the notices" with scenarios {
  with_tool(() => {
    expect previewing.run() == CommandResult { stdout: "{morning.report}{morning.notices}" }
  })
}

test "a second replay gives the same orbits and notices" with scenarios {
  with_tool(() => {
    first = previewing.run()
    wait(48h)
    expect previewing.run() == first
  })
}

test "an event for a call that isn't parked gets a warning" with scenarios {
  with_tool(() => {
    expect previewing.give(log_file([(0, "recall,z,201,"), (5, "hangup,z,,")])) == CommandResult {
      stdout: "0 parked calls\n\nDry run: 0 of 0 notices would be sent.\n",
      stderr: "call-park-recall: log.csv: line 2: ignored a recall of call z, which isn't parked\n",
    }
  })
}

test "output that's lost is a failure" with scenarios {
  with_tool(() => {
    process = previewing.start()
    process.close_output()
    expect process.wait_for_exit(1m) == 3
  })
}

test "a dry run doesn't connect, even when it's given a relay" with scenarios {
  with_tool(() => {
    expect sending.run("--dry-run").stdout == "{morning.report}{morning.notices}"
    expect Net.connect never called
    expect read_file("sent") is none
  })
}

test "a dry run shows an unconfirmed notice only on request, and leaves the sent file alone"
    with scenarios {
  with_tool(() => {
    set_peer("smtp", :drop)
    expect sending.run().exit_code == 1

    // A real run would cut off this torn line.
    saved = "{read_file("sent") else ""}sen"
    write_file("sent", saved)
    expect sending.run("--dry-run").stdout
      == "{morning.report}\nDry run: 0 of 2 notices would be sent.\n"
    expect sending.run("--dry-run --resend-unconfirmed").stdout
      == "{morning.report}{morning.notices}"
    expect read_file("sent") == saved
  })
}

const untidy_output = """
  Call c1 from 555-0101
    2027-01-05T09:00:00Z  parked by 201 in orbit 71, recall timeout 45s
    2027-01-05T09:00:45Z  hung up after 45s
    => lost: hung up before the recall was due

  Call c2 from 555-0102
    2027-01-05T09:00:05Z  parked by 0201 in orbit 72, recall timeout 2m0s
    2027-01-05T09:00:55Z  rang back after 50s
    2027-01-05T09:01:10Z  hung up after 1m5s
    => lost: rang back, and nobody answered

  Call c3 from 555-0103
    2027-01-05T09:00:50Z  parked by 201 in orbit 71, recall timeout 45s
    2027-01-05T09:01:00Z  picked up after 10s
    => picked up

  3 parked calls
    1 picked up
    1 lost: rang back, and nobody answered
    1 lost: hung up before the recall was due

  From: Call park <pbx@example.com>
  To: desk@example.com
  Subject: Missed parked call from 555-0102

  A call parked from extension 0201 rang back, and the caller
  hung up before anyone answered.

  Caller:     555-0102
  Parked:     2027-01-05T09:00:05Z in orbit 72
  Rang back:  2027-01-05T09:00:55Z
  Hung up:    2027-01-05T09:01:10Z after waiting 1m5s
  Call id:    c2

  Dry run: 1 of 1 notice would be sent.

  """

test "columns may come in any order and case, among others, and an extension is text"
    with scenarios {
  with_tool(() => {
    write_file(
      "ext.csv",
      "Timeout,Email,Room,Owner,Extension\r\n45,ann@example.com,4,\"Lee, Ann\",201\r\n"
        + "120,desk@example.com,1,,0201",
    )
    rows = """
      Caller,Trunk,Call,Extension,Event,Time
      555-0101,"t1, east",c1, 201 ,Park,2027-01-05T09:00:00Z
      555-0102,"t1, east",c2, 0201 ,Park,2027-01-05T09:00:05Z
      ,"t1, east",c1,  ,Hangup,2027-01-05T09:00:45Z
      555-0103,"t1, east",c3, 201 ,Park,2027-01-05T09:00:50Z
      ,"t1, east",c2, 201 ,Recall,2027-01-05T09:00:55Z
      ,"t1, east",c3,  ,Pickup,2027-01-05T09:01:00Z
      ,"t1, east",c2,  ,Hangup,2027-01-05T09:01:10Z

      """
    log = "\u{feff}{rows.replace("\n", "\r\n")}"
    expect Command { ..previewing, orbits: "071-072" }.give(log)
      == CommandResult { stdout: untidy_output }
  })
}
