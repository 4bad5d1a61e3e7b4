// That each notice is mailed once, whatever goes wrong.
import net { Net }
import system { Stdout }
import tasks
import server/scenarios {
  Checkpoint, CommandResult, read_file, set_disk_fault, set_peer, write_file,
}
import ../samples { extensions_file }
import ./morning { ann_label, bo_label }
import ./scripted_relay { Script, send_through }
import ./tool { Command, mail_counts, previewing, refusal, sending, with_tool }

test "each parker's owner is mailed what the dry run showed" with scenarios {
  with_tool(() => {
    expect sending.run() == CommandResult {
      stdout: "{morning.report}\nSent {ann_label}\nSent {bo_label}\n2 of 2 notices sent.\n",
    }

    expect mail_counts() == (1, 1)

    mails = Checkpoint {}.outgoing_calls("MAIL")
    expect mails.size == 2
    for sent in mails {
      body = sent.body.replace("\r\n", "\n")
      expect body.contains("Caller:")
      expect morning.notices.contains(
        "To: {sent.header("to")}\nSubject: {sent.header("subject")}\n\n{body}"
      )
    }
  })
}

test "a notice is mailed only after its recall is logged" with scenarios {
  with_tool(() => {
    // Without its ring, call c is only a hangup.
    expect sending.give(
      morning.log().replace("2027-01-05T09:01:50Z,recall,c,202,\n", ""),
      "--no-tls",
    ).exit_code == 0
    expect mail_counts() == (1, 0)

    expect sending.give(morning.log(), "--no-tls").exit_code == 0
    expect mail_counts() == (1, 1)

    for rang in ["2027-01-05T09:00:45Z", "2027-01-05T09:01:50Z"] {
      in_mail = "Rang back:  {rang}"
      expect Net.write.calls.any(call => call.args.bytes.contains(in_mail))
      expect before Net.write(_, sent) {
        not sent.contains(in_mail)
          or any Stdout.write_unbuffered(printed, _) returned :done {
            printed.contains("{rang}  rang back")
          }
      }
    }
  })
}

test "a second run mails nothing again" with scenarios {
  with_tool(() => {
    expect sending.run().exit_code == 0
    expect sending.run(each("", "--resend-unconfirmed"))
      == CommandResult { stdout: "{morning.report}\n0 of 2 notices sent, and 2 sent earlier.\n" }
    expect sending.run("--dry-run").stdout
      == "{morning.report}\nDry run: 0 of 2 notices would be sent.\n"
    expect mail_counts() == (1, 1)
  })
}

test "the next run sends what the relay didn't take" with scenarios {
  with_tool(() => {
    set_peer("smtp", each(:down, :status(451), :status(550)))
    expect sending.run().exit_code == 1

    set_peer("smtp", :ok)
    since = scenarios.checkpoint()
    expect sending.run().exit_code == 0
    expect since.outgoing_calls("MAIL").size == 2
  })
}

test "an unconfirmed notice is mailed again only on request, with the same id" with scenarios {
  with_tool(() => {
    set_peer("smtp", each(:drop, :stall))
    expect sending.run().exit_code == 1

    set_peer("smtp", :ok)
    second = sending.run()
    expect second.exit_code == 1 and mail_counts() == (1, 1)
    expect second.stderr.lines() == [
      "call-park-recall: the relay didn't confirm {ann_label}: an earlier run got no answer",
      "call-park-recall: the relay didn't confirm {bo_label}: an earlier run got no answer",
      "call-park-recall: to mail unconfirmed notices again, add --resend-unconfirmed",
    ]

    expect sending.run("--resend-unconfirmed").exit_code == 0 and mail_counts() == (2, 2)
    ids = Checkpoint {}.outgoing_calls("MAIL").map(sent => sent.header("message-id"))
    expect ids[..2] == ids[2..] and ids[0] != ids[1]
  })
}

test "the next run sends what the relay refused after its last line" with scenarios {
  with_tool(() => {
    refuses_late = Script { last: :end_of_data, reply: "{each(451, 554)} no" }
    expect send_through([refuses_late, refuses_late]).exit_code == 1
    expect sending.run().exit_code == 0 and mail_counts() == (1, 1)
  })
}

test "a resend that's refused leaves the notice unconfirmed" with scenarios {
  with_tool(() => {
    set_peer("smtp", :drop)
    expect sending.run().exit_code == 1 and mail_counts() == (1, 1)

    set_peer("smtp", :ok)
    refuses_late = Script { last: :end_of_data, reply: "{each(451, 554)} no" }
    expect send_through([refuses_late, refuses_late], "--resend-unconfirmed").exit_code == 1

    result = sending.run()
    expect mail_counts() == (1, 1)
    expect result.exit_code == 1 and result.stderr.contains("didn't confirm {ann_label}")
  })
}

test "nothing is mailed that can't be recorded" with scenarios {
  with_tool(() => {
    expect Command { ..sending, sent: "ext.csv" }.run().exit_code == 2
    expect read_file("ext.csv") == extensions_file

    write_file("sent", "")
    set_disk_fault(:full)
    expect sending.run().exit_code == 3 and mail_counts() == (0, 0)

    set_disk_fault(:ok)
    expect sending.run().exit_code == 0 and mail_counts() == (1, 1)
  })
}

test "runs at the same time mail each notice once" with scenarios {
  with_tool(() => {
    set_peer("smtp", :slow(2s))
    results = simulate(only: [], () => tasks.map_index(3, _ => sending.run()))
    expect results.all(result => result.exit_code == 0)
    expect mail_counts() == (1, 1)
  })
}

test "whatever fails, each notice is mailed once or is reported as unconfirmed" with scenarios {
  with_tool(() => {
    first = simulate(() => sending.run())
    if first.exit_code == 0 { expect mail_counts() == (1, 1) }

    second = sending.run()
    (ann, bo) = mail_counts()
    expect ann == 1 or (ann == 0 and second.stderr.contains("didn't confirm {ann_label}"))
    expect bo == 1 or (bo == 0 and second.stderr.contains("didn't confirm {bo_label}"))
    expect second.exit_code == if second.stderr.contains("didn't confirm") { 1 } else { 0 }

    expect sending.run("--resend-unconfirmed").exit_code == 0
    expect mail_counts().0 >= 1 and mail_counts().1 >= 1
  })
}

test "whatever fails during a resend, a plain run doesn't mail it yet again" with scenarios {
  with_tool(() => {
    set_peer("smtp", :drop)
    expect sending.run("--no-tls").exit_code == 1

    set_peer("smtp", :ok)
    _ = simulate(() => sending.run("--no-tls --resend-unconfirmed"))

    before = mail_counts()
    _ = sending.run("--no-tls")
    expect mail_counts() == before
  })
}

const two_abandoned = """
  time,event,call,extension,caller
  2027-01-05T09:00:00Z,park,c1,201,555-0101
  2027-01-05T09:00:10Z,park,c2,202,555-0102
  2027-01-05T09:00:45Z,recall,c1,201,
  2027-01-05T09:01:00Z,hangup,c1,,
  2027-01-05T09:01:10Z,recall,c2,202,
  2027-01-05T09:01:20Z,hangup,c2,,

  """

const two_abandoned_report = """
  Call c1 from 555-0101
    2027-01-05T09:00:00Z  parked by 201 in orbit 701, recall timeout 45s
    2027-01-05T09:00:45Z  rang back after 45s
    2027-01-05T09:01:00Z  hung up after 1m0s
    => lost: rang back, and nobody answered

  Call c2 from 555-0102
    2027-01-05T09:00:10Z  parked by 202 in orbit 702, recall timeout 1m0s
    2027-01-05T09:01:10Z  rang back after 1m0s
    2027-01-05T09:01:20Z  hung up after 1m10s
    => lost: rang back, and nobody answered

  2 parked calls
    2 lost: rang back, and nobody answered

  """

const c1_preview = """

  From: Call park <pbx@example.com>
  To: Ann Lee <ann@example.com>
  Subject: Missed parked call from 555-0101

  A call parked from extension 201 rang back, and the caller
  hung up before anyone answered.

  Caller:     555-0101
  Parked:     2027-01-05T09:00:00Z in orbit 701
  Rang back:  2027-01-05T09:00:45Z
  Hung up:    2027-01-05T09:01:00Z after waiting 1m0s
  Call id:    c1

  Dry run: 1 of 2 notices would be sent.

  """

test "a sent file that a crash tore still tells an unconfirmed notice from a sent one"
    with scenarios {
  with_tool(() => {
    (c1, c2) = ("ff6131fa20b05ce08e43be48b7d53929", "cb145e20c84af2020891e81a63ce662f")
    write_file("sent", "sending {c1}\nsending {c2}\nsent {c2}\nsen")
    result = sending.give(two_abandoned)
    expect result.exit_code == 1 and result.stderr.contains("--resend-unconfirmed")
    expect result.stdout == "{two_abandoned_report}\n0 of 2 notices sent, and 1 sent earlier.\n"
    expect previewing.run("--sent sent --resend-unconfirmed")
      == CommandResult { stdout: "{two_abandoned_report}{c1_preview}" }

    expect Command { ..sending, sent: "ext.csv" }.run() == CommandResult {
      ..refusal("ext.csv: line 1: this isn't a record of a notice"),
      stdout: two_abandoned_report,
    }
  })
}
