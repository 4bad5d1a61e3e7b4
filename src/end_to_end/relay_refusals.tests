// What the command says and does when the relay refuses a mail, or can't be used.
import server/scenarios { CommandResult, set_certificate_problem, set_peer }
import ./morning { ann_label, bo_label }
import ./scripted_relay { Script, Step, send_through, takes_mail }
import ./tool { mail_counts, sending, with_tool }

const no_login = "This command doesn't sign in, so the relay has to accept its mail without a login"

type RefusalCode = Int where 400 <= it <= 599

test "a refused notice doesn't hold up the others" with scenarios {
  with_tool(() => {
    set_peer("smtp", :status(550))
    result = sending.run()
    why = "the mail was refused (550 at recipients)"
    expect result.exit_code == 1 and result.stdout.ends_with("\n0 of 2 notices sent.\n")
    expect result.stderr.lines() == [
      "call-park-recall: couldn't send {ann_label}: {why}",
      "call-park-recall: couldn't send {bo_label}: {why}",
    ]
  })
}

test "a relay that's down stops the run" with scenarios {
  with_tool(() => {
    set_peer("smtp", :down)
    result = sending.run()
    expect result.exit_code == 1 and result.stdout.ends_with("\n0 of 2 notices sent.\n")
    expect result.stderr.lines().size == 1 and result.stderr.contains("connection refused")
  })
}

test "nothing is sent to a relay whose certificate is wrong" with scenarios {
  with_tool(() => {
    set_certificate_problem("smtp", :wrong_host)
    expect sending.run().exit_code == 1
    expect mail_counts() == (0, 0)
  })
}

test "a relay that wants a login is explained, and the notices stay unsent" with scenarios {
  with_tool(() => {
    set_peer("smtp", :status(530))
    why = "the mail was refused (530 at recipients). {no_login}"
    expect sending.run() == CommandResult {
      exit_code: 1,
      stdout: "{morning.report}\n0 of 2 notices sent.\n",
      stderr: "call-park-recall: couldn't send {ann_label}: {why}\n"
        + "call-park-recall: couldn't send {bo_label}: {why}\n",
    }

    expect sending.run("--dry-run").stdout == "{morning.report}{morning.notices}"
  })
}

// The message has the relay's code and the step, and no advice but this command's own.
fn check_refusal(refused: Step, code: Int) {
  result = send_through([Script { last: refused, reply: "{code} no", offers: "STARTTLS" }])
  expect result.exit_code == 1

  advice = if code == 530 { ". {no_login}" } else { "" }
  expect result.stderr.lines()[0].ends_with(" ({code} at {refused.name}){advice}")
  expect sending.run("--no-tls").exit_code == 0 and mail_counts() == (1, 1)
}

test "a refusal at any step is told in words that fit this command" (step: Step, code: RefusalCode)
    with scenarios {
  with_tool(() => check_refusal(step, code))
}

test "each refusal that has to do with a login is told in words that fit this command"
    with scenarios {
  with_tool(() => check_refusal(each(Step.all), each(454, 530, 534, 535, 538)))
}

test "a 530 for one address refuses just that notice, which a later run sends" with scenarios {
  with_tool(() => {
    flags = each("", "--carry carry")
    why = "the mail was refused (530 at recipients). {no_login}"
    expect send_through([Script { last: :recipients, reply: "530 no" }, takes_mail], flags)
      == CommandResult {
        exit_code: 1,
        stdout: "{morning.report}\nSent {bo_label}\n1 of 2 notices sent.\n",
        stderr: "call-park-recall: couldn't send {ann_label}: {why}\n",
      }

    expect sending.run(flags).exit_code == 0 and mail_counts() == (1, 0)
  })
}

test "a 530 at any step but the recipient's stops the run" with scenarios {
  with_tool(() => {
    refused = each(Step.all.filter(step => step is not :tls | :recipients))
    result = send_through([Script { last: refused, reply: "530 no" }, takes_mail])
    expect result.exit_code == 1 and result.stdout.ends_with("\n0 of 2 notices sent.\n")
    expect result.stderr.lines().size == 1 and result.stderr.contains("the relay can't be used")
  })
}

// A relay that offers pipelining is sent DATA before it has answered for the recipient.
type Manner = in_turn | pipelines | pipelines_and_hangs_up

fn check_address_refused(code: Int, has_detail: Bool, manner: Manner) {
  offers: Text? = if manner is :in_turn { none } else { "PIPELINING" }
  reply = if has_detail { "{code} {code / 100}.7.0 no" } else { "{code} no" }
  replies = if manner is :pipelines { "{reply}\r\n554 no recipients" } else { reply }
  result = send_through([Script { last: :recipients, reply: replies, offers }, takes_mail])

  expect result.exit_code == 1 and result.stdout.ends_with("{bo_label}\n1 of 2 notices sent.\n")
  expect result.stderr.starts_with("call-park-recall: couldn't send {ann_label}: ")
  expect result.stderr.ends_with("{no_login}\n") == (code == 530)
  expect sending.run("--no-tls").exit_code == 0 and mail_counts() == (1, 0)
}

test "however the relay refuses one owner's address, another owner's notice goes" (
  code: RefusalCode,
  has_detail: Bool,
  manner: Manner,
) with scenarios {
  with_tool(() => check_address_refused(code, has_detail, manner))
}

test "an address that's refused as if the relay were closing or wanted a login holds up nobody"
    with scenarios {
  with_tool(() => {
    check_address_refused(each(421, 454, 530, 534, 535, 538), each(false, true), each(Manner.all))
  })
}

test "a pipelining relay that refuses an address and hangs up leaves no code but a 530"
    with scenarios {
  with_tool(() => {
    (code, why) = each(
      (550, "the mail was refused (at data)"),
      (530, "the mail was refused (530 at recipients). {no_login}"),
    )
    script = Script { last: :recipients, reply: "{code} no", offers: "PIPELINING" }
    expect send_through([script, takes_mail]).stderr
      == "call-park-recall: couldn't send {ann_label}: {why}\n"
  })
}
