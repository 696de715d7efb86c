// Queuing and mailing revisions, whatever the relay and the disk do.
import windows { Revision }
import server/scenarios {
  CommandResult, Checkpoint, becomes_true, power_loss, remove_file, run_command,
  set_certificate_problem, set_disk_fault, set_peer, start_command, wait,
}
import windows/samples { at, revision }
import ../main { with_tool }
import ./helpers {
  Mailing, about, ann, ann_and_bob, announce, complaint, copy_name, db_1, db_2, disk_contents,
  dns_1, inbox, mailed_ids, publish, publish_three, queue_three, run_send, send_command, send_with,
  subscribe, write_queue_and_recent,
}

with scenarios

// The address has all three notices, in order, and any copies are of the same mail.
fn expect_all_in_order(address: Str) {
  all_ids = mailed_ids(address)
  var ids = all_ids.filter(id => id != dns_1)
  ids.dedup()
  expect ids == [db_1, db_2] and all_ids.has(dns_1)
  for copies in inbox(address).group_by(mail => mail.header("message-id")).values() {
    expect copies.all(mail => mail.text == copies[0].text)
  }
}

test "each revision is mailed once, whether the file keeps old ones or not" {
  with_tool(() => {
    publish([revision("db", 1), revision("dns", 1)])
    expect run_send(:list)
      == CommandResult { stdout: "mailed db revision 1\nmailed dns revision 1\n" }
    expect run_send(:list) == CommandResult {}

    publish([revision("db", 2), revision("dns", 1)])
    expect run_send(:list) == CommandResult { stdout: "mailed db revision 2\n" }
    expect mailed_ids(announce) == [db_1, dns_1, db_2]
  })
}

test "a late or edited revision is reported and not mailed" {
  with_tool(() => {
    publish([revision("db", 2)])
    _ = run_send(:list)
    publish([revision("db", 1), Revision { ..revision("db", 2), services: [] }])
    expect run_send(:list) == CommandResult {
      exit_code: 1,
      stderr: complaint("db revision 1 won't be mailed, since revision 2 was queued first")
        + complaint(
          "db revision 2 was edited after it was queued: give the change a new revision number"
        ),
    }

    expect mailed_ids(announce) == [db_2]
  })
}

test "a late, edited or ambiguous revision is reported, and changes no subscriber's copies" {
  with_tool(() => {
    write_queue_and_recent()
    subscribe(`[{"address": "ann@example.com"}]`)
    upgrades =
      [2, 3, 4, 5].map(number => Revision { ..about("db", number, "api"), title: "Upgrade" })
    [second, third, fourth, fifth] = upgrades else panic("there are four")
    (published, words): (List<Revision>, Text) = each(
      ([second], "revision 3 was queued first"),
      ([Revision { ..third, title: "Oops" }], "was edited after it was queued"),
      ([fourth, fifth, Revision { ..fifth, title: "Other" }], "two different revisions numbered 5"),
    )

    publish(published)
    before = disk_contents()
    result = run_send(:subscribers)
    expect result.exit_code == 1 and result.stdout == "" and result.stderr.contains(words)
    expect disk_contents() == before and inbox(ann).is_empty()
  })
}

test "a window that is long over, or far off, is announced like any other" {
  with_tool(() => {
    start = at(each("0000-01-01T00:00:00Z", "9999-12-31T00:00:00Z"))
    publish([Revision { ..revision("db", 1), start, end: start + 1h }])
    expect run_send(:list) == CommandResult { stdout: "mailed db revision 1\n" }
    expect run_send(:list) == CommandResult {}
  })
}

// ## The relay

test "what was queued while the relay was down is mailed, even without a windows file" {
  with_tool(() => {
    publish([revision("db", 2), revision("db", 1)])
    set_peer("smtp", :down)
    failed = run_send(:list)
    expect failed.exit_code == 1 and failed.stdout == ""
    expect failed.stderr.starts_with("window-notices: db revision 1 stays queued, like all")

    set_peer("smtp", :ok)
    remove_file("windows.json")
    expect run_send(:list) == CommandResult {
      exit_code: 1,
      stdout: "mailed db revision 1\nmailed db revision 2\n",
      stderr: complaint(
        `nothing new was queued, since the windows file can't be used: "windows.json": no such file or folder`
      ),
    }

    expect mailed_ids(announce) == [db_1, db_2]
  })
}

test "a relay that refuses the list's address ends the run's sending" {
  with_tool(() => {
    publish_three()
    set_peer("smtp", :status(554))
    result = run_send(:list)
    expect result.exit_code == 1 and result.stdout == ""
    expect result.stderr.starts_with(
      "window-notices: db revision 1 stays queued, like all that aren't mailed yet: the relay answered 554"
    )
    expect result.stderr.lines().size == 1
  })
}

test "a sender whose domain can't greet the relay ends the run's sending" {
  with_tool(() => {
    publish_three()
    expect run_command(send_with("--outbox outbox --from ops@not_a_host --to {announce}"))
      == CommandResult {
        exit_code: 1,
        stderr: complaint(
          "db revision 1 stays queued, like all that aren't mailed yet: the sender's domain isn't a host name"
        ),
      }
  })
}

test "nothing is sent to a relay whose certificate can't be trusted" {
  with_tool(() => {
    publish([revision("db", 1)])
    set_certificate_problem("smtp", :wrong_host)
    result = run_send(:list)
    expect result.exit_code == 1 and result.stderr.contains("TLS failed")
    expect mailed_ids(announce) == []
  })
}

test "a notice is mailed after signing in" {
  with_tool(["SMTP_PASSWORD=hunter2"], () => {
    publish([revision("db", 1)])
    expect run_command("{send_command(:list)} --user ops")
      == CommandResult { stdout: "mailed db revision 1\n" }
  })
}

test "a notice whose reply is lost is sent again as the same mail" {
  with_tool(() => {
    publish_three()
    set_peer("smtp", :drop)
    result = run_send(:list)
    expect result.exit_code == 1 and result.stderr.contains("db revision 1 may have been mailed")

    set_peer("smtp", :ok)
    wait(1h)
    expect run_send(:list).exit_code == 0
    expect mailed_ids(announce) == [db_1, dns_1, db_1, db_2, dns_1]
    expect_all_in_order(announce)
  })
}

test "a second copy goes from and to the new run's addresses, with the same identity" {
  with_tool(() => {
    publish([revision("db", 1)])
    set_peer("smtp", :drop)
    expect run_send(:list).exit_code == 1

    set_peer("smtp", :ok)
    moved = send_with("--outbox outbox --from noc@example.org --to announce@example.org")
    expect run_command(moved).exit_code == 0
    [first, second] = Checkpoint {}.outgoing_calls("MAIL") else panic("two copies were sent")
    expect first.text.starts_with("MAIL announce@example.com from ops@example.com")
    expect second.text.starts_with("MAIL announce@example.org from noc@example.org")
    expect second.header("from") == "noc@example.org"
      and second.header("to") == "announce@example.org"
    expect first.header("message-id") == db_1 and second.header("message-id") == db_1
  })
}

test "a notice that is never confirmed doesn't use up the next window's time" {
  with_tool(() => {
    publish_three()
    set_peer("smtp", :stall)
    sender = start_command(send_command(:list))
    wait(19m)
    expect sender.exit_code() is none and mailed_ids(announce) == [db_1, dns_1]
    expect sender.wait_for_exit(2m) == 1
  })
}

// ## The disk, and crashes

test "runs that can't write the outbox don't each mail the same copy" {
  with_tool(() => {
    mailing = each(Mailing.all)
    queue_three(mailing)
    set_disk_fault(each(:full, :error))
    for _ in 0..3 { expect run_send(mailing).exit_code == 3 }

    set_disk_fault(:ok)
    expect run_send(mailing).exit_code == 0
    for address in mailing.addresses() { expect mailed_ids(address) == [db_1, db_2, dns_1] }
  })
}

test "whatever fails during a run, the next one finishes the job" {
  set_time_limit(120s)
  with_tool(() => {
    mailing = each(Mailing.all)
    subscribe(ann_and_bob)
    publish_three()
    first = simulate(() => run_send(mailing))
    if each(false, true) { power_loss() }
    expect run_send(mailing).exit_code == 0

    notices = [("db revision 1", db_1), ("db revision 2", db_2), ("dns revision 1", dns_1)]
    for address in mailing.addresses() {
      expect_all_in_order(address)

      // What was reported as mailed had been recorded, so it wasn't sent again.
      for (name, id) in notices {
        if first.stdout.contains(copy_name(name, address)) {
          expect mailed_ids(address).count(mailed => mailed == id) == 1
        }
      }
    }

    power_loss()
    expect run_send(mailing) == CommandResult {}
  })
}

test "a power cut after any failure doesn't bring back an earlier revision" {
  with_tool(() => {
    publish_three()
    _ = simulate(() => run_send(:list))

    // This run is cut off as soon as the relay has something from it.
    mailed_before = inbox(announce).size
    set_peer("smtp", :slow(1s), optional: true)
    _ = start_command(send_command(:list))
    _ = becomes_true(5s, () => inbox(announce).size > mailed_before)
    power_loss()

    set_peer("smtp", :ok)
    wait(5s)
    expect run_send(:list).exit_code == 0
    expect_all_in_order(announce)
  })
}
