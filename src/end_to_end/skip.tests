// Giving up copies.
import tasks
import windows { Revision }
import server/scenarios {
  CommandResult, check_concurrent, power_loss, run_command, set_disk_fault, set_peer, start_command,
}
import windows/samples { at, revision }
import ../main { with_tool }
import ./helpers {
  Mailing, about, ann, announce, bob, complaint, db_1, db_2, disk_contents, dns_1, inbox,
  mailed_ids, publish, queue_three, run_send, run_skip, send_after_absences, send_command,
  start_slow_send, status_lines, stays_waiting,
}

with scenarios

test "a skipped revision is never mailed, and no longer holds up its window" {
  with_tool(() => {
    queue_three(:list)
    expect run_skip("db 2")
      == CommandResult { exit_code: 1, stderr: stays_waiting("db revision 2", 1) }

    expect run_skip("web 1") == CommandResult {
      exit_code: 1,
      stderr: complaint("web revision 1 isn't the next one waiting in its window"),
    }

    expect run_skip("db 1") == CommandResult { stdout: "skipped db revision 1\n" }
    expect run_send(:list).exit_code == 0
    expect mailed_ids(announce) == [db_2, dns_1]
  })
}

test "skip gives up only copies that are their address's earliest waiting ones" {
  with_tool(() => {
    queue_three(:subscribers)
    before = disk_contents()
    for_ann = stays_waiting("db revision 2 for ann@example.com", 1)
    for_bob = stays_waiting("db revision 2 for bob@example.com", 1)
    expect run_skip("db 2") == CommandResult { exit_code: 1, stderr: for_ann + for_bob }
    expect run_skip("db 3").exit_code == 1
    expect run_skip("db 1 --address cy@example.com").exit_code == 1
    expect run_skip("db 1 --address bob").exit_code == 2
    expect run_skip("db 2 --address Ann@example.com")
      == CommandResult { exit_code: 1, stderr: for_ann }

    expect disk_contents() == before

    expect run_skip("db 1 --address BOB@example.com")
      == CommandResult { stdout: "skipped db revision 1 for bob@example.com\n" }
    expect run_skip("db 2") == CommandResult {
      exit_code: 1,
      stdout: "skipped db revision 2 for bob@example.com\n",
      stderr: for_ann,
    }

    expect run_skip("dns 1").stdout
      == "skipped dns revision 1 for ann@example.com\nskipped dns revision 1 for bob@example.com\n"
    expect run_skip("dns 1").exit_code == 1

    expect run_send(:subscribers).exit_code == 0
    expect mailed_ids(ann) == [db_1, db_2] and mailed_ids(bob) == []
  })
}

test "skip names each copy that it leaves waiting, and still gives up the others" {
  with_tool(() => {
    send_after_absences()
    expect run_skip("db 3") == CommandResult {
      exit_code: 1,
      stdout: "skipped db revision 3 for cy@example.com\nskipped db revision 3 for di@example.com\n",
      stderr: stays_waiting("db revision 3 for ann@example.com", 1),
    }

    expect run_skip("db 1")
      == CommandResult { stdout: "skipped db revision 1 for ann@example.com\n" }
    expect run_skip("db 3")
      == CommandResult { stdout: "skipped db revision 3 for ann@example.com\n" }
  })
}

test "a list notice is nobody's to skip by address" {
  with_tool(() => {
    queue_three(:list)
    expect run_skip("db 1 --address announce@example.com").exit_code == 1
    expect status_lines()[0] == "db revision 1: waiting"
  })
}

// ## The notices that follow a skip

test "a notice replies to the last accepted revision, and lists changes unless it follows a skip" {
  with_tool(() => {
    retitled =
      [2, 3, 4].map(number => Revision { ..revision("db", number), title: "Take {number}" })
    publish([revision("db", 1)])
    _ = run_send(:list)

    // Subscribers never see revision 2. They get 3 and 4 from one run.
    publish(retitled)
    set_peer("smtp", :down)
    _ = run_send(:list)
    set_peer("smtp", :ok)
    expect run_skip("db 2").exit_code == 0
    expect run_send(:list).exit_code == 0

    [first, third, fourth] = inbox(announce) else panic("{mailed_ids(announce)}")
    expect not first.contains("In-Reply-To") and not first.contains("Since revision")
    expect third.header("in-reply-to") == db_1
    expect third.contains("This replaces all") and not third.contains("Since revision")
    expect fourth.header("in-reply-to") == third.header("message-id")
    expect fourth.contains("Since revision 3:\n- The title was: Take 3\n")
  })
}

test "a notice that undoes a skipped one doesn't say that nothing has changed" {
  with_tool(() => {
    publish([revision("db", 1)])
    expect run_send(:list).exit_code == 0

    // The relay passes revision 2 on, but hangs up without confirming it.
    publish([Revision { ..revision("db", 2), start: at("2027-03-06T23:00:00Z") }])
    set_peer("smtp", :drop)
    expect run_send(:list).exit_code == 1
    expect run_skip("db 2").exit_code == 0

    publish([revision("db", 3)])
    set_peer("smtp", :ok)
    expect run_send(:list).exit_code == 0

    [_, _, third] = inbox(announce) else panic("{mailed_ids(announce)}")
    expect not third.contains("Since revision") and not third.contains("Nothing has changed")
    expect third.contains("billing\n\nThis replaces all earlier notices about this window.\n")
    expect third.header("in-reply-to") == db_1
  })
}

// ## Failures, and other runs at the same time

test "a skip that can't be saved is reported as a failure" {
  with_tool(() => {
    queue_three(:list)
    set_disk_fault(each(:full, :error))
    result = run_skip("db 1")
    expect result.exit_code == 3 and result.stdout == ""
    expect result.stderr.starts_with("window-notices: the outbox can't be used")

    set_disk_fault(:ok)
    expect run_skip("db 1") == CommandResult { stdout: "skipped db revision 1\n" }
  })
}

test "whatever fails during a skip, a revision that is reported as skipped is never mailed" {
  with_tool(() => {
    queue_three(:list)
    result = simulate(() => run_skip("db 1"))
    power_loss()
    expect run_send(:list).exit_code == 0
    if result.exit_code == 0 or result.stdout.contains("skipped") {
      expect mailed_ids(announce) == [db_2, dns_1]
    } else {
      expect mailed_ids(announce).filter(id => id != db_1) == [db_2, dns_1]
    }
  })
}

test "a copy is skipped or mailed, and not both, when the two commands race" {
  with_tool(() => {
    mailing = each(Mailing.all)
    queue_three(mailing)
    asked = if mailing is :list { "db 1" } else { "db 1 --address {ann}" }
    commands = [send_command(mailing), "skip {asked} --outbox outbox"]
    results = simulate(only: [], () => tasks.map_index(2, i => run_command(commands[i])))
    for address in mailing.addresses() {
      is_skipped = results[1].exit_code == 0 and address != bob
      expect mailed_ids(address) == if is_skipped { [db_2, dns_1] } else { [db_1, db_2, dns_1] }
    }
  })
}

test "a skip that had to wait works from the outbox as it is after the wait" {
  with_tool(() => {
    publish([revision("db", 1)])
    sender = start_slow_send()
    skipper = start_command("skip db 1 --outbox outbox")
    expect sender.wait_for_exit(5m) == 0 and skipper.wait_for_exit(5m) == 1
    expect run_command("status --outbox outbox").stdout == "db revision 1: accepted\n"
  })
}

test "a skip and a send can overlap at any file operation" {
  with_tool(() => {
    queue_three(:list)
    publish([revision("db", 3)])
    set_peer("smtp", :down)
    check_concurrent("skip db 1 --outbox outbox", send_command(:list), reads: [
      "status --outbox outbox",
    ])
  })
}
