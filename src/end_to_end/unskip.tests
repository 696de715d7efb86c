// Putting skipped copies back.
import tasks
import server/scenarios {
  CommandResult, check_concurrent, power_loss, read_file, run_command, set_disk_fault, set_peer,
  start_command, wait,
}
import windows/samples { revision }
import ../main { with_tool }
import ./helpers {
  ann, ann_and_bob, announce, bob, complaint, db_1, db_2, disk_contents, dns_1, dns_2, inbox,
  mailed_ids, publish, queue_three, run_send, run_skip, run_unskip, send_command, start_slow_send,
  status_lines, subscribe, write_queue, write_queue_and_recent,
}

with scenarios

// Leaves db's revisions waiting for Ann and for Bob, and dns's skipped for both.
fn skip_dns_for_both() {
  queue_three(:subscribers)
  expect run_skip("dns 1").exit_code == 0
}

test "unskip puts back the skipped copies that were asked for, but no list notice after the move" {
  with_tool(() => {
    write_queue("dns", [`"state":"skipped"`])
    write_queue("db", [
      `"copies":{"di@example.com":"skipped","bob@example.com":"accepted",`
        + `"ann@example.com":"skipped","ed@example.com":"waiting","cy@example.com":"skipped"}`,
    ])

    expect run_unskip("db 1 --address CY@Example.com")
      == CommandResult { stdout: "unskipped db revision 1 for cy@example.com\n" }
    expect run_unskip("db 1 --address bob@example.com") == CommandResult {
      exit_code: 1,
      stderr: complaint("db revision 1 for bob@example.com has no skipped copy"),
    }

    expect run_unskip("db 1") == CommandResult {
      stdout: """
        unskipped db revision 1 for ann@example.com
        unskipped db revision 1 for di@example.com

        """,
    }

    expect run_unskip("dns 1") == CommandResult {
      exit_code: 1,
      stderr: complaint("dns revision 1 stays skipped, since this outbox has moved from the list"),
    }

    expect run_skip("db 1 --address di@example.com")
      == CommandResult { stdout: "skipped db revision 1 for di@example.com\n" }
    expect status_lines() == [
      "db revision 1 for ann@example.com: waiting",
      "db revision 1 for bob@example.com: accepted",
      "db revision 1 for cy@example.com: waiting",
      "db revision 1 for di@example.com: skipped",
      "db revision 1 for ed@example.com: waiting",
      "dns revision 1: skipped",
    ]
  })
}

test "a list notice that is put back holds up the move until it is mailed" {
  with_tool(() => {
    write_queue("db", [`"state":"accepted"`, `"state":"skipped"`])
    expect run_unskip("db 2 --address announce@example.com").exit_code == 1
    expect run_unskip("db 2") == CommandResult { stdout: "unskipped db revision 2\n" }
    expect mailed_ids(announce) == []

    publish([])
    subscribe(ann_and_bob)
    expect run_send(:subscribers).stderr.contains("a notice to the list is still waiting")
    expect run_send(:list) == CommandResult { stdout: "mailed db revision 2\n" }
  })
}

test "a revision for nobody has made the move, so no list notice is put back" {
  with_tool(() => {
    write_queue("db", [`"state":"skipped"`])
    write_queue("web", [`"copies":{}`])
    expect run_unskip("db 1").stderr.contains("has moved from the list")
    expect status_lines()[0] == "db revision 1: skipped"
  })
}

test "unskip changes nothing if nothing that was asked for is skipped" {
  with_tool(() => {
    queue_three(:subscribers)
    expect run_skip("dns 1 --address ann@example.com").exit_code == 0
    before = disk_contents()
    for arguments in ["db 1", "dns 2", "web 1", "dns 1 --address cy@example.com"] {
      result = run_unskip(arguments)
      expect result.exit_code == 1 and result.stdout == ""
      expect result.stderr.ends_with("has no skipped copy\n")
    }

    expect run_unskip("dns 1 --address ann").exit_code == 2
    expect disk_contents() == before
  })
}

test "a copy that is put back is the same mail as before, and goes to nobody else again" {
  with_tool(() => {
    subscribe(ann_and_bob)
    publish([revision("db", 1)])
    expect run_send(:subscribers).exit_code == 0

    publish([revision("db", 2)])
    set_peer("smtp", :drop)
    expect run_send(:subscribers).exit_code == 1
    expect run_skip("db 2 --address ann@example.com").exit_code == 0
    set_peer("smtp", :ok)
    expect run_send(:subscribers).exit_code == 0

    wait(24h)
    expect run_unskip("db 2").exit_code == 0 and mailed_ids(ann) == [db_1, db_2]
    expect run_send(:subscribers)
      == CommandResult { stdout: "mailed db revision 2 for ann@example.com\n" }
    [_, first, second] = inbox(ann) else panic("Ann has three mails")
    expect second.text == first.text
  })
}

test "a copy isn't put back once a later one may have arrived, but the others are" {
  with_tool(() => {
    subscribe(ann_and_bob)
    publish([revision("db", 1)])
    set_peer("smtp", :down)
    _ = run_send(:subscribers)
    expect run_skip("db 1").exit_code == 0

    // Revision 2 reaches Ann, whether or not the relay confirms it. Bob is away when it's queued.
    state = each("accepted", "waiting", "skipped")
    subscribe(`[{"address": "ann@example.com"}]`)
    publish([revision("db", 2)])
    set_peer("smtp", if state == "accepted" { :ok } else { :drop })
    _ = run_send(:subscribers)
    if state == "skipped" { expect run_skip("db 2").exit_code == 0 }

    fate = if state == "accepted" { "was accepted" } else { "is {state} but may have arrived" }
    stderr = complaint(
      "db revision 1 for ann@example.com stays skipped,"
        + " since it can't be mailed after revision 2, which {fate}"
    )

    expect run_unskip("db 1") == CommandResult {
      exit_code: 1,
      stdout: "unskipped db revision 1 for bob@example.com\n",
      stderr,
    }

    before = disk_contents()
    expect run_unskip("db 1") == CommandResult { exit_code: 1, stderr }
    expect disk_contents() == before

    set_peer("smtp", :ok)
    subscribe(ann_and_bob)
    expect run_send(:subscribers).exit_code == 0
    expect mailed_ids(ann) == if state == "waiting" { [db_2, db_2] } else { [db_2] }
    expect mailed_ids(bob) == [db_1, db_2]
  })
}

test "an unskip that puts back only some copies keeps the acceptances beside the queue" {
  with_tool(() => {
    write_queue_and_recent()
    result = run_unskip("db 1")
    expect result.exit_code == 1 and result.stderr.contains("bob@example.com stays skipped")
    expect result.stdout == "unskipped db revision 1 for cy@example.com\n"
    expect status_lines() == [
      "db revision 1 for ann@example.com: accepted",
      "db revision 1 for bob@example.com: skipped",
      "db revision 1 for cy@example.com: waiting",
      "db revision 3 for ann@example.com: accepted",
      "db revision 3 for bob@example.com: waiting",
    ]
  })
}

// ## Failures, and other runs at the same time

test "an unskip that can't be saved prints no copy" {
  with_tool(() => {
    skip_dns_for_both()
    set_disk_fault(each(:full, :error))
    result = run_unskip("dns 1")
    expect result.exit_code == 3 and result.stdout == ""

    set_disk_fault(:ok)
    expect run_unskip("dns 1").stdout.lines().size == 2
  })
}

test "whatever fails during an unskip, a copy that is reported as put back is mailed" {
  with_tool(() => {
    skip_dns_for_both()
    result = simulate(() => run_unskip("dns 1 --address ann@example.com"))
    power_loss()
    expect run_send(:subscribers).exit_code == 0
    expect mailed_ids(bob) == [db_1, db_2]
    if result.exit_code == 0 or result.stdout.contains("unskipped") {
      expect mailed_ids(ann) == [db_1, db_2, dns_1]
    } else {
      expect mailed_ids(ann).filter(id => id != dns_1) == [db_1, db_2]
    }
  })
}

test "whatever fails during an unskip, it loses no acceptance that is beside the queue" {
  with_tool(() => {
    subscribe(ann_and_bob)
    publish([revision("db", 1)])
    set_peer("smtp", :down)
    _ = run_send(:subscribers)
    set_peer("smtp", :ok)
    expect run_skip("db 1 --address bob@example.com").exit_code == 0
    expect run_send(:subscribers).exit_code == 0
    expect read_file("outbox/6462.queue.recent") is not none

    _ = simulate(() => run_unskip("db 1"))
    power_loss()
    _ = run_unskip("db 1")
    expect run_send(:subscribers).exit_code == 0
    expect mailed_ids(ann) == [db_1] and mailed_ids(bob) == [db_1]
  })
}

test "an unskip that had to wait works from the outbox as it is after the wait" {
  with_tool(() => {
    queue_three(:list)
    expect run_skip("dns 1").exit_code == 0
    publish([])
    sender = start_slow_send()
    unskipper = start_command("unskip dns 1 --outbox outbox")
    wait(5s)
    expect unskipper.exit_code() is none
    expect sender.wait_for_exit(5m) == 0 and unskipper.wait_for_exit(5m) == 0
    expect status_lines()
      == ["db revision 1: accepted", "db revision 2: accepted", "dns revision 1: waiting"]
  })
}

test "a copy is put back before a later one is mailed, or not at all, when the two commands race" {
  with_tool(() => {
    skip_dns_for_both()
    publish([revision("dns", 2)])
    commands = [
      send_command(:subscribers),
      "unskip dns 1 --address ann@example.com --outbox outbox",
    ]
    results = simulate(only: [], () => tasks.map_index(2, i => run_command(commands[i])))
    expect run_send(:subscribers) == CommandResult {}
    expect mailed_ids(bob) == [db_1, db_2, dns_2]
    expect mailed_ids(ann)
      == if results[1].exit_code == 0 { [db_1, db_2, dns_1, dns_2] } else { [db_1, db_2, dns_2] }
  })
}

test "two runs of unskip can overlap at any file operation" {
  with_tool(() => {
    skip_dns_for_both()
    check_concurrent(
      "unskip dns 1 --address ann@example.com --outbox outbox",
      "unskip dns 1 --outbox outbox",
      reads: ["status --outbox outbox"],
    )
  })
}

test "a list notice's unskip and the move can overlap at any file operation" {
  with_tool(() => {
    write_queue("dns", [`"state":"skipped"`])
    subscribe(ann_and_bob)
    publish([revision("db", 1)])
    set_peer("smtp", :down)
    check_concurrent("unskip dns 1 --outbox outbox", send_command(:subscribers), reads: [
      "status --outbox outbox",
    ])
  })
}
